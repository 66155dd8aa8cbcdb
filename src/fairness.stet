// What it means for jurors to be drawn fairly. These are words for claims, and none of them runs.
part of state

spec fn State.is_eligible(self, member_id: Str, post_id: Str) -> Bool {
  @profiles.row(member_id) is some(profile)
    and profile.is_on_roster
    and not profile.is_away
    and @posts.row(post_id) is some(post)
    and post.author_id != member_id
    and not @is_writer(member_id, post.thread_id)
    and @flags.row((post_id, member_id)) is none
    and @seats.row((post_id, member_id)) is none
    and if profile.last_steward_at is some(last) and @cases.row(post_id) is some(case) {
      last < case.opened_at
    }
}

spec fn State.is_writer(self, member_id: Str, thread_id: Str) -> Bool {
  @posts.rows_with(it => it.writer, (thread_id, member_id)).size() > 0
}

spec fn State.are_candidates(self, member_ids: [Text], post_id: Str) -> Bool {
  every id: Text { member_ids.has(id) == @is_eligible(id, post_id) }
}

spec fn State.has_nobody_to_call(self, post_id: Str) -> Bool {
  every id: Text { not @is_eligible(id, post_id) }
}

spec fn State.turns(self, member_id: Str) -> Int {
  min(@seats.rows_with(it => it.held_by, member_id).size(), max_count)
}

spec fn State.seats_taken(self, post_id: Str) -> Int {
  @seats.rows_with(it => it.held_for, post_id).size()
}

spec fn State.is_next_in_line(self, member_id: Str, post_id: Str) -> Bool {
  @is_eligible(member_id, post_id) and every other_id: Text {
    if @is_eligible(other_id, post_id) { @turns(member_id) <= @turns(other_id) }
  }
}

// An open case has three jurors, or else everyone who could sit on it.
spec fn State.has_full_jury(self, post_id: Str) -> Bool {
  if @cases.row(post_id) is some(case) and case.outcome is none {
    @seats_taken(post_id) >= 3 or @has_nobody_to_call(post_id)
  }
}

// This is what the proofs of `State.rules` need to know about any number of draws.
spec fn State.has_only_gained_jurors(self, earlier: State, now: Moment) -> Bool {
  identical(self, State { ..earlier, seats: @seats })
    and (every id: Text { @turns(id) >= earlier.turns(id) })
    and (every id: Text {
      earlier.seats_taken(id) <= @seats_taken(id) <= max(3, earlier.seats_taken(id))
    })
    and every key: PostAndMember {
      identical(@seats.row(key), earlier.seats.row(key)) or @is_fair_new_seat(earlier, key, now)
    }
}

spec fn State.is_fair_new_seat(self, earlier: State, key: PostAndMember, now: Moment) -> Bool {
  (post_id, juror_id) = key
  @seats.row(key) is some(seat)
    and seat.status is :waiting
    and earlier.cases.row(post_id) is some(case)
    and case.outcome is none
    and seat.due_at == now + case.time_to_vote.duration
    and earlier.is_eligible(juror_id, post_id)
    and @seats_taken(post_id) <= 3
    and every other_id: Text {
      if @is_eligible(other_id, post_id) { earlier.turns(juror_id) <= @turns(other_id) }
    }
}

// Unlike `has_only_gained_jurors`, this also suits a change that does more than draw.
spec fn State.has_drawn_least_served(self, earlier: State) -> Bool {
  every key: PostAndMember {
    if earlier.seats.row(key) is none and @seats.row(key) is not none {
      every other_id: Text {
        if @is_eligible(other_id, key.0) { earlier.turns(key.1) <= @turns(other_id) }
      }
    }
  }
}

spec fn State.has_drawn_outsiders(self, earlier: State) -> Bool {
  every key: PostAndMember {
    if earlier.seats.row(key) is none and @seats.row(key) is not none {
      @profiles.row(key.1) is some(profile)
        and profile.is_available()
        and @posts.row(key.0) is some(post)
        and post.author_id != key.1
        and not @is_writer(key.1, post.thread_id)
        and @flags.row(key) is none
    }
  }
}

spec fn State.has_same_other_juries(self, earlier: State, post_id: Str) -> Bool {
  every key: PostAndMember {
    key.0 == post_id or identical(@seats.row(key), earlier.seats.row(key))
  }
}

proof fn gains_add_up(first: State, second: State, third: State, now: Moment) {
  require second.has_only_gained_jurors(first, now), third.has_only_gained_jurors(second, now)
  claim third.has_only_gained_jurors(first, now)
}
