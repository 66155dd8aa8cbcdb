// The rules that `State.rules` holds every change to. Each returns whether the change keeps it, and
// state.tests breaks each one on purpose.
part of state

fn is_by_steward(tx: Tx) -> Bool { tx.role >= Role.steward.rank() }

// ## People and posts

fn only_stewards_manage(before: State, after: State, tx: Tx) -> Bool {
  only_own_profile = after.profiles.all_changes(before.profiles, (id, _, _) => id == tx.user_id)
  is_by_steward(tx) or (only_own_profile and after.time_to_vote == before.time_to_vote)
}

fn is_in_own_name(before: State, after: State, tx: Tx) -> Bool {
  after.posts.all_new_values(before.posts, post => post.author_id, id => id == tx.user_id)
    and after.bookmarks.all_changes(before.bookmarks, ((id, _), _, _) => id == tx.user_id)
    and after.flags.all_changes(before.flags, ((_, flagger_id), old_flag, _) => {
      flagger_id == tx.user_id and old_flag is none
    })
}

fn new_names_are_unique(before: State, after: State) -> Bool {
  after.profiles.all_new_values(
    before.profiles,
    profile => profile.name,
    name => after.members_named(name) <= 1,
  )
}

fn only_unflagged_posts_change(before: State, after: State, tx: Tx) -> Bool {
  after.posts.all_changes(before.posts, (id, old_post, new_post) => {
    previous = old_post else return true
    post = new_post else return false
    previous.author_id == tx.user_id
      and not after.cases.has(id)
      and post == Post { ..previous, body: post.body, is_edited: true }
  })
}

fn quotes_are_earlier_and_fixed(before: State, after: State) -> Bool {
  after.posts.all_changes(before.posts, (_, old_post, new_post) => {
    post = new_post else return false
    if old_post is some(previous) { return post.quoted_id == previous.quoted_id }
    quoted_id = post.quoted_id else return true
    before.posts.get(quoted_id)?.thread_id == post.thread_id
  })
}

fn nobody_floods(before: State, after: State, tx: Tx) -> Bool {
  after.posts.all_changes(before.posts, (_, old_post, new_post) => {
    (none, some(post)) = (old_post, new_post) else return true
    post.written_at == tx.now and after.posts_since(post.author_id, tx.now - 24h).size <= 200
  })
}

// Otherwise old posts could come to bear someone else's name.
fn authors_keep_their_names(before: State, after: State) -> Bool {
  after.profiles.all_changes(before.profiles, (id, old_profile, new_profile) => {
    old_profile?.name == new_profile?.name or after.posts.count_by(it => it.author, id) == 0
  })
}

// A title is judged and hidden along with its thread's first post.
fn threads_keep_their_openings(before: State, after: State) -> Bool {
  after.threads.all_changes(before.threads, (id, old_thread, new_thread) => {
    thread = new_thread else return false
    previous = old_thread else return after.posts.get(thread.first_post_id)?.thread_id == id
    thread.title == previous.title and thread.first_post_id == previous.first_post_id
  })
}

// It's the case that keeps a flagged post from being edited.
fn flags_and_cases_go_together(before: State, after: State, tx: Tx) -> Bool {
  after.flags.all_changes(before.flags, ((post_id, _), _, _) => after.cases.has(post_id))
    and after.cases.all_changes(before.cases, (post_id, old_case, _) => {
      old_case is not none or after.flags.has((post_id, tx.user_id))
    })
}

// ## The author's part

fn only_authors_answer(before: State, after: State, tx: Tx) -> Bool {
  after.answers.all_changes(before.answers, (post_id, old_answer, _) => {
    old_answer is none
      and before.posts.get(post_id)?.author_id == tx.user_id
      and before.cases.get(post_id) is some(case)
      and case.outcome is none
  })
}

fn authors_get_their_time(before: State, after: State, tx: Tx) -> Bool {
  after.cases.all_changes(before.cases, (post_id, old_case, new_case) => {
    case = new_case else return false
    previous = old_case else return match after.flags.get((post_id, tx.user_id))?.reason {
      some(:spam | :privacy) => case.waits_until is none
      else => case.waits_until == tx.now + case.time_to_vote.duration / 4
    }

    end = previous.waits_until else return case.waits_until is none
    case.waits_until == end
      or (case.waits_until is none and (after.answers.has(post_id) or tx.now >= end))
  })
}

fn no_early_votes(before: State, after: State, tx: Tx) -> Bool {
  after.seats.all_changes(before.seats, ((post_id, _), _, seat) => {
    some(:voted(_)) = seat?.status else return true
    end = before.cases.get(post_id)?.waits_until else return true
    tx.now >= end
  })
}

fn only_authors_withdraw(before: State, after: State, tx: Tx) -> Bool {
  after.withdrawals.all_changes(before.withdrawals, (post_id, old_withdrawal, _) => {
    old_withdrawal is none
      and before.posts.get(post_id)?.author_id == tx.user_id
      and after.verdict_on(post_id) is not some(:hide)
  })
}

fn withdrawn_posts_are_closed(before: State, after: State) -> Bool {
  after.withdrawals.all_changes(before.withdrawals, (post_id, _, _) => {
    not after.cases.has(post_id) or after.ending_of(post_id) is not none
  })
    and after.posts.all_changes(before.posts, (id, old_post, _) => {
      old_post is none or not after.withdrawals.has(id)
    })
    and after.flags.all_changes(before.flags, ((post_id, _), _, _) => {
      not after.withdrawals.has(post_id)
    })
}

// ## Admission

fn only_admitted_are_called(before: State, after: State) -> Bool {
  after.seats.all_changes(before.seats, ((_, juror_id), old_seat, _) => {
    old_seat is not none or after.profiles.get(juror_id)?.admission is some(:granted)
  })
}

fn only_stewards_admit(before: State, after: State, tx: Tx) -> Bool {
  after.profiles.all_changes(before.profiles, (id, old_profile, new_profile) => {
    profile = new_profile else return true
    if old_profile?.admission == profile.admission { return true }
    match (old_profile?.admission, profile.admission) {
      (previous, :awaited) => previous is none
      (_, :invited(inviter_id)) => is_by_steward(tx) and inviter_id == tx.user_id
      (some(:awaited), :granted) => is_by_steward(tx) and id != tx.user_id
      (some(:invited(_)), :granted) => id == tx.user_id
      (_, :granted) => false
    }
  })
}

// An invitation from before admissions counts as one, until it's withdrawn or sent again.
fn admissions_are_final(before: State, after: State, tx: Tx) -> Bool {
  after.profiles.all_changes(before.profiles, (id, old_profile, new_profile) => {
    old_profile?.admission is not some(:granted)
      or new_profile?.admission is some(:granted)
      or (old_profile?.is_on_roster == false and tx.members.get(id)?.invited != false)
  })
}

// ## The membership record

fn record_only_grows(before: State, after: State, tx: Tx) -> Bool {
  after.record.all_changes(before.record, (_, old_line, new_line) => {
    (none, some(line)) = (old_line, new_line) else return false
    is_acceptance = line.act is :admitted
      and line.member.id == tx.user_id
      and before.profiles.get(tx.user_id)?.admission == some(:invited(line.actor.id))
    line.at == tx.now and (is_acceptance or (is_by_steward(tx) and line.actor.id == tx.user_id))
  })
}

// A rule can't see an account as it was, so membership.stet's claims cover the other acts.
fn membership_changes_are_recorded(before: State, after: State, tx: Tx) -> Bool {
  after.profiles.all_changes(before.profiles, (id, old_profile, new_profile) => {
    (some(previous), some(profile)) = (old_profile, new_profile) else return true
    if profile.admission is not :granted { return true }
    match previous.admission {
      :awaited => has_new_line(before, after, tx.user_id, id, act => act is :admitted)
      :invited(inviter_id) => has_new_line(before, after, inviter_id, id, act => act is :admitted)
      :granted => previous.is_on_roster == profile.is_on_roster
        or id == tx.user_id  // They've accepted an invitation from before admissions.
        or has_new_line(before, after, tx.user_id, id, act => act is not :admitted)
    }
  })
}

fn has_new_line(
  before: State,
  after: State,
  actor_id: Str,
  member_id: Str,
  fits: fn(Act) -> Bool,
) -> Bool {
  not after.record.all_changes(before.record, (_, _, new_line) => {
    line = new_line else return true
    not (line.actor.id == actor_id and line.member.id == member_id and fits(line.act))
  })
}

// ## Impartiality
// Someone could come to be both involved and a juror in either order, so each order has a rule.

fn only_uninvolved_are_called(before: State, after: State) -> Bool {
  after.seats.all_changes(before.seats, ((post_id, juror_id), old_seat, _) => {
    if old_seat is not none { return true }
    after.posts.get(post_id) is some(post)
      and post.author_id != juror_id
      and not after.flags.has((post_id, juror_id))
      and not after.has_written_in(juror_id, post.thread_id)
  })
}

fn jurors_keep_out_of_thread(before: State, after: State) -> Bool {
  after.posts.all_new_values(
    before.posts,
    post => (post.thread_id, post.author_id),
    ((thread_id, author_id)) => after.case_heard_by(author_id, thread_id) is none,
  )
}

fn flaggers_leave_jury(before: State, after: State) -> Bool {
  after.flags.all_changes(before.flags, (key, _, _) => {
    after.seats.get(key)?.status is none | some(:replaced | :stepped_aside)
  })
}

// Jurors are kept out of the thread that their case names, so that has to be the right one.
fn cases_stay_in_thread(before: State, after: State) -> Bool {
  after.cases.all_changes(before.cases, (post_id, old_case, new_case) => {
    thread_id = old_case?.thread_id else after.posts.get(post_id)?.thread_id else return false
    new_case?.thread_id == thread_id
  })
}

// The desk shows how many jurors have voted. This goes by when the case opened, so that's fixed.
fn former_stewards_are_not_called(before: State, after: State, tx: Tx) -> Bool {
  after.cases.all_changes(before.cases, (_, old_case, new_case) => {
    new_case?.opened_at == (old_case?.opened_at else tx.now)
  })
    and after.seats.all_changes(before.seats, ((post_id, juror_id), old_seat, _) => {
      if old_seat is not none { return true }
      last_steward_at = after.profiles.get(juror_id)?.last_steward_at else return true
      after.cases.get(post_id) is some(case) and last_steward_at < case.opened_at
    })
}

// ## Seats

fn juries_have_at_most_three(before: State, after: State) -> Bool {
  after.seats.all_changes(before.seats, ((post_id, _), old_seat, _) => {
    old_seat is not none or after.jurors_on(post_id) <= 3
  })
}

// A server that called nobody would keep every other rule. There are three ways for an empty seat
// and a free member to meet: a case opens, a seat is given up, or a member becomes available.
fn empty_seats_are_filled(before: State, after: State) -> Bool {
  after.cases.all_changes(before.cases, (post_id, old_case, _) => {
    old_case is not none or after.is_jury_filled(post_id)
  })
    and after.seats.all_changes(before.seats, ((post_id, _), _, seat) => {
      seat?.status is some(:waiting | :voted(_)) or after.is_jury_filled(post_id)
    })
    and after.profiles.all_changes(before.profiles, (id, _, _) => {
      before.is_available(id) or not after.is_available(id) or after.are_juries_filled()
    })
}

fn State.is_jury_filled(self, post_id: Str) -> Bool {
  claim result == @has_full_jury(post_id)

  not @is_jury_short(post_id) or @candidates(post_id).is_empty()
}

fn State.are_juries_filled(self) -> Bool {
  claim result == every post_id: Text { @has_full_jury(post_id) }

  survey = @survey()
  @cases.all_by(it => it.open_since).keys().all(post_id => {
    not @is_jury_short(post_id) or @surveyed_candidates(post_id, survey).is_empty()
  })
}

// This doesn't call `has_empty_seat`, which the draw relies on.
fn State.is_jury_short(self, post_id: Str) -> Bool {
  @cases.get(post_id) is some(case) and case.outcome is none and @jurors_on(post_id) < 3
}

// One change may fill several seats, so this compares each new juror with those who are left over.
fn least_served_are_called(before: State, after: State) -> Bool {
  claim if after.has_drawn_least_served(before) and after.has_drawn_outsiders(before) { result }

  // The answer is the same with or without a survey. It would slow down most changes, which fill
  // one jury at most, but a member who becomes available can take thousands of seats.
  is_worth_surveying = after.seats.size() - before.seats.size() > jury_size
  survey = if is_worth_surveying { some(after.survey()) } else { none }
  after.seats.all_changes(before.seats, ((post_id, juror_id), old_seat, _) => {
    if old_seat is not none { return true }
    left_over = match survey {
      some(taken) => after.surveyed_candidates(post_id, taken)
      none => after.candidates(post_id)
    }

    after.is_available(juror_id) and after.all_have_served(left_over, before.turns_served(juror_id))
  })
}

fn State.all_have_served(self, member_ids: [Text], turns: Int) -> Bool {
  claim result == every id: Text {
    if member_ids.has(id) { @turns(id) >= turns }
  }

  member_ids.all(id => @turns_served(id) >= turns)
}

// This is why a vote is final, and why a juror who was replaced can never cast one.
fn only_waiting_seats_change(before: State, after: State) -> Bool {
  after.seats.all_changes(before.seats, (_, old_seat, new_seat) => {
    seat = new_seat else return false
    previous = old_seat else return seat.status is :waiting
    previous == Seat { ..seat, status: :waiting }
  })
}

fn right_person_changes_seat(before: State, after: State, tx: Tx) -> Bool {
  after.seats.all_changes(before.seats, ((_, juror_id), _, new_seat) => {
    seat = new_seat else return true
    match seat.status {
      :waiting => true
      :voted(_) | :stepped_aside => juror_id == tx.user_id
      :replaced => is_by_steward(tx) and tx.now >= seat.due_at
    }
  })
}

// The rule above goes by a seat's deadline, so that has to be a fair one.
fn jurors_get_their_time(before: State, after: State, tx: Tx) -> Bool {
  after.cases.all_changes(before.cases, (_, old_case, new_case) => {
    new_case?.time_to_vote == (old_case?.time_to_vote else before.time_to_vote)
  })
    and after.seats.all_changes(before.seats, ((post_id, _), old_seat, new_seat) => {
      (none, some(seat)) = (old_seat, new_seat) else return true
      after.cases.get(post_id) is some(case) and seat.due_at >= tx.now + case.time_to_vote.duration
    })
}

// ## Verdicts

fn endings_have_a_cause(before: State, after: State) -> Bool {
  after.cases.all_changes(before.cases, (post_id, _, case) => {
    outcome = case?.outcome else return true
    verdict = outcome.verdict else return after.withdrawals.has(post_id)
    after.votes_for(post_id, verdict) >= 2
  })
}

fn two_votes_settle(before: State, after: State) -> Bool {
  after.seats.all_changes(before.seats, ((post_id, _), _, seat) => {
    some(:voted(verdict)) = seat?.status else return true
    after.votes_for(post_id, verdict) < 2 or after.verdict_on(post_id) == verdict
  })
}

fn endings_are_final(before: State, after: State) -> Bool {
  after.cases.all_old_rows(before.cases, case => case.outcome is none)
    and after.seats.all_changes(
      before.seats,
      ((post_id, _), _, _) => before.ending_of(post_id) is none,
    )
}
