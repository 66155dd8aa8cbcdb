// Choosing jurors.
part of state

fn State.has_empty_seat(self, post_id: Str) -> Bool {
  @cases.get(post_id) is some(case) and case.outcome is none and @jurors_on(post_id) < jury_size
}

fn State.can_be_called(self, member_id: Str, post_id: Str) -> Bool {
  // Nobody judges a conversation that they're part of. This doesn't rely on the index, as the rule
  // and the code below both do.
  claim every id: Text {
    if result and @posts.row(id) is some(written) and written.author_id == member_id {
      @posts.row(post_id)?.thread_id != written.thread_id
    }
  }

  claim result == @is_eligible(member_id, post_id)

  post = @posts.get(post_id) else return false
  is_involved = post.author_id == member_id
    or @flags.has((post_id, member_id))
    or @has_written_in(member_id, post.thread_id)
    or @was_steward_of(member_id, post_id)
  @is_available(member_id) and not is_involved and not @seats.has((post_id, member_id))
}

// Everyone who could take a seat. To go through many cases, use `surveyed_candidates`.
fn State.candidates(self, post_id: Str) -> List<Text> {
  claim @are_candidates(result, post_id)

  @profiles.all().keys().filter(id => @can_be_called(id, post_id))
}

// Returns whichever of them should take the next seat. `lot` chooses among those who have served
// least.
fn State.next_juror(self, candidates: [Text], lot: Int) -> Text? {
  claim if result is some(juror_id) {
    candidates.has(juror_id) and every id in candidates { @turns(juror_id) <= @turns(id) }
  }

  claim if result is none { candidates.is_empty() }

  fewest_turns = try candidates.map(id => @turns_served(id)).min()
  tied = candidates.filter(id => @turns_served(id) == fewest_turns)
  tied[lot.floor_mod(tied.size)]
}

// A transaction can't ask for random numbers, but the end of a new id can't be guessed.
fn draw_lot(edit tx: Tx) -> Int {
  id = tx.new_id()
  id[id.size - 12..].parse_digits(16) else panic("an id is made of hex digits")
}

// Calls one of the candidates, if there's an empty seat, and takes them off the list. Returns
// whether it did.
fn State.call_juror(edit self, edit tx: Tx, post_id: Str, edit candidates: List<Text>) -> Bool {
  proved require @are_candidates(candidates, post_id)

  // Whoever gets the seat had served no more than anyone else who could have taken it.
  claim every juror_id: Text {
    if @seats.has((post_id, juror_id)) and not (old self).seats.has((post_id, juror_id)) {
      (old self).is_next_in_line(juror_id, post_id)
    }
  }

  claim @has_only_gained_jurors(old self, tx.now)
  claim result or @has_full_jury(post_id)
  claim @are_candidates(candidates, post_id)

  if not @has_empty_seat(post_id) { return false }
  case = @cases.get(post_id) else panic("only a case has an empty seat")
  juror_id = @next_juror(candidates, draw_lot(edit tx)) else return false
  number = @seats.count_under(post_id) + 1
  @seats.insert((post_id, juror_id), Seat { number, due_at: tx.now + case.time_to_vote.duration })
  notices.queue(edit tx, juror_id, :called, post_id)
  candidates.retain(id => id != juror_id)
  true
}

fn State.call_jurors(edit self, edit tx: Tx, post_id: Str, take candidates: List<Text>) {
  proved require @are_candidates(candidates, post_id)
  claim @has_only_gained_jurors(old self, tx.now) and @has_same_other_juries(old self, post_id)
  claim @has_full_jury(post_id)

  loop {
    invariant @has_only_gained_jurors(old self, tx.now)
      and @has_same_other_juries(old self, post_id)
    invariant @are_candidates(candidates, post_id)

    spec previous = self
    has_called = @call_juror(edit tx, post_id, edit candidates)
    proof gains_add_up(old self, previous, self, tx.now)
    if not has_called { return }
  }
}

// Fills one jury, when its case opens or a seat is given up.
fn State.fill_jury(edit self, edit tx: Tx, post_id: Str) {
  claim @has_only_gained_jurors(old self, tx.now) and @has_same_other_juries(old self, post_id)
  claim @has_full_jury(post_id)

  if @has_empty_seat(post_id) { @call_jurors(edit tx, post_id, @candidates(post_id)) }
}

// Fills every jury, when a member becomes available.
fn State.offer_empty_seats(edit self, edit tx: Tx) {
  claim @has_only_gained_jurors(old self, tx.now)
  claim every post_id: Text { @has_full_jury(post_id) }

  open = @cases.all_by(it => it.open_since).keys()
  survey = @survey()
  for done, post_id in open {
    invariant @has_only_gained_jurors(old self, tx.now)
    invariant every i in 0..done { @has_full_jury(open[i]) }

    if not @has_empty_seat(post_id) { continue }
    spec previous = self
    @call_jurors(edit tx, post_id, @surveyed_candidates(post_id, survey))
    proof gains_add_up(old self, previous, self, tx.now)
  }
}

// Takes a juror off a jury. The caller then has to offer the seat to someone else.
fn State.vacate(edit self, post_id: Str, juror_id: Str, seat: Seat, status: SeatStatus) {
  claim identical(self, State { ..old self, seats: @seats })
  claim @seats.differs_only_at((old self).seats, (post_id, juror_id))
  claim identical(@seats.row((post_id, juror_id)), some(Seat { ..seat, status }))
  claim every id: Text { id == juror_id or @turns(id) == (old self).turns(id) }

  @seats.put((post_id, juror_id), Seat { ..seat, status })
}
