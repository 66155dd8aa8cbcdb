// Choosing jurors.
part of state

fn State.turns_served(self, member_id: Str) -> Int { @seats.count_by(it => it.held_by, member_id) }

fn State.empty_seats(self, post_id: Str) -> Int {
  jury_size - @seats.count_by(it => it.held_for, post_id)
}

fn State.can_be_called(self, member_id: Str, post_id: Str) -> Bool {
  post = @posts.get(post_id) else return false
  is_involved = post.author_id == member_id
    or @flags.has((post_id, member_id))
    or @posts.count_by(it => it.writer, (post.thread_id, member_id)) > 0
  @is_available(member_id) and not is_involved and not @seats.has((post_id, member_id))
}

fn State.candidates(self, post_id: Str) -> List<Text> {
  @profiles.all().keys().filter(id => @can_be_called(id, post_id))
}

// Returns whoever should take the next seat. `lot` chooses among those who have served least.
fn State.next_juror(self, post_id: Str, lot: Int) -> Text? {
  claim if result is some(juror_id) { @can_be_called(juror_id, post_id) }

  // Nobody is passed over for someone who has served more, or for an empty seat.
  claim every id: Text {
    if @can_be_called(id, post_id) {
      result is some(chosen_id) and @turns_served(chosen_id) <= @turns_served(id)
    }
  }

  candidates = @candidates(post_id)
  fewest_turns = try candidates.map(id => @turns_served(id)).min()
  tied = candidates.filter(id => @turns_served(id) == fewest_turns)
  tied[lot.floor_mod(tied.size)]
}

// A transaction can't ask for random numbers, but the end of a new id can't be guessed.
fn draw_lot(edit tx: Tx) -> Int {
  id = tx.new_id()
  id[id.size - 12..].parse_digits(16) else panic("an id is made of hex digits")
}

// Calls one juror, if the case is open, has an empty seat, and there's someone to take it.
fn State.call_juror(edit self, edit tx: Tx, post_id: Str) {
  case = @cases.get(post_id) else return
  if case.outcome is not none or @empty_seats(post_id) <= 0 { return }
  juror_id = @next_juror(post_id, draw_lot(edit tx)) else return
  number = @seats.count_under(post_id) + 1
  @seats.insert((post_id, juror_id), Seat { number, due_at: tx.now + case.time_to_vote.duration })
  notices.queue(edit tx, juror_id, :called, post_id)
}

fn State.fill_jury(edit self, edit tx: Tx, post_id: Str) {
  for _ in 0..jury_size { @call_juror(edit tx, post_id) }
}

// The case that has waited longest goes first.
fn State.fill_all_juries(edit self, edit tx: Tx) {
  for post_id in @cases.all_by(it => it.open_since).keys() { @fill_jury(edit tx, post_id) }
}
