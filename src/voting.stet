// What a juror can do with their seat.
part of state

pub fn State.vote(edit self, edit tx: Tx, post_id: Str, verdict: Verdict) {
  // The rules would all hold if every vote were refused, so this says just when one is taken.
  claim succeeds == (old self).awaits_vote(tx.user_id, post_id, tx.now)
  claim if succeeds { @has_voted(tx.user_id, post_id, verdict) }

  // Nobody decides a case alone, or with the help of a juror who has left it.
  claim if succeeds and @verdict_on(post_id) is some(decided) {
    decided == verdict and any other_id: Text {
      other_id != tx.user_id and (old self).has_voted(other_id, post_id, verdict)
    }
  }

  (seat, case) = (@waiting_seat(tx.user_id, post_id), @case(post_id))
  if case.is_waiting(tx.now) {
    fail calls.forbidden("Voting hasn't opened yet, since the author still has time to answer.")
  }

  votes = @votes_for(post_id, verdict) + 1
  @seats.put((post_id, tx.user_id), Seat { ..seat, status: :voted(verdict) })
  if votes >= votes_to_settle {
    votes_against = @votes_for(post_id, if verdict is :keep { :hide } else { :keep })
    outcome = Outcome { verdict, votes_against, settled_at: tx.now }
    @cases.put(post_id, Case { ..case, outcome })
    @announce(edit tx, post_id, verdict)
  }
}

fn State.announce(self, edit tx: Tx, post_id: Str, verdict: Verdict) {
  occasion: notices.Occasion = if verdict is :keep { :post_kept } else { :post_hidden }
  if @posts.get(post_id) is some(post) { notices.queue(edit tx, post.author_id, occasion, post_id) }
  @tell_flaggers(edit tx, post_id, :flag_settled)
}

spec fn State.awaits_vote(self, member_id: Str, post_id: Str, now: Moment) -> Bool {
  @cases.row(post_id) is some(case)
    and case.outcome is none
    and (if case.waits_until is some(end) { now >= end })
    and @seats.row((post_id, member_id))?.status is some(:waiting)
}

pub fn State.step_aside(edit self, edit tx: Tx, post_id: Str) {
  seat = @waiting_seat(tx.user_id, post_id)
  @vacate(post_id, tx.user_id, seat, :stepped_aside)
  @fill_jury(edit tx, post_id)
}

// Returns the member's seat if the case is waiting for their vote, and otherwise says why it isn't.
fn State.waiting_seat(self, member_id: Str, post_id: Str) -> Seat {
  seat = @own_seat(member_id, post_id)
  if vote_refusal(seat.status, @ending_of(post_id)) is some(why) { fail calls.forbidden(why) }
  seat
}

table vote_refusal(status: SeatStatus, ending: Ending?) -> Str? {
  :replaced      | _                => "A steward has given your seat to someone else, so your vote doesn't count."
  :stepped_aside | _                => "You've left this jury, so you no longer have a vote."
  :voted(_)      | _                => "You've already voted, and a vote can't be changed."
  :waiting       | some(:withdrawn) => "The author withdrew the post, so this case has ended."
  :waiting       | some(_)          => "The other two jurors agreed, so this case is already settled."
  :waiting       | none             => none
}
