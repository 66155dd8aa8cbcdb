// Replacing a juror who hasn't responded.
part of state

// A seat's number is never reused, so a screen that's out of date can't unseat the newcomer.
pub fn State.replace_juror(edit self, edit tx: Tx, post_id: Str, seat_number: Int) {
  claim @has_drawn_least_served(old self) and @has_drawn_outsiders(old self)

  // The refusals below would tell a juror who has been promoted whether the others have voted.
  if @holds_seat(tx.user_id, post_id) {
    fail calls.forbidden("You're on this jury, so another steward has to look after it.")
  }

  juror_id = @juror_in(post_id, seat_number) else fail calls.not_found("There's no such seat.")
  seat = @own_seat(juror_id, post_id)
  if @replacement_refusal(post_id, seat, tx.now) is some(why) { fail calls.forbidden(why) }
  @vacate(post_id, juror_id, seat, :replaced)

  // This turn no longer counts, so they would otherwise be first in line for the next case too.
  _ = @profiles.update(juror_id, profile => { profile.is_away = true })
  notices.queue(edit tx, juror_id, :replaced, post_id)
  @fill_jury(edit tx, post_id)
}

fn State.juror_in(self, post_id: Str, seat_number: Int) -> Text? {
  for row in @seats.all().under(post_id) {
    if row.value().number == seat_number { return row.key().1 }
  }

  none
}

fn State.replacement_refusal(self, post_id: Str, seat: Seat, now: Moment) -> Literal? {
  if @ending_of(post_id) is some(:withdrawn) {
    return "The author withdrew the post, so this case has ended."
  }

  if @verdict_on(post_id) is not none { return "This case has been settled." }
  if seat.status is :voted(_) { return "That juror has voted, so they keep their seat." }
  if seat.status is not :waiting { return "That juror has already left the jury." }
  if now < seat.due_at { return "That juror still has time to vote." }
  match @reserve(post_id, @survey()) {
    :spare => none
    :nobody => "Nobody else can take that seat, so the juror keeps it for now."
    :unsure =>
      "Too few members are left to be sure of filling that seat, so the juror keeps it for now."
  }
}
