// Mailing everyone who has a part in a case.
part of state

fn State.tell_flaggers(self, edit tx: Tx, post_id: Str, occasion: notices.Occasion) {
  for (_, flagger_id) in @flags.all().under(post_id).keys() {
    notices.queue(edit tx, flagger_id, occasion, post_id)
  }
}

fn State.tell_jurors(self, edit tx: Tx, post_id: Str, occasion: notices.Occasion) {
  for (_, juror_id) in @seats.all_with_key(it => it.held_for, post_id).keys() {
    notices.queue(edit tx, juror_id, occasion, post_id)
  }
}
