// An author's answer to a flag, and the jury's wait for it.
part of state

pub fn State.answer(edit self, edit tx: Tx, post_id: Str, answer: Answer) {
  // The rules would all hold if every answer were refused, so this says just when one is taken.
  claim succeeds == (old self).awaits_answer(tx.user_id, post_id)
  claim if succeeds {
    @answers.row(post_id) == answer and @cases.row(post_id)?.waits_until is none
  }

  // This comes first, since the other refusals say whether the post has been flagged.
  if @post(post_id).author_id != tx.user_id { fail calls.forbidden("That isn't your post.") }
  case = @cases.get(post_id) else fail calls.forbidden("This post hasn't been flagged.")
  if case.outcome is not none {
    fail calls.forbidden("This case has ended, so it's too late to answer.")
  }

  if @answers.has(post_id) {
    fail calls.forbidden("You've already answered, and an answer can't be changed.")
  }

  @answers.insert(post_id, answer)
  @end_wait(edit tx, post_id, case)
}

spec fn State.awaits_answer(self, member_id: Str, post_id: Str) -> Bool {
  @posts.row(post_id)?.author_id == member_id
    and @cases.row(post_id) is some(case)
    and case.outcome is none
    and @answers.row(post_id) is none
}

pub fn State.wait_ends(self) -> store.Times<Text> { @cases.times(it => it.wait_ends) }

// This runs at each of those times. Voting opens on time even if it's late.
pub fn State.end_overdue_wait(edit self, edit tx: Tx, post_id: Str) {
  case = @cases.get(post_id) else panic("a case is never deleted")
  if case.outcome is none and not case.is_waiting(tx.now) { @end_wait(edit tx, post_id, case) }
}

fn State.end_wait(edit self, edit tx: Tx, post_id: Str, case: Case) {
  if case.waits_until is none { return }
  @cases.put(post_id, Case { ..case, waits_until: none })
  @tell_jurors(edit tx, post_id, :voting_open)
}
