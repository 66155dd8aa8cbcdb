// Taking down one's own post.
part of state

pub fn State.withdraw(edit self, edit tx: Tx, post_id: Str) {
  // The rules would all hold if every withdrawal were refused, so this says just when one is taken.
  claim succeeds == (old self).can_withdraw(tx.user_id, post_id)
  claim if succeeds { @withdrawals.row(post_id) is not none }

  // Nobody loses a turn or a vote by it, and the evidence stays.
  claim identical(self, State { ..old self, withdrawals: @withdrawals, cases: @cases })

  post = @post(post_id)
  if @withdrawal_refusal(tx.user_id, post_id, post) is some(why) { fail calls.forbidden(why) }
  @withdrawals.insert(post_id, tx.now)
  if @cases.get(post_id) is some(case) and case.outcome is none {
    outcome = Outcome { verdict: none, votes_against: 0, settled_at: tx.now }
    @cases.put(post_id, Case { ..case, outcome })
    @tell_jurors(edit tx, post_id, :withdrawn)
    @tell_flaggers(edit tx, post_id, :withdrawn)
  }
}

fn State.withdrawal_refusal(self, member_id: Str, post_id: Str, post: Post) -> Literal? {
  if post.author_id != member_id { return "That isn't your post." }
  if @withdrawals.has(post_id) { return "You've already withdrawn this post." }
  if @verdict_on(post_id) is some(:hide) {
    return "A jury has hidden this post, so it can't be withdrawn."
  }

  none
}

spec fn State.can_withdraw(self, member_id: Str, post_id: Str) -> Bool {
  @posts.row(post_id)?.author_id == member_id
    and @withdrawals.row(post_id) is none
    and @cases.row(post_id)?.outcome?.verdict is not some(:hide)
}
