// Flagging a post, which opens its case.
part of state

const max_flags_per_day = 5

pub fn State.flag(
  edit self,
  edit tx: Tx,
  post_id: Str,
  seen: Seen<Body>,
  reason: Reason,
  note: Note,
) {
  claim @has_drawn_least_served(old self)

  post = @post(post_id)
  if @flag_refusal(tx.user_id, post_id, post) is some(why) { fail calls.forbidden(why) }

  // This follows the refusals, so that it can't be used to test a guess at a hidden post.
  seen.check_unchanged(post.body, message: "This post has just been edited. Please read it again.")
  if reason is :other and note.is_blank() {
    fail calls.invalid("Tell the jury what's wrong with this post.", field: "note")
  }

  if @flags_since(tx.user_id, tx.now - 24h) >= max_flags_per_day {
    fail calls.forbidden(
      "You've flagged {max_flags_per_day} posts in the last 24 hours, which is the limit."
    )
  }

  @flags.insert((post_id, tx.user_id), Flag { reason, note, flagged_at: tx.now })
  if not @cases.has(post_id) {
    case = Case {
      thread_id: post.thread_id,
      reason,
      opened_at: tx.now,
      time_to_vote: @time_to_vote,
      waits_until: if reason.is_urgent() { none } else { tx.now + @time_to_vote.duration / 4 },
    }

    @cases.insert(post_id, case)
    notices.queue(edit tx, post.author_id, :post_flagged, post_id)
  }

  @excuse(tx.user_id, post_id)
  prove every id: Text { id == tx.user_id or @turns(id) == (old self).turns(id) }
  @fill_jury(edit tx, post_id)
}

// Returns why the member can't flag this post, or none if they can.
fn State.flag_refusal(self, member_id: Str, post_id: Str, post: Post) -> Literal? {
  if post.author_id == member_id { return "You can't flag your own post." }
  if @withdrawals.has(post_id) { return "Its author has withdrawn this post." }
  if @ending_of(post_id) is not none {
    return "A jury has already decided on this post, and that's final."
  }

  if @flags.has((post_id, member_id)) { return "You've already flagged this post." }
  if @seats.get((post_id, member_id))?.status is some(:voted(_)) {
    return "You've voted on this post as a juror, so you can't flag it too."
  }

  none
}

fn State.flags_since(self, member_id: Str, since: Moment) -> Int {
  @flags.all_with_key(it => it.flagger, member_id).values().count(flag => flag.flagged_at > since)
}

// Takes the member off this post's jury, if it's still waiting for their vote.
fn State.excuse(edit self, member_id: Str, post_id: Str) {
  seat = @seats.get((post_id, member_id)) else return
  if seat.status is :waiting and @ending_of(post_id) is none {
    @vacate(post_id, member_id, seat, :stepped_aside)
  }
}
