// The rules that every change has to follow. state.tests breaks each one on purpose.
part of state

fn is_by_steward(tx: Tx) -> Bool { tx.role >= Role.steward.rank() }

fn people_rules(before: State, after: State, edit tx: Tx) {
  only_own = after.profiles.all_changes(before.profiles, (id, _, _) => id == tx.user_id)
  tx.guard_rule("only a steward changes someone else's profile", only_own or is_by_steward(tx))
}

fn post_rules(before: State, after: State, edit tx: Tx) {
  in_own_name = after.posts.all_new_values(
    before.posts,
    post => post.author_id,
    id => id == tx.user_id,
  )
    and after.flags.all_changes(before.flags, ((_, flagger_id), old_flag, _) => {
      flagger_id == tx.user_id and old_flag is none
    })

  kept_names = tx.keeps_rule("nobody writes or flags in someone else's name", in_own_name)
  proved require kept_names

  stays = after.posts.all_old_rows(before.posts, _ => false)
  kept_posts = tx.keeps_rule("a post is never deleted or changed", stays)
  proved require kept_posts
}

// Someone could come to be both involved and a juror in either order, so each order has a rule.
fn impartiality_rules(before: State, after: State, edit tx: Tx) {
  only_uninvolved = after.seats.all_changes(before.seats, ((post_id, juror_id), old_seat, _) => {
    if old_seat is not none { return true }
    after.posts.get(post_id) is some(post)
      and post.author_id != juror_id
      and not after.flags.has((post_id, juror_id))
      and after.posts.count_by(it => it.writer, (post.thread_id, juror_id)) == 0
  })

  kept_draw = tx.keeps_rule("nobody who is involved is called to a jury", only_uninvolved)
  proved require kept_draw

  jurors_keep_out = after.posts.all_new_values(
    before.posts,
    post => (post.thread_id, post.author_id),
    ((thread_id, author_id)) => after.case_heard_by(author_id, thread_id) is none,
  )
  kept_out = tx.keeps_rule("a juror doesn't write in the thread of an open case", jurors_keep_out)
  proved require kept_out

  flaggers_leave = after.flags.all_changes(before.flags, (key, _, _) => {
    after.seats.get(key)?.status is none | some(:replaced | :stepped_aside)
  })

  kept_flaggers = tx.keeps_rule("a flagger doesn't stay on the jury", flaggers_leave)
  proved require kept_flaggers

  in_right_thread = after.cases.all_changes(before.cases, (post_id, old_case, new_case) => {
    thread_id = old_case?.thread_id else after.posts.get(post_id)?.thread_id else return false
    new_case?.thread_id == thread_id
  })

  kept_thread = tx.keeps_rule("a case stays with its post's thread", in_right_thread)
  proved require kept_thread
}

fn seat_rules(before: State, after: State, edit tx: Tx) {
  at_most_three = after.seats.all_changes(before.seats, ((post_id, _), old_seat, _) => {
    old_seat is not none or after.seats.count_by(it => it.held_for, post_id) <= 3
  })

  kept_size = tx.keeps_rule("a jury has at most three members", at_most_three)
  proved require kept_size

  // This is why a vote is final, and why a juror who was replaced can never cast one.
  changes_once = after.seats.all_changes(before.seats, (_, old_seat, new_seat) => {
    seat = new_seat else return false
    previous = old_seat else return seat.status is :waiting
    previous == Seat { ..seat, status: :waiting }
  })

  kept_final = tx.keeps_rule("only a waiting seat changes, and only in its status", changes_once)
  proved require kept_final

  by_right_person = after.seats.all_changes(before.seats, ((_, juror_id), _, new_seat) => {
    seat = new_seat else return true
    match seat.status {
      :waiting => true
      :voted(_) => juror_id == tx.user_id
      :stepped_aside => juror_id == tx.user_id or not after.is_on_roster(juror_id)
      :replaced => is_by_steward(tx) and tx.now >= seat.due_at
    }
  })

  kept_roles =
    tx.keeps_rule("jurors cast their own votes, and stewards replace late ones", by_right_person)
  proved require kept_roles
}

fn verdict_rules(before: State, after: State, edit tx: Tx) {
  has_two_votes = after.cases.all_changes(before.cases, (post_id, _, case) => {
    outcome = case?.outcome else return true
    after.votes_for(post_id, outcome.verdict) >= 2
  })

  kept_majority = tx.keeps_rule("only two matching votes settle a case", has_two_votes)
  proved require kept_majority

  settles_at_once = after.seats.all_changes(before.seats, ((post_id, _), _, seat) => {
    some(:voted(verdict)) = seat?.status else return true
    after.votes_for(post_id, verdict) < 2 or after.verdict_on(post_id) == verdict
  })

  kept_prompt = tx.keeps_rule("a second matching vote settles the case", settles_at_once)
  proved require kept_prompt

  is_for_good = after.cases.all_old_rows(before.cases, case => case.outcome is none)
    and after.seats.all_changes(
      before.seats,
      ((post_id, _), _, _) => before.verdict_on(post_id) is none,
    )
  kept_settled = tx.keeps_rule("a settled case and its jury never change", is_for_good)
  proved require kept_settled
}
