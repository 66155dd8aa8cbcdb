// The rules that every change has to follow. state.tests breaks each one on purpose.
part of state

fn people_rules(before: State, after: State, edit tx: Tx) {
  only_own_name = after.names.all_changes(before.names, (id, _, _) => id == tx.user_id)
  tx.guard_rule(
    "only staff can set someone else's name",
    only_own_name or tx.role >= Role.staff.rank(),
  )
}

fn post_rules(before: State, after: State, edit tx: Tx) {
  in_own_name =
    after.posts.all_new_values(before.posts, post => post.author_id, id => id == tx.user_id)
  kept_authors = tx.keeps_rule("nobody writes in someone else's name", in_own_name)
  proved require kept_authors

  stays = after.posts.all_old_rows(before.posts, _ => false)
  kept_posts = tx.keeps_rule("a post is never deleted or changed", stays)
  proved require kept_posts
}
