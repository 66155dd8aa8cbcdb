// The rules that every change has to follow. state.tests breaks each one on purpose.
part of state

fn is_by_steward(tx: Tx) -> Bool { tx.role >= Role.steward.rank() }

fn people_rules(before: State, after: State, edit tx: Tx) {
  only_own = after.profiles.all_changes(before.profiles, (id, _, _) => id == tx.user_id)
  tx.guard_rule("only a steward changes someone else's profile", only_own or is_by_steward(tx))
}

fn post_rules(before: State, after: State, edit tx: Tx) {
  in_own_name =
    after.posts.all_new_values(before.posts, post => post.author_id, id => id == tx.user_id)
  kept_authors = tx.keeps_rule("nobody writes in someone else's name", in_own_name)
  proved require kept_authors

  stays = after.posts.all_old_rows(before.posts, _ => false)
  kept_posts = tx.keeps_rule("a post is never deleted or changed", stays)
  proved require kept_posts
}
