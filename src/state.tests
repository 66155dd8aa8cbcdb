// These tests break each rule in `State.rules` on purpose. The mutations never do, so nothing else
// would notice if a rule were weakened or removed. The same works for a rule that you add.

// Returns whether the rules let `user_id` make this edit, after Ann has started a thread.
fn is_allowed(user_id: Str, role: Int = 0, make_edit: fn(edit State)) -> Bool {
  var before = State {}
  before.posts.insert("p1", post_by("ann"))
  var after = copy before, tx = saved_state.fake_tx(user_id, Moment.epoch(), role)
  make_edit(edit after)
  saved_state.run_rules(before, after, edit tx)
  tx.broken_rule is none  // It's an Error, whose text() is the rule's message, or else its name.
}

test "only a steward changes someone else's profile" {
  profile = Profile { name: "Ann", is_on_roster: false }
  expect is_allowed("ann", db => db.profiles.put("ann", profile))
  expect not is_allowed("bo", db => db.profiles.put("ann", profile))
  expect is_allowed("bo", Role.steward.rank(), db => db.profiles.put("ann", profile))
}

fn post_by(author_id: Str) -> Post {
  Post { thread_id: "t1", number: 1, author_id, body: "Hello", written_at: Moment.epoch() }
}

test "nobody writes in someone else's name, and no post is deleted" {
  expect is_allowed("bo", db => db.posts.put("new", post_by("bo")))
  expect not is_allowed("bo", db => db.posts.put("new", post_by("ann")))
  expect not is_allowed("ann", db => db.posts.remove("p1"))
}
