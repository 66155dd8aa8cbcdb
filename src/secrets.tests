// Each of these plays a scene twice, changing only a secret. The outsiders then make every call
// that the server has, and the test fails if any reply differs.
import server/scenarios { Reply, TestClient, anonymous, checkpoint, wait }
import server/two_worlds
import ./jury
import ./main { play }
import ./reset
import ./steward
import ./town {
  Town, answer, flag, quote, reply, start_thread, town, town_with_case, town_with_flag, vote,
  withdraw,
}
import ./townsfolk { admitted, mailed_code, signed_in }

with scenarios

test "nobody else can tell which way a juror has voted" {
  set_time_limit(5m)
  two_worlds.run(play, worlds => {
    cast = town_with_case()
    _ = worlds.secretly_either(
      owner: cast.jo,
      outsiders: [cast.ann, cast.fay, signed_in("admin")],
      () => cast.jo.post_call(vote(cast.insult, :keep)),
      () => cast.jo.post_call(vote(cast.insult, :hide)),
    )
  })
}

// Kim's own vote is left out, since it may settle the case.
test "a juror can't tell whether another has voted" {
  set_time_limit(5m)
  two_worlds.run(play, except: ["POST /_calls/jury/vote"], worlds => {
    cast = town_with_case()
    _ = worlds.secretly(
      owner: cast.jo,
      outsiders: [cast.kim],
      () => cast.jo.post_call(vote(cast.insult, :hide)),
    )
  })
}

test "nobody can tell who sat on a jury, even once it's in the log" {
  set_time_limit(5m)
  is_settled = each(false, true)
  two_worlds.run(play, worlds => {
    (cast, una) = (town(), admitted("una"))
    _ = worlds.secretly_either(
      owner: una,
      outsiders: [cast.ann, cast.jo, signed_in("admin")],
      () => flag_while_away(cast, una),
      () => flag_while_away(cast, cast.lu),
    )

    cast.ann.send(answer(cast.insult))
    if is_settled { cast.settle(cast.insult, :hide) }
  })
}

// The other scenes can't reach this call, which needs a mailed code.
test "setting a password doesn't tell who is on a jury" {
  set_time_limit(5m)
  two_worlds.run(play, worlds => {
    (cast, una, visitor, since) = (town(), admitted("una"), anonymous(), checkpoint())
    visitor.send(Server.reset.send_link("ann@example.com"))
    code = mailed_code("ann", since)
    _ = worlds.secretly_either(
      owner: una,
      outsiders: [visitor],
      () => flag_while_away(cast, una),
      () => flag_while_away(cast, cast.lu),
    )

    visitor.send(Server.reset.set_password(code, "a-password"))
  })
}

fn flag_while_away(cast: Town, absentee: TestClient) -> Reply {
  absentee.send(Server.jury.set_away(true))
  cast.fay.send(flag(cast.insult))
  absentee.post_call(Server.jury.set_away(false))
}

test "nobody can tell who flagged a post" {
  set_time_limit(5m)
  two_worlds.run(play, worlds => {
    cast = town()
    cast.fay.send(Server.jury.set_away(true))  // so that the jury is the same either way
    _ = worlds.secretly_either(
      owner: cast.fay,
      outsiders: [cast.ann, cast.jo, signed_in("admin")],
      () => cast.fay.post_call(flag(cast.insult)),
      () => cast.bo.post_call(flag(cast.insult)),
    )
  })
}

test "a bystander can't tell that a post has been flagged" {
  set_time_limit(5m)
  two_worlds.run(play, worlds => {
    cast = town()
    _ = worlds.secretly(
      owner: cast.fay,
      outsiders: [cast.bo, anonymous()],
      () => cast.fay.post_call(flag(cast.insult)),
    )
  })
}

test "only its author can tell what a hidden post said" {
  set_time_limit(5m)
  two_worlds.run(play, worlds => {
    cast = town()
    _ = worlds.secretly_either(
      owner: cast.ann,
      outsiders: [cast.bo, cast.lu, signed_in("admin")],
      () => post_and_hide(cast, "Bo lives at number 12."),
      () => post_and_hide(cast, "Bo lives by the station."),
    )
  })
}

fn post_and_hide(cast: Town, body: Str) -> Reply {
  post = reply(cast.ann, cast.insult.thread_id, body)
  cast.fay.send(flag(post, :privacy))
  cast.settle_with_reply(post, :hide)
}

test "nobody can tell what a hidden first post's title was" {
  set_time_limit(5m)
  two_worlds.run(play, worlds => {
    cast = town()
    cast.bo.send(Server.jury.set_away(true))  // so that the jury is the same either way
    _ = worlds.secretly_either(
      owner: cast.ann,
      outsiders: [cast.fay, cast.lu, signed_in("admin")],
      () => start_and_hide(cast, "Twelve Elm Street"),
      () => start_and_hide(cast, "Beside the station"),
    )
  })
}

// A reply's case is left open, so that the thread is on the desk as well as in the log.
fn start_and_hide(cast: Town, title: Str) -> Reply {
  post = start_thread(cast.ann, title, "Bo lives at this address: {title}")
  cast.fay.send(flag(post, :privacy))
  cast.fay.send(flag(reply(cast.ann, post.thread_id, "Go and see.")))
  cast.settle_with_reply(post, :hide)
}

test "only those on the jury can tell what a flag's note says" {
  set_time_limit(10m)
  is_settled = each(false, true)
  two_worlds.run(play, worlds => {
    (cast, replaced, stepped_aside) = town_with_former_jurors()
    _ = worlds.secretly_either(
      owner: cast.jo,
      outsiders: [cast.ann, cast.fay, replaced, stepped_aside, signed_in("admin")],
      () => cast.bo.post_call(flag(cast.insult, note: "She hounds me at work.")),
      () => cast.bo.post_call(flag(cast.insult, note: "She is my landlady.")),
    )

    if is_settled { cast.settle(cast.insult, :keep) }
  })
}

// ## Answers and withdrawals

test "an author can't tell that there are further flags" {
  set_time_limit(5m)
  two_worlds.run(play, worlds => {
    cast = town_with_flag()
    _ = worlds.secretly(
      owner: cast.bo,
      outsiders: [cast.ann],
      () => cast.bo.post_call(flag(cast.insult, :spam)),
    )
  })
}

test "only its author and those on the jury can tell what an answer says" {
  set_time_limit(10m)
  two_worlds.run(play, worlds => {
    (cast, replaced, stepped_aside) = town_with_former_jurors()
    _ = worlds.secretly_either(
      owner: cast.jo,
      outsiders: [cast.fay, replaced, stepped_aside, signed_in("admin")],
      () => cast.ann.post_call(answer(cast.insult, "It was a joke.")),
      () => cast.ann.post_call(answer(cast.insult, "I was provoked.")),
    )
  })
}

// Jo sat on its case, and sits on an open one in another thread.
test "once its case has ended, nobody else can tell what a withdrawn post or its title said" {
  set_time_limit(5m)
  two_worlds.run(play, worlds => {
    cast = town_with_case()
    cast.bo.send(Server.jury.set_away(true))  // so that the jury is the same either way
    _ = worlds.secretly_either(
      owner: cast.ann,
      outsiders: [cast.fay, cast.jo, signed_in("admin")],
      () => start_and_withdraw(cast, "Twelve Elm Street"),
      () => start_and_withdraw(cast, "Beside the station"),
    )
  })
}

fn start_and_withdraw(cast: Town, title: Str) -> Reply {
  post = start_thread(cast.ann, title, "Bo lives at this address: {title}")
  cast.fay.send(flag(post, :privacy))
  cast.ann.post_call(withdraw(post))
}

test "a case that ended by withdrawal doesn't tell whether anyone had voted" {
  set_time_limit(5m)
  two_worlds.run(play, worlds => {
    cast = town_with_case()
    _ = worlds.secretly(
      owner: cast.jo,
      outsiders: [cast.ann, cast.kim, signed_in("admin")],
      () => cast.jo.post_call(vote(cast.insult, :hide)),
    )

    cast.ann.send(withdraw(cast.insult))
  })
}

// ## Quotes

// If the post is withdrawn, Jo may read it, as a juror on the reply that quotes it.
test "a quote doesn't tell what a hidden or withdrawn post said, or how long it was" {
  set_time_limit(10m)
  is_hidden = each(true, false)
  two_worlds.run(play, worlds => {
    cast = town()
    _ = worlds.secretly_either(
      owner: cast.ann,
      outsiders: [cast.bo, if is_hidden { cast.jo } else { cast.fay }],
      () => quote_and_take_down(cast, "Bo lives at number 12.", is_hidden),
      () => quote_and_take_down(cast, "Bo lives by the station. ".repeat(10), is_hidden),
    )
  })
}

fn quote_and_take_down(cast: Town, body: Str, is_hidden: Bool) -> Reply {
  post = reply(cast.ann, cast.insult.thread_id, body)
  cast.fay.send(flag(quote(cast.ann, post, "Go and see.")))
  if not is_hidden { return cast.ann.post_call(withdraw(post)) }
  cast.fay.send(flag(post, :privacy))
  cast.settle_with_reply(post, :hide)
}

test "a quote doesn't tell a bystander that its post has been flagged" {
  set_time_limit(5m)
  two_worlds.run(play, worlds => {
    cast = town()
    _ = quote(cast.bo, cast.insult, "I ride one.")
    _ = worlds.secretly(
      owner: cast.fay,
      outsiders: [cast.bo],
      () => cast.fay.post_call(flag(cast.insult)),
    )
  })
}

// ## Jurors who have left a jury

// Rex is replaced and Sid steps aside, which leaves Jo, Kim and Lu. Returns the cast, Rex and Sid.
fn town_with_former_jurors() -> (Town, TestClient, TestClient) {
  cast = town()
  for member in [cast.jo, cast.kim, cast.lu] { member.send(Server.jury.set_away(true)) }
  cast.fay.send(flag(cast.insult))
  (rex, sid) = (admitted("rex"), admitted("sid"))
  for member in [cast.jo, cast.kim, cast.lu] { member.send(Server.jury.set_away(false)) }
  wait(49h)
  signed_in("admin").send(Server.steward.replace_juror(cast.insult.id, 1))
  sid.send(Server.jury.step_aside(cast.insult.id))
  (cast, rex, sid)
}

test "a former juror can't tell whether anyone has voted" {
  set_time_limit(5m)
  two_worlds.run(play, worlds => {
    (cast, replaced, stepped_aside) = town_with_former_jurors()
    _ = worlds.secretly(
      owner: cast.jo,
      outsiders: [replaced, stepped_aside],
      () => cast.jo.post_call(vote(cast.insult, :hide)),
    )
  })
}

test "nobody can tell which juror stepped aside" {
  set_time_limit(5m)
  two_worlds.run(play, worlds => {
    (cast, una) = (town(), admitted("una"))
    _ = worlds.secretly_either(
      owner: una,
      outsiders: [cast.ann, cast.jo, signed_in("admin")],
      () => lose_first_seat(cast, una, successor: cast.lu, is_replaced: false),
      () => lose_first_seat(cast, cast.lu, successor: una, is_replaced: false),
    )
  })
}

test "nobody can tell which juror was replaced" {
  set_time_limit(5m)
  two_worlds.run(play, worlds => {
    (cast, una) = (town(), admitted("una"))
    _ = worlds.secretly_either(
      owner: una,
      outsiders: [cast.ann, cast.jo, signed_in("admin")],
      () => lose_first_seat(cast, una, successor: cast.lu, is_replaced: true),
      () => lose_first_seat(cast, cast.lu, successor: una, is_replaced: true),
    )
  })
}

// Being away is what marks a juror who was replaced.
test "nobody can tell that a member is away" {
  set_time_limit(5m)
  two_worlds.run(play, worlds => {
    (cast, _, _) = (town_with_case(), admitted("una"), admitted("vic"))
    cast.settle(cast.insult, :hide)
    _ = worlds.secretly(
      owner: cast.lu,
      outsiders: [cast.jo, signed_in("admin")],
      () => cast.lu.post_call(Server.jury.set_away(true)),
    )
  })
}

fn lose_first_seat(
  cast: Town,
  leaver: TestClient,
  successor: TestClient,
  is_replaced: Bool,
) -> Reply {
  for member in [cast.jo, cast.kim, successor] { member.send(Server.jury.set_away(true)) }
  cast.fay.send(flag(cast.insult))
  for member in [cast.jo, cast.kim, successor] { member.send(Server.jury.set_away(false)) }
  if not is_replaced {
    return leaver.post_call(Server.jury.step_aside(cast.insult.id))
  }

  wait(49h)
  signed_in("admin").post_call(Server.steward.replace_juror(cast.insult.id, 1))
}
