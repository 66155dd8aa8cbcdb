// A steward decides who is on the roster, and so can ask about one member at a time. Each test here
// does that with several juries and flaggers, and expects the same answers from them all.
import calls { ExportCall }
import server/scenarios { TestClient, wait }
import ../share/terms { Verdict }
import ./jury
import ./main { play }
import ./people
import ./state { DutyFigures }
import ./steward
import ./town {
  Town, answer, flag, is_juror, refusal, reply, start_thread, town, town_with_case, vote, withdraw,
}
import ./townsfolk {
  admit, admitted, disable, enable, give_role, id_of, joined, read_record, signed_in,
}

with scenarios

// Ann and Bo have written in the thread, so the jury is three of the other six.
const everyone: [Str] = ["ann", "bo", "fay", "jo", "kim", "lu", "una", "vic"]

type Secret = first_jury | other_jury | flagged_by_a_writer

// Returns the cast and the three jurors.
fn town_with(secret: Secret) -> (Town, List<TestClient>) {
  (cast, una, vic) = (town(), admitted("una"), admitted("vic"))
  in_line = match secret {
    :first_jury => [cast.jo, cast.kim, cast.lu, una, vic, cast.fay]
    :other_jury | :flagged_by_a_writer => [una, vic, cast.fay, cast.kim, cast.lu, cast.jo]
  }

  flagger = if secret is :flagged_by_a_writer { cast.bo } else { in_line[5] }
  for absentee in in_line[3..] { absentee.send(Server.jury.set_away(true)) }
  flagger.send(flag(cast.insult))
  cast.ann.send(answer(cast.insult))
  for absentee in in_line[3..] { absentee.send(Server.jury.set_away(false)) }
  (cast, in_line[..3])
}

type Lever = disabling | promoting

// Someone who has been a steward can't be called to the cases that were open meanwhile.
fn Lever.can_be_undone(self) -> Bool { self is :disabling }

fn set_on_roster(id: Str, is_on: Bool, lever: Lever) -> ExportCall<()> {
  match lever {
    :disabling => Server.people.set_disabled(id, not is_on)
    :promoting => Server.people.set_role(id, if is_on { :member } else { :steward })
  }
}

// Returns what `look` finds with each member alone on the roster, and then what it finds as they
// all come back, one after another.
fn single_out<T: Owned>(admin: TestClient, lever: Lever, look: fn() -> T) -> (List<T>, List<T>) {
  ids = everyone.map(name => id_of(admin, name))
  var alone = List<T>(), returning = List<T>()
  for id in ids { admin.send(set_on_roster(id, false, lever)) }
  for id in ids {
    admin.send(set_on_roster(id, true, lever))
    alone.push(look())
    admin.send(set_on_roster(id, false, lever))
  }

  for id in ids {
    admin.send(set_on_roster(id, true, lever))
    returning.push(look())
  }

  (alone, returning)
}

test "the desk picks out neither the jurors nor the flagger" {
  (secret, lever) = (each(Secret.all), each(Lever.all))
  play(() => {
    (_, admin) = (town_with(secret), signed_in("admin"))
    (alone, returning) =
      single_out(admin, lever, () => admin.send(Server.steward.desk()).cases[0].has_reserve)
    expect alone == List.filled(8, false)

    // Four people have a part in the case, so it takes five who haven't written in the thread.
    is_back = lever.can_be_undone()
    expect returning == [false, false, false, false, false, false, is_back, is_back]
  })
}

test "nor does trying to replace a late juror" {
  (secret, lever) = (each(Secret.all), each(Lever.all))
  play(() => {
    ((cast, _), admin) = (town_with(secret), signed_in("admin"))
    wait(49h)
    replacing = Server.steward.replace_juror(cast.insult.id, 1)
    (alone, returning) = single_out(admin, lever, () => refusal(admin, replacing))
    for answer in alone + returning[..6] { expect answer.starts_with("Too few members are left") }
    if lever.can_be_undone() {
      expect returning[6..] == ["", "That juror has already left the jury."]
    } else {
      expect returning == alone
    }

    expect admin.send(Server.steward.desk()).cases[0].seats.size == 3
  })
}

test "nor does promoting all but one member, even if they're demoted again" {
  (left_out, is_demoted) = (each("jo", "fay", "una"), each(true, false))  // juror, flagger, spare
  play(() => {
    ((cast, _), admin) = (town_with(:first_jury), signed_in("admin"))
    wait(49h)
    for name in everyone.filter(it => it != left_out) {
      give_role(admin, name, :steward)
      if is_demoted { give_role(admin, name, :member) }
    }

    expect not admin.send(Server.steward.desk()).cases[0].has_reserve
    replacing = Server.steward.replace_juror(cast.insult.id, 1)
    expect refusal(admin, replacing).starts_with("Too few members are left")
  })
}

test "the desk doesn't pick out a juror who was replaced or stepped aside" {
  (secret, is_replaced) = (each(Secret.all), each(true, false))
  play(() => {
    ((cast, jurors), admin) = (town_with(secret), signed_in("admin"))
    wait(49h)
    if is_replaced {
      admin.send(Server.steward.replace_juror(cast.insult.id, 1))
    } else {
      jurors[0].send(Server.jury.step_aside(cast.insult.id))
    }

    (alone, returning) =
      single_out(admin, :disabling, () => admin.send(Server.steward.desk()).cases[0].has_reserve)
    expect alone == List.filled(8, false)
    expect returning == [false, false, false, false, false, false, false, true]
  })
}

test "the desk doesn't pick out who is away, as a juror replaced in another case would be" {
  absentee = each("una", "vic")
  play(() => {
    (_, admin) = (town_with(:first_jury), signed_in("admin"))
    signed_in(absentee).send(Server.jury.set_away(true))
    (alone, returning) =
      single_out(admin, :disabling, () => admin.send(Server.steward.desk()).cases[0].has_reserve)
    expect alone == List.filled(8, false)
    expect returning == [false, false, false, false, false, false, false, true]
  })
}

test "one spare member is enough if nobody who has left since the case opened is still out" {
  play(() => {
    (cast, admin, _) = (town(), signed_in("admin"), admitted("gone"))
    disable(admin, "gone")
    wait(1s)
    cast.bo.send(flag(cast.insult))
    disable(admin, "jo")
    enable(admin, "jo")
    wait(49h)
    expect refusal(admin, Server.steward.replace_juror(cast.insult.id, 1)) == ""
  })
}

test "one spare member is enough if those who have left had written in the thread" {
  (writer, lever) = (each("ann", "bo"), each(Lever.all))
  play(() => {
    (cast, admin) = (town(), signed_in("admin"))
    cast.bo.send(flag(cast.insult))
    admin.send(set_on_roster(id_of(admin, writer), false, lever))
    wait(49h)
    expect refusal(admin, Server.steward.replace_juror(cast.insult.id, 1)) == ""
  })
}

test "with five flaggers in the thread and an outsider disabled, it takes six spare members" {
  play(() => {
    (cast, admin) = (town_with_case_from_five_writers(), signed_in("admin"))
    _ = admitted("gone")
    disable(admin, "gone")
    wait(49h)
    replacing = Server.steward.replace_juror(cast.insult.id, 1)
    for number in 1..=6 {
      expect refusal(admin, replacing).starts_with("Too few members are left")
      _ = admitted("spare-{number}")
    }

    expect refusal(admin, replacing) == ""
  })
}

// Jo, Kim and Lu are the jury, and there's no spare member.
fn town_with_case_from_five_writers() -> Town {
  cast = town()
  writers = [cast.bo, cast.fay, admitted("gus"), admitted("hal"), admitted("ivy")]
  for writer in writers { _ = reply(writer, cast.insult.thread_id, "That's unkind.") }
  for writer in writers { writer.send(flag(cast.insult)) }
  cast
}

test "admitting newcomers one by one, with the roster shrunk, doesn't pick out the flagger" {
  flagger = each("pat", "quin", "bo")
  play(() => {
    (cast, admin, _, _) = (town(), signed_in("admin"), joined("pat"), joined("quin"))
    cast.fay.send(Server.jury.set_away(true))  // so that the jury is the same either way
    signed_in(flagger).send(flag(cast.insult))
    disable(admin, "jo")
    _ = joined("rex")
    var answers = List<(Int, Bool)>()
    for name in ["pat", "quin", "rex"] {
      admit(admin, name)
      waiting = admin.send(Server.people.count_waiting())
      answers.push((waiting, admin.send(Server.steward.desk()).cases[0].has_reserve))
    }

    expect answers == [(2, false), (1, false), (0, true)]
  })
}

test "the record reads the same whoever the jurors and flaggers are, and however they vote" {
  (secret, verdict) = (each(Secret.all), each(Verdict.all))
  play(() => {
    ((cast, jurors), admin) = (town_with(secret), signed_in("admin"))
    jurors[0].send(Server.jury.step_aside(cast.insult.id))
    for juror in jurors[1..] { juror.send(vote(cast.insult, verdict)) }
    for lever in Lever.all {
      for is_on in [false, true] { admin.send(set_on_roster(id_of(admin, "jo"), is_on, lever)) }
    }

    changes = ["made jo member", "made jo steward", "enabled jo", "disabled jo"].map(it => Text(it))
    admissions = everyone.reversed().map(name => "admitted {name}")
    expect read_record(admin) == (changes + admissions).map(act => "Admin {act}")
  })
}

test "the figures on jury duty don't show who sat on a jury" {
  (secret, lever) = (each(Secret.all), each(Lever.all))
  play(() => {
    ((cast, jurors), admin) = (town_with(secret), signed_in("admin"))
    for juror in jurors[..2] { juror.send(vote(cast.insult, :hide)) }
    (alone, returning) = single_out(admin, lever, () => admin.send(Server.jury.rotation()))
    for figures in alone + returning {
      expect figures == DutyFigures { own_turns: 0, total_turns: 3, members: 8 }
    }
  })
}

test "nor do they show how many turns a replaced juror had served" {
  play(() => {
    ((cast, jurors), admin) = (town_with(:first_jury), signed_in("admin"))
    for juror in jurors[..2] { juror.send(vote(cast.insult, :hide)) }
    post = reply(cast.ann, cast.insult.thread_id, "I meant it.")
    cast.fay.send(flag(post))
    wait(49h)
    figures = admin.send(Server.jury.rotation())
    admin.send(Server.steward.replace_juror(post.id, 1))
    expect admin.send(Server.jury.rotation()) == figures
  })
}

// Returns the figures that the admin and Sam are sent once the suspect has sat alone on a case.
fn probe_turns(suspect: Str) -> List<Text> {
  (cast, sam, admin) = (town_with_case(), joined("sam"), signed_in("admin"))
  cast.settle(cast.insult, :hide)
  for name in everyone[..6] { disable(admin, name) }

  enable(admin, suspect)
  throwaway = start_thread(sam, "Throwaway")
  admin.send(flag(throwaway))
  sam.send(withdraw(throwaway))
  expect is_juror(signed_in(suspect), throwaway)
  for reader in [admin, sam] {
    expect reader.send(Server.jury.rotation())
      == DutyFigures { own_turns: 0, total_turns: 4, members: 6 }
  }

  [admin, sam].map(reader => reader.post_call(Server.jury.rotation()).body)
}

test "a throwaway case doesn't show whether its one juror sat on an earlier jury" {
  var sent = List<List<Text>>()
  for suspect in ["jo", "bo"] { play(() => sent.push(probe_turns(suspect))) }
  expect sent[0] == sent[1]
}
