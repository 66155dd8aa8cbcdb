import calls { ExportCall }
import tasks
import test_tabs { css }
import server/scenarios { kill, start, wait }
import ./account
import ./main { play }
import ./town {
  Town, as_seen_by, flag, is_juror, refusal, start_thread, town_with_case, town_with_flag, vote,
}
import ./townsfolk { admitted, give_role, invited, signed_in }

with scenarios

// Jo and Kim disagree, which leaves the case to Lu. Returns the call that would replace Lu.
fn split_jury(cast: Town) -> ExportCall<()> {
  cast.jo.send(vote(cast.insult, :hide))
  cast.kim.send(vote(cast.insult, :keep))
  seats = signed_in("admin").send(Server.steward.desk()).cases[0].seats
  seat = seats.first_where(it => it.progress is :waiting) else panic("Lu hasn't voted")
  Server.steward.replace_juror(cast.insult.id, seat.number)
}

const seat_is_gone = "A steward has given your seat to someone else, so your vote doesn't count."

test "a late juror is replaced, and it's the newcomer's vote that counts, even after a restart" {
  play(() => {
    (cast, una, sam) = (town_with_case(), admitted("una"), invited("sam", :steward))
    replacing = split_jury(cast)
    wait(47h)
    expect refusal(sam, replacing) == "That juror still has time to vote."
    wait(1h)
    sam.send(replacing)
    expect refusal(sam, replacing) == "That juror has already left the jury."
    expect cast.lu.send(Server.account.me()).is_away

    kill()
    start([])
    expect refusal(cast.lu, vote(cast.insult, :hide)) == seat_is_gone
    una.send(vote(cast.insult, :keep))
    expect as_seen_by(cast.bo, cast.insult).review == :settled(:keep, :attack)
    expect refusal(sam, replacing) == "This case has been settled."
  })
}

test "a juror keeps their seat if they've voted, or if nobody could take it" {
  play(() => {
    (cast, admin) = (town_with_case(), signed_in("admin"))
    _ = split_jury(cast)
    wait(49h)
    answers = [1, 2, 3, 4].map(
      number => refusal(admin, Server.steward.replace_juror(cast.insult.id, number))
    )
    expect answers.sorted() == [
      "Nobody else can take that seat, so the juror keeps it for now.",
      "That juror has voted, so they keep their seat.",
      "That juror has voted, so they keep their seat.",
      "There's no such seat.",
    ]
  })
}

test "a steward replaces a late juror in a case about their own post" {
  play(() => {
    cast = town_with_flag()
    give_role(signed_in("admin"), "ann", :steward)
    una = admitted("una")
    wait(49h)
    cast.ann.send(Server.steward.replace_juror(cast.insult.id, 1))
    expect is_juror(una, cast.insult)
    expect [cast.jo, cast.kim, cast.lu].count(member => is_juror(member, cast.insult)) == 2
  })
}

test "a member can't use the desk" {
  play(() => {
    (cast, _) = (town_with_case(), admitted("una"))
    replacing = split_jury(cast)
    wait(49h)
    expect cast.ann.send(replacing) fails e and e.kind is :forbidden
    expect cast.ann.send(Server.steward.desk()) fails e and e.kind is :forbidden
    expect cast.ann.send(Server.steward.set_time_to_vote(:hour)) fails e and e.kind is :forbidden
  })
}

test "when a vote races with a replacement, exactly one of them happens" {
  play(() => {
    (cast, una, admin) = (town_with_case(), admitted("una"), signed_in("admin"))
    racers = [(copy cast.lu, vote(cast.insult, :hide)), (admin, split_jury(cast))]
    wait(49h)
    simulate(only: [], () => {
      worked = tasks.map_index(2, i => racers[i].0.post_call(racers[i].1).status() == 200)
      expect worked[0] != worked[1]
      expect (as_seen_by(cast.bo, cast.insult).body is none) == worked[0]
      expect is_juror(una, cast.insult) == worked[1]
    })
  })
}

// ## Through the page

test "a vote from a screen that was left open doesn't count, and the juror is told why"
    with test_tabs {
  play(() => {
    (cast, _, admin) = (town_with_case(), admitted("una"), signed_in("admin"))
    replacing = split_jury(cast)
    wait(49h)

    // Lu's page would drop the ballot as soon as it heard, so the steward overtakes a slow vote.
    lu = cast.lu.open_tab("/jury/{cast.insult.id}")
    lu.click("Hide it")
    lu.set_network(:late_request(3s))
    lu.click("Cast my vote")
    admin.send(replacing)
    wait(5s)
    expect lu.is_visible(seat_is_gone) and lu.is_visible("You were replaced")
    expect as_seen_by(cast.bo, cast.insult).review is :unmarked
  })
}

test "the desk shows each seat without a name, and replaces the late one" with test_tabs {
  play(() => {
    cast = town_with_case()
    _ = split_jury(cast)
    wait(51h)
    desk = signed_in("admin").open_tab("/steward")
    expect desk.texts(css(".seats small")).sorted()
      == ["Has voted", "Has voted", "Was due 3 hours ago"]
    expect desk.texts(css("nav .count")) == ["1"]
    expect desk.texts(css("article hgroup p")) == ["Post #2 · Personal attack · flagged 2 days ago"]
    expect desk.count(css(".seats button")) == 0 and desk.is_visible("Admit or invite someone")

    _ = admitted("una")
    wait(5s)
    desk.click(css(".seats button"))
    desk.click("Replace them")
    expect desk.texts(css(".seats small")) == ["Has voted", "Has voted", "Due Mar 5, 12:00 PM"]
    expect desk.texts(css(".seats b"))[2] == "Juror 4" and desk.count(css("nav .count")) == 0
  })
}

test "a new time to vote applies only to new cases" with test_tabs {
  play(() => {
    (ann, fay, _, admin) = (admitted("ann"), admitted("fay"), admitted("jo"), signed_in("admin"))
    desk = admin.open_tab("/steward")
    expect desk.is_visible("No cases are open.")
    fay.send(flag(start_thread(ann, "Earlier")))
    wait(3s)
    expect desk.screen().contains("It also sets how long a jury waits for the author's answer")
    desk.click("1 hour")
    fay.send(flag(start_thread(ann, "Later")))
    _ = admitted("kim")
    wait(3s)
    expect desk.texts(css("article h2")) == ["Earlier", "Later"]
    expect desk.texts(css(".seats small")) == [
      "Due Mar 3, 9:00 AM", "Due Mar 3, 9:00 AM", "Waiting for a free member",
      "Due Mar 1, 10:00 AM", "Due Mar 1, 10:00 AM", "Waiting for a free member",
    ]
  })
}
