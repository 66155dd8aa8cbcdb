// A juror's screens.
import test_tabs { BrowserTab, css }
import server/scenarios { becomes_true, wait }
import ./main { play }
import ./town {
  answer, as_seen_by, can_read, flag, is_juror, refusal, reply, start_thread, town, town_with_case,
  town_with_flag, vote,
}
import ./townsfolk { admitted, signed_in }

with scenarios, test_tabs

fn vote_in(tab: BrowserTab, button: Str) {
  tab.click(button)
  tab.click("Cast my vote")
}

test "a juror reads the post in its thread, votes, and then sees the outcome" {
  (button, verdict, outcome) =
    each(("Keep it", Verdict.keep, "Kept"), ("Hide it", Verdict.hide, "Hidden"))
  play(() => {
    cast = town_with_case()
    jo = cast.jo.open_tab("/jury/{cast.insult.id}")
    expect jo.texts(css(".post .body")) == ["Where should they go?", "Only fools ride bikes."]
    expect jo.texts(css(".flagged .body")) == ["Only fools ride bikes."]
    expect jo.texts(css(".complaint b")) == ["Personal attack"]
    expect jo.is_visible("This is aimed at Bo.") and not jo.screen().contains("fay")
    expect jo.has_text(css(".ballot"), "Vote by Mar 3, 9:00 AM")

    vote_in(jo, button)
    expect jo.is_visible("You voted to {verdict.name} it") and not jo.is_visible(outcome)
    cast.kim.send(vote(cast.insult, verdict))
    expect becomes_true(5s, () => jo.is_visible(outcome))

    lu = cast.lu.open_tab("/jury/{cast.insult.id}")
    expect lu.is_visible("Settled without your vote") and not lu.is_visible(button)
  })
}

test "a juror who has voted can't flag, and a settled room keeps the flags and the answer" {
  play(() => {
    cast = town_with_flag()
    wait(1m)
    cast.bo.send(flag(cast.insult, :spam))
    cast.ann.send(answer(cast.insult, "Sorry."))
    cast.jo.send(vote(cast.insult, :hide))
    expect refusal(cast.jo, flag(cast.insult))
      == "You've voted on this post as a juror, so you can't flag it too."
    cast.kim.send(vote(cast.insult, :hide))

    lu = cast.lu.open_tab("/jury/{cast.insult.id}")
    expect lu.texts(css(".complaint b")) == ["Personal attack", "Spam"]
    expect lu.texts(css(".answer blockquote")) == ["Sorry."]
    expect not can_read(cast.lu, cast.insult, "fools")
    lu.visit("/outcomes")
    expect lu.texts(css("tbody tr > :nth-child(2)")) == ["Personal attack"]
  })
}

test "a long thread is shown around the flagged post, and the rest is a click away" {
  play(() => {
    cast = town()
    replies =
      ["3", "4", "5", "6", "7", "8", "9"].map(body => reply(cast.ann, cast.insult.thread_id, body))
    cast.fay.send(flag(replies[3]))
    jo = cast.jo.open_tab("/jury/{replies[3].id}")
    expect jo.texts(css(".post .body")) == ["Where should they go?", "4", "5", "6", "7", "8"]
    expect jo.is_visible("Show 1 more post")
    jo.click("Show 2 more posts")
    expect jo.count(css(".post")) == 9
  })
}

test "a juror can think again before voting, and step aside instead" {
  play(() => {
    cast = town_with_case()
    jo = cast.jo.open_tab("/jury/{cast.insult.id}")
    jo.click("Hide it")
    jo.click("Cancel")
    jo.click("Step aside")
    jo.click("Give up my seat")
    expect jo.is_visible("You left this jury")
    expect not jo.is_visible("Hide it") and not jo.is_visible("This is aimed at Bo.")
  })
}

test "a vote counts once, whatever the network does" {
  play(() => {
    cast = town_with_case()
    jo = cast.jo.open_tab("/jury/{cast.insult.id}")
    jo.click("Hide it")
    jo.set_network(each(:lost_request(1), :lost_reply(1), :repeat(5s)))
    jo.click("Cast my vote")
    wait(45s)
    expect jo.is_visible("You voted to hide it") and not jo.screen().contains("already voted")
    expect as_seen_by(cast.bo, cast.insult).body is not none
  })
}

test "someone who isn't on the jury can't open its room" {
  play(() => {
    cast = town_with_case()
    expect cast.ann.open_tab("/jury/{cast.insult.id}")
      .is_visible("You haven't been called to this jury.")
  })
}

test "the duty screen lists what needs a vote, and keeps a record of the rest" {
  play(() => {
    cast = town_with_case()
    second = reply(cast.ann, cast.insult.thread_id, "Buy my pills.")
    cast.fay.send(flag(second, :spam))
    cast.settle(cast.insult, :hide)
    lu = cast.lu.open_tab("/jury")
    expect lu.texts(css("nav .count")) == ["1"]
    expect lu.texts(css(".list small")) == ["Personal attack · Settled without your vote"]

    lu.click("Threads")
    expect lu.texts(css(".notice small")) == ["Spam · Vote by Mar 3, 9:00 AM"]
    lu.click("Read and vote")
    expect lu.texts(css(".complaint b")) == ["Spam"]
    expect lu.texts(css(".flagged .body")) == ["Buy my pills."]
    vote_in(lu, "Keep it")
    lu.click("Your jury duty")
    expect lu.is_visible("Nothing is waiting for your vote.") and lu.count(css("nav .count")) == 0
    expect lu.texts(css(".list small"))[0] == "Spam · You voted to keep it"
    expect lu.texts(css(".list .badge")) == ["With the jury", "Hidden"]
  })
}

test "the figures count the settled turns of every member" {
  play(() => {
    cast = town_with_case()
    cast.lu.send(Server.jury.step_aside(cast.insult.id))
    cast.settle(cast.insult, :keep)
    cast.bo.send(Server.jury.set_away(true))
    _ = admitted("una")
    cast.fay.send(flag(start_thread(cast.ann, "Offer")))

    // Jo and Kim have served. Ann, Fay, Lu and Una haven't, and nor has Bo, who is away.
    jo = cast.jo.open_tab("/jury")
    expect jo.texts(css("aside li > *"))
      == ["Your turns", "1", "Everyone's turns", "2", "Members", "7"]
    expect cast.lu.open_tab("/jury").texts(css("aside li b")) == ["0", "2", "7"]
  })
}

test "a turn counts once its case has ended, even without that juror's vote" {
  play(() => {
    expect signed_in("admin").open_tab("/jury").texts(css("aside li b")) == ["0", "0", "0"]
    cast = town_with_case()
    lu = cast.lu.open_tab("/jury")
    expect lu.texts(css("aside li b")) == ["0", "0", "6"]
    cast.settle(cast.insult, :hide)
    expect becomes_true(5s, () => lu.texts(css("aside li b")) == ["1", "3", "6"])
    expect cast.bo.open_tab("/jury").texts(css("aside li b")) == ["0", "3", "6"]
  })
}

test "someone who is away isn't called, and takes an empty seat when they're back" {
  play(() => {
    cast = town()
    lu = cast.lu.open_tab("/jury")
    lu.click("I'm available to serve")
    cast.fay.send(flag(cast.insult))
    expect not is_juror(cast.lu, cast.insult)
    lu.click("I'm back")
    expect lu.is_visible("You've been called to a jury in “Bike racks”")
    expect lu.is_checked("I'm available to serve")
  })
}
