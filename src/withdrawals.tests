// Withdrawing a post.
import calls { Edit }
import tasks
import test_tabs { css }
import server/scenarios { becomes_true, checkpoint, kill, start, wait }
import ../share/terms { Verdict }
import ./jury
import ./main { play }
import ./notices { Occasion }
import ./outcomes
import ./posts
import ./state { VisiblePost }
import ./steward
import ./threads
import ./town {
  answer, as_seen_by, can_read, flag, is_juror, question, refusal, reply, start_thread, town,
  town_with_flag, vote, withdraw,
}
import ./townsfolk { admitted, invited, mail_to, recipients, signed_in }

with scenarios

const has_ended = "The author withdrew the post, so this case has ended."

test "only its author withdraws a post, and its words and title then go" {
  play(() => {
    (cast, sam) = (town(), invited("sam", :steward))
    (post, since) = (question(cast), checkpoint())
    for other in [cast.ann, sam] {
      expect refusal(other, withdraw(post)) == "That isn't your post."
    }

    before = as_seen_by(cast.fay, post)
    cast.bo.send(withdraw(post))
    kill()
    start([])
    expect refusal(cast.bo, withdraw(post)) == "You've already withdrawn this post."
    expect as_seen_by(cast.bo, post).body == post.body
    expect as_seen_by(cast.fay, post)
      == VisiblePost { ..before, body: none, is_withdrawn: true, may_flag: false }
    for other in [cast.fay, sam] {
      expect not can_read(other, post, "racks") and not can_read(other, post, "Where")
      for word in ["racks", "where"] {
        expect other.send(Server.threads.list(word)).threads.is_empty()
      }
    }

    expect refusal(cast.fay, flag(post)) == "Its author has withdrawn this post."
    expect cast.fay.send(Server.outcomes.log()).is_empty() and recipients(since).is_empty()
  })
}

test "a withdrawn post can't be edited" {
  play(() => {
    cast = town()
    cast.ann.send(withdraw(cast.insult))
    revising = Server.posts.revise(cast.insult.id, Edit.of(cast.insult.body, "Sorry."))
    expect cast.ann.send(revising) fails e and e.message.starts_with("You've withdrawn this post")
  })
}

test "withdrawing ends an open case, and says nothing about its votes" with test_tabs {
  jos_vote = each<Verdict?>(Verdict.hide, Verdict.keep, none)
  play(() => {
    (cast, sam) = (town_with_flag(), invited("sam", :steward))
    wait(12h)
    if jos_vote is some(verdict) { cast.jo.send(vote(cast.insult, verdict)) }
    wait(1h)
    since = checkpoint()
    cast.ann.send(withdraw(cast.insult))
    expect sam.send(Server.steward.desk()).cases.is_empty()
    expect refusal(cast.kim, vote(cast.insult, :hide)) == has_ended
    expect refusal(cast.kim, Server.jury.step_aside(cast.insult.id)) == has_ended
    expect refusal(cast.ann, answer(cast.insult)).starts_with("This case has ended")
    expect recipients(since) == ["fay", "jo", "kim", "lu"]
    expect mail_to("jo", since).lines()
      == [Occasion.withdrawn.message, "", "https://app.example/outcomes"]

    log = cast.fay.open_tab("/outcomes")
    expect log.texts(css("tbody tr > *"))
      == ["#2 in “Bike racks”", "Personal attack", "Withdrawn", "", "Mar 1, 2027, 10:00 PM"]
    expect log.texts(css(".stats dd")) == ["1", "0", "0", "0"]
    expect log.texts(css(".list .badge")) == ["Withdrawn"]
    figures = cast.kim.send(Server.jury.rotation())
    expect (figures.own_turns, figures.total_turns, figures.members) == (1, 3, 6)

    kim = cast.kim.open_tab("/jury/{cast.insult.id}")
    expect kim.is_visible("Ended without your vote") and not kim.screen().contains("agreed")
    kim.click("Your jury duty")
    expect kim.texts(css(".list small")) == ["Personal attack · Ended without your vote"]
    _ = reply(cast.jo, cast.insult.thread_id, "By the library, please.")
    expect not can_read(cast.jo, cast.insult, "fools")
  })
}

test "a case that's withdrawn during its wait never opens, and nobody joins or leaves its jury" {
  play(() => {
    (cast, admin) = (town_with_flag(), signed_in("admin"))
    cast.lu.send(Server.jury.step_aside(cast.insult.id))
    wait(1h)
    since = checkpoint()
    cast.ann.send(withdraw(cast.insult))
    wait(49h)
    expect recipients(since) == ["fay", "jo", "kim"]
    expect admitted("una").send(Server.jury.my_duty()).is_empty()
    for seat in 1..=3 {
      expect refusal(admin, Server.steward.replace_juror(cast.insult.id, seat)) == has_ended
    }
  })
}

test "when the deciding vote races with a withdrawal, exactly one of them happens" {
  play(() => {
    cast = town_with_flag()
    wait(12h)
    cast.jo.send(vote(cast.insult, :hide))
    racers = [(copy cast.kim, vote(cast.insult, :hide)), (copy cast.ann, withdraw(cast.insult))]
    simulate(only: [], () => {
      refusals = tasks.map_index(2, i => refusal(racers[i].0, racers[i].1))
      log = cast.bo.send(Server.outcomes.log()).map(it => (it.ending, it.votes_against))
      if refusals[0] == "" {
        expect log == [(:hidden, 0)] and refusals[1].starts_with("A jury has hidden this post")
      } else {
        expect log == [(:withdrawn, none)] and refusals == [has_ended, ""]
      }
    })
  })
}

test "a post that was kept can be withdrawn, and one that was hidden can't" {
  verdict = each(Verdict.all)
  play(() => {
    cast = town()
    cast.fay.send(flag(cast.insult, :privacy))
    cast.settle(cast.insult, verdict)
    wait(20s)
    (log, since) = (cast.fay.send(Server.outcomes.log()), checkpoint())
    too_late = "A jury has hidden this post, so it can't be withdrawn."
    expect as_seen_by(cast.ann, cast.insult).may_withdraw == (verdict is :keep)
    expect refusal(cast.ann, withdraw(cast.insult)) == if verdict is :keep { "" } else { too_late }
    shown = as_seen_by(cast.fay, cast.insult)
    expect shown.body is none and shown.review == :settled(verdict, :privacy)
    expect cast.fay.send(Server.outcomes.log()) == log and recipients(since).is_empty()
  })
}

test "a withdrawn post is only read from a seat on an open case in its own thread" {
  play(() => {
    cast = town()
    (post, elsewhere) = (question(cast), start_thread(cast.bo, "Offer"))
    cast.ann.send(Server.jury.set_away(true))
    cast.bo.send(withdraw(post))
    for flagged in [elsewhere, cast.insult] { cast.fay.send(flag(flagged, :spam)) }
    expect not can_read(cast.jo, elsewhere, "Where") and not can_read(cast.jo, elsewhere, "racks")

    una = admitted("una")
    expect not can_read(una, cast.insult, "Where")
    cast.lu.send(Server.jury.step_aside(cast.insult.id))
    cast.jo.send(vote(cast.insult, :keep))
    for words in ["Where", "racks"] {
      expect can_read(una, cast.insult, words) and can_read(cast.jo, cast.insult, words)
      expect not can_read(cast.lu, cast.insult, words)
      expect una.send(Server.threads.list(words)).threads.is_empty()
    }
  })
}

// ## Through the page

test "an author confirms a withdrawal, and others see the post marked in its place" with test_tabs {
  play(() => {
    cast = town()
    address = "/threads/{cast.insult.thread_id}"
    (bo, fay) = (cast.bo.open_tab(address), cast.fay.open_tab(address))
    expect not bo.is_visible("Withdraw post 2")
    bo.click("Withdraw post 1")
    expect bo.has_text(css("dialog"), "can still read it in their jury room.")
    bo.click("Cancel")
    expect not as_seen_by(cast.fay, question(cast)).is_withdrawn
    bo.click("Withdraw post 1")
    bo.click("Withdraw it")
    expect bo.is_visible("Where should they go?") and not bo.is_visible("Withdraw post 1")

    expect becomes_true(5s, () => fay.texts(css("#post-1 .review")) == ["Withdrawn by its author"])
    expect fay.texts(css("h1, .post b, .post .body"))
      == ["Title withdrawn by its author", "bo", "ann", "Only fools ride bikes."]
    expect not fay.is_visible("Flag post 1")
    fay.click("All threads")
    expect fay.texts(css(".threads a, .opening"))
      == ["Title withdrawn by its author", "Withdrawn by its author."]
  })
}

test "a withdrawal from a screen that was left open is refused once the post is hidden"
    with test_tabs {
  play(() => {
    cast = town()
    cast.fay.send(flag(cast.insult, :privacy))
    ann = cast.ann.open_tab("/threads/{cast.insult.thread_id}")
    ann.click("Withdraw post 2")
    expect ann.has_text(css("dialog"), "Its own case will end with no verdict.")

    // Her page would drop the question as soon as it heard, so the jury overtakes a slow request.
    ann.set_network(:late_request(3s))
    ann.click("Withdraw it")
    cast.settle(cast.insult, :hide)
    wait(5s)
    expect ann.is_visible("A jury has hidden this post, so it can't be withdrawn.")
  })
}

test "a juror reads a withdrawn post in the room and not in the thread, until the case is settled"
    with test_tabs {
  play(() => {
    cast = town()
    cast.bo.send(withdraw(question(cast)))
    cast.fay.send(flag(cast.insult, :spam))
    for juror in [cast.jo, cast.kim, cast.lu] { expect is_juror(juror, cast.insult) }
    expect not is_juror(cast.bo, cast.insult)

    jo = cast.jo.open_tab("/threads/{cast.insult.thread_id}")
    expect jo.texts(css(".post .body")) == ["Only fools ride bikes."]
    jo.click("Read it in your jury room")
    expect jo.texts(css("#post-1 .title, #post-1 .body, #post-1 .review"))
      == ["Bike racks", "Where should they go?", "Withdrawn by its author"]
    cast.settle(cast.insult, :keep)
    expect becomes_true(5s, () => jo.texts(css(".post .body")) == ["Only fools ride bikes."])
    expect not can_read(cast.jo, cast.insult, "Where") and not jo.screen().contains("racks")
  })
}
