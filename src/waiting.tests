// The jury's wait for the author's answer.
import test_tabs { css }
import server/scenarios { becomes_true, checkpoint, kill, start, wait }
import ../share/terms { Reason }
import ./jury
import ./main { play }
import ./notices { Occasion }
import ./outcomes
import ./steward
import ./town { answer, as_seen_by, flag, refusal, town, town_with_flag, vote }
import ./townsfolk { admitted, disable, invited, mail_to, recipients }

with scenarios

const too_early = "Voting hasn't opened yet, since the author still has time to answer."

// A scene starts within a few seconds of 09:00, so this goes by the time of the flag.
fn wait_until(time: Moment) { wait(time - Clock.now()) }

test "voting opens after a quarter of the time to vote, and a late answer is still taken" {
  play(() => {
    (cast, flagged_at) = (town_with_flag(), Clock.now())
    (shown, duty) = (as_seen_by(cast.ann, cast.insult), cast.jo.send(Server.jury.my_duty()))
    wait(1h)
    since = checkpoint()
    cast.bo.send(flag(cast.insult, :spam))
    expect as_seen_by(cast.ann, cast.insult) == shown

    wait(2h)
    kill()
    start([])
    wait_until(flagged_at + 12h - 1m)
    expect refusal(cast.jo, vote(cast.insult, :hide)) == too_early
    expect recipients(since).is_empty()
    wait_until(flagged_at + 12h)
    cast.jo.send(vote(cast.insult, :hide))
    expect recipients(since) == ["jo", "kim", "lu"]
    expect mail_to("kim", since).lines()
      == [Occasion.voting_open.message, "", "https://app.example/jury/{cast.insult.id}"]
    expect cast.kim.send(Server.jury.my_duty())[0].due_at == duty[0].due_at

    wait(1h)
    cast.ann.send(answer(cast.insult, "Sorry."))
    expect cast.kim.send(Server.jury.room(cast.insult.id)).answer == "Sorry."
    expect refusal(cast.jo, vote(cast.insult, :keep))
      == "You've already voted, and a vote can't be changed."
    expect recipients(since) == ["jo", "kim", "lu"]
    cast.kim.send(vote(cast.insult, :hide))
    expect as_seen_by(cast.bo, cast.insult).review == :settled(:hide, :attack)
  })
}

test "an answer opens voting, and the jurors are mailed then and not later" {
  is_settled = each(true, false)
  play(() => {
    cast = town_with_flag()
    wait(1h)
    since = checkpoint()
    cast.ann.send(answer(cast.insult))
    expect recipients(since) == ["jo", "kim", "lu"]
    expect not mail_to("jo", since).contains("joke")
    if is_settled {
      wait(30m)
      cast.settle(cast.insult, :keep)
      expect cast.bo.send(Server.outcomes.log()).map(it => (it.ending, it.votes_against))
        == [(:kept, 0)]
    }

    wait(1m)
    later = checkpoint()
    wait(12h)
    expect recipients(later).is_empty()
  })
}

test "only spam and private details are voted on at once, with no mail about a wait" {
  reason = each(Reason.all)
  play(() => {
    (cast, since) = (town(), checkpoint())
    cast.fay.send(flag(cast.insult, reason, "See above."))
    cast.bo.send(flag(cast.insult, :attack))
    wait(5m)
    is_urgent = reason is :spam | :privacy
    expect refusal(cast.jo, vote(cast.insult, :hide)) == if is_urgent { "" } else { too_early }
    wait(12h)
    expect recipients(since)
      == if is_urgent {
        ["ann", "jo", "kim", "lu"]
      } else {
        ["ann", "jo", "jo", "kim", "kim", "lu", "lu"]
      }
  })
}

test "a steward can neither stretch the wait, nor cut it short by disabling the author" {
  play(() => {
    (cast, sam) = (town(), invited("sam", :steward))
    sam.send(Server.steward.set_time_to_vote(:hour))
    cast.fay.send(flag(cast.insult))
    wait(5m)
    sam.send(Server.steward.set_time_to_vote(:week))
    disable(sam, "ann")
    wait(9m)
    expect refusal(cast.jo, vote(cast.insult, :hide)) == too_early
    wait(1m)
    cast.jo.send(vote(cast.insult, :hide))
  })
}

test "those who hold a seat are mailed, even if the wait ended while the server was down" {
  play(() => {
    (cast, _) = (town_with_flag(), admitted("una"))
    cast.lu.send(Server.jury.step_aside(cast.insult.id))
    wait(1m)
    since = checkpoint()
    kill()
    wait(13h)
    start([])
    expect recipients(since) == ["jo", "kim", "una"]
  })
}

// ## Through the page

test "the room says when voting opens, and then gets its buttons" with test_tabs {
  is_answered = each(true, false)
  play(() => {
    cast = town_with_flag()
    jo = cast.jo.open_tab("/")
    jo.click("Read the case")
    expect jo.is_visible("Voting opens Mar 1, 9:00 PM") and jo.is_visible("Step aside")
    expect not jo.is_visible("Keep it") and not jo.is_visible("Hide it")
    if is_answered { cast.ann.send(answer(cast.insult)) } else { wait(12h) }
    expect becomes_true(5s, () => jo.is_visible("Hide it"))
    expect jo.has_text(css(".ballot"), "Vote by Mar 3, 9:00 AM")
    expect not jo.screen().contains("Voting opens")

    ann = cast.ann.open_tab("/threads/{cast.insult.thread_id}")
    expect ann.has_text(css(".review"), "The jury can vote at any time.")
    expect ann.is_visible("Send to the jury") != is_answered
  })
}
