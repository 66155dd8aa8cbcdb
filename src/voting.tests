import tasks
import server/scenarios { anonymous, kill, start, wait }
import ./jury
import ./main { play }
import ./posts
import ./town { as_seen_by, flag, is_juror, refusal, reply, start_thread, town_with_case, vote }
import ./townsfolk { admitted, signed_in }

with scenarios

test "the case is settled by the second matching vote, in any order of votes" {
  votes = [each(Verdict.keep, :hide), each(Verdict.keep, :hide), each(Verdict.keep, :hide)]
  play(() => {
    cast = town_with_case()
    cast.jo.send(vote(cast.insult, votes[0]))
    expect as_seen_by(cast.bo, cast.insult).review is :unmarked
    cast.kim.send(vote(cast.insult, votes[1]))
    is_split = votes[0] != votes[1]
    expect (as_seen_by(cast.bo, cast.insult).review is :unmarked) == is_split

    too_late = "The other two jurors agreed, so this case is already settled."
    expect refusal(cast.lu, vote(cast.insult, votes[2])) == if is_split { "" } else { too_late }
    majority = if is_split { votes[2] } else { votes[0] }
    shown = as_seen_by(cast.bo, cast.insult)
    expect shown.review == :settled(majority, :attack)
    expect (shown.body is none) == (majority is :hide)
  })
}

test "only a juror can vote, and only once" {
  play(() => {
    cast = town_with_case()
    hiding = vote(cast.insult, :hide)
    for outsider in [
      copy cast.ann,
      copy cast.bo,
      copy cast.fay,
      admitted("una"),
      signed_in("admin"),
    ] {
      expect refusal(outsider, hiding) == "You haven't been called to this jury."
    }

    expect anonymous().send(hiding) fails e and e.kind is :signed_out
    cast.jo.send(hiding)
    for again in [hiding, vote(cast.insult, :keep), Server.jury.step_aside(cast.insult.id)] {
      expect refusal(cast.jo, again) == "You've already voted, and a vote can't be changed."
    }
  })
}

test "a settled post can't be flagged again, even after a restart, and its jurors may reply" {
  verdict = each(Verdict.keep, :hide)
  play(() => {
    cast = town_with_case()
    cast.settle(cast.insult, verdict)
    kill()
    start([])
    expect refusal(cast.bo, flag(cast.insult))
      == "A jury has already decided on this post, and that's final."
    _ = reply(cast.lu, cast.insult.thread_id, "By the library, please.")
  })
}

test "only its author can read a hidden first post, and its title goes too" {
  play(() => {
    (ann, fay, jo, kim) = (admitted("ann"), admitted("fay"), admitted("jo"), admitted("kim"))
    offer = start_thread(ann, "Cheap pills")
    fay.send(flag(offer, :spam))
    jo.send(vote(offer, :hide))
    kim.send(vote(offer, :hide))
    expect as_seen_by(ann, offer).body == "Buy my pills."
    for other in [fay, jo, signed_in("admin")] {
      expect not other.post_call(Server.posts.in_thread(offer.thread_id)).contains("pills")
      expect not other.post_call(Server.jury.my_duty()).contains("pills")
    }
  })
}

test "a juror who steps aside loses their vote, and someone else is called" {
  play(() => {
    (cast, una) = (town_with_case(), admitted("una"))
    cast.jo.send(Server.jury.step_aside(cast.insult.id))
    expect refusal(cast.jo, vote(cast.insult, :hide))
      == "You've left this jury, so you no longer have a vote."
    expect is_juror(una, cast.insult)
  })
}

test "a late vote counts if nobody has replaced the juror" {
  play(() => {
    cast = town_with_case()
    wait(49h)
    cast.settle(cast.insult, :hide)
    expect as_seen_by(cast.bo, cast.insult).body is none
  })
}

test "when all three vote alike at once, the third is told that it's settled" {
  play(() => {
    cast = town_with_case()
    jurors = [copy cast.jo, copy cast.kim, copy cast.lu]
    simulate(only: [], () => {
      replies = tasks.map_index(3, i => jurors[i].post_call(vote(cast.insult, :hide)))
      expect replies.count(it => it.status() == 200) == 2
      expect replies.count(it => it.contains("already settled")) == 1
    })
  })
}

test "a vote is counted once, even if the server crashes or its disk fails" {
  play(() => {
    cast = town_with_case()
    same_call = cast.jo.with_header("idempotency-key", "first-vote")
    _ = simulate(() => same_call.post_call(vote(cast.insult, :hide)))
    same_call.send(vote(cast.insult, :hide))
    expect as_seen_by(cast.bo, cast.insult).body is not none
    cast.kim.send(vote(cast.insult, :hide))
    expect as_seen_by(cast.bo, cast.insult).body is none
  })
}
