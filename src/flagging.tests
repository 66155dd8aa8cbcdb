import tasks
import server/scenarios { wait }
import ./account { joined }
import ./main { play }
import ./posts
import ./town { flag, is_juror, refusal, reply, start_thread, town, town_with_case }

with scenarios

test "a flag is refused in words that say why" {
  play(() => {
    cast = town_with_case()
    expect refusal(cast.ann, flag(cast.insult)) == "You can't flag your own post."
    expect refusal(cast.fay, flag(cast.insult)) == "You've already flagged this post."
    expect refusal(cast.bo, flag(cast.insult, :other, " "))
      == "Tell the jury what's wrong with this post."
  })
}

test "a member can flag five posts in 24 hours" {
  play(() => {
    (ann, fay) = (joined("ann"), joined("fay"))
    for number in 1..=5 { fay.send(flag(start_thread(ann, "Offer {number}"))) }
    sixth = flag(start_thread(ann, "Offer 6"))
    wait(23h)
    expect refusal(fay, sixth) == "You've flagged 5 posts in the last 24 hours, which is the limit."
    wait(1h)
    fay.send(sixth)
  })
}

test "a juror who flags the post gives their seat to someone else" {
  play(() => {
    (cast, una) = (town_with_case(), joined("una"))
    expect not is_juror(una, cast.insult)
    cast.jo.send(flag(cast.insult))
    expect not is_juror(cast.jo, cast.insult) and is_juror(una, cast.insult)
  })
}

test "three people flag a post at once, and it gets one jury with none of them on it" {
  play(() => {
    simulate(only: [], () => {
      cast = town()
      flaggers = [copy cast.fay, joined("gus"), joined("hal")]
      replies = tasks.map_index(3, i => flaggers[i].post_call(flag(cast.insult)))
      expect replies.all(it => it.status() == 200)
      for flagger in flaggers { expect not is_juror(flagger, cast.insult) }
      for juror in [cast.jo, cast.kim, cast.lu] { expect is_juror(juror, cast.insult) }
    })
  })
}

test "a juror can't write in the thread, but can in any other" {
  play(() => {
    cast = town_with_case()
    expect cast.jo.send(Server.posts.reply(cast.insult.thread_id, "Calm down.")) fails e
      and e.message
        == "You're on a jury for this thread, so you can't write here until it has decided."
    _ = reply(cast.jo, start_thread(cast.bo, "Seed swap").thread_id, "I have beans.")
  })
}
