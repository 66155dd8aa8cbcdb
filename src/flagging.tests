import tasks
import test_tabs { css }
import server/scenarios { becomes_true, wait }
import ./main { play }
import ./posts
import ./town { answer, flag, is_juror, refusal, reply, start_thread, town, town_with_case }
import ./townsfolk { admitted }

with scenarios

test "a flag is refused in words that say why" {
  play(() => {
    cast = town_with_case()
    expect refusal(cast.ann, flag(cast.insult)) == "You can't flag your own post."
    expect refusal(cast.fay, flag(cast.insult)) == "You've already flagged this post."
    expect refusal(cast.bo, flag(cast.insult, :other, " "))
      == "Tell the jury what's wrong with this post."
  })
}

test "a member can flag five posts in 24 hours" {
  play(() => {
    (ann, fay) = (admitted("ann"), admitted("fay"))
    for number in 1..=5 { fay.send(flag(start_thread(ann, "Offer {number}"))) }
    sixth = flag(start_thread(ann, "Offer 6"))
    wait(23h)
    expect refusal(fay, sixth) == "You've flagged 5 posts in the last 24 hours, which is the limit."
    wait(1h)
    fay.send(sixth)
  })
}

test "a juror who flags the post gives their seat to someone else" {
  play(() => {
    (cast, una) = (town_with_case(), admitted("una"))
    expect not is_juror(una, cast.insult)
    cast.jo.send(flag(cast.insult))
    expect not is_juror(cast.jo, cast.insult) and is_juror(una, cast.insult)
  })
}

test "three people flag a post at once, and it gets one jury with none of them on it" {
  play(() => {
    cast = town()
    flaggers = [copy cast.fay, admitted("gus"), admitted("hal")]
    simulate(only: [], () => {
      replies = tasks.map_index(3, i => flaggers[i].post_call(flag(cast.insult)))
      expect replies.all(it => it.status() == 200)
      for flagger in flaggers { expect not is_juror(flagger, cast.insult) }
      for juror in [cast.jo, cast.kim, cast.lu] { expect is_juror(juror, cast.insult) }
    })
  })
}

test "a juror can't write in the thread, but can in any other" {
  play(() => {
    cast = town_with_case()
    expect cast.jo.send(Server.posts.reply(cast.insult.thread_id, "Calm down.")) fails e
      and e.message
        == "You're on a jury for this thread, so you can't write here until it has decided."
    _ = reply(cast.jo, start_thread(cast.bo, "Seed swap").thread_id, "I have beans.")
  })
}

// ## Through the page

test "a flag is shown to its flagger and the author, and to nobody else" with test_tabs {
  play(() => {
    cast = town()
    address = "/threads/{cast.insult.thread_id}"
    fay = cast.fay.open_tab(address)
    fay.click("Flag post 2")
    fay.click("Something else")
    fay.click("Send to a jury")
    expect fay.is_visible("Tell the jury what's wrong with this post.")
    fay.type("Note for the jury", "This is aimed at Bo.")
    fay.click("Send to a jury")
    expect fay.texts(css("#post-2 .review"))
      == ["You flagged this post. It stays up while a jury decides."]
    expect fay.is_visible("Flag post 1") and not fay.is_visible("Flag post 2")

    (ann, bo) = (cast.ann.open_tab(address), cast.bo.open_tab(address))
    expect ann.texts(css(".review")) == [
      "Your post was flagged as “Something else”. It stays up while a jury decides. The jury will wait for your answer until Mar 1, 9:00 PM.",
    ]
    expect not ann.is_visible("Flag post 2")
    expect bo.count(css(".review")) == 0 and bo.is_visible("Flag post 2")
  })
}

test "a verdict reaches a thread that's open" with test_tabs {
  (verdict, mark) = each(
    (Verdict.keep, "A jury kept this post."),
    (Verdict.hide, "A jury hid this post. It was flagged as “Personal attack”."),
  )
  play(() => {
    cast = town_with_case()
    bo = cast.bo.open_tab("/threads/{cast.insult.thread_id}")
    cast.settle(cast.insult, verdict)
    expect becomes_true(5s, () => bo.texts(css("#post-2 .review")) == [mark])
    expect bo.is_visible("Only fools ride bikes.") == (verdict is :keep)
    expect not bo.is_visible("Flag post 2")
  })
}

test "someone who is called while they type keeps their words, and can post them afterward"
    with test_tabs {
  play(() => {
    cast = town()
    lu = cast.lu.open_tab("/threads/{cast.insult.thread_id}")
    lu.type("Your reply", "By the library.")
    cast.fay.send(flag(cast.insult))
    expect becomes_true(5s, () => lu.is_disabled("Post reply"))
    expect lu.is_visible("Go to the case")
    cast.ann.send(answer(cast.insult))
    cast.settle(cast.insult, :keep)
    wait(3s)
    lu.click("Post reply")
    expect lu.texts(css("#post-3 .body")) == ["By the library."]
  })
}
