// An author's answer to a flag.
import tasks
import test_tabs { css }
import server/scenarios { becomes_true, wait }
import ./jury
import ./main { play }
import ./posts
import ./threads
import ./town { answer, as_seen_by, can_read, flag, refusal, town, town_with_flag }
import ./townsfolk { admitted, invited }

with scenarios

const joke = "I was quoting an old joke."

test "only its author answers for a post, and only once" {
  play(() => {
    (cast, sam) = (town(), invited("sam", :steward))
    expect refusal(cast.ann, answer(cast.insult)) == "This post hasn't been flagged."
    expect refusal(cast.bo, answer(cast.insult)) == "That isn't your post."
    cast.fay.send(flag(cast.insult))
    for other in [cast.bo, cast.fay, cast.jo, sam] {
      expect refusal(other, answer(cast.insult)) == "That isn't your post."
    }

    cast.ann.send(answer(cast.insult, joke))
    expect refusal(cast.ann, answer(cast.insult, "I meant it."))
      == "You've already answered, and an answer can't be changed."
    expect as_seen_by(cast.ann, cast.insult).my_answer == joke
  })
}

test "an answer isn't blank, and has up to 1,000 characters" {
  play(() => {
    cast = town_with_flag()
    for words in [Text(""), Text(" \u{a0}"), "a".repeat(1_001)] {
      arguments: Text = `{"post_id":"` + cast.insult.id + `","answer":"` + words + `"}`
      expect cast.ann.post("/_calls/posts/answer", arguments).contains("up to 1,000 characters")
    }

    longest = "🚲".repeat(1_000)
    cast.ann.send(answer(cast.insult, longest))
    expect cast.jo.send(Server.jury.room(cast.insult.id)).answer == longest
  })
}

test "whoever holds a seat reads the answer, and it's neither a post nor searched" {
  play(() => {
    (cast, sam) = (town_with_flag(), invited("sam", :steward))
    cast.ann.send(answer(cast.insult, joke))
    for reader in [cast.ann, cast.jo, cast.kim, cast.lu] {
      expect can_read(reader, cast.insult, joke)
      expect reader.send(Server.threads.list("joke")).threads.is_empty()
    }

    una = admitted("una")
    for other in [cast.fay, cast.bo, sam, una] { expect not can_read(other, cast.insult, joke) }
    expect cast.bo.send(Server.posts.in_thread(cast.insult.thread_id)).post_count == 2

    cast.lu.send(Server.jury.step_aside(cast.insult.id))
    expect can_read(una, cast.insult, joke) and not can_read(cast.lu, cast.insult, joke)
  })
}

test "when two answers race, one of them is taken" {
  play(() => {
    (cast, racers) = (town_with_flag(), ["First.", "Second."])
    simulate(only: [], () => {
      worked = tasks.map_index(2, i => refusal(cast.ann, answer(cast.insult, racers[i])) == "")
      expect worked[0] != worked[1]
      expect can_read(cast.jo, cast.insult, racers[0]) == worked[0]
    })
  })
}

// ## Through the page

test "an author answers below their post, and a juror sees it arrive" with test_tabs {
  play(() => {
    cast = town_with_flag()
    address = "/threads/{cast.insult.thread_id}"
    (ann, jo) = (cast.ann.open_tab(address), cast.jo.open_tab("/jury/{cast.insult.id}"))
    expect not ann.screen().contains("This is aimed at Bo.") and jo.count(css(".answer")) == 0
    expect not cast.fay.open_tab(address).is_visible("Send to the jury")
    ann.type(css("#post-2 textarea"), " ")
    ann.click("Send to the jury")
    expect ann.is_visible("Write your answer, in up to 1,000 characters.")
    ann.type(css("#post-2 textarea"), joke)
    ann.click("Send to the jury")
    expect ann.texts(css(".answer blockquote")) == [joke] and not ann.is_visible("Send to the jury")
    expect becomes_true(5s, () => jo.texts(css("aside .answer blockquote")) == [joke])
  })
}

test "an answer from a screen that was left open is refused once the case is settled"
    with test_tabs {
  play(() => {
    cast = town()
    cast.fay.send(flag(cast.insult, :privacy))
    ann = cast.ann.open_tab("/threads/{cast.insult.thread_id}")
    ann.type(css("#post-2 textarea"), joke)
    ann.set_network(:late_request(3s))
    ann.click("Send to the jury")
    cast.settle(cast.insult, :hide)
    wait(5s)
    expect ann.is_visible("This case has ended, so it's too late to answer.")
    expect not can_read(cast.jo, cast.insult, joke)
  })
}
