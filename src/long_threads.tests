// Threads that have more than one page.
import random
import test_tabs { css }
import server/scenarios
import ./jury
import ./main { play }
import ./posts
import ./threads
import ./town { Town, Written, answer, flag, question, quote, reply, start_thread, town, withdraw }
import ./townsfolk { joined, signed_in }

with scenarios

// Ann brings the thread up to `count` posts, each of which says its number. Returns the last.
fn lengthen(cast: Town, count: Int) -> Written {
  thread_id = cast.insult.thread_id
  for number in cast.ann.send(Server.posts.in_thread(thread_id)).post_count + 1..count {
    _ = reply(cast.ann, thread_id, "{number}")
  }

  reply(cast.ann, thread_id, "{count}")
}

test "each post is on one page, and there are no other pages" {
  (count, pages) = each((50, 1), (51, 2), (100, 2))
  play(() => {
    cast = town()
    id = lengthen(cast, count).thread_id
    _ = start_thread(cast.jo, "Seed swap")
    var numbers = List<Int>()
    for page in 1..=pages {
      numbers += cast.bo.send(Server.posts.in_thread(id, page)).posts.map(post => post.number)
    }

    expect numbers == List.filled_by(count, i => i + 1)
    for page in [Int.min_value(), 0, pages + 1, Int.max_value()] {
      expect cast.bo.send(Server.posts.in_thread(id, page)) fails e and e.kind is :not_found
    }
  })
}

test "the list counts what's unread as the posts themselves would" {
  seed = each(1, 2, 3)
  play(() => {
    var rng = random.new(seed)
    (ann, bo) = (joined("ann"), joined("bo"))
    opening = start_thread(ann, "Bike racks")
    _ = start_thread(bo, "Seed swap")
    var ids: List<Text> = [opening.id], unread: List<Int> = [1]
    for number in 2..=60 {
      is_own = rng.below(2) == 0
      ids.push(reply(if is_own { bo } else { ann }, opening.thread_id, "Hi").id)
      if not is_own { unread.push(number) }
      if rng.below(4) == 0 {
        last_read = max(1, number - rng.below(4))
        bo.send(Server.posts.mark_read(ids[last_read - 1]))
        unread.retain(it => it > last_read)
      }

      summary = copy bo.send(Server.threads.list("racks")).threads[0]
      expect summary.unread == unread.size and summary.first_unread == unread.first()
      expect summary.replies == number - 1 and (summary.last_writer == "bo") == is_own
    }
  })
}

test "search finds words that are on different pages" {
  play(() => {
    cast = town()
    _ = lengthen(cast, 101)
    expect cast.bo.send(Server.threads.list("racks fools 77 101")).threads.size == 1
    expect cast.bo.send(Server.threads.list("racks fools 102")).threads.is_empty()
  })
}

test "a reader picks up on the next page, turns back, and is taken to their reply" with test_tabs {
  play(() => {
    cast = town()
    _ = lengthen(cast, 52)
    bo = cast.bo.open_tab("/threads/{cast.insult.thread_id}")
    expect bo.count(css(".post")) == 50
    bo.click("All threads")
    expect bo.texts(css(".threads .badge")) == ["2 new"]
    bo.click("Bike racks")
    expect bo.texts(css(".post .body")) == ["51", "52"]
    bo.click("Previous page")
    expect bo.count(css(".post")) == 50
    bo.type("Your reply", "Enough.")
    bo.click("Post reply")
    expect bo.texts(css(".post .body")) == ["51", "52", "Enough."]
  })
}

test "a reply that skips a page leaves that page unread" with test_tabs {
  play(() => {
    cast = town()
    thread_id = start_thread(cast.ann, "Seed swap").thread_id
    for number in 2..=100 { _ = reply(cast.ann, thread_id, "{number}") }
    bo = cast.bo.open_tab("/threads/{thread_id}")
    bo.type("Your reply", "Enough.")
    bo.click("Post reply")
    expect bo.address().contains("page=3") and bo.texts(css(".post .body")) == ["Enough."]
    bo.click("All threads")
    expect bo.texts(css(".threads .badge")) == ["50 new", "1 new"]
    bo.click("Seed swap")
    expect bo.address().ends_with("/threads/{thread_id}?page=2#post-51")
  })
}

test "a juror, the desk and the log all reach a post in the middle" with test_tabs {
  play(() => {
    cast = town()
    (flagged, _) = (lengthen(cast, 60), lengthen(cast, 110))
    cast.fay.send(flag(flagged))
    jo = cast.jo.open_tab("/jury/{flagged.id}")
    expect jo.texts(css(".post .body")) == ["Where should they go?", "58", "59", "60", "61", "62"]
    expect jo.is_visible("Show 22 more posts")
    jo.click("Show 23 more posts")
    expect jo.count(css(".post")) == 51 and jo.is_visible("Read 33 more posts in the thread")
    jo.click("Read 26 more posts in the thread")
    expect jo.address().ends_with("#post-85") and jo.texts(css("#post-85 .body")) == ["85"]

    desk = signed_in("admin").open_tab("/steward")
    desk.click("Bike racks")
    expect desk.texts(css("#post-60 .body")) == ["60"]

    cast.ann.send(answer(flagged))
    cast.settle(flagged, :keep)
    log = cast.bo.open_tab("/outcomes")
    log.click("#60 in “Bike racks”")
    expect log.texts(css("#post-60 .review")) == ["A jury kept this post."]
  })
}

test "a juror reaches a withdrawn post that's far from the flagged one" with test_tabs {
  play(() => {
    cast = town()
    (flagged, last) = (lengthen(cast, 40), lengthen(cast, 70))
    for post in [cast.insult, last] { cast.ann.send(withdraw(post)) }
    cast.fay.send(flag(flagged))
    jo = cast.jo.open_tab("/threads/{flagged.thread_id}")
    jo.click("Read it in your jury room")
    expect jo.texts(css(".post .body"))
      == ["Where should they go?", "Only fools ride bikes.", "38", "39", "40", "41", "42"]
    jo.visit("/threads/{flagged.thread_id}?page=2")
    jo.click("Read it in your jury room")
    expect jo.texts(css("#post-70 .body, #post-70 .review")) == ["70", "Withdrawn by its author"]
    for number in [Int.min_value(), 0, 71, Int.max_value()] {
      expect cast.jo.send(Server.jury.room(flagged.id, number)) fails e and e.kind is :not_found
    }
  })
}

test "a quote leads to its post's page, and goes with its reply to the jury room" with test_tabs {
  play(() => {
    cast = town()
    thread_id = cast.insult.thread_id
    for number in 3..=119 {
      _ = reply(if number % 2 == 0 { cast.bo } else { cast.ann }, thread_id, "{number}")
    }

    flagged = quote(cast.bo, cast.insult, "I ride one.")
    fay = cast.fay.open_tab("/threads/{thread_id}?page=3")
    fay.click("ann · #2")
    expect fay.address().ends_with("/threads/{thread_id}?page=1#post-2")
    expect fay.texts(css("#post-2 .body")) == ["Only fools ride bikes."]

    cast.fay.send(flag(flagged))
    jo = cast.jo.open_tab("/jury/{flagged.id}")
    expect jo.texts(css("#post-120 .quote > *, #post-120 .body"))
      == ["ann · #2", "Only fools ride bikes.", "I ride one."]
    expect quote(cast.jo, question(cast), "Outside.") fails e
      and e.message.starts_with("You're on a jury for this thread")
  })
}

test "a chosen post and what was typed both stay as the pages are turned" with test_tabs {
  play(() => {
    cast = town()
    _ = lengthen(cast, 51)
    bo = cast.bo.open_tab("/threads/{cast.insult.thread_id}")
    bo.click("Quote post 2")
    bo.type("Your reply", "I ride one.")
    bo.click("Next page")
    expect bo.texts(css(".quote > *")) == ["ann · #2", "Only fools ride bikes."]
    bo.click("Post reply")
    expect bo.texts(css("#post-52 .quote a, #post-52 .body")) == ["ann · #2", "I ride one."]
  })
}
