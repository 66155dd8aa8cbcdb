import test_tabs { css }
import server/scenarios { wait }
import ./main { play }
import ./town { flag, reply, start_thread, town, town_with_case, vote }
import ./townsfolk { admitted, joined }

with scenarios, test_tabs

test "a reply lifts its thread to the top, and is counted" {
  play(() => {
    cast = town()
    _ = start_thread(cast.jo, "Seed swap", "I have beans.")
    wait(2h)
    _ = reply(cast.bo, cast.insult.thread_id, "That's unkind.")
    wait(330s)
    tab = cast.fay.open_tab("/")
    expect tab.texts(css(".threads a")) == ["Bike racks", "Seed swap"]
    expect tab.texts(css(".opening")) == ["Where should they go?", "I have beans."]
    expect tab.texts(css(".activity small")) == [
      "2 replies · Last post by bo · 5 minutes ago",
      "0 replies · Last post by jo · 2 hours ago",
    ]
    expect tab.texts(css(".writers > *")) == ["b", "a", "j"]
  })
}

test "search looks in titles and posts, but not in a hidden post" {
  play(() => {
    cast = town_with_case()
    _ = start_thread(cast.jo, "Seed swap", "Only beans.")
    tab = cast.bo.open_tab("/")
    tab.type("Search threads", "ONLY racks")
    tab.click("Search")
    expect tab.texts(css(".threads a")) == ["Bike racks"]
    cast.settle(cast.insult, :hide)
    wait(3s)
    expect tab.is_visible("No thread has those words.")
    tab.click("Show all")
    expect tab.count(css(".threads a")) == 2 and tab.value("Search threads") == ""
  })
}

test "a search can have 100 words, and no more" {
  play(() => {
    bo = town().bo
    expect bo.send(Server.threads.list("racks ".repeat(100))).threads.size == 1
    expect bo.send(Server.threads.list("racks ".repeat(101))) fails e
      and e.message == "Search for 100 words or fewer."
  })
}

test "the second page starts where the first one ends" {
  play(() => {
    ann = joined("ann")
    tab = ann.open_tab("/")
    expect tab.is_visible("Nobody has written anything yet. Start the first thread.")
    for number in 1..=22 { _ = start_thread(ann, "{number}") }
    wait(3s)
    expect tab.texts(css(".threads a")).last() == "3"
    tab.click("Older threads")
    expect tab.texts(css(".threads a")) == ["2", "1"]
  })
}

test "posts are new until they've been read, and the link goes to the first of them" {
  play(() => {
    cast = town()
    bo = cast.bo.open_tab("/")
    expect bo.texts(css(".threads .badge")) == ["1 new"]
    bo.click("Bike racks")
    bo.click("All threads")
    expect bo.count(css(".threads .badge")) == 0

    for body in ["By the library.", "Or the pool."] {
      _ = reply(cast.jo, cast.insult.thread_id, body)
    }

    wait(3s)
    expect bo.texts(css(".threads .badge")) == ["2 new"]
    bo.click("Bike racks")
    expect bo.address().ends_with("#post-3")
    expect cast.fay.open_tab("/").texts(css(".threads .badge")) == ["4 new"]
  })
}

test "a thread whose first post was hidden is listed without its words" {
  play(() => {
    (ann, fay, jo, kim) = (admitted("ann"), admitted("fay"), admitted("jo"), admitted("kim"))
    offer = start_thread(ann, "Cheap pills")
    fay.send(flag(offer, :spam))
    for juror in [jo, kim] { juror.send(vote(offer, :hide)) }
    shown = fay.open_tab("/").texts(css(".threads a, .opening"))
    expect shown == ["Title hidden by a jury", "A jury hid the first post."]
  })
}
