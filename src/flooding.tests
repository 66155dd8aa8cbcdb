// The limit on how much one person posts.
import calls { Edit }
import tasks
import test_tabs
import server/scenarios { TestClient, kill, start, wait }
import ./main { play }
import ./posts
import ./threads
import ./town { flag, reply, start_thread, withdraw }
import ./townsfolk { joined, signed_in }

with scenarios

const over_limit = "You've written 200 posts in the last 24 hours, which is the limit."

test "everyone gets 200 posts in any 24 hours, and can still edit and flag" {
  is_steward = each(false, true)
  play(() => {
    (ann, bo) = (if is_steward { signed_in("admin") } else { joined("ann") }, joined("bo"))
    thread_id = start_thread(ann, "Bike racks").thread_id
    wait(1h)
    for _ in 0..198 { _ = reply(ann, thread_id, "More.") }
    last = reply(ann, thread_id, "Last.")
    expect_refusals(ann, thread_id)
    _ = ann.send(Server.posts.revise(last.id, Edit.of(last.body, "Last of all.")))
    ann.send(flag(start_thread(bo, "Offer")))

    wait(23h + 30m)
    _ = reply(ann, thread_id, "Good morning.")
    expect_refusals(ann, thread_id)
  })
}

fn expect_refusals(member: TestClient, thread_id: Str) {
  expect member.send(Server.posts.reply(thread_id, "More.")) fails e and e.message == over_limit
  expect member.send(Server.threads.start("More", "More.")) fails e and e.message == over_limit
}

// Ann starts a thread, and replies until she has written `count` posts. Returns the thread's id.
fn write_posts(ann: TestClient, count: Int) -> Text {
  thread_id = start_thread(ann, "Bike racks").thread_id
  for _ in 1..count { _ = reply(ann, thread_id, "More.") }
  thread_id
}

test "edits and refused posts don't count, and a restart doesn't clear the count" {
  play(() => {
    ann = joined("ann")
    thread_id = write_posts(ann, 198)
    last = reply(ann, thread_id, "Last.")
    _ = ann.send(Server.posts.revise(last.id, Edit.of(last.body, "Last but one.")))
    expect ann.send(Server.posts.reply("none", "Hello?")) fails e and e.kind is :not_found
    _ = start_thread(ann, "The 200th")
    kill()
    start([])
    expect_refusals(ann, thread_id)
    expect ann.send(Server.threads.list()).threads.map(it => it.replies) == [0, 198]
  })
}

test "a withdrawn post still counts" {
  play(() => {
    ann = joined("ann")
    thread_id = write_posts(ann, 199)
    ann.send(withdraw(reply(ann, thread_id, "The 200th")))
    expect_refusals(ann, thread_id)
  })
}

test "when several posts race for the last place, one of them gets it" {
  play(() => {
    ann = joined("ann")
    thread_id = write_posts(ann, 199)
    racers = [Server.posts.reply(thread_id, "One."), Server.threads.start("Two", "Two.")]
    simulate(only: [], () => {
      statuses = tasks.map_index(2, i => ann.post_call(racers[i]).status())
      expect statuses.sorted() == [200, 403]
    })
  })
}

test "the refusal gives the limit, and leaves what was typed" with test_tabs {
  play(() => {
    ann = joined("ann")
    tab = ann.open_tab("/threads/{write_posts(ann, 200)}")
    tab.type("Your reply", "One more thing.")
    tab.click("Post reply")
    expect tab.is_visible(over_limit) and tab.value("Your reply") == "One more thing."

    tab.visit("/new")
    tab.type("Title", "Seed swap")
    tab.type("First post", "Who has beans?")
    tab.click("Post thread")
    expect tab.is_visible(over_limit)
    expect tab.value("Title") == "Seed swap" and tab.value("First post") == "Who has beans?"
  })
}
