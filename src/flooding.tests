// The limit on how much one person posts.
import calls { Edit }
import server/scenarios { TestClient, wait }
import ./account { joined, signed_in }
import ./main { play }
import ./posts
import ./threads
import ./town { flag, reply, start_thread }

with scenarios

const over_limit = "You've written 200 posts in the last 24 hours, which is the limit."

test "everyone gets 200 posts in any 24 hours, and can still edit and flag" {
  is_steward = each(false, true)
  play(() => {
    (ann, bo) = (if is_steward { signed_in("admin") } else { joined("ann") }, joined("bo"))
    thread_id = start_thread(ann, "Bike racks").thread_id
    wait(1h)
    for _ in 0..198 { _ = reply(ann, thread_id, "More.") }
    last = reply(ann, thread_id, "Last.")
    expect_refusals(ann, thread_id)
    _ = ann.send(Server.posts.revise(last.id, Edit.of(last.body, "Last of all.")))
    ann.send(flag(start_thread(bo, "Offer")))

    wait(23h + 30m)
    _ = reply(ann, thread_id, "Good morning.")
    expect_refusals(ann, thread_id)
  })
}

fn expect_refusals(member: TestClient, thread_id: Str) {
  expect member.send(Server.posts.reply(thread_id, "More.")) fails e and e.message == over_limit
  expect member.send(Server.threads.start("More", "More.")) fails e and e.message == over_limit
}
