import test_tabs { css }
import server/scenarios { anonymous, becomes_true, wait }
import ./main { play }
import ./threads
import ./town { as_seen_by, flag, refusal, town }
import ./townsfolk { joined }

test "one member starts a thread, and sees another's reply arrive" with scenarios, test_tabs {
  play(() => {
    ann = joined("ann").open_tab("/")
    ann.click("Start a thread")
    ann.type("Title", "Bike racks")
    ann.type("First post", "Where should they go?")
    ann.click("Post thread")

    bo = joined("bo").open_tab("/")
    bo.click("Bike racks")
    bo.type("Your reply", " ")
    bo.click("Post reply")
    expect bo.is_visible("Write something, in up to 5,000 characters.")
    bo.type("Your reply", "By the library.")
    bo.click("Post reply")
    expect bo.value("Your reply") == ""

    expect becomes_true(5s, () => ann.is_visible("By the library."))
    expect ann.texts(css(".post b")) == ["ann", "bo"]
    expect ann.texts(css(".post .body")) == ["Where should they go?", "By the library."]
  })
}

test "a reply is posted once, whatever the network does" with scenarios, test_tabs {
  play(() => {
    ann = joined("ann")
    id = ann.send(Server.threads.start("Bike racks", "Where?"))
    tab = ann.open_tab("/threads/{id}")
    tab.type("Your reply", "Anyone?")
    tab.set_network(each(:lost_request(1), :lost_reply(1), :repeat(5s)))
    tab.click("Post reply")
    wait(45s)
    expect tab.texts(css(".post .body")) == ["Where?", "Anyone?"]
  })
}

test "a visitor can't read or reply, and nobody can reply to a missing thread" with scenarios {
  play(() => {
    ann = joined("ann")
    id = ann.send(Server.threads.start("Bike racks", "Where?"))
    expect anonymous().send(Server.posts.in_thread(id)) fails e and e.kind is :signed_out
    expect anonymous().send(Server.posts.reply(id, "Hi")) fails e and e.kind is :signed_out
    expect ann.send(Server.posts.reply("none", "Hi")) fails e
      and e.message == "There's no such thread."
  })
}

test "an author edits their post, and a flag of the old words is refused"
    with scenarios, test_tabs {
  play(() => {
    cast = town()
    ann = cast.ann.open_tab("/threads/{cast.insult.thread_id}")
    ann.click("Edit post 2")
    ann.type("Your post", "I'd rather walk.")
    ann.click("Save")
    expect ann.texts(css("#post-2 .body")) == ["I'd rather walk."]
    expect ann.texts(css("#post-2 small")) == ["#2 · now · edited"]
    expect refusal(cast.fay, flag(cast.insult))
      == "This post has just been edited. Please read it again."
  })
}

test "saving a post with no change closes the editor, and doesn't mark it as edited"
    with scenarios, test_tabs {
  play(() => {
    cast = town()
    ann = cast.ann.open_tab("/threads/{cast.insult.thread_id}")
    ann.click("Edit post 2")
    ann.click("Save")
    expect not ann.is_visible("Save") and ann.texts(css("#post-2 .body")) == [cast.insult.body]
    expect ann.texts(css("#post-2 small")) == ["#2 · now"]
  })
}

test "an editor that was left open can't change a post that's been flagged"
    with scenarios, test_tabs {
  play(() => {
    cast = town()
    ann = cast.ann.open_tab("/threads/{cast.insult.thread_id}")
    ann.click("Edit post 2")
    ann.type("Your post", "I'd rather walk.")
    cast.fay.send(flag(cast.insult))
    wait(3s)
    ann.click("Save")
    expect ann.is_visible("This post has been flagged, so it can no longer be edited.")
    expect as_seen_by(cast.jo, cast.insult).body == "Only fools ride bikes."
  })
}

test "nobody edits another's post, or their own once it's been answered" with scenarios {
  play(() => {
    cast = town()
    revising = Server.posts.revise(cast.insult.id, Edit.of(cast.insult.body, "Sorry."))
    expect cast.bo.send(revising) fails e and e.message == "That isn't your post."
    _ = cast.bo.send(Server.posts.reply(cast.insult.thread_id, "That's unkind."))
    expect not as_seen_by(cast.ann, cast.insult).may_edit
    expect cast.ann.send(revising) fails e and e.message.starts_with("Another post has followed")
  })
}
