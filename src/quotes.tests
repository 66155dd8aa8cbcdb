// Replies that quote a post.
import calls { Edit }
import tasks
import test_tabs { css }
import server/scenarios { TestClient, becomes_true, checkpoint, kill, start, wait }
import ./jury
import ./main { play }
import ./posts
import ./town { Written, as_seen_by, can_read, flag, quote, reply, start_thread, town, withdraw }
import ./townsfolk { recipients }

with scenarios

// The author, the number and the words of the reply's quote.
fn quote_in(post: Written, reader: TestClient) -> (Text, Int, Text?)? {
  shown = try as_seen_by(reader, post).quote
  (shown.author, shown.number, shown.words)
}

test "a quote goes above the reply's words, lasts through a restart, and mails nobody"
    with test_tabs {
  is_restarted = each(false, true)
  play(() => {
    (cast, since) = (town(), checkpoint())
    _ = quote(cast.bo, cast.insult, "I ride one.")
    if is_restarted {
      kill()
      start([])
    }

    fay = cast.fay.open_tab("/threads/{cast.insult.thread_id}")
    expect fay.texts(css("#post-3 .quote > *, #post-3 .body"))
      == ["ann · #2", "Only fools ride bikes.", "I ride one."]
    expect fay.count(css(".quote")) == 1 and recipients(since).is_empty()
  })
}

test "a quote has 200 characters, which don't count toward the reply's" {
  letter = each("é", "🪑", "a")
  play(() => {
    cast = town()
    (thread_id, full) = (cast.insult.thread_id, letter.repeat(200))
    (short, long) = (reply(cast.ann, thread_id, full), reply(cast.ann, thread_id, full + letter))
    expect quote_in(quote(cast.bo, short, "Yes."), cast.fay) == some(("ann", 3, some(full)))
    longest = quote(cast.bo, long, letter.repeat(5_000))
    expect quote_in(longest, cast.fay) == some(("ann", 4, some(full + "…")))
    expect as_seen_by(cast.fay, longest).body == longest.body

    blank = `{"thread_id": "THREAD", "body": " ", "quoted_id": "POST"}`
    refused = cast.bo.post(
      "/_calls/posts/reply",
      blank.replace("THREAD", thread_id).replace("POST", long.id),
    )
    expect refused.contains("Write something, in up to 5,000 characters.")
    expect cast.bo.send(Server.posts.in_thread(thread_id)).post_count == 6
  })
}

test "quotes don't nest, an edit leaves them alone, and people can quote themselves" {
  play(() => {
    cast = town()
    apology = quote(cast.ann, quote(cast.bo, cast.insult, "I ride one."), "Sorry.")
    expect quote_in(apology, cast.fay) == some(("bo", 3, some("I ride one.")))
    before = as_seen_by(cast.fay, apology).quote
    _ = cast.ann.send(Server.posts.revise(apology.id, Edit.of(apology.body, "Sorry, Bo.")))
    after = as_seen_by(cast.fay, apology)
    expect after.body == "Sorry, Bo." and after.quote == before
    expect quote_in(quote(cast.ann, cast.insult, "I take this back."), cast.fay)
      == some(("ann", 2, some("Only fools ride bikes.")))
  })
}

test "when an edit races with a quote, the quote has the words that the post is left with" {
  play(() => {
    cast = town()
    revising = Server.posts.revise(cast.insult.id, Edit.of(cast.insult.body, "I'd rather walk."))
    quoting = Server.posts.reply(cast.insult.thread_id, "I ride one.", cast.insult.id)
    simulate(only: [], () => {
      worked = tasks.map_index(2, i => {
        response = if i == 0 { cast.ann.post_call(revising) } else { cast.bo.post_call(quoting) }
        response.status() == 200
      })

      words = if worked[0] { "I'd rather walk." } else { "Only fools ride bikes." }
      [_, quoted, response] = cast.fay.send(Server.posts.in_thread(cast.insult.thread_id)).posts
        else panic("the reply wasn't taken")
      expect quoted.body == words and response.quote?.words == words
      expect not as_seen_by(cast.ann, cast.insult).may_edit
    })
  })
}

test "a quote from another thread, or of a post that doesn't exist, is refused" {
  play(() => {
    cast = town()
    bins = start_thread(cast.fay, "Bins")
    for quoted_id in [copy cast.insult.id, "none", ""] {
      expect cast.fay.send(Server.posts.reply(bins.thread_id, "Look.", quoted_id)) fails e
        and e.message == "You can only quote a post from this thread."
    }

    expect cast.fay.send(Server.posts.quote("none")) fails e and e.kind is :not_found
    expect cast.fay.send(Server.posts.in_thread(bins.thread_id)).post_count == 1
    _ = quote(cast.fay, bins, "Look.")
    expect cast.fay.send(Server.posts.in_thread(bins.thread_id)).post_count == 2
  })
}

test "a juror can't reply by quoting" {
  play(() => {
    cast = town()
    cast.fay.send(flag(cast.insult))
    expect quote(cast.jo, cast.insult, "Really?") fails e
      and e.message.starts_with("You're on a jury for this thread")
  })
}

// ## Hidden and withdrawn posts

test "a post's words go from its quotes once it's hidden or withdrawn, except for its author"
    with test_tabs {
  (is_hidden, mark) = each((true, "Hidden by a jury"), (false, "Withdrawn by its author"))
  play(() => {
    cast = town()
    _ = quote(cast.bo, cast.insult, "I ride one.")
    cast.fay.send(flag(cast.insult, :spam))
    bo = cast.bo.open_tab("/threads/{cast.insult.thread_id}")
    expect bo.texts(css(".quote > *")) == ["ann · #2", "Only fools ride bikes."]
    if is_hidden { cast.settle(cast.insult, :hide) } else { cast.ann.send(withdraw(cast.insult)) }
    expect becomes_true(5s, () => bo.texts(css(".quote > *")) == ["ann · #2", mark])

    late = quote(cast.ann, cast.insult, "I stand by it.")
    for reader in [cast.bo, cast.fay, cast.jo] {
      expect quote_in(late, reader) == some(("ann", 2, none))
      expect not can_read(reader, cast.insult, "fools")
    }

    ann = cast.ann.open_tab("/threads/{cast.insult.thread_id}")
    expect ann.texts(css("#post-3 .quote > *")) == ["ann · #2", "Only fools ride bikes.", mark]
  })
}

test "a hidden or withdrawn reply's quote goes with its words" {
  is_hidden = each(true, false)
  play(() => {
    cast = town()
    retort = quote(cast.bo, cast.insult, "Says the fool.")
    cast.fay.send(flag(retort, :spam))
    if is_hidden { cast.settle(retort, :hide) } else { cast.bo.send(withdraw(retort)) }
    expect quote_in(retort, cast.ann) is none
    expect quote_in(retort, cast.bo) == some(("ann", 2, some("Only fools ride bikes.")))
  })
}

test "a juror reads a withdrawn post's quotes, and its own, only in the room of an open case"
    with test_tabs {
  play(() => {
    cast = town()
    retort = quote(cast.bo, cast.insult, "Says the fool.")
    flagged = quote(cast.ann, retort, "Get lost.")
    cast.ann.send(withdraw(cast.insult))
    cast.bo.send(withdraw(retort))
    cast.fay.send(flag(flagged, :spam))
    expect quote_in(retort, cast.jo) is none and quote_in(flagged, cast.jo) == some(("bo", 3, none))

    jo = cast.jo.open_tab("/jury/{flagged.id}")
    expect jo.texts(css(".quote > *")) == [
      "ann · #2", "Only fools ride bikes.", "Withdrawn by its author",
      "bo · #3", "Says the fool.", "Withdrawn by its author",
    ]

    cast.lu.send(Server.jury.step_aside(flagged.id))
    expect not can_read(cast.lu, flagged, "fool")
    cast.settle(flagged, :keep)
    expect becomes_true(
      5s,
      () => jo.texts(css(".quote > *")) == ["bo · #3", "Withdrawn by its author"],
    )
    expect not can_read(cast.jo, flagged, "fool")
  })
}

test "a juror can't read a hidden post through a quote, or see whom it quoted" with test_tabs {
  play(() => {
    cast = town()
    retort = quote(cast.bo, cast.insult, "Ann lives at number 12.")
    flagged = quote(cast.ann, retort, "Get lost.")
    for post in [retort, flagged] { cast.fay.send(flag(post, :privacy)) }
    cast.settle(retort, :hide)
    jo = cast.jo.open_tab("/jury/{flagged.id}")
    expect jo.texts(css(".quote > *")) == ["bo · #3", "Hidden by a jury"]
    expect not can_read(cast.jo, flagged, "number 12")
  })
}

// ## Choosing a post

test "a choice is replaced or removed without losing what was typed, and lasts for one reply"
    with test_tabs {
  play(() => {
    cast = town()
    fay = cast.fay.open_tab("/threads/{cast.insult.thread_id}")
    fay.type("Your reply", "By the library.")
    fay.click("Quote post 2")
    expect fay.texts(css("form .quote > *")) == ["ann · #2", "Only fools ride bikes."]
    expect fay.is_focused("Your reply")
    fay.click("Quote post 1")
    expect fay.texts(css("form .quote > *")) == ["bo · #1", "Where should they go?"]
    expect fay.value("Your reply") == "By the library."
    fay.click("Post reply")
    expect fay.texts(css("#post-3 .quote > *, #post-3 .body"))
      == ["bo · #1", "Where should they go?", "By the library."]

    fay.type("Your reply", "Or the school.")
    fay.click("Post reply")
    fay.type("Your reply", "Or the park.")
    fay.click("Quote post 2")
    fay.click("Remove the quote")
    fay.click("Post reply")
    expect fay.texts(css("#post-4 .body, #post-5 .body")) == ["Or the school.", "Or the park."]
    expect fay.count(css(".quote")) == 1
  })
}

test "a refused reply keeps its choice, and another thread doesn't get it" with test_tabs {
  play(() => {
    cast = town()
    _ = start_thread(cast.fay, "Bins")
    bo = cast.bo.open_tab("/threads/{cast.insult.thread_id}")
    bo.click("Quote post 2")
    bo.type("Your reply", " ")
    bo.click("Post reply")
    expect bo.is_visible("Write something, in up to 5,000 characters.")
    expect bo.texts(css("form .quote a")) == ["ann · #2"]
    bo.click("All threads")
    bo.click("Bins")
    expect not bo.is_visible("Remove the quote")
  })
}

test "the form follows the chosen post as it's edited and taken down" with test_tabs {
  (is_hidden, mark) = each((true, "Hidden by a jury"), (false, "Withdrawn by its author"))
  play(() => {
    cast = town()
    bo = cast.bo.open_tab("/threads/{cast.insult.thread_id}")
    bo.click("Quote post 2")
    bo.type("Your reply", "I ride one.")
    body = cast.ann.send(Server.posts.revise(cast.insult.id, Edit.of(cast.insult.body, "Fools.")))
    expect becomes_true(5s, () => bo.texts(css("form .quote p")) == ["Fools."])
    cast.fay.send(flag(Written { ..cast.insult, body }, :spam))
    if is_hidden { cast.settle(cast.insult, :hide) } else { cast.ann.send(withdraw(cast.insult)) }
    expect becomes_true(5s, () => not bo.screen().contains("Fools"))
    expect not bo.is_visible("Quote post 2")
    bo.click("Post reply")
    expect bo.texts(css("#post-3 .quote > *, #post-3 .body")) == ["ann · #2", mark, "I ride one."]
  })
}

test "a reply is posted once with its quote, whatever the network does" with test_tabs {
  play(() => {
    cast = town()
    bo = cast.bo.open_tab("/threads/{cast.insult.thread_id}")
    bo.click("Quote post 2")
    bo.type("Your reply", "I ride one.")
    bo.set_network(each(:lost_request(1), :lost_reply(1), :repeat(5s)))
    bo.click("Post reply")
    wait(45s)
    expect bo.count(css(".post")) == 3 and bo.texts(css(".quote a")) == ["ann · #2"]
    expect not bo.is_visible("Remove the quote")
  })
}
