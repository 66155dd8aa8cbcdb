import server/scenarios { Checkpoint, checkpoint, last_as_reply, wait }
import ../share/terms { Verdict }
import ./main { play }
import ./posts
import ./steward
import ./town { flag, reply, town, town_with_case }
import ./townsfolk { admitted, disable, mail_to, recipients, signed_in }

with scenarios

test "each juror is mailed a link to the case" {
  play(() => {
    (cast, since) = (town(), checkpoint())
    cast.fay.send(flag(cast.insult))
    expect recipients(since) == ["ann", "jo", "kim", "lu"]
    expect mail_to("jo", since).contains("https://app.example/jury/{cast.insult.id}")
  })
}

test "the author is mailed a link to the post, and further flags tell them nothing" {
  play(() => {
    cast = town()
    for number in 3..=50 { _ = reply(cast.bo, cast.insult.thread_id, "{number}") }
    (post, since) = (reply(cast.ann, cast.insult.thread_id, "I meant it."), checkpoint())
    cast.fay.send(flag(post, note: "This is aimed at Bo."))
    expect recipients(since).count(name => name == "ann") == 1
    link: Text = "https://app.example/threads/{post.thread_id}?page=2#post-51"
    expect mail_to("ann", since).lines() == [Occasion.post_flagged.message, "", link]

    reading = Server.posts.in_thread(post.thread_id, 2)
    (before, later) = (cast.ann.send(reading), checkpoint())
    cast.bo.send(flag(post, :spam))
    expect recipients(later).is_empty() and cast.ann.send(reading) == before
  })
}

test "the author and the flagger are told of the outcome" {
  (verdict, words) = each((Verdict.keep, "it stays up"), (Verdict.hide, "decided to hide it"))
  play(() => {
    cast = town_with_case()
    wait(20s)
    since = checkpoint()
    cast.settle(cast.insult, verdict)
    expect recipients(since) == ["ann", "fay"]
    expect mail_to("ann", since).contains(words)
    expect mail_to("fay", since).contains("https://app.example/outcomes")
  })
}

test "a replaced juror is told, and so is the newcomer" {
  play(() => {
    (cast, _) = (town_with_case(), admitted("una"))
    wait(49h)
    since = checkpoint()
    signed_in("admin").send(Server.steward.replace_juror(cast.insult.id, 1))
    told = recipients(since)
    expect told.size == 2 and told[1] == "una"
    expect mail_to(told[0], since).contains("Your time to vote ran out.")
  })
}

fn subjects_to(name: Str, since: Checkpoint) -> List<Text> {
  mails = since.outgoing_calls("MAIL {name}@example.com")
  mails.map(mail => last_as_reply([mail]).header("subject"))
}

test "an author or a juror who is disabled gets no mail, and the juror keeps their seat" {
  play(() => {
    (cast, admin) = (town(), signed_in("admin"))
    disable(admin, "ann")
    since = checkpoint()
    cast.fay.send(flag(cast.insult))
    wait(1m)
    disable(admin, "jo")
    wait(13h)
    expect admin.send(Server.steward.desk()).cases[0].seats.size == 3
    expect subjects_to("ann", since).is_empty()
    expect subjects_to("jo", since) == ["You've been called to a jury"]
    for name in ["kim", "lu"] {
      expect subjects_to(name, since) == ["You've been called to a jury", "Voting has opened"]
    }
  })
}

// The tests in secrets.tests don't compare mail.
test "no mail has anything but its fixed words and a link" {
  play(() => {
    (cast, since) = (town(), checkpoint())
    cast.fay.send(flag(cast.insult, :spam, note: "This is aimed at Bo."))
    cast.settle(cast.insult, :hide)
    wait(20s)
    for (name, occasion, path) in [
      ("jo", Occasion.called, "jury/{cast.insult.id}"),
      ("ann", Occasion.post_hidden, "outcomes"),
      ("fay", Occasion.flag_settled, "outcomes"),
    ] {
      expect mail_to(name, since).lines() == [occasion.message, "", "https://app.example/{path}"]
    }
  })
}
