// Replies that quote a post.
import server/scenarios
import ./main { play }
import ./posts
import ./town { flag, quote, start_thread, town }

with scenarios

test "a quote from another thread, or of a post that doesn't exist, is refused" {
  play(() => {
    cast = town()
    bins = start_thread(cast.fay, "Bins")
    for quoted_id in [copy cast.insult.id, "none", ""] {
      expect cast.fay.send(Server.posts.reply(bins.thread_id, "Look.", quoted_id)) fails e
        and e.message == "You can only quote a post from this thread."
    }

    expect cast.fay.send(Server.posts.in_thread(bins.thread_id)).post_count == 1
    _ = quote(cast.fay, bins, "Look.")
    expect cast.fay.send(Server.posts.in_thread(bins.thread_id)).post_count == 2
  })
}

test "a juror can't reply by quoting" {
  play(() => {
    cast = town()
    cast.fay.send(flag(cast.insult))
    expect quote(cast.jo, cast.insult, "Really?") fails e
      and e.message.starts_with("You're on a jury for this thread")
  })
}
