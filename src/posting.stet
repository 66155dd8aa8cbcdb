// Writing in the forum, and keeping one's place in it.
part of state

const max_posts_per_day = 200

// Returns the new thread's id.
pub fn State.start_thread(edit self, edit tx: Tx, title: Title, body: Body) -> Text {
  thread_id = tx.new_id()
  first_post_id = @add_post(edit tx, thread_id, body, none)
  @threads.insert(thread_id, Thread { title, first_post_id, last_post_at: tx.now })
  thread_id
}

// Returns the new post's id.
pub fn State.reply(
  edit self,
  edit tx: Tx,
  thread_id: Str,
  body: Body,
  quoted_id: Text? = none,
) -> Text {
  claim if succeeds {
    @posts.row(result) is some(saved) and saved.body == body and saved.quoted_id == quoted_id
  }

  @threads.put(thread_id, Thread { ..@thread(thread_id), last_post_at: tx.now })
  @add_post(edit tx, thread_id, body, quoted_id)
}

fn State.add_post(edit self, edit tx: Tx, thread_id: Str, body: Body, quoted_id: Text?) -> Text {
  if @case_heard_by(tx.user_id, thread_id) is not none {
    fail calls.forbidden(
      "You're on a jury for this thread, so you can't write here until it has decided."
    )
  }

  if quoted_id is some(chosen_id) and @posts.get(chosen_id)?.thread_id != thread_id {
    fail calls.invalid("You can only quote a post from this thread.")
  }

  (id, number) = (tx.new_id(), @post_count(thread_id) + 1)
  post = Post { thread_id, number, author_id: tx.user_id, body, written_at: tx.now, quoted_id }
  @posts.insert(id, post)

  // This counts the new post too, which a refusal takes back.
  if @posts_since(tx.user_id, tx.now - 24h).size > max_posts_per_day {
    fail calls.forbidden(
      "You've written {max_posts_per_day} posts in the last 24 hours, which is the limit."
    )
  }

  id
}

pub fn State.revise(edit self, tx: Tx, post_id: Str, change: Edit<Body>) -> Body {
  post = @post(post_id)
  if @edit_refusal(tx.user_id, post_id, post) is some(why) { fail calls.forbidden(why) }
  body = change.over(post.body)
  if body != post.body { @posts.put(post_id, Post { ..post, body, is_edited: true }) }
  body
}

// A jury has to read the words that were flagged, and the words that led up to them.
fn State.edit_refusal(self, member_id: Str, post_id: Str, post: Post) -> Literal? {
  if post.author_id != member_id { return "That isn't your post." }
  if @withdrawals.has(post_id) {
    return "You've withdrawn this post, so it can no longer be edited."
  }

  if @cases.has(post_id) {
    return "This post has been flagged, so it can no longer be edited."
  }

  if post.number < @post_count(post.thread_id) {
    return "Another post has followed this one, so it can no longer be edited."
  }

  none
}

// A bookmark only moves forward, so a request that arrives late can't make posts unread again.
pub fn State.mark_read(edit self, tx: Tx, post_id: Str) {
  post = @post(post_id)
  key = (copy tx.user_id, copy post.thread_id)
  if post.number > (@bookmarks.get(key) else 0) { @bookmarks.put(key, post.number) }
}
