// The quote that goes above a reply.
part of state

const quoted_chars = 200

// A quoted post as one member may see it. It has no `words` if they're hidden or withdrawn from
// them.
pub data Quote {
  thread_id: Text,
  number: Int,
  author: Text,
  words: Text?,
  is_hidden: Bool,
  is_withdrawn: Bool,
}

// What a reply that quotes this post would show.
pub fn State.preview_quote(self, user: User, id: Str) -> Quote {
  claim if succeeds {
    @is_quote_of(result, id, @is_readable_by(user.id, :forum, id))
  }

  if not @posts.has(id) { fail calls.not_found("There's no such post.") }
  @quote_of(user, :forum, id)
}

fn State.quote_of(self, user: User, venue: Venue, id: Str) -> Quote {
  claim @is_quote_of(result, id, @is_readable_by(user.id, venue, id))

  (post, standing) = (@known_post(id), @standing_of(id))
  Quote {
    thread_id: post.thread_id,
    number: post.number,
    author: @name_of(post.author_id),
    words: if @may_read(user, venue, post, standing) { excerpt(post.body) } else { none },
    is_hidden: standing.is_hidden,
    is_withdrawn: standing.is_withdrawn,
  }
}

fn excerpt(body: Str) -> Text {
  start = body.first_chars(quoted_chars)
  if start.size < body.size { "{start}…" } else { start }
}

// The name, the place and any words all come from that one post.
spec fn State.is_quote_of(self, quote: Quote, id: Str, has_words: Bool) -> Bool {
  @posts.row(id) is some(saved)
    and quote.author == @name_of(saved.author_id)
    and quote.thread_id == saved.thread_id
    and quote.number == saved.number
    and if not has_words {
      quote.words is none
    } else if saved.body.char_count() <= 200 {
      quote.words == saved.body
    } else {
      quote.words == "{saved.body.first_chars(200)}…"
    }
}
