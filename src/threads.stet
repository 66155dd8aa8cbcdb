// The list of threads, and starting a new one.
import text_search
import server/backend { Tx, User }
import ./rows { Body, Title }
import ./state { State }

// `writers` has the names of the first few, beginning with whoever started the thread.
pub data Summary {
  key id: Text,
  title: Text,
  opening: Text,
  writers: List<Text>,
  replies: Int,
  unread: Int,
  first_unread: Int?,
  last_writer: Text,
  last_post_at: Moment,
}

// `next` is what to pass as `before` for the following page, if there is one.
pub data ThreadPage { threads: List<Summary>, next: Text? }

const page_size = 20
const opening_bytes = 300
const writers_shown = 4

// Lists the threads that have every word of `search`, with the most recently active first.
export query list(user: User, db: State, search: Text = "", before: Text = "") -> ThreadPage {
  words = text_search.fold(search).words().list().map(word => Text(word))
  page = db.thread_ids(before, page_size, id => words.is_empty() or has_words(db, user, id, words))
  ThreadPage { threads: page.items.map(id => summary(db, user, id)), next: page.next }
}

fn has_words(db: State, user: User, id: Str, words: [Text]) -> Bool {
  bodies = db.visible_posts(user, id).map(post => Text(post.body else ""))
  text = text_search.fold("{db.title_of(id)} {bodies.join(" ")}")
  words.all(word => text.contains(word))
}

fn summary(db: State, user: User, id: Str) -> Summary {
  posts = db.visible_posts(user, id)
  (some(first), some(last)) =
    (posts.first(), posts.last()) else panic("a thread starts with a post")
  var writers = List<Text>()
  for post in posts {
    if writers.size < writers_shown and not writers.has(post.author) { writers.push(post.author) }
  }

  Summary {
    id,
    title: db.title_of(id),
    opening: first.body?.first_bytes(opening_bytes) else "A jury hid the first post.",
    writers,
    replies: posts.size - 1,
    unread: posts.count(post => post.is_unread),
    first_unread: posts.first_where(post => post.is_unread)?.number,
    last_writer: last.author,
    last_post_at: last.written_at,
  }
}

export mutation start(edit db: State, edit tx: Tx, title: Title, body: Body) -> Text {
  db.start_thread(edit tx, title, body)
}
