// The list of threads, and starting a new one.
import calls
import text_search
import server/backend { Tx, User }
import ../share/paging
import ./rows { Body, Title }
import ./state { State }

// `writers` has a few names from the first page, beginning with whoever started the thread.
pub data Summary {
  key id: Text,
  title: Text,
  opening: Text,
  writers: List<Text>,
  replies: Int,
  unread: Int,
  first_unread: Int?,
  last_writer: Text,
  last_post_at: Moment,
}

// `next` is what to pass as `before` for the following page, if there is one.
pub data ThreadPage { threads: List<Summary>, next: Text? }

const page_size = 20
const opening_bytes = 300
const writers_shown = 4
const max_search_words = 100

// Each word may be looked for in every post.
type SearchWords = List<Text> where it.size <= max_search_words

// Lists the threads that have every word of `search`, with the most recently active first.
export query list(user: User, db: State, search: Text = "", before: Text = "") -> ThreadPage {
  words = SearchWords.of(text_search.fold(search).words().list().map(word => Text(word)))
    else fail calls.invalid("Search for {max_search_words} words or fewer.")
  page = db.thread_ids(before, page_size, id => words.is_empty() or has_words(db, user, id, words))
  ThreadPage { threads: page.items.map(id => summary(db, user, id)), next: page.next }
}

fn has_words(db: State, user: User, id: Str, words: SearchWords) -> Bool {
  var missing = missing_from(db.title_of(id), words)
  for page in 1..=paging.page_of(db.post_count(id)) {
    if missing.is_empty() { break }
    posts = db.visible_posts(user, :forum, id, paging.first_post_on(page))
    missing = missing_from(posts.map(post => Text(post.body else "")).join(" "), missing)
  }

  missing.is_empty()
}

fn missing_from(text: Str, words: [Text]) -> List<Text> {
  folded = text_search.fold(text)
  words.filter(word => not folded.contains(word))
}

fn summary(db: State, user: User, id: Str) -> Summary {
  posts = db.visible_posts(user, :forum, id, 1)
  (first, last) = (posts[0], db.visible_post_at(user, :forum, id, db.post_count(id)))
  (unread, first_unread) = db.unread_in(user, id)
  var writers = List<Text>()
  for post in posts {
    if writers.size < writers_shown and not writers.has(post.author) { writers.push(post.author) }
  }

  absence = if first.is_withdrawn {
    "Withdrawn by its author."
  } else {
    "A jury hid the first post."
  }

  Summary {
    id,
    title: db.title_of(id),
    opening: first.body?.first_bytes(opening_bytes) else absence,
    writers,
    replies: last.number - 1,
    unread,
    first_unread,
    last_writer: last.author,
    last_post_at: last.written_at,
  }
}

export mutation start(edit db: State, edit tx: Tx, title: Title, body: Body) -> Text {
  db.start_thread(edit tx, title, body)
}
