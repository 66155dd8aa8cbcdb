// Reading a thread, and writing in it.
import calls { Edit, Seen }
import server/backend { Tx, User }
import ../share/paging
import ../share/terms { Reason }
import ./rows { Answer, Body, Note }
import ./state { Quote, State, VisiblePost }

// `posts` is one page. `my_case` is a post in the thread that the user is a juror for, which
// keeps them from replying.
pub data Conversation { title: Text, posts: List<VisiblePost>, post_count: Int, my_case: Text? }

export query in_thread(user: User, db: State, thread_id: Text, page: Int = 1) -> Conversation {
  (title, post_count) = (db.title_of(thread_id), db.post_count(thread_id))
  if not 1 <= page <= paging.page_of(post_count) { fail calls.not_found("There's no such page.") }
  Conversation {
    title,
    posts: db.visible_posts(user, :forum, thread_id, paging.first_post_on(page)),
    post_count,
    my_case: db.own_case_in(user, thread_id),
  }
}

export query quote(user: User, db: State, post_id: Text) -> Quote {
  db.preview_quote(user, post_id)
}

export mutation mark_read(edit db: State, edit tx: Tx, post_id: Text) { db.mark_read(tx, post_id) }

export mutation reply(
  edit db: State,
  edit tx: Tx,
  thread_id: Text,
  body: Body,
  quoted_id: Text? = none,
) -> Text {
  db.reply(edit tx, thread_id, body, quoted_id)
}

export mutation revise(edit db: State, edit tx: Tx, post_id: Text, change: Edit<Body>) -> Body {
  db.revise(tx, post_id, change)
}

// `seen` is the text that the flagger read, so a jury is never asked about words that they didn't.
export mutation flag(
  edit db: State,
  edit tx: Tx,
  post_id: Text,
  seen: Seen<Body>,
  reason: Reason,
  note: Note,
) {
  db.flag(edit tx, post_id, seen, reason, note)
}

export mutation answer(edit db: State, edit tx: Tx, post_id: Text, answer: Answer) {
  db.answer(edit tx, post_id, answer)
}

export mutation withdraw(edit db: State, edit tx: Tx, post_id: Text) {
  db.withdraw(edit tx, post_id)
}
