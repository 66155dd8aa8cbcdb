// Reading a thread, and writing in it.
import server/backend { Tx, User }
import ./rows { Body }
import ./state { State, VisiblePost }

pub data Conversation { title: Text, posts: List<VisiblePost> }

export query in_thread(user: User, db: State, thread_id: Text) -> Conversation {
  Conversation {
    title: db.title_of(thread_id),
    posts: db.post_ids(thread_id).map(id => db.visible_post(user, id)),
  }
}

export mutation reply(edit db: State, edit tx: Tx, thread_id: Text, body: Body) -> Text {
  db.reply(edit tx, thread_id, body)
}
