// The list of threads, and starting a new one.
import server/backend { Tx, User }
import ./rows { Body, Title }
import ./state { State }

pub data Summary { key id: Text, title: Text }

export query list(_: User, db: State) -> List<Summary> {
  db.thread_ids().map(id => Summary { id, title: db.title_of(id) })
}

export mutation start(edit db: State, edit tx: Tx, title: Title, body: Body) -> Text {
  db.start_thread(edit tx, title, body)
}
