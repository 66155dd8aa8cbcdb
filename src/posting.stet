// Writing in the forum.
part of state

pub fn State.start_thread(edit self, edit tx: Tx, title: Title) -> Text {
  id = tx.new_id()
  @threads.insert(id, Thread { title, last_post_at: tx.now })
  id
}
