// Who may see what. The tables that hold secrets are private to State, so a query can only learn
// what these functions tell it.
part of state

pub fn State.title_of(self, thread_id: Str) -> Text {
  @threads.get(thread_id)?.title else fail calls.not_found("There's no such thread.")
}

// The threads' ids, with the most recently active first.
pub fn State.thread_ids(self) -> List<Text> { @threads.all_by(it => it.activity).reversed().keys() }
