// The rows that the server saves. A form shows the message that follows each `where`.
import server/store

// ## People

pub type UserName = Text
  where not it.is_blank() and it.char_count() <= 100, "Enter a name of up to 100 characters."

// ## The forum

pub type Title = Text
  where not it.is_blank() and it.char_count() <= 120, "Enter a title of up to 120 characters."

pub data Thread { title: Title, last_post_at: Moment }

pub data ThreadIndexes { activity: store.Index<Moment> }

pub ThreadIndexes is store.Indexes<Text, Thread> {
  fn add_keys(edit self, _id: Text, thread: Thread) { @activity.add(thread.last_post_at) }
}
