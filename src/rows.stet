// The rows that the server saves. A form shows the message that follows each `where`.
import server/store

// ## People

pub type UserName = Text
  where not it.is_blank() and it.char_count() <= 100, "Enter a name of up to 100 characters."

// A member is on the roster unless they're a steward, disabled, or yet to accept an invitation.
pub data Profile { name: UserName, is_on_roster: Bool }

// ## The forum

pub type Title = Text
  where not it.is_blank() and it.char_count() <= 120, "Enter a title of up to 120 characters."

pub type Body = Text
  where not it.is_blank() and it.char_count() <= 5_000,
    "Write something, in up to 5,000 characters."

pub data Thread { title: Title, first_post_id: Text, last_post_at: Moment }

pub data ThreadIndexes { activity: store.Index<Moment> }

pub ThreadIndexes is store.Indexes<Text, Thread> {
  fn add_keys(edit self, _id: Text, thread: Thread) { @activity.add(thread.last_post_at) }
}

// `number` is the post's place in its thread, counting from 1.
pub data Post { thread_id: Text, number: Int, author_id: Text, body: Body, written_at: Moment }

pub data PostIndexes { thread: store.Index<Text>, writer: store.Index<(Text, Text)> }

pub PostIndexes is store.Indexes<Text, Post> {
  fn add_keys(edit self, _id: Text, post: Post) {
    @thread.add(post.thread_id)
    @writer.add((post.thread_id, post.author_id))
  }
}
