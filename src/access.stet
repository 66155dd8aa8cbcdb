// Who may see what. The tables that hold secrets are private to State, so a query can only learn
// what these functions tell it.
part of state

// ## Threads and posts

// The threads' ids, with the most recently active first.
pub fn State.thread_ids(self) -> List<Text> { @threads.all_by(it => it.activity).reversed().keys() }

pub fn State.title_of(self, thread_id: Str) -> Text { @thread(thread_id).title }

// A thread's posts, in the order that they were written.
pub fn State.post_ids(self, thread_id: Str) -> List<Text> {
  @posts.all_with_key(it => it.thread, thread_id).keys()
}

// A post as one member may see it.
pub data VisiblePost {
  key id: Text,
  thread_id: Text,
  number: Int,
  author: Text,
  is_mine: Bool,
  written_at: Moment,
  body: Body,
}

pub fn State.visible_post(self, user: User, id: Str) -> VisiblePost {
  post = @post(id)
  VisiblePost {
    id,
    thread_id: post.thread_id,
    number: post.number,
    author: @name_of(post.author_id),
    is_mine: post.author_id == user.id,
    written_at: post.written_at,
    body: post.body,
  }
}
