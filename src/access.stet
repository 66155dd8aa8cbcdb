// Who may see what. The tables that hold secrets are private to State, so a query can only learn
// what these functions tell it.
part of state

// ## Threads and posts

// The threads' ids, with the most recently active first.
pub fn State.thread_ids(self) -> List<Text> { @threads.all_by(it => it.activity).reversed().keys() }

pub fn State.title_of(self, thread_id: Str) -> Text { @thread(thread_id).title }

// A thread's posts, in the order that they were written.
pub fn State.post_ids(self, thread_id: Str) -> List<Text> {
  @posts.all_with_key(it => it.thread, thread_id).keys()
}

// A post as one member may see it.
pub data VisiblePost {
  key id: Text,
  thread_id: Text,
  number: Int,
  author: Text,
  is_mine: Bool,
  written_at: Moment,
  body: Body,
}

pub fn State.visible_post(self, user: User, id: Str) -> VisiblePost {
  post = @post(id)
  VisiblePost {
    id,
    thread_id: post.thread_id,
    number: post.number,
    author: @name_of(post.author_id),
    is_mine: post.author_id == user.id,
    written_at: post.written_at,
    body: post.body,
  }
}

// ## Jury duty

// A member's own part in a case. It says nothing of the other jurors.
pub data Summons {
  key post_id: Text,
  thread_id: Text,
  title: Text,
  reason: Reason,
  due_at: Moment,
  status: SeatStatus,
  verdict: Verdict?,
}

// Someone who wasn't called gets the same refusal whether or not the post has a case.
pub fn State.summons(self, user: User, post_id: Str) -> Summons {
  seat = @own_seat(user.id, post_id)
  case = @case(post_id)
  Summons {
    post_id,
    thread_id: case.thread_id,
    title: @title_of(case.thread_id),
    reason: case.reason,
    due_at: seat.due_at,
    status: seat.status,
    verdict: case.outcome?.verdict,
  }
}

// Every case that the user has been called to, in the order of their deadlines.
pub fn State.summonses(self, user: User) -> List<Summons> {
  keys = @seats.all_with_key(it => it.called, user.id).keys()
  keys.map(((post_id, _)) => @summons(user, post_id)).sorted_by(summons => summons.due_at)
}
