// Threads and posts, as one member may see them.
part of state

// A page of the ids of the threads that are wanted, with the most recently active first.
pub fn State.thread_ids(
  self,
  cursor: Str,
  limit: Int,
  is_wanted: fn(Str) -> Bool fails calls.CallError,
) -> store.Page<Text> {
  newest_first = @threads.all_by(it => it.activity).reversed()
  newest_first.page(cursor, limit, (id, _) => if is_wanted(id) { some(copy id) } else { none })
}

// A post with an open case is `unmarked` to those who have no part in it, so that a flag alone
// can't cast doubt on it. Its flaggers are told `with_jury`, and its author `accused`, which gives
// the first flag's reason and the end of any wait.
pub type Review = unmarked | with_jury | accused(Reason, Moment?) | settled(Verdict, Reason)

// A post as one member may see it. It has no `body` if that's hidden or withdrawn from them, and
// then no `quote` either.
pub data VisiblePost {
  key id: Text,
  thread_id: Text,
  number: Int,
  author: Text,
  is_mine: Bool,
  written_at: Moment,
  quote: Quote?,
  body: Body?,
  review: Review,
  my_answer: Answer?,
  is_unread: Bool,
  is_edited: Bool,
  is_withdrawn: Bool,
  may_edit: Bool,
  may_flag: Bool,
  may_withdraw: Bool,
}

pub fn State.visible_post(self, user: User, venue: Venue, id: Str) -> VisiblePost {
  claim if @posts.row(id) is some(saved) {
    if @is_readable_by(user.id, venue, id) {
      result.body == saved.body
    } else {
      result.body is none
    }
  }

  claim if @posts.row(id) is some(saved) {
    if result.body is not none and saved.quoted_id is some(quoted_id) {
      result.quote is some(quote)
        and @is_quote_of(quote, quoted_id, @is_readable_by(user.id, venue, quoted_id))
    } else {
      result.quote is none
    }
  }

  claim if result.my_answer is not none { @posts.row(id)?.author_id == user.id }

  (post, standing) = (@known_post(id), @standing_of(id))
  (is_mine, has_words) = (post.author_id == user.id, @may_read(user, venue, post, standing))
  VisiblePost {
    id,
    thread_id: post.thread_id,
    number: post.number,
    author: @name_of(post.author_id),
    is_mine,
    written_at: post.written_at,
    quote: if has_words {
      post.quoted_id.map(quoted_id => @quote_of(user, venue, quoted_id))
    } else {
      none
    },
    body: if has_words { post.body } else { none },
    review: @review(id, is_author: is_mine, is_flagger: @flags.has((id, user.id))),
    my_answer: if is_mine { @answers.get(id) } else { none },
    is_unread: not is_mine and post.number > (@bookmarks.get((user.id, post.thread_id)) else 0),
    is_edited: post.is_edited,
    is_withdrawn: standing.is_withdrawn,
    may_edit: @edit_refusal(user.id, id, post) is none,
    may_flag: @flag_refusal(user.id, id, post) is none,
    may_withdraw: @withdrawal_refusal(user.id, id, post) is none,
  }
}

// Up to a page of a thread's posts, in order, starting with the one whose number is `first`.
pub fn State.visible_posts(
  self,
  user: User,
  venue: Venue,
  thread_id: Str,
  first: Int,
) -> List<VisiblePost> {
  // A thread has no limit, but a request's memory does.
  claim result.size <= 100

  onward = @posts.all_by(it => it.place).under(thread_id).from((thread_id, first))
  onward.limit(posts_per_page).keys().map(id => @visible_post(user, venue, id))
}

pub fn State.visible_post_at(
  self,
  user: User,
  venue: Venue,
  thread_id: Str,
  number: Int,
) -> VisiblePost {
  [id] = @posts.all_with_key(it => it.place, (thread_id, number)).keys()
    else panic("a thread has one post for each number up to its count")
  @visible_post(user, venue, id)
}

// Returns the id of the post's thread, and its number there.
pub fn State.place_of(self, post_id: Str) -> (Text, Int) {
  post = @known_post(post_id)
  (post.thread_id, post.number)
}

pub fn State.post_count(self, thread_id: Str) -> Int { @posts.count_by(it => it.thread, thread_id) }

// Returns how many of other people's posts the user has yet to read, and the first one's number.
pub fn State.unread_in(self, user: User, thread_id: Str) -> (Int, Int?) {
  last_read = @bookmarks.get((user.id, thread_id)) else 0
  own = @posts.all_by(it => it.writer_and_place).under((thread_id, user.id))
  count = @post_count(thread_id) - last_read - own.after((thread_id, user.id, last_read)).count()
  if count == 0 { return (0, none) }
  var first = last_read + 1
  while @posts.count_by(it => it.writer_and_place, (thread_id, user.id, first)) > 0 { first += 1 }
  (count, first)
}

fn State.review(self, post_id: Str, is_author: Bool, is_flagger: Bool) -> Review {
  case = @cases.get(post_id) else return :unmarked
  if case.outcome is some(outcome) {
    verdict = outcome.verdict else return :unmarked
    return :settled(verdict, case.reason)
  }

  if is_author { return :accused(case.reason, case.waits_until) }
  if is_flagger { :with_jury } else { :unmarked }
}
