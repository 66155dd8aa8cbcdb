// Who may read a post's words, and the title that was written with it.
part of state

// The title was written with the first post, and may be what a jury objected to.
pub fn State.title_of(self, thread_id: Str) -> Text {
  claim if succeeds and @threads.row(thread_id) is some(saved) {
    is_hidden = @cases.row(saved.first_post_id)?.outcome?.verdict is some(:hide)
    if is_hidden {
      result == "Title hidden by a jury"
    } else if @withdrawals.row(saved.first_post_id) is not none {
      result == "Title withdrawn by its author"
    } else {
      result == saved.title
    }
  }

  thread = @thread(thread_id)
  if @verdict_on(thread.first_post_id) is some(:hide) {
    "Title hidden by a jury"
  } else if @withdrawals.has(thread.first_post_id) {
    "Title withdrawn by its author"
  } else {
    thread.title
  }
}

spec fn State.is_readable_by(self, member_id: Str, id: Str) -> Bool {
  @posts.row(id)?.author_id == member_id
    or (@cases.row(id)?.outcome?.verdict is not some(:hide) and @withdrawals.row(id) is none)
}

// Gives a withdrawn post, and a quote of one, its words back, for the room of the case about
// `flagged_id`. Otherwise one could provoke someone, and then erase the evidence.
pub fn State.as_evidence(self, user: User, flagged_id: Str, shown: VisiblePost) -> VisiblePost {
  claim if succeeds and @posts.row(shown.id) is some(saved) {
    is_evidence =
      @withdrawals.row(shown.id) is not none and @sits_in(user.id, flagged_id, saved.thread_id)
    if is_evidence { result.body == saved.body } else { result.body == shown.body }
  }

  claim if succeeds and @posts.row(shown.id) is some(saved) {
    if result.body is not none and saved.quoted_id is some(quoted_id) {
      is_evidence = @withdrawals.row(quoted_id) is not none
        and @posts.row(quoted_id) is some(quoted)
        and @sits_in(user.id, flagged_id, quoted.thread_id)
      result.quote is some(quote)
        and @is_quote_of(quote, quoted_id, is_evidence or @is_readable_by(user.id, quoted_id))
    } else {
      result.quote is none
    }
  }

  body = @withdrawn_body(user, flagged_id, shown.id) else shown.body
  quoted_id = if body is none { none } else { @post(shown.id).quoted_id }
  VisiblePost { ..shown, body, quote: quoted_id.map(id => @quote_in_room(user, flagged_id, id)) }
}

fn State.quote_in_room(self, user: User, flagged_id: Str, id: Str) -> Quote {
  quote = @quote_of(user, id)
  body = @withdrawn_body(user, flagged_id, id) else return quote
  Quote { ..quote, words: excerpt(body) }
}

// Returns none unless the post is withdrawn, and is evidence in this juror's open case.
fn State.withdrawn_body(self, user: User, flagged_id: Str, id: Str) -> Body? {
  if not @withdrawals.has(id) { return none }
  post = @post(id)
  if @thread_heard_by(user.id, flagged_id) == post.thread_id { post.body } else { none }
}

// A title can provoke too, so it's evidence along with the first post.
pub fn State.withdrawn_title(self, user: User, flagged_id: Str) -> Title? {
  claim if succeeds and result is some(title) {
    @cases.row(flagged_id) is some(case)
      and @sits_in(user.id, flagged_id, case.thread_id)
      and @threads.row(case.thread_id) is some(saved)
      and @withdrawals.row(saved.first_post_id) is not none
      and title == saved.title
  }

  thread = @thread(try @thread_heard_by(user.id, flagged_id))
  if @withdrawals.has(thread.first_post_id) { thread.title } else { none }
}
