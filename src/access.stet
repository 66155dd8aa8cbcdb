// Who may read a post's words, and the title that was written with it.
part of state

// Where a post is being read. A jury room is known by the id of its flagged post.
pub type Venue = forum | jury_room(flagged_id: Text)

data Standing { is_hidden: Bool, is_withdrawn: Bool }

fn State.standing_of(self, post_id: Str) -> Standing {
  Standing {
    is_hidden: @verdict_on(post_id) is some(:hide),
    is_withdrawn: @withdrawals.has(post_id),
  }
}

// Whatever shows a post's words asks this, whether they're in the post or in a quote.
fn State.may_read(self, user: User, venue: Venue, post: Post, standing: Standing) -> Bool {
  if post.author_id == user.id { return true }

  // A jury reads what was withdrawn from its thread. Otherwise one could provoke someone, and then
  // erase the evidence.
  if standing.is_withdrawn {
    return venue is :jury_room(flagged_id)
      and @thread_heard_by(user.id, flagged_id) == post.thread_id
  }

  not standing.is_hidden
}

// The claims on posts and quotes go by this. It reads the rows, and calls nothing above.
spec fn State.is_readable_by(self, member_id: Str, venue: Venue, id: Str) -> Bool {
  is_hidden = @cases.row(id)?.outcome?.verdict is some(:hide)
  is_withdrawn = @withdrawals.row(id) is not none
  @posts.row(id) is some(saved)
    and (saved.author_id == member_id
      or not (is_hidden or is_withdrawn)
      or (is_withdrawn
        and venue is :jury_room(flagged_id)
        and @sits_in(member_id, flagged_id, saved.thread_id)))
}

// ## Titles

// The title was written with the first post, and may be what a jury objected to.
pub fn State.title_of(self, thread_id: Str) -> Text {
  claim if succeeds and @threads.row(thread_id) is some(saved) {
    is_hidden = @cases.row(saved.first_post_id)?.outcome?.verdict is some(:hide)
    if is_hidden {
      result == "Title hidden by a jury"
    } else if @withdrawals.row(saved.first_post_id) is not none {
      result == "Title withdrawn by its author"
    } else {
      result == saved.title
    }
  }

  thread = @thread(thread_id)
  standing = @standing_of(thread.first_post_id)
  if standing.is_hidden {
    "Title hidden by a jury"
  } else if standing.is_withdrawn {
    "Title withdrawn by its author"
  } else {
    thread.title
  }
}

// A title can provoke too, so it's evidence along with the first post.
pub fn State.withdrawn_title(self, user: User, flagged_id: Str) -> Title? {
  claim if succeeds and result is some(title) {
    @cases.row(flagged_id) is some(case)
      and @sits_in(user.id, flagged_id, case.thread_id)
      and @threads.row(case.thread_id) is some(saved)
      and @withdrawals.row(saved.first_post_id) is not none
      and title == saved.title
  }

  thread = @thread(try @thread_heard_by(user.id, flagged_id))
  if @standing_of(thread.first_post_id).is_withdrawn { thread.title } else { none }
}
