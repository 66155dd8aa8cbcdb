// Facts that State's other parts share. Many are secret, so none of these is `pub`.
part of state

fn State.thread(self, id: Str) -> Thread {
  @threads.get(id) else fail calls.not_found("There's no such thread.")
}

fn State.post(self, id: Str) -> Post {
  @posts.get(id) else fail calls.not_found("There's no such post.")
}

// For an id that was saved, and not one that a caller sent.
fn State.known_post(self, id: Str) -> Post { @posts.get(id) else panic("a post is never deleted") }

fn State.case(self, post_id: Str) -> Case {
  @cases.get(post_id) else fail calls.not_found("There's no such case.")
}

fn State.own_seat(self, member_id: Str, post_id: Str) -> Seat {
  @seats.get((post_id, member_id))
    else fail calls.not_found("You haven't been called to this jury.")
}

fn State.is_available(self, member_id: Str) -> Bool {
  @profiles.get(member_id) is some(profile) and profile.is_available()
}

fn State.was_steward_of(self, member_id: Str, post_id: Str) -> Bool {
  (some(profile), some(case)) = (@profiles.get(member_id), @cases.get(post_id)) else return false
  profile.was_steward_of(case)
}

// Returns none unless the post has a case that has ended.
fn State.ending_of(self, post_id: Str) -> Ending? { @cases.get(post_id)?.outcome?.ending() }

// Returns none unless a jury has decided on the post.
fn State.verdict_on(self, post_id: Str) -> Verdict? { @cases.get(post_id)?.outcome?.verdict }

spec fn State.has_voted(self, juror_id: Str, post_id: Str, verdict: Verdict) -> Bool {
  @seats.row((post_id, juror_id))?.status == some(:voted(verdict))
}

fn State.holds_seat(self, member_id: Str, post_id: Str) -> Bool {
  @seats.get((post_id, member_id)) is some(seat) and seat.is_held()
}

// If the member is a juror in an open case in this thread, returns the id of that case's post.
fn State.case_heard_by(self, member_id: Str, thread_id: Str) -> Text? {
  // A rule and the code both call this, so only this claim would notice if it missed a case.
  claim every post_id: Text {
    if @cases.row(post_id) is some(case)
        and case.thread_id == thread_id
        and case.outcome is none
        and @seats.row((post_id, member_id))?.status is some(:waiting | :voted(_)) {
      result is not none
    }
  }

  flagged = @cases.all_with_key(it => it.open_in_thread, thread_id).keys()
  flagged.first_where(post_id => @holds_seat(member_id, post_id))
}

// If the member is a juror in this post's case, and that's open, returns the id of its thread.
fn State.thread_heard_by(self, member_id: Str, post_id: Str) -> Text? {
  case = try @cases.get(post_id)
  if case.outcome is none and @holds_seat(member_id, post_id) { case.thread_id } else { none }
}

spec fn State.sits_in(self, member_id: Str, post_id: Str, thread_id: Str) -> Bool {
  @cases.row(post_id) is some(case)
    and case.thread_id == thread_id
    and case.outcome is none
    and @seats.row((post_id, member_id))?.status is some(:waiting | :voted(_))
}
