// The log of cases that have ended, and each member's list of their own.
part of state

import fields

pub data LogEntry {
  post_id: Text,
  thread_id: Text,
  title: Text,
  post_number: Int,
  reason: Reason,
  ending: Ending,
  votes_against: Int?,  // only if there's a verdict
  settled_at: Moment,
}

pub LogEntry is fields.Fields

// The cases that have ended, with the newest first.
pub fn State.log(self) -> List<LogEntry> {
  @cases.all_by(it => it.ended).reversed().to_list().filter_map(((post_id, case)) => {
    outcome = try case.outcome
    LogEntry {
      post_id,
      thread_id: case.thread_id,
      title: @title_of(case.thread_id),
      post_number: @post(post_id).number,
      reason: case.reason,
      ending: outcome.ending(),
      votes_against: if outcome.verdict is none { none } else { outcome.votes_against },
      settled_at: outcome.settled_at,
    }
  })
}

pub data OwnCase {
  key post_id: Text,
  thread_id: Text,
  title: Text,
  post_number: Int,
  is_my_post: Bool,
  ending: Ending?,
}

// The cases about posts that the user wrote or flagged, with the newest post first.
pub fn State.own_cases(self, user: User) -> List<OwnCase> {
  @cases.all().reversed().keys().filter_map(post_id => {
    post = @post(post_id)
    is_my_post = post.author_id == user.id
    if not is_my_post and not @flags.has((post_id, user.id)) { return none }
    OwnCase {
      post_id,
      thread_id: post.thread_id,
      title: @title_of(post.thread_id),
      post_number: post.number,
      is_my_post,
      ending: @ending_of(post_id),
    }
  })
}
