// What a member is told about their own jury duty.
part of state

// A member's own part in a case. It says nothing of the other jurors.
pub data Summons {
  key post_id: Text,
  thread_id: Text,
  title: Text,
  reason: Reason,
  due_at: Moment,
  status: SeatStatus,
  needs_vote: Bool,
  voting_opens_at: Moment?,  // only while the jury waits, and this member's vote is needed
  ending: Ending?,
}

// Someone who wasn't called gets the same refusal whether or not the post has a case.
pub fn State.summons(self, user: User, post_id: Str) -> Summons {
  seat = @own_seat(user.id, post_id)
  case = @case(post_id)
  needs_vote = seat.status is :waiting and case.outcome is none
  Summons {
    post_id,
    thread_id: case.thread_id,
    title: @title_of(case.thread_id),
    reason: case.reason,
    due_at: seat.due_at,
    status: seat.status,
    needs_vote,
    voting_opens_at: if needs_vote { case.waits_until } else { none },
    ending: case.outcome?.ending(),
  }
}

// Every case that the user has been called to, in the order of their deadlines.
pub fn State.summonses(self, user: User) -> List<Summons> {
  keys = @seats.all_with_key(it => it.called, user.id).keys()
  keys.map(((post_id, _)) => @summons(user, post_id)).sorted_by(summons => summons.due_at)
}

pub fn State.own_case_in(self, user: User, thread_id: Str) -> Text? {
  @case_heard_by(user.id, thread_id)
}

// A flag, without its flagger.
pub data Complaint { reason: Reason, note: Text }

// Only those who hold a seat get any. They're in the order of their times, since the order of their
// keys would hint at who made them.
pub fn State.complaints(self, user: User, post_id: Str) -> List<Complaint> {
  if @holds_seat(user.id, post_id) { complaints_about(post_id, @flags) } else { [] }
}

fn complaints_about(
  post_id: Str,
  flags: store.Table<PostAndMember, Flag, store.InMemory, FlagIndexes>,
) -> List<Complaint> {
  oldest_first = flags.all().under(post_id).values().sorted_by(flag => flag.flagged_at)
  oldest_first.map(flag => Complaint { reason: flag.reason, note: flag.note })
}

pub fn State.answer_for_juror(self, user: User, post_id: Str) -> Answer? {
  spec is_juror = @seats.row((post_id, user.id)) is some(seat) and is_sitting(seat)
  claim if is_juror { result == @answers.row(post_id) } else { result is none }

  if @holds_seat(user.id, post_id) { @answers.get(post_id) } else { none }
}

// This doesn't say how the turns are spread, or a steward could find out a member's by giving them
// one more.
pub data DutyFigures { own_turns: Int, total_turns: Int, members: Int }

// Open cases are left out, or anyone who watched these figures could tell when a post is flagged.
pub fn State.duty_figures(self, user: User) -> DutyFigures {
  ended = @cases.all_by(it => it.ended).keys()
  DutyFigures {
    own_turns: ended.count(post_id => @holds_seat(user.id, post_id)),
    total_turns: ended.sum(post_id => @jurors_on(post_id)),
    members: @past_and_present().size,
  }
}
