// What a steward is told about the open cases.
part of state

pub type Progress = waiting | late | voted

// A seat, without its juror or which way they voted.
pub data AnonymousSeat { key number: Int, due_at: Moment, progress: Progress }

fn anonymous_seat(seat: Seat, now: Moment) -> AnonymousSeat {
  progress: Progress = match seat.status {
    :voted(_) => :voted
    else => if now < seat.due_at { :waiting } else { :late }
  }

  AnonymousSeat { number: seat.number, due_at: seat.due_at, progress }
}

// `has_reserve` is whether there's sure to be someone else who could be called.
pub data OpenCase {
  key post_id: Text,
  thread_id: Text,
  title: Text,
  post_number: Int,
  reason: Reason,
  opened_at: Moment,
  seats: List<AnonymousSeat>,
  has_reserve: Bool,
}

// The oldest comes first. A steward who sat on a jury before their promotion doesn't get that case.
pub fn State.open_cases(self, steward: Staff, now: Moment) -> List<OpenCase> {
  survey = @survey()
  @cases.all_by(it => it.open_since).to_list().filter_map(((post_id, case)) => {
    if @holds_seat(steward.id, post_id) { return none }
    held = @seats.all_with_key(it => it.held_for, post_id).values()
    OpenCase {
      post_id,
      thread_id: case.thread_id,
      title: @title_of(case.thread_id),
      post_number: @post(post_id).number,
      reason: case.reason,
      opened_at: case.opened_at,
      seats: held.map(seat => anonymous_seat(seat, now)).sorted_by(seat => seat.number),
      has_reserve: @reserve(post_id, survey) is :spare,
    }
  })
}
