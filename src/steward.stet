// What a steward does to keep cases moving. Taking `Staff` refuses everyone else.
import server/backend { Now, Staff, Tx }
import ../share/terms { TimeToVote }
import ./state { OpenCase, State }

pub data Desk { cases: List<OpenCase>, late_jurors: Int, time_to_vote: TimeToVote }

export query desk(steward: Staff, db: State, now: Now) -> Desk {
  cases = db.open_cases(steward, now)
  late_jurors = cases.flat_map(case => case.seats).count(seat => seat.progress is :late)
  Desk { cases, late_jurors, time_to_vote: db.time_to_vote }
}

export mutation replace_juror(
  _: Staff,
  edit db: State,
  edit tx: Tx,
  post_id: Text,
  seat_number: Int,
) {
  db.replace_juror(edit tx, post_id, seat_number)
}

export mutation set_time_to_vote(_: Staff, edit db: State, time_to_vote: TimeToVote) {
  db.time_to_vote = time_to_vote
}
