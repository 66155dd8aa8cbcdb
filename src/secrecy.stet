// Proofs that a query gives no secret away. Each asks it, changes a secret, and asks it again.
// Nothing calls them. secrets.tests also tries the calls that have no proof here.
part of state

import ./jury
import ./outcomes
import ./posts

// A member's part in a case. It has no row if they have no such part.
pub type Part = seat(Seat?) | flag(Flag?)

fn State.set_part(edit self, key: PostAndMember, secret: Part) {
  match secret {
    :seat(some(seat)) => @seats.put(key, seat)
    :seat(none) => @seats.remove(key)
    :flag(some(flag)) => @flags.put(key, flag)
    :flag(none) => @flags.remove(key)
  }
}

// A refusal could give a secret away too.
type Response<T, E> = replied(T) | refused(E)

fn ask<T, E>(query: fn() -> T fails E) -> Response<T, E> {
  :replied(query() catch refusal { return :refused(refusal) })
}

pub fn thread_hides_others_parts(
  edit db: State,
  user: User,
  thread_id: Text,
  page: Int,
  key: PostAndMember,
  secret: Part,
) -> ProofOnly<Bool> fails nothing {
  claim result

  if key.1 == user.id { return proof_only(true) }
  before = ask(() => posts.in_thread(user, db, thread_id, page))
  spec earlier = db
  db.set_part(key, secret)
  prove identical(db, State { ..earlier, seats: db.seats, flags: db.flags })
  prove every id: Text {
    identical(db.seats.row((id, user.id)), earlier.seats.row((id, user.id)))
      and identical(db.flags.row((id, user.id)), earlier.flags.row((id, user.id)))
  }

  prove identical(db.own_case_in(user, thread_id), earlier.own_case_in(user, thread_id))
  after = ask(() => posts.in_thread(user, db, thread_id, page))
  proof_only(identical(before, after))
}

pub fn log_hides_all_parts(
  edit db: State,
  user: User,
  key: PostAndMember,
  secret: Part,
) -> ProofOnly<Bool> fails nothing {
  claim result

  before = ask(() => outcomes.log(user, db))
  db.set_part(key, secret)
  after = ask(() => outcomes.log(user, db))
  proof_only(identical(before, after))
}

pub fn record_hides_all_parts(
  edit db: State,
  user: User,
  page: Int,
  key: PostAndMember,
  secret: Part,
) -> ProofOnly<Bool> fails nothing {
  claim result

  before = ask(() => outcomes.membership(user, db, page))
  db.set_part(key, secret)
  after = ask(() => outcomes.membership(user, db, page))
  proof_only(identical(before, after))
}

// These two are what the jury room adds to the thread's posts.
pub fn summons_hides_others_parts(
  edit db: State,
  user: User,
  post_id: Text,
  key: PostAndMember,
  secret: Part,
) -> ProofOnly<Bool> fails nothing {
  claim result

  // Those who still sit on this jury are meant to read its flags.
  is_juror = db.seats.get((post_id, user.id))?.status is some(:waiting | :voted(_))
  if key.1 == user.id or (is_juror and secret is :flag(_)) { return proof_only(true) }
  before = (ask(() => db.summons(user, post_id)), db.complaints(user, post_id))
  db.set_part(key, secret)
  after = (ask(() => db.summons(user, post_id)), db.complaints(user, post_id))
  proof_only(identical(before, after))
}

// The secret here is who held a seat, so this hands one from any other member to any other.
pub fn duty_figures_hide_who_served(
  edit db: State,
  user: User,
  key: PostAndMember,
  other_id: Text,
) -> ProofOnly<Bool> fails nothing {
  claim result

  (post_id, juror_id) = key
  if juror_id == user.id or other_id == user.id or db.seats.has((post_id, other_id)) {
    return proof_only(true)
  }

  seat = db.seats.get(key) else return proof_only(true)
  before = ask(() => jury.rotation(user, db))
  spec earlier = db
  db.seats.remove(key)
  db.seats.put((post_id, other_id), seat)
  prove identical(db, State { ..earlier, seats: db.seats })
  prove every id: Text { db.jurors_on(id) == earlier.jurors_on(id) }
  prove every id: Text {
    db.holds_seat(user.id, id) == earlier.holds_seat(user.id, id)
  }

  after = ask(() => jury.rotation(user, db))
  proof_only(identical(before, after))
}
