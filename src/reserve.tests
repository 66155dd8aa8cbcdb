// Compares the desk's answer with a plain version, which asks about every account in turn.
import random

const opening = Moment.epoch() + 24h

fn plain_reserve(db: State, writers: [Text]) -> Reserve {
  var has_shrunk = false, free = 0, apparently_free = 0, secretly_out = 0
  for (id, profile) in db.profiles.all().to_list() {
    saw_the_desk = profile.last_steward_at is some(last) and last >= opening
    has_left = profile.last_left_roster_at is some(left)
      and left >= opening
      and (saw_the_desk or not profile.is_on_roster)
    looks_free = profile.is_on_roster and not saw_the_desk and not writers.has(id)
    has_part = db.flags.has(("p", id)) or db.seats.has(("p", id))
    if has_left and not writers.has(id) { has_shrunk = true }
    if looks_free { apparently_free += 1 }
    if looks_free and not has_part and not profile.is_away { free += 1 }
    if has_part or (profile.is_away and (profile.is_on_roster or has_left)) { secretly_out += 1 }
  }

  if has_shrunk {
    return if apparently_free > secretly_out { :spare } else { :unsure }
  }

  if free > 0 { :spare } else { :nobody }
}

test "the desk finds a reserve just when the plain version does" (seed: u32) {
  var rng = random.new(seed), db = State {}, writers = List<Text>()
  times: [Moment?] = [none, none, none, none, opening - 1ms, opening, opening + 1h]
  db.cases.put("p", Case {
    thread_id: "t",
    reason: :spam,
    opened_at: opening,
    time_to_vote: :two_days,
  })

  for number in 0..=rng.below(10) {
    id: Text = "{number}"
    db.profiles.put(id, Profile {
      name: id,
      is_on_roster: rng.below(4) > 0,
      is_away: rng.below(6) == 0,
      last_left_roster_at: times[rng.below(times.size)],
      last_steward_at: times[rng.below(times.size - 1)],
    })

    if number == 0 or rng.below(6) == 0 {
      post = Post { thread_id: "t", number: 1, author_id: id, body: "Hi", written_at: opening }
      db.posts.put(if number == 0 { "p" } else { id }, post)
      writers.push(id)
    }

    if rng.below(6) == 0 { db.seats.put(("p", id), Seat { number: 1, due_at: opening }) }
    if rng.below(6) == 0 {
      db.flags.put(("p", id), Flag { reason: :spam, note: "", flagged_at: opening })
    }
  }

  expect db.reserve("p", db.survey()) == plain_reserve(db, writers)
}
