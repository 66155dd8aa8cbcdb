// Plays long random histories on State and on a plain model that's written from NOTES.md. Most
// rules would hold if every request were refused, so this checks just which ones are accepted.
import random

const villagers: [Str] = ["ann", "bo", "cy", "di", "ed", "fay", "gus", "hal"]

// They've joined, but haven't been admitted.
const newcomers: [Str] = ["pat", "quin"]

type Step =
  | start_thread
  | reply
  | flag(Reason)
  | answer
  | withdraw
  | vote(Verdict)
  | step_aside
  | replace
  | set_away(Bool)

data ModelSeat { juror: Text, due_at: Moment, status: SeatStatus = :waiting }

data ModelPost {
  id: Text,
  thread_id: Text,
  author: Text,
  flags: List<(Text, Moment)> = [],
  seats: List<ModelSeat> = [],
  first_reason: Reason? = none,
  is_answered: Bool = false,
  is_withdrawn: Bool = false,
}

data Model { posts: List<ModelPost> = [], away: Set<Text> = Set() }

fn ModelPost.votes(self, verdict: Verdict) -> Int {
  @seats.count(it => it.status == :voted(verdict))
}

fn ModelPost.verdict(self) -> Verdict? { Verdict.all.first_where(it => @votes(it) == 2) }

fn ModelPost.is_open(self) -> Bool {
  not @flags.is_empty() and @verdict() is none and not @is_withdrawn
}

fn ModelPost.is_voting_open(self, now: Moment) -> Bool {
  @first_reason is some(:spam | :privacy) or @is_answered or now - @flags[0].1 >= 12h
}

fn ModelPost.jury(self) -> List<Text> {
  @seats.filter(it => it.status is :waiting | :voted(_)).map(it => it.juror)
}

fn Model.turns(self, member: Str) -> Int { @posts.count(post => post.jury().has(member)) }

fn Model.free_for(self, post: ModelPost) -> List<Text> {
  writers = @posts.filter(it => it.thread_id == post.thread_id).map(it => it.author)
  involved = writers + post.flags.map(it => it.0) + post.seats.map(it => it.juror)
  villagers.map(it => Text(it)).filter(it => not involved.has(it) and not @away.has(it))
}

// `member` takes the step, except that it's a steward who replaces them.
fn Model.accepts(self, step: Step, member: Str, post: ModelPost, now: Moment) -> Bool {
  seat = post.seats.first_where(it => it.juror == member)
  is_awaited = post.is_open() and seat?.status is some(:waiting)
  match step {
    :start_thread | :set_away(_) => true
    :reply => not @posts.any(
      it => it.thread_id == post.thread_id and it.is_open() and it.jury().has(member)
    )
    :flag(_) => member != post.author
      and post.verdict() is none
      and not post.is_withdrawn
      and not post.flags.any(it => it.0 == member)
      and seat?.status is not some(:voted(_))
      and @posts.flat_map(it => it.flags).count(it => it.0 == member and now - it.1 < 24h) < 5
    :answer => member == post.author and post.is_open() and not post.is_answered
    :withdraw =>
      member == post.author and not post.is_withdrawn and post.verdict() is not some(:hide)
    :vote(_) => is_awaited and post.is_voting_open(now)
    :step_aside => is_awaited
    :replace =>
      is_awaited and seat is some(it) and now >= it.due_at and not @free_for(post).is_empty()
  }
}

fn ModelPost.change_waiting_seat(edit self, member: Str, status: SeatStatus) {
  for edit seat in @seats {
    if seat.juror == member and seat.status is :waiting { seat.status = status }
  }
}

// Takes the step in both, or fails without changing the model.
fn take_step(edit db: State, edit tx: Tx, edit model: Model, step: Step, member: Str, at: Int) {
  (id, thread_id) = (copy model.posts[at].id, copy model.posts[at].thread_id)
  match step {
    :start_thread => model.posts.push(first_post(edit db, edit tx))
    :reply => model.posts.push(ModelPost {
      id: db.reply(edit tx, thread_id, "Hi"),
      thread_id,
      author: member,
    })
    :flag(reason) => {
      db.flag(edit tx, id, Seen.of(db.post(id).body), reason, "")
      if model.posts[at].flags.is_empty() { model.posts[at].first_reason = reason }
      model.posts[at].flags.push((member, tx.now))
      model.posts[at].change_waiting_seat(member, :stepped_aside)
    }
    :answer => {
      db.answer(edit tx, id, "Sorry.")
      model.posts[at].is_answered = true
    }
    :withdraw => {
      db.withdraw(edit tx, id)
      model.posts[at].is_withdrawn = true
    }
    :vote(verdict) => {
      db.vote(edit tx, id, verdict)
      model.posts[at].change_waiting_seat(member, :voted(verdict))
    }
    :step_aside => {
      db.step_aside(edit tx, id)
      model.posts[at].change_waiting_seat(member, :stepped_aside)
    }
    :replace => {
      db.replace_juror(edit tx, id, db.own_seat(member, id).number)
      model.posts[at].change_waiting_seat(member, :replaced)
      _ = model.away.add(member)
    }
    :set_away(is_away) => {
      db.set_away(edit tx, is_away)
      _ = if is_away { model.away.add(member) } else { model.away.swap_remove(member) }
    }
  }
}

fn first_post(edit db: State, edit tx: Tx) -> ModelPost {
  thread_id = db.start_thread(edit tx, "Title", "Hi")
  ModelPost { id: db.thread(thread_id).first_post_id, thread_id, author: tx.user_id }
}

// The model can't know how a lot falls, so it asks who got each seat and checks that they could.
fn follow_draws(db: State, edit model: Model, at: Int, now: Moment) {
  while model.posts[at].is_open() and model.posts[at].jury().size < 3 {
    free = model.free_for(model.posts[at])
    fewest_turns = free.map(it => model.turns(it)).min() else return
    juror = db.juror_in(model.posts[at].id, model.posts[at].seats.size + 1) else "nobody"
    expect free.has(juror) and model.turns(juror) == fewest_turns
    model.posts[at].seats.push(ModelSeat { juror, due_at: now + 48h })
  }
}

fn expect_same_case(db: State, post: ModelPost) {
  seats = db.seats.all().under(post.id).to_list().sorted_by(((_, seat)) => seat.number)
  expect post.seats
    == seats.map(((key, it)) => ModelSeat { juror: key.1, due_at: it.due_at, status: it.status })
  outcome = db.cases.get(post.id)?.outcome
  expect outcome?.verdict == post.verdict()
  expect (outcome is none) == (post.flags.is_empty() or post.is_open())
  if outcome is some(it) and it.verdict is not none {
    expect it.votes_against == min(post.votes(:keep), post.votes(:hide))
  }
}

const steps: [Step] = [
  :start_thread, :reply, :flag(:spam), :flag(:attack), :answer, :withdraw, :vote(:keep),
  :vote(:keep), :vote(:keep), :vote(:hide), :vote(:hide), :vote(:hide), :step_aside, :replace,
  :replace, :set_away(true), :set_away(false), :set_away(false),
]

const max_model_posts = 10

test "State agrees with a plain model on every refusal, seat and verdict" (seed: u32) {
  var rng = random.new(seed), db = State {}, now = Moment.epoch()
  for id in villagers {
    db.profiles.put(id, Profile { name: id, is_on_roster: true })
  }

  for id in newcomers {
    db.profiles.put(id, Profile { name: id, is_on_roster: false, admission: :awaited })
  }

  everyone = villagers + newcomers
  var tx = saved_state.fake_tx("ann", now)
  var model = Model { posts: [first_post(edit db, edit tx)] }
  for _ in 0..500 {
    (step, member) = (steps[rng.below(steps.size)], everyone[rng.below(everyone.size)])
    if step is :start_thread | :reply and model.posts.size == max_model_posts { continue }

    // Otherwise most posts would be withdrawn before a jury had decided on them.
    if step is :withdraw and rng.below(3) > 0 { continue }
    at = rng.below(model.posts.size)
    if rng.below(30) == 0 { now += 24h }
    if rng.below(30) == 0 { now += 6h }
    now += 1ms  // Two fakes with the same time would make the same ids.
    tx = saved_state.fake_tx(if step is :replace { "steward" } else { member }, now)
    if model.accepts(step, member, model.posts[at], now) {
      take_step(edit db, edit tx, edit model, step, member, at)
    } else {
      expect take_step(edit db, edit tx, edit model, step, member, at) fails _
    }

    // If one member is free for several cases, they take a seat in each, so any order will do.
    for i in 0..model.posts.size { follow_draws(db, edit model, i, now) }
    for post in model.posts { expect_same_case(db, post) }
  }
}
