// These tests break each rule in rules.stet on purpose. The mutations never do, so nothing else
// would notice if a rule were weakened or removed.

const opening = Moment.epoch()
const deadline = opening + 48h

// Ann wrote the post "p", Bo replied, and Fay flagged it. Jo has voted to hide it, Kim is waiting,
// and Rex was replaced, which leaves one seat empty. Una and Vic have had no part in it.
fn open_case() -> State {
  var db = State {}
  for id in ["ann", "bo", "fay", "jo", "kim", "rex", "una", "vic"] {
    db.profiles.put(id, Profile { name: id, is_on_roster: true })
  }

  db.posts.put("p", post_by("ann"))
  db.posts.put("reply", post_by("bo"))
  db.cases.put("p", case_in("thread"))
  add_flag(edit db, "fay")
  set_seat(edit db, "jo", :voted(:hide))
  set_seat(edit db, "kim", :waiting)
  set_seat(edit db, "rex", :replaced)
  db
}

fn newcomer(admission: Admission, name: UserName = "Wes") -> Profile {
  Profile { name, is_on_roster: false, admission }
}

fn post_by(author_id: Str, thread_id: Str = "thread") -> Post {
  Post { thread_id, number: 1, author_id, body: "Hello", written_at: opening }
}

fn case_in(thread_id: Str) -> Case {
  Case { thread_id, reason: :spam, opened_at: opening, time_to_vote: :two_days }
}

fn add_flag(edit db: State, member_id: Str) {
  db.flags.put(("p", member_id), Flag { reason: :spam, note: "", flagged_at: opening })
}

fn set_seat(edit db: State, member_id: Str, status: SeatStatus) {
  db.seats.put(("p", member_id), Seat { number: 1, due_at: deadline, status })
}

fn pass_seat_on(edit db: State, member_id: Str, status: SeatStatus) {
  set_seat(edit db, member_id, status)
  for id in ["una", "vic"] {
    db.seats.put(("p", id), Seat { number: 1, due_at: deadline + 48h })
  }
}

fn set_outcome(edit db: State, verdict: Verdict?) {
  outcome = Outcome { verdict, votes_against: 0, settled_at: opening }
  db.cases.put("p", Case { ..case_in("thread"), outcome })
}

fn cast_deciding_vote(edit db: State) {
  set_seat(edit db, "kim", :voted(:hide))
  set_outcome(edit db, :hide)
}

// Returns whether the rules let `user_id` make this edit. The user called "steward" is one.
fn is_allowed(
  user_id: Str,
  before: State = open_case(),
  now: Moment = opening,
  make_edit: fn(edit State),
) -> Bool {
  role: Role = if user_id == "steward" { :steward } else { :member }
  var after = copy before, tx = saved_state.fake_tx(user_id, now, role.rank())
  make_edit(edit after)
  saved_state.run_rules(before, after, edit tx)
  tx.broken_rule is none
}

test "only a steward changes someone else's profile" {
  profile = Profile { name: "ann", is_on_roster: true, is_away: true }
  expect is_allowed(each("ann", "steward"), db => db.profiles.put("ann", profile))
  expect not is_allowed("bo", db => db.profiles.put("ann", profile))
}

test "only a steward sets the time to vote" {
  expect is_allowed("steward", db => { db.time_to_vote = :hour })
  expect not is_allowed("ann", db => { db.time_to_vote = :hour })
}

test "nobody writes or flags in someone else's name" {
  expect is_allowed("bo", db => db.posts.put("new", post_by("bo")))
  expect not is_allowed("bo", db => db.posts.put("new", post_by("ann")))
  expect is_allowed("bo", db => add_flag(edit db, "bo"))
  expect not is_allowed("bo", db => add_flag(edit db, "una"))
  expect not is_allowed("bo", db => db.bookmarks.put(("una", "thread"), 1))
}

test "nobody takes a name that reads as another's" {
  (id, admission) = each(("una", Admission.granted), ("newcomer", Admission.awaited))
  expect is_allowed(id, db => db.profiles.put(id, newcomer(admission, name: "Anne")))
  expect not is_allowed(id, db => db.profiles.put(id, newcomer(admission, name: "ANN")))
}

test "members who already shared a name can carry on, and are told apart" {
  var before = open_case()
  before.profiles.put("later", Profile { name: "Ann", is_on_roster: true })
  expect before.name_of("ann") == "ann" and before.name_of("later") == "Ann #2"
  away = Profile { name: "Ann", is_on_roster: true, is_away: true }
  expect is_allowed("later", before: before, db => db.profiles.put("later", away))
}

test "only its author edits a post, and never once it's flagged" {
  edited = Post { ..post_by("bo"), body: "Sorry", is_edited: true }
  expect is_allowed("bo", db => db.posts.put("reply", edited))
  expect not is_allowed("steward", db => db.posts.put("reply", edited))
  expect not is_allowed("bo", db => db.posts.put("reply", Post { ..edited, thread_id: "other" }))
  expect not is_allowed("ann", db => db.posts.put("p", Post { ..edited, author_id: "ann" }))
}

test "a reply quotes only an earlier post of its own thread" {
  var before = open_case()
  before.posts.put("far", post_by("ann", "elsewhere"))
  (quoted_id, is_right) =
    each(("p", true), ("reply", true), ("far", false), ("missing", false), ("new", false))
  post = Post { ..post_by("bo"), quoted_id }
  expect is_allowed("bo", before: before, db => db.posts.put("new", post)) == is_right
}

test "an edit doesn't add, change or remove a quote" {
  var before = open_case()
  before.posts.put("other", post_by("bo"))
  (first, second) = (each<Text?>(none, "p", "other"), each<Text?>(none, "p", "other"))
  before.posts.put("reply", Post { ..post_by("bo"), quoted_id: first })
  edited = Post { ..post_by("bo"), body: "Sorry", is_edited: true, quoted_id: second }
  expect is_allowed("bo", before: before, db => db.posts.put("reply", edited)) == (first == second)
}

test "nobody writes more than 200 posts in 24 hours, or backdates one" {
  var before = open_case()
  for number in 2..=200 { before.posts.put("{number}", post_by("bo", "elsewhere")) }
  (author_id, now, is_within_limit) =
    each(("bo", opening + 24h - 1ms, false), ("bo", opening + 24h, true), ("ann", opening, true))
  post = Post { ..post_by(author_id), written_at: now }
  expect is_within_limit
    == is_allowed(author_id, before: before, now: now, db => db.posts.put("new", post))
  expect not is_allowed("bo", now: deadline, db => db.posts.put("new", post_by("bo")))
}

test "a thread keeps its title and its first post" {
  thread = Thread { title: "Bikes", first_post_id: "p", last_post_at: opening }
  expect is_allowed("ann", db => db.threads.put("thread", thread))
  expect not is_allowed("ann", db => db.threads.put("elsewhere", thread))

  var before = open_case()
  before.threads.put("thread", thread)
  expect is_allowed("bo", before: before, db => db.threads.put("thread", Thread {
    ..thread,
    last_post_at: deadline,
  }))

  changed = each(Thread { ..thread, title: "Cars" }, Thread { ..thread, first_post_id: "reply" })
  expect not is_allowed("ann", before: before, db => db.threads.put("thread", changed))
  expect not is_allowed("steward", before: before, db => db.threads.remove("thread"))
}

test "a name that's on a post is neither changed nor freed" {
  (id, has_posted) = each(("bo", true), ("una", false))
  var before = open_case()
  before.profiles.put(id, newcomer(:awaited, name: id))
  renamed = newcomer(:awaited, name: "Zed")
  expect is_allowed("steward", before: before, db => db.profiles.put(id, renamed)) != has_posted
  expect is_allowed("steward", before: before, db => db.profiles.remove(id)) != has_posted
}

test "no post, flag, case or seat is deleted" {
  user_id = each("ann", "fay", "kim", "steward")
  expect not is_allowed(user_id, db => db.posts.remove("p"))
  expect not is_allowed(user_id, db => db.flags.remove(("p", "fay")))
  expect not is_allowed(user_id, db => db.cases.remove("p"))
  expect not is_allowed(user_id, db => db.seats.remove(("p", "kim")))
}

test "only its author answers for a post, once, while its case is open" {
  expect is_allowed("ann", db => db.answers.put("p", "Sorry."))
  expect not is_allowed(each("bo", "jo", "steward"), db => db.answers.put("p", "Sorry."))
  expect not is_allowed("bo", db => db.answers.put("reply", "Sorry."))

  var answered = open_case(), settled = open_case()
  answered.answers.put("p", "Sorry.")
  expect not is_allowed("ann", before: answered, db => db.answers.put("p", "Not sorry."))
  expect not is_allowed("ann", before: answered, db => db.answers.remove("p"))
  cast_deciding_vote(edit settled)
  expect not is_allowed("ann", before: settled, db => db.answers.put("p", "Sorry."))
}

const end_of_wait = opening + 12h

fn set_wait(edit db: State, waits_until: Moment?) {
  db.cases.put("p", Case { ..case_in("thread"), waits_until })
}

test "a new case waits for a quarter of its time, unless it's about spam or private details" {
  (reason, waits_until) = (each(Reason.all), each<Moment?>(none, end_of_wait - 1ms, end_of_wait))
  is_right = waits_until == if reason is :spam | :privacy { none } else { some(end_of_wait) }
  expect is_right == is_allowed("fay", db => {
    flag_reply(edit db)
    db.flags.put(("reply", "fay"), Flag { reason, note: "", flagged_at: opening })
    db.cases.put("reply", Case { ..case_in("thread"), reason, waits_until })
  })
}

test "only an answer or the clock ends a wait, and nobody votes before that" {
  var before = open_case()
  set_wait(edit before, end_of_wait)
  (now, is_over) = each((end_of_wait - 1ms, false), (end_of_wait, true))
  expect is_over == is_allowed("", before: before, now: now, db => set_wait(edit db, none))
  expect is_over
    == is_allowed("kim", before: before, now: now, db => set_seat(edit db, "kim", :voted(:keep)))
  expect not is_allowed("steward", before: before, now: now, db => set_wait(edit db, opening))
  expect not is_allowed("ann", db => set_wait(edit db, end_of_wait))
  expect is_allowed("ann", before: before, db => {
    db.answers.put("p", "Sorry.")
    set_wait(edit db, none)
  })
}

fn withdraw_post(edit db: State) {
  db.withdrawals.put("p", opening)
  set_outcome(edit db, none)
}

test "only its author withdraws a post, which ends its case, unless a jury has hidden it" {
  expect is_allowed("ann", withdraw_post)
  expect not is_allowed(each("bo", "kim", "steward"), withdraw_post)
  expect not is_allowed("ann", db => db.withdrawals.put("p", opening))
  expect not is_allowed("ann", db => set_outcome(edit db, none))

  var settled = open_case()
  verdict = each(Verdict.all)
  set_outcome(edit settled, verdict)
  expect is_allowed("ann", before: settled, db => db.withdrawals.put("p", opening))
    == (verdict is :keep)
  expect not is_allowed("ann", before: settled, withdraw_post)
}

test "a withdrawn post isn't restored, edited, flagged or voted on" {
  var before = open_case()
  withdraw_post(edit before)
  before.withdrawals.put("reply", opening)
  edited = Post { ..post_by("bo"), body: "Sorry", is_edited: true }
  expect not is_allowed("bo", before: before, db => db.withdrawals.remove("reply"))
  expect not is_allowed("bo", before: before, db => db.posts.put("reply", edited))
  expect not is_allowed("fay", before: before, db => flag_reply(edit db))
  expect not is_allowed("kim", before: before, db => set_seat(edit db, "kim", :voted(:keep)))
  expect not is_allowed("ann", before: before, db => db.cases.put("p", case_in("thread")))
}

test "nobody is called before they've been admitted" {
  var before = open_case()
  before.profiles.put("wes", newcomer(each(Admission.awaited, Admission.invited("steward"))))
  expect not is_allowed("steward", before: before, db => set_seat(edit db, "wes", :waiting))
}

test "nobody admits or invites themselves, and no other member does it for them" {
  var before = open_case()
  before.profiles.put("wes", newcomer(:awaited))
  user_id = each("wes", "ann")
  changed = newcomer(each(Admission.granted, Admission.invited(user_id)))
  expect not is_allowed(user_id, before: before, db => db.profiles.put("wes", changed))
}

test "nobody starts out admitted, or is invited in another steward's name" {
  expect is_allowed("wes", db => db.profiles.put("wes", newcomer(:awaited)))
  expect not is_allowed(each("wes", "steward"), db => db.profiles.put("wes", newcomer(:granted)))
  expect is_allowed("steward", db => db.profiles.put("wes", newcomer(:invited("steward"))))
  expect not is_allowed("steward", db => db.profiles.put("wes", newcomer(:invited("ann"))))
}

test "an admission isn't undone" {
  undone = newcomer(each(Admission.awaited, Admission.invited("steward")), name: "una")
  expect not is_allowed("steward", db => db.profiles.put("una", undone))
}

fn line(actor_id: Str, act: Act, member_id: Str) -> RecordLine {
  (actor, member) =
    (Named { id: actor_id, name: actor_id }, Named { id: member_id, name: member_id })
  RecordLine { at: opening, actor, act, member }
}

test "an admission is recorded, under the steward who gave it or sent the invitation" {
  (admission, user_id) = each((Admission.awaited, "steward"), (Admission.invited("steward"), "wes"))
  var before = open_case()
  before.profiles.put("wes", newcomer(admission))
  (added, is_right) = each<(RecordLine?, Bool)>(
    (line("steward", :admitted, "wes"), true),
    (line("wes", :admitted, "wes"), false),
    (line("steward", :enabled, "wes"), false),
    (line("steward", :admitted, "una"), false),
    (none, false),
  )
  expect is_right == is_allowed(user_id, before: before, db => {
    db.profiles.put("wes", newcomer(:granted))
    if added is some(new_line) { db.record.put(1, new_line) }
  })
}

test "nobody is taken off the roster unseen" {
  (member_id, is_right) = each(("una", true), ("vic", false))
  expect is_right == is_allowed("steward", db => {
    db.profiles.put("una", Profile { name: "una", is_on_roster: false })
    db.record.put(1, line("steward", :disabled, member_id))
  })
}

test "no line of the record is changed, removed, backdated or put in another's name" {
  var before = open_case()
  before.record.put(1, line("steward", :disabled, "una"))
  added = line("steward", :enabled, "una")
  expect is_allowed("steward", before: before, db => db.record.put(2, added))
  expect not is_allowed("steward", before: before, db => db.record.put(1, added))
  expect not is_allowed("steward", before: before, db => db.record.remove(1))
  expect not is_allowed("steward", now: deadline, db => db.record.put(1, added))
  expect not is_allowed(
    each("steward", "ann"),
    db => db.record.put(1, line("ann", :enabled, "una")),
  )
}

test "the author, a flagger and a writer in the thread aren't called" {
  expect is_allowed("steward", db => set_seat(edit db, "una", :waiting))
  involved = each("ann", "bo", "fay")
  expect not is_allowed("steward", db => set_seat(edit db, involved, :waiting))
}

test "nobody is called to a case that was on their desk" {
  var before = open_case()
  (last_steward_at, has_seen_it) = each((opening - 1ms, false), (opening, true), (deadline, true))
  before.profiles.put("una", Profile { name: "una", is_on_roster: true, last_steward_at })
  expect is_allowed("steward", before: before, db => set_seat(edit db, "una", :waiting))
    != has_seen_it
  postdated = Case { ..case_in("thread"), opened_at: deadline }
  expect not is_allowed("steward", db => db.cases.put("p", postdated))
}

test "a juror can't become involved" {
  juror = each("jo", "kim")
  expect not is_allowed(juror, db => db.posts.put("new", post_by(juror)))
  expect not is_allowed(juror, db => add_flag(edit db, juror))
  expect is_allowed(juror, db => db.posts.put("new", post_by(juror, "elsewhere")))
  expect is_allowed("rex", db => db.posts.put("new", post_by("rex")))
  expect not is_allowed(juror, db => db.cases.put("p", case_in("elsewhere")))
}

test "a jury has no fourth member" {
  expect not is_allowed("steward", db => {
    set_seat(edit db, "una", :waiting)
    set_seat(edit db, "vic", :waiting)
  })
}

test "a seat that's given up isn't left empty while someone could take it" {
  expect is_allowed("kim", db => pass_seat_on(edit db, "kim", :stepped_aside))
  expect not is_allowed("kim", db => {
    set_seat(edit db, "kim", :stepped_aside)
    set_seat(edit db, "una", :waiting)
  })
}

test "someone who becomes available is given an empty seat" {
  profile = Profile { name: "Wes", is_on_roster: true }
  var before = open_case()
  before.profiles.put("wes", Profile { ..profile, is_away: true })
  is_seated = each(true, false)
  expect is_seated == is_allowed("wes", before: before, db => {
    db.profiles.put("wes", profile)
    if is_seated { set_seat(edit db, "wes", :waiting) }
  })
}

fn flag_reply(edit db: State, jurors: [Str] = ["rex", "una", "vic"]) {
  db.flags.put(("reply", "fay"), Flag { reason: :spam, note: "", flagged_at: opening })
  db.cases.put("reply", case_in("thread"))
  for id in jurors {
    db.seats.put(("reply", id), Seat { number: 1, due_at: deadline })
  }
}

test "a new case gets three jurors" {
  expect is_allowed("fay", db => flag_reply(edit db))
  expect not is_allowed("fay", db => flag_reply(edit db, jurors: ["una", "vic"]))
}

test "a flag opens a case, and nothing else does" {
  expect not is_allowed("fay", db => {
    flag_reply(edit db, jurors: [])
    db.cases.remove("reply")
  })

  expect not is_allowed("fay", db => {
    flag_reply(edit db)
    db.flags.remove(("reply", "fay"))
  })
}

test "nobody cuts a juror's time short" {
  expect not is_allowed("steward", now: opening + 1ms, db => set_seat(edit db, "una", :waiting))
  hurried = Case { ..case_in("thread"), time_to_vote: :hour }
  expect not is_allowed("steward", db => db.cases.put("p", hurried))

  var before = open_case()
  before.time_to_vote = :week
  expect not is_allowed("fay", before: before, db => flag_reply(edit db))
}

test "only someone who is available is called" {
  var before = open_case()
  (is_on_roster, is_away) = each((false, false), (true, true))
  before.profiles.put("una", Profile { name: "una", is_on_roster, is_away })
  expect not is_allowed("steward", before: before, db => set_seat(edit db, "una", :waiting))
}

test "nobody is called ahead of someone who has served less" {
  (status, is_a_turn) = each(
    (SeatStatus.waiting, true),
    (SeatStatus.voted(:keep), true),
    (SeatStatus.replaced, false),
    (SeatStatus.stepped_aside, false),
  )
  var before = open_case()
  before.seats.put(("earlier", "una"), Seat { number: 1, due_at: deadline, status })
  expect is_allowed("steward", before: before, db => set_seat(edit db, "vic", :waiting))
  expect is_allowed("steward", before: before, db => set_seat(edit db, "una", :waiting))
    != is_a_turn
}

test "nor when one change fills many seats" {
  var before = open_case()
  (juror, is_next) = each(("vic", true), ("jo", false))
  post_ids = ["a", "b", "c", "d"]
  for id in post_ids {
    before.posts.put(id, post_by("ann", "elsewhere"))
    before.cases.put(id, case_in("elsewhere"))
  }

  expect is_next == is_allowed("steward", before: before, db => {
    for id in post_ids {
      db.seats.put((id, juror), Seat { number: 1, due_at: deadline })
    }
  })
}

test "a vote is its juror's own, and is final" {
  expect is_allowed("kim", db => set_seat(edit db, "kim", :voted(:keep)))
  expect not is_allowed("steward", db => set_seat(edit db, "kim", :voted(:keep)))
  expect not is_allowed("una", db => set_seat(edit db, "una", :voted(:keep)))
  expect not is_allowed("jo", db => set_seat(edit db, "jo", :voted(:keep)))
  expect not is_allowed("steward", now: deadline, db => pass_seat_on(edit db, "jo", :replaced))
}

test "a juror is only replaced by a steward, once they're late" {
  expect is_allowed("steward", now: deadline, db => pass_seat_on(edit db, "kim", :replaced))
  expect not is_allowed(
    "steward",
    now: deadline - 1ms,
    db => pass_seat_on(edit db, "kim", :replaced),
  )
  expect not is_allowed("ann", now: deadline, db => pass_seat_on(edit db, "kim", :replaced))
  expect not is_allowed("steward", db => pass_seat_on(edit db, "kim", :stepped_aside))
  expect not is_allowed("steward", db => db.seats.put(("p", "kim"), Seat {
    number: 1,
    due_at: opening,
  }))
}

test "a replaced juror can't vote or come back" {
  expect not is_allowed("rex", db => set_seat(edit db, "rex", :voted(:keep)))
  expect not is_allowed("steward", db => set_seat(edit db, "rex", :waiting))
}

test "two matching votes settle a case, and nothing else does" {
  expect is_allowed("kim", cast_deciding_vote)
  expect not is_allowed("kim", db => set_seat(edit db, "kim", :voted(:hide)))
  verdict = each<Verdict?>(Verdict.keep, Verdict.hide, none)
  expect not is_allowed("steward", db => set_outcome(edit db, verdict))
  expect not is_allowed("kim", db => {
    set_seat(edit db, "kim", :voted(:keep))
    set_outcome(edit db, verdict)
  })
}

test "a case is settled for good" {
  var settled = open_case()
  set_seat(edit settled, "una", :waiting)
  cast_deciding_vote(edit settled)
  expect not is_allowed("steward", before: settled, db => db.cases.put("p", case_in("thread")))
  expect not is_allowed("una", before: settled, db => set_seat(edit db, "una", :voted(:keep)))
  expect is_allowed("jo", before: settled, db => db.posts.put("new", post_by("jo")))
}
