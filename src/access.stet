// Who may see what. The tables that hold secrets are private to State, so a query can only learn
// what these functions tell it.
part of state

import fields

// ## Threads and posts

// A page of the ids of the threads that are wanted, with the most recently active first.
pub fn State.thread_ids(
  self,
  cursor: Str,
  limit: Int,
  is_wanted: fn(Str) -> Bool fails calls.CallError,
) -> store.Page<Text> {
  newest_first = @threads.all_by(it => it.activity).reversed()
  newest_first.page(cursor, limit, (id, _) => if is_wanted(id) { some(copy id) } else { none })
}

// The title was written with the first post, and may be what a jury objected to.
pub fn State.title_of(self, thread_id: Str) -> Text {
  claim if succeeds and @threads.row(thread_id) is some(saved) {
    is_hidden = @cases.row(saved.first_post_id)?.outcome?.verdict is some(:hide)
    if is_hidden {
      result == "Title hidden by a jury"
    } else if @withdrawals.row(saved.first_post_id) is not none {
      result == "Title withdrawn by its author"
    } else {
      result == saved.title
    }
  }

  thread = @thread(thread_id)
  if @verdict_on(thread.first_post_id) is some(:hide) {
    "Title hidden by a jury"
  } else if @withdrawals.has(thread.first_post_id) {
    "Title withdrawn by its author"
  } else {
    thread.title
  }
}

// A post with an open case is `unmarked` to those who have no part in it, so that a flag alone
// can't cast doubt on it. Its flaggers are told `with_jury`, and its author `accused`, which gives
// the first flag's reason and the end of any wait.
pub type Review = unmarked | with_jury | accused(Reason, Moment?) | settled(Verdict, Reason)

// A post as one member may see it. It has no `body` if that's hidden or withdrawn from them, and
// then no `quote` either.
pub data VisiblePost {
  key id: Text,
  thread_id: Text,
  number: Int,
  author: Text,
  is_mine: Bool,
  written_at: Moment,
  quote: Quote?,
  body: Body?,
  review: Review,
  my_answer: Answer?,
  is_unread: Bool,
  is_edited: Bool,
  is_withdrawn: Bool,
  may_edit: Bool,
  may_flag: Bool,
  may_withdraw: Bool,
}

pub fn State.visible_post(self, user: User, id: Str) -> VisiblePost {
  claim if succeeds and @posts.row(id) is some(saved) {
    is_down = @cases.row(id)?.outcome?.verdict is some(:hide) or @withdrawals.row(id) is not none
    if is_down and saved.author_id != user.id {
      result.body is none
    } else {
      result.body == saved.body
    }
  }

  claim if succeeds and @posts.row(id) is some(saved) {
    if result.body is not none and saved.quoted_id is some(quoted_id) {
      result.quote is some(quote)
        and @is_quote_of(quote, quoted_id, @is_readable_by(user.id, quoted_id))
    } else {
      result.quote is none
    }
  }

  claim if succeeds and result.my_answer is not none { @posts.row(id)?.author_id == user.id }

  post = @post(id)
  (is_mine, is_withdrawn) = (post.author_id == user.id, @withdrawals.has(id))
  is_up = not is_withdrawn and @verdict_on(id) is not some(:hide)
  VisiblePost {
    id,
    thread_id: post.thread_id,
    number: post.number,
    author: @name_of(post.author_id),
    is_mine,
    written_at: post.written_at,
    quote: if is_mine or is_up {
      post.quoted_id.map(quoted_id => @quote_of(user, quoted_id))
    } else {
      none
    },
    body: if is_mine or is_up { post.body } else { none },
    review: @review(id, is_author: is_mine, is_flagger: @flags.has((id, user.id))),
    my_answer: if is_mine { @answers.get(id) } else { none },
    is_unread: not is_mine and post.number > (@bookmarks.get((user.id, post.thread_id)) else 0),
    is_edited: post.is_edited,
    is_withdrawn,
    may_edit: @edit_refusal(user.id, id, post) is none,
    may_flag: @flag_refusal(user.id, id, post) is none,
    may_withdraw: @withdrawal_refusal(user.id, id, post) is none,
  }
}

// Up to a page of a thread's posts, in order, starting with the one whose number is `first`.
pub fn State.visible_posts(self, user: User, thread_id: Str, first: Int) -> List<VisiblePost> {
  // A thread has no limit, but a request's memory does.
  claim if succeeds { result.size <= 100 }

  onward = @posts.all_by(it => it.place).under(thread_id).from((thread_id, first))
  onward.limit(posts_per_page).keys().map(id => @visible_post(user, id))
}

pub fn State.visible_post_at(self, user: User, thread_id: Str, number: Int) -> VisiblePost {
  [id] = @posts.all_with_key(it => it.place, (thread_id, number)).keys()
    else panic("a thread has one post for each number up to its count")
  @visible_post(user, id)
}

// Returns the id of the post's thread, and its number there.
pub fn State.place_of(self, post_id: Str) -> (Text, Int) {
  post = @posts.get(post_id) else panic("a post is never deleted")
  (post.thread_id, post.number)
}

pub fn State.post_count(self, thread_id: Str) -> Int { @posts.count_by(it => it.thread, thread_id) }

// Returns how many of other people's posts the user has yet to read, and the first one's number.
pub fn State.unread_in(self, user: User, thread_id: Str) -> (Int, Int?) {
  last_read = @bookmarks.get((user.id, thread_id)) else 0
  own = @posts.all_by(it => it.writer_and_place).under((thread_id, user.id))
  count = @post_count(thread_id) - last_read - own.after((thread_id, user.id, last_read)).count()
  if count == 0 { return (0, none) }
  var first = last_read + 1
  while @posts.count_by(it => it.writer_and_place, (thread_id, user.id, first)) > 0 { first += 1 }
  (count, first)
}

fn State.review(self, post_id: Str, is_author: Bool, is_flagger: Bool) -> Review {
  case = @cases.get(post_id) else return :unmarked
  if case.outcome is some(outcome) {
    verdict = outcome.verdict else return :unmarked
    return :settled(verdict, case.reason)
  }

  if is_author { return :accused(case.reason, case.waits_until) }
  if is_flagger { :with_jury } else { :unmarked }
}

// ## Quotes

const quoted_chars = 200

// A quoted post as one member may see it. It has no `words` if they're hidden or withdrawn from
// them.
pub data Quote {
  thread_id: Text,
  number: Int,
  author: Text,
  words: Text?,
  is_hidden: Bool,
  is_withdrawn: Bool,
}

pub fn State.quote_of(self, user: User, id: Str) -> Quote {
  claim if succeeds { @is_quote_of(result, id, @is_readable_by(user.id, id)) }

  post = @post(id)
  (is_hidden, is_withdrawn) = (@verdict_on(id) is some(:hide), @withdrawals.has(id))
  may_read = post.author_id == user.id or not (is_hidden or is_withdrawn)
  Quote {
    thread_id: post.thread_id,
    number: post.number,
    author: @name_of(post.author_id),
    words: if may_read { excerpt(post.body) } else { none },
    is_hidden,
    is_withdrawn,
  }
}

fn excerpt(body: Str) -> Text {
  start = body.first_chars(quoted_chars)
  if start.size < body.size { "{start}…" } else { start }
}

// The name, the place and any words all come from that one post.
spec fn State.is_quote_of(self, quote: Quote, id: Str, has_words: Bool) -> Bool {
  @posts.row(id) is some(saved)
    and quote.author == @name_of(saved.author_id)
    and quote.thread_id == saved.thread_id
    and quote.number == saved.number
    and if not has_words {
      quote.words is none
    } else if saved.body.char_count() <= 200 {
      quote.words == saved.body
    } else {
      quote.words == "{saved.body.first_chars(200)}…"
    }
}

spec fn State.is_readable_by(self, member_id: Str, id: Str) -> Bool {
  @posts.row(id)?.author_id == member_id
    or (@cases.row(id)?.outcome?.verdict is not some(:hide) and @withdrawals.row(id) is none)
}

// ## Jury duty

// A member's own part in a case. It says nothing of the other jurors.
pub data Summons {
  key post_id: Text,
  thread_id: Text,
  title: Text,
  reason: Reason,
  due_at: Moment,
  status: SeatStatus,
  needs_vote: Bool,
  voting_opens_at: Moment?,  // only while the jury waits, and this member's vote is needed
  ending: Ending?,
}

// Someone who wasn't called gets the same refusal whether or not the post has a case.
pub fn State.summons(self, user: User, post_id: Str) -> Summons {
  seat = @own_seat(user.id, post_id)
  case = @case(post_id)
  needs_vote = seat.status is :waiting and case.outcome is none
  Summons {
    post_id,
    thread_id: case.thread_id,
    title: @title_of(case.thread_id),
    reason: case.reason,
    due_at: seat.due_at,
    status: seat.status,
    needs_vote,
    voting_opens_at: if needs_vote { case.waits_until } else { none },
    ending: case.outcome?.ending(),
  }
}

// Every case that the user has been called to, in the order of their deadlines.
pub fn State.summonses(self, user: User) -> List<Summons> {
  keys = @seats.all_with_key(it => it.called, user.id).keys()
  keys.map(((post_id, _)) => @summons(user, post_id)).sorted_by(summons => summons.due_at)
}

pub fn State.own_case_in(self, user: User, thread_id: Str) -> Text? {
  @case_heard_by(user.id, thread_id)
}

// A flag, without its flagger.
pub data Complaint { reason: Reason, note: Text }

// Only those who hold a seat get any. They're in the order of their times, since the order of their
// keys would hint at who made them.
pub fn State.complaints(self, user: User, post_id: Str) -> List<Complaint> {
  if @holds_seat(user.id, post_id) { complaints_about(post_id, @flags) } else { [] }
}

fn complaints_about(
  post_id: Str,
  flags: store.Table<PostAndMember, Flag, store.InMemory, FlagIndexes>,
) -> List<Complaint> {
  oldest_first = flags.all().under(post_id).values().sorted_by(flag => flag.flagged_at)
  oldest_first.map(flag => Complaint { reason: flag.reason, note: flag.note })
}

pub fn State.answer_for_juror(self, user: User, post_id: Str) -> Answer? {
  spec is_juror = @seats.row((post_id, user.id)) is some(seat) and is_sitting(seat)
  claim if is_juror { result == @answers.row(post_id) } else { result is none }

  if @holds_seat(user.id, post_id) { @answers.get(post_id) } else { none }
}

// Gives a withdrawn post, and a quote of one, its words back, for the room of the case about
// `flagged_id`. Otherwise one could provoke someone, and then erase the evidence.
pub fn State.as_evidence(self, user: User, flagged_id: Str, shown: VisiblePost) -> VisiblePost {
  claim if succeeds and @posts.row(shown.id) is some(saved) {
    is_evidence =
      @withdrawals.row(shown.id) is not none and @sits_in(user.id, flagged_id, saved.thread_id)
    if is_evidence { result.body == saved.body } else { result.body == shown.body }
  }

  claim if succeeds and @posts.row(shown.id) is some(saved) {
    if result.body is not none and saved.quoted_id is some(quoted_id) {
      is_evidence = @withdrawals.row(quoted_id) is not none
        and @posts.row(quoted_id) is some(quoted)
        and @sits_in(user.id, flagged_id, quoted.thread_id)
      result.quote is some(quote)
        and @is_quote_of(quote, quoted_id, is_evidence or @is_readable_by(user.id, quoted_id))
    } else {
      result.quote is none
    }
  }

  body = @withdrawn_body(user, flagged_id, shown.id) else shown.body
  quoted_id = if body is none { none } else { @post(shown.id).quoted_id }
  VisiblePost { ..shown, body, quote: quoted_id.map(id => @quote_in_room(user, flagged_id, id)) }
}

fn State.quote_in_room(self, user: User, flagged_id: Str, id: Str) -> Quote {
  quote = @quote_of(user, id)
  body = @withdrawn_body(user, flagged_id, id) else return quote
  Quote { ..quote, words: excerpt(body) }
}

// Returns none unless the post is withdrawn, and is evidence in this juror's open case.
fn State.withdrawn_body(self, user: User, flagged_id: Str, id: Str) -> Body? {
  if not @withdrawals.has(id) { return none }
  post = @post(id)
  if @thread_heard_by(user.id, flagged_id) == post.thread_id { post.body } else { none }
}

// A title can provoke too, so it's evidence along with the first post.
pub fn State.withdrawn_title(self, user: User, flagged_id: Str) -> Title? {
  claim if succeeds and result is some(title) {
    @cases.row(flagged_id) is some(case)
      and @sits_in(user.id, flagged_id, case.thread_id)
      and @threads.row(case.thread_id) is some(saved)
      and @withdrawals.row(saved.first_post_id) is not none
      and title == saved.title
  }

  thread = @thread(try @thread_heard_by(user.id, flagged_id))
  if @withdrawals.has(thread.first_post_id) { thread.title } else { none }
}

// This doesn't say how the turns are spread, or a steward could find out a member's by giving them
// one more.
pub data Rotation { own_turns: Int, total_turns: Int, members: Int }

// Open cases are left out, or anyone who watched these figures could tell when a post is flagged.
pub fn State.rotation(self, user: User) -> Rotation {
  ended = @cases.all_by(it => it.settled).keys()
  Rotation {
    own_turns: ended.count(post_id => @holds_seat(user.id, post_id)),
    total_turns: ended.sum(post_id => @jurors_on(post_id)),
    members: @past_and_present().size,
  }
}

// ## The steward's desk

pub type Progress = waiting | late | voted

// A seat, without its juror or which way they voted.
pub data AnonymousSeat { key number: Int, due_at: Moment, progress: Progress }

fn anonymous_seat(seat: Seat, now: Moment) -> AnonymousSeat {
  progress: Progress = match seat.status {
    :voted(_) => :voted
    else => if now < seat.due_at { :waiting } else { :late }
  }

  AnonymousSeat { number: seat.number, due_at: seat.due_at, progress }
}

// `has_reserve` is whether there's sure to be someone else who could be called.
pub data OpenCase {
  key post_id: Text,
  thread_id: Text,
  title: Text,
  post_number: Int,
  reason: Reason,
  opened_at: Moment,
  seats: List<AnonymousSeat>,
  has_reserve: Bool,
}

// The oldest comes first. A steward who sat on a jury before their promotion doesn't get that case.
pub fn State.open_cases(self, steward: Staff, now: Moment) -> List<OpenCase> {
  survey = @survey()
  @cases.all_by(it => it.open_since).to_list().filter_map(((post_id, case)) => {
    if @holds_seat(steward.id, post_id) { return none }
    held = @seats.all_with_key(it => it.held_for, post_id).values()
    OpenCase {
      post_id,
      thread_id: case.thread_id,
      title: @title_of(case.thread_id),
      post_number: @post(post_id).number,
      reason: case.reason,
      opened_at: case.opened_at,
      seats: held.map(seat => anonymous_seat(seat, now)).sorted_by(seat => seat.number),
      has_reserve: @reserve(post_id, survey) is :spare,
    }
  })
}

// ## The log

pub data LogEntry {
  post_id: Text,
  thread_id: Text,
  title: Text,
  post_number: Int,
  reason: Reason,
  ending: Ending,
  votes_against: Int?,  // only if there's a verdict
  settled_at: Moment,
}

pub LogEntry is fields.Fields

// The cases that have ended, with the newest first.
pub fn State.log(self) -> List<LogEntry> {
  @cases.all_by(it => it.settled).reversed().to_list().filter_map(((post_id, case)) => {
    outcome = try case.outcome
    LogEntry {
      post_id,
      thread_id: case.thread_id,
      title: @title_of(case.thread_id),
      post_number: @post(post_id).number,
      reason: case.reason,
      ending: outcome.ending(),
      votes_against: if outcome.verdict is none { none } else { outcome.votes_against },
      settled_at: outcome.settled_at,
    }
  })
}

pub data OwnCase {
  key post_id: Text,
  thread_id: Text,
  title: Text,
  post_number: Int,
  is_my_post: Bool,
  ending: Ending?,
}

// The cases about posts that the user wrote or flagged, with the newest post first.
pub fn State.own_cases(self, user: User) -> List<OwnCase> {
  @cases.all().reversed().keys().filter_map(post_id => {
    post = @post(post_id)
    is_my_post = post.author_id == user.id
    if not is_my_post and not @flags.has((post_id, user.id)) { return none }
    OwnCase {
      post_id,
      thread_id: post.thread_id,
      title: @title_of(post.thread_id),
      post_number: post.number,
      is_my_post,
      ending: @ending_of(post_id),
    }
  })
}
