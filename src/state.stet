// What the server saves, and the rules that it follows. Rows are held in memory, and each change is
// synced to a log on disk before the reply is sent.
part access
part answering
part case_log
part counting
part desk
part drawing
part duty
part fairness
part flagging
part inviting
part lookups
part membership
part posting
part quoting
part reading
part record
part replacing
part reserve
part roster
part rules
part secrecy
part surveying
part telling
part voting
part withdrawing

import calls { Edit, Seen }
import error
import server/backend { Staff, User }
import server/members
import server/password_reset
import server/saved_state { Tx }
import server/store
import ../share/paging { lines_per_page, posts_per_page }
import ../share/terms { Ending, Reason, TimeToVote, Verdict, jury_size, votes_to_settle }
import ./names
import ./notices
import ./roles { Role }
import ./rows {
  Act, Admission, Answer, Body, Case, CaseIndexes, Flag, FlagIndexes, Named, Note, Outcome, Post,
  PostAndMember, PostIndexes, Profile, ProfileIndexes, RecordLine, Seat, SeatIndexes, SeatStatus,
  Thread, ThreadIndexes, Title, UserName,
}

// Only this module's parts can touch a table that isn't `pub`. That hides its keys and indexes as
// well as its rows, which matters because a seat's key says who the juror is. So a query can only
// learn what a `pub` method tells it.
pub type State {
  pub time_to_vote: TimeToVote = :two_days,  // for new cases
  // by account id
  profiles: store.Table<Text, Profile, store.InMemory, ProfileIndexes> = store.Table(),
  record: store.Table<Int, RecordLine> = store.Table(),  // numbered from 1
  threads: store.Table<Text, Thread, store.InMemory, ThreadIndexes> = store.Table(),
  posts: store.Table<Text, Post, store.InMemory, PostIndexes> = store.Table(),
  withdrawals: store.Table<Text, Moment> = store.Table(),  // by post id

  // The number of the last post that each member has read, by their id and the thread's.
  bookmarks: store.Table<(Text, Text), Int> = store.Table(),

  cases: store.Table<Text, Case, store.InMemory, CaseIndexes> = store.Table(),  // by post id
  flags: store.Table<PostAndMember, Flag, store.InMemory, FlagIndexes> = store.Table(),
  seats: store.Table<PostAndMember, Seat, store.InMemory, SeatIndexes> = store.Table(),
  answers: store.Table<Text, Answer> = store.Table(),  // by post id
}

pub State is store.Tables

pub const database = saved_state.Database<State>.new()

// Users sign in with an email address that they've shown is theirs. Their session is in a cookie.
pub const store_options: saved_state.Options = saved_state.Options {
  members: members.Options {
    token_transport: :cookie,
    names: :confirmed_emails,
    // So that an admin who leaves can be removed by another.
    top_role: Role.admin.rank(),
  },
}

pub State is saved_state.Stored {
  keeps_members = true
  keeps_jobs = true
  staff_role = Role.steward.rank()  // The lowest rank for an export that takes `Staff`.

  // This runs after every change, whichever mutation, job or sign-up made it. If a rule is broken,
  // nothing is saved.
  fn rules(before: State, after: State, edit tx: Tx) {
    // A new table won't compile until it's listed here, as a reminder to give it rules.
    State {
      time_to_vote: _,
      profiles: _,
      record: _,
      threads: _,
      posts: _,
      withdrawals: _,
      bookmarks: _,
      cases: _,
      flags: _,
      seats: _,
      answers: _,
    } = after

    kept_settings = tx.keeps_rule(
      "only a steward manages people and settings",
      only_stewards_manage(before, after, tx),
    )
    proved require kept_settings

    kept_names =
      tx.keeps_rule("nobody writes or flags in another's name", is_in_own_name(before, after, tx))
    proved require kept_names

    kept_names_apart = tx.keeps_rule(
      "nobody takes a name that reads as another's",
      new_names_are_unique(before, after),
    )
    proved require kept_names_apart

    kept_posts = tx.keeps_rule(
      "only its author edits a post, and never once it's flagged",
      only_unflagged_posts_change(before, after, tx),
    )
    proved require kept_posts

    kept_quotes = tx.keeps_rule(
      "a reply quotes an earlier post of its thread, and never changes which",
      quotes_are_earlier_and_fixed(before, after),
    )
    proved require kept_quotes

    kept_pace = tx.keeps_rule(
      "nobody writes more than 200 posts in 24 hours",
      nobody_floods(before, after, tx),
    )
    proved require kept_pace

    // This one is only guarded, since a proof doesn't know that an invitee has yet to write.
    tx.guard_rule("a name that's on a post never changes", authors_keep_their_names(before, after))

    kept_openings = tx.keeps_rule(
      "a thread keeps its title and its first post",
      threads_keep_their_openings(before, after),
    )
    proved require kept_openings

    kept_flags = tx.keeps_rule(
      "a flag opens a case, and nothing else does",
      flags_and_cases_go_together(before, after, tx),
    )
    proved require kept_flags

    kept_answers = tx.keeps_rule(
      "only its author answers for a post, once, while its case is open",
      only_authors_answer(before, after, tx),
    )
    proved require kept_answers

    kept_wait = tx.keeps_rule(
      "a case waits until its author has answered, or their time has run out",
      authors_get_their_time(before, after, tx),
    )
    proved require kept_wait

    kept_order =
      tx.keeps_rule("no vote is taken during the wait", no_early_votes(before, after, tx))
    proved require kept_order

    kept_withdrawals = tx.keeps_rule(
      "only its author withdraws a post, for good, and never a hidden one",
      only_authors_withdraw(before, after, tx),
    )
    proved require kept_withdrawals

    kept_withdrawn = tx.keeps_rule(
      "a withdrawn post has no open case, and isn't edited or flagged",
      withdrawn_posts_are_closed(before, after),
    )
    proved require kept_withdrawn

    kept_draw =
      tx.keeps_rule("nobody who is involved is called", only_uninvolved_are_called(before, after))
    proved require kept_draw

    kept_door = tx.keeps_rule(
      "nobody is called before they've been admitted",
      only_admitted_are_called(before, after),
    )
    proved require kept_door

    kept_admissions = tx.keeps_rule(
      "only a steward admits someone, in person or by an invitation",
      only_stewards_admit(before, after, tx),
    )
    proved require kept_admissions

    // This one is only guarded, since a proof doesn't know who has yet to accept an invitation.
    tx.guard_rule("an admission isn't undone", admissions_are_final(before, after, tx))

    kept_record = tx.keeps_rule(
      "the record only gains lines, which say who acted and when",
      record_only_grows(before, after, tx),
    )
    proved require kept_record

    kept_in_view = tx.keeps_rule(
      "nobody is admitted, or moved on or off the roster, unseen",
      membership_changes_are_recorded(before, after, tx),
    )
    proved require kept_in_view

    kept_desk = tx.keeps_rule(
      "nobody is called to a case that was on their desk",
      former_stewards_are_not_called(before, after, tx),
    )
    proved require kept_desk

    kept_silence =
      tx.keeps_rule("a juror stays out of the thread", jurors_keep_out_of_thread(before, after))
    proved require kept_silence

    kept_flaggers = tx.keeps_rule("a flagger leaves the jury", flaggers_leave_jury(before, after))
    proved require kept_flaggers

    kept_threads =
      tx.keeps_rule("a case stays with its post's thread", cases_stay_in_thread(before, after))
    proved require kept_threads

    kept_size =
      tx.keeps_rule("a jury has at most three members", juries_have_at_most_three(before, after))
    proved require kept_size

    kept_full = tx.keeps_rule(
      "no seat is left empty while someone could take it",
      empty_seats_are_filled(before, after),
    )
    proved require kept_full

    kept_turns = tx.keeps_rule(
      "those who have served least are called first",
      least_served_are_called(before, after),
    )
    proved require kept_turns

    kept_seats =
      tx.keeps_rule("only a waiting seat changes", only_waiting_seats_change(before, after))
    proved require kept_seats

    kept_roles = tx.keeps_rule(
      "jurors cast their own votes, and stewards replace late ones",
      right_person_changes_seat(before, after, tx),
    )
    proved require kept_roles

    kept_time = tx.keeps_rule(
      "each juror gets all of the time to vote",
      jurors_get_their_time(before, after, tx),
    )
    proved require kept_time

    kept_majority = tx.keeps_rule(
      "a case ends only by two matching votes, or by withdrawal",
      endings_have_a_cause(before, after),
    )
    proved require kept_majority

    kept_settling =
      tx.keeps_rule("two matching votes settle the case", two_votes_settle(before, after))
    proved require kept_settling

    kept_outcomes = tx.keeps_rule(
      "once a case has ended, it and its jury never change",
      endings_are_final(before, after),
    )
    proved require kept_outcomes
  }
}
