// The rows that the server saves. A form shows the message that follows each `where`.
import server/store
import ../share/terms { Ending, Reason, TimeToVote, Verdict }
import ./names
import ./roles { Role }

// ## People

pub type UserName = Text
  where not it.is_blank() and it.char_count() <= 100, "Enter a name of up to 100 characters."

// Someone who is `invited` is admitted when they accept, in the name of whoever invited them last.
pub type Admission = awaited | invited(inviter_id: Text) | granted

// Someone who has been admitted is on the roster, unless they're a steward or disabled. While
// they're away, they stay on it but aren't called.
pub data Profile {
  name: UserName,
  is_on_roster: Bool,
  is_away: Bool = false,
  last_left_roster_at: Moment? = none,
  last_steward_at: Moment? = none,  // This is set when a steward's role changes.
  may_share_name: Bool = true,      // Only those who joined before names had to differ may.
  admission: Admission = :granted,  // Those who were here before admissions count as admitted.
  invited_as: Role? = none,         // This is set when an admin changes an invitee's role.
} where admission is :granted or not is_on_roster

pub fn Profile.is_available(self) -> Bool { @is_on_roster and not @is_away }

pub fn Profile.was_steward_of(self, case: Case) -> Bool {
  @last_steward_at is some(last) and last >= case.opened_at
}

// This stays true of someone who is away, disabled or promoted.
pub fn Profile.has_been_on_roster(self) -> Bool {
  @is_on_roster or @last_left_roster_at is not none
}

pub data ProfileIndexes { name: store.Index<Text>, inviter: store.Index<Text> }

pub ProfileIndexes is store.Indexes<Text, Profile> {
  fn add_keys(edit self, _id: Text, profile: Profile) {
    // This isn't `add_unique`, or a server that already has two members of one name wouldn't start.
    @name.add(names.key(profile.name))
    if profile.admission is :invited(inviter_id) { @inviter.add(inviter_id) }
  }
}

pub type Act = admitted | disabled | enabled | given_role(Role)

// The name is saved too, since an invitee's can change, or go with their invitation.
pub data Named { id: Text, name: Text }

// A line of the membership record. Every member can read these.
pub data RecordLine { at: Moment, actor: Named, act: Act, member: Named }

// ## The forum

pub type Title = Text
  where not it.is_blank() and it.char_count() <= 120, "Enter a title of up to 120 characters."

pub type Body = Text
  where not it.is_blank() and it.char_count() <= 5_000,
    "Write something, in up to 5,000 characters."

pub data Thread { title: Title, first_post_id: Text, last_post_at: Moment }

pub data ThreadIndexes { activity: store.Index<Moment> }

pub ThreadIndexes is store.Indexes<Text, Thread> {
  fn add_keys(edit self, _id: Text, thread: Thread) { @activity.add(thread.last_post_at) }
}

// `number` is the post's place in its thread, counting from 1. A quote is saved as an id, and not
// as a copy of the words, so that those go from it if they're hidden or withdrawn.
pub data Post {
  thread_id: Text,
  number: Int,
  author_id: Text,
  body: Body,
  written_at: Moment,
  is_edited: Bool = false,
  quoted_id: Text? = none,
}

pub data PostIndexes {
  thread: store.Index<Text>,
  author: store.Index<Text>,
  author_and_time: store.Index<(Text, Int)>,  // in microseconds, which a proof can follow
  writer: store.Index<(Text, Text)>,
  place: store.Index<(Text, Int)>,
  writer_and_place: store.Index<(Text, Text, Int)>,
}

pub PostIndexes is store.Indexes<Text, Post> {
  fn add_keys(edit self, _id: Text, post: Post) {
    @thread.add(post.thread_id)
    @author.add(post.author_id)
    @author_and_time.add((post.author_id, post.written_at.micros()))
    @writer.add((post.thread_id, post.author_id))
    @place.add((post.thread_id, post.number))
    @writer_and_place.add((post.thread_id, post.author_id, post.number))
  }
}

// ## Cases

// A post has at most one case, which is open until it has an outcome. The log is made from these
// rows, so they name nobody. `reason` is the first flag's.
pub data Case {
  thread_id: Text,
  reason: Reason,
  opened_at: Moment,
  time_to_vote: TimeToVote,
  outcome: Outcome? = none,
  waits_until: Moment? = none,  // This is cleared when the wait for the author's answer ends.
}

pub fn Case.is_waiting(self, now: Moment) -> Bool { @waits_until is some(end) and now < end }

// A case that ended because its post was withdrawn has no verdict, and no votes against one.
// `settled_at` is when it ended either way, and keeps that name because it's saved.
pub data Outcome { verdict: Verdict?, votes_against: Int, settled_at: Moment }

pub fn Outcome.ending(self) -> Ending {
  match @verdict {
    some(:keep) => :kept
    some(:hide) => :hidden
    none => :withdrawn
  }
}

pub data CaseIndexes {
  open_since: store.Index<Moment>,
  open_in_thread: store.Index<Text>,
  ended: store.Index<Moment>,
  wait_ends: store.Due,
}

pub CaseIndexes is store.Indexes<Text, Case> {
  fn add_keys(edit self, _post_id: Text, case: Case) {
    if case.outcome is some(outcome) {
      @ended.add(outcome.settled_at)
    } else {
      @open_since.add(case.opened_at)
      @open_in_thread.add(case.thread_id)
      @wait_ends.add(case.waits_until)
    }
  }
}

// Flags and seats are saved under a post's id and a member's, so nobody has two in one case.
pub type PostAndMember = (Text, Text)

pub type Note = Text where it.char_count() <= 500, "Keep the note to 500 characters."

pub data Flag { reason: Reason, note: Note, flagged_at: Moment }

pub data FlagIndexes { flagger: store.Index<Text> }

pub FlagIndexes is store.Indexes<PostAndMember, Flag> {
  fn add_keys(edit self, key: PostAndMember, _flag: Flag) { @flagger.add(key.1) }
}

// What a flagged post's author tells its jury.
pub type Answer = Text
  where not it.is_blank() and it.char_count() <= 1_000,
    "Write your answer, in up to 1,000 characters."

// A vote is a status, so a seat that was given up can't have one.
pub type SeatStatus = waiting | voted(Verdict) | replaced | stepped_aside

// `number` counts the jurors who have been called to the case. It lets a steward point to a seat
// without knowing whose it is.
pub data Seat { number: Int, due_at: Moment, status: SeatStatus = :waiting }

pub fn Seat.is_held(self) -> Bool { @status is :waiting | :voted(_) }

pub data SeatIndexes {
  called: store.Index<Text>,    // by member
  held_by: store.Index<Text>,   // by member
  held_for: store.Index<Text>,  // by post
  to_keep: store.Index<Text>,   // by post
  to_hide: store.Index<Text>,   // by post
}

pub SeatIndexes is store.Indexes<PostAndMember, Seat> {
  fn add_keys(edit self, key: PostAndMember, seat: Seat) {
    (post_id, juror_id) = key
    @called.add(juror_id)
    if seat.is_held() {
      @held_by.add(juror_id)
      @held_for.add(post_id)
    }

    if seat.status is :voted(:keep) { @to_keep.add(post_id) }
    if seat.status is :voted(:hide) { @to_hide.add(post_id) }
  }
}
