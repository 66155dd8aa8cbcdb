# Notes

## Rules that always hold

### Who may see and do what
- A **visitor** can join, sign in or reset a password, and sees nothing else.
- A **member** reads the threads, the log and the membership record, writes in their own name, flags
  others' posts, and answers for or withdraws their own. None of that waits for their admission.
- A **juror** is a member who was called to a case. They read the post in its thread, with the
  flags' reasons and notes and the author's answer, and then vote or step aside.
- A **steward** also sees which seats are waiting, replaces jurors who are late, sets the time to
  vote, and invites, admits or disables members. A steward isn't called, can't hide a post, and has
  no say in a draw except through who is on the roster.
- An **admin** is a steward who also gives out roles.

### Juries
1. The author, anyone who flagged the post and anyone who has written in the thread never sit on its
   jury. So a juror can't write in that thread while their case is open.
2. A jury never has more than three members, and nobody is called to the same case twice. While its
   case is open, it has fewer only if nobody else can be called.
3. Each seat goes to someone who has served least, among those who could take it.
4. Only a juror can cast their vote, and it can't be changed or taken away. A juror who was
   replaced, or who stepped aside, has no vote, even from a screen left open.
5. Only a steward replaces a juror, and only one whose time has run out with no vote.
6. In a case that waits, no vote is taken until the author has answered or their time has run out.
7. Two matching votes settle a case. The only other way for it to end is that its author withdraws
   the post, which leaves no verdict.
8. A case ends only once. Its outcome and its jury never change, and the post gets no new case.

### Posts
9. Nobody writes or flags in someone else's name, or takes a name that reads the same as another's.
10. A post is never deleted, and its words never change once it's been flagged or withdrawn. Its
    author's name, its thread's title and which post it quotes never change.
11. Only its author answers for a post or withdraws it, and neither is ever undone.
12. Nobody is misquoted. Any words quoted were written by the member who is named, in an earlier post
    of that thread. A name is drawn in a quote, and everywhere else, as it is above its owner's posts.
13. Nobody, even a steward, writes more than 200 posts in any 24 hours.

### Secrets
14. Nobody is told who else is on a jury, how another juror voted, or who flagged a post. That goes
    for stewards and admins too. Apart from the reader's own turns, the figures on jury duty are the
    same whichever members served them. README.md has the limits that the owner accepts.
15. A juror can't tell whether the others have voted until the case is settled. So nobody is called
    to a case that was open while they were a steward.
16. Only its author reads a hidden or withdrawn post, in a quote or anywhere else, and nobody reads
    the title of a thread that it starts. The one exception is that jurors on an open case in its
    thread read a withdrawn post, and its title, in that case's room.
17. Apart from its author, only that case's jurors read an answer.

### Membership
18. Nobody is called to a jury before they've been admitted. A seat stays empty instead.
19. Only a steward admits someone, on the People screen or by an invitation that's accepted. It can't
    be undone.
20. An invitation never outlasts its sender's right to send it. Disabling someone, or giving them a
    lower role, withdraws for good each unaccepted invitation that they were the last to send.
21. Every admission, disabling, enabling and change of role is in the membership record, under the
    name of whoever did it. No line is ever changed or removed.
22. The record reads the same whoever the jurors and flaggers are, and however they voted. It gives
    no addresses, and nothing about cases, replacements or who is away.

## Other rules

### Names
- Names read the same if they differ only in case, accents, spacing, hidden characters, or the usual
  Greek and Cyrillic twins of Latin letters. The all-Greek "Ενα" is allowed beside "Eva".
- A new name, on joining or in an invitation, needs a visible character, and can't have a direction
  mark. No word in it may mix two alphabets, though Chinese, Japanese and Korean may go with any.
- A name is drawn in a line that runs left to right.
- If members already shared a name, the later ones are shown as "Ann #2" and so on. An admin who is
  added by a new ADMIN_EMAIL is called "Admin 2" if "Admin" is taken.

### Admissions, invitations and the record
- Nobody admits themselves, an invitee, or someone whose account they couldn't disable. A role admits
  nobody, so an admin from ADMIN_EMAIL who is made a member has to be admitted.
- Someone who awaits admission is told so on their jury duty screen. The desk counts those who do,
  leaving out stewards, the disabled and invitees.
- An invitation holds its name until it's withdrawn. It belongs to whoever sent it last, and accepting
  it is an admission by them. They need only the right to the role that they sent, so the link still
  works if an admin gives the invitee another.
- An invitation that an earlier release left is refused if its sender is disabled, or lacks the right
  to the role that the invitee had at the upgrade. It stays on People until it's withdrawn or sent
  again, or its sender's account is changed, which withdraws it.
- Accounts and invitations from before admissions count as admitted, so accepting such an invitation
  adds no line to the record unless it has been sent again.
- The record has 50 lines to a page, newest first, with each name as it was at the time. An act
  that's refused adds no line, and nor does withdrawing an invitation, or the role that an account
  starts with. Inviting someone again with another role does.

### Writing and reading
- An author can edit a post until it's flagged or withdrawn, or another post follows it. Saving it
  with no change doesn't mark it as edited.
- New threads and replies count together toward the 200 posts, even once they're withdrawn. Edits and
  refused posts don't. The refusal gives the limit, and leaves what was typed.
- A withdrawal has to be confirmed. The post keeps its place, name and time, and counts as having
  written in the thread.
- A thread has 50 posts to a page. A juror's room has the first post and 50 around the flagged one,
  and links to the rest. For a juror, a withdrawn post in the thread links back to the room, which
  then shows that one too.
- Opening a page marks its unread posts as read, and all earlier ones. A page with nothing unread
  marks nothing. Nobody else can see what a member has read.
- A search has at most 100 words.

### Quotes
- A reply can quote one post, even its author's own. The choice can be replaced or removed until it's
  posted, and what was typed stays.
- Reloading or leaving the thread drops the choice. Words that were typed with it then come back in a
  notice and not in the form, so they aren't posted without their quote by mistake.
- A quote links to its post, and has only that post's own words. Its 200 characters are counted as a
  post's 5,000 are, and don't count toward those.
- A quote of a hidden or withdrawn post says so, and keeps the name, the number and the link. Such a
  post has no Quote button, but a reply that chose it earlier is still taken.

### Flags and answers
- A member can flag five posts in any 24 hours, since each flag calls on three people.
- A flagged post stays up, unmarked. Only its author, its flaggers, its jurors and the stewards are
  told of an open case. Only jurors read a flag's note.
- The author is shown the first flag's reason, and how long the jury will wait. Further flags join
  the case, and tell the author nothing. The jurors read them all, oldest first.
- A juror who flags the post gives up their seat, and one who has voted can't flag it.
- An answer has up to 1,000 characters, isn't blank, and is taken even after votes. It isn't a post,
  and isn't searched. The author and whoever holds a seat can still read it once the case has ended,
  as those jurors can the flags.
- While a jury waits for the answer, a juror can read or step aside, and their time to vote runs. A
  case that opened before there were answers doesn't wait.

### Serving on a jury
- Ties between members who have served equally are broken by lot.
- A turn counts from the moment that someone is called, even if the case ends without their vote.
  It stops counting if they step aside or are replaced.
- The jury duty screen gives the reader's own turns, the total of everyone's, and the number of
  members. It counts only cases that have ended. It goes on counting a member who is away, disabled
  or promoted, and leaves out anyone who awaits admission.
- The time to vote is two days, until a steward chooses another. A case keeps the time that applied
  when it opened, and each new juror gets all of it.
- Two matching votes settle a case even while its third seat is empty.
- A juror who is disabled keeps their seat until they're late and are replaced. One who is made a
  steward can still vote, and another steward looks after that case.

### Replacing a juror
- A juror who is late can still vote until a steward replaces them. A steward may do that even in a
  case about their own post or flag.
- A juror isn't replaced while there's nobody to take the seat. One spare member is usually enough.
- It can take more while someone outside the thread, who was disabled or promoted off the roster
  during the case, is still out of its draw. There then has to be a spare whoever the flaggers, the
  jurors and the absentees are. That takes one more spare for each flagger, juror (past or present)
  or absent member who is also ruled out in plain view, as by having written in the thread or being
  off the roster. So with five flaggers in the thread, disabling one admitted outsider raises it to
  six. Disabling someone who was never admitted raises nothing.
- A replaced juror isn't called again until they say that they're back. Otherwise people who have
  drifted away would always be first in line. Anyone can take such a break, and keeps their seats.

### The log, mail and speed
- The log gives the first flag's reason, and whether a vote was 2–0 or 2–1. It leaves out the author's
  name, as well as the jurors'.
- A case that ended by withdrawal is logged as "Withdrawn", with nothing about votes, and counts as
  neither kept nor hidden. Withdrawing a post that a jury has kept leaves that outcome in the log.
- The author is mailed a link to the post when its case opens, and jurors when they're called or
  replaced. Those who hold a seat are mailed when a wait ends, and they and the flaggers when a
  withdrawal ends the case. The author and the flaggers are mailed when it's settled. Someone who is
  disabled gets none of these, and no mail quotes a post, a title or an answer.
- With 800 accounts and 4,000 open cases, an admission, an accepted invitation, an enabling, saying
  "I'm available" and opening the desk each take under two seconds.
