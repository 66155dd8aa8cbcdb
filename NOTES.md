# Notes

## Open questions
- **Should a steward's invitation end if an admin makes the invitee a steward or an admin?** The
  steward couldn't send that one, but it's the admin who gave the role, in the record. For now the
  link still works, until the steward is disabled or demoted.
- **Should invitations from before admissions be withdrawn?** They don't say who sent them, so rule 25
  can't reach them. For now they work until they expire, a week after they were sent.

## Rules that always hold

### Who may see and do what
- A **visitor** can join, sign in or reset a password, and sees nothing else.
- A **member** reads the threads, the log and the membership record, writes in their own name, and
  flags others' posts. They answer for their own posts, and withdraw them. They can do all of that
  before they've been admitted.
- A **juror** is a member who was called to a case. They read the post in its thread, with the
  flags' reasons and notes and the author's answer, and then vote or step aside.
- A **steward** also sees which seats are waiting, replaces jurors who are late, sets the time to
  vote, and invites, admits or disables members. A steward can't vote or hide a post, and has no say
  in a draw except through who is on the roster.
- An **admin** is a steward who also gives out roles.

### Juries
1. The author, anyone who flagged the post and anyone who has written in the thread never sit on its
   jury. So a juror can't write in that thread while their case is open.
2. A jury never has more than three members, and nobody is called to the same case twice. While its
   case is open, it has fewer only if nobody else can be called.
3. Each seat goes to someone who has served least, among those who could take it.
4. Only a juror can cast their vote, and it can't be changed or taken away.
5. Only a steward replaces a juror, and only one whose time has run out with no vote.
6. A juror who was replaced, or who stepped aside, has no vote, even from a screen left open.
7. Two matching votes settle a case. The only other way for it to end is that its author withdraws
   the post, which leaves no verdict.
8. A case ends only once. Its outcome and its jury never change, and the post gets no new case.

### Posts
9. Nobody writes or flags in someone else's name, or takes a name that reads the same as another's.
10. A post is never deleted, and its words never change once it's been flagged or withdrawn. Its
    author's name and its thread's title never change.

### Secrets
11. Nobody is told who else is on a jury, how another juror voted, or who flagged a post. That goes
    for stewards and admins too. Apart from the reader's own turns, the figures on jury duty are the
    same whichever members served them. The owner accepts two limits:
    - People can flag while they await admission, so if admitting one fills no empty seat and finds
      no spare, a steward can infer that they flagged the post, or are away.
    - A steward who shrinks the roster, or admits someone to an empty seat, acts in plain view. The
      seats that then fill can show who is away or was replaced, whom the draw favors, and how a
      newcomer voted.
12. A juror can't tell whether the others have voted until the case is settled. So nobody is called
    to a case that was open while they were a steward.
13. Only its author can read a hidden post.

### Membership
14. Nobody is called to a jury before they've been admitted. A seat stays empty instead.
15. Only a steward admits someone, on the People screen or by an invitation that's accepted. It can't
    be undone.
16. Every admission, disabling, enabling and change of role is in the membership record, under the
    name of whoever did it. No line is ever changed or removed.
17. The record reads the same whoever the jurors and flaggers are, and however they voted. It gives
    no addresses, and nothing about cases, replacements or who is away.
18. Nobody, even a steward, writes more than 200 posts in any 24 hours.

### Answers and withdrawals
19. In a case that waits, no vote is taken until the author has answered or their time has run out.
20. Apart from its author, only that case's jurors read an answer.
21. Apart from its author, only jurors on an open case in its thread read a withdrawn post, and only
    in that case's room.
22. Only its author answers for a post or withdraws it, and neither is ever undone.

### Quotes
23. Nobody is misquoted. Any words quoted were written by the member who is named, in an earlier post
    of that thread. A quote shows its author's name as their post does.
24. Once a reply is posted, which post it quotes never changes.

### Invitations
25. An invitation never outlasts its sender's right to send it.

## Other rules
- The log is for members, and not for visitors, since it names threads.
- If fewer than three can serve, they take their seats, and the rest wait until someone becomes
  free. Two matching votes still settle the case, and the post stays up meanwhile.
- The time to vote is two days, until a steward chooses another.
- Stewards and admins aren't called, since they can see how many jurors have voted.
- An admission fills empty seats at once. Someone who waits for one is told so on their jury duty
  screen, and isn't among the members counted there. Disabling them never holds up a replacement.
- With 800 accounts and 4,000 open cases, an admission, an accepted invitation, an enabling, saying
  "I'm available" and opening the desk each take under two seconds.
- An accepted invitation is an admission by whoever sent it last. An invitee can't be admitted sooner.
- Disabling someone, or giving them a lower role, withdraws for good each unaccepted invitation that
  they were the last to send. That adds no line to the record.
- An older invitation is refused if its sender is disabled, or lacks the role to send it. It stays on
  People until it's withdrawn or sent again, or its sender's account is changed, which withdraws it.
- If an admin changes an invitee's role, the invitation is still its sender's, who needs only the right
  to the role that they sent. For an older invitation, that's taken to be the invitee's role at the
  upgrade.
- The desk counts those who await admission, leaving out stewards, the disabled and invitees.
- Nobody admits themselves, or someone whose account they couldn't disable.
- A role admits nobody, so an admin from ADMIN_EMAIL who is made a member has to be admitted.
- Accounts from before admissions count as admitted. That includes invitations, whose senders
  weren't saved, so accepting one adds no line unless it has been sent again.
- The record has 50 lines to a page, newest first, with each name as it was at the time. An act
  that's refused, or changes nothing, adds no line.
- The role that an account starts with, by invitation or from ADMIN_EMAIL, isn't a change of role.
  Inviting someone again with another role is.
- Ties between members who have served equally are broken by lot.
- A turn counts from the moment that someone is called, even if the case ends without their vote.
  It stops counting if they step aside or are replaced.
- The jury duty screen gives the reader's own turns, the total of everyone's, and the number of
  members. It counts only cases that have ended, and goes on counting a member who is away, disabled
  or promoted. Nobody sees how the turns are spread.
- A juror who is late can still vote until a steward replaces them.
- A juror isn't replaced while there's nobody to take the seat. One spare member is usually enough.
- It can take more while someone outside the thread, who was disabled or promoted off the roster
  during the case, is still out of its draw. There then has to be a spare whoever the flaggers, the
  jurors and the absentees are. That takes one more spare for each flagger, juror (past or present)
  or absent member who is also ruled out in plain view, as by having written in the thread or being
  off the roster. So with five flaggers in the thread, disabling one admitted outsider raises it to
  six.
- A replaced juror isn't called again until they say that they're back. Otherwise people who have
  drifted away would always be first in line. Anyone can take such a break, and keeps their seats.
- A juror who is disabled keeps their seat until they're late, and is then replaced as usual. One who
  is made a steward can still vote, and another steward looks after that case.
- A steward may replace a late juror in a case about their own post or flag.
- A case keeps the time to vote that applied when it opened. Each new juror gets all of that time.
- A flagged post stays up, unmarked. Only its author, its flaggers, its jurors and the stewards are
  told of an open case. Only jurors read a flag's note.
- When a case opens, its author is mailed a link to the post. It shows them the first flag's reason,
  and how long the jury will wait. Further flags tell them nothing.
- While the case is open, even after votes, the author may send one answer of up to 1,000 characters
  that isn't blank. It isn't a post, and isn't searched. The author and whoever holds a seat can
  still read it once the case has ended, as those jurors can the flags.
- Voting opens when the author answers, or a quarter of the case's time to vote after it opened.
  Until then a juror can read or step aside, and their deadline runs as usual.
- A case doesn't wait if its first flag is "Spam" or "Private details", or if it opened before there
  were answers. It does wait for an author who is disabled, though they get no mail.
- An author can withdraw any post of theirs that a jury hasn't hidden, after confirming. It keeps its
  place, name and time. Its words, and a first post's title, go from wherever a hidden post's would.
- A juror who reads a withdrawn first post in their room reads its title there too.
- A withdrawn post can't be edited or flagged. It still counts toward the 200 posts, and as having
  written in the thread. If a jury had kept it, that outcome stays.
- The log gives a case that ended by withdrawal its reason and "Withdrawn", and nothing about votes.
  It counts among the cases that have ended, and as neither kept nor hidden.
- Further flags on a post join its case, and the log gives the first one's reason. A juror who flags
  the post gives up their seat, and one who has voted can't flag it.
- New threads and replies count together toward the 200 posts. Edits and refused posts don't. The
  refusal gives the limit, and leaves what was typed.
- A member can flag five posts in any 24 hours, since each flag calls on three people.
- Hiding a thread's first post hides its title too. The replies stay.
- The log shows whether a vote was 2–0 or 2–1. It leaves out the author's name as well.
- An author can edit a post until it's flagged or withdrawn, or another post follows it.
- A reply can quote one post from its own thread, even its author's. The choice can be replaced or
  removed until it's posted, and what was typed stays. Quoting mails nobody.
- A quote has its author's name, the post's number and a link to it, and the first 200 characters of
  that post's own words, with "…" if there are more. They're counted as the 5,000 are, and don't count
  toward those.
- A quote of a hidden or withdrawn post says so. It keeps the name, the number and the link, and only
  has words for those who could read the post there. Such a post has no Quote button, but a reply that
  chose it earlier is still taken.
- If the chosen post is edited before the reply is posted, the form shows the new words, and those
  are quoted. They can't change after that, since the reply has followed them.
- Reloading or leaving the thread drops the choice. Words that were typed with it then come back in a
  notice and not in the form, so they aren't posted without their quote by mistake.
- A hidden or withdrawn reply's quote is shown only where its own words are.
- Jurors are mailed when they're called or replaced, and the author and flaggers when a case is
  settled. Those who hold a seat are mailed when a wait ends, and they and the flaggers when a
  withdrawal ends the case. No mail quotes a post, a title or an answer.
- Names read the same if they differ only in case, accents, spacing, hidden characters, an l for an
  i, or the usual Greek and Cyrillic twins of Latin letters. An invitation holds its name until it's
  withdrawn.
- A new name, on joining or in an invitation, needs a visible character, and can't have a direction
  mark. No word in it may mix two alphabets, though Chinese, Japanese and Korean may go with any.
  Saved names still work.
- A name is drawn everywhere as it is above its owner's posts, in a line that runs left to right.
- "B0" is allowed beside "Bo", and the all-Greek "Ενα" beside "Eva", but not "Lan" beside "Ian".
- If members already shared a name, the later ones are shown as "Ann #2" and so on. An admin who is
  added by a new ADMIN_EMAIL is called "Admin 2" if "Admin" is taken.
- A thread has 50 posts to a page. A juror's room has the first post and 50 around the flagged one,
  and links to the rest. For a juror, a withdrawn post in the thread links back to the room, which
  then shows that one too.
- Opening a page marks its unread posts as read, and all earlier ones. A page with nothing unread
  marks nothing. Nobody else can see what a member has read.
- A search has at most 100 words.
