# Reviews

## 2027-01-08, at 897e6de

I read the server and the page, and tried the built server by its calls, in Chromium and in a scene.
There are two bugs, both about names.

### Bugs
1. **A quote can name a member who never wrote its words.**
   - *Input:* Fay is a member. A stranger joins with the name `\u200Fy\u200Fa\u200FF`, which is "yaF"
     with an invisible right-to-left mark before each letter. They post "I took the money." as #5,
     and later quote it in a reply, "Thief!". They don't have to be admitted. Pasting such a name
     into the form to join works too.
   - *Right answer:* the name is refused, or the quote shows it as the post does. Rule 23 says that
     nobody is misquoted, and NOTES.md says that a name can't override the direction of its text.
   - *What it did:* both posts are headed "yaF", but Chromium draws the quote as **"Fay · #5"** above
     "I took the money.", in the thread and in the jury room. With the reply at #56, the room doesn't
     show #5, so a juror sees only the false name. The calls and the page's text have the letters
     in their saved order, so it takes a picture to see this.
2. **A name made wholly of look-alike letters passes for a member's.**
   - *Input:* Cy, Fay and Ann are members. Strangers join as "Ϲу" (U+03F9 U+0443) and "Ϝау" (U+03DC
     U+0430 U+0443), which are Greek and Cyrillic, and as "аոո" (U+0430 U+0578 U+0578) and "ꓮꓠꓠ"
     (U+A4EE U+A4E0 U+A4E0), which use Armenian and Lisu. Each writes a post.
   - *Right answer:* they're refused, as "Ϲy" with a Latin y is. By rule 9, nobody takes a name that
     reads the same as another's. NOTES.md promises that for the usual Greek and Cyrillic twins, so
     the owner may choose to allow the last two.
   - *What it did:* all four joined, and their posts are headed "Cy", "Fay", "ann" and "ANN", with at
     most a slight change of font. The false Cy's avatar has the real one's letter and color.

### For the owner to decide
I saw each of these. The rules allow them, but they could hurt someone.
- **An admin who is removed can come back by an invitation.** Lu, an admin, invites her own second
  address as an admin, and is then disabled or demoted. The link still works. The new account
  disabled the admin who had disabled her. People lists the invitation meanwhile, but the record
  only says that Lu admitted someone, after her removal, and never that they're an admin. Should
  someone's invitations end with their powers, and should the record give a first role?
- **An admission can show a steward how someone voted.** With one seat empty, the steward admits Una,
  sees seat 3 fill, and then sees it vote. The log says "Hidden, 2–0", so she voted to hide.
  README.md mentions the seat, but rule 11 accepts only the limit about flaggers.
- **An author can put private details beyond any jury's reach.** After one vote to hide "Bo lives at
  number 12.", Ann withdraws it. It can't be flagged again, and the next jury in that thread reads
  it, though their case is about another post.
- **A reply can be posted under words that its writer never chose.** Bo chooses Ann's "Racks by the
  library?" and types "I agree." Ann edits it to "Fay is a thief." The form's preview changes with no
  warning, and Bo's reply agrees with that. A flag would be refused after such an edit. Should a
  reply be?
- **The first flagger decides whether the author is heard.** Any post that's flagged as "Spam" can be
  hidden for good before its author answers. The other way round, a "Private details" flag that
  follows a "Personal attack" one doesn't end the wait, so the details stay up during it.
- **Disabling an author silences their defense.** They can't answer or withdraw the post, and the
  case goes on.

### What else I tried, and found nothing wrong with
- Flagging posts in Chromium that have CR, NUL, a byte order mark, `</script>`, combining accents or
  direction marks, editing one with CRLF, and saving an edit after another post has followed.
- A chosen quote across pages, Back, a reload and leaving the thread, a reply that starts a new
  page, following a quote to another page, and a screen 320 pixels wide.
- Thirty cases in which all three jurors voted twice at once, half of them racing a withdrawal. Each
  ended once, and the jurors' turns differed by at most one.
- A wait that ends while the server is down, a vote from an offline screen whose juror has been
  replaced, a restart, and a member's address as ADMIN_EMAIL.
- A visitor's calls, unknown ids, extreme page numbers, and inviting, withdrawing or disabling
  across ranks. Ids and a reply's headers gave no sign of a flag or a vote.
- A front page of 22 threads with 50 full-length posts each, and searches of 100 long words that
  nearly match 200 full-length posts. Each took under 20 ms. I didn't run test/large_forum.py again.

## 2027-01-08, at f729a38

The code is as it was for the review above, so I looked where that one didn't: at what a steward can
learn from a second case, at many accounts and cases, at real mail, and at typing that the page keeps.
I used the built server by its calls and in Chromium, and one scene. There are two bugs that matter,
and three small ones.

### Bugs
1. **A steward can work out who sat on a jury, and which juror they replaced.**
   - *Input:* Twelve members are admitted, and Stu is a steward. Fay flags Ann's post, and its jury
     hides it. That's the first case, so the duty chart has nine members with 0 turns and three
     with 1. Stu joins again as Sam, who is never admitted, and disables all twelve. Then, for each
     suspect, he enables them, has one of his accounts post and the other flag it, withdraws the post,
     reads the chart, and disables them again.
   - *Second input:* Stu replaces a late juror, and disables everyone who could be called. For each
     suspect, he enables them, flags some post, and looks at that new case on the desk. This needs no
     second account.
   - *Right answer:* what Stu sees is the same whoever the jurors were. Rule 11 keeps that from
     stewards, and its one accepted limit is about admissions. README.md says that they replace jurors
     "without learning who they are", and NOTES.md that the chart mustn't show a member's turns.
   - *What it did:* the chart moved one member from 1 turn to 2 for a juror, and from 0 to 1 for anyone
     else. That named **all three jurors in three runs of three**, from ten suspects. The log said 2–0,
     so two of those three voted to hide. With the second input, a seat filled for four of five
     suspects, and none did for Lu, who was the replaced juror. Someone who chose to be away would look
     the same. The record shows the disabling, but only once the secret is out. README.md's remark
     about small communities doesn't cover this, since the steward chooses who is eligible.
2. **Many cases with empty seats stall everyone's writes, and then stop admissions.**
   - *Input:* Before anyone has been admitted, 800 accounts join, and each flags five posts. Jo joins
     too, and the admin admits her. That takes a flood or a long neglect, but no account breaks a limit.
     Joining was refused somewhere past 600 at one go, so I restarted the server halfway.
   - *Right answer:* Jo is admitted and fills empty seats, as NOTES.md says, and other people can still
     write meanwhile.
   - *What it did:* after 10 s it refused with 422, **"this needs more CPU time than a request's limit"**,
     and another member's new thread waited those 10 s. It was refused again after all 800 were disabled
     and the server was restarted, so README.md's cure for a flood doesn't help. Accepting an invitation
     worked, but took 24 s. Any account, even one that isn't admitted, can hold up others' writes for
     5 s by calling `jury/set_away` with false, though it wasn't away.
   - *Other sizes:* an admission took 0.08 s with 100 accounts and 100 cases, 2.7 s with 300 and 1,500,
     and about the 10 s limit with 600 and 3,000. With full juries at that last size it took 0.01 s, but
     the desk took 3.6 s once one member was disabled.
3. **A reply that shows nothing is taken.**
   - *Input:* Bo quotes post 1, and his whole reply is one left-to-right mark (U+200E).
   - *Right answer:* it's refused, since the ticket says that a reply can't be blank.
   - *What it did:* it posted a quote with nothing under it. By call, U+3164, U+2800, U+00AD and NUL are
     each taken too, as a whole reply or a whole title.
4. **Opening a page doesn't always mark the earlier posts as read.**
   - *Input:* Ann writes 100 posts. Bo opens page 1 and replies, which takes him to page 3, where his
     post is the only one. He reloads it.
   - *Right answer:* nothing is unread. By NOTES.md, opening a page marks "all earlier ones".
   - *What it did:* the thread still has 50 unread. The owner may prefer that, and change the note.
5. **A title with a long word runs off the jury room.**
   - *Input:* a juror whose screen is 390 pixels wide opens a case in the thread
     "See https://example.com/council/planning/applications/2027/bike_racks_library".
   - *Right answer:* the title wraps, as it does in the list of threads. It's judged with a first post.
   - *What it did:* it's cut off after "/202", and the whole page scrolls sideways.

### For the owner to decide
I saw each of these. The rules allow them, but they could hurt someone.
- **Nobody can take down a name.** A stranger joined as "Fay lives at 12 Elm Road". A jury hid their
  post, and the name stayed on the front page. Disabling them then put it in the membership record,
  for good. Should a jury be able to hide a name?
- **A post can't be hidden in a thread where every member has written,** such as "Introduce yourself".
  A stranger's "Fay lives at number 12." got no jurors there, and stayed up once they were disabled. It
  waits until two more people are admitted, and stay out of that thread.
- **A stranger can keep members out of a discussion.** One flag from an account that wasn't admitted
  barred three of five members from replying to "Have your say by tonight.". By default they can't
  vote for 12 hours unless the author answers, so their only way in is to step aside, which bars the
  next member. No steward can tell which account to disable.
- **Ordinary names shut each other out.** Since an l counts as an i, Kal is refused beside Kai, Ai
  beside Al, and Lise beside Ilse.

### What else I tried, and found nothing wrong with
- Mail through an SMTP relay on this machine: its links and ids, a SITE_URL that ends in a slash, and a
  juror whose mailbox is full or hangs. The others' mail wasn't held up, and that juror's came after the
  server was killed and started again.
- Typing in two answer forms and two flag dialogs, through a reload, a withdrawal and signing out. No
  text went to another post, and no note stayed on the device.
- Admitting and disabling while newcomers shift the rows on People, and Back with a vote unconfirmed.
- Inviting a member, a disabled invitee or the same address in capitals, joining with an invited
  address, and an invitee's address as ADMIN_EMAIL.
- Similar names in Hindi, Thai, Tamil, Japanese and Korean, which are kept apart. Searches with wide
  spaces, accents, "C++", "R&D" and "100%".
- The longest name and title on the front page, the desk, People, the record, jury duty and Outcomes,
  at 390 and 1,200 pixels. I didn't try the log with thousands of ended cases.
