# Three Chairs

A community forum in which each flagged post goes to a jury of three uninvolved members. Those who have served least are called first, each votes alone to keep or hide the post, and two matching votes settle it. The author is told of the flag, and has time to answer it before voting opens. They can also withdraw a post, which ends its case. A reply can quote the post that it answers. Stewards replace jurors who don't respond, from a desk that doesn't name them, and every member can read the log of outcomes. Nobody is called until a steward has admitted them, and every member can read a record of whom the stewards admit, disable, enable or give a role. [NOTES.md](NOTES.md) has the rules.

## Starting it
You need Stet, and Node 22.15 or later.

    ADMIN_EMAIL=you@example.com ADMIN_PASSWORD=… stet run --watch

Open http://127.0.0.1:8081. Mail is printed in the terminal, including each code to join. The admin is the first steward, and makes others on the People screen. Any admin can demote or disable another.

**Admit people on the People screen, or no jury will be called.** Anyone can join, read, write and flag at once, but only those whom a steward has admitted are called. The desk says how many are waiting. Someone who accepts an invitation is admitted by that. An admission can't be undone, so first make sure that it isn't someone's second account. To see a full jury, you need three admitted members besides the author and the flagger, since stewards aren't called.

    stet prove              # proves the claims
    stet test --scripts     # runs the tests, and tries the built server
    stet build && PROGRAM=$PWD/tmp/main PORT=8099 slow/backlogs.py   # times it on large backlogs
    stet accept             # records the saved types, after they change

## What's proved
The proofs are about the server, and take the store's word for what its tables do. They say nothing of what the page draws, a call that panics, or rows that an earlier release saved.

They also go by accounts, while readers go by names. Which names read the same, and the name that's shown on a post or a quote, are only tested.

These hold for every change that the server can make, and are also checked each time that it saves. The *roster* is the app's list of who may be called. It should have each admitted member who isn't a steward or disabled, which is only tested.
- A post's author, its flaggers and anyone who has written in its thread are never called to its jury, and nor is anyone who is away, off the roster, or on record as a steward since the case opened. A juror can't write in the thread while the case is open, or flag the post and keep their seat.
- Nobody is called before they've been admitted. Only a steward admits someone, or sends the invitation that does.
- The membership record gains a line, with the steward's account and the time, whenever a steward admits someone or moves an admitted member on or off the roster. No line is ever changed or removed.
- A jury has at most three members. When a case opens, a seat is given up or a member becomes available, no seat is left empty that someone could take.
- Nobody is called while someone who has served less, and could take the seat, is passed over. If one change gives a member seats on several juries, this goes by their turns before it.
- Only a juror casts their vote, and it never changes. One who was replaced or stepped aside can never vote, or come back to that jury.
- Only a steward replaces a juror, and only one who hasn't voted and whose time has run out. That's the time that applied when the case opened, and it runs even while they're disabled.
- A flagged post has a case, and no other post does. A second matching vote settles it, withdrawing the post ends it with no verdict, and nothing else ends it. Its outcome and jury then never change.
- A new case waits for a quarter of its time to vote, unless its first flag is for spam or private details. Only an answer cuts the wait short, and no vote is taken during it.
- Only its author answers for a post, once, while its case is open. An answer is never changed or removed.
- Only its author withdraws a post, and never one that a jury has hidden. That isn't undone, and the post isn't edited or flagged afterward.
- Nobody writes or flags from another's account, or takes a name that the app reads as another's.
- No post is deleted, a flagged post never changes, and nor does a thread's title.
- A reply only quotes a post that was already in its thread, and which post that is never changes. Only its author changes a post's words.
- No post is saved that would be its author's 201st in 24 hours.

Those rules count jurors, turns, votes, writers and names through indexes. Each of those counts is proved to be what the rows themselves would give. The count of someone's recent posts is proved to miss none.

These are proved of the function that does the job, once a call has reached it. A member who is disabled can make no calls, and so can't vote, answer or withdraw.
- Each single draw picks someone with the fewest turns at that moment.
- Disabling someone, enabling them or changing their role adds one line to the record, or none if it changes nothing. An invitee's first role adds none, even if they're invited as an admin.
- Disabling someone, or giving them a lower role, leaves nobody on record as invited by them. That the links stop working, and that others' invitations stay, are only tested.
- Nobody accepts an invitation whose sender is disabled, or is only a member. That an old invitation to be a steward or an admin is refused once its sender is only a steward is only tested.
- Once voting has opened, a waiting juror's vote in an open case is never refused, and is saved as they cast it.
- An author's first answer in an open case is never refused, is saved as they wrote it, and ends any wait.
- An author is never refused the withdrawal of a post, unless it's hidden or already withdrawn. It changes no post, flag or seat.
- A reply that's taken is saved with the words and the quoted post that were sent.
- A quote's author, number and words all come from the quoted post. The words are its first 200 characters, with "…" if there are more.
- The desk never says that there's a spare member when there's none. It finds any that there is, unless someone outside the thread was disabled or promoted during the case, and still can't be called to it.
- A thread is sent at most 100 posts at a time. That a page has just 50 is only tested.

These secrets are proved of the functions that show posts, quotes, titles and the other things named here. That no other call gives them away is only tested.
- A thread, the log, the membership record and a member's own summons don't change with other people's seats, votes or flags, except that a juror reads the flags on their case. This doesn't cover what's saved about the case itself, such as that it's open, its reason and its outcome.
- The figures on jury duty don't change if a seat is held by one member in place of another, unless the reader is one of the two. What the figures are is only tested.
- Only its author gets a hidden post's words, whether in the post or in a quote. Nobody gets a hidden title.
- Only its author gets a withdrawn post's words, and nobody gets a withdrawn title. The exception is a juror on an open case in that thread, in that case's room.
- Only the author, and those who hold a seat on the case, get an answer.
- A reply's quote is shown just where the reply's own words are.

## What's only checked or tested
- **That an author's name never changes, and that an admission isn't undone,** are checked each time that the server saves.
- **The secrets, in every other call.** That includes whether a post has an open case, the desk, the lists, the jury room as a whole, and each mutation's refusals. src/secrets.tests plays each scene twice, with a different juror, former juror, vote, flagger, note, absence, further flag, answer, or hidden or withdrawn post, title or quoted post, and compares what outsiders are sent. It doesn't time the replies. src/probing.tests has an admin single members out by disabling or promoting the rest.
- **That stewards and disabled members aren't called,** which depends on the roster, and that a steward's time is recorded when they're demoted.
- **The names that the record shows, its pages, and that nothing else adds a line,** such as a vote or a replacement.
- **That a valid reply, flag, replacement or stepping aside is accepted.** src/fairness.tests compares long random histories with a plain model. Scenes check that an admission and a 200th post are.
- **That a quoted post can no longer be edited,** and that a quote says when its post is hidden or withdrawn.
- **Which invitations work.** src/invitations.tests compares random histories of invitations, roles and disablings with a plain model.
- **Which new names are refused, and how a name is drawn.** src/names.tests tries every direction mark and every pair of scripts. test/drawn_names.py reads where Chromium puts each letter, on each screen.
- **That a backlog holds nobody up.** test/backlog.py times the built server with 800 accounts and 4,000 open cases, and slow/backlogs.py tries other kinds of that size.
- **That data from earlier releases still opens.** The test/data_before_*.py scripts and test/drawn_names.py start the server on some.
- **Everything else,** including the page, which posts are on each page, what the log shows, the mail and the timer that sends it when a wait ends, the limit on flags and the drawing of lots. Scenes cover races, stale screens, lost replies, crashes and restarts.

## Limits
- The app can't tell that two accounts are one person. If a steward admits both, both can be called.
- A steward can still sway a draw, by choosing whom to admit or disable, and an admin by giving roles. They do it in plain view, since it's all in the membership record, but the app doesn't stop them.
- A steward who shrinks the roster, or admits someone to an empty seat, acts in plain view. The seats that then fill can show who is away or was replaced, whom the draw favors, and how a newcomer voted. People can flag while they await admission, so if admitting one fills no empty seat and finds no spare, a steward can infer that they flagged the post, or are away. Those are the accepted limits of rule 14 in NOTES.md.
- In a small community, members can sometimes work out a jury from who was eligible. Whoever runs the server can read every vote on its disk.
- The record doesn't give the role that an invitee starts with. An invitation from before admissions has no saved sender, so it works until it expires, a week after it was sent.
- A withdrawn post isn't erased, and can't be flagged. The jurors of any later case in its thread read it, even if it gave private details, which a hidden post would keep from them.
- Hiding or withdrawing a post takes its words out of quotes, but not out of a reply that someone pasted them into.
- If a post is edited while someone is replying to it, their reply quotes the new words. The form shows those, with no warning.
- The first flag decides whether the jury waits. A post that's flagged as spam can be hidden before its author answers, and a later flag for private details doesn't end a wait.
- An author who is disabled can't answer or withdraw their post, and its case goes on.
- A post gets no jury in a thread where every member has written, until others are admitted and stay out of it.
- One flag, even a stranger's, keeps three members out of a thread while its case is open. No steward can tell whose it was.
- Nobody can take down a name, even one that gives private details. Disabling its owner puts it in the record for good.
- Names that are only similar, such as "Ann" and "Anne" or "Bo" and "B0", are allowed. A name wholly in one other alphabet, such as Lisu, may still resemble a member's, and so may one that an earlier release saved.
- An l counts as an i, so Kal is refused beside Kai, and Lise beside Ilse.
- A reply or a title that's only invisible characters isn't refused as blank.
- On a phone, a title with a very long word runs off the jury room.
- Search reads every post. test/large_forum.py tries the server with a thread of 15,000 full-length posts, or 300 MB. The limit of 200 posts in 24 hours, or about 4 MB, is for each account. Anyone can join, so a steward still has to disable someone who floods the forum from many.

## Finding your way
| In | Is |
|-|-|
| src/rows, state and rules | What's saved, and the rules that every change keeps. Start here |
| src/counting and fairness | The counts and the words that those rules are proved with |
| src/access, reserve and secrecy | Who may see what, and the proofs of that |
| src/surveying | What's read once, to go through many open cases quickly |
| src/names | Which names read the same |
| src/posting, flagging, drawing, answering, voting, withdrawing, replacing, roster, inviting and membership | The changes that can be made |
| src/threads, posts, jury, steward and outcomes | The calls that the page makes |
| site/src | The page, which starts in app.stet |

Posts, flags, answers and seats are private fields of `State`. They aren't `Private` rows, which leave their keys readable, since a seat's key names its juror.

The page uses Stet's look, data table, pagination, dialogs, menus, toasts, avatars, relative times and icons. It leaves out relative times for deadlines, since they round 47 hours down to "1 day".

## Putting it online
Stet's pages are experimental, and `stet doc KNOWN.pages` lists their known bugs.

For a hosting service, run `stet release --verify --target x86_64-linux-gnu` and then `stet deploy docker`, which adds a Dockerfile and out/backup. Ship everything in out/, and give it these settings. `stet doc DEPLOY BACKUPS` has the rest.
- HOST=0.0.0.0 serves other machines, and PORT is 8080 by default. HOSTS lists the names that people call it by, separated by commas, such as notes.example.com or a router's nas.lan or nas.fritz.box. The server refuses any other, apart from an address or a local name such as localhost.
- STET_BEHIND_PROXY=https says that a proxy in front of it handles TLS. With no proxy, as on a local network, set it to `none`. Passwords and cookies then travel unencrypted.
- DATA is the folder that it saves in, which has to be on a disk that lasts. After the first start, set DATA_THERE=1, so that it won't start empty if that disk is missing. Back it up with `out/backup --from FOLDER --to NEW_FOLDER`, and never with cp. Do that before an upgrade, since an earlier release refuses data that this one has saved.
- ADMIN_EMAIL and ADMIN_PASSWORD add an admin. Use an address that's yours, since its mail can reset the password. If no admin can sign in, a new address adds another.
- SMTP is the mail relay's HOST:PORT, and SMTP_LOGIN is user:password@HOST if it needs a login. MAIL_FROM is the sender's address, and SITE_URL is where a mail's links lead.
