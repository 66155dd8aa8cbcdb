# Three Chairs

Three Chairs is a forum for a community that wants its members, and not its moderators, to decide which posts stay up.

When someone flags a post, the app calls three members who have had no part in that thread, starting with those who have served least. Each of them votes alone to keep or hide the post, and two matching votes settle it. The author can answer first, or withdraw the post. *Stewards* look after the membership and replace jurors who don't respond, but aren't told who the jurors are.

[SPEC.md](SPEC.md) is the owner's brief, and [NOTES.md](NOTES.md) has the rules in detail.

## Running it
You need Stet, and Node 22.15 or later.

    ADMIN_EMAIL=you@example.com ADMIN_PASSWORD=a-password stet run --watch

Open http://127.0.0.1:8081, and sign in with that address and password. You are the admin, who is the first steward and can make others on the People screen. Any admin can demote or disable another. Mail is printed in the terminal, including the code that each person needs to join.

**Admit people on the People screen, or no jury will be called.** Anyone can join, read, write and flag at once, but only those whom a steward has admitted or invited are called. An admission can't be undone, so first make sure that it isn't someone's second account. A full jury takes three admitted members besides the author and the flagger, and stewards aren't called.

## A case from start to finish
This example plays six people, so it makes the page's calls from a shell. Each step also says where the page does the same thing. It needs curl and jq. Paste the blocks in order, in the project's folder.

**1. Start a server** on an empty folder. `call` then sends a call as the person whom you name.

```sh
stet build
demo=$(mktemp -d)
DATA=$demo/data SMTP=log ADMIN_EMAIL=admin@example.com ADMIN_PASSWORD=a-password \
  tmp/main >$demo/log 2>&1 &
server=$!
until grep -qs ^ready $demo/log; do sleep 1; done

call() {
  curl -s -b $demo/$1 -c $demo/$1 -H 'content-type: application/json' -d "$3" \
    http://127.0.0.1:${PORT:-8080}/_calls/$2 | jq -r values
}
sign_in() { call $1 account/sign_in '{"email": "'$1'@example.com", "password": "a-password"}'; }
```

**2. The admin invites five members,** as on the People screen. Each chooses a password by the link in their mail, and that admits them.

```sh
sign_in admin
for name in ann fay jo kim lu; do
  call admin people/invite '{"name": "'$name'", "email": "'$name'@example.com", "role": "member"}'
  until link=$(grep -A5 "to \"$name@" $demo/log | grep -o 'reset#[0-9a-z]*'); do sleep 1; done
  call $name reset/set_password '{"code": "'${link#reset#}'", "password": "a-password"}'
  sign_in $name
done
```

**3. Ann starts a thread, and Fay flags its post** with the button on it. That leaves Jo, Kim and Lu, so they are called.

```sh
thread=$(call ann threads/start '{"title": "Bike racks", "body": "Only fools ride bikes."}')
post=$(call fay posts/in_thread '{"thread_id": "'$thread'"}' | jq -r '.posts[0].id')
call fay posts/flag '{"post_id": "'$post'", "seen": "Only fools ride bikes.", "reason": "attack", "note": ""}'
```

**4. Ann answers,** in the form below her post. If she didn't, the jury would wait 12 hours for her. **Jo and Kim then vote** in the jury room, which they reach from Jury duty. They agree, so Lu's vote isn't needed.

```sh
call ann posts/answer '{"post_id": "'$post'", "answer": "I was quoting an old joke."}'
call jo jury/vote '{"post_id": "'$post'", "verdict": "keep"}'
call kim jury/vote '{"post_id": "'$post'", "verdict": "keep"}'
```

**5. Any member can read the verdict in the log,** which is on the Outcomes screen and names no juror.

```sh
call fay outcomes/log '{}' | jq -c '.[] | {title, reason, ending, votes_against}'
```

```text
{"title":"Bike racks","reason":"attack","ending":"kept","votes_against":0}
```

To see it on the page, open http://127.0.0.1:8080/outcomes, and sign in as fay@example.com with `a-password`. When you've finished, stop the server with `kill $server`.

## What's proved, and what's only tested
What's **proved** holds for every input. What's **only tested** has been tried on chosen or random examples.

The rules about what's saved are proved for every change that the server can make, and are checked again each time that it saves. The rest is proved of the function that does the job, once a call has reached it, which a disabled member's never does. The proofs take the store's word for what its tables do. They go by accounts and not by names, and say nothing of the page, a call that panics, or rows that an earlier release saved.

### The promises in SPEC.md
| Promise | Proved | Only tested |
|-|-|-|
| **The author, the flagger and anyone in the thread never sit on its jury.** | None of them is called. A juror can't write in the thread while the case is open, or flag the post and keep their seat. | All of this is proved. |
| **A flagged post goes to three members.** | A flagged post has a case, and no other post does. Its jury has at most three members. When a case opens, a seat is given up or a member becomes available, no seat is left empty that someone could take. | A valid flag is accepted. |
| **Those who have served least are called first.** | Each draw picks someone with the fewest turns among those who could take the seat. Turns are counted as the saved seats would give them. | Ties are broken by lot. |
| **Each juror votes without seeing the other votes.** | Only a juror casts their vote, and it never changes. Once voting has opened, a waiting juror's vote is never refused, and is saved as cast. A thread and a juror's own summons don't change with others' seats, votes or flags, apart from what's saved about the case itself, and the flags that its jurors read. | No other call gives a vote away, including the jury room as a whole and each refusal. |
| **Two matching votes settle the case for good.** | A second matching vote settles it, withdrawing the post ends it with no verdict, and nothing else ends it. Its outcome and jury then never change. | All of this is proved. |
| **A steward replaces jurors who don't respond.** | Only a steward does, and only if the juror hasn't voted and the case's time to vote has run out for them. The desk never says that there's a spare member when there's none. It finds any that there is, unless someone outside the thread was disabled or promoted during the case, and is still out of its draw. | A valid replacement, or stepping aside, is accepted. The desk doesn't show who the jurors or flaggers are. |
| **A replaced juror's vote doesn't count.** | A juror who was replaced or stepped aside can never vote, or come back to that jury. | A screen that was left open tells them why. |
| **Everyone can read a log that leaves out the jurors' names.** | The log doesn't change with anyone's seat, vote or flag, apart from the case's saved reason and outcome. | The log shows the right cases and figures. |

### The other rules
The *roster* is the app's list of who may be called.

| Subject | Proved | Only tested |
|-|-|-|
| **Admission** | Nobody is called before they've been admitted, while they're away or off the roster, or if they're on record as a steward since the case opened. Only a steward admits someone, or sends the invitation that does. | The roster has each admitted member who isn't a steward or disabled. A steward's time is recorded when they're demoted. A valid admission is accepted, and isn't undone.† |
| **Invitations** | Disabling or demoting someone leaves nobody on record as invited by them. Nobody accepts an invitation whose sender is disabled, or is only a member. | Those links stop working, and others' stay. An old invitation to be a steward or an admin is refused once its sender is only a steward. |
| **The membership record** | An admission, a disabling, an enabling or a change of role, though not an invitee's first role, adds a line, with the steward's account and the time. The last three add just one, or none if nothing changed. No line is changed or removed, and the record doesn't change with anyone's seat, vote or flag. | Its names and pages are right, and nothing else adds a line. |
| **Jury duty** | Its figures don't change if one member held a seat in place of another, unless the reader is one of the two. | The figures are right. |
| **Answers** | A new case waits for a quarter of its time to vote, unless its first flag is for spam or private details. Only an answer cuts that short, and no vote is taken during it. Only the author answers, once, while the case is open, and that answer is never refused or changed. Only they and those who hold a seat are given it. | No other call gives an answer away, or tells a bystander that a case is open. |
| **Hidden and withdrawn posts** | Only its author withdraws a post. That's refused only if it's hidden or already withdrawn, changes no post, flag or seat, and isn't undone. The post isn't edited or flagged afterward. Only its author is given a hidden or withdrawn post's words, and nobody its title, except that jurors on an open case in its thread get a withdrawn one in that case's room. | No other call gives the words away, and only the jury room asks for that exception. |
| **Posts** | Nobody writes or flags from another's account, or saves a 201st post in 24 hours. A reply is saved as it was sent. Only its author changes a post, and never once it's flagged. No post is deleted, and no title changes. A thread is sent at most 100 posts at a time. | A valid reply is accepted, including the 200th. A page has the right 50 posts. |
| **Quotes** | A reply only quotes an earlier post of its thread, and never changes which. A quote's author, number and words all come from that post. The words are its first 200 characters, with "…" if there are more. A quote is shown just where its reply's words are. | A quoted post can no longer be edited. A quote says when its post is hidden or withdrawn. |
| **Names** | Nobody takes a name that the app reads as another's. | The app knows which names read the same, refuses those that can't be read, and draws the right name on each post and quote. An author's name never changes.† |

† These are also checked each time that the server saves.

**Everything else is only tested.** That includes the page, the mail and its timer, the limit on flags, the speed with a backlog, and opening data from earlier releases.

### Running the checks
    stet prove              # proves the claims
    stet test --scripts     # runs the tests, and tries the built server
    stet build && PROGRAM=$PWD/tmp/main PORT=8099 slow/backlogs.py   # times it on large backlogs
    stet accept             # records the saved types, after they change

Most tests are scenes, in which several people use the real page and server through races, stale screens, lost replies, crashes and restarts. These go further:
- src/secrets.tests plays each scene twice with a different secret, and compares what outsiders are sent. It doesn't time the replies. In src/probing.tests, an admin tries to single members out.
- src/fairness.tests, invitations.tests and reserve.tests compare random cases with plain models.
- src/names.tests tries every direction mark and pair of scripts, and test/drawn_names.py reads where Chromium puts each letter.
- test/backlog.py times 800 accounts with 4,000 open cases, and test/data_before_*.py open older data.
- test/readme_example.py runs the example above.

## Limits
### Who serves, and what a steward can learn
- The app can't tell that two accounts are one person. If a steward admits both, both can be called.
- A steward can still sway a draw, by choosing whom to admit or disable, and an admin by giving roles. They do it in plain view, since it's all in the membership record, but the app doesn't stop them.
- A steward who shrinks the roster, or admits someone to an empty seat, acts in plain view. The seats that then fill can show who is away or was replaced, whom the draw favors, and how a newcomer voted. People can flag while they await admission, so if admitting one fills no empty seat and finds no spare, a steward can infer that they flagged the post, or are away. Those are the accepted limits of rule 14 in NOTES.md.
- In a small community, members can sometimes work out a jury from who was eligible. Whoever runs the server can read every vote on its disk.
- The record doesn't give the role that an invitee starts with. An invitation from before admissions has no saved sender, so it works until it expires, a week after it was sent.

### Cases
- The first flag decides whether the jury waits. A post that's flagged as spam can be hidden before its author answers, and a later flag for private details doesn't end a wait.
- An author who is disabled can't answer or withdraw their post, and its case goes on.
- A post gets no jury in a thread where every member has written, until others are admitted and stay out of it.
- One flag, even a stranger's, keeps three members out of a thread while its case is open. No steward can tell whose it was.

### Posts and quotes
- A withdrawn post isn't erased, and can't be flagged. The jurors of any later case in its thread read it, even if it gave private details, which a hidden post would keep from them.
- Hiding or withdrawing a post takes its words out of quotes, but not out of a reply that someone pasted them into.
- If a post is edited while someone is replying to it, their reply quotes the new words. The form shows those, with no warning.
- A reply or a title that's only invisible characters isn't refused as blank.
- On a phone, a title with a very long word runs off the jury room.
- Search reads every post. test/large_forum.py tries the server with a thread of 15,000 full-length posts, or 300 MB. The limit of 200 posts in 24 hours, or about 4 MB, is for each account. Anyone can join, so a steward still has to disable someone who floods the forum from many.

### Names
- Nobody can take down a name, even one that gives private details. Disabling its owner puts it in the record for good.
- Names that are only similar, such as "Ann" and "Anne" or "Bo" and "B0", are allowed. A name wholly in one other alphabet, such as Lisu, may still resemble a member's, and so may one that an earlier release saved.
- An l counts as an i, so Kal is refused beside Kai, and Lise beside Ilse.

## Finding your way
| In | Is |
|-|-|
| src/rows, state and rules | What's saved, and the rules that every change keeps. Start here |
| src/counting and fairness | The counts and the words that those rules are proved with |
| src/posting, flagging, drawing, answering, voting, withdrawing and replacing | The changes that can be made to posts and cases |
| src/membership, inviting, roster, record and names | The changes that can be made to accounts, and what follows from them |
| src/access | Who may read a post's words |
| src/reading, quoting, duty, desk, reserve and case_log | What each reader is told, which src/secrecy has proofs about |
| src/surveying | What's read once, to go through many open cases quickly |
| src/telling and notices | The mail about a case |
| src/threads, posts, jury, steward, outcomes, people, account and reset | The calls that the page makes |
| site/src | The page, which starts in app.stet |
| src/town.tests and townsfolk.tests | The helpers that scenes share |

Profiles, posts, flags, answers and seats are private fields of `State`. They aren't `Private` rows, which leave their keys readable, since a seat's key names its juror.

The page uses Stet's look, data table, pagination, dialogs, menus, toasts, avatars, relative times and icons. It leaves out relative times for deadlines, since they round 47 hours down to "1 day".

## Putting it online
Stet's pages are experimental, and `stet doc KNOWN.pages` lists their known bugs.

For a hosting service, run `stet release --verify --target x86_64-linux-gnu` and then `stet deploy docker`, which adds a Dockerfile and out/backup. Ship everything in out/, and give it these settings. `stet doc DEPLOY BACKUPS` has the rest.
- HOST=0.0.0.0 serves other machines, and PORT is 8080 by default. HOSTS lists the names that people call it by, separated by commas, such as notes.example.com or a router's nas.lan or nas.fritz.box. The server refuses any other, apart from an address or a local name such as localhost.
- STET_BEHIND_PROXY=https says that a proxy in front of it handles TLS. With no proxy, as on a local network, set it to `none`. Passwords and cookies then travel unencrypted.
- DATA is the folder that it saves in, which has to be on a disk that lasts. After the first start, set DATA_THERE=1, so that it won't start empty if that disk is missing. Back it up with `out/backup --from FOLDER --to NEW_FOLDER`, and never with cp. Do that before an upgrade, since an earlier release refuses data that this one has saved.
- ADMIN_EMAIL and ADMIN_PASSWORD add an admin. Use an address that's yours, since its mail can reset the password. If no admin can sign in, a new address adds another.
- SMTP is the mail relay's HOST:PORT, and SMTP_LOGIN is user:password@HOST if it needs a login. MAIL_FROM is the sender's address, and SITE_URL is where a mail's links lead.
