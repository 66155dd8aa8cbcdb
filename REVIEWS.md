# Reviews

## 2027-01-08, at 897e6de

I read the server and the page, and tried the built server by its calls, in Chromium and in a scene.
There are two bugs, both about names.

### Bugs
1. **A quote can name a member who never wrote its words.**
   - *Input:* Fay is a member. A stranger joins with the name `\u200Fy\u200Fa\u200FF`, which is "yaF"
     with an invisible right-to-left mark before each letter. They post "I took the money." as #5,
     and later quote it in a reply, "Thief!". They don't have to be admitted. Pasting such a name
     into the form to join works too.
   - *Right answer:* the name is refused, or the quote shows it as the post does. Rule 23 says that
     nobody is misquoted, and NOTES.md says that a name can't override the direction of its text.
   - *What it did:* both posts are headed "yaF", but Chromium draws the quote as **"Fay · #5"** above
     "I took the money.", in the thread and in the jury room. With the reply at #56, the room doesn't
     show #5, so a juror sees only the false name. The calls and the page's text have the letters
     in their saved order, so it takes a picture to see this.
2. **A name made wholly of look-alike letters passes for a member's.**
   - *Input:* Cy, Fay and Ann are members. Strangers join as "Ϲу" (U+03F9 U+0443) and "Ϝау" (U+03DC
     U+0430 U+0443), which are Greek and Cyrillic, and as "аոո" (U+0430 U+0578 U+0578) and "ꓮꓠꓠ"
     (U+A4EE U+A4E0 U+A4E0), which use Armenian and Lisu. Each writes a post.
   - *Right answer:* they're refused, as "Ϲy" with a Latin y is. By rule 9, nobody takes a name that
     reads the same as another's. NOTES.md promises that for the usual Greek and Cyrillic twins, so
     the owner may choose to allow the last two.
   - *What it did:* all four joined, and their posts are headed "Cy", "Fay", "ann" and "ANN", with at
     most a slight change of font. The false Cy's avatar has the real one's letter and color.

### For the owner to decide
I saw each of these. The rules allow them, but they could hurt someone.
- **An admin who is removed can come back by an invitation.** Lu, an admin, invites her own second
  address as an admin, and is then disabled or demoted. The link still works. The new account
  disabled the admin who had disabled her. People lists the invitation meanwhile, but the record
  only says that Lu admitted someone, after her removal, and never that they're an admin. Should
  someone's invitations end with their powers, and should the record give a first role?
- **An admission can show a steward how someone voted.** With one seat empty, the steward admits Una,
  sees seat 3 fill, and then sees it vote. The log says "Hidden, 2–0", so she voted to hide.
  README.md mentions the seat, but rule 11 accepts only the limit about flaggers.
- **An author can put private details beyond any jury's reach.** After one vote to hide "Bo lives at
  number 12.", Ann withdraws it. It can't be flagged again, and the next jury in that thread reads
  it, though their case is about another post.
- **A reply can be posted under words that its writer never chose.** Bo chooses Ann's "Racks by the
  library?" and types "I agree." Ann edits it to "Fay is a thief." The form's preview changes with no
  warning, and Bo's reply agrees with that. A flag would be refused after such an edit. Should a
  reply be?
- **The first flagger decides whether the author is heard.** Any post that's flagged as "Spam" can be
  hidden for good before its author answers. The other way round, a "Private details" flag that
  follows a "Personal attack" one doesn't end the wait, so the details stay up during it.
- **Disabling an author silences their defense.** They can't answer or withdraw the post, and the
  case goes on.

### What else I tried, and found nothing wrong with
- Flagging posts in Chromium that have CR, NUL, a byte order mark, `</script>`, combining accents or
  direction marks, editing one with CRLF, and saving an edit after another post has followed.
- A chosen quote across pages, Back, a reload and leaving the thread, a reply that starts a new
  page, following a quote to another page, and a screen 320 pixels wide.
- Thirty cases in which all three jurors voted twice at once, half of them racing a withdrawal. Each
  ended once, and the jurors' turns differed by at most one.
- A wait that ends while the server is down, a vote from an offline screen whose juror has been
  replaced, a restart, and a member's address as ADMIN_EMAIL.
- A visitor's calls, unknown ids, extreme page numbers, and inviting, withdrawing or disabling
  across ranks. Ids and a reply's headers gave no sign of a flag or a vote.
- A front page of 22 threads with 50 full-length posts each, and searches of 100 long words that
  nearly match 200 full-length posts. Each took under 20 ms. I didn't run test/large_forum.py again.
