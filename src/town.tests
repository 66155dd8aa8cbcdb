// Helpers for the forum: the cast that most scenes start with, and the things that they do.
import calls { ExportCall, Seen }
import server/scenarios { Reply, TestClient }
import ../share/terms { Reason, Verdict }
import ./jury
import ./posts
import ./rows { Body }
import ./state { VisiblePost }
import ./threads
import ./townsfolk { admitted }

// A post, as someone who has read it knows it.
pub data Written { thread_id: Text, id: Text, body: Body }

pub data Town {
  ann: TestClient,
  bo: TestClient,
  fay: TestClient,
  jo: TestClient,
  kim: TestClient,
  lu: TestClient,
  insult: Written,
}

// Bo starts a thread, and Ann replies with an insult.
pub fn town() -> Town {
  (ann, bo) = (admitted("ann"), admitted("bo"))
  question = start_thread(bo, "Bike racks", "Where should they go?")
  insult = reply(ann, question.thread_id, "Only fools ride bikes.")
  Town {
    ann,
    bo,
    fay: admitted("fay"),
    jo: admitted("jo"),
    kim: admitted("kim"),
    lu: admitted("lu"),
    insult,
  }
}

// Fay then flags the insult, which leaves just Jo, Kim and Lu to be its jury.
pub fn town_with_flag() -> Town {
  cast = town()
  cast.fay.send(flag(cast.insult, note: "This is aimed at Bo."))
  cast
}

// Ann then answers, so the jury can vote.
pub fn town_with_case() -> Town {
  cast = town_with_flag()
  cast.ann.send(answer(cast.insult))
  cast
}

// Bo's post, which starts the thread.
pub fn question(cast: Town) -> Written {
  thread_id = cast.insult.thread_id
  id = copy cast.bo.send(Server.posts.in_thread(thread_id)).posts[0].id
  Written { thread_id, id, body: "Where should they go?" }
}

// Jo and Kim cast the two matching votes.
pub fn Town.settle(self, post: Written, verdict: Verdict) {
  expect @settle_with_reply(post, verdict).status() == 200
}

// Returns the reply to the second vote, since `two_worlds` wants a secret to end in one.
pub fn Town.settle_with_reply(self, post: Written, verdict: Verdict) -> Reply {
  @jo.send(vote(post, verdict))
  @kim.post_call(vote(post, verdict))
}

pub fn start_thread(author: TestClient, title: Str, body: Str = "Buy my pills.") -> Written {
  thread_id = author.send(Server.threads.start(title, body))
  Written { thread_id, id: author.send(Server.posts.in_thread(thread_id)).posts[0].id, body }
}

pub fn reply(author: TestClient, thread_id: Str, body: Str) -> Written {
  Written { thread_id, id: author.send(Server.posts.reply(thread_id, body)), body }
}

pub fn quote(author: TestClient, quoted: Written, body: Str) -> Written {
  id = author.send(Server.posts.reply(quoted.thread_id, body, quoted.id))
  Written { thread_id: quoted.thread_id, id, body }
}

pub fn flag(post: Written, reason: Reason = :attack, note: Str = "") -> ExportCall<()> {
  Server.posts.flag(post.id, Seen.of(post.body), reason, note)
}

pub fn answer(post: Written, words: Str = "I was quoting an old joke.") -> ExportCall<()> {
  Server.posts.answer(post.id, words)
}

pub fn withdraw(post: Written) -> ExportCall<()> { Server.posts.withdraw(post.id) }

pub fn vote(post: Written, verdict: Verdict) -> ExportCall<()> {
  Server.jury.vote(post.id, verdict)
}

pub fn as_seen_by(member: TestClient, post: Written) -> VisiblePost {
  thread = member.send(Server.posts.in_thread(post.thread_id))
  thread.posts.first_where(it => it.id == post.id) else panic("it isn't in its thread")
}

pub fn is_juror(member: TestClient, post: Written) -> Bool {
  duty = member.send(Server.jury.my_duty())
  duty.any(summons => summons.post_id == post.id and summons.status is :waiting | :voted(_))
}

// Whether the words are in the member's thread, jury room or list of cases.
pub fn can_read(member: TestClient, post: Written, words: Str) -> Bool {
  member.post_call(Server.posts.in_thread(post.thread_id)).contains(words)
    or member.post_call(Server.jury.room(post.id)).contains(words)
    or member.post_call(Server.jury.my_duty()).contains(words)
}

// Returns what the member is told if the call is refused, or "" if it works.
pub fn refusal(member: TestClient, call: ExportCall<()>) -> Text {
  member.send(call) catch error { return error.message }
  ""
}
