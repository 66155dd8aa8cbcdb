// Helpers for the people in a scene: how they get in, what stewards do to them, and their mail.
//
// `Server.FILE.NAME(…)` makes the call that the page would. A client's `send` sends it and returns
// the result, or fails as it would on the page. `post_call` returns the whole reply.
import calls { ExportCall }
import test_tabs { BrowserTab }
import server/scenarios {
  Checkpoint, Reply, TestClient, anonymous, as_user, becomes_true, checkpoint, last_as_reply, wait,
}
import ./account
import ./outcomes
import ./people
import ./reset
import ./roles { Role }

// ## Joining and signing in

// Returns someone who has joined, and who can't be called until they're admitted.
pub fn joined(name: Str) -> TestClient {
  as_user(name).with_login(join_as(name, name, code_for(name)))
}

// Starts to join at the login's address, and returns the code that's mailed there.
pub fn code_for(login: Str) -> Text {
  since = checkpoint()
  _ = join_as(login, "Anyone", none)
  mailed_code(login, since)
}

pub fn join_as(login: Str, name: Str, code: Text?) -> Reply {
  anonymous().post_call(Server.account.join(name, "{login}@example.com", "a-password", code))
}

// The settings in `play` add an admin, who is `signed_in("admin")`.
pub fn signed_in(name: Str) -> TestClient {
  signing_in = Server.account.sign_in("{name}@example.com", "a-password")
  as_user(name).with_login(anonymous().post_call(signing_in))
}

pub fn sign_in_by_form(tab: BrowserTab, name: Str, password: Str) {
  tab.type("Email", "{name}@example.com")
  tab.type("Password", password)
  tab.click("Sign in")
}

// ## Admissions and invitations

// Returns someone who has joined, and whom the admin has then admitted.
pub fn admitted(name: Str) -> TestClient {
  member = joined(name)
  admit(signed_in("admin"), name)
  member
}

// Returns someone who has accepted an invitation from the admin.
pub fn invited(name: Str, role: Role = :member) -> TestClient {
  anonymous().send(accept(invite(signed_in("admin"), name, role)))
  signed_in(name)
}

// Returns the code in the link that's mailed.
pub fn invite(sender: TestClient, name: Str, role: Role = :member) -> Text {
  since = checkpoint()
  sender.send(Server.people.invite(name, "{name}@example.com", role))
  mailed_code(name, since)
}

pub fn accept(code: Str) -> ExportCall<()> { Server.reset.set_password(code, "a-password") }

// ## What stewards do to someone, by name

pub fn admit(steward: TestClient, name: Str) {
  steward.send(Server.people.admit(id_of(steward, name)))
}

pub fn disable(steward: TestClient, name: Str) {
  steward.send(Server.people.set_disabled(id_of(steward, name), true))
}

pub fn enable(steward: TestClient, name: Str) {
  steward.send(Server.people.set_disabled(id_of(steward, name), false))
}

pub fn give_role(admin: TestClient, name: Str, role: Role) {
  admin.send(Server.people.set_role(id_of(admin, name), role))
}

pub fn id_of(steward: TestClient, name: Str) -> Text {
  everyone = steward.send(Server.people.list())
  copy (everyone.first_where(it => it.email == "{name}@example.com") else panic("not listed")).id
}

// The first page of the membership record, with the newest line first.
pub fn read_record(reader: TestClient) -> List<Text> {
  reader.send(Server.outcomes.membership()).lines.map(line => match line.act {
    :admitted => "{line.actor} admitted {line.member}"
    :disabled => "{line.actor} disabled {line.member}"
    :enabled => "{line.actor} enabled {line.member}"
    :given_role(role) => "{line.actor} made {line.member} {role.name}"
  })
}

// ## Mail

// Returns the code in the newest mail to them, which starts with that or with a link that ends in
// it.
pub fn mailed_code(name: Str, since: Checkpoint) -> Text {
  login = name.lower_ascii()
  expect becomes_true(20s, () => not since.outgoing_calls("MAIL {login}@example.com").is_empty())
  line = copy mail_to(login, since).lines()[0]
  Text(line.cut('#').1 else line)
}

// The text of the newest mail to them.
pub fn mail_to(name: Str, since: Checkpoint) -> Text {
  last_as_reply(since.outgoing_calls("MAIL {name}@example.com")).body
}

// Returns those who have been sent a mail, once for each.
pub fn recipients(since: Checkpoint) -> List<Text> {
  wait(20s)
  var names = List<Text>()
  for name in ["admin", "ann", "bo", "fay", "jo", "kim", "lu", "una"] {
    for _ in since.outgoing_calls("MAIL {name}@example.com") { names.push(name) }
  }

  names
}
