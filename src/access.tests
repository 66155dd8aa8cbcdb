import server/access_test { Customer }
import server/scenarios { TestClient, anonymous }
import server/two_worlds
import ./main { play }
import ./people
import ./town { answer, flag, start_thread }
import ./jury
import ./posts
import ./townsfolk { admitted, id_of, invited, joined, signed_in }

// This fails if a user can see or change what's another's, or use what's only for staff. It finds
// each export by itself, so only those that members are meant to share are listed.
test "each route keeps users apart" with scenarios {
  set_time_limit(5m)
  access_test.run(play, set_up_users, [
    :shared("/_calls/account/join"),
    :shared("/_calls/reset/*"),
    :shared(
      "/_calls/threads/list /_calls/posts/in_thread /_calls/posts/reply /_calls/posts/mark_read"
    ),
    :shared(
      "/_calls/posts/flag /_calls/jury/rotation /_calls/outcomes/log /_calls/outcomes/membership"
    ),
    :shared("/_calls/posts/quote"),
    :shared("/_calls/jury/set_away"),  // Coming back takes an empty seat in anyone's case.
  ])
}

// The test above lets a `:shared` route send anything, so this one and those in secrets.tests
// check what such routes give away.
test "only stewards can tell what a member's email address is" with scenarios {
  set_time_limit(5m)
  two_worlds.run(play, worlds => {
    (admin, bo) = (signed_in("admin"), invited("bo"))
    _ = worlds.secretly_either(
      owner: admin,
      outsiders: [bo, anonymous()],
      () => admin.post_call(Server.people.invite("Ann", "ann@example.com", :member)),
      () => admin.post_call(Server.people.invite("Ann", "amy@example.com", :member)),
    )
  })
}

// List what a lower role may use after `except`, so that a route that's added later is refused too.
const only_for_admins = """
  /_calls/people/* except /_calls/people/list /_calls/people/invite /_calls/people/withdraw
  /_calls/people/set_disabled /_calls/people/admit /_calls/people/count_waiting
  """

// This is called for each of two users, on one server. If the test can't make an export work, it
// prints a line to add here, and a release waits for that.
fn set_up_users(name: Str) -> Customer {
  (user, signed_out, admin) = (admitted(name), joined("old-{name}"), signed_in("admin"))
  signed_out.send(Server.jury.set_away(true))
  expect signed_out.post("/_calls/sign_out", "").status() == 204
  (clerk, leaver) = (invited("clerk-{name}", :steward), invited("left-{name}", :steward))
  leaver_id = id_of(admin, "left-{name}")
  own_post = start_thread(user, "Hello from {name}", "This is {name}.")
  _ = user.send(Server.posts.revise(own_post.id, Edit.of(own_post.body, "This is still {name}.")))
  give_jury_duty(name, user, author: admin, flagger: clerk)
  give_own_cases(name, user, flagger: clerk)
  Customer {
    people: [user],
    staff: [copy admin, copy clerk],  // They may see every user's data.
    staff_only: ["/_calls/people/*", "/_calls/steward/*"],
    refused: [(signed_out, "/_calls/account/me"), (clerk, only_for_admins)],
    leavers: [(leaver, admin.new_call(Server.people.set_disabled(leaver_id, true)))],
  }
}

// Seats the user on a full jury. Its members then go away, so that the other user's jury is
// separate.
fn give_jury_duty(name: Str, user: TestClient, author: TestClient, flagger: TestClient) {
  jurors = [copy user, admitted("second-{name}"), admitted("third-{name}")]
  offer = start_thread(author, "Offer")
  flagger.send(flag(offer, note: "Only for {name} to read"))
  author.send(answer(offer, "Only for {name} to weigh"))
  for juror in jurors { juror.send(Server.jury.set_away(true)) }
}

// Opens two cases about the user's posts, each with a full jury. They've answered the first.
fn give_own_cases(name: Str, user: TestClient, flagger: TestClient) {
  jurors = ["fourth", "fifth", "sixth"].map(place => admitted("{place}-{name}"))
  (answered, unanswered) = (start_thread(user, "First offer"), start_thread(user, "Second offer"))
  flagger.send(flag(answered))
  flagger.send(flag(unanswered))
  user.send(answer(answered, "Only for the jury of {name}"))
  for juror in jurors { juror.send(Server.jury.set_away(true)) }
}
