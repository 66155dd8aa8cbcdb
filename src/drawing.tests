import test_tabs
import server/scenarios { wait }
import ./jury
import ./main { play }
import ./people
import ./steward
import ./town { flag, is_juror, question, start_thread, town, town_with_case, vote }
import ./townsfolk { admit, admitted, disable, enable, give_role, id_of, invited, signed_in }

with scenarios

test "the jury leaves out the author, the flagger, the thread's writers and the stewards" {
  play(() => {
    cast = town_with_case()
    for juror in [cast.jo, cast.kim, cast.lu] { expect is_juror(juror, cast.insult) }
    for other in [cast.ann, cast.bo, cast.fay, signed_in("admin")] {
      expect not is_juror(other, cast.insult)
    }
  })
}

test "duty goes round, so that nobody is ever two turns ahead" {
  play(() => {
    (ann, fay) = (admitted("ann"), admitted("fay"))
    pool = ["jo", "kim", "lu", "mo", "nat"].map(name => admitted(name))
    for number in 1..=5 {
      fay.send(flag(start_thread(ann, "Offer {number}")))
      turns = pool.map(member => Int(member.send(Server.jury.my_duty()).size)).sorted()
      expect turns.sum() == 3 * number and turns[4] - turns[0] <= 1
    }
  })
}

test "a seat stays empty until someone uninvolved is admitted, or accepts an invitation" {
  play(() => {
    (ann, fay) = (admitted("ann"), admitted("fay"))
    signed_in("admin").send(Server.people.invite("Never came", "never@example.com", :member))
    offer = start_thread(ann, "Offer")
    fay.send(flag(offer))
    expect not is_juror(ann, offer) and not is_juror(fay, offer)
    expect is_juror(admitted("jo"), offer)
    expect is_juror(invited("kim"), offer)
    expect not is_juror(invited("sam", :steward), offer)
    expect is_juror(admitted("lu"), offer)
    expect not is_juror(admitted("mo"), offer)
  })
}

test "disabling or promoting a juror neither unseats them nor shows that they're one" {
  (juror_or_spare, has_second_spare) = (each("jo", "una"), each(true, false))
  play(() => {
    (cast, una, admin) = (town_with_case(), admitted("una"), signed_in("admin"))
    if has_second_spare { _ = admitted("vic") }
    id = id_of(admin, juror_or_spare)
    var desk = admin.send(Server.steward.desk())
    admin.send(each(Server.people.set_disabled(id, true), Server.people.set_role(id, :steward)))

    // Losing the only spare member ends the reserve, so losing a juror has to look the same.
    desk.cases[0].has_reserve = has_second_spare
    expect admin.send(Server.steward.desk()) == desk
    if juror_or_spare == "jo" { expect not is_juror(una, cast.insult) }
  })
}

test "a juror who is made a steward can still vote, but can't be the steward of that case" {
  play(() => {
    (cast, admin) = (town_with_case(), signed_in("admin"))
    give_role(admin, "jo", :steward)
    expect cast.jo.send(Server.steward.desk()).cases.is_empty()
    replacing = Server.steward.replace_juror(cast.insult.id, 1)
    expect cast.jo.send(replacing) fails e and e.message.starts_with("You're on this jury")
    cast.jo.send(vote(cast.insult, :keep))
  })
}

// Two votes in an open case have to differ, so the desk has told Sam what they are.
test "a former steward isn't called to a case that was on their desk, but is to later ones" {
  play(() => {
    (cast, admin, sam) = (town_with_case(), signed_in("admin"), invited("sam", :steward))
    cast.jo.send(vote(cast.insult, :hide))
    cast.kim.send(vote(cast.insult, :keep))
    cast.lu.send(Server.jury.step_aside(cast.insult.id))
    give_role(admin, "sam", :member)
    expect not is_juror(sam, cast.insult)

    wait(1s)
    offer = start_thread(cast.ann, "Offer")
    cast.fay.send(flag(offer))
    expect is_juror(sam, offer)
  })
}

test "nor is the first admin, who has to be admitted once they're demoted" with test_tabs {
  play(() => {
    (cast, first_admin) = (town(), signed_in("admin"))
    give_role(first_admin, "lu", :admin)
    cast.fay.send(flag(cast.insult))
    expect is_juror(cast.jo, cast.insult) and is_juror(cast.kim, cast.insult)
    give_role(cast.lu, "admin", :member)
    expect cast.lu.open_tab("/steward").is_visible("1 person awaits admission.")
    admit(cast.lu, "admin")
    expect cast.lu.send(Server.steward.desk()).cases[0].seats.size == 2

    wait(1m)
    post = question(cast)
    cast.fay.send(flag(post))
    for juror in [cast.jo, cast.kim, first_admin] { expect is_juror(juror, post) }
  })
}

test "someone who is disabled isn't called until they're enabled" {
  play(() => {
    (cast, admin) = (town(), signed_in("admin"))
    disable(admin, "jo")
    cast.fay.send(flag(cast.insult))
    expect admin.send(Server.steward.desk()).cases[0].seats.size == 2
    enable(admin, "jo")
    expect is_juror(signed_in("jo"), cast.insult)
  })
}

test "the lot can fall on any of those who have served least" {
  var db = State {}
  db.posts.put("p", Post {
    thread_id: "t",
    number: 1,
    author_id: "ann",
    body: "Hi",
    written_at: Moment.epoch(),
  })

  for id in ["ann", "jo", "kim", "lu"] {
    db.profiles.put(id, Profile { name: "Someone", is_on_roster: true })
  }

  db.seats.put(("earlier", "kim"), Seat { number: 1, due_at: Moment.epoch() })
  db.seats.put(("earlier", "lu"), Seat { number: 2, due_at: Moment.epoch(), status: :replaced })
  expect [0, 1, 2].filter_map(lot => db.next_juror(db.candidates("p"), lot)) == ["jo", "lu", "jo"]
}
