import server/scenarios
import ./account { joined, signed_in }
import ./jury
import ./main { play }
import ./people { id_of, invited }
import ./town { flag, is_juror, start_thread, town_with_case }

with scenarios

test "the jury leaves out the author, the flagger, the thread's writers and the stewards" {
  play(() => {
    cast = town_with_case()
    for juror in [cast.jo, cast.kim, cast.lu] { expect is_juror(juror, cast.insult) }
    for other in [cast.ann, cast.bo, cast.fay, signed_in("admin")] {
      expect not is_juror(other, cast.insult)
    }
  })
}

test "duty goes round, so that nobody is ever two turns ahead" {
  play(() => {
    (ann, fay) = (joined("ann"), joined("fay"))
    pool = ["jo", "kim", "lu", "mo", "nat"].map(name => joined(name))
    for number in 1..=5 {
      fay.send(flag(start_thread(ann, "Offer {number}")))
      turns = pool.map(member => Int(member.send(Server.jury.my_duty()).size)).sorted()
      expect turns.sum() == 3 * number and turns[4] - turns[0] <= 1
    }
  })
}

test "a seat stays empty until someone uninvolved joins, or accepts an invitation" {
  play(() => {
    (ann, fay) = (joined("ann"), joined("fay"))
    signed_in("admin").send(Server.people.invite("Never came", "never@example.com", :member))
    offer = start_thread(ann, "Offer")
    fay.send(flag(offer))
    expect not is_juror(ann, offer) and not is_juror(fay, offer)
    expect is_juror(joined("jo"), offer)
    expect is_juror(invited("kim").0, offer)
    expect not is_juror(invited("sam", :steward).0, offer)
    expect is_juror(joined("lu"), offer)
    expect not is_juror(joined("mo"), offer)
  })
}

test "a juror who is disabled or made a steward gives their seat to someone else" {
  play(() => {
    (cast, una, admin) = (town_with_case(), joined("una"), signed_in("admin"))
    jo_id = id_of(admin, "jo")
    admin.send(
      each(Server.people.set_disabled(jo_id, true), Server.people.set_role(jo_id, :steward))
    )
    expect is_juror(una, cast.insult)
  })
}

test "the lot can fall on any of those who have served least" {
  var db = State {}
  db.posts.put("p", Post {
    thread_id: "t",
    number: 1,
    author_id: "ann",
    body: "Hi",
    written_at: Moment.epoch(),
  })

  for id in ["ann", "jo", "kim", "lu"] {
    db.profiles.put(id, Profile { name: "Someone", is_on_roster: true })
  }

  db.seats.put(("earlier", "kim"), Seat { number: 1, due_at: Moment.epoch() })
  db.seats.put(("earlier", "lu"), Seat { number: 2, due_at: Moment.epoch(), status: :replaced })
  expect [0, 1, 2].filter_map(lot => db.next_juror("p", lot)) == ["jo", "lu", "jo"]
}
