// Nobody is called until a steward has admitted them.
import server/scenarios
import ./account { joined, signed_in }
import ./main { play }
import ./people { invited }
import ./town { flag, is_juror, start_thread }

with scenarios

test "an author's spare accounts aren't called, though they've served least" {
  play(() => {
    ann = invited("ann").0
    others = ["bo", "cy", "di", "ed", "fay", "gus", "hal", "jo", "kim"].map(name => invited(name).0)

    // This gives each of the nine a turn.
    admin = signed_in("admin")
    for number in 1..=3 { admin.send(flag(start_thread(ann, "Earlier {number}"))) }

    post = start_thread(ann, "Offer")
    spares = ["ann-a", "ann-b", "ann-c"].map(name => joined(name))
    spares[0].send(flag(post))
    expect spares.count(spare => is_juror(spare, post)) == 0
    expect others.count(member => is_juror(member, post)) == 3
  })
}
