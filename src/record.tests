// The membership record.
import tasks
import test_tabs { css }
import server/scenarios { TestClient, anonymous, checkpoint, kill, start, wait }
import ./jury
import ./main { play }
import ./outcomes
import ./people
import ./reset
import ./steward
import ./town { flag, start_thread, town_with_case }
import ./townsfolk {
  accept, admit, admitted, disable, enable, give_role, id_of, invite, invited, joined, mailed_code,
  read_record, signed_in,
}

with scenarios

const ten: [Str] = ["ann", "bo", "cy", "di", "ed", "fay", "gus", "jo", "kim", "lu"]

// Sam disables all but Jo, Kim and Lu, flags a post of Ann's, and enables the rest again.
fn pick_jury(sam: TestClient) {
  post = start_thread(signed_in("ann"), "Offer")
  for name in ten[..7] { disable(sam, name) }
  sam.send(flag(post))
  for name in ten[..7] { enable(sam, name) }
}

test "a member can find out that a steward picked a jury" with test_tabs {
  play(() => {
    (sam, members) = (invited("sam", :steward), ten.map(name => admitted(name)))
    pick_jury(sam)
    tab = members[9].open_tab("/outcomes")
    tab.click("Membership record")
    expect tab.texts(css("tbody tr > :nth-child(2)"))[..14] == List.filled(14, Text("sam"))
    expect tab.texts(css("tbody tr > :nth-child(3)"))[..14]
      == List.filled(7, Text("Enabled")) + List.filled(7, Text("Disabled"))
    expect tab.texts(css("tbody tr > :nth-child(4)"))[..14]
      == (ten[..7] + ten[..7]).reversed().map(name => Text(name))
  })
}

test "someone who has only joined reads the same lines as a steward, even after a restart" {
  play(() => {
    (sam, _, pat) = (invited("sam", :steward), ten.map(name => admitted(name)), joined("pat"))
    earlier = read_record(pat)
    pick_jury(sam)
    added = ten[..7].map(name => "sam disabled {name}") + ten[..7].map(name => "sam enabled {name}")
    expect read_record(pat) == added.reversed() + earlier

    reading = Server.outcomes.membership()
    record = sam.send(reading)
    expect pat.send(reading) == record and not pat.post_call(reading).contains("example.com")
    kill()
    start([])
    expect pat.send(reading) == record and sam.send(reading) == record
    expect anonymous().send(reading) fails e and e.kind is :signed_out
  })
}

test "an invitation is recorded when it's accepted, under whoever sent it last" {
  play(() => {
    (sam, admin, _) = (invited("sam", :steward), signed_in("admin"), joined("kim"))
    disable(sam, "kim")
    enable(sam, "kim")
    admit(sam, "kim")
    earlier = read_record(sam)
    expect earlier
      == ["sam admitted kim", "sam enabled kim", "sam disabled kim", "Admin admitted sam"]

    _ = invite(admin, "mo")
    wait(1m)
    code = invite(sam, "mo")
    expect read_record(sam) == earlier
    anonymous().send(accept(code))
    expect read_record(sam) == [Text("sam admitted mo")] + earlier

    wait(1h)
    later = checkpoint()
    anonymous().send(Server.reset.send_link("mo@example.com"))
    anonymous().send(Server.reset.set_password(mailed_code("mo", later), "another-password"))
    expect read_record(sam).size == 5
  })
}

test "what's refused, changes nothing or concerns a jury adds no line" {
  play(() => {
    (cast, _, _) = (town_with_case(), admitted("una"), joined("pat"))
    (sam, admin) = (invited("sam", :steward), signed_in("admin"))
    (jo_id, earlier) = (id_of(sam, "jo"), read_record(sam))
    admit(sam, "jo")
    enable(sam, "jo")
    give_role(admin, "jo", :member)
    expect cast.jo.send(Server.people.admit(id_of(sam, "pat"))) fails e and e.kind is :forbidden
    expect sam.send(Server.people.set_role(jo_id, :steward)) fails e and e.kind is :forbidden
    expect sam.send(Server.people.set_disabled(id_of(sam, "admin"), true)) fails e
      and e.kind is :forbidden
    cast.jo.send(Server.jury.set_away(true))
    wait(49h)
    sam.send(Server.steward.replace_juror(cast.insult.id, 1))
    expect read_record(sam) == earlier

    give_role(admin, "jo", :steward)
    expect read_record(sam) == [Text("Admin made jo steward")] + earlier
  })
}

test "inviting someone again can't change their role unseen, or change a line about them" {
  play(() => {
    admin = signed_in("admin")
    admin.send(Server.people.invite("Bo", "bo@example.com", :member))
    admin.send(Server.people.invite("Bo", "bo@example.com", :admin))
    expect read_record(admin) == ["Admin made Bo admin"]
    record = admin.send(Server.outcomes.membership())
    admin.send(Server.people.invite("Cy", "bo@example.com", :admin))
    expect admin.send(Server.outcomes.membership()) == record
    admin.send(Server.people.withdraw(id_of(admin, "bo")))
    expect admin.send(Server.outcomes.membership()) == record
  })
}

test "when two stewards do the same thing at once, it's recorded once" {
  is_admitting = each(true, false)
  play(() => {
    (stewards, _) = ([invited("sam", :steward), signed_in("admin")], joined("pat"))
    id = id_of(stewards[0], "pat")
    act = if is_admitting { Server.people.admit(id) } else { Server.people.set_disabled(id, true) }
    simulate(only: [], () => {
      expect tasks.map_index(2, i => stewards[i].post_call(act).status()) == [200, 200]
      expect read_record(stewards[0]).count(line => line.ends_with(" pat")) == 1
    })
  })
}

test "the record starts empty, and has 50 lines to a page" with test_tabs {
  play(() => {
    (_, admin) = (joined("pat"), signed_in("admin"))
    (id, first_look) = (id_of(admin, "pat"), admin.open_tab("/outcomes/membership"))
    expect first_look.is_visible("Nothing has been recorded yet.")
    first_look.close()
    admin.send(Server.people.admit(id))
    wait(25h)
    for number in 2..=50 { admin.send(Server.people.set_disabled(id, number % 2 == 0)) }
    for page in [Int.min_value(), 0, 2, Int.max_value()] {
      expect admin.send(Server.outcomes.membership(page)) fails e and e.kind is :not_found
    }

    admin.send(Server.people.set_role(id, :steward))
    tab = admin.open_tab("/outcomes/membership")
    expect tab.count(css("tbody tr")) == 50
    expect tab.texts(css("tbody tr:first-child > *"))
      == ["Mar 2, 2027, 10:00 AM", "Admin", "Changed role to steward", "pat"]
    tab.click("Next page")
    expect tab.texts(css("tbody tr > *")) == ["Mar 1, 2027, 9:00 AM", "Admin", "Admitted", "pat"]
  })
}
