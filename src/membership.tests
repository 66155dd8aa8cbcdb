// The membership record.
import test_tabs { css }
import server/scenarios { TestClient }
import ./account { signed_in }
import ./main { play }
import ./people { admitted, id_of, invited }
import ./town { flag, start_thread }

with scenarios

const ten: [Str] = ["ann", "bo", "cy", "di", "ed", "fay", "gus", "jo", "kim", "lu"]

// Sam disables all but Jo, Kim and Lu, flags a post of Ann's, and enables the rest again.
fn pick_jury(sam: TestClient) {
  post = start_thread(signed_in("ann"), "Offer")
  for name in ten[..7] { sam.send(Server.people.set_disabled(id_of(sam, name), true)) }
  sam.send(flag(post))
  for name in ten[..7] {
    sam.send(Server.people.set_disabled(id_of(sam, name), false))
  }
}

test "a member can find out that a steward picked a jury" with test_tabs {
  play(() => {
    (sam, members) = (invited("sam", :steward).0, ten.map(name => admitted(name)))
    pick_jury(sam)
    tab = members[9].open_tab("/outcomes")
    tab.click("Membership record")
    expect tab.texts(css("tbody tr > :nth-child(2)"))[..14] == List.filled(14, Text("sam"))
    expect tab.texts(css("tbody tr > :nth-child(3)"))[..14]
      == List.filled(7, Text("Enabled")) + List.filled(7, Text("Disabled"))
    expect tab.texts(css("tbody tr > :nth-child(4)"))[..14]
      == (ten[..7] + ten[..7]).reversed().map(name => Text(name))
  })
}
