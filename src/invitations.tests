// An invitation never outlasts its sender's right to send it.
import calls
import random
import tasks
import test_tabs { css }
import server/scenarios { TestClient, anonymous, kill, start }
import ./account
import ./main { play }
import ./people
import ./outcomes
import ./roles { Role }
import ./town { town }
import ./townsfolk {
  accept, admitted, disable, give_role, id_of, invite, invited, joined, read_record, signed_in,
}

with scenarios

// Returns Lu and her account's id.
fn lu_as(role: Role) -> (TestClient, Text) {
  (lu, admin) = (admitted("lu"), signed_in("admin"))
  give_role(admin, "lu", role)
  (lu, id_of(admin, "lu"))
}

test "an admin who is disabled or demoted can't get back in by an invitation" with test_tabs {
  is_disabled = each(true, false)
  play(() => {
    ((lu, lu_id), admin) = (lu_as(:admin), signed_in("admin"))
    mos_code = invite(lu, "mo", :admin)
    anonymous().send(accept(invite(lu, "ned")))
    (removing, restoring, line) = if is_disabled {
      (
        Server.people.set_disabled(lu_id, true),
        Server.people.set_disabled(lu_id, false),
        Text("Admin disabled lu"),
      )
    } else {
      (
        Server.people.set_role(lu_id, :steward),
        Server.people.set_role(lu_id, :admin),
        Text("Admin made lu steward"),
      )
    }

    earlier = read_record(admin)
    admin.send(removing)
    expect anonymous().send(accept(mos_code)) fails _
    expect read_record(admin) == [line] + earlier
    expect admin.open_tab("/people").texts(css("tbody tr > :first-child")) == ["Admin", "lu", "ned"]

    admin.send(restoring)
    kill()
    start([])
    expect anonymous().send(accept(mos_code)) fails _
    expect signed_in("ned").send(Server.account.me()).is_admitted

    anonymous().send(accept(invite(admin, "mo", :admin)))
    expect signed_in("mo").send(Server.account.me()).role is :admin
  })
}

test "an invitation survives its sender's promotion, and belongs to whoever sent it last" {
  play(() => {
    ((lu, _), admin) = (lu_as(:steward), signed_in("admin"))
    (_, pats_code) = (invite(lu, "mo"), invite(lu, "pat"))
    mos_code = invite(admin, "mo")
    give_role(admin, "lu", :admin)
    anonymous().send(accept(pats_code))
    disable(admin, "lu")
    anonymous().send(accept(mos_code))
    expect read_record(admin)[..3] == ["Admin admitted mo", "Admin disabled lu", "lu admitted pat"]
  })
}

test "a steward's link still works once an admin has promoted the invitee" {
  play(() => {
    (cast, admin) = (town(), signed_in("admin"))
    give_role(admin, "lu", :steward)
    code = invite(cast.lu, "mo")
    give_role(admin, "mo", :admin)
    anonymous().send(accept(code))
    expect signed_in("mo").send(Server.account.me()).role is :admin
    expect read_record(admin)[..2] == ["lu admitted mo", "Admin made mo admin"]
  })
}

test "whoever joins with the name and address of an ended invitation gets nothing from it"
    with test_tabs {
  play(() => {
    (cast, admin) = (town(), signed_in("admin"))
    give_role(admin, "lu", :admin)
    _ = invite(cast.lu, "mo", :admin)
    disable(admin, "lu")
    me = joined("mo").send(Server.account.me())
    expect me.name == "mo" and me.role is :member and not me.is_admitted
    expect admin.open_tab("/steward").is_visible("1 person awaits admission.")
    expect not admin.send(Server.outcomes.membership()).lines.any(line => line.member == "mo")
  })
}

test "an invitation that's sent or accepted as its sender is disabled either comes first or fails" {
  play(() => {
    ((lu, lu_id), admin) = (lu_as(:admin), signed_in("admin"))
    racers = [
      (admin, Server.people.set_disabled(lu_id, true)),
      (anonymous(), accept(invite(lu, "mo", :admin))),
      (lu, Server.people.invite("ned", "ned@example.com", :admin)),
    ]
    simulate(only: [], () => {
      statuses = tasks.map_index(3, i => racers[i].0.post_call(racers[i].1).status())
      (everyone, record) = (admin.send(Server.people.list()), read_record(admin))
      expect record[0] == "Admin disabled lu" and not everyone.any(it => it.is_invited)
      expect everyone.any(it => it.name == "mo") == (statuses[1] == 200)
    })
  })
}

// ## A plain model

data Sender { id: Text, name: Text, role: Role, is_disabled: Bool = false }
data Link { invitee: Text, sender: Text, code: Text, is_live: Bool = true }

fn end_links(edit links: List<Link>, is_ended: fn(Link) -> Bool) {
  for edit link in links {
    if is_ended(link) { link.is_live = false }
  }
}

test "a link works unless it's been sent again, or its sender has since been disabled or demoted" (
  seed: u32,
) {
  play(() => {
    admin = signed_in("admin")
    var rng = random.new(seed), links = List<Link>()
    var senders = [("lu", Role.admin), ("di", Role.steward)].map(((name, role)) => {
      _ = invited(name, role)
      Sender { id: id_of(admin, name), name, role }
    })

    for _ in 0..24 {
      edit sender = senders[rng.below(2)]
      (invitee, role) = (["mo", "ned", "pat"][rng.below(3)], Role.all[rng.below(3)])
      invitee_now = admin.send(Server.people.list()).first_where(it => it.name == invitee)
      match rng.below(8) {
        0 => {
          sender.is_disabled = not sender.is_disabled
          admin.send(Server.people.set_disabled(sender.id, sender.is_disabled))
          if sender.is_disabled { end_links(edit links, it => it.sender == sender.name) }
        }
        1 | 2 => {
          admin.send(Server.people.set_role(sender.id, role))
          if role.rank() < sender.role.rank() {
            end_links(edit links, it => it.sender == sender.name)
          }

          sender.role = role
        }

        // That role is the admin's gift, so the sender needs no right to it.
        3 => if invitee_now is some(it) { admin.send(Server.people.set_role(it.id, role)) }
        else => {
          if sender.is_disabled or sender.role is :member { continue }
          if sender.role is :steward and invitee_now?.role is some(:steward | :admin) { continue }
          offered: Role = if sender.role is :admin { role } else { :member }
          code = invite(signed_in(sender.name), invitee, offered)
          end_links(edit links, it => it.invitee == invitee)
          links.push(Link { invitee, sender: sender.name, code })
        }
      }

      listed = admin.send(Server.people.list()).filter(it => it.is_invited).map(it => it.name)
      expect listed.sorted() == links.filter(it => it.is_live).map(it => it.invitee).sorted()
    }

    for link in links {
      expect (anonymous().post_call(accept(link.code)).status() == 200) == link.is_live
    }
  })
}
