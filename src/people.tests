import test_tabs { css }
import server/scenarios { anonymous, checkpoint }
import ./account
import ./main { play }
import ./people
import ./townsfolk {
  accept, admitted, disable, give_role, id_of, invited, joined, mailed_code, signed_in,
}

test "an admin invites someone as a steward, demotes them, and disables them"
    with scenarios, test_tabs {
  play(() => {
    (office, since) = (signed_in("admin").open_tab("/account"), checkpoint())
    office.click("People")
    office.type("Their name", "ann")
    office.type("Their email", "ann@example.com")
    office.type("Their role", "steward")
    office.click("Invite")
    expect office.texts(css("tbody .status")) == ["Active", "Invited"]
    anonymous().send(accept(mailed_code("ann", since)))

    ann = signed_in("ann")
    expect ann.send(Server.people.list()).size == 2
    office.click("Change ann@example.com")
    office.click("Make member")
    expect ann.send(Server.people.list()) fails e and e.kind is :forbidden
    office.click("Change ann@example.com")
    office.click("Disable")
    expect office.texts(css("tbody .status")) == ["Active", "Disabled"]
    expect ann.send(Server.people.list()) fails e and e.kind is :signed_out
  })
}

test "a steward can't give a role, or change their equals or an admin" with scenarios {
  play(() => {
    (ann, _) = (invited("ann", :steward), invited("bo", :steward))
    inviting = Server.people.invite("cy", "cy@example.com", :steward)
    expect ann.send(inviting) fails e and e.kind is :forbidden
    for person in ann.send(Server.people.list()) {
      expect ann.send(Server.people.set_disabled(person.id, true)) fails e and e.kind is :forbidden
    }
  })
}

test "an admin can disable another, even the first, but not themselves" with scenarios {
  play(() => {
    (ann, first) = (invited("ann", :admin), signed_in("admin"))
    disable(ann, "admin")
    expect first.send(Server.people.list()) fails e and e.kind is :signed_out
    expect ann.send(Server.people.set_disabled(id_of(ann, "ann"), true)) fails e
      and e.kind is :forbidden
  })
}

test "members are on the roster however they were admitted, and stewards aren't" with scenarios {
  play(() => {
    (admin, bo) = (signed_in("admin"), invited("bo"))
    expect admitted("ann").send(Server.account.me()).is_on_roster
    expect not joined("cy").send(Server.account.me()).is_on_roster
    expect bo.send(Server.account.me()).is_on_roster
    expect not admin.send(Server.account.me()).is_on_roster
    give_role(admin, "bo", :steward)
    expect not bo.send(Server.account.me()).is_on_roster
  })
}
