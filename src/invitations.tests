// An invitation never outlasts its sender's right to send it.
import calls { ExportCall }
import test_tabs { css }
import server/scenarios { TestClient, anonymous, checkpoint, kill, start }
import ./account { mailed_code, signed_in }
import ./main { play }
import ./people { admitted, id_of }
import ./record { read_record }
import ./reset
import ./roles { Role }

with scenarios

// Returns the code in the link that's mailed.
fn invite(sender: TestClient, name: Str, role: Role = :member) -> Text {
  since = checkpoint()
  sender.send(Server.people.invite(name, "{name}@example.com", role))
  mailed_code(name, since)
}

fn accept(code: Str) -> ExportCall<()> { Server.reset.set_password(code, "a-password") }

// Returns Lu and her account's id.
fn lu_as(role: Role) -> (TestClient, Text) {
  (lu, admin) = (admitted("lu"), signed_in("admin"))
  lu_id = id_of(admin, "lu")
  admin.send(Server.people.set_role(lu_id, role))
  (lu, lu_id)
}

test "an admin who is disabled or demoted can't get back in by an invitation" with test_tabs {
  is_disabled = each(true, false)
  play(() => {
    ((lu, lu_id), admin) = (lu_as(:admin), signed_in("admin"))
    mos_code = invite(lu, "mo", :admin)
    anonymous().send(accept(invite(lu, "ned")))
    (removing, restoring, line) = if is_disabled {
      (
        Server.people.set_disabled(lu_id, true),
        Server.people.set_disabled(lu_id, false),
        Text("Admin disabled lu"),
      )
    } else {
      (
        Server.people.set_role(lu_id, :steward),
        Server.people.set_role(lu_id, :admin),
        Text("Admin made lu steward"),
      )
    }

    earlier = read_record(admin)
    admin.send(removing)
    expect anonymous().send(accept(mos_code)) fails _
    expect read_record(admin) == [line] + earlier
    expect admin.open_tab("/people").texts(css("tbody tr > :first-child")) == ["Admin", "lu", "ned"]

    admin.send(restoring)
    kill()
    start([])
    expect anonymous().send(accept(mos_code)) fails _
    expect signed_in("ned").send(Server.account.me()).is_admitted

    anonymous().send(accept(invite(admin, "mo", :admin)))
    expect signed_in("mo").send(Server.account.me()).role is :admin
  })
}

test "an invitation survives its sender's promotion, and belongs to whoever sent it last" {
  play(() => {
    ((lu, lu_id), admin) = (lu_as(:steward), signed_in("admin"))
    (_, pats_code) = (invite(lu, "mo"), invite(lu, "pat"))
    mos_code = invite(admin, "mo")
    admin.send(Server.people.set_role(lu_id, :admin))
    anonymous().send(accept(pats_code))
    admin.send(Server.people.set_disabled(lu_id, true))
    anonymous().send(accept(mos_code))
    expect read_record(admin)[..3] == ["Admin admitted mo", "Admin disabled lu", "lu admitted pat"]
  })
}
