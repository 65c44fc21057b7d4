// What becomes of the invitations that are out when an admin is disabled or demoted.
import server/scenarios { TestClient, anonymous, checkpoint }
import ./account { mailed_code, signed_in }
import ./main { play }
import ./people { id_of, invited }
import ./reset
import ./roles { Role }

with scenarios

// Returns the code in their link.
fn invite(sender: TestClient, name: Str, role: Role) -> Text {
  since = checkpoint()
  sender.send(Server.people.invite(name, "{name}@example.com", role))
  mailed_code(name, since)
}

// Returns whether the link worked.
fn accept(code: Str) -> Bool {
  anonymous().post_call(Server.reset.set_password(code, "a-password")).status() == 200
}

test "disabling an admin ends the invitations to teach or be an admin, whoever sent them" {
  play(() => {
    (ada, (bo, bo_id)) = (signed_in("admin"), invited("bo", :admin))
    (x, s, t) = (invite(bo, "x", :admin), invite(bo, "s", :student), invite(ada, "t", :teacher))
    for is_disabled in [true, false] {
      expect ada.post_call(Server.people.set_disabled(bo_id, is_disabled)).status() == 200
      expect not accept(x) and not accept(t)
    }

    expect accept(s)
    expect accept(invite(ada, "t", :teacher))
    expect signed_in("t").send(Server.account.is_teacher())
  })
}

test "demoting an admin ends an invitation whose role was raised, but not one that was accepted" {
  play(() => {
    (ada, (bo, bo_id)) = (signed_in("admin"), invited("bo", :admin))
    expect accept(invite(bo, "tess", :teacher))
    y = invite(bo, "y", :student)
    expect bo.post_call(Server.people.set_role(id_of(bo, "y"), :admin)).status() == 200
    expect ada.post_call(Server.people.set_role(bo_id, :teacher)).status() == 200
    expect not accept(y)
    expect signed_in("tess").send(Server.account.is_teacher())
  })
}
