// What becomes of the invitations that are out when an admin is disabled or demoted.
import tasks
import test_tabs { css }
import server/scenarios { TestClient, anonymous, checkpoint, wait }
import ./account { mailed_code, signed_in }
import ./main { play }
import ./people { id_of, invited }
import ./reset
import ./roles { Role }

with scenarios

// Returns the code in their link.
fn invite(sender: TestClient, name: Str, role: Role) -> Text {
  since = checkpoint()
  sender.send(Server.people.invite(name, "{name}@example.com", role))
  mailed_code(name, since)
}

// Returns whether the link worked.
fn accept(code: Str) -> Bool {
  anonymous().post_call(Server.reset.set_password(code, "a-password")).status() == 200
}

test "disabling an admin ends the invitations to teach or be an admin, whoever sent them" {
  play(() => {
    (ada, (bo, bo_id)) = (signed_in("admin"), invited("bo", :admin))
    (x, s, t) = (invite(bo, "x", :admin), invite(bo, "s", :student), invite(ada, "t", :teacher))
    for is_disabled in [true, false] {
      expect ada.post_call(Server.people.set_disabled(bo_id, is_disabled)).status() == 200
      expect not accept(x) and not accept(t)
    }

    expect accept(s)
    expect accept(invite(ada, "t", :teacher))
    expect signed_in("t").send(Server.account.is_teacher())
  })
}

test "demoting an admin ends an invitation whose role was raised, but not one that was accepted" {
  play(() => {
    (ada, (bo, bo_id)) = (signed_in("admin"), invited("bo", :admin))
    expect accept(invite(bo, "tess", :teacher))
    y = invite(bo, "y", :student)
    expect bo.post_call(Server.people.set_role(id_of(bo, "y"), :admin)).status() == 200
    expect ada.post_call(Server.people.set_role(bo_id, :teacher)).status() == 200
    expect not accept(y)
    expect signed_in("tess").send(Server.account.is_teacher())
  })
}

type Change = disable | enable | make(Role)

// Returns whether the server accepted it.
fn Change.apply(self, admin: TestClient, id: Str) -> Bool {
  reply = match self {
    :disable | :enable => admin.post_call(Server.people.set_disabled(id, self is :disable))
    :make(role) => admin.post_call(Server.people.set_role(id, role))
  }

  reply.status() == 200
}

test "of all the changes to any account, just an admin's removal ends invitations, and only staff's" {
  set_time_limit(5m)
  (role, has_accepted, is_disabled) = (each(Role.all), each(true, false), each(false, true))
  change = each<Change>(:disable, :enable, :make(:student), :make(:teacher), :make(:admin))
  is_removal = role is :admin and has_accepted and match change {
    :disable => not is_disabled
    :enable => false
    :make(new_role) => new_role is not :admin
  }

  play(() => {
    ada = signed_in("admin")
    bos_code = invite(ada, "bo", role)
    if has_accepted { expect accept(bos_code) }
    if is_disabled { expect Change.disable.apply(ada, id_of(ada, "bo")) }

    // Each role has a live invitation, and a disabled one that could come back.
    codes = Role.all.map(it => invite(ada, "new-{it.name}", it))
    for other in Role.all {
      _ = invite(ada, "held-{other.name}", other)
      expect Change.disable.apply(ada, id_of(ada, "held-{other.name}"))
    }

    expect change.apply(ada, id_of(ada, "bo"))
    listed = ada.send(Server.people.list()).map(it => it.name)
    expect listed.has("bo")
    for i, other in Role.all {
      stays = other is :student or not is_removal
      expect listed.has("new-{other.name}") == stays and listed.has("held-{other.name}") == stays
      expect accept(codes[i]) == stays
    }
  })
}

test "an admin who is being removed can't slip an invitation in" {
  removal = each<Change>(:disable, :make(:teacher))
  play(() => {
    (ada, (bo, bo_id)) = (signed_in("admin"), invited("bo", :admin))
    _ = invite(bo, "y", :student)
    y_id = id_of(bo, "y")
    simulate(only: [], () => {
      were_accepted = tasks.map_index(3, i => match i {
        0 => removal.apply(ada, bo_id)
        1 => Change.make(:admin).apply(bo, y_id)
        else => bo.post_call(Server.people.invite("x", "x@example.com", :admin)).status() == 200
      })

      expect were_accepted[0]
      expect ada.send(Server.people.list()).all(it => not it.is_invited or it.role is :student)
    })
  })
}

test "the People screen names the invitations that ended, until they're sent again" with test_tabs {
  play(() => {
    (ada, (bo, _)) = (signed_in("admin"), invited("bo", :admin))
    _ = (invite(bo, "x", :admin), invite(bo, "s", :student), invite(ada, "t", :teacher))
    (office, named) = (ada.open_tab("/people"), css("[role=alert] li"))
    both: List<Text> = ["x (x@example.com), admin", "t (t@example.com), teacher"]
    office.set_network(each(:ok, :lost_reply(1)))
    office.click("Disable bo@example.com")
    wait(45s)
    expect office.texts(named) == both and office.is_focused(css(".alert.warning"))
    expect office.texts(css(".list small")) == ["admin", "admin", "student, invited"]

    office.click("Enable bo@example.com")
    office.type("Their name", "t")
    office.type("Their email", "t@example.com")
    office.type("Their role", "teacher")
    office.click("Invite")
    expect office.texts(named) == ["x (x@example.com), admin"]
    office.click("Make bo@example.com teacher")
    expect office.texts(named) == both
  })
}
