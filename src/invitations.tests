// What becomes of a manager's invitations when that manager is removed.
import calls { ExportCall }
import server/scenarios { TestClient, anonymous, checkpoint, kill, start }
import ./account { mailed_code, signed_in }
import ./main { play }
import ./people
import ./people { id_of, invited }
import ./reset
import ./roles { Role }

with scenarios

// Returns the code in the link that's mailed.
fn invite(sender: TestClient, name: Str, role: Role) -> Text {
  since = checkpoint()
  sender.send(Server.people.invite(name, "{name}@example.com", role))
  mailed_code(name, since)
}

// Uses a link, and returns whether it worked.
fn accept(code: Str) -> Bool {
  anonymous().send(Server.reset.set_password(code, "a-password")) catch refusal {
    expect refusal.code == "bad-link"
    return false
  }

  true
}

fn invitees(manager: TestClient) -> List<Text> {
  manager.send(Server.people.list()).filter(it => it.is_invited).map(it => copy it.name).sorted()
}

type Removal = disabled | made_a_rider | made_a_customer

fn removing(id: Str, removal: Removal) -> ExportCall<()> {
  match removal {
    :disabled => Server.people.set_disabled(id, true)
    :made_a_rider => Server.people.set_role(id, :rider)
    :made_a_customer => Server.people.set_role(id, :customer)
  }
}

test "a removed manager's invitations go for good, and other people's stay" {
  play(() => {
    ((mo, mo_id), (uche, _)) = (invited("mo", :manager), invited("uche", :manager))
    (a, b, c) = (invite(mo, "a", :manager), invite(mo, "b", :rider), invite(uche, "c", :rider))
    expect accept(invite(mo, "d", :rider))

    uche.send(removing(mo_id, each(Removal.disabled, :made_a_rider, :made_a_customer)))
    expect not accept(a) and not accept(b)
    expect invitees(uche) == ["c"] and accept(c)
    expect signed_in("d").send(Server.account.me()).role is :rider

    uche.send(Server.people.set_disabled(mo_id, false))
    uche.send(Server.people.set_role(mo_id, :manager))
    expect not accept(a)
    kill()
    start([])
    expect not accept(a) and invitees(uche) == []
    expect accept(invite(uche, "b", :rider))
  })
}

test "an invitation belongs to whoever sent it last" {
  play(() => {
    ((mo, mo_id), (uche, _)) = (invited("mo", :manager), invited("uche", :manager))
    _ = invite(mo, "a", each(:rider, :manager))
    newer = invite(uche, "a", :rider)
    uche.send(removing(mo_id, :disabled))
    expect accept(newer)
  })
}

test "an invitation is still its sender's after its role is changed" {
  play(() => {
    ((mo, mo_id), (uche, _)) = (invited("mo", :manager), invited("uche", :manager))
    (code, (_, rex_id)) = (invite(mo, "a", :rider), invited("rex", :rider))
    mo.send(Server.people.set_role(id_of(mo, "a"), :manager))
    uche.send(removing(rex_id, :disabled))
    expect invitees(uche) == ["a"]
    uche.send(removing(mo_id, :disabled))
    expect not accept(code)
  })
}
