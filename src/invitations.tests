// What becomes of an admin's invitations when they're disabled or given another role.
import calls { Edit }
import test_tabs { css }
import server/scenarios { TestClient, anonymous, checkpoint, kill, start, wait }
import ./account { mailed_code, signed_in }
import ./main { play }
import ./people { Invitation, Position, id_of, invited }
import ./reset
import ./roles { Role }

with scenarios

fn invitation(name: Str, role: Role) -> Invitation {
  Invitation { name, email: "{name}@example.com", position: Position { role } }
}

// Returns the code in their link.
fn invite(sender: TestClient, name: Str, role: Role) -> Text {
  since = checkpoint()
  sender.send(Server.people.invite(invitation(name, role)))
  mailed_code(name, since)
}

fn accept(code: Str) {
  anonymous().send(Server.reset.set_password(code, "a-password"))
}

fn listed(admin: TestClient) -> List<Text> {
  admin.send(Server.people.list()).map(it => it.name).sorted()
}

fn give_role(admin: TestClient, id: Str, was: Role, role: Role) {
  _ = admin.send(Server.people.set_position(id, Edit.of(Position { role: was }, Position { role })))
}

test "disabling or demoting an admin withdraws their invitations for good, and nobody else's"
    with test_tabs {
  is_demoted = each(false, true)
  play(() => {
    (first, (second, second_id)) = (signed_in("admin"), invited("sue", :admin))
    codes = [invite(second, "spare", :admin), invite(second, "tom", :technician)]
    unas_code = invite(first, "una", :technician)
    office = first.open_tab("/people")
    office.click("Manage sue@example.com")
    if is_demoted {
      office.click("Change role")
      office.type("Their role", "Technician")
      office.click("Save")
    } else {
      office.click("Disable")
    }

    expect office.texts(css("tbody strong")).sorted() == ["Admin", "sue", "una"]
    for code in codes { expect accept(code) fails e and e.code == "bad-link" }

    kill()
    start([])
    if is_demoted {
      give_role(first, second_id, :technician, :admin)
    } else {
      first.send(Server.people.set_disabled(second_id, false))
    }

    wait(11m)
    since = checkpoint()
    for name in ["spare", "tom"] {
      anonymous().send(Server.reset.send_link("{name}@example.com"))
    }

    wait(1m)
    expect since.outgoing_calls("MAIL").is_empty()
    for code in codes { expect accept(code) fails e and e.code == "bad-link" }
    expect listed(first) == ["Admin", "sue", "una"]
    accept(unas_code)
    expect signed_in("una").send(Server.account.profile()).role is :technician
  })
}

test "an account that's in use stays, and so does an invitation that another admin sent again" {
  role = each(Role.technician, :admin)
  play(() => {
    (first, (second, second_id)) = (signed_in("admin"), invited("sue", :admin))
    accept(invite(second, "tom", role))
    (tom, older_code) = (signed_in("tom"), invite(second, "vic", role))
    newer_code = invite(first, "vic", role)
    first.send(Server.people.set_disabled(second_id, true))

    expect tom.send(Server.account.profile()).role == role
    expect accept(older_code) fails e and e.code == "bad-link"
    accept(newer_code)
    expect signed_in("vic").send(Server.account.profile()).role == role
  })
}
