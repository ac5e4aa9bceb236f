import test_tabs { css }
import server/scenarios { checkpoint }
import ./account
import ./dealerships
import ./helpers/accounts { accept, id_of, invitation, invited, joined, mailed_code, signed_in }
import ./helpers/repair_jobs { rosas_job }
import ./main { play }
import ./people

test "an admin invites a dealer to a dealership, and later disables them"
    with scenarios, test_tabs {
  play(() => {
    (admin, since) = (signed_in("admin"), checkpoint())
    _ = admin.send(Server.dealerships.add("Northgate"))
    office = admin.open_tab("/people")
    office.click("Invite someone")
    office.type("Their name", "ann")
    office.type("Their email", "ann@example.com")
    office.click("Send invitation")
    expect office.is_visible("Choose the dealership that they work for.")
    office.type("Their dealership", "Northgate")
    office.click("Send invitation")
    accept(mailed_code("ann", since))

    ann = signed_in("ann")
    profile = ann.send(Server.account.profile())
    expect profile.role is :dealer and profile.dealership == "Northgate"
    office.click("Manage ann@example.com")
    office.click("Disable")
    expect ann.send(Server.account.profile()) fails e and e.kind is :signed_out
  })
}

test "a dealer who's enabled again has to sign in afresh, and has their machines back"
    with scenarios, test_tabs {
  play(() => {
    job = rosas_job()
    (office, marks) = (signed_in("admin").open_tab("/people"), css("tbody .badge.danger"))
    office.click("Manage ann@example.com")
    office.click("Disable")
    expect office.texts(marks) == ["Disabled"]
    office.click("Manage ann@example.com")
    office.click("Enable")
    expect office.texts(marks) == []
    expect job.dealer.send(Server.account.profile()) fails e and e.kind is :signed_out
    expect signed_in("ann").open_tab("/").texts(css("tbody .serial")) == ["WM-1001"]
  })
}

test "a dealer who becomes a technician leaves their dealership" with scenarios, test_tabs {
  play(() => {
    admin = signed_in("admin")
    (ann, _) = invited("ann", :dealer, admin.send(Server.dealerships.add("Northgate")))
    office = admin.open_tab("/people")
    office.click("Manage ann@example.com")
    office.click("Change role")
    office.type("Their role", "Technician")
    office.click("Save")
    expect office.texts(css("tbody .badge")) == ["Technician", "Admin"]
    profile = ann.send(Server.account.profile())
    expect profile.role is :technician and profile.dealership is none
  })
}

test "a technician can't invite anyone, give a role or disable an account" with scenarios {
  play(() => {
    ((ann, _), _) = (invited("ann", :technician), joined("bo"))
    position = Position { role: :admin }
    inviting = Server.people.invite(invitation("cy", :admin))
    expect ann.send(inviting) fails e and e.kind is :forbidden
    for person in signed_in("admin").send(Server.people.list()) {
      promoting = Server.people.set_position(person.id, Edit.of(person.position, position))
      expect ann.send(promoting) fails e and e.kind is :forbidden
      expect ann.send(Server.people.set_disabled(person.id, true)) fails e and e.kind is :forbidden
    }
  })
}

test "an admin can't make themselves a technician" with scenarios {
  play(() => {
    admin = signed_in("admin")
    change = Edit.of(Position { role: :admin }, Position { role: :technician })
    expect admin.send(Server.people.set_position(id_of(admin, "admin"), change)) fails e
      and e.kind is :forbidden
  })
}

test "an admin can disable another, even the first, but not themselves" with scenarios {
  play(() => {
    ((ann, ann_id), first) = (invited("ann", :admin), signed_in("admin"))
    ann.send(Server.people.set_disabled(id_of(ann, "admin"), true))
    expect first.send(Server.people.list()) fails e and e.kind is :signed_out
    expect ann.send(Server.people.set_disabled(ann_id, true)) fails e and e.kind is :forbidden
  })
}
