import extra/data_table { Query }
import server/scenarios
import ./account { signed_in }
import ./dealerships
import ./desk { dealer, details, washer }
import ./machine_list
import ./main { play }
import ./people { Invitation, Position }
import ./records { Sale }
import ./sales

const reason = "A name can't have a tab, a line break or any other control character."

fn invitation_for(name: Str) -> Invitation {
  Invitation { name, email: "cy@example.com", position: Position { role: :technician } }
}

test "a name with a control character is refused, and nothing is saved" with scenarios {
  play(() => {
    (ann, admin) = (dealer("ann", "Northgate"), signed_in("admin"))
    for sale in [
      Sale { ..washer(), customer: "\u{7}" },
      Sale { ..washer(), product: "Aqua\n700" },
    ] {
      expect ann.send(Server.sales.register(sale)) fails e and e.message == reason
    }

    expect admin.send(Server.dealerships.add("South\u{0}gate")) fails e and e.message == reason
    expect admin.send(Server.people.invite(invitation_for("C\u{0}y"))) fails e
      and e.message == reason
    expect ann.send(Server.machine_list.find(Query {})).page.total == 0
    expect admin.send(Server.dealerships.list()).size == 1
    expect admin.send(Server.people.list()).size == 2

    sale = Sale { ..washer(), customer: "Zoë O'Neil-李" }
    expect details(ann, ann.send(Server.sales.register(sale))).sale == sale
  })
}
