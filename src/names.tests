import test_tabs { BrowserTab, css, open_tab }
import extra/data_table { Query }
import server/scenarios
import ./dealerships
import ./helpers/accounts { dealer, invitation, signed_in }
import ./helpers/desk { details }
import ./helpers/samples { washer }
import ./machine_list
import ./main { play }
import ./people { Invitation }
import ./records { Sale }
import ./sales

const reason = "A name can't have a tab, a line break or any other control character."

test "a name with a control character is refused, and nothing is saved" with scenarios {
  play(() => {
    (ann, admin) = (dealer("ann", "Northgate"), signed_in("admin"))
    for sale in [
      Sale { ..washer(), customer: "\u{7}" },
      Sale { ..washer(), product: "Aqua\n700" },
    ] {
      expect ann.send(Server.sales.register(sale)) fails e and e.message == reason
    }

    expect admin.send(Server.dealerships.add("Har\u{0}bor")) fails e and e.message == reason
    expect admin.send(Server.people.invite(Invitation {
      ..invitation("cy", :technician),
      name: "C\u{0}y",
    })) fails e and e.message == reason

    expect ann.send(Server.machine_list.find(Query {})).page.total == 0
    expect admin.send(Server.dealerships.list()).size == 1
    expect admin.send(Server.people.list()).size == 2

    sale = Sale { ..washer(), customer: "Zoë O'Neil-李" }
    expect details(ann, ann.send(Server.sales.register(sale))).sale == sale
  })
}

test "just U+0000 to U+001F and U+007F to U+009F are refused" {
  for code in 0..0x2100 {
    is_refused = {
      check_plain("name", "C{Char(code)}y")
      false
    } catch _ {
      true
    }

    expect is_refused == (code is 0..=0x1f | 0x7f..=0x9f)
  }
}

fn expect_refusal(tab: BrowserTab, field: Str, button: Str) {
  tab.type(field, "")
  tab.paste(field, "C\u{7}y")
  tab.click(button)
  expect tab.texts(css(".field-error")) == [reason]
    and tab.attribute(field, "aria-invalid") == "true"
  tab.type(field, "Cy")
}

test "each form refuses such a name beside its field" with scenarios, test_tabs {
  play(() => {
    ann = dealer("ann", "Northgate")
    shop = ann.open_tab("/")
    shop.click("Register a sale")
    for field in [
      "Serial number",
      "Product",
      "Customer's name",
      "Parts warranty, in months",
      "Labor warranty, in months",
    ] {
      shop.type(field, "12")
    }

    for field in ["Product", "Customer's name"] { expect_refusal(shop, field, "Register") }
    shop.click("Register")
    shop.click("Correct sale")
    for field in ["Product", "Customer's name"] { expect_refusal(shop, field, "Save") }

    office = signed_in("admin").open_tab("/dealerships")
    expect_refusal(office, "New dealership", "Add")
    office.click("Rename Northgate")
    expect_refusal(office, "Name", "Save")
    office.click("People")
    office.click("Invite someone")
    office.type("Their email", "cy@example.com")
    expect_refusal(office, "Their name", "Send invitation")

    door = open_tab("/")
    door.click("Create an account")
    door.type("Email", "cy@example.com")
    door.type("Password", "a-password")
    expect_refusal(door, "Name", "Join")
  })
}
