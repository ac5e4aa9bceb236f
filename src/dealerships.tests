import test_tabs { css }
import server/scenarios
import ./helpers/accounts { invited, signed_in }
import ./main { play }

test "an admin adds and renames dealerships, but never to a name that's taken"
    with scenarios, test_tabs {
  play(() => {
    tab = signed_in("admin").open_tab("/dealerships")
    for name in ["Northgate", "Harbor", "harbor"] {
      tab.type("New dealership", name)
      tab.click("Add")
    }

    expect tab.is_visible("There's already a dealership with that name.")
    expect tab.texts(css(".list strong")) == ["Harbor", "Northgate"]

    tab.click("Rename Northgate")
    tab.type("Name", "HARBOR")
    tab.click("Save")
    expect tab.has_text(css(".list"), "There's already a dealership with that name.")
    tab.type("Name", "Eastgate")
    tab.click("Save")
    expect tab.texts(css(".list strong")) == ["Eastgate", "Harbor"]
  })
}

test "nobody else can list or add dealerships" with scenarios {
  play(() => {
    (tess, _) = invited("tess", :technician)
    expect tess.send(Server.dealerships.list()) fails e and e.kind is :forbidden
    expect tess.send(Server.dealerships.add("Mine")) fails e and e.kind is :forbidden
  })
}
