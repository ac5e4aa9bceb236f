// These start from what an earlier release really saved, on January 8, 2027. Ann, of "North\tgate",
// registered a washer, removed it, and registered it again as `tabbed`. "C\ty" was invited.
import calls { Edit, Seen }
import test_tabs { css }
import extra/data_table { Query }
import server/scenarios { anonymous, checkpoint }
import ./dealerships
import ./faults
import ./helpers/accounts { accept, invitation, invited, mailed_code, signed_in }
import ./helpers/desk { details }
import ./helpers/forms { fill_in_closing }
import ./helpers/samples { washer }
import ./machine_list
import ./main { play_on }
import ./people { Invitation, Position }
import ./records { Change, Sale }
import ./reset
import ./sales

with scenarios, test_tabs

const first_file: [u8] = embed "../test/earlier_data/state.0"
const second_file: [u8] = embed "../test/earlier_data/state.1"

fn tabbed() -> Sale {
  Sale { ..washer(), product: "Aqua\n700", customer: "Rosa\tMarin" }
}

// No password matches a hash that was made outside the tests.
fn reset_password(name: Str) {
  since = checkpoint()
  anonymous().send(Server.reset.send_link("{name}@example.com"))
  accept(mailed_code(name, since))
}

// The scene is given the machine's id.
fn play_on_earlier_data(scene: fn(Str)) {
  play_on([("data/state.0", first_file), ("data/state.1", second_file)], () => {
    for name in ["admin", "ann"] { reset_password(name) }
    scene(signed_in("ann").send(Server.machine_list.find(Query {})).page.rows[0].id)
  })
}

test "saved names that have control characters still open, and block no other change" {
  play_on_earlier_data(id => {
    admin = signed_in("admin")
    tab = admin.open_tab("/machines/{id}")
    tab.click("Correct sale")
    tab.type("Labor warranty, in months", "24")
    tab.click("Save")
    longer = Sale { ..tabbed(), labor_months: 24 }
    expect details(admin, id).sale == longer

    (still_odd, mended) =
      (Sale { ..longer, customer: "Rosa\tPark" }, Sale { ..longer, customer: "Rosa Park" })
    expect admin.send(Server.sales.correct(id, Edit.of(longer, still_odd))) fails e
      and e.field == "customer"
    expect admin.send(Server.sales.correct(id, Edit.of(longer, mended))) == mended

    shop = copy admin.send(Server.dealerships.list())[0]
    expect admin.send(Server.dealerships.rename(shop.id, Edit.of(shop.name, shop.name)))
      == "North\tgate"
    again = Invitation { ..invitation("cy", :dealer, shop.id), name: "C\ty" }
    admin.send(Server.people.invite(again))
  })
}

test "a saved sale's 14 days count from when it was registered" {
  play_on_earlier_data(id => {
    ann = signed_in("ann")
    expect ann.open_tab("/machines/{id}")
      .has_text(css(".last-day-to-correct"), "corrections was Jan 22, 2027.")
    expect ann.send(Server.sales.correct(id, Edit.of(tabbed(), washer()))) fails e
      and e.kind is :forbidden
  })
}

test "a sale that an earlier release removed is shown too" {
  play_on_earlier_data(id => {
    shown = details(signed_in("ann"), id).removed_sales
    expect shown.map(it => it.history.map(event => event.change))
      == [[Change.sale(washer(), none), Change.sale(none, washer())]]
  })
}

test "an earlier release's invitation is withdrawn when any admin is disabled or demoted" {
  is_demoted = each(false, true)
  play_on_earlier_data(_ => {
    admin = signed_in("admin")
    (sue_id, tom_id) = (invited("sue", :admin).1, invited("tom", :technician).1)
    position = Position { role: :admin }
    admin.send(Server.people.set_disabled(tom_id, true))
    _ = admin.send(Server.people.set_position(sue_id, Edit.of(position, position)))
    expect admin.send(Server.people.list()).filter(it => it.is_invited).map(it => it.email)
      == ["cy@example.com"]

    if is_demoted {
      demotion = Edit.of(position, Position { role: :technician })
      _ = admin.send(Server.people.set_position(sue_id, demotion))
    } else {
      admin.send(Server.people.set_disabled(sue_id, true))
    }

    expect admin.send(Server.people.list()).map(it => it.name) == ["Admin", "ann", "sue", "tom"]
  })
}

// The last release before bills saved these. They have the washer, and a fault that Tess recorded.
const first_faults_file: [u8] = embed "../test/earlier_faults/state.0"
const second_faults_file: [u8] = embed "../test/earlier_faults/state.1"

test "a fault that an earlier release saved isn't closed, and can be billed" {
  play_on([("data/state.0", first_faults_file), ("data/state.1", second_faults_file)], () => {
    reset_password("tess")
    tab = signed_in("tess").open_tab("/faults")
    expect tab.texts(css(".billing")) == ["Not closed"]
    tab.click("Aqua 700 washer")
    fill_in_closing(tab, "Door seal")
    tab.click("Issue bill")
    tab.click("See bill 1")
    expect tab.texts(css(".stats dd")) == ["20.00", "0.00"]
  })
}

test "a fault that an earlier release saved can be moved" {
  play_on([("data/state.0", first_faults_file), ("data/state.1", second_faults_file)], () => {
    for name in ["ann", "tess"] { reset_password(name) }
    tess = signed_in("tess")
    before = details(tess, tess.send(Server.machine_list.find(Query {})).page.rows[0].id)
    id = signed_in("ann").send(Server.sales.register(washer("WM-1010")))
    tess.send(
      Server.faults.move(before.id, before.faults[0].id, Seen.of(before.faults[0].fault), id)
    )
    expect details(tess, id).faults == before.faults
    expect details(tess, before.id).history[1..] == before.history
  })
}
