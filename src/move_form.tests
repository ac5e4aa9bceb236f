// Moving a fault through the page.
import calls { Seen }
import test_tabs { BrowserTab, css }
import server/scenarios { kill, start, wait }
import ./faults
import ./helpers/accounts { signed_in }
import ./helpers/repair_jobs { expect_moved_once, rosas_and_ivos, rosas_job }
import ./helpers/samples { ivos_sale, washer }
import ./main { play }
import ./records { Sale }
import ./sales

with scenarios, test_tabs

const search_box = "Machine to move it to"

// This stops just short of confirming.
fn choose_ivos(tab: BrowserTab, fault_name: Str) {
  tab.click("Move {fault_name}")
  tab.type(search_box, "wm 1010")
  tab.click(css("[role=option]"))
}

fn end_dates(tab: BrowserTab) -> List<Text> { tab.texts(css(".coverage .total .date")) }

test "a technician finds the right machine, looks it over and moves a fault there" {
  play(() => {
    (rosas, ivos) = rosas_and_ivos()
    tab = rosas.technician.open_tab("/machines/{rosas.machine_id}")
    choose_ivos(tab, "Door seal")
    expect tab.texts(css("dialog dd")) == ["Aqua 700 washer", "WM-1010", "Ivo Lind", "Northgate"]
    tab.click("Move fault")
    expect tab.address() == "/machines/{ivos.machine_id}" and tab.count(css("dialog")) == 0
    if each(false, true) {
      kill()
      start([])
      tab.reload()
    }

    expect tab.texts(css(".fault :is(h3, .facts li, .badge)")) == [
      "Door seal", "Reported Jun 1, 2026", "Workshop Jun 1 – Jun 7, 2026 (7 days)",
      "Warranty pays", "Warranty pays",
    ]
    expect end_dates(tab) == ["Mar 2, 2028", "Mar 3, 2027"] and tab.is_visible("3 days left")

    tab.visit("/machines/{rosas.machine_id}")
    expect end_dates(tab) == ["Feb 12, 2028", "Feb 9, 2027"]
    expect tab.texts(css("[aria-label=Pump] .badge")) == ["Warranty pays", "Customer pays"]
    tab.click("Faults")
    expect tab.texts(css("tbody .serial")) == ["WM-1001", "WM-1001", "WM-1010"]
  })
}

test "after a lost reply the fault has moved once, and its new screen opens" {
  play(() => {
    (rosas, ivos) = rosas_and_ivos()
    tab = rosas.technician.open_tab("/machines/{rosas.machine_id}")
    choose_ivos(tab, "Door seal")
    tab.set_network(:lost_reply(1))
    tab.click("Move fault")
    wait(45s)
    expect tab.address() == "/machines/{ivos.machine_id}"
    expect tab.texts(css("[role=alert]")).all(it => it.is_empty())
    expect_moved_once(rosas, ivos)
  })
}

test "each of many machines that are alike can be reached, but the fault's own can't be picked" {
  play(() => {
    rosas = rosas_job()
    for number in 2..=7 {
      _ = rosas.dealer.send(Server.sales.register(washer("WM-100{number}")))
    }

    (tab, serials) =
      (rosas.technician.open_tab("/machines/{rosas.machine_id}"), css("[role=option] .serial"))
    tab.click("Move Belt")
    tab.type(search_box, "marin")
    expect tab.texts(serials) == ["WM-1007", "WM-1006", "WM-1005", "WM-1004", "WM-1003"]
    tab.click(css("dialog nav button", text: "2"))
    expect tab.texts(serials) == ["WM-1002", "WM-1001"]
    expect tab.texts(css("[aria-disabled=true] .serial")) == ["WM-1001"]

    tab.type(search_box, "wm1004")
    tab.press("enter")
    expect tab.texts(css("dialog .serial")) == ["WM-1004"]
    tab.click("Choose another machine")
    tab.type(search_box, "oven")
    expect tab.is_visible("No matches")
    tab.click("Cancel")
    expect tab.count(css("dialog")) == 0 and tab.count(css(".fault")) == 3
  })
}

// ## Enter, while the search's answer is on its way

const confirming = css("dialog .particulars .serial")

// Door seal is about to be moved, and the list has WM-1010 first.
fn open_picker() -> BrowserTab {
  (rosas, _) = rosas_and_ivos()
  cys = Sale { ..washer("WM-1100", "2025-12-01"), customer: "Cy South" }
  _ = rosas.dealer.send(Server.sales.register(cys))
  tab = rosas.technician.open_tab("/machines/{rosas.machine_id}")
  tab.click("Move Door seal")
  expect tab.texts(css("[role=option] .serial")) == ["WM-1010", "WM-1001", "WM-1100"]
  tab
}

test "a scanner's Enter picks nothing until the answer has come, and then only what matches" {
  (scanned, is_offline) = each(("WM-1100", false), ("ZZZ", false), ("WM-1100", true))
  play(() => {
    tab = open_picker()
    if is_offline {
      tab.set_network(:offline)
    } else {
      tab.set_network(:late_reply(2s), only: scanned)
    }

    tab.paste(search_box, scanned)
    tab.press("enter")
    expect tab.texts(confirming) == []
    wait(if is_offline { 45s } else { 3s })
    tab.press("enter")
    expect tab.texts(confirming) == if is_offline or scanned == "ZZZ" { [] } else { ["WM-1100"] }
  })
}

type Search = everything | cy | ivo | both | own | nothing

table Search.text(self) -> Str {
  :everything => "aqua"
  :cy         => "WM-1100"
  :ivo        => "lind"
  :both       => "wm 10"
  :own        => "WM-1001"
  :nothing    => "ZZZ"
}

// The machines that match, apart from the one that the fault is on.
fn Search.targets(self) -> List<Text> {
  match self {
    :everything | :both => ["WM-1010", "WM-1100"]
    :cy => ["WM-1100"]
    :ivo => ["WM-1010"]
    :own | :nothing => []
  }
}

type Network = quick | slow | down
type Key = down | up | pause

// A search is pasted, some keys follow it, and then Enter. A hurried one doesn't wait for the last
// one's answer.
data Attempt { search: Search, network: Network, keys: List<Key>, is_hurried: Bool = false }
  where keys.size <= 2

type Attempts = List<Attempt> where it.size <= 4

test "whatever is pasted and however late it's answered, Enter picks only a machine that matches" (
  attempts: Attempts,
) {
  set_time_limit(5m)
  play(() => {
    tab = open_picker()
    scans = [Search.cy, :nothing].map(search => Attempt { search, network: :slow, keys: [] })
    for Attempt { search, network, keys, is_hurried } in attempts + scans {
      if not is_hurried { wait(3s) }
      match network {
        :quick => tab.set_network(:ok)
        :slow => tab.set_network(:late_reply(2s), only: "machine_list/find", optional: true)
        :down => tab.set_network(:offline)
      }

      tab.press_in(search_box, "ctrl+a")
      tab.paste(search_box, search.text())
      expect tab.value(search_box) == search.text()
      for key in keys {
        if key is :pause { wait(1.5s) } else { tab.press(key.name) }
      }

      tab.press("enter")
      if tab.texts(confirming) is [picked] {
        expect search.targets().has(picked)
        tab.click("Choose another machine")
      }
    }

    // Once the answer has come, Enter does pick.
    tab.set_network(:ok)
    tab.type(search_box, "south")
    wait(45s)
    tab.press("enter")
    expect tab.texts(confirming) == ["WM-1100"]
  })
}

test "only a technician has a button for moving, and not on a closed fault" {
  play(() => {
    rosas = rosas_job()
    _ = rosas.close("Pump", 120.50, 80)
    address = "/machines/{rosas.machine_id}"
    tab = rosas.technician.open_tab(address)
    expect tab.is_visible("Move Belt") and not tab.is_visible("Move Pump")
    for client in [copy rosas.dealer, signed_in("admin")] {
      expect not client.open_tab(address).is_visible("Move Belt")
    }
  })
}

test "a form that was left open is refused once its fault or the chosen sale has changed" {
  reason = each("already been closed", "this has changed", "has been removed")
  play(() => {
    (rosas, ivos) = rosas_and_ivos()
    tab = rosas.technician.open_tab("/machines/{rosas.machine_id}")
    choose_ivos(tab, "Belt")
    if reason == "already been closed" {
      _ = rosas.close("Belt", 1, 1)
    } else if reason == "has been removed" {
      signed_in("admin").send(Server.sales.remove(ivos.machine_id, Seen.of(ivos_sale())))
    } else {
      rosas.technician.send(
        Server.faults.check_in(rosas.machine_id, rosas.fault("Belt").id, Seen.of([]))
      )
    }

    wait(15s)
    tab.click("Move fault")
    expect tab.screen().contains(reason) and not tab.screen().contains("You had typed")
    expect tab.address() == "/machines/{rosas.machine_id}" and tab.count(css(".fault")) == 3
  })
}
