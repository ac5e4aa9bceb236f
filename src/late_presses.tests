// A technician's press that's held up on the network, while a colleague works on the same machine.
import test_tabs { BrowserTab, css }
import server/scenarios { becomes_true, wait }
import ./faults
import ./helpers/accounts { dealer, technician }
import ./helpers/desk { details }
import ./helpers/forms { type_costs }
import ./helpers/samples { fault_on, stay, washer }
import ./machine_details { MachineDetails }
import ./main { play }
import ./records { Fault }
import ./sales

with scenarios, test_tabs

// Tess opens a machine that has these faults, on a slow network. This returns its id and her tab.
fn slow_screen(reported: [Fault]) -> (Text, BrowserTab) {
  (ann, tess) = (dealer("ann", "Northgate"), technician("tess"))
  id = ann.send(Server.sales.register(washer()))
  _ = ann.send(Server.sales.register(washer("WM-1010")))
  for fault in reported { tess.send(Server.faults.record(id, fault)) }
  tab = tess.open_tab("/machines/{id}")
  tab.set_network(:late_request(5s))
  (id, tab)
}

test "a late hand-back doesn't end a second visit on the same day" {
  play(() => {
    (id, slow) = slow_screen([fault_on("2027-03-01", [stay("2027-03-01")], "Pump")])
    tom = technician("tom")
    bench = tom.open_tab("/machines/{id}")
    slow.click("Hand back today: WM-1001")
    bench.click("Hand back today: WM-1001")
    bench.click("Check in today for Pump")
    wait(20s)
    expect details(tom, id).faults[0].fault.stays.map(it => it.left_on is none) == [false, true]

    // She's told, and can press again.
    expect slow.screen().contains("That didn't go through")
    slow.set_network(:ok)
    slow.click("Hand back today: WM-1001")
    expect details(tom, id).in_workshop_since is none
  })
}

test "a late check-in doesn't put back a machine that has been repaired and has gone home" {
  play(() => {
    (id, slow) = slow_screen([fault_on("2027-03-01", [], "Pump")])
    tom = technician("tom")
    bench = tom.open_tab("/machines/{id}")
    slow.click("Check in today for Pump")
    bench.click("Check in today for Pump")
    bench.click("Hand back today: WM-1001")
    wait(20s)
    expect details(tom, id).faults[0].fault.stays.map(it => it.left_on is none) == [false]
  })
}

// ## Each press against each other

type Press =
  | hand_back
  | check_in_pump
  | check_in_seal
  | reword_pump
  | remove_pump
  | close_pump
  | reopen_pump
  | move_pump

// This does nothing if the screen has no such button.
fn Press.make(self, tab: BrowserTab) {
  button = match self {
    :hand_back => "Hand back today: WM-1001"
    :check_in_pump => "Check in today for Pump"
    :check_in_seal => "Check in today for Seal"
    :reword_pump => "Edit Pump"
    :remove_pump => "Remove Pump"
    :close_pump => "Close and bill Pump"
    :reopen_pump => "Reopen Pump"
    :move_pump => "Move Pump"
  }

  if not tab.is_visible(button) { return }
  tab.click(button)
  if self is :remove_pump { tab.click("Remove") }
  if self is :reword_pump {
    tab.type("What's wrong?", "Motor")
    tab.click("Save")
  }

  if self is :close_pump {
    type_costs(tab, "10", "10")
    tab.click("Issue bill")
  }

  if self is :reopen_pump {
    tab.type("Reason", "Too dear")
    tab.click("Issue credit note")
  }

  // The search is slow too, on a slow network.
  if self is :move_pump {
    other = css("[role=option] .serial", text: "WM-1010")
    expect becomes_true(15s, () => tab.is_visible(other))
    tab.click(other)
    tab.click("Move fault")
  }
}

// Whether what this press acts on is the same on both screens.
fn Press.finds_no_change(self, shown: MachineDetails, current: MachineDetails) -> Bool {
  screens = [shown, current]
  pump = screens.map(it => it.faults.first_where(judged => judged.id == shown.faults[0].id))
  is_open = pump[1]?.bill_number is none
  nothing_issued = shown.documents == current.documents
  open = screens.map(
    it => it.faults
      .map(judged => judged.fault.stays)
      .flat_map(stays => stays.filter(stay => stay.left_on is none))
  )
  match self {
    :hand_back => open[0] == open[1]
    :check_in_pump => is_open and pump[0]?.fault.stays == pump[1]?.fault.stays
    :check_in_seal => shown.faults.last()?.fault.stays == current.faults.last()?.fault.stays
    :reword_pump | :remove_pump | :move_pump => is_open and pump[0]?.fault == pump[1]?.fault
    :close_pump => nothing_issued and pump[0]?.fault == pump[1]?.fault
    :reopen_pump => nothing_issued
  }
}

test "a late press is saved just if a colleague hasn't changed what it acts on" {
  set_time_limit(5m)
  late = each(Press.hand_back, :check_in_seal, :reword_pump, :remove_pump)
  meanwhile = [Press.all[each(0..5)], Press.all[each(0..3)]]
  check_late_press([], late, meanwhile)
}

test "amid closing and reopening, a late press is saved just if what it acts on hasn't changed" {
  set_time_limit(10m)
  late = each(Press.check_in_pump, :reword_pump, :remove_pump, :close_pump, :reopen_pump)
  choices: List<List<Press>> = [
    [:close_pump, :reopen_pump],
    [:reopen_pump, :close_pump],
    [:reword_pump],
    [:check_in_seal],
  ]
  earlier: List<Press> = if late is :reopen_pump { [:hand_back, :close_pump] } else { [:hand_back] }
  check_late_press(earlier, late, choices[each(0..4)])
}

test "a late move, or a late press after a move, is saved just if what it acts on hasn't changed" {
  set_time_limit(10m)
  other =
    each(Press.check_in_pump, :check_in_seal, :reword_pump, :remove_pump, :close_pump, :move_pump)
  (late, meanwhile) = each((Press.move_pump, other), (other, Press.move_pump))
  check_late_press([:hand_back], late, [meanwhile])
}

fn check_late_press(earlier: [Press], late: Press, meanwhile: [Press]) {
  play(() => {
    (id, slow) = slow_screen([
      fault_on("2027-03-01", [stay("2027-03-01")], "Pump"),
      fault_on("2027-02-01", [], "Seal"),
    ])
    tom = technician("tom")
    bench = tom.open_tab("/machines/{id}")
    for press in earlier {
      press.make(bench)
      slow.reload()
    }

    shown = details(tom, id)
    late.make(slow)
    for press in meanwhile { press.make(bench) }
    current = details(tom, id)
    expect current.history.count(it => it.author == "tess") == 2  // Her press is still on its way.
    wait(20s)
    is_saved = details(tom, id).history.size > current.history.size
    expect is_saved == late.finds_no_change(shown, current)
  })
}
