// Moving a fault from Rosa's washer to Ivo's. The dates and sums were worked out by hand.
import calls { Edit, Seen }
import tasks
import test_tabs { css }
import extra/data_table { Query }
import server/scenarios { kill, start, wait }
import ./bills { FaultToClose }
import ./documents { Costs }
import ./fault_list
import ./faults
import ./helpers/accounts { signed_in, technician }
import ./helpers/desk { details }
import ./helpers/forms { fill_in_closing }
import ./helpers/repair_jobs {
  RepairJob, expect_moved_once, rosas_and_ivos, rosas_job, seen_to_close,
}
import ./helpers/samples { day, fault_on, ivos_sale, stay, washer }
import ./machine_list
import ./main { play }
import ./records { Sale }
import ./sales
import ./statements

with scenarios

// For parts, and then for labor.
fn RepairJob.end_dates(self) -> List<Text> {
  coverage = @shown().coverage
  ["{coverage.parts.ends_on}", "{coverage.labor.ends_on}"]
}

test "each history gains one entry, which keeps the other machine's names and links to it"
    with test_tabs {
  play(() => {
    (rosas, ivos) = rosas_and_ivos()
    rosas.move("Door seal", ivos.machine_id)
    (latest, dates) = (
      css(".history li:first-child :is(p, small, time)"),
      "Fault: Door seal · Reported: Jun 1, 2026 · Workshop: Jun 1 – Jun 7, 2026",
    )
    corrected = Edit.of(ivos_sale(), Sale { ..ivos_sale(), customer: "Ivo Lund" })
    tab = rosas.dealer.open_tab("/machines/{ivos.machine_id}")
    expect tab.count(css(".history li")) == 2
    expect tab.texts(latest) == [
      "tess moved “Door seal” from Aqua 700 washer WM-1001, Rosa Marin",
      dates,
      "Mar 1, 2027, 9:00 AM",
    ]

    _ = signed_in("admin").send(Server.sales.correct(ivos.machine_id, corrected))
    tab.click("Aqua 700 washer WM-1001, Rosa Marin")
    expect tab.address() == "/machines/{rosas.machine_id}" and tab.count(css(".history li")) == 5
    expect tab.texts(latest) == [
      "tess moved “Door seal” to Aqua 700 washer WM-1010, Ivo Lind",
      dates,
      "Mar 1, 2027, 9:00 AM",
    ]
    tab.click("Aqua 700 washer WM-1010, Ivo Lind")
    expect tab.address() == "/machines/{ivos.machine_id}"

    ivos.move("Door seal", rosas.machine_id)
    expect rosas.end_dates() == ["2028-02-19", "2027-02-16"]
    expect (rosas.move_count(), ivos.move_count()) == (2, 2)
  })
}

test "an open stay goes with its fault, and so does the place on the Workshop screen" {
  play(() => {
    (rosas, ivos) = rosas_and_ivos()
    (belt, open) = (rosas.fault("Belt"), fault_on("2027-02-24", [stay("2027-02-25")], "Belt"))
    _ = rosas.technician.send(
      Server.faults.correct(rosas.machine_id, belt.id, Edit.of(belt.fault, open))
    )
    rosas.move("Belt", ivos.machine_id)

    visits = rosas.technician.send(Server.fault_list.in_workshop())
    expect visits.map(it => it.serial) == ["WM-1010"]
    expect visits[0].faults.map(it => (it.parts, it.labor)) == [(:warranty, :warranty)]
    expect ivos.end_dates() == ["2028-02-29", "2027-02-24"]
    expect rosas.end_dates()[0] == "2028-02-19"
    ivos.technician.send(Server.faults.hand_back(ivos.machine_id, Seen.of(visits[0].open_stays)))
    expect ivos.fault("Belt").fault.stays.map(it => it.left_on) == [day("2027-03-01")]
  })
}

test "a moved stay that overlaps one of the machine's own adds each day once" {
  play(() => {
    (rosas, ivos) = rosas_and_ivos()
    own = fault_on("2026-06-05", [stay("2026-06-05", "2026-06-10")])
    ivos.technician.send(Server.faults.record(ivos.machine_id, own))
    rosas.move("Door seal", ivos.machine_id)
    expect ivos.end_dates() == ["2028-03-05", "2027-03-06"]
  })
}

// ## Bills

test "a closed fault isn't moved, and moving another puts its bill out of date" {
  play(() => {
    (rosas, ivos) = rosas_and_ivos()
    _ = rosas.close("Pump", 120.50, 80)
    expect rosas.move("Pump", ivos.machine_id) fails e and e.message.contains("Reopen it")
    rosas.move("Door seal", ivos.machine_id)
    expect rosas.fault("Pump").billing is :out_of_date
    expect rosas.dealer.send(Server.bills.get(rosas.dealership_id, 1)).reversed_by is none
    march = rosas.dealer.send(Server.statements.get(rosas.dealership_id, none))
    expect march.lines.size == 1 and march.owed == 200.50
  })
}

test "earlier bills stay with their machine, and the next one names the new customer"
    with test_tabs {
  play(() => {
    (rosas, ivos) = rosas_and_ivos()
    _ = (rosas.close("Belt", 19.99, 45.10), rosas.reopen("Belt"))
    rosas.move("Belt", ivos.machine_id)
    expect ivos.close("Belt", 19.99, 45.10) == 3
    expect ivos.shown().documents.map(it => it.number) == [3]
    expect rosas.shown().documents.map(it => it.number) == [1, 2]

    (tab, read) =
      (rosas.dealer.open_tab(rosas.bill_address(3)), css(".notice, .serial, .stats div > *"))
    expect tab.texts(read) == ["WM-1010", "Northgate pays", "65.09", "Ivo Lind pays", "0.00"]
    tab.visit(rosas.bill_address(1))
    tab.set_printing(each(false, true))
    expect tab.texts(read) == [
      "This bill was reversed by credit note 2.",
      "WM-1001",
      "Northgate pays",
      "19.99",
      "Rosa Marin pays",
      "45.10",
    ]

    totals = rosas.dealer.send(Server.statements.get(rosas.dealership_id, none)).totals
    expect [totals.parts, totals.labor, totals.customer] == [19.99, 45.10, 0]
  })
}

test "a late closing doesn't undo a reopening that was made on another machine" with test_tabs {
  is_harbors = each(false, true)
  play(() => {
    (rosas, ivos) = rosas_and_ivos()
    harbors = rosas.at_harbor(washer("WM-2002"))
    tom = technician("tom")
    (home, away) = (rosas.done_by(tom), (if is_harbors { harbors } else { ivos }).done_by(tom))
    slow = rosas.technician.open_tab("/machines/{rosas.machine_id}")
    fill_in_closing(slow, "Belt")
    slow.set_network(:late_request(5s))
    slow.click("Issue bill")

    home.move("Belt", away.machine_id)
    expect away.close("Belt", 19.99, 45.10) == 1 and away.reopen("Belt") == 2
    away.move("Belt", rosas.machine_id)
    wait(20s)
    expect rosas.fault("Belt").billing is :not_closed and rosas.issued().is_empty()
    expect slow.screen().contains("That didn't go through")

    fresh = rosas.technician.open_tab("/machines/{rosas.machine_id}")
    fill_in_closing(fresh, "Belt")
    fresh.click("Issue bill")
    expect rosas.fault("Belt").bill_number == if is_harbors { 1 } else { 3 }
  })
}

// The third washer is Harbor's.
type Place = Int where 0 <= it <= 2
data Stop { place: Place, is_billed: Bool }
type Tour = List<Stop> where it.size <= 5

test "wherever a fault has been, a closing is refused just if it has been closed since it was seen" (
  tour: Tour,
) {
  set_time_limit(5m)
  there_and_back = [
    Stop { place: each(1, 2), is_billed: true },
    Stop { place: 0, is_billed: false },
  ]
  play(() => {
    (rosas, ivos) = rosas_and_ivos()
    harbors = rosas.at_harbor(washer("WM-2002"))
    jobs = [rosas, ivos, harbors]
    (belt, costs) = (jobs[0].fault("Belt"), Costs { parts: 1, labor: 1 })

    // Each screen that has shown the fault: where, what it showed, and after how many closings.
    var screens: List<(Int, Seen<FaultToClose>, Int)> = [(0, seen_to_close(belt), 0)]
    var here = 0, closings = 0
    for Stop { place, is_billed } in tour + there_and_back {
      if place != here { jobs[here].move("Belt", jobs[place].machine_id) }
      here = place
      job = jobs[here]
      screens.push((here, seen_to_close(job.fault("Belt")), closings))
      for (_, seen, closings_then) in screens.filter(it => it.0 == here) {
        closing = Server.bills.close(job.machine_id, belt.id, seen, costs)
        if closings_then < closings {
          expect job.technician.send(closing) fails e and e.code == "changed_elsewhere"
        } else if is_billed {
          _ = (job.technician.send(closing), job.reopen("Belt"))
          closings += 1
        }
      }
    }
  })
}

// ## Between dealerships

test "the desk reads where a fault went, but neither dealer learns of the other's machine"
    with test_tabs {
  play(() => {
    rosas = rosas_job()
    harbors = rosas.at_harbor(ivos_sale())
    (bo, id) = (harbors.dealer, harbors.machine_id)
    _ = (rosas.close("Belt", 19.99, 45.10), rosas.reopen("Belt"))
    rosas.move("Belt", id)

    latest = css(".history li:first-child p")
    for (client, machine_id, words) in [
      (rosas.dealer, rosas.machine_id, "to another machine"),
      (bo, id, "from another machine"),
      (rosas.technician, rosas.machine_id, "to Aqua 700 washer WM-1010, Ivo Lind"),
      (signed_in("admin"), id, "from Aqua 700 washer WM-1001, Rosa Marin"),
    ] {
      tab = client.open_tab("/machines/{machine_id}")
      expect tab.texts(latest) == ["tess moved “Belt” {words}"]
      expect tab.count(css(".history a")) == if words.contains("another") { 0 } else { 1 }
    }

    // The fault is now Harbor's, with none of Northgate's bills, and gets Harbor's numbers.
    expect details(bo, id).faults.map(it => it.document_count) == [none]
    expect rosas.dealer.send(Server.fault_list.find(Query {})).total == 2
    expect harbors.close("Belt", 19.99, 45.10) == 1
  })
}

test "a removed sale's history hides another dealership's machine too" {
  play(() => {
    rosas = rosas_job()
    mistaken = rosas.at_harbor(washer())
    bo = mistaken.dealer
    rosas.move("Belt", mistaken.machine_id)
    mistaken.move("Belt", rosas.machine_id)
    bo.send(Server.sales.remove(mistaken.machine_id, Seen.of(washer())))
    id = bo.send(Server.sales.register(washer()))
    named = [bo, rosas.technician].map(client => {
      details(client, id).removed_sales[0].history.count(it => it.other_machine is not none)
    })

    expect named == [0, 2]
  })
}

// ## Refusals

type Mistake = by_dealer | by_admin | to_itself | checked_in | sale_removed | sold_later | gone

test "a refused move says why, and changes nothing on either machine" {
  mistake = Mistake.all[each(0..7)]
  play(() => {
    (rosas, ivos) = rosas_and_ivos()
    (belt, admin) = (rosas.fault("Belt"), signed_in("admin"))
    var sender = copy rosas.technician, target_id = copy ivos.machine_id
    match mistake {
      :by_dealer => sender = copy rosas.dealer
      :by_admin => sender = copy admin
      :to_itself => target_id = copy rosas.machine_id
      :checked_in =>
        rosas.technician.send(Server.faults.check_in(rosas.machine_id, belt.id, Seen.of([])))
      :sale_removed => {
        admin.send(Server.sales.remove(ivos.machine_id, Seen.of(ivos_sale())))
        _ = rosas.look_alike()
      }
      :sold_later => {
        later = Sale { ..ivos_sale(), sold_on: day("2027-02-25") }
        _ = admin.send(Server.sales.correct(ivos.machine_id, Edit.of(ivos_sale(), later)))
      }
      :gone => rosas.move("Belt", ivos.machine_id)
    }

    ids = admin.send(Server.machine_list.find(Query {})).page.rows.map(it => it.id)
    before = ids.map(id => details(admin, id))
    expect sender.send(
      Server.faults.move(rosas.machine_id, belt.id, Seen.of(belt.fault), target_id)
    ) fails e and e.message.contains(reason_for(mistake))
    expect ids.map(id => details(admin, id)) == before
  })
}

table reason_for(mistake: Mistake) -> Str {
  :by_dealer or :by_admin => "Only technicians"
  :to_itself              => "already on that machine"
  :checked_in             => "changed"
  :sale_removed           => "The sale that you chose has been removed."
  :sold_later             => "sold after it was reported"
  :gone                   => "moved to another machine"
}

test "a fault can move to a machine that was sold on the day of its report" {
  play(() => {
    rosas = rosas_job()
    id = rosas.dealer.send(Server.sales.register(Sale {
      ..ivos_sale(),
      sold_on: day("2027-02-24"),
    }))

    rosas.move("Belt", id)
    expect details(rosas.dealer, id).faults.size == 1
  })
}

// ## At once, and again

test "of two technicians who move a fault at once, one succeeds" {
  play(() => {
    (rosas, ivos) = rosas_and_ivos()
    (both, seal) = ([copy rosas.technician, technician("tom")], rosas.fault("Door seal"))
    moving = Server.faults.move(rosas.machine_id, seal.id, Seen.of(seal.fault), ivos.machine_id)
    replies = simulate(only: [], () => tasks.map_index(2, i => both[i].post_call(moving)))
    expect replies.count(reply => reply.contains("moved to another machine")) == 1
    expect_moved_once(rosas, ivos)
  })
}

test "a move that's sent again is made once, even if the server crashes or its disk fails" {
  play(() => {
    (rosas, ivos) = rosas_and_ivos()
    (same_call, seal) =
      (rosas.technician.with_header("idempotency-key", "k1"), rosas.fault("Door seal"))
    moving = Server.faults.move(rosas.machine_id, seal.id, Seen.of(seal.fault), ivos.machine_id)
    _ = simulate(() => same_call.post_call(moving))
    kill()
    start([])
    same_call.send(moving)
    expect_moved_once(rosas, ivos)
  })
}
