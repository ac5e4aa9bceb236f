// Closing and reopening a fault, through the page.
import test_tabs { BrowserTab, css }
import server/scenarios { wait }
import ./helpers/accounts { technician }
import ./helpers/forms { type_costs }
import ./helpers/repair_jobs { RepairJob, rosas_job }
import ./main { play }

with scenarios, test_tabs

// Tom opens the machine, and presses this button.
fn pressing(job: RepairJob, button: Str) -> BrowserTab {
  tab = technician("tom").open_tab("/machines/{job.machine_id}")
  tab.click(button)
  tab
}

// The page stops a press itself if it has heard of the change. Otherwise the server refuses it.
fn refusal(has_heard: Bool) -> Str {
  if has_heard { "this has changed since you opened it" } else { "That didn't go through" }
}

test "the form shows who will pay what, and issues one bill even if its reply is lost" {
  play(() => {
    job = rosas_job()
    tab = pressing(job, "Close and bill Belt")
    expect tab.texts(css("dialog .badge")) == ["Warranty pays", "Customer pays"]
    type_costs(tab, "19.99", "45.1")
    expect tab.texts(css("dialog :is(dt, dd)"))
      == ["Northgate will pay", "19.99", "Rosa Marin will pay", "45.10"]
    tab.set_network(each(:ok, :lost_reply(1)))
    tab.click("Issue bill")
    wait(45s)
    expect tab.texts(css("tbody tr > :nth-child(n + 4)")) == ["Belt", "19.99", "0.00", "45.10"]
    expect tab.texts(css("[aria-label=Belt] button")) == ["Reopen"]
  })
}

test "a cost that's out of range, too exact or no number is refused beside its field" {
  set_time_limit(2m)
  play(() => {
    job = rosas_job()
    tab = pressing(job, "Close and bill Pump")
    for wrong in ["-1", "100000", "1.005", "ten", "", "-0.01", "1,5"] {
      for (parts, labor, place) in [(wrong, "1", "first"), ("1", wrong, "last")] {
        type_costs(tab, parts, labor)
        tab.click("Issue bill")
        expect tab.count(css(".field-error")) == 1
        expect tab.count(css(".cost:{place}-child .field-error")) == 1
      }
    }

    type_costs(tab, "99999.99", "99999.99")
    expect tab.texts(css("dialog dd")) == ["199,999.98", "0.00"]
    tab.click("Issue bill")
    expect tab.is_visible("Bill 1 has been issued.")
  })
}

test "a technician whose form showed another payer is stopped, and can press again" {
  has_heard = each(false, true)
  play(() => {
    job = rosas_job()
    tab = pressing(job, "Close and bill Pump")
    type_costs(tab, "120.50", "80")
    if not has_heard {
      tab.set_network(:late_request(5s))
      tab.click("Issue bill")
    }

    job.shorten_first_stay()
    wait(20s)
    if has_heard { tab.click("Issue bill") }
    expect tab.screen().contains(refusal(has_heard)) and job.issued().is_empty()
    expect tab.texts(css("dialog dd")) == ["120.50", "80.00"]

    tab.set_network(:ok)
    tab.click("Issue bill")
    expect job.issued().map(it => it.repair.labor.payer) == [:customer]
  })
}

test "reopening needs a reason of up to 300 characters" {
  play(() => {
    job = rosas_job()
    _ = job.close("Pump", 120.50, 80)
    tab = pressing(job, "Reopen Pump")
    for wrong in ["", "  ", "é".repeat(301)] {
      tab.type("Reason", wrong)
      tab.click("Issue credit note")
      expect tab.count(css(".field-error")) == 1
    }

    tab.type("Reason", "é".repeat(300))
    tab.click("Issue credit note")
    expect job.issued().map(it => it.kind) == [:bill, :credit_note(1, "é".repeat(300))]
    expect tab.texts(css("[aria-label=Pump] :is(.billing, button)"))
      == ["Not closed", "Close and bill", "Check in today", "Edit", "Move", "Remove"]
  })
}

test "a form that was opened on an earlier bill doesn't reverse the one that stands" {
  has_heard = each(false, true)
  play(() => {
    job = rosas_job()
    _ = (job.close("Pump", 120.50, 80), job.close("Belt", 19.99, 45.1))
    tab = pressing(job, "Reopen Pump")
    tab.type("Reason", "Wrong leaving date")
    _ = (job.reopen("Pump"), job.close("Pump", 120.50, 80))
    if has_heard { wait(20s) }
    tab.click("Issue credit note")
    expect tab.screen().contains(refusal(has_heard)) and job.fault("Pump").bill_number == 4
  })
}

test "a form that was left open can't edit a fault that has since been closed" {
  play(() => {
    job = rosas_job()
    tab = pressing(job, "Edit Pump")
    tab.type("What's wrong?", "Motor")
    _ = job.close("Pump", 120.50, 80)
    wait(20s)
    tab.click("Save")
    expect tab.screen().contains("already been closed") and job.fault("Pump").bill_number == 1
  })
}
