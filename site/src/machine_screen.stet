// One machine: what's left of its warranty, and who pays for each of its faults.
import calls
import icons { Icon }
import locale
import router
import time { Date }
import widgets/dialog
import widgets/toasts
import ../../src/machine_details { MachineDetails }
import ./coverage_cards { CoverageCard }
import ./document_table { DocumentTable }
import ./fault_buttons { HandBackButton }
import ./fault_cards { FaultCard }
import ./fault_forms { NewFaultDialog }
import ./history_list { HistoryList }
import ./layout { PrintButton, Shell }
import ./sale_forms { CorrectSaleDialog }
import ./timeline { Timeline }
import ./typed_text { Typed, isolated }
import ../../src/sales

view MachineScreen(id: Text) at "/machines/{id}" in Shell {
  live machine = await Server.machine_details.get(id)
  live sold_on = @machine.sale.sold_on

  <title>"{isolated(@machine.sale.product)}, {@machine.sale.serial}"</title>
  <main class="flow">
    <header>
      <Heading machine={@machine}/>
      <Toolbar machine={@machine}/>
    </header>
    <Alerts machine={@machine}/>
    <div class="pair">
      <CoverageCard
        title="Parts"
        sold_on={@sold_on}
        coverage={@machine.coverage.parts}
        standing={@machine.standing.parts}
      />
      <CoverageCard
        title="Labor"
        sold_on={@sold_on}
        coverage={@machine.coverage.labor}
        standing={@machine.standing.labor}
      />
    </div>
    <Timeline machine={@machine}/>
    <section tabindex="-1">
      <h2>"Faults"</h2>
      if @machine.faults.is_empty() {
        <p class="empty">"No fault has been reported for this machine."</p>
      } else {
        <p class="muted">
          "Each is judged on the day it was reported, by the workshop days before then."
        </p>
      }
      for judged in @machine.faults { <FaultCard machine={@machine} judged={judged}/> }
    </section>
    if not @machine.documents.is_empty() {
      <section>
        <h2>"Bills and credit notes"</h2>
        <DocumentTable lines={@machine.documents}/>
      </section>
    }
    <section class="screen-only">
      <h2>"History"</h2>
      <HistoryList events={@machine.history}/>
    </section>
    if not @machine.removed_sales.is_empty() { <RemovedSales machine={@machine}/> }
  </main>
}

view Heading(machine: MachineDetails) {
  <hgroup>
    <h1>{machine.sale.product}</h1>
    <ul class="facts">
      <li class="serial"><Icon name={icons.barcode}/>{machine.sale.serial}</li>
      <li><Icon name={icons.user}/>{machine.sale.customer}</li>
      <li>
        <Icon name={icons.store}/>
        <span>
          "Sold {locale.date(machine.sale.sold_on)} by "<Typed text={machine.dealership}/>
        </span>
      </li>
    </ul>
    if machine.last_day_to_correct is some(last_day) {
      <p class="last-day-to-correct screen-only">{advice_on_correcting(machine, last_day)}</p>
    }
  </hgroup>
}

fn advice_on_correcting(machine: MachineDetails, last_day: Date) -> Text {
  date = locale.date(last_day)
  if not machine.documents.is_empty() {
    "This machine has been billed. Ask an admin to correct its sale."
  } else if machine.today > last_day {
    "The last day for corrections was {date}. Ask an admin to change this sale."
  } else if machine.faults.is_empty() {
    "The last day for corrections is {date}."
  } else {
    "The last day for corrections is {date}, but while this machine has a fault, ask an admin."
  }
}

view Toolbar(machine: MachineDetails) {
  live decision = calls.deciding_on(machine.sale)
  var is_correcting = false
  var is_recording = false

  action remove() {
    skip if running

    detail = "The machine will no longer be listed for anyone."
    if await dialog.confirm("Remove this sale?", detail, accept: "Remove", is_destructive: true) {
      await Server.sales.remove(machine.id, @decision.seen)
      toasts.show("The sale has been removed.")
      router.replace("/")
    }
  }

  <div class="row screen-only">
    <PrintButton/>
    if machine.allowed.has(:remove_sale) {
      <button class="ghost" on.click={remove()}><Icon name={icons.trash_2}/>"Remove sale"</button>
    }
    if machine.allowed.has(:correct_sale) {
      <button on.click={@is_correcting = true}><Icon name={icons.pencil}/>"Correct sale"</button>
    }
    if machine.allowed.has(:repair) {
      <button class="primary" on.click={@is_recording = true}>
        <Icon name={icons.plus}/>"Record a fault"
      </button>
    }
  </div>
  if @is_recording {
    <NewFaultDialog machine={machine} on.close={@is_recording = false}/>
  }
  if @is_correcting {
    <CorrectSaleDialog machine={machine} on.close={@is_correcting = false}/>
  }
}

view RemovedSales(machine: MachineDetails) {
  <section id="removed-sales" class="screen-only" tabindex="-1">
    <h2>"Removed sales"</h2>
    <p class="muted">"Each once had this serial number. None changes an end date, or who pays."</p>
    for removed in machine.removed_sales {
      <article class="card removed-sale" aria-label="Removed sale">
        <span class="badge danger"><Icon name={icons.trash_2}/>"Removed"</span>
        <HistoryList events={removed.history}/>
      </article>
    }
  </section>
}

view Alerts(machine: MachineDetails) {
  if not machine.removed_sales.is_empty() {
    count = machine.removed_sales.size.with_noun("removed sale", "removed sales")
    <div class="alert warning notice screen-only">
      <Icon name={icons.history}/>
      <p>"{count} also had this serial number, perhaps with other terms."</p>
      <a href="#removed-sales">"See what was removed"</a>
    </div>
  }
  for double in machine.doubles {
    <div class="alert warning notice">
      <Icon name={icons.triangle_alert}/>
      <p>
        <Typed text={double.dealership}/>
        " has registered this serial number too. Check the customer's receipt."
      </p>
      <a href="/machines/{double.id}">"See that sale"</a>
    </div>
  }
  if machine.in_workshop_since is some(since) {
    <div class="alert primary notice">
      <Icon name={icons.wrench}/>
      <p>
        "In the workshop since {locale.date(since)}. Any coverage that it arrived with is paused."
      </p>
      if machine.allowed.has(:repair) {
        <HandBackButton
          machine_id={machine.id}
          serial={machine.sale.serial}
          open_stays={machine.open_stays}
        />
      }
    </div>
  }
}
