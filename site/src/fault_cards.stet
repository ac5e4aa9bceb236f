// A fault, with who pays for it and why.
import icons { Icon }
import locale
import time { Date }
import ../../src/coverage { Verdict }
import ../../src/machine_details { JudgedFault, MachineDetails }
import ./coverage_cards { Working }
import ./fault_badges { BillingMark, PayerBadge }
import ./fault_buttons { FaultButtons }
import ./wording

pub view FaultCard(machine: MachineDetails, judged: JudgedFault) {
  live fault = judged.fault
  live sold_on = machine.sale.sold_on

  <article class="card fault" aria-label={@fault.description} tabindex="-1">
    <header>
      <div>
        <div class="badges">
          <h3>{@fault.description}</h3>
          <BillingMark billing={judged.billing}/>
          if machine.documents.first_where(it => it.number == judged.bill_number) is some(bill) {
            <a href="/bills/{bill.dealership_id}/{bill.number}">"See bill {bill.number}"</a>
          }
        </div>
        <ul class="facts">
          <li><Icon name={icons.flag}/>"Reported {locale.date(@fault.reported_on)}"</li>
          for stay in @fault.stays {
            length = wording.days_from(stay.arrived_on, stay.left_on else machine.today)
            <li><Icon name={icons.wrench}/>"Workshop {wording.stay_dates(stay)} ({length})"</li>
          }
        </ul>
      </div>
      if machine.allowed.has(:repair) { <FaultButtons machine={machine} judged={judged}/> }
    </header>
    <div class="pair">
      <VerdictPanel
        title="Parts"
        verdict={judged.verdicts.parts}
        sold_on={@sold_on}
        reported_on={@fault.reported_on}
      />
      <VerdictPanel
        title="Labor"
        verdict={judged.verdicts.labor}
        sold_on={@sold_on}
        reported_on={@fault.reported_on}
      />
    </div>
  </article>
}

view VerdictPanel(title: Str, verdict: Verdict, sold_on: Date, reported_on: Date) {
  <div class="verdict">
    <header><h4>{title}</h4><PayerBadge payer={verdict.payer}/></header>
    <p>{reason(verdict, reported_on)}</p>
    if verdict.coverage.months > 0 {
      <Working sold_on={sold_on} coverage={verdict.coverage} is_for_report={true}/>
    }
  </div>
}

fn reason(verdict: Verdict, reported_on: Date) -> Text {
  if verdict.coverage.months == 0 { return "The sale came with no warranty for this." }
  match verdict.coverage.ends_on.day_number() - reported_on.day_number() {
    0 => "Reported on the last covered day."
    spare if spare > 0 => "Reported {wording.days(spare)} before the end date."
    spare => "Reported {wording.days(-spare)} after the end date."
  }
}
