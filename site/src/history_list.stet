// Who changed what about a machine, in words.
import locale
import ../../src/documents { Charge, Document }
import ../../src/machine_details { Event }
import ../../src/records { Change, Fault, OtherMachine, Sale }
import ./typed_text { Typed }
import ./wording

pub view HistoryList(events: List<Event>) {
  <ul class="list history">
    for entry in events {
      <li>
        <div>
          <p><strong><Typed text={entry.author}/></strong>" "<Summary entry={entry}/></p>
          <Differences change={entry.change}/>
        </div>
        <time class="muted">{locale.date_time(entry.at)}</time>
      </li>
    }
  </ul>
}

// What its author did, as the rest of a sentence.
view Summary(entry: Event) {
  match entry.change {
    :sale(none, _) => "registered the sale"
    :sale(_, none) => "removed the sale"
    :sale(_, _) => "corrected the sale"
    :fault(none, _) => "recorded a fault"
    :fault(_, none) => "removed a fault"
    :fault(_, some(fault)) => { "updated “"<Typed text={fault.description}/>"”" }
    :issued(document) => {
      if document.kind is :bill { "closed" } else { "reopened" }
      " “"<Typed text={document.repair.description}/>"”"
    }
    :moved_out(_, fault) => {
      "moved “"<Typed text={fault.description}/>"” to "<OtherEnd machine={entry.other_machine}/>
    }
    :moved_in(_, fault) => {
      "moved “"<Typed text={fault.description}/>"” from "<OtherEnd machine={entry.other_machine}/>
    }
  }
}

// The other end of a move. A dealer isn't sent another dealership's machine.
view OtherEnd(machine: OtherMachine?) {
  if machine is some(other) {
    <a href="/machines/{other.id}">
      <Typed text={other.product}/>" {other.serial}, "<Typed text={other.customer}/>
    </a>
  } else {
    "another machine"
  }
}

data Fact { label: Text, value: Text }

// For a correction, this draws a line for each fact that changed. Otherwise one line has them all.
view Differences(change: Change) {
  (before, after) = facts_before_and_after(change)

  if before.is_empty() or after.is_empty() {
    <small>
      for i, fact in before + after key i {
        if i > 0 { " · " }
        "{fact.label}: "<Typed text={fact.value}/>
      }
    </small>
  } else {
    for i, fact in after key i {
      if fact != before[i] {
        <small>
          "{fact.label}: "<Typed text={before[i].value}/>" → "<Typed text={fact.value}/>
        </small>
      }
    }
  }
}

fn facts_before_and_after(change: Change) -> (List<Fact>, List<Fact>) {
  match change {
    :sale(old_sale, new_sale) => (sale_facts(old_sale), sale_facts(new_sale))
    :fault(old_fault, new_fault) => (fault_facts(old_fault), fault_facts(new_fault))
    :issued(document) => (List<Fact>(), document_facts(document))
    :moved_out(_, fault) | :moved_in(_, fault) => (List<Fact>(), fault_facts(copy fault))
  }
}

fn sale_facts(saved: Sale?) -> List<Fact> {
  sale = saved else return []
  [
    Fact { label: "Serial", value: sale.serial },
    Fact { label: "Product", value: sale.product },
    Fact { label: "Customer", value: sale.customer },
    Fact { label: "Sold", value: locale.date(sale.sold_on) },
    Fact { label: "Parts", value: wording.months(sale.parts_months) },
    Fact { label: "Labor", value: wording.months(sale.labor_months) },
  ]
}

fn fault_facts(saved: Fault?) -> List<Fact> {
  fault = saved else return []
  stays = fault.stays.map(stay => wording.stay_dates(stay)).join("; ")
  [
    Fact { label: "Fault", value: fault.description },
    Fact { label: "Reported", value: locale.date(fault.reported_on) },
    Fact { label: "Workshop", value: if stays.is_empty() { "none" } else { stays } },
  ]
}

fn document_facts(document: Document) -> List<Fact> {
  match document.kind {
    :bill => [
      Fact { label: "Bill", value: "{document.number}" },
      charge_fact("Parts", document.repair.parts),
      charge_fact("Labor", document.repair.labor),
    ]
    :credit_note(bill_number, reason) => [
      Fact { label: "Credit note", value: "{document.number}, for bill {bill_number}" },
      Fact { label: "Reason", value: reason },
    ]
  }
}

fn charge_fact(label: Str, charge: Charge) -> Fact {
  Fact { label, value: "{wording.money(charge.cost)} ({charge.payer.name})" }
}
