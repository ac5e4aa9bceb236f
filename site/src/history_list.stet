// Who changed what about a machine, in words.
import locale
import ../../src/documents { Charge, Document }
import ../../src/machine_details { Event }
import ../../src/records { Change, Fault, Sale }
import ./wording

pub view HistoryList(events: List<Event>) {
  <ul class="list history">
    for entry in events {
      <li>
        <div>
          <p>
            <strong>{entry.author}</strong>" {summary(entry.change)}"
            if entry.other_machine is some(other) {
              " "
              <a href="/machines/{other.id}">"{other.product} {other.serial}, {other.customer}"</a>
            } else if entry.change is :moved_out(_, _) | :moved_in(_, _) {
              " another machine"
            }
          </p>
          for line in differences(entry.change) { <small>{line}</small> }
        </div>
        <time class="muted">{locale.date_time(entry.at)}</time>
      </li>
    }
  </ul>
}

fn summary(change: Change) -> Text {
  match change {
    :sale(none, _) => "registered the sale"
    :sale(_, none) => "removed the sale"
    :sale(_, _) => "corrected the sale"
    :fault(none, _) => "recorded a fault"
    :fault(_, none) => "removed a fault"
    :fault(_, some(fault)) => "updated “{fault.description}”"
    :issued(document) if document.kind is :bill => "closed “{document.repair.description}”"
    :issued(document) => "reopened “{document.repair.description}”"
    :moved_out(_, fault) => "moved “{fault.description}” to"
    :moved_in(_, fault) => "moved “{fault.description}” from"
  }
}

data Fact { label: Text, value: Text }

// For a correction, this gives a line for each fact that changed. Otherwise one line has them all.
fn differences(change: Change) -> List<Text> {
  (before, after) = match change {
    :sale(old_sale, new_sale) => (sale_facts(old_sale), sale_facts(new_sale))
    :fault(old_fault, new_fault) => (fault_facts(old_fault), fault_facts(new_fault))
    :issued(document) => (List<Fact>(), document_facts(document))
    :moved_out(_, fault) | :moved_in(_, fault) => (List<Fact>(), fault_facts(copy fault))
  }

  if before.is_empty() or after.is_empty() {
    return [(before + after).map(fact => "{fact.label}: {fact.value}").join(" · ")]
  }

  var lines = List<Text>()
  for i, fact in after {
    if fact != before[i] { lines.push("{fact.label}: {before[i].value} → {fact.value}") }
  }

  lines
}

fn sale_facts(saved: Sale?) -> List<Fact> {
  sale = saved else return []
  [
    Fact { label: "Serial", value: sale.serial },
    Fact { label: "Product", value: sale.product },
    Fact { label: "Customer", value: sale.customer },
    Fact { label: "Sold", value: locale.date(sale.sold_on) },
    Fact { label: "Parts", value: wording.months(sale.parts_months) },
    Fact { label: "Labor", value: wording.months(sale.labor_months) },
  ]
}

fn fault_facts(saved: Fault?) -> List<Fact> {
  fault = saved else return []
  stays = fault.stays.map(stay => wording.stay_dates(stay)).join("; ")
  [
    Fact { label: "Fault", value: fault.description },
    Fact { label: "Reported", value: locale.date(fault.reported_on) },
    Fact { label: "Workshop", value: if stays.is_empty() { "none" } else { stays } },
  ]
}

fn document_facts(document: Document) -> List<Fact> {
  match document.kind {
    :bill => [
      Fact { label: "Bill", value: "{document.number}" },
      charge_fact("Parts", document.repair.parts),
      charge_fact("Labor", document.repair.labor),
    ]
    :credit_note(bill_number, reason) => [
      Fact { label: "Credit note", value: "{document.number}, for bill {bill_number}" },
      Fact { label: "Reason", value: reason },
    ]
  }
}

fn charge_fact(label: Str, charge: Charge) -> Fact {
  Fact { label, value: "{wording.money(charge.cost)} ({charge.payer.name})" }
}
