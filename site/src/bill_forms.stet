// The forms that close a fault and reopen one.
import calls { Seen }
import editing { Draft }
import widgets/toasts
import ../../src/bills { FaultToClose }
import ../../src/coverage { Payer }
import ../../src/documents { Costs, Money }
import ../../src/machine { Both }
import ../../src/machine_details { JudgedFault, MachineDetails }
import ./fault_badges { PayerBadge }
import ./field { Field }
import ./form_dialog { FormButtons, FormDialog }
import ./typed_text { Typed }
import ./wording

pub view CloseFaultDialog(
  machine: MachineDetails,
  judged: JudgedFault,
  seen: Seen<FaultToClose>,
  on.close,
) {
  var draft = Draft<Costs>.blank()
  live payers = seen.value.payers

  <FormDialog title="Close this fault" on.close={on.close()}>
    <form
      edits={edit @draft}
      key={judged.id}
      on.submit={
        number = await Server.bills.close(machine.id, judged.id, seen, form)
        toasts.show("Bill {number} has been issued.", kind: :success)
        on.close()
      }
    >
      <p>{judged.fault.description}</p>
      <div class="fields">
        <div class="cost">
          <PayerBadge payer={@payers.parts}/>
          <Field
            label="Parts cost"
            inputmode="decimal"
            value={edit @draft.parts}
            required
            autofocus
          />
        </div>
        <div class="cost">
          <PayerBadge payer={@payers.labor}/>
          <Field label="Labor cost" inputmode="decimal" value={edit @draft.labor} required/>
        </div>
      </div>
      <dl class="stats">
        <div>
          <dt><Typed text={machine.dealership}/>" will pay"</dt>
          <dd>{amount_due(:warranty, @payers, @draft.value())}</dd>
        </div>
        <div>
          <dt><Typed text={machine.sale.customer}/>" will pay"</dt>
          <dd>{amount_due(:customer, @payers, @draft.value())}</dd>
        </div>
      </dl>
      <FormButtons submit="Issue bill" on.cancel={on.close()}/>
    </form>
  </FormDialog>
}

fn amount_due(payer: Payer, payers: Both<Payer>, typed: Costs?) -> Text {
  costs = typed else return "–"
  var total: Money = 0
  if payers.parts == payer { total += costs.parts }
  if payers.labor == payer { total += costs.labor }
  wording.money(total)
}

pub view ReopenFaultDialog(machine_id: Str, judged: JudgedFault, seen: Seen<Int?>, on.close) {
  <FormDialog title="Reopen this fault" on.close={on.close()}>
    <form
      key={judged.id}
      on.submit={
        number = await Server.bills.reopen(machine_id, judged.id, seen, form)
        toasts.show("Credit note {number} has been issued.", kind: :success)
        on.close()
      }
    >
      <p>{judged.fault.description}</p>
      <Field label="Reason" name="reason" required autofocus autocomplete="off"/>
      if seen.value is some(bill_number) {
        <small class="muted">
          "This is printed on a credit note that reverses bill {bill_number}."
        </small>
      }
      <FormButtons submit="Issue credit note" on.cancel={on.close()}/>
    </form>
  </FormDialog>
}
