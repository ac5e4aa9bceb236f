// The forms that register a sale and correct one.
import editing { Draft }
import router
import time { Date }
import ../../src/machine_details { MachineDetails }
import ../../src/records { Sale }
import ../../src/sales
import ./field { Field }
import ./form_dialog { FormButtons, FormDialog }

pub view NewSaleDialog(today: Date, on.close) {
  var draft = Draft<Sale>.blank().preset((edit new) => new.sold_on.set(today))

  <FormDialog title="Register a sale" on.close={on.close()}>
    <form
      edits={edit @draft}
      key={1}
      on.submit={
        id = await Server.sales.register(form)
        router.push("/machines/{id}")
      }
    >
      <SaleFields sale={edit @draft}/>
      <FormButtons submit="Register" on.cancel={on.close()}/>
    </form>
  </FormDialog>
}

pub view CorrectSaleDialog(machine: MachineDetails, on.close) {
  var draft = Draft.of(machine.sale)

  <FormDialog title="Correct this sale" on.close={on.close()}>
    <form
      edits={edit @draft}
      key={machine.id}
      on.submit={
        await Server.sales.correct(machine.id, form)
        on.close()
      }
    >
      <SaleFields sale={edit @draft}/>
      if not machine.faults.is_empty() {
        <p class="alert warning">
          "A new date or length can change who pays for this machine's faults."
        </p>
      }
      <FormButtons submit="Save" on.cancel={on.close()}/>
    </form>
  </FormDialog>
}

view SaleFields(edit sale: Draft<Sale>) {
  <div class="fields">
    <Field label="Serial number" value={edit @sale.serial} required autofocus autocomplete="off"/>
    <Field label="Sold on" type="date" value={edit @sale.sold_on} required/>
  </div>
  <Field label="Product" placeholder="Make, model and kind" value={edit @sale.product} required/>
  <Field label="Customer's name" value={edit @sale.customer} required autocomplete="off"/>
  <div class="fields">
    <Field
      label="Parts warranty, in months"
      inputmode="numeric"
      value={edit @sale.parts_months}
      required
    />
    <Field
      label="Labor warranty, in months"
      inputmode="numeric"
      value={edit @sale.labor_months}
      required
    />
  </div>
  <small class="muted">
    "Both begin on the day of the sale. Enter 0 for one that isn't included."
  </small>
}
