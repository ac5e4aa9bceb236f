// One bill or credit note, as it's printed for the customer.
import fields
import icons { Icon }
import locale
import extra/data_table
import ../../src/bills
import ../../src/documents { Charge, Repair }
import ./layout { PrintButton, Shell }
import ./typed_text { Typed, isolated }
import ./wording

view DocumentScreen(
  dealership_id: Text,
  number: Int,
) at "/bills/{dealership_id}/{number}" in Shell {
  live shown = await Server.bills.get(dealership_id, number)
  live repair = @shown.document.repair
  live shares = @shown.line.shares
  live name = wording.document_name(@shown.line)

  <title>"{@name}, {isolated(@repair.dealership)}"</title>
  <main class="flow document">
    if @shown.reversed_by is some(note_number) {
      <div class="alert warning notice">
        <Icon name={icons.undo_2}/>
        <p>
          "This bill was reversed by "
          <a href="/bills/{dealership_id}/{note_number}">"credit note {note_number}"</a>"."
        </p>
      </div>
    }
    if @shown.is_out_of_date {
      <div class="alert warning notice">
        <Icon name={icons.triangle_alert}/>
        <p>"This bill is out of date. Who pays has changed since it was issued."</p>
        <a href="/machines/{@repair.machine_id}">"See who pays now"</a>
      </div>
    }
    <header>
      <hgroup>
        <h1>{@name}</h1>
        <p>"Issued {locale.date(@shown.document.issued_on)}"</p>
      </hgroup>
      <div class="row screen-only">
        <a class="button ghost" href="/machines/{@repair.machine_id}">"See the machine"</a>
        <PrintButton/>
      </div>
    </header>
    if @shown.document.kind is :credit_note(bill_number, reason) {
      <p class="reversal">
        "This reverses "<a href="/bills/{dealership_id}/{bill_number}">"bill {bill_number}"</a>
        ". Reason: "<Typed text={reason}/>
      </p>
    }
    <dl class="particulars">
      <dt>"Dealership"</dt><dd>{@repair.dealership}</dd>
      <dt>"Customer"</dt><dd>{@repair.customer}</dd>
      <dt>"Product"</dt><dd>{@repair.product}</dd>
      <dt>"Serial number"</dt><dd class="serial">{@repair.serial}</dd>
      <dt>"Fault"</dt><dd>{@repair.description}</dd>
      <dt>"Reported"</dt><dd>{locale.date(@repair.reported_on)}</dd>
    </dl>
    <Charges repair={@repair} is_credit_note={@shown.line.is_credit_note}/>
    <dl class="stats">
      <div>
        <dt><Typed text={@repair.dealership}/>" pays"</dt>
        <dd>{wording.money(@shares.parts + @shares.labor)}</dd>
      </div>
      <div>
        <dt><Typed text={@repair.customer}/>" pays"</dt><dd>{wording.money(@shares.customer)}</dd>
      </div>
    </dl>
  </main>
}

data ChargeRow { item: Text, ends_on: Text, payer: Text, cost: Text }

ChargeRow is fields.Fields

fn charge_row(item: Str, charge: Charge, is_credit_note: Bool) -> ChargeRow {
  ChargeRow {
    item,
    ends_on: charge.ends_on.map(day => locale.date(day)) else "Not included",
    payer: if charge.payer is :warranty { "Dealership, under warranty" } else { "Customer" },
    cost: wording.money(if is_credit_note { -charge.cost } else { charge.cost }),
  }
}

view Charges(repair: Repair, is_credit_note: Bool) {
  live columns = [
    data_table.column("item", "Item", sortable: false),
    data_table.column("ends_on", "End date when reported", sortable: false),
    data_table.column("payer", "Who pays", sortable: false),
    data_table.column("cost", "Cost", sortable: false, numeric: true),
  ]
  live rows: List<ChargeRow> = [
    charge_row("Parts", repair.parts, is_credit_note),
    charge_row("Labor", repair.labor, is_credit_note),
  ]
  live table = data_table.table(@rows, row => row.item, @columns)

  <data_table.Table table={@table} label="Costs"/>
}
