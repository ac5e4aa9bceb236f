// Every fault that this person may see, with who pays for it.
import locale
import extra/data_table { DataTable, FilterOption }
import ../../src/documents { Billing }
import ../../src/fault_list { FaultRow }
import ./fault_badges { BillingMark, PayerBadge }
import ./layout { Shell }
import ./machine_link { MachineLink }
import ./table_query { query_of }

const payers = [
  FilterOption { value: "warranty", label: "Warranty pays" },
  FilterOption { value: "customer", label: "Customer pays" },
]

const billings = Billing.all.map(it => FilterOption { value: it.name, label: it.label })

view FaultsScreen(
  edit search: Text = "",
  edit filter: Text = "",
  edit sort: Text = "",
  edit page: Int = 1,
  edit page_size: Int = 25,
) at "/faults" in Shell {
  // An awaited query runs before the view is drawn, so it can use the parameters but not `query`.
  live found = await Server.fault_list.find(query_of(@search, @filter, @sort, @page, @page_size))
  live query = query_of(@search, @filter, @sort, @page, @page_size)
  live columns = [
    data_table.column("product", "Machine", sortable: false, cell_class: "wrap"),
    data_table.column("customer", "Customer", sortable: false, cell_class: "wrap"),
    data_table.column("description", "Fault", sortable: false, cell_class: "wrap"),
    data_table.column("reported_on", "Reported"),
    data_table.column("parts", "Parts", sortable: false, options: payers),
    data_table.column("labor", "Labor", sortable: false, options: payers),
    data_table.column("billing", "Billing", sortable: false, options: billings),
  ]
  live table = data_table.table(
    @found.rows,
    row => row.id,
    @columns,
    @query,
    default_sort: "-reported_on",
    server_total: @found.total,
    is_loading: @found.query != @query,
    on.query: (@search, @filter, @sort, @page, @page_size) = value.parts(),
  )

  <title>"Faults"</title>
  <main class="flow">
    <header>
      <hgroup>
        <h1>"Faults"</h1>
        <p>"Who pays goes by the day that a fault was reported. Open one to see the working."</p>
      </hgroup>
    </header>
    <DataTable
      table={@table}
      label="Faults"
      empty="No fault has been reported yet."
      cell={FaultCell}
    />
  </main>
}

view FaultCell(row: FaultRow, field: Text) {
  match field {
    "product" => <MachineLink id={row.machine_id} product={row.product} serial={row.serial}/>
    "customer" => "{row.customer}"
    "description" => "{row.description}"
    "parts" => <PayerBadge payer={row.parts}/>
    "labor" => <PayerBadge payer={row.labor}/>
    "billing" => <BillingMark billing={row.billing}/>
    else => "{locale.date(row.reported_on)}"
  }
}
