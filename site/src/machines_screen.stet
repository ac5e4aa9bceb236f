// The first screen: the machines that this person may see, and what's left of their warranties.
import icons { Icon }
import locale
import extra/data_table { DataTable, FilterOption }
import ../../src/coverage { Standing }
import ../../src/machine_list { GroupCount, MachineRow }
import ./coverage_cards
import ./layout { Shell }
import ./machine_link { MachineLink }
import ./sale_forms { NewSaleDialog }
import ./table_query { query_of }
import ./typed_text { Typed }
import ../../src/account

view MachinesScreen(
  edit search: Text = "",
  edit filter: Text = "",
  edit sort: Text = "",
  edit page: Int = 1,
  edit page_size: Int = 25,
) at "/" in Shell {
  live me = await Server.account.profile()

  // An awaited query runs before the view is drawn, so it can use the parameters but not `query`.
  live found = await Server.machine_list.find(query_of(@search, @filter, @sort, @page, @page_size))
  live query = query_of(@search, @filter, @sort, @page, @page_size)
  live sellers = @found.dealerships.map(it => FilterOption { value: it.id, label: it.name })
  live table = data_table.table(
    @found.page.rows,
    row => row.id,
    columns(@sellers),
    @query,
    default_sort: "-sold_on",
    server_total: @found.page.total,
    is_loading: @found.page.query != @query,
    own_filters: ["group"],
    on.query: (@search, @filter, @sort, @page, @page_size) = value.parts(),
  )
  var is_registering = false

  <title>"Machines"</title>
  <main class="flow">
    <header>
      <hgroup>
        <h1>"Machines"</h1>
        <p>
          "Everything sold by "<Typed text={@me.dealership else "our dealers"}/>
          ". Search by serial number, product or customer."
        </p>
      </hgroup>
      if @found.may_register {
        <button class="primary" on.click={@is_registering = true}>
          <Icon name={icons.plus}/>"Register a sale"
        </button>
      }
    </header>
    <GroupTiles
      counts={@found.counts}
      chosen={@query.filter_value("group")}
      on.choose={@table.show(@query.with_filter_value("group", value))}
    />
    <DataTable
      table={@table}
      label="Machines"
      empty="No sale has been registered yet."
      cell={MachineCell}
    />
  </main>
  if @is_registering {
    <NewSaleDialog today={@found.today} on.close={@is_registering = false}/>
  }
}

// A dealer has only one dealership, so they need no column for it.
fn columns(sellers: [FilterOption]) -> List<data_table.Column> {
  all = [
    data_table.column("product", "Machine", cell_class: "wrap"),
    data_table.column("customer", "Customer", cell_class: "wrap"),
    data_table.column("dealership", "Dealership", options: sellers, cell_class: "wrap"),
    data_table.column("sold_on", "Sold"),
    data_table.column("parts", "Parts"),
    data_table.column("labor", "Labor"),
  ]
  all.filter(column => column.field != "dealership" or sellers.size > 1)
}

// Pressing a tile shows just its machines, and pressing it again shows them all.
view GroupTiles(counts: List<GroupCount>, chosen: Str, on.choose: Text) {
  <div class="tiles">
    for counted in counts {
      is_chosen = chosen == counted.group.name
      <button
        class="plain tile"
        aria-pressed={is_chosen}
        on.click={on.choose(if is_chosen { "" } else { counted.group.name })}
      >
        <span>{counted.group.label}</span>
        <strong>{counted.count.with_commas()}</strong>
        <small class="muted wide-only">{counted.group.hint}</small>
      </button>
    }
  </div>
}

view MachineCell(row: MachineRow, field: Text) {
  match field {
    "product" => {
      <div class="badges">
        <MachineLink id={row.id} product={row.product} serial={row.serial}/>
        if row.is_in_workshop { <span class="badge primary">"In workshop"</span> }
      </div>
    }
    "customer" => "{row.customer}"
    "dealership" => "{row.dealership}"
    "parts" => <StandingCell standing={row.parts}/>
    "labor" => <StandingCell standing={row.labor}/>
    else => "{locale.date(row.sold_on)}"
  }
}

view StandingCell(standing: Standing) {
  <div class="two-lines standing">
    if standing.status is :not_included {
      <span class="status muted">{standing.status.label}</span>
    } else if standing.status is :ended {
      <span class="status muted">{standing.status.label}</span>
      <small>{locale.date(standing.ends_on)}</small>
    } else {
      <span class="status {coverage_cards.tone(standing.status)}">
        {coverage_cards.remaining(standing)}
      </span>
      <small>"through {locale.date(standing.ends_on)}"</small>
    }
  </div>
}
