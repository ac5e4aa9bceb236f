// A dealership's statement for a month, and the overview of what each one owes.
import icons { Icon }
import locale
import time { YearMonth }
import extra/data_table
import ../../src/statements
import ./document_table { DocumentTable }
import ./layout { PrintButton, Shell }
import ./typed_text { Typed, isolated }
import ./wording

view StatementScreen(
  dealership_id: Text,
  edit month: YearMonth? = none,
) at "/statements/{dealership_id}" in Shell {
  live statement = await Server.statements.get(dealership_id, @month)
  live heading = "Statement for {month_name(@statement.month)}"
  live totals = @statement.totals

  <title>"{@heading}, {isolated(@statement.dealership)}"</title>
  <main class="flow">
    <header>
      <hgroup><h1>{@heading}</h1><p>{@statement.dealership}</p></hgroup>
      <Toolbar month={@statement.month} on.choose={@month = value}/>
    </header>
    <dl class="stats">
      <div><dt>"Dealership's parts"</dt><dd>{wording.money(@totals.parts)}</dd></div>
      <div><dt>"Dealership's labor"</dt><dd>{wording.money(@totals.labor)}</dd></div>
      <div><dt>"Customers' share"</dt><dd>{wording.money(@totals.customer)}</dd></div>
      <div>
        <dt><Typed text={@statement.dealership}/>" owes"</dt>
        <dd>{wording.money(@statement.owed)}</dd>
        if not @statement.out_of_date.is_empty() {
          <dd class="warning">{wording.bills_out_of_date(@statement.out_of_date.size)}</dd>
        }
      </div>
    </dl>
    if @statement.lines.is_empty() {
      <p class="empty">"No bill or credit note was issued in this month."</p>
    } else {
      <DocumentTable lines={@statement.lines} out_of_date={@statement.out_of_date}/>
    }
  </main>
}

view OverviewScreen(edit month: YearMonth? = none) at "/statements" in Shell {
  live overview = await Server.statements.overview(@month)
  live columns = [
    data_table.column("dealership", "Dealership", cell_class: "wrap"),
    data_table.column("owed", "Owes"),
  ]
  live table =
    data_table.table(@overview.debts, debt => debt.dealership_id, @columns, is_paged: false)

  <title>"Statements"</title>
  <main class="flow">
    <header>
      <hgroup>
        <h1>"Statements for {month_name(@overview.month)}"</h1>
        <p>"What each dealership owes for repairs under warranty."</p>
      </hgroup>
      <Toolbar month={@overview.month} on.choose={@month = value}/>
    </header>
    <data_table.Table table={@table} label="Dealerships" empty="There's no dealership yet.">
      view cell(debt, field) {
        if field == "owed" {
          <div>{wording.money(debt.owed)}</div>
          if debt.out_of_date_count > 0 {
            <small class="warning">{wording.bills_out_of_date(debt.out_of_date_count)}</small>
          }
        } else {
          <a class="row-link" href="/statements/{debt.dealership_id}?month={@overview.month}">
            {debt.dealership}
          </a>
        }
      }
    </data_table.Table>
  </main>
}

fn month_name(month: YearMonth) -> Text { locale.date(month.first_day(), :month_and_year) }

view Toolbar(month: YearMonth, on.choose: YearMonth) {
  fn move(months: Int) {
    if month.plus_months(months) is some(other) { on.choose(other) }
  }

  <div class="row screen-only">
    <button class="ghost icon" aria-label="Previous month" on.click={move(-1)}>
      <Icon name={icons.chevron_left}/>
    </button>
    <input type="month" aria-label="Month" value={month} on.change={on.choose(value)}/>
    <button class="ghost icon" aria-label="Next month" on.click={move(1)}>
      <Icon name={icons.chevron_right}/>
    </button>
    <PrintButton/>
  </div>
}
