// A table of bills and credit notes, in which each row opens its own.
import locale
import extra/data_table
import ../../src/documents { Line }
import ./wording

const label = "Bills and credit notes"

// The bills whose numbers are in `out_of_date` are marked.
pub view DocumentTable(lines: List<Line>, out_of_date: Set<Int> = Set()) {
  live columns = [
    data_table.column("number", "Number", sortable: false, width: 150, has_data: false),
    data_table.column("issued_on", "Date", sortable: false, width: 120),
    data_table.column("product", "Machine", sortable: false, cell_class: "wrap"),
    data_table.column("description", "Fault", sortable: false, cell_class: "wrap"),
    data_table.column("shares.parts", "Dealership's parts", sortable: false, width: 140),
    data_table.column("shares.labor", "Dealership's labor", sortable: false, width: 140),
    data_table.column("shares.customer", "Customer's share", sortable: false, width: 130),
  ]
  live table = data_table.table(lines, line => "{line.number}", @columns, is_paged: false)

  // The table's own body is quick, since it draws just the rows in view, but it prints only 10,000.
  if lines.size <= 10_000 {
    <data_table.Table class="documents" table={@table} label={label}>
      view cell(line, field) {
        <LineCell line={line} field={field} out_of_date={out_of_date}/>
      }
    </data_table.Table>
  } else {
    <data_table.Table class="documents" table={@table} label={label}>
      view body() {
        for index, position in @table.positions key position {
          row = @table.row_at(position) else panic("each position has a row")
          <data_table.TableRow table={@table} index={index} row={row}>
            view cell(line, field) {
              <LineCell line={line} field={field} out_of_date={out_of_date}/>
            }
          </data_table.TableRow>
        }
      }
    </data_table.Table>
  }
}

view LineCell(line: Line, field: Text, out_of_date: Set<Int>) {
  match field {
    "number" => {
      <a class="row-link" href="/bills/{line.dealership_id}/{line.number}">
        {wording.document_name(line)}
      </a>
      if out_of_date.has(line.number) {
        <div><span class="badge warning">"Out of date"</span></div>
      }
    }
    "issued_on" => "{locale.date(line.issued_on)}"
    "product" => {
      <div class="two-lines">{line.product}<small class="serial">{line.serial}</small></div>
    }
    "description" => "{line.description}"
    "shares.parts" => "{wording.money(line.shares.parts)}"
    "shares.labor" => "{wording.money(line.shares.labor)}"
    else => "{wording.money(line.shares.customer)}"
  }
}
