// The table of receipts.
import locale
import extra/data_table { DataTable }
import ../../share/numbering { receipt_name }
import ../../src/receipts { ReceiptRow }
import ../../src/state { Choice }

pub table choice_label(choice: Choice) -> Str {
  :agreed   => "Agreed"
  :declined => "Declined"
  :withdrew => "Withdrew"
}

pub fn receipt_columns() -> List<data_table.Column> {
  choices =
    Choice.all.map(it => data_table.FilterOption { value: it.name, label: choice_label(it) })
  [
    data_table.column("number", "Receipt", cell_class: "card-top", also_shows: ["name"]),
    data_table.column("customer", "Customer", sortable: false),
    data_table.column("purpose", "Purpose", sortable: false, cell_class: "wrap"),
    data_table.column("choice", "Answer", sortable: false, options: choices),
    data_table.column("version", "Version", sortable: false),
    data_table.column("answered_at", "When", sortable: false),
  ]
}

pub view ReceiptTable(table: data_table.table<ReceiptRow>, label: Str) {
  <DataTable table={table} label={label} empty="There are no receipts yet. Each answer gets one.">
    view cell(row, field) {
      match field {
        "number" => <a class="row-link" href="/receipts/{row.number}">{receipt_name(row.number)}</a>
        "choice" => <span class="badge" class.success={row.choice is :agreed}>
          {choice_label(row.choice)}
        </span>
        "answered_at" => "{locale.date_time(row.answered_at)}"
        else => "{table.cell_text(row, field)}"
      }
    }
  </DataTable>
}
