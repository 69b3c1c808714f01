// The editors' list of every receipt.
import extra/data_table { Query }
import ../../src/ledger
import ./layout { EditorShell }
import ./receipt_table { ReceiptTable, receipt_columns }

view LedgerScreen(
  edit search: Text = "",
  edit filter: Text = "",
  edit sort: Text = "",
  edit page: Int = 1,
  edit page_size: Int = 25,
) at "/ledger" in EditorShell {
  // An awaited call can use only the view's parameters, so it has to build this query again.
  live query = Query {
    search: @search,
    filter: @filter,
    sort: @sort,
    page: @page,
    page_size: @page_size,
  }

  live found = await Server.ledger.list(Query {
    search: @search,
    filter: @filter,
    sort: @sort,
    page: @page,
    page_size: @page_size,
  })

  live columns = receipt_columns()
  live table = data_table.table(
    @found.rows,
    row => "{row.number}",
    @columns,
    @query,
    default_sort: "-number",
    server_total: @found.total,
    is_loading: @found.query != @query,
    on.query: (@search, @filter, @sort, @page, @page_size) = value.parts(),
  )

  <title>"Ledger"</title>
  <header>
    <hgroup>
      <h1>"Ledger"</h1>
      <p>"Every receipt that's been issued. Search by a name, an email address or a number."</p>
    </hgroup>
  </header>
  <ReceiptTable table={@table} label="All receipts"/>
}
