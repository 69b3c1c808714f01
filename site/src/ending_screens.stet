// What editors see of cover that has ended: every purpose ever published, and each one's list.
import icons { Icon }
import locale
import router
import extra/data_table { DataTable, Query }
import ../../share/numbering { receipt_name }
import ../../src/endings { EndedRow }
import ./history_parts { ReasonLink, utc_text, versions_text }
import ./layout { EditorShell }
import ./notice_screen { NoNotice }
import ./time_form { TimeForm, minute_text }

view EndedPurposes() at "/coverage/ended" in EditorShell {
  live purposes = await Server.endings.purposes()

  <title>"Whose cover has ended"</title>
  <hgroup>
    <h1>"Whose cover has ended"</h1>
    <p>"Choose a purpose, to see whose data to stop using and when to delete it."</p>
  </hgroup>
  if @purposes.is_empty() { <NoNotice/> }
  <ul class="list">
    for purpose in @purposes {
      <li>
        <div>
          <a class="row-link" href="/coverage/ended/{purpose.id}">{purpose.title}</a>
          <small>{versions_text(purpose)}</small>
        </div>
      </li>
    }
  </ul>
}

fn ended_columns() -> List<data_table.Column> {
  [
    data_table.column("name", "Name", sortable: false),
    data_table.column("email", "Email", sortable: false),
    data_table.column("purpose", "Purpose", sortable: false, cell_class: "wrap"),
    data_table.column("receipt", "Receipt", sortable: false),
    data_table.column("ended_at", "Ended at", sortable: false),
    data_table.column("reason", "Reason", sortable: false),
    data_table.column("delete_by", "Delete by", sortable: false),
  ]
}

view EndedScreen(
  id: Text,
  after: Text = "",
  edit search: Text = "",
  edit page: Int = 1,
  edit page_size: Int = 25,
) at "/coverage/ended/{id}" in EditorShell {
  // An awaited call can use only the view's parameters, so it has to build this query again.
  live query = Query { search: @search, page: @page, page_size: @page_size }
  live endings = await Server.endings.list(
    id,
    Query { search: @search, page: @page, page_size: @page_size },
    after,
  )
  live columns = ended_columns()
  live table = data_table.table(
    @endings.page.rows,
    row => row.id,
    @columns,
    @query,
    server_total: @endings.page.total,
    is_loading: @endings.page.query != @query,
    on.query: (@search, @page, @page_size) = (value.search, value.page, value.page_size),
  )

  <title>"Ended cover for {@endings.purpose.title}"</title>
  <header>
    <hgroup>
      <h1>"Ended cover: {@endings.purpose.title}"</h1>
      <p>{versions_text(@endings.purpose)}</p>
    </hgroup>
    <a class="button" href="/sheets/{id}/ended.csv?after={after}" download="">
      <Icon name={icons.download}/>"Download whose cover has ended"
    </a>
  </header>
  <TimeForm
    label="Only endings after (UTC)"
    given={after}
    clear="Show all"
    on.choose={router.push("/coverage/ended/{id}?after={value}&search={@search}")}
  />
  <p class="alert scope">
    if after == "" {
      "These people were once covered, and aren't now. "
    } else {
      "These people's cover ended after {minute_text(after)}, and they aren't covered now. "
    }
    "This app deletes nothing."
  </p>
  <DataTable table={@table} label="Endings" empty="There are no such endings." cell={EndedCell}/>
}

view EndedCell(row: EndedRow, field: Text) {
  match field {
    "name" => <a href="/record/{row.id}">{row.name}</a>
    "email" => "{row.email}"
    "purpose" => "{row.purpose}"
    "receipt" => <a href="/receipts/{row.receipt}">{receipt_name(row.receipt)}</a>
    "ended_at" => "{utc_text(row.ended_at)}"
    "reason" => <ReasonLink reason={row.reason}/>
    else => "{locale.date(row.delete_by)}"
  }
}
