// What editors see of coverage: a summary of every purpose, and each one's customers.
import icons { Icon }
import locale
import extra/data_table { DataTable, FilterOption, Query }
import ../../share/numbering { receipt_name }
import ../../share/standing { Standing }
import ../../src/coverage { CustomerRow, Summary }
import ./coverage_bar { CoverageBar }
import ./layout { EditorShell }
import ./terms { TermsText }

view CoverageScreen() at "/coverage" in EditorShell {
  live summary = await Server.coverage.summary()

  <title>"Coverage"</title>
  <hgroup>
    <h1>"Who is covered"</h1>
    <p>"A customer is covered for a purpose if they've agreed to it, and it hasn't grown since."</p>
  </hgroup>
  if @summary is some(summary) {
    <Figures summary={summary}/>
  } else {
    <div class="empty">
      <Icon name={icons.pen_line}/>
      <h2>"Nobody is covered until there's a notice"</h2>
      <a class="button primary" href="/draft">"Write the first version"</a>
    </div>
  }
}

view Figures(summary: Summary) {
  <dl class="stats">
    <div><dt>"Version in force"</dt><dd>{summary.version}</dd></div>
    <div><dt>"Customers"</dt><dd>{summary.customer_count.with_commas()}</dd></div>
    <div><dt>"With open questions"</dt><dd>{summary.waiting_count.with_commas()}</dd></div>
    <div><dt>"Receipts issued"</dt><dd>{summary.receipt_count.with_commas()}</dd></div>
  </dl>
  <div class="card-grid">
    for tally in summary.tallies key tally.purpose.id {
      <article class="card stack purpose">
        <hgroup>
          <h2><a href="/coverage/{tally.purpose.id}">{tally.purpose.terms.title}</a></h2>
          <p>"Agreements count from version {tally.grown_in} on"</p>
        </hgroup>
        <CoverageBar tally={tally}/>
      </article>
    }
  </div>
}

fn roster_columns() -> List<data_table.Column> {
  standings = Standing.all.map(it => FilterOption { value: it.name, label: it.label })
  [
    data_table.column("name", "Customer"),
    data_table.column("email", "Email"),
    data_table.column("standing", "Standing", options: standings),
    data_table.column("answered_at", "Answered"),
    data_table.column("receipt", "Receipt"),
  ]
}

view RosterScreen(
  id: Text,
  edit search: Text = "",
  edit filter: Text = "",
  edit sort: Text = "",
  edit page: Int = 1,
  edit page_size: Int = 25,
) at "/coverage/{id}" in EditorShell {
  live query = Query {
    search: @search,
    filter: @filter,
    sort: @sort,
    page: @page,
    page_size: @page_size,
  }

  live roster = await Server.coverage.roster(id, Query {
    search: @search,
    filter: @filter,
    sort: @sort,
    page: @page,
    page_size: @page_size,
  })

  live terms = @roster.tally.purpose.terms
  live columns = roster_columns()
  live table = data_table.table(
    @roster.page.rows,
    row => row.email,
    @columns,
    @query,
    default_sort: "name",
    server_total: @roster.page.total,
    is_loading: @roster.page.query != @query,
    on.query: (@search, @filter, @sort, @page, @page_size) = value.parts(),
  )

  <title>"Coverage of {@terms.title}"</title>
  <header>
    <h1>{@terms.title}</h1>
    <a class="button" href="/sheets/{id}/covered.csv" download="">
      <Icon name={icons.download}/>"Download who is covered"
    </a>
  </header>
  <div class="card-grid">
    <div class="card stack"><TermsText terms={@terms}/></div>
    <div class="card stack"><CoverageBar tally={@roster.tally}/></div>
  </div>
  <DataTable
    table={@table}
    label="Customers"
    empty="No customers have joined yet."
    cell={RosterCell}
  />
}

view RosterCell(row: CustomerRow, field: Text) {
  match field {
    "name" => <a href="/record/{row.id}">{row.name}</a>
    "email" => "{row.email}"
    "standing" => <span class="standing standing-{row.standing.name}">{row.standing.label}</span>
    "answered_at" => if row.answered_at is some(moment) { {locale.date_time(moment)} }
    else => if row.receipt is some(number) {
      <a href="/receipts/{number}">{receipt_name(number)}</a>
    }
  }
}
