// What editors see of coverage: a summary of every purpose, and each one's customers.
import icons { Icon }
import locale
import router
import extra/data_table { DataTable, FilterOption, Query }
import ../../share/numbering { receipt_name }
import ../../share/standing { Standing }
import ../../src/coverage
import ../../src/coverage_replies { CustomerRow, Summary }
import ./coverage_bar { CoverageBar }
import ./history_parts { utc_text }
import ./layout { EditorShell }
import ./terms { TermsFacts, TermsText }
import ./time_form { TimeForm, minute_text }

// `at` isn't an `edit` parameter, since that would change before the figures did.
view CoverageScreen(at: Text = "") at "/coverage" in EditorShell {
  live summary = await Server.coverage.summary(at)

  <title>
    if at == "" { "Coverage" } else { "Coverage at {minute_text(at)}" }
  </title>
  <header>
    <hgroup>
      <h1>
        if at == "" { "Who is covered" } else { "Who was covered" }
      </h1>
      <p>
        "A customer is covered for a purpose if they've agreed to it, and it hasn't grown since."
      </p>
    </hgroup>
    <a class="button" href="/coverage/ended">"Whose cover has ended"</a>
  </header>
  <TimeForm
    label="At a past time (UTC)"
    given={at}
    clear="Back to now"
    on.choose={
      if value == "" { router.push("/coverage") } else { router.push("/coverage?at={value}") }
    }
  />
  if at != "" { <PastNotice at={at} version={@summary?.version}/> }
  if @summary is some(summary) {
    <Figures summary={summary} at={at}/>
  } else if at != "" {
    <div class="empty">
      <Icon name={icons.scroll_text}/>
      <h2>"There was no notice at that time"</h2>
    </div>
  } else {
    <div class="empty">
      <Icon name={icons.pen_line}/>
      <h2>"Nobody is covered until there's a notice"</h2>
      <a class="button primary" href="/draft">"Write the first version"</a>
    </div>
  }
}

view PastNotice(at: Text, version: Int?) {
  <p class="alert warning past">
    <span>
      <strong>"This shows the past, as it stood on {minute_text(at)}."</strong>
      if version is some(number) {
        " "
        <a href="/notice/{number}">"Version {number}"</a>
        " was in force. It counts only those who had answered a purpose by then, and weren't disabled then."
      }
    </span>
  </p>
}

view Figures(summary: Summary, at: Text) {
  live is_past = at != ""

  <dl class="stats">
    <div><dt>"Version in force"</dt><dd>{summary.version}</dd></div>
    <div>
      <dt>
        if @is_past { "Had answered" } else { "Customers" }
      </dt>
      <dd>{summary.customer_count.with_commas()}</dd>
    </div>
    <div>
      <dt>
        if @is_past { "Asked again" } else { "With open questions" }
      </dt>
      <dd>{summary.waiting_count.with_commas()}</dd>
    </div>
    <div><dt>"Receipts issued"</dt><dd>{summary.receipt_count.with_commas()}</dd></div>
  </dl>
  <div class="card-grid">
    for tally in summary.tallies key tally.purpose.id {
      (id, terms) = (tally.purpose.id, tally.purpose.terms)
      <article class="card stack purpose">
        <hgroup>
          <h2>
            <a href={if @is_past { "/coverage/{id}?at={at}" } else { "/coverage/{id}" }}>
              {terms.title}
            </a>
          </h2>
          <p>"Agreements count from version {tally.grown_in} on"</p>
        </hgroup>
        <CoverageBar tally={tally} is_past={@is_past}/>
        if @is_past { <TermsFacts terms={terms} before={terms}/> }
      </article>
    }
  </div>
}

fn roster_columns() -> List<data_table.Column> {
  standings = Standing.all.map(it => FilterOption { value: it.name, label: it.label })
  [
    data_table.column("name", "Customer"),
    data_table.column("email", "Email"),
    data_table.column("standing", "Standing", options: standings),
    data_table.column("answered_at", "Answered"),
    data_table.column("receipt", "Receipt"),
  ]
}

view RosterScreen(
  id: Text,
  at: Text = "",
  edit search: Text = "",
  edit filter: Text = "",
  edit sort: Text = "",
  edit page: Int = 1,
  edit page_size: Int = 25,
) at "/coverage/{id}" in EditorShell {
  // An awaited call can use only the view's parameters, so it has to build this query again.
  live query = Query {
    search: @search,
    filter: @filter,
    sort: @sort,
    page: @page,
    page_size: @page_size,
  }

  live roster = await Server.coverage.roster(
    id,
    Query { search: @search, filter: @filter, sort: @sort, page: @page, page_size: @page_size },
    at,
  )

  live terms = @roster.tally.purpose.terms
  live is_past = at != ""
  live columns = roster_columns()
  live table = data_table.table(
    @roster.page.rows,
    row => row.email,
    @columns,
    @query,
    default_sort: "name",
    server_total: @roster.page.total,
    is_loading: @roster.page.query != @query,
    on.query: (@search, @filter, @sort, @page, @page_size) = value.parts(),
  )

  <title>"Coverage of {@terms.title}"</title>
  <header>
    <h1>{@terms.title}</h1>
    if @is_past {
      <a class="button" href="/sheets/{id}/covered.csv?at={at}" download="">
        <Icon name={icons.download}/>"Download who was covered"
      </a>
    } else {
      <a class="button" href="/sheets/{id}/covered.csv" download="">
        <Icon name={icons.download}/>"Download who is covered"
      </a>
    }
  </header>
  if @is_past { <PastNotice at={at} version={@roster.version}/> }
  <div class="card-grid">
    <div class="card stack"><TermsText terms={@terms}/></div>
    <div class="card stack"><CoverageBar tally={@roster.tally} is_past={@is_past}/></div>
  </div>
  <DataTable
    table={@table}
    label="Customers"
    empty={
      if @is_past { "Nobody was counted at that time." } else { "No customers have joined yet." }
    }
  >
    view cell(row, field) {
      <RosterCell row={row} field={field} is_past={@is_past}/>
    }
  </DataTable>
}

view RosterCell(row: CustomerRow, field: Text, is_past: Bool) {
  match field {
    "name" => <a href="/record/{row.id}">{row.name}</a>
    "email" => "{row.email}"
    "standing" => <span class="standing standing-{row.standing.name}">{row.standing.label}</span>
    "answered_at" => if row.answered_at is some(moment) {
      if is_past { {utc_text(moment)} } else { {locale.date_time(moment)} }
    }
    else => if row.receipt is some(number) {
      <a href="/receipts/{number}">{receipt_name(number)}</a>
    }
  }
}
