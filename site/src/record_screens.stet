// A customer's record of when they were covered.
import icons { Icon }
import ../../share/numbering { receipt_name }
import ../../src/records { Record, ShownPeriod }
import ./history_parts { ReasonLink, utc_text, versions_text }
import ./layout { Shell }

view MyRecord() at "/record" in Shell {
  live record = await Server.records.mine()

  <RecordText record={@record}/>
}

view CustomerRecord(id: Text) at "/record/{id}" in Shell {
  live record = await Server.records.of(id)

  <RecordText record={@record}/>
}

view RecordText(record: Record) {
  <title>"Record of cover for {record.name}"</title>
  <div class="stack reading-column record">
    <header class="row">
      <hgroup class="grow">
        <h1>"Record of cover"</h1>
        <p>"{record.name} ({record.email})"</p>
      </hgroup>
      <button on.click={Window.print()}><Icon name={icons.printer}/>"Print"</button>
    </header>
    if record.purposes.is_empty() { <p class="empty">"No purpose has been answered yet."</p> }
    for part in record.purposes key part.purpose.id {
      <article class="card stack purpose">
        <hgroup><h2>{part.purpose.title}</h2><p>{versions_text(part.purpose)}</p></hgroup>
        if part.periods.is_empty() {
          <p>"Never covered"</p>
        } else {
          <ol class="periods">
            for index, period in part.periods key index { <PeriodText period={period}/> }
          </ol>
        }
      </article>
    }
  </div>
}

view PeriodText(period: ShownPeriod) {
  <li>
    <div>
      <span>"From {utc_text(period.start)}"</span>
      <small>
        <a href="/receipts/{period.receipt}">"Receipt {receipt_name(period.receipt)}"</a>
      </small>
    </div>
    <div>
      if period.end is some(end) {
        <span>"Until {utc_text(end.at)}"</span>
        <small>
          <ReasonLink reason={end.reason}/>
          // A printout has no links to follow.
          if end.reason is :withdrew(number) { ", in receipt {receipt_name(number)}" }
        </small>
      } else {
        <span class="standing standing-covered">"Still covered"</span>
      }
    </div>
  </li>
}
