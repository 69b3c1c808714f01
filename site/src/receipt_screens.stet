// A customer's list of receipts, and one receipt in full.
import icons { Icon }
import locale
import extra/data_table
import ../../share/numbering { receipt_name }
import ../../src/receipts { FullReceipt }
import ./layout { Shell }
import ./receipt_table { ReceiptTable, choice_label, receipt_columns }
import ./terms { TermsText }

view MyReceipts() at "/receipts" in Shell {
  live rows = await Server.receipts.mine()
  live columns = receipt_columns().filter(column => column.field != "customer")
  live table = data_table.table(@rows, row => "{row.number}", @columns, default_sort: "-number")

  <title>"Your receipts"</title>
  <hgroup>
    <h1>"Your receipts"</h1>
    <p>"Each keeps the exact wording that you saw, however the notice changes."</p>
  </hgroup>
  <ReceiptTable table={@table} label="Your receipts"/>
}

view ReceiptScreen(number: Int) at "/receipts/{number}" in Shell {
  live receipt = await Server.receipts.numbered(number)

  <title>"Receipt {receipt_name(number)}"</title>
  <div class="stack reading-column">
    <div class="row toolbar">
      <p class="outcome"><OutcomeText receipt={@receipt}/></p>
      <a class="button" href="/record/{@receipt.customer_id}">"Record of cover"</a>
      <button on.click={Window.print()}><Icon name={icons.printer}/>"Print"</button>
    </div>
    <Paper receipt={@receipt}/>
  </div>
}

view OutcomeText(receipt: FullReceipt) {
  match receipt.outcome {
    :stands => "This answer still stands."
    :account_disabled => "This agreement doesn't count while its account is disabled."
    :purpose_removed => "This answer has ended, since its purpose is no longer in the notice."
    :outgrown(version) | :outgrown_then_removed(version) => {
      <a href="/notice/{version}">"Version {version}"</a>
      " asked for more, which ended this agreement. "
      if receipt.is_own and receipt.outcome is :outgrown(_) {
        <a href="/choices">"Answer again"</a>
      }
    }
    :replaced(latest) => {
      "A later answer has replaced this one: "
      <a href="/receipts/{latest}">{receipt_name(latest)}</a>
    }
  }
}

view Paper(receipt: FullReceipt) {
  <article class="card stack paper">
    <header class="row">
      <hgroup><p>"Consent receipt"</p><h1>{receipt_name(receipt.number)}</h1></hgroup>
      <strong class="stamp end" class.success={receipt.choice is :agreed}>
        {choice_label(receipt.choice)}
      </strong>
    </header>
    <dl class="particulars">
      <dt>"Customer"</dt>
      <dd>"{receipt.customer} ({receipt.email})"</dd>
      <dt>"Answered"</dt>
      <dd>{locale.date_time(receipt.answered_at, date_style: :long, time_style: :long)}</dd>
      <dt>"Notice"</dt>
      <dd>
        <a href="/notice/{receipt.version}">"{receipt.opening.title}, version {receipt.version}"</a>
      </dd>
    </dl>
    <p class="written muted">{receipt.opening.introduction}</p>
    <h2>{receipt.terms.title}</h2>
    <TermsText terms={receipt.terms}/>
  </article>
}
