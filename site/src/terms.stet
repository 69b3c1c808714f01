// Draws a purpose's terms. The notice, the questions and the receipts all use this, so that they
// show the same words.
import icons { Icon }
import ../../share/wording { Terms }

pub fn months_text(months: Int) -> Text { months.with_noun("month", "months") }

pub view TermsText(terms: Terms) {
  <p class="written">{terms.explanation}</p>
  <dl class="terms">
    <div>
      <dt><Icon name={icons.database}/>"Data used"</dt>
      <dd><NameList names={terms.data_used}/></dd>
    </div>
    <div>
      <dt><Icon name={icons.building_2}/>"Who receives it"</dt>
      <dd><NameList names={terms.recipients}/></dd>
    </div>
    <div>
      <dt><Icon name={icons.hourglass}/>"Kept for"</dt>
      <dd>{months_text(terms.months)}</dd>
    </div>
  </dl>
}

view NameList(names: [Text]) {
  <ul>
    for i, name in names key i { <li>{name}</li> }
  </ul>
}
