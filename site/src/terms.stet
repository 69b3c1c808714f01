// Draws a purpose's terms. The notice, the questions and the receipts all use this, so that they
// show the same words.
import icons { Icon }
import ../../share/growth
import ../../share/wording { Terms }

pub fn months_text(months: Int) -> Text { months.with_noun("month", "months") }

// Given `before`, this marks the data, recipients and keeping time that differ from it.
pub view TermsText(terms: Terms, before: Terms? = none) {
  <p class="written">{terms.explanation}</p>
  <TermsFacts terms={terms} before={before else terms}/>
}

pub view TermsFacts(terms: Terms, before: Terms) {
  <dl class="terms">
    <div>
      <dt><Icon name={icons.database}/>"Data used"</dt>
      <dd><NameList names={terms.data_used} before={before.data_used}/></dd>
    </div>
    <div>
      <dt><Icon name={icons.building_2}/>"Who receives it"</dt>
      <dd><NameList names={terms.recipients} before={before.recipients}/></dd>
    </div>
    <div>
      <dt><Icon name={icons.hourglass}/>"Kept for"</dt>
      <dd><KeepingTime months={terms.months} before={before.months}/></dd>
    </div>
  </dl>
}

view NameList(names: [Text], before: [Text]) {
  <ul>
    for i, name in names key i {
      <li>
        if growth.is_listed(name, before) { {name} } else { <ins>{name}</ins><small>" new"</small> }
      </li>
    }
    for i, name in growth.missing_from(names, before) key i {
      <li><del>{name}</del><small>" removed"</small></li>
    }
  </ul>
}

view KeepingTime(months: Int, before: Int) {
  if months > before { <ins>{months_text(months)}</ins> } else { {months_text(months)} }
  if months != before { <small>" was {before}"</small> }
}
