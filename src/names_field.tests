// How a purpose's data and recipients get from its form to the draft.
import test_tabs { BrowserTab, css, role }
import server/scenarios { TestClient }
import ../share/wording { Terms }
import ./account { joined, signed_in }
import ./choices { say_yes }
import ./draft { add_name }
import ./main { play }
import ./publishing { publish_draft }
import ./receipts

with scenarios

const data_used = "Data used"
const recipients = "Who receives it"

// Publishes the example. Returns an editor, and the ids of its news and its recommendations.
fn example_notice() -> (TestClient, Text, Text) {
  editor = signed_in("admin")
  editor.send(Server.draft.start_from_example())
  publish_draft(editor)
  ids = editor.send(Server.draft.overview()).changes.map(change => change.purpose.id)
  (editor, ids[0], ids[1])
}

fn save(tab: BrowserTab, editor: TestClient, id: Str) -> Terms {
  tab.click("Save to the draft")
  expect tab.address() == "/draft"
  editor.send(Server.draft.terms(id))
}

test "Enter keeps a name that's part of another, all the way to a receipt" with test_tabs {
  play(() => {
    ((editor, _, id), ann) = (example_notice(), joined("ann"))
    tab = editor.open_tab("/draft/purposes/{id}")
    add_name(tab, data_used, "Address")
    add_name(tab, data_used, "Location")
    add_name(tab, recipients, "team")
    _ = save(tab, editor, id)
    publish_draft(editor)
    say_yes(ann, id)
    terms = ann.send(Server.receipts.numbered(1)).terms
    expect terms.data_used == ["Purchase history", "Pages viewed", "Address", "Location"]
    expect terms.recipients == ["Our shop team", "team"]
  })
}

test "a suggestion is picked by a click, or by the arrow keys" with test_tabs {
  play(() => {
    (editor, _, id) = example_notice()
    tab = editor.open_tab("/draft/purposes/{id}")
    tab.type(data_used, "Email")
    if each(false, true) {
      tab.click(role(:option, "Email address"))
    } else {
      for key in ["down", "enter"] { tab.press(key) }
    }

    expect save(tab, editor, id).data_used == ["Purchase history", "Pages viewed", "Email address"]
  })
}

test "a name that's corrected to a part of itself asks everyone again" with test_tabs {
  play(() => {
    ((editor, id, _), ann) = (example_notice(), joined("ann"))
    say_yes(ann, id)
    tab = editor.open_tab("/draft/purposes/{id}")
    tab.click("Email address")
    add_name(tab, data_used, "Address")
    expect save(tab, editor, id).data_used == ["Name", "Address"]
    expect tab.texts(css(".purpose .badge"))[0] == "Asks for more"
    publish_draft(editor)
    expect ann.open_tab("/").texts(css("ins")) == ["Address"]
  })
}
