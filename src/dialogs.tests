// No dialog throws away what's been entered in it, unless its user says so.
import test_tabs { BrowserTab, css }
import server/scenarios
import ./draft
import ./helpers { admin, joined }
import ./main { play }

with scenarios

// Clicks beside the open dialog, or presses Escape.
fn dismiss(tab: BrowserTab, by_click: Bool) {
  if not by_click { return tab.press("escape") }
  tab.point_at(css("dialog"), -40.0, 20.0)
  tab.pointer_down()
  tab.pointer_up()
}

test "a stray click or Escape asks before it discards a rewritten opening" with test_tabs {
  play(() => {
    (editor, by_click) = (admin(), each(true, false))
    (tab, saved) = (editor.open_tab("/draft"), editor.send(Server.draft.overview()).opening)
    tab.click("Edit the opening")
    tab.type("Introduction", "New legal words.")
    dismiss(tab, by_click)
    expect tab.count(css("dialog textarea")) == 1
    tab.click("Keep editing")
    expect tab.value("Introduction") == "New legal words."
    expect editor.send(Server.draft.overview()).opening == saved

    tab.click("Cancel")
    tab.click("Edit the opening")
    expect tab.value("Introduction") == saved.introduction
    dismiss(tab, by_click)
    expect tab.count(css("dialog")) == 0
  })
}

// ## Every dialog

// A screen, the presses that open a dialog there, one of its fields, and something to enter in it.
const entries: List<(Text, List<Text>, Text, Text)> = [
  ("/draft", ["Edit the opening"], "Title", "Your data"),
  ("/draft", ["Edit the opening"], "Introduction", ""),
  ("/people", ["Change cy@example.com", "Correct the name"], "Their name", "Cyrus"),
  ("/people", ["Invite someone"], "Their name", "Eve"),
  ("/people", ["Invite someone"], "Their email", "eve@"),
  ("/people", ["Invite someone"], "Their role", "editor"),
]

fn open(tab: BrowserTab, presses: [Text]) {
  for target in presses { tab.click(target) }
}

test "every field of every dialog keeps its entry until that's discarded" with test_tabs {
  set_time_limit(2m)
  play(() => {
    ((address, presses, field, entry), by_click) = (entries[each(0..6)], each(false, true))
    _ = joined("cy")
    tab = admin().open_tab(address)
    open(tab, presses)
    untouched = tab.value(field)
    tab.type(field, entry)

    // Escape also declines the question, and a browser lets no page refuse several in a row.
    for _ in 0..4 { dismiss(tab, false) }
    expect tab.count(css("dialog form")) == 1 and tab.value(field) == entry

    dismiss(tab, by_click)
    tab.click("Discard")
    open(tab, presses)
    expect tab.value(field) == untouched
    dismiss(tab, by_click)
    expect tab.count(css("dialog")) == 0
  })
}
