import test_tabs { css }
import server/scenarios { TestClient, wait }
import ../share/samples { newsletter }
import ./helpers {
  add_name, add_titled, admin, first_notice, invited, joined, remove_from_draft, rewrite,
  seen_purpose,
}
import ./main { play }

with scenarios

fn titles(editor: TestClient) -> List<Text> {
  editor.send(Server.draft.overview()).changes.map(change => Text(change.purpose.terms.title))
}

test "an editor adds, moves, rewrites and removes purposes" {
  play(() => {
    editor = admin()
    (a, b, c) = (add_titled(editor, "A"), add_titled(editor, "B"), add_titled(editor, "C"))
    editor.send(Server.draft.move_purpose(a, c))
    expect titles(editor) == ["B", "A", "C"]
    editor.send(Server.draft.move_purpose(b, none))
    rewrite(editor, c, it => { it.title = "D" })
    remove_from_draft(editor, a)
    expect titles(editor) == ["D", "B"]
  })
}

test "an editor can't overwrite or remove a change that they haven't seen" {
  play(() => {
    (first, (second, _)) = (admin(), invited("ed", :editor))
    id = add_titled(first, "Newsletter")
    stale = seen_purpose(second, id)
    rewrite(first, id, it => { it.months = 3 })
    change = Edit.of(newsletter, Terms { ..newsletter, months: 24 })
    expect second.send(Server.draft.update_purpose(id, change)) fails e
      and e.code == "changed_elsewhere"
    expect second.send(Server.draft.remove_purpose(stale)) fails e and e.code == "changed_elsewhere"
    expect first.send(Server.draft.terms(id)).months == 3
  })
}

test "titles are all different, and there are at most 40" {
  play(() => {
    editor = admin()
    for number in 1..=40 { _ = add_titled(editor, "Purpose {number}") }
    expect add_titled(editor, "purpose 1 ") fails e and e.message.contains("already has that title")
    expect add_titled(editor, "More") fails e and e.message.contains("up to 40 purposes")
  })
}

test "the example only fills an empty draft" {
  play(() => {
    editor = admin()
    editor.send(Server.draft.start_from_example())
    expect editor.send(Server.draft.start_from_example()) fails e
      and e.message == "The draft already has purposes."
    expect titles(editor).size == 4
  })
}

test "a customer can't read or change the draft" {
  play(() => {
    ann = joined("ann")
    expect ann.send(Server.draft.overview()) fails e and e.kind is :forbidden
    expect add_titled(ann, "Mine") fails e and e.kind is :forbidden
  })
}

// ## Through the page

test "an editor writes a purpose, and is told what it lacks" with test_tabs {
  play(() => {
    tab = admin().open_tab("/draft")
    tab.click("Add a purpose")
    tab.type("Title", "Surveys")
    tab.type("What you do, and why", "We ask how we did.")
    add_name(tab, "Data used", "Email address")
    add_name(tab, "Data used", "Orders")
    tab.type("Months it's kept", "1")
    tab.click("Save to the draft")
    expect tab.is_visible("Name from 1 to 30, each in up to 100 characters.")

    add_name(tab, "Who receives it", "Support")
    tab.click("Save to the draft")
    expect tab.texts(css(".terms li")) == ["Email address", "Orders", "Support"]
    expect tab.is_visible("1 month") and tab.texts(css(".purpose .badge")) == ["New"]
  })
}

test "a recipient that's been entered is still there after a reload" with test_tabs {
  play(() => {
    (editor, id) = first_notice()
    tab = editor.open_tab("/draft/purposes/{id}")
    add_name(tab, "Who receives it", "Adverts Inc")
    wait(3s)
    tab.reload()
    tab.click("Save to the draft")
    expect editor.send(Server.draft.terms(id)).recipients
      == ["Our shop", "Mailroom Ltd", "Adverts Inc"]
  })
}

test "all of a purpose that's being written is kept, until it's saved or canceled" with test_tabs {
  play(() => {
    ((editor, id), is_new) = (first_notice(), each(false, true))
    path: Text = if is_new { "/draft/new" } else { "/draft/purposes/{id}" }
    var tab = editor.open_tab(path)
    untouched = tab.screen()
    tab.type("Title", "Surveys")
    tab.type("What you do, and why", "We ask how we did.")
    add_name(tab, "Data used", "Orders")
    add_name(tab, "Who receives it", "Support")
    tab.type("Months it's kept", "3")
    wait(3s)

    match each("reload", "link", "close", "cancel") {
      "reload" => tab.reload()
      "link" => {
        tab.click("Notice")
        tab.back()
      }
      "close" => {
        tab.close()
        tab = editor.open_tab(path)
      }
      else => {
        tab.click("Cancel")
        tab.visit(path)
        expect tab.screen() == untouched
        return
      }
    }

    tab.click("Save to the draft")
    expect editor.send(Server.draft.overview()).changes.last()?.purpose.terms == Terms {
      title: "Surveys",
      explanation: "We ask how we did.",
      data_used: if is_new { ["Orders"] } else { ["Email address", "Name", "Orders"] },
      recipients: if is_new { ["Support"] } else { ["Our shop", "Mailroom Ltd", "Support"] },
      months: 3,
    }

    tab.click("Add a purpose")
    expect tab.value("Title") == ""
  })
}

test "an unsaved explanation can still be read if someone removes its purpose" with test_tabs {
  play(() => {
    (editor, id) = first_notice()
    tab = invited("ed", :editor).0.open_tab("/draft/purposes/{id}")
    tab.type("What you do, and why", "We ask how we did.")
    remove_from_draft(editor, id)
    wait(10s)
    expect tab.is_visible("That purpose is no longer in the draft.")
    expect tab.screen().contains("We ask how we did.")
  })
}

test "an editor is warned as they type that a purpose has grown, and can undo that" with test_tabs {
  play(() => {
    tab = first_notice().0.open_tab("/draft")
    tab.click("Edit Newsletter")
    tab.type("Months it's kept", "11")
    expect tab.has_text(css(".alert"), "Agreements will carry forward")
    add_name(tab, "Who receives it", "Adverts Inc")
    expect tab.has_text(css(".alert"), "everyone who agreed will be asked again")
    tab.click("Save to the draft")
    expect tab.texts(css(".purpose .badge")) == ["Asks for more"]

    tab.click("Restore Newsletter as published")
    tab.click("Discard")
    expect tab.texts(css(".purpose .badge")) == ["Unchanged"]

    tab.click("Remove Newsletter")
    tab.click("Remove")
    expect tab.texts(css(".purpose .badge")) == ["Removed"]
    tab.click("Restore Newsletter as published")
    expect tab.is_visible("Nothing has changed since version 1.")
  })
}

test "an editor starts from the example, and changes its opening and its order" with test_tabs {
  play(() => {
    tab = admin().open_tab("/draft")
    tab.click("Start from an example")
    tab.click("Edit the opening")
    tab.type("Title", "Your data at Fernway")
    tab.click("Save to the draft")
    expect tab.is_visible("Your data at Fernway")

    tab.click("Reorder")
    tab.focus(css("dialog li:first-child button"))
    for key in ["space", "down", "space"] { tab.press(key) }
    tab.click("Done")
    expect tab.texts(css(".purpose h2"))[..2]
      == ["Personal recommendations", "News and offers by email"]
  })
}
