// How a purpose's data and recipients get from its form to the draft.
import test_tabs { BrowserTab, css, role }
import server/scenarios { TestClient }
import ../share/wording { Terms }
import ./draft
import ./helpers {
  add_name, add_titled, admin, first_notice, joined, publish_draft, republish, rewrite, say_yes,
  topic_of,
}
import ./main { play }
import ./receipts

with scenarios

const data_used = "Data used"
const recipients = "Who receives it"

// Publishes the example. Returns an editor, and the ids of its news and its recommendations.
fn example_notice() -> (TestClient, Text, Text) {
  editor = admin()
  editor.send(Server.draft.start_from_example())
  publish_draft(editor)
  ids = editor.send(Server.draft.overview()).changes.map(change => change.purpose.id)
  (editor, ids[0], ids[1])
}

fn save(tab: BrowserTab, editor: TestClient, id: Str) -> Terms {
  tab.click("Save to the draft")
  expect tab.address() == "/draft"
  editor.send(Server.draft.terms(id))
}

test "Enter keeps a name that's part of another, all the way to a receipt" with test_tabs {
  play(() => {
    ((editor, _, id), ann) = (example_notice(), joined("ann"))
    tab = editor.open_tab("/draft/purposes/{id}")
    add_name(tab, data_used, "Address")
    add_name(tab, data_used, "Location")
    add_name(tab, recipients, "team")
    _ = save(tab, editor, id)
    publish_draft(editor)
    say_yes(ann, id)
    terms = ann.send(Server.receipts.numbered(1)).terms
    expect terms.data_used == ["Purchase history", "Pages viewed", "Address", "Location"]
    expect terms.recipients == ["Our shop team", "team"]
  })
}

test "a suggestion is picked by a click, or by the arrow keys" with test_tabs {
  play(() => {
    (editor, _, id) = example_notice()
    tab = editor.open_tab("/draft/purposes/{id}")
    tab.type(data_used, "Email")
    if each(false, true) {
      tab.click(role(:option, "Email address"))
    } else {
      for key in ["down", "enter"] { tab.press(key) }
    }

    expect save(tab, editor, id).data_used == ["Purchase history", "Pages viewed", "Email address"]
  })
}

test "a name that's corrected to a part of itself asks everyone again" with test_tabs {
  play(() => {
    ((editor, id, _), ann) = (example_notice(), joined("ann"))
    say_yes(ann, id)
    tab = editor.open_tab("/draft/purposes/{id}")
    tab.click("Email address")
    add_name(tab, data_used, "Address")
    expect save(tab, editor, id).data_used == ["Name", "Address"]
    expect tab.texts(css(".purpose .badge"))[0] == "Asks for more"
    publish_draft(editor)
    expect ann.open_tab("/").texts(css("ins")) == ["Address"]
  })
}

test "the double quotes around a name are dropped, and those inside one are kept" with test_tabs {
  play(() => {
    (editor, _, id) = example_notice()
    tab = editor.open_tab("/draft/purposes/{id}")
    add_name(tab, recipients, `"Acme, Inc."`)
    tab.paste(recipients, `"Beta, Ltd", Gamma`)
    add_name(tab, recipients, `The "Best" Shop`)
    expected: List<Text> = ["Our shop team", "Acme, Inc.", "Beta, Ltd", "Gamma", `The "Best" Shop`]
    expect save(tab, editor, id).recipients == expected

    tab.click("Edit Personal recommendations")
    tab.click("Acme, Inc.")
    tab.press("enter")
    expect save(tab, editor, id).recipients == expected
  })
}

test "a name that was published with quotes keeps them, so agreements carry forward"
    with test_tabs {
  play(() => {
    ((editor, id), ann) = (first_notice(), joined("ann"))
    republish(editor, id, it => { it.recipients = [`"Acme, Inc."`] })
    say_yes(ann, id)
    tab = editor.open_tab("/draft/purposes/{id}")
    tab.type("Months it's kept", "6")
    expect tab.has_text(css(".alert"), "Agreements will carry forward")
    expect save(tab, editor, id).recipients == [`"Acme, Inc."`]
    publish_draft(editor)
    expect topic_of(ann, id).standing == :covered
  })
}

// ## Any run of entries

// Another purpose has these, so they're suggested. Quotes could once be saved around a name.
const suggested: List<Text> = [
  "Email address",
  "Pages viewed",
  "Age of the account",
  `"Acme, Inc."`,
  "Gamma; Sons",
]

const saved_at_first: List<Text> = ["Postcode", "Age", `"Old, Co"`, "Beta, Ltd"]

// What an editor types, and the name that they mean. Most are a suggestion, or a part of one.
const typable: List<(Text, Text)> = [
  ("Email address", "Email address"),
  ("Address", "Address"),
  ("Email", "Email"),
  ("Age", "Age"),
  ("e", "e"),
  (`"Age"`, "Age"),
  (`" Email "`, "Email"),
  (`"Acme, Inc."`, "Acme, Inc."),
  (`"Old, Co"`, "Old, Co"),
  (`"Beta, Ltd"`, "Beta, Ltd"),
  (`"Gamma; Sons"`, "Gamma; Sons"),
  (`The "Best, Ever" Shop`, `The "Best, Ever" Shop`),
  (`"The "Best" Shop, Ltd"`, `The "Best" Shop, Ltd`),
  (`"Best" and "Worst"`, `"Best" and "Worst"`),
]

type Ending = enter | tab | comma_and_enter

// A u8 chooses from one of the lists above, or from the names that the field has.
type Step =
  | type(u8, Ending)
  | paste(u8, u8)
  | pick(u8, by_click: Bool)
  | correct(u8, to: u8)
  | change_a_letter(u8)
  | open_and_leave(u8)
  | remove(u8, by_click: Bool)
  | enter_nothing

type Steps = List<Step> where it.size <= 8

fn one_of<T: Copy>(items: [T], choice: u8) -> T { items[Int(choice) % items.size] }

fn chips_of(field: Str) -> Text {
  ".names-field:has(#{if field == data_used { "data-used" } else { "recipients" }}) .chip"
}

fn names_shown(tab: BrowserTab, field: Str) -> List<Text> {
  tab.texts(css("{chips_of(field)} > :first-child"))
}

// Takes the step in the form, and puts in `meant` what its editor would expect.
fn take_step(tab: BrowserTab, field: Str, step: Step, edit meant: Set<Text>) {
  held = meant.into_list()
  match step {
    :type(choice, ending) => {
      (keys, name) = one_of(typable, choice)
      tab.type(field, if ending is :comma_and_enter { "{keys}, " } else { keys })
      tab.press(if ending is :tab { "tab" } else { "enter" })
      _ = meant.add(name)
    }
    :paste(first, second) => {
      pasted = [one_of(typable, first), one_of(typable, second)]
      tab.paste(field, "{pasted[0].0}, {pasted[1].0}")
      for (_, name) in pasted { _ = meant.add(name) }
    }
    :pick(choice, by_click) => {
      name = one_of(suggested, choice)
      if not meant.add(name) { return }
      tab.type(field, name[1..4])
      if by_click {
        tab.click(role(:option, name))
      } else {
        for _ in 0..(tab.texts(role(:option)).find(name) else never) { tab.press("down") }
        tab.press("enter")
      }
    }
    :correct(choice, to) => {
      (before, (keys, after)) = (one_of(held, choice), one_of(typable, to))
      tab.click(role(:button, before))
      add_name(tab, field, keys)
      _ = meant.swap_remove(before)
      _ = meant.add(after)
    }
    :change_a_letter(choice) => {
      before = one_of(held, choice)
      if before.starts_with(`"`) { return }
      tab.click(role(:button, before))
      add_name(tab, field, tab.value(field).replace("t", "x"))
      _ = meant.swap_remove(before)
      _ = meant.add(before.replace("t", "x"))
    }
    :open_and_leave(choice) => {
      chips = tab.texts(css(".chip"))
      tab.click(role(:button, one_of(held, choice)))
      tab.press("enter")
      expect tab.texts(css(".chip")) == chips
    }
    :remove(choice, by_click) => {
      if held.size == 1 { return }
      place = Int(choice) % held.size
      name = names_shown(tab, field)[place]
      if by_click {
        tab.click(css("{chips_of(field)}:nth-child({place + 1}) .chip-remove"))
      } else {
        tab.click(role(:button, name))
        add_name(tab, field, "")
      }

      _ = meant.swap_remove(name)
    }
    :enter_nothing => {
      tab.click(field)
      tab.press("enter")
    }
  }
}

test "the draft has just the names that its editor typed or picked" (steps: Steps, is_data: Bool)
    with test_tabs {
  set_time_limit(5m)
  play(() => {
    (editor, id) = first_notice()
    for (purpose_id, names) in [(id, saved_at_first), (add_titled(editor, "Other"), suggested)] {
      rewrite(editor, purpose_id, it => {
        it.data_used = if is_data { names } else { ["Orders"] }
        it.recipients = if is_data { ["Us"] } else { names }
      })
    }

    var meant = Set.of(saved_at_first)
    (tab, field) =
      (editor.open_tab("/draft/purposes/{id}"), if is_data { data_used } else { recipients })
    for step in steps {
      take_step(tab, field, step, edit meant)

      // Enter in an empty field may send the form.
      if tab.address() == "/draft" { tab.click("Edit Newsletter") }
      expect names_shown(tab, field).sorted() == meant.into_list().sorted()
    }

    terms = save(tab, editor, id)
    expect (if is_data { terms.data_used } else { terms.recipients }).sorted()
      == meant.into_list().sorted()
  })
}
