import calls
import test_tabs { css }
import server/scenarios { TestClient, anonymous }
import ../share/wording { Months }
import ./draft
import ./helpers {
  first_notice, invited, joined, publish_without, receipts_found, republish, restart,
  rewrite_opening, say_no, say_yes,
}
import ./main { play }
import ./people

with scenarios

test "a receipt keeps its wording through a rewrite, a removal and a restart" with test_tabs {
  play(() => {
    ((editor, id), ann) = (first_notice(), joined("ann"))
    say_yes(ann, id)
    opening = editor.send(Server.draft.overview()).opening
    rewrite_opening(editor, it => { it = Opening { title: "Your data", introduction: "Hello." } })
    republish(editor, id, it => {
      it = Terms {
        title: "Ads",
        explanation: "Ads.",
        data_used: ["All"],
        recipients: ["All"],
        months: 99,
      }
    })

    publish_without(editor, id)
    restart()

    tab = ann.open_tab("/receipts/1")
    expect tab.texts(css(".paper h1, .stamp, .paper h2")) == ["No. 000001", "Agreed", "Newsletter"]
    expect tab.texts(css(".paper .written")) == [opening.introduction, "We send you our news."]
    expect tab.texts(css(".terms li")) == ["Email address", "Name", "Our shop", "Mailroom Ltd"]
    expect tab.is_visible("12 months") and tab.is_visible("Privacy notice, version 1")
    expect tab.has_text(css(".particulars"), "March 1, 2027")
    expect tab.is_visible("ann (ann@example.com)")
  })
}

fn outcome_shown(reader: TestClient, number: Int) -> Text {
  reader.open_tab("/receipts/{number}").texts(css(".outcome")).join("")
}

test "a receipt says what has become of its answer" with test_tabs {
  play(() => {
    ((editor, id), ann) = (first_notice(), joined("ann"))
    say_yes(ann, id)
    republish(editor, id, it => { it.months = 6 })
    expect outcome_shown(ann, 1) == "This answer still stands."
    republish(editor, id, it => { it.months = 7 })
    expect outcome_shown(ann, 1)
      == "Version 3 asked for more, which ended this agreement. Answer again"
    say_yes(ann, id)
    expect outcome_shown(editor, 1) == "A later answer has replaced this one: No. 000002"
    publish_without(editor, id)
    expect outcome_shown(ann, 2)
      == "This answer has ended, since its purpose is no longer in the notice."
  })
}

test "an outgrown receipt links to the first version that asked for more" with test_tabs {
  play(() => {
    ((editor, id), ann) = (first_notice(), joined("ann"))
    say_yes(ann, id)
    for months in [24, each(12, 36)] {
      republish(editor, id, it => { it.months = Months.of(months) else never })
    }

    tab = ann.open_tab("/receipts/1")
    expect tab.has_text(css(".outcome"), "Version 2 asked for more, which ended this agreement.")
    expect tab.attribute("Version 2", "href") == "/notice/2"
    expect tab.is_visible("12 months") and tab.is_visible("Privacy notice, version 1")
  })
}

test "an outgrown receipt goes on naming that version once its purpose is removed" with test_tabs {
  play(() => {
    ((editor, id), hal, ivy) = (first_notice(), joined("hal"), joined("ivy"))
    say_yes(hal, id)
    say_no(ivy, id)
    grows = each(true, false)
    republish(editor, id, it => if grows { it.months = 24 } else { it.explanation = "Our news." })
    publish_without(editor, id)

    removed = "This answer has ended, since its purpose is no longer in the notice."
    expect outcome_shown(ivy, 2) == removed
    if grows {
      expect outcome_shown(hal, 1) == "Version 2 asked for more, which ended this agreement."
      expect hal.open_tab("/receipts/1").attribute("Version 2", "href") == "/notice/2"
    } else {
      expect outcome_shown(hal, 1) == removed
    }
  })
}

test "a receipt doesn't say that a yes stands while its account is disabled" with test_tabs {
  play(() => {
    ((editor, id), (ann, ann_id)) = (first_notice(), invited("ann"))
    say_yes(ann, id)
    editor.send(Server.people.set_disabled(ann_id, true))
    expect outcome_shown(editor, 1) == "This agreement doesn't count while its account is disabled."
    editor.send(Server.people.set_disabled(ann_id, false))
    expect outcome_shown(editor, 1) == "This answer still stands."
  })
}

test "a customer's list has just their own receipts, each with the title that it had"
    with test_tabs {
  play(() => {
    ((editor, id), ann) = (first_notice(), joined("ann"))
    tab = ann.open_tab("/receipts")
    expect tab.is_visible("There are no receipts yet. Each answer gets one.")
    say_no(ann, id)
    say_yes(joined("bo"), id)
    say_yes(ann, id)
    republish(editor, id, it => { it.title = "News" })
    say_no(ann, id)

    tab.reload()
    expect tab.texts(css("tbody tr > :not(:last-child)")).chunks(4).map(row => row.join(", ")) == [
      "No. 000004, News, Withdrew, 2",
      "No. 000003, Newsletter, Agreed, 1",
      "No. 000001, Newsletter, Declined, 1",
    ]
  })
}

test "a customer finds a receipt by the number that's printed on it" with test_tabs {
  play(() => {
    ((_, id), ann) = (first_notice(), joined("ann"))
    say_yes(ann, id)
    say_no(ann, id)
    expect receipts_found(ann.open_tab("/receipts"), "No. 000002") == ["No. 000002"]
  })
}

test "only its customer and the editors can open a receipt" {
  play(() => {
    (editor, id) = first_notice()
    say_yes(joined("ann"), id)
    expect editor.send(Server.receipts.numbered(1)).customer == "ann"
    expect joined("bo").send(Server.receipts.numbered(each(1, 2))) fails e
      and e.message == "That receipt can't be found."
    expect anonymous().send(Server.receipts.numbered(1)) fails e and e.kind is :signed_out
  })
}
