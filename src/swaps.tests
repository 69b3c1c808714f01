// A press is stopped once if what it decides on has been swapped on the screen.
import test_tabs { BrowserTab, css }
import server/scenarios { TestClient, anonymous, becomes_true, wait }
import ./draft
import ./helpers {
  add_titled, admin, first_notice, invited, joined, publish_draft, publish_without,
  published_months, remove_from_draft, republish, rewrite, rewrite_opening, say_no, say_yes,
  topic_of,
}
import ./main { play }
import ./notice
import ./receipts
import ./story { mail_and_ads }

with scenarios

// ## Agree

const agree = "Agree: Newsletter"

fn is_told(tab: BrowserTab) -> Bool { tab.screen().contains("has changed since") }

fn months_on_receipts(customer: TestClient) -> List<Int> {
  customer.send(Server.receipts.mine())
    .map(it => customer.send(Server.receipts.numbered(it.number)).terms.months)
}

fn go_back_slowly(tab: BrowserTab) {
  tab.set_network(:late_reply(1.5s), only: "choices/mine")
  tab.back()
}

test "a customer whose screen is out of date is told, and is shown the new wording" with test_tabs {
  play(() => {
    ((editor, id), ann) = (first_notice(), joined("ann"))
    tab = ann.open_tab(each("/", "/choices"))
    republish(editor, id, it => { it.months = 60 })
    tab.click("Agree: Newsletter")
    expect tab.has_text(css("body"), "The notice has been replaced") and tab.is_visible("60 months")
    expect topic_of(ann, id).standing == :unanswered
    tab.click("Agree: Newsletter")
    tab.click("Receipt No. 000001")
    expect tab.is_visible("60 months")
  })
}

test "a customer is told if the purpose that they answer has just been removed" with test_tabs {
  play(() => {
    ((editor, id), ann) = (first_notice(), joined("ann"))
    tab = ann.open_tab("/")
    publish_without(editor, id)
    tab.click("Agree: Newsletter")
    expect tab.has_text(css("body"), "The notice has been replaced")
      and tab.is_visible("You're up to date")
  })
}

test "a press is stopped once if the wording changed while the customer was away" with test_tabs {
  play(() => {
    ((editor, id), ann) = (first_notice(), joined("ann"))
    tab = ann.open_tab(each("/", "/choices"))
    tab.hide()
    republish(editor, id, it => {
      it.months = 60
      it.title = each("Newsletter", "Adverts")
    })

    tab.show()
    tab.click(css(".answers button", text: "Agree"))
    expect tab.has_text(css("body"), "has changed since")
    expect topic_of(ann, id).standing == :unanswered
  })
}

test "an Agree is stopped once if Back showed the old wording first" with test_tabs {
  play(() => {
    ((editor, id), ann) = (first_notice(), joined("ann"))
    tab = ann.open_tab(each("/", "/choices"))
    tab.click("Receipts")
    republish(editor, id, it => { it.months = 60 })
    go_back_slowly(tab)
    expect tab.is_visible("12 months")
    wait(4s)
    expect tab.is_visible("60 months")
    if each(false, true) { tab.double_click(agree) } else { tab.click(agree) }
    expect months_on_receipts(ann).is_empty() and is_told(tab)
    tab.click(agree)
    expect months_on_receipts(ann) == [60] and not is_told(tab)
  })
}

test "the first Agree works if only one wording has been shown since coming back" with test_tabs {
  play(() => {
    ((editor, id), ann, is_replaced) = (first_notice(), joined("ann"), each(false, true))
    tab = ann.open_tab("/")
    tab.click("Receipts")
    if is_replaced {
      republish(editor, id, it => { it.months = 60 })
      tab.click("Questions")
    } else {
      go_back_slowly(tab)
    }

    wait(4s)
    tab.click(agree)
    expect months_on_receipts(ann) == [if is_replaced { 60 } else { 12 }]
  })
}

test "an Agree that's refused before the swap is the only one that's stopped" with test_tabs {
  play(() => {
    ((editor, id), ann) = (first_notice(), joined("ann"))
    tab = ann.open_tab("/")
    tab.click("Receipts")
    republish(editor, id, it => { it.months = 60 })
    go_back_slowly(tab)
    wait(each(0s, 1s))
    if each(false, true) { tab.set_network(:late_reply(1.5s)) }
    tab.click(agree)
    wait(4s)
    expect tab.has_text(css("body"), "The notice has been replaced") and tab.is_visible("60 months")
    tab.click(agree)
    expect months_on_receipts(ann) == [60]
  })
}

test "after Back, a no isn't held up, and nor is a yes to a purpose that's the same"
    with test_tabs {
  play(() => {
    ((editor, id), ann) = (first_notice(), joined("ann"))
    _ = add_titled(editor, "Surveys")
    publish_draft(editor)
    tab = ann.open_tab("/")
    tab.click("Receipts")
    republish(editor, id, it => { it.months = 60 })
    go_back_slowly(tab)
    wait(4s)
    for target in ["Decline: Newsletter", "Agree: Surveys"] { tab.click(target) }
    expect tab.texts(css(".given")) == ["Declined", "Agreed"]
  })
}

test "after a new version, each purpose on an open screen takes two presses" with test_tabs {
  play(() => {
    ((mail, ads), ann) = (mail_and_ads(), joined("ann"))
    tab = ann.open_tab("/")
    rewrite(admin(), mail, it => { it.months = 60 })
    republish(admin(), ads, it => { it.months = 60 })
    tab.click("Agree: Mail")
    expect tab.screen().contains("The notice has been replaced") and not is_told(tab)
    tab.click("Agree: Ads")
    expect is_told(tab) and months_on_receipts(ann).is_empty()

    for target in ["Agree: Mail", "Agree: Ads"] { tab.click(target) }
    expect tab.texts(css(".purpose footer a")) == ["Receipt No. 000001", "Receipt No. 000002"]
    expect months_on_receipts(ann) == [60, 60]
  })
}

// ## Agree, after any change, however it arrives

type Part = months | title | explanation | data_used | recipients | introduction | whole_purpose

type Way =
  | back
  | forward
  | tab_shown_again
  | online_again
  | link_to_same_screen
  | link_from_questions
  | with_another_answer
  | with_her_own_no
  | long_before_another_answer
  | before_a_trip_to_receipts

type EarlierAnswer = nothing | yes | no

// Publishes a version in which Newsletter, the first purpose, reads differently.
fn reword(editor: TestClient, id: Str, part: Part) {
  match part {
    :months => rewrite(editor, id, it => { it.months = 60 })
    :title => rewrite(editor, id, it => { it.title = "Adverts" })
    :explanation => rewrite(editor, id, it => { it.explanation = "We sell it." })
    :data_used => rewrite(editor, id, it => { it.data_used = ["Birthday"] })
    :recipients => rewrite(editor, id, it => { it.recipients = ["Adverts Inc"] })
    :introduction => rewrite_opening(editor, it => { it.introduction = "We means anyone." })
    :whole_purpose => {
      next_id = editor.send(Server.draft.overview()).changes[1].purpose.id
      remove_from_draft(editor, id)
      editor.send(Server.draft.move_purpose(add_titled(editor, "Newsletter"), next_id))
    }
  }

  publish_draft(editor)
}

// The tab starts at Your choices. It shows the old wording, and then what `publish` makes it.
fn swap_on_screen(tab: BrowserTab, way: Way, publish: fn()) {
  match way {
    :back => {
      tab.click("Receipts")
      publish()
      go_back_slowly(tab)
    }
    :forward => {
      tab.back()
      publish()
      tab.set_network(:late_reply(1.5s), only: "choices/mine")
      tab.forward()
    }
    :tab_shown_again | :long_before_another_answer | :before_a_trip_to_receipts => {
      tab.hide()
      publish()
      tab.show()
    }
    :online_again => {
      tab.set_network(:offline, optional: true)
      publish()
      tab.set_network(:ok)
    }
    :link_to_same_screen => {
      publish()
      tab.click("Choices")
    }
    :link_from_questions => {
      tab.click("Questions")
      publish()
      tab.click("Choices")
    }
    :with_another_answer => {
      publish()
      tab.click("Decline: Surveys")
    }
    :with_her_own_no => {
      tab.set_network(:lost_reply(1))
      tab.click(css("article:first-of-type .answers > :first-child"))
      publish()
    }
  }

  wait(4s)
  if way is :long_before_another_answer {
    wait(11m)
    for _ in 0..2 {
      if tab.is_visible("Decline: Surveys") { tab.click("Decline: Surveys") }
    }
  } else if way is :before_a_trip_to_receipts {
    for link in ["Receipts", "Choices"] { tab.click(link) }
  }
}

test "no yes is saved for wording that replaced what was shown, until its customer is told" (
  part: Part,
  way: Way,
  earlier: EarlierAnswer,
) with test_tabs {
  set_time_limit(5m)
  if way is :link_from_questions and earlier is not :nothing { return }  // It isn't a question.
  if way is :with_her_own_no and earlier is :no { return }
  play(() => {
    ((editor, id), ann) = (first_notice(), joined("ann"))
    _ = add_titled(editor, "Surveys")
    publish_draft(editor)
    if earlier is :yes { say_yes(ann, id) } else if earlier is :no { say_no(ann, id) }
    tab = ann.open_tab("/receipts")
    tab.click("Choices")
    swap_on_screen(tab, way, () => reword(editor, id, part))

    // New words alone leave her covered, with nothing to agree to.
    is_covered = earlier is :yes
      and way is not :with_her_own_no
      and part is :title | :explanation | :introduction
    if is_covered { return }

    (receipts, button) =
      (ann.send(Server.receipts.mine()), css("article:first-of-type .answers > :last-child"))
    tab.click(button)
    expect ann.send(Server.receipts.mine()) == receipts and is_told(tab)
    tab.click(button)
    expect ann.send(Server.receipts.mine()).size == receipts.size + 1
    expect tab.texts(css(".given"))[0] == "Agreed"
  })
}

// ## Publish

test "Publish is stopped once if another editor changes the draft during the review"
    with test_tabs {
  play(() => {
    (editor, id) = first_notice()
    rewrite(editor, id, it => { it.months = 6 })
    tab = editor.open_tab("/draft/publish")
    tab.type("Summary of the changes", "Shorter.")
    rewrite(invited("ed", :editor).0, id, it => { it.months = 600 })
    expect becomes_true(10s, () => tab.is_visible("600 months"))
    tab.click("Publish")
    expect tab.has_text(css("body"), "has changed since")
    expect anonymous().send(Server.notice.history()).size == 1
  })
}

test "Publish is stopped once if Back showed an earlier draft first" with test_tabs {
  play(() => {
    ((editor, id), is_edited) = (first_notice(), each(false, true))
    rewrite(editor, id, it => { it.months = 13 })
    tab = editor.open_tab("/draft/publish")
    tab.click("Notice")
    if is_edited {
      rewrite(editor, id, it => { it.months = 60 })
    }

    tab.set_network(:late_reply(1.5s), only: "publishing/review")
    tab.back()
    expect tab.texts(css("ins")) == ["13 months"]
    wait(4s)
    tab.type("Summary of the changes", "Longer.")
    tab.click("Publish")
    if is_edited {
      expect published_months(2) fails e and e.kind is :not_found
      expect tab.screen().contains("has changed")
      tab.click("Publish")
    }

    expect published_months(2) == if is_edited { 60 } else { 13 }
  })
}

// ## Remove and Restore

test "Remove and Restore are stopped once by a change on their screen, but not after Back"
    with test_tabs {
  play(() => {
    ((editor, id), goes_back) = (first_notice(), each(false, true))
    (presses, badge): (List<Text>, Text) = each(
      (["Remove Newsletter", "Remove"], "Removed"),
      (["Restore Newsletter as published", "Discard"], "Unchanged"),
    )

    rewrite(editor, id, it => { it.months = 6 })
    tab = editor.open_tab("/draft")
    if goes_back { tab.click("Notice") }
    rewrite(editor, id, it => { it.months = 60 })
    if goes_back {
      tab.set_network(:late_reply(1.5s), only: "draft/overview")
      tab.back()
      expect tab.texts(css(".purpose .badge")) == ["Asks for less"]
    }

    wait(10s)
    if not goes_back {
      for target in presses { tab.click(target) }
      expect is_told(tab)
    }

    expect tab.texts(css(".purpose .badge")) == ["Asks for more"]
    for target in presses { tab.click(target) }
    wait(4s)
    expect tab.texts(css(".purpose .badge")) == [badge]
  })
}
