import tasks
import test_tabs { BrowserTab, css, open_tab }
import server/scenarios { anonymous, kill, start, wait }
import ./draft
import ./helpers {
  add_titled, admin, first_notice, join_by_form, joined, publish_draft, question_for, republish,
  reviewed, rewrite, rewrite_opening, say_no, say_yes, seen_purpose, sign_in_by_form, signed_in,
  topic_of,
}
import ./main { play }
import ./publishing
import ./receipts

with scenarios

test "an answer from a replaced notice is refused, even if its own purpose is the same" {
  play(() => {
    ((editor, id), ann) = (first_notice(), joined("ann"))
    if each(false, true) { say_yes(ann, id) }
    stale = question_for(ann, id)
    _ = add_titled(editor, "Surveys")
    publish_draft(editor)
    expect ann.send(Server.choices.answer(stale, each(false, true))) fails e
      and e.message.starts_with("The notice has been replaced")
    expect topic_of(ann, id).question.last_receipt == stale.value.last_receipt
  })
}

test "nobody answers a draft, a future version, or without signing in" {
  play(() => {
    ((editor, id), ann) = (first_notice(), joined("ann"))
    drafted = Question { version: 1, purpose_id: add_titled(editor, "Surveys"), last_receipt: none }
    expect ann.send(Server.choices.answer(Seen.of(drafted), true)) fails e and e.kind is :not_found
    future = Question { version: 2, purpose_id: id, last_receipt: none }
    expect ann.send(Server.choices.answer(Seen.of(future), true)) fails e and e.kind is :invalid
    expect anonymous().send(Server.choices.answer(question_for(ann, id), true)) fails e
      and e.kind is :signed_out
  })
}

test "a late yes doesn't undo a withdrawal, but a late no is accepted" {
  play(() => {
    ((_, id), ann) = (first_notice(), joined("ann"))
    stale = question_for(ann, id)
    say_yes(ann, id)
    expect ann.send(Server.choices.answer(stale, false)) == 2
    expect ann.send(Server.choices.answer(stale, true)) fails e
      and e.message.starts_with("You've since answered this")
    expect topic_of(ann, id).standing == :withdrawn
  })
}

test "a repeated no gets its own receipt, and stops a yes that was sent after the first no" {
  play(() => {
    ((_, id), ann) = (first_notice(), joined("ann"))
    stale = question_for(ann, id)
    say_no(ann, id)
    delayed_yes = Server.choices.answer(question_for(ann, id), true)
    expect ann.send(Server.choices.answer(stale, false)) == 2
    expect ann.send(delayed_yes) fails e and e.message.starts_with("You've since answered this")
  })
}

test "a customer can't fill the ledger by changing their mind, but can always withdraw" {
  play(() => {
    ((editor, id), ann) = (first_notice(), joined("ann"))
    surveys = add_titled(editor, "Surveys")
    publish_draft(editor)
    for _ in 0..50 {
      say_no(ann, id)
      say_yes(ann, id)
    }

    say_no(ann, id)
    expect say_yes(ann, id) fails e and e.message.starts_with("You've answered this too many times")
    say_no(ann, id)
    expect topic_of(ann, id).standing == :withdrawn and ann.send(Server.receipts.mine()).size == 101

    // Other purposes, customers and versions each have their own allowance.
    say_yes(ann, surveys)
    say_yes(joined("bo"), id)
    republish(editor, surveys, it => { it.months = 6 })
    say_yes(ann, id)
    expect topic_of(ann, id).question.last_receipt == 104
  })
}

test "customers who answer at once, each from two devices, get one receipt each" {
  play(() => {
    (_, id) = first_notice()
    customers = ["ann", "bo", "cy"].map(name => joined(name))
    call = Server.choices.answer(question_for(customers[0], id), true)
    simulate(only: [], () => {
      numbers = tasks.map_index(6, i => customers[i % 3].send(call))
      expect numbers[..3].sorted() == [1, 2, 3] and numbers[3..] == numbers[..3]
    })
  })
}

test "a yes and a no that race from the same screen end in a no" {
  play(() => {
    ((_, id), ann) = (first_notice(), joined("ann"))
    question = question_for(ann, id)
    simulate(only: [], () => {
      [yes, no] =
        tasks.map_index(2, i => ann.post_call(Server.choices.answer(question, i == 0))) else never
      is_yes_first = yes.status() == 200
      expect no.status() == 200 and (is_yes_first or yes.contains("You've since answered this"))
      expect topic_of(ann, id).standing == if is_yes_first { :withdrawn } else { :declined }
    })
  })
}

test "a yes that races a wider version is either refused or asked again" {
  play(() => {
    ((editor, id), ann) = (first_notice(), joined("ann"))
    rewrite(editor, id, it => { it.months = 60 })
    agreeing = Server.choices.answer(question_for(ann, id), true)
    widening = Server.publishing.publish(reviewed(editor), "Longer.")
    simulate(only: [], () => {
      replies = tasks.map_index(2, i => if i == 0 {
        ann.post_call(agreeing)
      } else {
        editor.post_call(widening)
      })

      is_recorded = replies[0].status() == 200
      expect topic_of(ann, id).standing == if is_recorded { :outgrown } else { :unanswered }
      if is_recorded {
        expect ann.send(Server.receipts.numbered(1)).terms.months == 12
      }
    })
  })
}

test "an answer is recorded once, even if the server crashes or its disk fails" {
  play(() => {
    ((_, id), ann) = (first_notice(), joined("ann"))
    call = Server.choices.answer(question_for(ann, id), true)
    _ = simulate(() => ann.post_call(call))
    expect ann.send(call) == 1 and topic_of(ann, id).standing == :covered
  })
}

test "an agreement outlasts a restart, its keeping time and growth that's only drafted" {
  play(() => {
    (editor, id) = first_notice()
    republish(editor, id, it => { it.months = 1 })
    say_yes(joined("ann"), id)
    rewrite(editor, id, it => { it.months = 2 })
    kill()
    wait(24h * 40)
    start([])
    expect topic_of(signed_in("ann"), id).standing == :covered
  })
}

test "a purpose that's removed and added again is asked afresh" {
  play(() => {
    ((editor, id), ann) = (first_notice(), joined("ann"))
    say_yes(ann, id)
    seen = seen_purpose(editor, id)
    editor.send(Server.draft.remove_purpose(seen))
    publish_draft(editor)
    expect editor.send(Server.draft.restore_purpose(seen)) fails e and e.kind is :not_found
    new_id = add_titled(editor, "Newsletter")
    publish_draft(editor)
    expect topic_of(ann, new_id).standing == :unanswered
  })
}

// ## Through the page

fn purposes_shown(tab: BrowserTab) -> List<Text> { tab.texts(css(".purpose h2")) }

test "a newcomer agrees, withdraws, and gets a receipt for each" with test_tabs {
  play(() => {
    _ = first_notice()
    tab = open_tab("/")
    join_by_form(tab, "ann")
    expect tab.is_visible("1 question for you")
    tab.double_click("Agree: Newsletter")
    expect tab.is_visible("That's everything") and tab.is_visible("Receipt No. 000001")
    tab.reload()
    expect tab.is_visible("You agree to 1 of 1 purpose.")

    tab.click("Choices")
    tab.click("Withdraw: Newsletter")
    tab.click("Receipt No. 000002")
    expect tab.texts(css(".stamp")) == ["Withdrew"]
    tab.click("Questions")
    expect tab.is_visible("You agree to 0 of 1 purpose.")
  })
}

test "after a rewrite, a customer is asked only about what's new or has outgrown their yes"
    with test_tabs {
  play(() => {
    (editor, ann) = (admin(), joined("ann"))
    titles = ["Data", "Recipient", "Time", "Narrower", "Reworded", "Same", "Declined"]
    ids = titles.map(title => add_titled(editor, title))
    publish_draft(editor)
    for id in ids[..6] { say_yes(ann, id) }
    say_no(ann, ids[6])

    rewrite(editor, ids[0], it => { it.data_used = ["Email address", "Name", "Birthday"] })
    rewrite(editor, ids[1], it => { it.recipients = ["Adverts Inc"] })
    rewrite(editor, ids[2], it => { it.months = 13 })
    rewrite(editor, ids[3], it => { it.data_used = ["Name"] })
    rewrite(editor, ids[4], it => { it.explanation = "Our news, monthly." })
    rewrite(editor, ids[6], it => { it.months = 13 })
    _ = add_titled(editor, "New")
    publish_draft(editor)

    tab = ann.open_tab("/")
    expect tab.is_visible("4 questions for you")
    expect purposes_shown(tab) == ["Data", "Recipient", "Time", "New"]
    expect tab.texts(css("ins")) == ["Birthday", "Adverts Inc", "13 months"]
    expect tab.has_text(css(".alert"), "We've left out 4 purposes")
    tab.click("Choices")
    expect tab.texts(css(".given")) == ["Agreed", "Agreed", "Agreed", "Declined"]
    expect tab.texts(css(".purpose footer p"))[2..7] == [
      "You agreed on Mar 1, 2027, but that no longer counts. Receipt No. 000003",
      "You agreed on Mar 1, 2027, when it was worded differently. Receipt No. 000004",
      "You agreed on Mar 1, 2027, when it was worded differently. Receipt No. 000005",
      "You agreed on Mar 1, 2027. Receipt No. 000006",
      "You declined on Mar 1, 2027, when it was worded differently. Receipt No. 000007",
    ]
  })
}

test "a customer is told if the introduction on their receipt has been rewritten" with test_tabs {
  play(() => {
    ((editor, id), ann) = (first_notice(), joined("ann"))
    say_yes(ann, id)
    rewrite_opening(editor, it => { it.introduction = "Our shop means our whole group." })
    publish_draft(editor)
    expect ann.open_tab("/choices").texts(css(".purpose footer p"))
      == ["You agreed on Mar 1, 2027, when it was worded differently. Receipt No. 000001"]
  })
}

// Marks show what has grown, and so would lead a customer to skip the words that have none.
test "a customer is told of any words that differ from their receipt, with or without growth"
    with test_tabs {
  play(() => {
    ((editor, id), ann) = (first_notice(), joined("ann"))
    say_yes(ann, id)
    (part, grows) =
      (each("heading", "introduction", "title", "explanation", "none"), each(false, true))
    match part {
      "heading" => rewrite_opening(editor, it => { it.title = "Other" })
      "introduction" => rewrite_opening(editor, it => { it.introduction = "Other." })
      "title" => rewrite(editor, id, it => { it.title = "Other" })
      "explanation" => rewrite(editor, id, it => { it.explanation = "Other." })
      else => _ = add_titled(editor, "Surveys")
    }

    if grows {
      rewrite(editor, id, it => { it.months = 13 })
    }

    publish_draft(editor)
    note = ann.open_tab("/choices").texts(css(".purpose footer p"))[0]
    expect note.contains("worded differently") == (part != "none")
    expect note.contains("no longer counts") == grows
  })
}

test "a purpose that shrank and grew back shows what came back" with test_tabs {
  play(() => {
    ((editor, id), ann) = (first_notice(), joined("ann"))
    say_yes(ann, id)
    republish(editor, id, it => { it.recipients = ["Our shop"] })
    republish(editor, id, it => { it.recipients = ["Our shop", "Mailroom Ltd"] })
    expect ann.open_tab("/").texts(css("ins")) == ["Mailroom Ltd"]
  })
}

test "a question names the version that asked for more, though that's been dropped" with test_tabs {
  play(() => {
    ((editor, id), ann) = (first_notice(), joined("ann"))
    say_yes(ann, id)
    for months in [24, 12] {
      republish(editor, id, it => { it.months = months })
    }

    tab = ann.open_tab(each("/", "/choices"))
    expect topic_of(ann, id).standing == :outgrown and tab.count(css("ins")) == 0
    expect not tab.screen().contains("grown")
    expect tab.texts(css(".reason")) == [
      "Version 2 asked for more, which ended your agreement. What it added has since been dropped.",
    ]
    tab.click("Version 2")
    expect tab.address() == "/notice/2" and tab.is_visible("24 months")
  })
}

test "each customer is told which version ended their own agreement" with test_tabs {
  play(() => {
    ((editor, id), ann, bo) = (first_notice(), joined("ann"), joined("bo"))
    say_yes(ann, id)
    for months in [6, 9] {
      republish(editor, id, it => { it.months = months })
    }

    say_yes(bo, id)
    republish(editor, id, it => { it.months = 18 })
    for (customer, version, was) in [(ann, 3, 6), (bo, 4, 9)] {
      tab = customer.open_tab("/")
      expect tab.texts(css(".reason"))
        == ["Version {version} asked for more, which ended your agreement."]
      expect tab.attribute("Version {version}", "href") == "/notice/{version}"
      expect tab.texts(css("ins")) == ["18 months"] and tab.is_visible("was {was}")
      expect tab.is_visible("Has grown since you agreed")
      tab.click("Agree: Newsletter")
      expect tab.count(css(".reason")) == 0
    }
  })
}

// Which optional parts a version of a purpose has.
data Extras { has_data: Bool, has_recipient: Bool, has_time: Bool }

type Versions = List<Extras> where 1 <= it.size <= 4

fn Extras.count_beyond(self, other: Extras) -> Int {
  [
    @has_data > other.has_data,
    @has_recipient > other.has_recipient,
    @has_time > other.has_time,
  ].count(is_added => is_added)
}

test "in any history, a question's reason is true and agrees with its marks" (
  until_agreed: Versions,
  next: Extras,
  later: Versions,
) with test_tabs {
  set_time_limit(5m)
  play(() => {
    ((editor, id), ann) = (first_notice(), joined("ann"))
    var covered_for: Extras? = none, ended_in: Int? = none, additions = 0
    for index, extras in until_agreed + [next] + later {
      version = index + 2
      republish(editor, id, it => {
        it.explanation = "As of {version}."
        it.data_used = if extras.has_data { ["Name", "Birthday"] } else { [" NAME"] }
        it.recipients = if extras.has_recipient { ["Us", "Adverts Inc"] } else { ["us"] }
        it.months = if extras.has_time { 24 } else { 12 }
      })

      if covered_for is some(covered) {
        additions = extras.count_beyond(covered)
        if ended_in is none {
          if additions > 0 { ended_in = version } else { covered_for = extras }
        }
      } else if index == until_agreed.size - 1 {
        say_yes(ann, id)
        covered_for = extras
      }
    }

    tab = ann.open_tab("/choices")
    expect tab.count(css("ins")) == additions
    expect tab.screen().contains("grown") == (additions > 0)
    expect tab.screen().contains("dropped") == (ended_in is not none and additions == 0)
    expect tab.texts(css(".purpose a[href^='/notice/']")).first()
      == ended_in.map(version => Text("Version {version}"))
  })
}

test "a second no stops a yes that's still on its way" with test_tabs {
  play(() => {
    ((_, id), ann) = (first_notice(), joined("ann"))
    (laptop, phone) = (ann.open_tab("/choices"), open_tab("/choices", browser: "phone"))
    sign_in_by_form(phone, "ann", "a-password")
    laptop.click("Decline: Newsletter")
    laptop.set_network(:late_request(20s))
    laptop.click("Agree: Newsletter")
    phone.click("Decline: Newsletter")
    wait(1m)
    expect topic_of(ann, id).standing == :declined and phone.is_visible("Receipt No. 000002")
  })
}

test "an answer gets one receipt, whatever the network does" with test_tabs {
  play(() => {
    (_, ann) = (first_notice(), joined("ann"))
    tab = ann.open_tab("/")
    tab.set_network(each(:lost_request(1), :lost_reply(1), :repeat(5s)))
    tab.click(each("Agree: Newsletter", "Decline: Newsletter"))
    wait(45s)
    expect tab.is_visible("Receipt No. 000001") and ann.send(Server.receipts.mine()).size == 1
  })
}
