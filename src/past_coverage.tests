import tasks
import test_tabs { css }
import server/scenarios { set_disk_fault, wait }
import ./account
import ./choices
import ./coverage
import ./helpers {
  admin, admins_tab, column, joined, question_for, say_no, say_yes, search_for, sheet_lines,
  signed_in, six_customers,
}
import ./main { play }
import ./receipts
import ./story { agree_on, go_to, mail_and_ads, refuse_on, set_months_on, standings_at }

with scenarios

test "a time stays in the address, through a purpose's list to its spreadsheet" with test_tabs {
  play(() => {
    (_, news) = six_customers()
    go_to("03-09")
    say_no(signed_in("ann"), news)
    say_yes(signed_in("flo"), news)
    set_months_on("03-10", news, 36)

    tab = admins_tab("/coverage")
    tab.type("At a past time (UTC)", "2027-03-05T12:00")
    tab.click("Show")
    tab.reload()
    expect tab.address().replace("%3A", ":") == "/coverage?at=2027-03-05T12:00"
    expect tab.has_text(css(".past"), "This shows the past, as it stood on Mar 5, 2027, 12:00")
    expect tab.texts(css(".stats dd")) == ["2", "5", "1", "10"]
    expect tab.texts(css(".headline"))
      == ["2 covered, of 5 who had answered", "3 covered, of 3 who had answered"]
    expect tab.texts(css(".purpose hgroup p"))
      == ["Agreements count from version 2 on", "Agreements count from version 1 on"]
    expect not tab.has_text(css("main"), "%")

    tab.click("Newsletter")
    expect tab.has_text(css(".past"), "Version 2 was in force") and tab.is_visible("24 months")
    expect column(tab, 1) == ["ann", "bo", "cy", "di", "ed"]
    expect column(tab, 3) == ["Covered", "Asked again", "Withdrawn", "Declined", "Covered"]
    expect column(tab, 5) == [8, 2, 9, 4, 10].map(number => "No. {number.zero_pad(6)}")
    search_for(tab, "bo@")
    expect column(tab, 3) == ["Asked again"] and tab.address().contains("at=2027-03-05T12")

    agreed_at = [10, 8].map(number => admin().send(Server.receipts.numbered(number)).answered_at)
    expect sheet_lines(tab.attribute("Download who was covered", "href") else "") == [
      "Name|Email|Purpose|Version in force|Receipt|Agreed at|Covered at",
      "ed|ed@example.com|Newsletter|2|10|{agreed_at[0]}|2027-03-05T12:00:00.000Z",
      "ann|ann@example.com|Newsletter|2|8|{agreed_at[1]}|2027-03-05T12:00:00.000Z",
    ]

    tab.visit("/coverage?at=2027-03-05T12:00")
    tab.click("Back to now")
    expect tab.address() == "/coverage" and tab.count(css(".past")) == 0
    expect tab.texts(css(".headline")) == ["0% covered: 0 of 6", "50% covered: 3 of 6"]
  })
}

test "a future or malformed time is refused" with test_tabs {
  play(() => {
    (mail, _) = mail_and_ads()
    (time, refusal): (Text, Text) = each(
      ("2027-03-01T12:01", "That time is in the future."),
      ("2027-02-30T12:00", "That isn't a date and time."),
      ("2027-03-01", "That isn't a date and time."),
    )

    expect admins_tab("/coverage?at={time}").is_visible(refusal)
    expect admins_tab("/coverage/{mail}?at={time}").is_visible(refusal)
    expect admin().get("/sheets/{mail}/covered.csv?at={time}").status() == 400
  })
}

test "the form refuses a future time, and stays on its screen" with test_tabs {
  play(() => {
    _ = mail_and_ads()
    tab = admins_tab("/coverage")
    tab.type("At a past time (UTC)", "2027-03-02T12:00")
    tab.click("Show")
    expect tab.has_text(css("form"), "That time is in the future.") and tab.address() == "/coverage"
  })
}

test "an answer that's still being saved as a minute starts doesn't change that minute later" {
  play(() => {
    ((mail, _), _) = (mail_and_ads(), joined("ann"))
    agree_on("03-02", "ann", mail)
    (ann, reader) = (signed_in("ann"), admin())
    question = question_for(ann, mail)
    go_to("03-05", clock: "11:59:59.800")
    set_disk_fault(:slow(600ms))
    _ = tasks.map_index(2, index => if index == 0 {
      _ = ann.send(Server.choices.answer(question, false))
    } else {
      wait(300ms)
      roster = reader.send(Server.coverage.roster(mail, Query {}, "2027-03-05T12:00"))
      expect roster.tally.covered == 0
    })

    set_disk_fault(:ok)
    expect standings_at("03-05T12:00", mail) == [("ann", :withdrawn)]
  })
}

test "while a slow reply is on its way, no figures are shown under the wrong time" with test_tabs {
  play(() => {
    ((mail, _), _) = (mail_and_ads(), joined("ann"))
    agree_on("03-02", "ann", mail)
    refuse_on("03-05", "ann", mail)
    tab = admins_tab("/coverage")
    tab.set_network(:late_request(5s), only: "/_calls/coverage/summary")
    tab.type("At a past time (UTC)", "2027-03-03T12:00")
    tab.click("Show")
    expect tab.count(css(".past")) == 0 and tab.is_visible("Withdrawn 1")
    wait(10s)
    expect tab.count(css(".past")) == 1 and tab.is_visible("Covered 1")

    tab.visit("/coverage/ended/{mail}")
    tab.set_network(:late_request(5s), only: "/_calls/endings/list")
    tab.type("Only endings after (UTC)", "2027-03-05T12:00")
    tab.click("Show")
    expect not tab.has_text(css(".scope"), "after Mar 5")
    wait(10s)
    expect tab.has_text(css(".scope"), "after Mar 5")
  })
}

test "today's list and a past one are both sorted by name or by email" with test_tabs {
  play(() => {
    ((mail, _), ann, _, _) = (mail_and_ads(), joined("ann"), joined("Bo"), joined("Cy"))
    ann.send(Server.account.change_name("Zoe"))
    for name in ["Bo", "ann"] { agree_on("03-02", name, mail) }
    refuse_on("03-02", "Cy", mail)
    go_to("03-04")

    tab = admins_tab("/coverage/{mail}")
    expect tab.texts(css(".headline")) == ["66% covered: 2 of 3"]
    expect column(tab, 1) == ["Bo", "Cy", "Zoe"]
    tab.click("Email")
    expect column(tab, 1) == ["Zoe", "Bo", "Cy"]

    tab.visit("/coverage/{mail}?at=2027-03-03T12:00&filter=standing:covered&sort=email")
    expect tab.texts(css(".headline")) == ["2 covered, of 3 who had answered"]
    expect column(tab, 1) == ["Zoe", "Bo"]
  })
}
