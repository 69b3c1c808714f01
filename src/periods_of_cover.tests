// Whole stories about periods of cover, past coverage and endings, as the owner told them.
import test_tabs { css }
import extra/data_table { Query }
import server/scenarios { anonymous }
import ./coverage
import ./endings
import ./helpers {
  add_titled, admin, admins_tab, column, joined, publish_draft, republish, restart, sheet_lines,
  signed_in,
}
import ./main { play }
import ./receipts
import ./story {
  agree_on, endings_of, go_to, mail_and_ads, record_lines, record_tab, refuse_on, remove_on,
  set_disabled_on, set_months_on, standings_at,
}

with scenarios

test "Ann withdraws and agrees again" with test_tabs {
  play(() => {
    ((mail, _), _) = (mail_and_ads(), joined("ann"))
    agree_on("03-02", "ann", mail)
    refuse_on("03-05", "ann", mail, clock: "12:00:30")
    go_to("03-06")
    expect endings_of(mail) == ["ann: Withdrew, delete by 2028-03-05"]
    agree_on("03-08", "ann", mail)
    go_to("03-09")
    expect endings_of(mail).is_empty()
    expect standings_at("03-05T12:00", mail) == [("ann", :covered)]
    expect standings_at("03-05T12:01", mail) == [("ann", :withdrawn)]

    tab = record_tab("ann")
    expect record_lines(tab) == [
      "Mail", "Added in version 1",
      "From Mar 2", "Receipt No. 000001",
      "Until Mar 5, 2027, 12:00:30 PM UTC", "Withdrew, in receipt No. 000002",
      "From Mar 8", "Receipt No. 000003", "Still covered",
    ]
    expect tab.attribute("Receipt No. 000001", "href") == "/receipts/1"
    expect tab.attribute("Withdrew", "href") == "/receipts/2"
  })
}

test "Bo's purpose narrows and then grows, before he withdraws" with test_tabs {
  play(() => {
    ((mail, _), _) = (mail_and_ads(), joined("bo"))
    agree_on("03-02", "bo", mail)
    set_months_on("03-10", mail, 11)
    set_months_on("03-31", mail, 36)
    refuse_on("04-02", "bo", mail)
    go_to("04-04")

    tab = record_tab("bo")
    expect record_lines(tab)[2..]
      == ["From Mar 2", "Receipt No. 000001", "Until Mar 31", "Grew in version 3"]
    expect tab.attribute("Grew in version 3", "href") == "/notice/3"
    expect endings_of(mail, after: "03-30T12:00") == ["bo: Grew in version 3, delete by 2028-02-29"]
    expect endings_of(mail, after: "04-01T12:00").is_empty()

    tab.visit("/coverage?at=2027-03-15T12:00")
    expect tab.is_visible("Version 2") and tab.is_visible("11 months")
    expect standings_at("03-15T12:00", mail) == [("bo", :covered)]
    expect standings_at("04-01T12:00", mail) == [("bo", :outgrown)]
    expect standings_at("04-03T12:00", mail) == [("bo", :withdrawn)]
  })
}

test "Cy agrees to two purposes that are both called Ads" with test_tabs {
  play(() => {
    ((_, ads), _) = (mail_and_ads(), joined("cy"))
    agree_on("03-02", "cy", ads)
    remove_on("03-10", ads)
    go_to("03-12")
    new_ads = add_titled(admin(), "Ads")
    publish_draft(admin())
    agree_on("03-13", "cy", new_ads)

    expect record_lines(record_tab("cy")) == [
      "Ads",
      "Added in version 1, removed in version 2",
      "From Mar 2",
      "Receipt No. 000001",
      "Until Mar 10",
      "Removed in version 2",
      "Ads",
      "Added in version 3",
      "From Mar 13",
      "Receipt No. 000002",
      "Still covered",
    ]
    expect endings_of(ads) == ["cy: Removed in version 2, delete by 2027-09-10"]
    expect endings_of(new_ads).is_empty()

    tab = admins_tab("/coverage?at=2027-03-05T12:00")
    tab.click("Ads")
    agreed_at = admin().send(Server.receipts.numbered(1)).answered_at
    expect sheet_lines(tab.attribute("Download who was covered", "href") else "")[1..]
      == ["cy|cy@example.com|Ads|1|1|{agreed_at}|2027-03-05T12:00:00.000Z"]
    tab.visit("/coverage?at=2027-03-11T12:00")
    expect tab.texts(css(".purpose h2")) == ["Mail"]
    tab.visit("/coverage/{ads}?at=2027-03-11T12:00")
    expect tab.is_visible("That purpose wasn't in the notice at that time.")
  })
}

test "Di is disabled while one of her purposes grows" with test_tabs {
  play(() => {
    ((mail, ads), _) = (mail_and_ads(), joined("di"))
    for id in [mail, ads] { agree_on("03-02", "di", id) }
    for day in ["03-04", "03-05"] { set_disabled_on(day, "di", true) }
    go_to("03-06")
    republish(admin(), ads, it => { it.recipients = ["Our shop", "Mailroom Ltd", "Adverts Ltd"] })
    restart()

    for day in ["03-07", "03-09"] {
      if day == "03-09" { set_disabled_on("03-08", "di", false) }
      go_to(day)
      for id in [mail, ads] {
        expect standings_at("03-03T12:00", id) == [("di", :covered)]
        expect standings_at("03-05T12:00", id).is_empty()
      }

      expect endings_of(ads) == ["di: Account disabled, delete by 2027-09-04"]
      expect endings_of(mail).size == if day == "03-07" { 1 } else { 0 }
    }

    expect record_lines(record_tab("di")) == [
      "Mail", "Added in version 1",
      "From Mar 2", "Receipt No. 000001", "Until Mar 4", "Account disabled",
      "From Mar 8", "Receipt No. 000001", "Still covered",
      "Ads", "Added in version 1",
      "From Mar 2", "Receipt No. 000002", "Until Mar 4", "Account disabled",
    ]
  })
}

test "Eve declines, and Flo answers nothing" with test_tabs {
  play(() => {
    ((mail, ads), _) = (mail_and_ads(), joined("eve"))
    refuse_on("03-02", "eve", mail)
    _ = joined("flo")
    go_to("03-04")
    expect record_lines(record_tab("eve")) == ["Mail", "Added in version 1", "Never covered"]
    expect standings_at("03-03T12:00", mail) == [("eve", :declined)]
    expect column(admins_tab("/coverage/{mail}"), 1) == ["eve", "flo"]
    expect endings_of(mail).is_empty() and endings_of(ads).is_empty()
  })
}

test "before version 1 there was no notice" with test_tabs {
  play(() => {
    (mail, _) = mail_and_ads()
    for address in ["/coverage", "/coverage/{mail}"] {
      tab = admins_tab("{address}?at=2027-02-28T12:00")
      expect tab.has_text(css("main"), "There was no notice at that time")
    }

    expect admin().get("/sheets/{mail}/covered.csv?at=2027-02-28T12:00").status() == 404
  })
}

test "neither a customer nor a visitor can open the past or the endings" {
  play(() => {
    ((mail, _), _) = (mail_and_ads(), joined("ann"))
    agree_on("03-02", "ann", mail)
    go_to("03-04")
    at = "2027-03-03T12:00"
    for (outsider, status) in [(signed_in("ann"), 403), (anonymous(), 401)] {
      replies = [
        outsider.post_call(Server.coverage.summary(at)),
        outsider.post_call(Server.coverage.roster(mail, Query {}, at)),
        outsider.post_call(Server.endings.purposes()),
        outsider.post_call(Server.endings.list(mail, Query {})),
        outsider.get("/sheets/{mail}/covered.csv?at={at}"),
        outsider.get("/sheets/{mail}/ended.csv"),
      ]
      expect replies.all(reply => reply.status() == status)
    }
  })
}

test "a later version's months don't move Ann's date" {
  play(() => {
    ((mail, _), _) = (mail_and_ads(), joined("ann"))
    agree_on("03-02", "ann", mail)
    set_months_on("03-10", mail, 24)
    set_months_on("03-20", mail, each(12, 1))
    expect endings_of(mail) == ["ann: Grew in version 2, delete by 2028-03-10"]
  })
}
