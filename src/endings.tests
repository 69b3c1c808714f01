import test_tabs { css }
import server/scenarios { move_clock }
import ./helpers {
  admin, admins_tab, column, id_of, joined, republish, say_no, search_for, sheet_lines, signed_in,
}
import ./main { play }
import ./people
import ./story {
  agree_on, go_to, mail_and_ads, refuse_on, remove_on, set_disabled_on, set_months_on,
}

with scenarios

// Ann, Bo and Cy lose their cover for Mail in turn. Di has hers again, and Eve never had any.
fn three_endings() -> Text {
  (mail, _) = mail_and_ads()
  for name in ["cy", "ann", "bo", "di", "eve"] { _ = joined(name) }
  for name in ["cy", "ann", "bo", "di"] { agree_on("03-02", name, mail) }
  refuse_on("03-03", "eve", mail)
  refuse_on("03-04", "ann", mail)
  go_to("03-05")
  republish(admin(), mail, it => {
    it.title = "Post"
    it.months = 3
  })

  set_disabled_on("03-06", "bo", true)
  set_months_on("03-07", mail, 24)
  agree_on("03-08", "di", mail)
  mail
}

test "a list of endings has the latest first, and can be searched and narrowed" with test_tabs {
  play(() => {
    _ = three_endings()
    tab = admins_tab("/coverage")
    tab.click("Whose cover has ended")
    tab.click("Post")
    expect tab.texts(css("thead th"))
      == ["Name", "Email", "Purpose", "Receipt", "Ended at", "Reason", "Delete by"]
    expect tab.texts(css("tbody tr > *"))
        .chunks(7)
        .map(row => row.join("|").replace("\u{202f}", " "))
      == [
        "cy|cy@example.com|Post|No. 000001|Mar 7, 2027, 12:00:00 PM UTC|Grew in version 3|Jun 7, 2027",
        "bo|bo@example.com|Post|No. 000003|Mar 6, 2027, 12:00:00 PM UTC|Account disabled|Jun 6, 2027",
        "ann|ann@example.com|Mail|No. 000002|Mar 4, 2027, 12:00:00 PM UTC|Withdrew|Mar 4, 2028",
      ]
    expect sheet_lines(tab.attribute("Download whose cover has ended", "href") else "").size == 4

    tab.type("Only endings after (UTC)", "2027-03-05T00:00")
    tab.click("Show")
    expect column(tab, 1) == ["cy", "bo"]
    search_for(tab, "BO@")
    tab.reload()
    expect column(tab, 1) == ["bo"] and tab.has_text(css(".scope"), "after Mar 5, 2027, 12:00")

    // The download follows the time, and not the search.
    lines = sheet_lines(tab.attribute("Download whose cover has ended", "href") else "")
    expect lines.map(line => without_fraction(line)) == [
      "Name|Email|Purpose|Receipt|Ended at|Reason|Delete by",
      "cy|cy@example.com|Post|1|2027-03-07T12:00:00Z|Grew in version 3|2027-06-07",
      "bo|bo@example.com|Post|3|2027-03-06T12:00:00Z|Account disabled|2027-06-06",
    ]
  })
}

// Leaves out the milliseconds of a line's time.
fn without_fraction(line: Str) -> Text {
  (front, some(back)) = line.cut_text(":00.") else return line
  "{front}:00{back[3..]}"
}

test "endings are listed in the order that they happened, even with the same time" {
  play(() => {
    (mail, _) = mail_and_ads()
    for name in ["ann", "bo", "cy", "di"] { _ = joined(name) }
    for name in ["ann", "bo", "cy", "di"] { agree_on("03-02", name, mail) }
    refuse_on("03-03", "di", mail)
    move_clock(-50s)  // The store's time stands still until the clock catches up.
    admin().send(Server.people.set_disabled(id_of(admin(), "bo"), true))
    say_no(signed_in("cy"), mail)
    republish(admin(), mail, it => { it.months = 24 })

    rows = admin().send(Server.endings.list(mail, Query {})).page.rows
    expect rows.all(row => row.ended_at == rows[0].ended_at)
    expect rows.map(row => row.name) == ["ann", "cy", "bo", "di"]
  })
}

test "every purpose that was ever published has a list, and no other" with test_tabs {
  play(() => {
    expect admins_tab("/coverage/ended").is_visible("No notice has been published yet")
    (mail, _) = mail_and_ads()
    remove_on("03-02", mail)
    tab = admins_tab("/coverage/ended")
    expect tab.texts(css(".list :is(a, small)"))
      == ["Mail", "Added in version 1, removed in version 2", "Ads", "Added in version 1"]
    tab.click("Mail")
    expect tab.is_visible("There are no such endings.")
    expect admins_tab("/coverage/ended/other").is_visible("That purpose has never been published.")
    expect admin().get("/sheets/other/ended.csv").status() == 404
  })
}

test "a list of endings refuses a future or malformed time" {
  play(() => {
    ((mail, _), after) = (mail_and_ads(), each("2027-03-02T12:00", "2027-02-30T12:00"))
    expect admin().send(Server.endings.list(mail, Query {}, after)) fails e and e.kind is :invalid
    expect admin().get("/sheets/{mail}/ended.csv?after={after}").status() == 400
  })
}
