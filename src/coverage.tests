import test_tabs { css }
import server/scenarios { becomes_true }
import ./helpers { column, first_notice, invited, joined, say_no, say_yes, six_customers }
import ./main { play }
import ./people

with scenarios

test "the summary counts each standing for each purpose" with test_tabs {
  play(() => {
    tab = six_customers().0.open_tab("/")
    expect tab.address() == "/coverage"
    expect tab.texts(css(".stats dd")) == ["2", "6", "4", "10"]
    expect tab.texts(css(".headline")) == ["33% covered: 2 of 6", "50% covered: 3 of 6"]
    expect tab.texts(css(".purpose hgroup p"))
      == ["Agreements count from version 2 on", "Agreements count from version 1 on"]
    expect tab.texts(css(".purpose:first-child li"))
      == ["Covered 2", "Asked again 1", "Not answered 1", "Declined 1", "Withdrawn 1"]
    expect tab.texts(css(".purpose:last-child li")) == ["Covered 3", "Not answered 3"]
    style = tab.attribute(css(".purpose:first-child .bar .standing-covered"), "style")
    expect style?.contains("flex-grow: 2") == true
  })
}

test "a purpose's customers can be searched, filtered, sorted and paged" with test_tabs {
  play(() => {
    (editor, news) = six_customers()
    tab = editor.open_tab("/coverage")
    tab.click("Newsletter")
    expect column(tab, 1) == ["ann", "bo", "cy", "di", "ed", "flo"]
    expect column(tab, 3)
      == ["Covered", "Asked again", "Withdrawn", "Declined", "Covered", "Not answered"]
    expect tab.texts(css("tbody tr > :last-child a"))
      == [8, 2, 9, 4, 10].map(number => "No. {number.zero_pad(6)}")

    tab.visit("/coverage/{news}?filter=standing:covered&sort=-name")
    expect column(tab, 1) == ["ed", "ann"] and tab.has_text(css(".headline"), "2 of 6")
    tab.visit("/coverage/{news}?search=BO@")
    expect column(tab, 1) == ["bo"]
    tab.visit("/coverage/{news}?sort=receipt&page_size=4&page=2")
    expect column(tab, 1) == ["cy", "ed"]
  })
}

test "an open summary follows a withdrawal" with test_tabs {
  play(() => {
    (editor, id) = first_notice()
    tab = editor.open_tab("/coverage")
    expect tab.has_text(css(".headline"), "0% covered: 0 of 0")
    ann = joined("ann")
    say_yes(ann, id)
    expect becomes_true(10s, () => tab.has_text(css(".headline"), "1 of 1"))
    say_no(ann, id)
    expect becomes_true(10s, () => tab.has_text(css(".headline"), "0 of 1"))
  })
}

test "coverage leaves out disabled and invited accounts, and editors who haven't answered" {
  play(() => {
    (editor, id) = first_notice()
    (ann, ann_id) = invited("ann")
    say_yes(ann, id)
    editor.send(Server.people.set_disabled(ann_id, true))
    editor.send(Server.people.invite("bo", "bo@example.com", :customer))
    say_yes(invited("ed", :editor).0, id)
    rows = editor.send(Server.coverage.roster(id, Query {})).page.rows
    expect rows.map(row => row.name) == ["ed"]
    expect editor.send(Server.coverage.summary())?.customer_count == 1
  })
}

// The claims take the list of accounts as given.
test "the counts and the spreadsheet have every customer, and not just a page of them" {
  set_time_limit(2m)
  play(() => {
    (editor, id) = first_notice()
    for number in 1..=120 {
      customer = joined("customer{number}")
      if number % 12 == 0 { say_no(customer, id) } else { say_yes(customer, id) }
    }

    tally = editor.send(Server.coverage.roster(id, Query {})).tally
    expect (tally.covered, tally.total) == (110, 120)
    expect editor.send(Server.coverage.summary())?.tallies.first() == tally
    expect editor.get("/sheets/{id}/covered.csv").body.lines().size == 1 + 110
  })
}
