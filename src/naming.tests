import test_tabs { BrowserTab, css }
import server/scenarios { TestClient, anonymous, kill, start, stored_rows, wait }
import ./account { joined, signed_in }
import ./choices { say_no, say_yes }
import ./coverage { column }
import ./endings { endings_of }
import ./invitations { join_as }
import ./main { play }
import ./past_coverage { sheet_lines, standings_at }
import ./people
import ./receipts { receipts_found }
import ./records { record_tab }
import ./story { agree_on, editor, editors_tab, go_to, mail_and_ads }

with scenarios

const saved = "Your name has been saved."

fn restart() {
  kill()
  start([])
}

fn save_name(tab: BrowserTab, name: Str) {
  tab.type("Name", name)
  tab.click("Save name")
}

fn header_name(tab: BrowserTab) -> Text { tab.texts(css(".shell > header .wide-only")).join("") }

fn name_of(client: TestClient) -> Text { client.send(Server.account.my_name()) }

// The links in a table's first column, after a search.
fn names_found(address: Str, search: Str) -> List<Text> {
  tab = editors_tab(address)
  tab.type(css("input[type=search]"), search)
  wait(2s)
  tab.texts(css("tbody tr > :first-child a"))
}

// Every list of today's has Ann Smith, and can't find her as Smtih.
fn expect_listed(addresses: [Text]) {
  for address in addresses {
    expect names_found(address, "Smith") == ["Ann Smith"]
    expect names_found(address, "Smtih").is_empty()
  }
}

// ## One's own name

test "Ann corrects her name, before or after she agrees" with test_tabs {
  play(() => {
    ((mail, _), agrees_first) = (mail_and_ads(), each(false, true))
    expect join_as("ann", "Ann Smtih") == :joined
    ann = signed_in("ann")
    if agrees_first { say_yes(ann, mail) }
    tab = ann.open_tab("/account")
    expect tab.value("Name") == "Ann Smtih" and not tab.is_visible(saved)
    save_name(tab, "Ann Smith")
    expect tab.is_visible(saved) and tab.value("Name") == "Ann Smith"
    expect header_name(tab) == "Ann Smith"

    say_yes(ann, mail)
    expect_listed(["/people", "/coverage/{mail}"])
    expect sheet_lines("/sheets/{mail}/covered.csv")[1].starts_with("Ann Smith|ann@example.com|")
    expect record_tab("ann").is_visible("Ann Smith (ann@example.com)")

    say_no(ann, mail)
    expect_listed(["/coverage/ended/{mail}"])
    expect sheet_lines("/sheets/{mail}/ended.csv")[1].starts_with("Ann Smith|ann@example.com|")
    restart()
    expect name_of(signed_in("ann")) == "Ann Smith"
  })
}

test "the first admin takes a name, and keeps it and her role through a restart" with test_tabs {
  play(() => {
    dana = signed_in("admin")
    tab = dana.open_tab("/account")
    save_name(tab, "Dana Cole")
    expect header_name(tab) == "Dana Cole" and dana.send(Server.account.is_admin())
    restart()
    expect dana.send(Server.people.list()).map(it => "{it.name}: {it.role.name}")
      == ["Dana Cole: admin"]
  })
}

test "a name follows the same rule as on joining, and is shown as it's typed" with test_tabs {
  play(() => {
    bo = joined("Bo")
    (tab, longest) = (bo.open_tab("/account"), "é".repeat(100))
    for refused in ["", "   ", "{longest}é"] {
      save_name(tab, refused)
      expect tab.is_visible("Enter a name of up to 100 characters.") and not tab.is_visible(saved)
      expect name_of(bo) == "Bo"
    }

    for name in [longest, longest, "<b>Bo</b>"] {
      save_name(tab, name)
      expect tab.is_visible(saved) and name_of(bo) == name
    }

    expect names_found("/people", "bo@") == ["<b>Bo</b>"]
    save_name(tab, "   ")
    expect not tab.is_visible(saved)
  })
}

test "a visitor is asked to sign in, and has no name to change" with test_tabs {
  play(() => {
    tab = anonymous().open_tab("/account")
    expect tab.is_visible("Sign in") and not tab.is_visible("Save name")
    expect anonymous().send(Server.account.change_name("Al")) fails e and e.kind is :signed_out
  })
}

test "two people can have the same name" with test_tabs {
  play(() => {
    ((mail, _), flo, gil) = (mail_and_ads(), joined("flo"), joined("gil"))
    for client in [flo, gil] { client.send(Server.account.change_name("Sam Lee")) }
    say_yes(flo, mail)
    tab = editors_tab("/coverage/{mail}")
    expect column(tab, 1) == ["Sam Lee", "Sam Lee"]
    expect column(tab, 2) == ["flo@example.com", "gil@example.com"]
    expect column(tab, 3) == ["Covered", "Not answered"]
  })
}

// ## What keeps a former name

test "each receipt keeps the name that it was issued under, and is found by it" with test_tabs {
  play(() => {
    ((mail, _), jo, bo) = (mail_and_ads(), joined("jo"), joined("bo"))
    jo.send(Server.account.change_name("Jo Ash"))
    say_yes(jo, mail)
    say_no(jo, mail)
    say_yes(bo, mail)
    for name in ["Jo Brich", "Jo Birch"] { jo.send(Server.account.change_name(name)) }
    say_yes(jo, mail)
    jo.send(Server.account.change_name("Jo Cedar"))
    restart()

    expect jo.open_tab("/receipts/2").is_visible("Jo Ash (jo@example.com)")
    expect jo.send(Server.receipts.mine()).map(it => it.customer)
      == ["Jo Birch", "Jo Ash", "Jo Ash"]
    ledger = editors_tab("/ledger")
    expect column(ledger, 2) == ["Jo Birch", "bo", "Jo Ash", "Jo Ash"]
    expect receipts_found(ledger, "Ash jo@") == ["No. 000002", "No. 000001"]
    expect receipts_found(ledger, "Birch") == ["No. 000004"]
    expect receipts_found(ledger, "Cedar") == ["No. 000004", "No. 000002", "No. 000001"]
    expect receipts_found(ledger, "Brich").is_empty()
    expect stored_rows("receipt_names").size == 2
  })
}

fn rename_on(day: Str, user: Str, name: UserName, clock: Str = "12:00:00") {
  go_to(day, clock: clock)
  signed_in(user).send(Server.account.change_name(name))
}

test "a past list and its spreadsheet keep the names that people had then" with test_tabs {
  play(() => {
    ((mail, _), _) = (mail_and_ads(), joined("jo"))
    rename_on("03-02", "jo", "Jo Ash", clock: "11:00:00")
    agree_on("03-02", "jo", mail)
    go_to("03-04")
    sheet: Text = "/sheets/{mail}/covered.csv?at=2027-03-03T12:00"
    first_download = sheet_lines(sheet)
    rename_on("03-05", "jo", "Jo Birch", clock: "12:00:30")
    rename_on("03-07", "jo", "Jo Cedar")
    restart()
    go_to("03-09")

    expect sheet_lines(sheet) == first_download and first_download[1].starts_with("Jo Ash|")
    times = ["03-05T12:00", "03-05T12:01", "03-07T12:00", "03-07T12:01"]
    expect times.map(time => standings_at(time, mail)[0].0)
      == ["Jo Ash", "Jo Birch", "Jo Birch", "Jo Cedar"]
    expect names_found("/coverage/{mail}?at=2027-03-06T12:00", "Birch") == ["Jo Birch"]
  })
}

test "a clock that's set back doesn't rewrite the names in minutes that were already kept" {
  play(() => {
    ((mail, _), _) = (mail_and_ads(), joined("jo"))
    agree_on("03-02", "jo", mail)
    rename_on("03-06", "jo", "Jo Ash")
    rename_on("03-04", "jo", "Jo Birch")
    go_to("03-08")
    expect ["03-03T12:00", "03-05T12:00", "03-07T12:00"].map(time => standings_at(time, mail)[0].0)
      == ["jo", "jo", "Jo Birch"]
  })
}

test "a former name is only kept if a receipt or a past view shows it" {
  play(() => {
    ((mail, _), jo) = (mail_and_ads(), joined("jo"))
    jo.send(Server.account.change_name("Jo"))
    say_yes(jo, mail)
    wait(1m)
    jo.send(Server.account.change_name("Jo"))
    expect stored_rows("receipt_names").is_empty() and stored_rows("past_names").is_empty()
    for number in 0..20 { jo.send(Server.account.change_name("Jo {number}")) }
    expect stored_rows("receipt_names").size == 1 and stored_rows("past_names").size == 1
  })
}
