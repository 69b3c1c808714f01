import tasks
import test_tabs { BrowserTab, css }
import server/scenarios { TestClient, anonymous, checkpoint, stored_rows, wait }
import ./account
import ./choices
import ./helpers {
  accept, admin, admins_tab, column, id_of, invited, join_as, joined, listed_as, mailed_code,
  question_for, receipts_found, restart, say_no, say_yes, search_for, sheet_lines, signed_in,
}
import ./main { play }
import ./people
import ./receipts
import ./roles { Role }
import ./story {
  agree_on, endings_of, go_to, mail_and_ads, record_tab, set_disabled_on, set_months_on,
  standings_at,
}

with scenarios

const saved = "Your name has been saved."

fn save_name(tab: BrowserTab, name: Str) {
  tab.type("Name", name)
  tab.click("Save name")
}

fn header_name(tab: BrowserTab) -> Text { tab.texts(css(".own-name")).join("") }

fn name_of(client: TestClient) -> Text { client.send(Server.account.my_name()) }

// The links in a table's first column, after a search.
fn names_found(address: Str, search: Str) -> List<Text> {
  tab = admins_tab(address)
  search_for(tab, search)
  tab.texts(css("tbody tr > :first-child a"))
}

// Every list of today's has Ann Smith, and can't find her as Smtih.
fn expect_listed(addresses: [Text]) {
  for address in addresses {
    expect names_found(address, "Smith") == ["Ann Smith"]
    expect names_found(address, "Smtih").is_empty()
  }
}

// ## One's own name

test "Ann corrects her name, before or after she agrees" with test_tabs {
  play(() => {
    ((mail, _), agrees_first) = (mail_and_ads(), each(false, true))
    expect join_as("ann", "Ann Smtih") == :joined
    ann = signed_in("ann")
    if agrees_first { say_yes(ann, mail) }
    tab = ann.open_tab("/account")
    expect tab.value("Name") == "Ann Smtih" and not tab.is_visible(saved)
    save_name(tab, "Ann Smith")
    expect tab.is_visible(saved) and tab.value("Name") == "Ann Smith"
    expect header_name(tab) == "Ann Smith"

    say_yes(ann, mail)
    expect_listed(["/people", "/coverage/{mail}"])
    expect sheet_lines("/sheets/{mail}/covered.csv")[1].starts_with("Ann Smith|ann@example.com|")
    expect record_tab("ann").is_visible("Ann Smith (ann@example.com)")

    say_no(ann, mail)
    expect_listed(["/coverage/ended/{mail}"])
    expect sheet_lines("/sheets/{mail}/ended.csv")[1].starts_with("Ann Smith|ann@example.com|")
    restart()
    expect name_of(signed_in("ann")) == "Ann Smith"
  })
}

test "the first admin takes a name, and keeps it and her role through a restart" with test_tabs {
  play(() => {
    dana = admin()
    tab = dana.open_tab("/account")
    save_name(tab, "Dana Cole")
    expect header_name(tab) == "Dana Cole" and dana.send(Server.account.is_admin())
    restart()
    expect dana.send(Server.people.list()).map(it => "{it.name}: {it.role.name}")
      == ["Dana Cole: admin"]
  })
}

test "a name follows the same rule as on joining, and is shown as it's typed" with test_tabs {
  play(() => {
    bo = joined("Bo")
    (tab, longest) = (bo.open_tab("/account"), "é".repeat(100))
    for refused in ["", "   ", "{longest}é"] {
      save_name(tab, refused)
      expect tab.is_visible("Enter a name of up to 100 characters.") and not tab.is_visible(saved)
      expect name_of(bo) == "Bo"
    }

    for name in [longest, longest, "<b>Bo</b>"] {
      save_name(tab, name)
      expect tab.is_visible(saved) and name_of(bo) == name
    }

    expect names_found("/people", "bo@") == ["<b>Bo</b>"]
    save_name(tab, "   ")
    expect not tab.is_visible(saved)
  })
}

test "the longest name stays inside the header" with test_tabs {
  play(() => {
    tab = admins_tab("/account")
    tab.resize(1280, 800)
    save_name(tab, "W".repeat(100))
    [box] = tab.bounding_boxes(css(".own-name")) else never
    expect box.x + box.width <= 1280
  })
}

test "a visitor is asked to sign in, and has no name to change" with test_tabs {
  play(() => {
    tab = anonymous().open_tab("/account")
    expect tab.is_visible("Sign in") and not tab.is_visible("Save name")
    expect anonymous().send(Server.account.change_name("Al")) fails e and e.kind is :signed_out
  })
}

test "two people can have the same name" with test_tabs {
  play(() => {
    ((mail, _), flo, gil) = (mail_and_ads(), joined("flo"), joined("gil"))
    for client in [flo, gil] { client.send(Server.account.change_name("Sam Lee")) }
    say_yes(flo, mail)
    tab = admins_tab("/coverage/{mail}")
    expect column(tab, 1) == ["Sam Lee", "Sam Lee"]
    expect column(tab, 2) == ["flo@example.com", "gil@example.com"]
    expect column(tab, 3) == ["Covered", "Not answered"]
  })
}

// ## How often

const too_often = "You've changed your name too often. Ask us to correct it."

// Tries this many new names, and returns how many were saved.
fn changes_saved(client: TestClient, count: Int) -> Int {
  var saved_count = 0
  for _ in 0..count {
    before = name_of(client)
    client.send(Server.account.change_name("{before}.")) catch e {
      expect e.message == too_often and name_of(client) == before
      continue
    }

    saved_count += 1
  }

  saved_count
}

test "Bo can change his name ten times under each version" with test_tabs {
  play(() => {
    ((mail, _), (bo, id)) = (mail_and_ads(), invited("bo"))
    say_yes(bo, mail)
    expect changes_saved(bo, 9) == 9
    bo.send(Server.account.change_name("Bo Ten"))
    expect bo.send(Server.account.change_name("Bo Eleven")) fails e and e.message == too_often
    restart()
    tab = bo.open_tab("/account")
    save_name(tab, "Bo Eleven")
    expect tab.is_visible(too_often) and not tab.is_visible(saved) and header_name(tab) == "Bo Ten"
    save_name(tab, "Bo Ten")
    expect tab.is_visible(saved)
    say_no(bo, mail)

    admin().send(Server.people.correct_name(id, "Bo Smith"))
    expect changes_saved(bo, 1) == 0 and name_of(bo) == "Bo Smith"
    set_months_on("03-02", mail, 6)
    expect changes_saved(bo, 11) == 10
    expect bo.send(Server.receipts.mine()).map(it => it.customer) == ["Bo Ten", "bo"]
  })
}

test "only a customer's own new names count, and there are ten before the first version" {
  play(() => {
    ((cy, id), di) = (invited("cy"), joined("di"))
    for number in 0..11 {
      admin().send(Server.people.correct_name(id, "Cy {number}"))
      cy.send(Server.account.change_name("Cy {number}"))
    }

    expect changes_saved(cy, 12) == 10 and changes_saved(di, 1) == 1
    _ = mail_and_ads()
    expect changes_saved(cy, 12) == 10
  })
}

test "editors and admins have no limit, and what they changed doesn't count once they're demoted" {
  play(() => {
    (ed, id) = invited("ed", each(Role.editor, Role.admin))
    expect changes_saved(ed, 11) == 11
    admin().send(Server.people.set_role(id, :customer))
    expect changes_saved(signed_in("ed"), 11) == 10
    admin().send(Server.people.set_role(id, :editor))
    expect changes_saved(signed_in("ed"), 1) == 1
  })
}

test "of three changes that race for the tenth, one is saved" {
  play(() => {
    bo = joined("bo")
    expect changes_saved(bo, 9) == 9
    simulate(only: [], () => {
      replies = tasks.map_index(3, i => bo.post_call(Server.account.change_name("Bo {i}")))
      expect replies.map(it => it.status()).sorted() == [200, 400, 400]
      expect replies.find_where(it => it.status() == 200) is some(i) and name_of(bo) == "Bo {i}"
    })
  })
}

// ## Someone else's name

fn start_correcting(tab: BrowserTab, user: Str) {
  tab.click("Change {user}@example.com")
  tab.click("Correct the name")
}

test "an editor corrects the name of a disabled customer, who stays disabled" with test_tabs {
  play(() => {
    ((mail, _), (ed, _), (cy, cy_id)) = (mail_and_ads(), invited("ed", :editor), invited("cy"))
    say_yes(cy, mail)
    ed.send(Server.people.set_disabled(cy_id, true))
    tab = ed.open_tab("/people")
    start_correcting(tab, "cy")
    expect tab.value("Their name") == "cy"
    tab.type("Their name", "  ")
    tab.click("Save name")
    expect tab.is_visible("Enter a name of up to 100 characters.")
    tab.type("Their name", "Cyrus")
    tab.click("Save name")

    expect tab.is_visible("The name has been saved.")
    expect tab.texts(css(".person > *")) == ["Admin", "Cyrus", "Disabled", "ed"]
    expect endings_of(mail) == ["Cyrus: Account disabled, delete by 2028-03-01"]
    expect ed.send(Server.receipts.numbered(1)).customer == "cy"
    expect anonymous().send(Server.account.sign_in("cy@example.com", "a-password")) fails e
      and e.kind is :forbidden
  })
}

test "a name can be corrected by just those who can disable its account" {
  play(() => {
    (first, (ed, _), (cy, _)) = (admin(), invited("ed", :editor), invited("cy"))
    _ = (invited("di"), invited("flo", :editor), invited("bea", :admin))
    for role in Role.all {
      first.send(Server.people.invite("new", "new-{role.name}@example.com", role))
    }

    everyone = first.send(Server.people.list())
    (caller, expected): (TestClient, List<Text>) = each(
      (anonymous(), []),
      (cy, []),
      (ed, ["cy", "di", "new-customer"]),
      (first, ["bea", "cy", "di", "ed", "flo", "new-admin", "new-customer", "new-editor"]),
    )

    for person in everyone {
      status = caller.post_call(Server.people.correct_name(person.id, "Corrected")).status()
      expect status is 200 | 401 | 403
    }

    corrected = first.send(Server.people.list()).filter(it => it.name == "Corrected")
    expect corrected.map(it => it.email).sorted() == expected.map(it => "{it}@example.com")
    for person in everyone {
      is_disabled = caller.post_call(Server.people.set_disabled(person.id, true)).status() == 200
      expect is_disabled == corrected.any(it => it.id == person.id)
    }
  })
}

test "an editor can't rename an invited editor by inviting them again" {
  play(() => {
    (first, (ed, _)) = (admin(), invited("ed", :editor))
    first.send(Server.people.invite("Eve", "eve@example.com", :editor))
    expect ed.send(Server.people.invite("Evil", "eve@example.com", :customer)) fails e
      and e.kind is :forbidden
    expect listed_as(first, "eve") == "Eve: editor"
  })
}

type Sequel = uses_link | never_does | sender_leaves | corrector_leaves

test "correcting an invitation sends no mail, and leaves its link, its week and its admin" {
  play(() => {
    _ = invited("bea", :admin)
    go_to("03-02")
    sending = checkpoint()
    admin().send(Server.people.invite("Eev", "eve@example.com", :editor))
    (link, id) = (mailed_code("eve", sending), id_of(admin(), "eve"))
    go_to("03-05")
    (bea, correcting) = (signed_in("bea"), checkpoint())
    bea.send(Server.people.correct_name(id, "Eve"))
    wait(1m)
    expect correcting.outgoing_calls("MAIL eve@example.com").is_empty()

    match each(Sequel.all) {
      :uses_link => {
        go_to("03-08")
        expect accept(link) and listed_as(signed_in("eve"), "eve") == "Eve: editor"
      }
      :never_does => {
        go_to("03-10")
        wait(1m)
        expect listed_as(admin(), "eve") is none
        expect admin().send(Server.people.correct_name(id, "Eva")) fails e and e.kind is :not_found
      }
      :sender_leaves => {
        go_to("03-06")
        bea.send(Server.people.set_disabled(id_of(bea, "admin"), true))
        expect listed_as(bea, "eve") is none and not accept(link)
      }
      :corrector_leaves => {
        set_disabled_on("03-06", "bea", true)
        expect accept(link)
      }
    }
  })
}

test "of two corrections the later stands, even if it puts the first name back" with test_tabs {
  play(() => {
    (cy, id) = invited("cy")
    (own, office) = (cy.open_tab("/account"), admins_tab("/people"))
    start_correcting(office, "cy")
    save_name(own, "Cyril")
    office.type("Their name", "Cyrus")
    office.click("Save name")
    expect name_of(cy) == "Cyrus"
    own.click("Save name")
    expect name_of(cy) == "Cyril" and own.value("Name") == "Cyril"
  })
}

test "a correction is in the header of its person's next screen, with no reload" with test_tabs {
  play(() => {
    (cy, id) = invited("cy")
    tab = cy.open_tab("/choices")
    admin().send(Server.people.correct_name(id, "Cyrus"))
    tab.click("Receipts")
    expect header_name(tab) == "Cyrus"
  })
}

test "an answer that races two corrections has one name for good, even through a crash" {
  play(() => {
    ((mail, _), (cy, id)) = (mail_and_ads(), invited("cy"))
    calls = [
      cy.new_call(Server.choices.answer(question_for(cy, mail), true)),
      cy.new_call(Server.account.change_name("Cyril")),
      admin().new_call(Server.people.correct_name(id, "Cyrus")),
    ]

    _ = simulate(() => tasks.map_index(3, i => calls[i].send()))
    issued = cy.send(Server.receipts.mine())
    expect issued.all(it => it.customer is "cy" | "Cyril" | "Cyrus")
    cy.send(Server.account.change_name("Last"))
    expect cy.send(Server.receipts.mine()) == issued
  })
}

// ## What keeps a former name

test "each receipt keeps the name that it was issued under, and is found by it" with test_tabs {
  play(() => {
    ((mail, _), jo, bo) = (mail_and_ads(), joined("jo"), joined("bo"))
    jo.send(Server.account.change_name("Jo Ash"))
    say_yes(jo, mail)
    say_no(jo, mail)
    say_yes(bo, mail)
    for name in ["Jo Brich", "Jo Birch"] { jo.send(Server.account.change_name(name)) }
    say_yes(jo, mail)
    jo.send(Server.account.change_name("Jo Cedar"))
    restart()

    expect jo.open_tab("/receipts/2").is_visible("Jo Ash (jo@example.com)")
    expect jo.send(Server.receipts.mine()).map(it => it.customer)
      == ["Jo Birch", "Jo Ash", "Jo Ash"]
    ledger = admins_tab("/ledger")
    expect column(ledger, 2) == ["Jo Birch", "bo", "Jo Ash", "Jo Ash"]
    expect receipts_found(ledger, "Ash jo@") == ["No. 000002", "No. 000001"]
    expect receipts_found(ledger, "Birch") == ["No. 000004"]
    expect receipts_found(ledger, "Cedar") == ["No. 000004", "No. 000002", "No. 000001"]
    expect receipts_found(ledger, "Brich").is_empty()
    expect stored_rows("receipt_names").size == 2
  })
}

fn rename_on(day: Str, user: Str, name: UserName, clock: Str = "12:00:00") {
  go_to(day, clock: clock)
  signed_in(user).send(Server.account.change_name(name))
}

test "a past list and its spreadsheet keep the names that people had then" with test_tabs {
  play(() => {
    ((mail, _), _) = (mail_and_ads(), joined("jo"))
    rename_on("03-02", "jo", "Jo Ash", clock: "11:00:00")
    agree_on("03-02", "jo", mail)
    go_to("03-04")
    sheet: Text = "/sheets/{mail}/covered.csv?at=2027-03-03T12:00"
    first_download = sheet_lines(sheet)
    rename_on("03-05", "jo", "Jo Birch", clock: "12:00:30")
    rename_on("03-07", "jo", "Jo Cedar")
    restart()
    go_to("03-09")

    expect sheet_lines(sheet) == first_download and first_download[1].starts_with("Jo Ash|")
    times = ["03-05T12:00", "03-05T12:01", "03-07T12:00", "03-07T12:01"]
    expect times.map(time => standings_at(time, mail)[0].0)
      == ["Jo Ash", "Jo Birch", "Jo Birch", "Jo Cedar"]
    expect names_found("/coverage/{mail}?at=2027-03-06T12:00", "Birch") == ["Jo Birch"]
  })
}

test "a clock that's set back doesn't rewrite the names in minutes that were already kept" {
  play(() => {
    ((mail, _), _) = (mail_and_ads(), joined("jo"))
    agree_on("03-02", "jo", mail)
    rename_on("03-06", "jo", "Jo Ash")
    rename_on("03-04", "jo", "Jo Birch")
    go_to("03-08")
    expect ["03-03T12:00", "03-05T12:00", "03-07T12:00"].map(time => standings_at(time, mail)[0].0)
      == ["jo", "jo", "Jo Birch"]
  })
}

test "a former name is only kept if a receipt or a past view shows it" {
  play(() => {
    ((mail, _), jo) = (mail_and_ads(), joined("jo"))
    jo.send(Server.account.change_name("Jo"))
    say_yes(jo, mail)
    wait(1m)
    jo.send(Server.account.change_name("Jo"))
    expect stored_rows("receipt_names").is_empty() and stored_rows("past_names").is_empty()
    for number in 0..9 { jo.send(Server.account.change_name("Jo {number}")) }
    for number in 9..20 {
      admin().send(Server.people.correct_name(id_of(admin(), "jo"), "Jo {number}"))
    }

    expect stored_rows("receipt_names").size == 1 and stored_rows("past_names").size == 1
  })
}
