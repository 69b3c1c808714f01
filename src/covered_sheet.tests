import test_tabs
import server/scenarios { anonymous }
import ./account
import ./helpers { admin, joined, signed_in, six_customers }
import ./main { play }
import ./story { agree_on, mail_and_ads, remove_on }

test "the spreadsheet has just those who are covered, and is only for editors"
    with scenarios, test_tabs {
  play(() => {
    (editor, news) = six_customers()
    tab = editor.open_tab("/coverage/{news}")
    link = tab.attribute("Download who is covered", "href") else ""
    sheet = editor.get(link).body.replace("\"", "")
    lines = sheet.lines().map(line => Text(line.cut_last(',').0))
    expect lines[1..] == ["ed,ed@example.com,Newsletter,2,10", "ann,ann@example.com,Newsletter,2,8"]

    expect signed_in("ann").get(link).status() == 403
    expect anonymous().get(link).status() == 401
  })
}

// A spreadsheet's lines just as they're written, without its headings.
fn written_lines(address: Str) -> List<Text> {
  admin().get(address).body.lines()[1..].map(line => Text(line))
}

test "every spreadsheet writes a name so that it's neither a formula nor two cells" with scenarios {
  play(() => {
    (mail, _) = mail_and_ads()
    for (user, name) in [("ann", "=1+1"), ("bo", `Bo, "B"`)] {
      joined(user).send(Server.account.change_name(name))
    }

    for user in ["ann", "bo"] { agree_on("03-02", user, mail) }
    (ann, bo, sheet) = (`"'=1+1",`, `"Bo, ""B""",`, "/sheets/{mail}/covered.csv")
    today = written_lines(sheet)
    expect today.size == 2 and today[0].starts_with(ann) and today[1].starts_with(bo)

    remove_on("03-04", mail)
    expect admin().get(sheet).status() == 404
    past = written_lines("{sheet}?at=2027-03-03T12:00")
    expect past.size == 2 and past[0].starts_with(ann) and past[1].starts_with(bo)
    ended = written_lines("/sheets/{mail}/ended.csv")
    expect ended.size == 2 and ended[0].starts_with(bo) and ended[1].starts_with(ann)
    expect ended.all(line => line.replace(`"`, "").ends_with(",Removed in version 2,2028-03-04"))
  })
}
