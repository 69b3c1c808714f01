import test_tabs
import server/scenarios { anonymous }
import ./helpers { signed_in, six_customers }
import ./main { play }

test "the spreadsheet has just those who are covered, and is only for editors"
    with scenarios, test_tabs {
  play(() => {
    (editor, news) = six_customers()
    tab = editor.open_tab("/coverage/{news}")
    link = tab.attribute("Download who is covered", "href") else ""
    sheet = editor.get(link).body.replace("\"", "")
    lines = sheet.lines().map(line => Text(line.cut_last(',').0))
    expect lines[1..] == ["ed,ed@example.com,Newsletter,2,10", "ann,ann@example.com,Newsletter,2,8"]

    expect signed_in("ann").get(link).status() == 403
    expect anonymous().get(link).status() == 401
  })
}
