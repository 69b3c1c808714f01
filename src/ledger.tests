import test_tabs
import server/scenarios
import ./coverage { column, six_customers }
import ./main { play }

test "editors find receipts by customer, number and answer" with scenarios, test_tabs {
  play(() => {
    tab = six_customers().0.open_tab("/ledger")
    expect column(tab, 2) == ["ed", "cy", "ann", "cy", "bo", "ann", "di", "cy", "bo", "ann"]
    tab.visit("/ledger?search=cy@example&sort=number")
    expect column(tab, 1) == ["No. 000003", "No. 000007", "No. 000009"]
    expect column(tab, 3) == ["Newsletter", "Surveys", "Newsletter"]
    tab.visit("/ledger?filter=choice:declined,choice:withdrew")
    expect column(tab, 1) == ["No. 000009", "No. 000004"]
    tab.visit("/ledger?page_size=4&page=3")
    expect column(tab, 1) == ["No. 000002", "No. 000001"]

    tab.visit("/ledger?search={each("4", "No.%20000004")}")
    expect column(tab, 2) == ["di"]
    tab.click("No. 000004")
    expect tab.is_visible("di (di@example.com)")
  })
}
