import test_tabs
import server/scenarios
import ./helpers { column, first_notice, joined, receipts_found, say_yes, six_customers }
import ./main { play }

test "editors find receipts by customer, number and answer" with scenarios, test_tabs {
  play(() => {
    tab = six_customers().0.open_tab("/ledger")
    expect column(tab, 2) == ["ed", "cy", "ann", "cy", "bo", "ann", "di", "cy", "bo", "ann"]
    tab.visit("/ledger?search=cy@example&sort=number")
    expect column(tab, 1) == ["No. 000003", "No. 000007", "No. 000009"]
    expect column(tab, 3) == ["Newsletter", "Surveys", "Newsletter"]
    tab.visit("/ledger?filter=choice:declined,choice:withdrew")
    expect column(tab, 1) == ["No. 000009", "No. 000004"]
    tab.visit("/ledger?page_size=4&page=3")
    expect column(tab, 1) == ["No. 000002", "No. 000001"]

    tab.visit("/ledger?search={each("4", "No.%20000004")}")
    expect column(tab, 2) == ["di"]
    tab.click("No. 000004")
    expect tab.is_visible("di (di@example.com)")
  })
}

test "each receipt is found by anything that names it" with scenarios, test_tabs {
  play(() => {
    // Some addresses are all digits, or start as a receipt's number does.
    ((editor, id), names) = (first_notice(), ["ann", "1", "no.2"])
    customers = names.map(name => joined(name))
    for customer in customers { say_yes(customer, id) }
    ledger = editor.open_tab("/ledger")
    for index, name in names {
      (own, digits) = (customers[index].open_tab("/receipts"), (index + 1).zero_pad(6))
      printed: Text = "No. {digits}"
      for search in [printed, digits, "{index + 1}"] {
        expect receipts_found(ledger, search).has(printed)
        expect receipts_found(own, search) == [printed]
      }

      expect receipts_found(ledger, name).has(printed)
      expect receipts_found(ledger, "{name}@example.com") == [printed]
    }

    // Here the number and the customer's name find the same receipt.
    say_yes(joined("cy4"), id)
    expect receipts_found(ledger, "4") == ["No. 000004"]
  })
}
