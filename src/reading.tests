// What an Agree does once the wording has changed on its customer's screen.
import test_tabs { BrowserTab, css }
import server/scenarios { TestClient, wait }
import ./account { joined }
import ./main { play }
import ./publishing { first_notice, republish }
import ./receipts

with scenarios

const agree = "Agree: Newsletter"

fn is_told(tab: BrowserTab) -> Bool { tab.screen().contains("has changed since") }

fn months_on_receipts(customer: TestClient) -> List<Int> {
  customer.send(Server.receipts.mine())
    .map(it => customer.send(Server.receipts.numbered(it.number)).terms.months)
}

fn go_back_slowly(tab: BrowserTab) {
  tab.set_network(:late_reply(1.5s), only: "choices/mine")
  tab.back()
}

test "an Agree is stopped once if Back showed the old wording first" with test_tabs {
  play(() => {
    ((editor, id), ann) = (first_notice(), joined("ann"))
    tab = ann.open_tab(each("/", "/choices"))
    tab.click("Receipts")
    republish(editor, id, it => { it.months = 60 })
    go_back_slowly(tab)
    expect tab.is_visible("12 months")
    wait(4s)
    expect tab.is_visible("60 months")
    if each(false, true) { tab.double_click(agree) } else { tab.click(agree) }
    expect months_on_receipts(ann).is_empty() and is_told(tab)
    tab.click(agree)
    expect months_on_receipts(ann) == [60] and not is_told(tab)
  })
}

test "the first Agree works if only one wording has been shown since coming back" with test_tabs {
  play(() => {
    ((editor, id), ann, is_replaced) = (first_notice(), joined("ann"), each(false, true))
    tab = ann.open_tab("/")
    tab.click("Receipts")
    if is_replaced {
      republish(editor, id, it => { it.months = 60 })
      tab.click("Questions")
    } else {
      go_back_slowly(tab)
    }

    wait(4s)
    tab.click(agree)
    expect months_on_receipts(ann) == [if is_replaced { 60 } else { 12 }]
  })
}
