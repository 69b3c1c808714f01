// Follows the example in README.md, press by press.
import test_tabs { BrowserTab, css, open_tab }
import server/scenarios { becomes_true }
import ./helpers { join_by_form, sign_in_by_form }
import ./main { play }

const news = "News and offers by email"

fn publish(tab: BrowserTab) {
  tab.type("Summary of the changes", "Anything.")
  tab.click("Publish")
}

fn is_all_covered(tab: BrowserTab) -> Bool {
  becomes_true(10s, () => tab.count(css(".headline", text: "100% covered: 1 of 1")) == 4)
}

test "the README's example runs as it's shown" with scenarios, test_tabs {
  play(() => {
    office = open_tab("/")
    sign_in_by_form(office, "admin", "a-password")
    for target in ["Draft", "Start from an example", "Review and publish"] { office.click(target) }
    publish(office)

    ann = open_tab("/", browser: "private")
    join_by_form(ann, "ann")
    for title in ann.texts(css(".purpose h2")) { ann.click("Agree: {title}") }
    expect ann.texts(css(".purpose footer a")) == [1, 2, 3, 4].map(it => "Receipt No. 00000{it}")
    expect is_all_covered(office)

    for target in ["Draft", "Edit {news}"] { office.click(target) }
    expect office.value("Months it's kept") == "24"
    office.type("Months it's kept", "36")
    for target in ["Save to the draft", "Review and publish"] { office.click(target) }
    expect office.has_text(css(".purpose .alert"), "1 agreement will end")
    publish(office)
    expect office.texts(css(".headline strong")) == ["0%", "100%", "100%", "100%"]
    expect office.is_visible("0% covered: 0 of 1") and office.is_visible("Asked again 1")

    ann.reload()
    expect ann.is_visible("1 question for you") and ann.texts(css("ins")) == ["36 months"]
    ann.click("Agree: {news}")
    expect ann.is_visible("Receipt No. 000005") and is_all_covered(office)
  })
}
