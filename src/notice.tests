import test_tabs { css, open_tab }
import server/scenarios
import ./helpers {
  add_titled, admin, first_notice, joined, publish_draft, republish, rewrite, say_yes,
}
import ./main { play }
import ./story { mail_and_ads }

test "a visitor is told when there's no notice yet" with scenarios, test_tabs {
  play(() => {
    tab = open_tab("/")
    tab.click("Read the privacy notice first")
    expect tab.is_visible("No notice has been published yet")
  })
}

test "a visitor reads each version, and what changed in it" with scenarios, test_tabs {
  play(() => {
    (editor, id) = first_notice()
    rewrite(editor, id, it => {
      it.explanation = "We send you our offers."
      it.data_used = ["Email address", "Birthday"]
      it.months = 6
    })

    _ = add_titled(editor, "Surveys")
    publish_draft(editor, "We'd like your birthday.")

    tab = open_tab("/notice")
    expect tab.texts(css(".history p")) == ["We'd like your birthday.", "Our first notice."]
    tab.click("What changed")
    expect tab.texts(css(".purpose .badge")) == ["Asks for more", "New"]
    expect tab.texts(css(".terms ins")) == ["Birthday"] and tab.texts(css(".terms del")) == ["Name"]
    expect tab.texts(css(".terms > :last-child dd")) == ["6 months was 12", "12 months"]

    tab.click("Version 1")
    expect tab.is_visible("Read the current one") and tab.is_visible("We send you our news.")
    expect tab.texts(css(".terms li")) == ["Email address", "Name", "Our shop", "Mailroom Ltd"]
    tab.visit("/notice/{each(0, 3, -9_007_199_254_740_991)}")
    expect tab.is_visible("There's no such version of the notice.")
  })
}

test "a purpose that's renamed and kept for less says so, and its receipts stand"
    with scenarios, test_tabs {
  play(() => {
    ((mail, _), ann) = (mail_and_ads(), joined("ann"))
    say_yes(ann, mail)
    republish(admin(), mail, it => {
      it.title = "Post"
      it.months = 6
    })

    tab = open_tab("/notice")
    tab.click("What changed")
    expect tab.texts(css(".purpose :is(h2, .badge, p.muted)"))
      == ["Post", "Asks for less", "It was called “Mail”.", "Ads", "Unchanged"]
    expect tab.texts(css(".terms > :last-child dd")) == ["6 months was 12", "6 months"]

    receipt = ann.open_tab("/receipts/1")
    expect receipt.texts(css(".paper h2")) == ["Mail"] and receipt.is_visible("12 months")
    expect receipt.is_visible("This answer still stands.")
  })
}
