// Helpers for scenes that take days. Dates are in 2027, and times are in UTC.
import test_tabs { BrowserTab }
import time
import server/scenarios { TestClient, checkpoint, move_clock, wait }
import ../share/wording { Months }
import ./account { signed_in }
import ./choices { say_no, say_yes }
import ./draft { add_titled, rewrite, seen_purpose }
import ./people { id_of }
import ./publishing { publish_draft, republish }

// Sessions don't last for weeks, so these helpers sign in each time.
pub fn editor() -> TestClient { signed_in("admin") }

// Moves the clock to a day such as "03-05". What's done next happens a moment after that time.
pub fn go_to(day: Str, clock: Str = "12:00:00") {
  target = time.parse("2027-{day}T{clock}Z") else panic("that isn't a time")
  move_clock(Duration.from_ms(target.ms() - checkpoint().at))
}

// Publishes version 1 on 1 March, and returns the ids of Mail (12 months) and Ads (6 months).
pub fn mail_and_ads() -> (Text, Text) {
  go_to("03-01")
  (mail, ads) = (add_titled(editor(), "Mail"), add_titled(editor(), "Ads"))
  rewrite(editor(), ads, it => { it.months = 6 })
  publish_draft(editor())
  (mail, ads)
}

pub fn agree_on(day: Str, name: Str, id: Str) {
  go_to(day)
  say_yes(signed_in(name), id)
}

pub fn refuse_on(day: Str, name: Str, id: Str, clock: Str = "12:00:00") {
  go_to(day, clock: clock)
  say_no(signed_in(name), id)
}

pub fn set_months_on(day: Str, id: Str, months: Months) {
  go_to(day)
  republish(editor(), id, it => { it.months = months })
}

pub fn remove_on(day: Str, id: Str) {
  go_to(day)
  editor().send(Server.draft.remove_purpose(seen_purpose(editor(), id)))
  publish_draft(editor())
}

pub fn set_disabled_on(day: Str, name: Str, is_disabled: Bool) {
  go_to(day)
  editor().send(Server.people.set_disabled(id_of(editor(), name), is_disabled))
}

pub fn editors_tab(address: Str) -> BrowserTab { editor().open_tab(address) }
