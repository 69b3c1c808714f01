// Helpers for scenes that take days. Dates are in 2027, and times are in UTC. Sessions don't last
// for weeks, so these sign in each time.
import test_tabs { BrowserTab }
import time
import server/scenarios { TestClient, checkpoint, move_clock, wait }
import ../share/wording { Months }
import ./choices { say_no, say_yes }
import ./draft { add_titled, rewrite, seen_purpose }
import ./helpers { admin, id_of, signed_in }
import ./people
import ./publishing { publish_draft, republish }

// Moves the clock to a day such as "03-05". What's done next happens a moment after that time.
pub fn go_to(day: Str, clock: Str = "12:00:00") {
  target = time.parse("2027-{day}T{clock}Z") else panic("that isn't a time")
  move_clock(Duration.from_ms(target.ms() - checkpoint().at))
}

// Publishes version 1 on 1 March, and returns the ids of Mail (12 months) and Ads (6 months).
pub fn mail_and_ads() -> (Text, Text) {
  go_to("03-01")
  (mail, ads) = (add_titled(admin(), "Mail"), add_titled(admin(), "Ads"))
  rewrite(admin(), ads, it => { it.months = 6 })
  publish_draft(admin())
  (mail, ads)
}

pub fn agree_on(day: Str, name: Str, id: Str) {
  go_to(day)
  say_yes(signed_in(name), id)
}

pub fn refuse_on(day: Str, name: Str, id: Str, clock: Str = "12:00:00") {
  go_to(day, clock: clock)
  say_no(signed_in(name), id)
}

pub fn set_months_on(day: Str, id: Str, months: Months) {
  go_to(day)
  republish(admin(), id, it => { it.months = months })
}

pub fn remove_on(day: Str, id: Str) {
  go_to(day)
  admin().send(Server.draft.remove_purpose(seen_purpose(admin(), id)))
  publish_draft(admin())
}

pub fn set_disabled_on(day: Str, name: Str, is_disabled: Bool) {
  go_to(day)
  admin().send(Server.people.set_disabled(id_of(admin(), name), is_disabled))
}

pub fn admins_tab(address: Str) -> BrowserTab { admin().open_tab(address) }
