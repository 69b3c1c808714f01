// Helpers for scenes that take days. Dates are in 2027, and times are in UTC. Sessions don't last
// for weeks, so these sign in each time.
import test_tabs { BrowserTab, css }
import time
import extra/data_table { Query }
import server/scenarios { checkpoint, move_clock }
import ../share/standing { Standing }
import ../share/wording { Months }
import ./coverage
import ./endings
import ./helpers {
  add_titled, admin, admins_tab, id_of, publish_draft, publish_without, republish, rewrite, say_no,
  say_yes, signed_in,
}
import ./people

// Moves the clock to a day such as "03-05". What's done next happens a moment after that time.
pub fn go_to(day: Str, clock: Str = "12:00:00") {
  target = time.parse("2027-{day}T{clock}Z") else panic("that isn't a time")
  move_clock(Duration.from_ms(target.ms() - checkpoint().at))
}

// Publishes version 1 on 1 March, and returns the ids of Mail (12 months) and Ads (6 months).
pub fn mail_and_ads() -> (Text, Text) {
  go_to("03-01")
  (mail, ads) = (add_titled(admin(), "Mail"), add_titled(admin(), "Ads"))
  rewrite(admin(), ads, it => { it.months = 6 })
  publish_draft(admin())
  (mail, ads)
}

pub fn agree_on(day: Str, name: Str, id: Str) {
  go_to(day)
  say_yes(signed_in(name), id)
}

pub fn refuse_on(day: Str, name: Str, id: Str, clock: Str = "12:00:00") {
  go_to(day, clock: clock)
  say_no(signed_in(name), id)
}

pub fn set_months_on(day: Str, id: Str, months: Months) {
  go_to(day)
  republish(admin(), id, it => { it.months = months })
}

pub fn remove_on(day: Str, id: Str) {
  go_to(day)
  publish_without(admin(), id)
}

pub fn set_disabled_on(day: Str, name: Str, is_disabled: Bool) {
  go_to(day)
  admin().send(Server.people.set_disabled(id_of(admin(), name), is_disabled))
}

// ## Reading the past

// `time` is one such as "03-05T12:00".
pub fn standings_at(time: Str, id: Str) -> List<(Text, Standing)> {
  roster = admin().send(Server.coverage.roster(id, Query {}, "2027-{time}"))
  roster.page.rows.map(row => (row.name, row.standing))
}

// `after` is a time such as "03-05T12:00".
pub fn endings_of(id: Str, after: Str? = none) -> List<Text> {
  since = after.map(given => "2027-{given}") else ""
  rows = admin().send(Server.endings.list(id, Query {}, since)).page.rows
  rows.map(row => "{row.name}: {row.reason.label()}, delete by {row.delete_by}")
}

pub fn record_tab(name: Str) -> BrowserTab { admins_tab("/record/{id_of(admin(), name)}") }

// What a record says of its purposes, in order. Noon is left out, to keep the lines short.
pub fn record_lines(tab: BrowserTab) -> List<Text> {
  tab.texts(css(".purpose :is(h2, p, span, small)")).map(line => {
    line.replace("\u{202f}", " ").replace(", 2027, 12:00:00 PM UTC", "")
  })
}
