// Asks an editor for a past time, which is kept in the screen's address.
import locale
import ../../share/minute { parse_minute }
import ../../src/coverage

// `on.choose` is given a time that the server accepts, or "" for none.
pub view TimeForm(label: Str, given: Text, clear: Str, on.choose: Text) {
  fn choose(time: Text) {
    await Server.coverage.check_time(time)
    await on.choose(time)
  }

  // allow(unchecked-edit): this only chooses what to show, and saves nothing.
  <form class="time-form" key={given} data-never-store="" on.submit={await choose(form)}>
    <label>{label} <input name="time" type="datetime-local" value={given}/></label>
    <button>"Show"</button>
    if given != "" {
      <button type="button" class="ghost" on.click={on.choose("")}>{clear}</button>
    }
  </form>
}

pub fn minute_text(given: Str) -> Text {
  moment = parse_minute(given) else panic("the server has accepted it")
  "{locale.date_time(moment, zone: "UTC")} UTC"
}
