// Reads the past time that an editor gives to Coverage, or to a list of endings.
import error
import tasks
import ../share/minute { parse_minute }

const time_to_save = 2s  // Nearly every change takes a few milliseconds.

// This is none if no time was given.
pub fn read_time(text: Str, now: Moment) -> Moment? {
  claim succeeds == (text == "" or (parse_minute(text) is some(given) and given <= now))
  claim if succeeds {
    result == if text == "" { none } else { parse_minute(text) }
  }

  if text == "" { return none }
  time = parse_minute(text) else fail error.bad_request("That isn't a date and time.")
  if time > now { fail error.bad_request("That time is in the future.") }
  time
}

// A change is dated before it's saved, and a read can't tell that one is under way. So if the
// minute has only just started, this waits, or else it could look different a moment later.
pub fn settled_time(text: Str, now: Moment) -> Moment? {
  time = try read_time(text, now)
  if now < time + time_to_save { _ = tasks.sleep(time + time_to_save - now) }
  time
}
