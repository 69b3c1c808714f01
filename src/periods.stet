// Replays what has happened to one customer's cover for one purpose.
import ../share/reason { Reason }
import ../share/standing { Standing }

// The version in force and the number of receipts just after an event, and its number if it's a
// change to an account. Sorting by this puts events in the order that they happened.
pub data Place { version: Int, receipt_count: Int, account_change: Int = 0 }

pub Place is Ordered

// An answer has its receipt's number. Whatever `stops` ends the period that's open, if there is
// one.
pub type EventKind = agreed(Int) | declined(Int) | enabled | stops(Reason)

pub data Event { at: Moment, place: Place, kind: EventKind }

pub data Answer { receipt: Int, answered_at: Moment, standing: Standing }

pub data Status { latest: Answer? = none, is_disabled: Bool = false }

// `last_version` is the last that covered them.
pub data End { at: Moment, place: Place, reason: Reason, last_version: Int }

pub data Period { start: Moment, receipt: Int, end: End? = none }

// The receipt that covers them, if they're covered.
pub fn Status.cover(self) -> Int? {
  answer = try @latest
  if answer.standing is :covered and not @is_disabled { answer.receipt } else { none }
}

fn Status.after(self, event: Event) -> Status {
  has_agreement = @latest?.standing == :covered
  match event.kind {
    // Neither of these is ever saved while an agreement stands.
    :agreed(_) | :declined(_) if has_agreement => self
    :agreed(receipt) => @answered(receipt, event.at, :covered)
    :declined(receipt) => @answered(receipt, event.at, :declined)
    :stops(:withdrew(receipt)) => @answered(receipt, event.at, :withdrawn)
    :stops(:grew(_) | :removed(_)) => match @latest {
      some(yes) if has_agreement => @answered(yes.receipt, yes.answered_at, :outgrown)
      else => self
    }
    :stops(:disabled) => Status { ..self, is_disabled: true }
    :enabled => Status { ..self, is_disabled: false }
  }
}

fn Status.answered(self, receipt: Int, answered_at: Moment, standing: Standing) -> Status {
  Status { ..self, latest: Answer { receipt, answered_at, standing } }
}

// If the clock was set back, an event counts no earlier than the one before it.
pub fn in_order(take events: List<Event>) -> List<Event> {
  events.sort_by(event => event.place)
  for index in 1..events.size {
    if events[index].at < events[index - 1].at { events[index].at = events[index - 1].at }
  }

  events
}

pub fn status_at(events: [Event], time: Moment) -> Status {
  var status = Status {}
  for event in events {
    if event.at <= time { status = status.after(event) }
  }

  status
}

// Gives the oldest first.
pub fn periods_of(events: [Event]) -> List<Period> {
  var periods = List<Period>(), status = Status {}
  for event in events {
    next = status.after(event)
    if status.cover() is none and next.cover() is some(receipt) {
      periods.push(Period { start: event.at, receipt })
    } else if status.cover() is not none and event.kind is :stops(reason) {
      periods[periods.size - 1].end = end_for(event, reason)
    }

    status = next
  }

  periods
}

fn end_for(event: Event, reason: Reason) -> End {
  last_version = match reason {
    :grew(version) | :removed(version) => version - 1
    :withdrew(_) | :disabled => event.place.version
  }

  End { at: event.at, place: event.place, reason, last_version }
}

// Gives the last period's receipt and end, if it has ended, and did so after any `since`.
pub fn last_ending(periods: [Period], since: Moment?) -> (Int, End)? {
  last = try periods.last()
  end = try last.end
  if since is some(time) and end.at <= time { none } else { (last.receipt, end) }
}
