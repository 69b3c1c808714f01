// Replays what has happened to one customer's cover for one purpose.
import ../share/reason { Reason }
import ../share/standing { Standing }

// The version in force and the number of receipts just after an event, and its number if it's a
// change to an account. Sorting by this puts events in the order that they happened.
pub data Place { version: Int, receipt_count: Int, account_change: Int = 0 }

pub Place is Ordered

// An answer has its receipt's number. Whatever `stops` ends the period that's open, if there is
// one.
pub type EventKind = agreed(Int) | declined(Int) | enabled | stops(Reason)

pub data Event { at: Moment, place: Place, kind: EventKind }

pub data Answer { receipt: Int, answered_at: Moment, standing: Standing }

pub data Status { latest: Answer? = none, is_disabled: Bool = false }

// `last_version` is the last that covered them.
pub data PeriodEnd { at: Moment, place: Place, reason: Reason, last_version: Int }

pub data Period { start: Moment, receipt: Int, end: PeriodEnd? = none }

// The receipt that covers them, if they're covered.
pub fn Status.cover(self) -> Int? {
  answer = try @latest
  if answer.standing is :covered and not @is_disabled { answer.receipt } else { none }
}

fn Status.after(self, event: Event) -> Status {
  has_agreement = @latest?.standing == :covered
  match event.kind {
    // Neither of these is ever saved while an agreement stands.
    :agreed(_) | :declined(_) if has_agreement => self
    :agreed(receipt) => @answered(receipt, event.at, :covered)
    :declined(receipt) => @answered(receipt, event.at, :declined)
    :stops(:withdrew(receipt)) => @answered(receipt, event.at, :withdrawn)
    :stops(:grew(_) | :removed(_)) => match @latest {
      some(yes) if has_agreement => @answered(yes.receipt, yes.answered_at, :outgrown)
      else => self
    }
    :stops(:disabled) => Status { ..self, is_disabled: true }
    :enabled => Status { ..self, is_disabled: false }
  }
}

fn Status.answered(self, receipt: Int, answered_at: Moment, standing: Standing) -> Status {
  Status { ..self, latest: Answer { receipt, answered_at, standing } }
}

// If the clock was set back, an event counts no earlier than the one before it.
pub fn in_order(take events: List<Event>) -> List<Event> {
  claim are_in_time_order(result)

  events.sort_by(event => event.place)
  for index in 0..events.size {
    if index > 0 and events[index].at < events[index - 1].at {
      events[index].at = events[index - 1].at
    }
  }

  events
}

pub fn status_at(events: [Event], time: Moment) -> Status {
  claim result == status_by(events, events.size, time)

  var status = Status {}
  for event in events {
    if event.at <= time { status = status.after(event) }
  }

  status
}

// Gives the oldest first.
pub fn periods_of(events: [Event]) -> List<Period> {
  proved require are_in_time_order(events)
  claim agree_with(result, events, events.size)
  claim follow_each_other(result)
  claim is_last_open(result) == (status_after(events, events.size).cover() is not none)

  var periods = List<Period>(), status = Status {}
  for done, event in events {
    invariant status == status_after(events, done)
    invariant every time: Moment {
      if done == 0 or events[done - 1].at <= time { status_by(events, done, time) == status }
    }

    invariant agree_with(periods, events, done)
    invariant follow_each_other(periods)
    invariant status.cover() == if is_last_open(periods) { periods.last()?.receipt } else { none }
    invariant every period in periods {
      done > 0
        and period.start <= events[done - 1].at
        and (period.end?.at else period.start) <= events[done - 1].at
    }

    next = status.after(event)
    if status.cover() is none and next.cover() is some(receipt) {
      periods.push(Period { start: event.at, receipt })
    } else if status.cover() is not none and event.kind is :stops(reason) {
      periods[periods.size - 1].end = end_for(event, reason)
    }

    status = next
  }

  periods
}

fn end_for(event: Event, reason: Reason) -> PeriodEnd {
  last_version = match reason {
    :grew(version) | :removed(version) => version - 1
    :withdrew(_) | :disabled => event.place.version
  }

  PeriodEnd { at: event.at, place: event.place, reason, last_version }
}

// Gives the last period's receipt and end, if it has ended, and did so after any `since`.
pub fn last_ending(periods: [Period], since: Moment?) -> (Int, PeriodEnd)? {
  last = try periods.last()
  end = try last.end
  if since is some(time) and end.at <= time { none } else { (last.receipt, end) }
}

// ## What's proved

pub spec fn are_in_time_order(events: [Event]) -> Bool {
  every i in 1..events.size { events[i - 1].at <= events[i].at }
}

// Where the first `count` events leave a customer.
spec fn status_after(events: [Event], count: Int) -> Status {
  if not 0 < count <= events.size { return Status {} }
  status_after(events, count - 1).after(events[count - 1])
}

// The same, but for those that are later than `time`.
spec fn status_by(events: [Event], count: Int, time: Moment) -> Status {
  if not 0 < count <= events.size { return Status {} }
  before = status_by(events, count - 1, time)
  if events[count - 1].at <= time { before.after(events[count - 1]) } else { before }
}

spec fn Period.has(self, time: Moment) -> Bool {
  @start <= time and if @end is some(end) { time < end.at }
}

// At any time, someone is covered just if a period has that time, and by that period's receipt.
spec fn agree_with(periods: [Period], events: [Event], count: Int) -> Bool {
  every time: Moment {
    cover = status_by(events, count, time).cover()
    (every period in periods {
      if period.has(time) { cover == period.receipt }
    }) and (cover is none or any period in periods { period.has(time) })
  }
}

// None runs backward, and each has ended before the next one starts.
spec fn follow_each_other(periods: [Period]) -> Bool {
  every j in 0..periods.size {
    (if periods[j].end is some(end) { periods[j].start <= end.at }) and every i in 0..j {
      periods[i].end is some(earlier) and earlier.at <= periods[j].start
    }
  }
}

spec fn is_last_open(periods: [Period]) -> Bool {
  periods.last() is some(last) and last.end is none
}

// Whatever happens after a time makes no difference to how things stood then.
pub proof fn past_never_changes(events: [Event], count: Int, time: Moment) {
  require 0 <= count <= events.size
  require every i in count..events.size { events[i].at > time }
  claim status_at(events, time) == status_at(events[..count], time)

  later_events_are_left_out(events, count, events.size, time)
}

proof fn later_events_are_left_out(events: [Event], count: Int, done: Int, time: Moment) {
  require 0 <= count <= events.size and 0 <= done <= events.size
  require every i in count..events.size { events[i].at > time }
  claim status_by(events, done, time) == status_by(events[..count], min(done, count), time)
  decreases done

  if done > 0 { later_events_are_left_out(events, count, done - 1, time) }
}

// Whoever was covered at a time is either covered now or has an ending after it, and never both.
// Nothing calls this.
pub fn nobody_is_lost(events: [Event], time: Moment) -> Bool {
  proved require are_in_time_order(events)
  claim if status_at(events, time).cover() is not none {
    result != (status_after(events, events.size).cover() is not none)
  }

  last_ending(periods_of(events), time) is not none
}
