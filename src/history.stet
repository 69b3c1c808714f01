// Gathers the saved events that bear on a customer's cover for a purpose.
import server/backend { User }
import ../share/growth
import ../share/reason { Reason }
import ./access
import ./consent
import ./disablings
import ./periods { Event, EventKind, Place }
import ./state { State }

// A purpose that has been published, under its latest title.
pub data Listing { key id: Text, title: Text, added_in: Int, removed_in: Int? }

// Gives them in the order that they were first published.
pub fn all_purposes(db: State) -> List<Listing> {
  var found = Map<Text, Listing>()
  for row in db.versions.all() {
    version = row.key()
    removed_in: Int? = if version < db.current_number() { version + 1 } else { none }
    for purpose in row.value().wording.purposes {
      (id, added_in) = (purpose.id, found.get(purpose.id)?.added_in else version)
      found[id] = Listing { id, title: purpose.terms.title, added_in, removed_in }
    }
  }

  found.values()
}

// The part of a purpose's history that's the same for every customer, and slow to work out. Its
// breaks are the versions in which the purpose grew or was removed, oldest first.
pub type Timeline { purpose_id: Text, breaks: List<Event> }

pub fn Timeline.of(db: State, purpose_id: Str) -> Timeline {
  var breaks = List<Event>()
  for version in 2..=db.current_number() {
    reason = break_at(db, version, purpose_id) else continue
    place = Place { version, receipt_count: 0 }  // It comes before all of its own receipts.
    breaks.push(Event { at: published_at(db, version), place, kind: :stops(reason) })
  }

  Timeline { purpose_id, breaks }
}

fn break_at(db: State, version: Int, purpose_id: Str) -> Reason? {
  // These are just the versions that stop an agreement from counting in today's coverage.
  claim if db.terms_in(version - 1, purpose_id) is not none and 1 < version <= db.current_number() {
    (result is none) == consent.adds_nothing(db, version, purpose_id)
  }

  before = try db.terms_in(version - 1, purpose_id)
  after = db.terms_in(version, purpose_id) else return :removed(version)
  if growth.has_grown(before, after) { :grew(version) } else { none }
}

pub fn published_at(db: State, version: Int) -> Moment {
  db.versions.read(version, it => it.published_at) else panic("versions are never removed")
}

// What `consent.last_grown_in` gave while `version` was in force.
pub fn Timeline.grown_in(self, db: State, version: Int) -> Int {
  var first = version
  while db.terms_in(first - 1, @purpose_id) is not none {
    if @breaks.any(it => it.place.version == first) { break }
    first -= 1
  }

  first
}

pub fn Timeline.events_of(self, db: State, user: User, customer_id: Str) -> List<Event> {
  claim periods.are_in_time_order(result)

  answers = access.answers_to(db, user, customer_id, @purpose_id)
  if answers.is_empty() { return [] }

  var events = List<Event>()
  for entry in answers {
    (number, receipt) = (entry.number, entry.receipt)
    kind: EventKind = match receipt.choice {
      :agreed => :agreed(number)
      :declined => :declined(number)
      :withdrew => :stops(:withdrew(number))
    }

    place = Place { version: receipt.version, receipt_count: number }
    events.push(Event { at: receipt.answered_at, place, kind })

    // Only the first break after a yes can end it.
    if kind is :agreed(_) and @breaks.first_where(it => it.place > place) is some(first) {
      events.push(first)
    }
  }

  for (number, change) in disablings.changes_to(db, customer_id) {
    events.push(Event {
      at: change.changed_at,
      place: Place {
        version: change.version,
        receipt_count: change.receipt_count,
        account_change: number,
      },
      kind: if change.is_disabled { :stops(:disabled) } else { :enabled },
    })
  }

  periods.in_order(events)
}
