// Who was covered at a past time. The exports in coverage.stet come here if they're given one.
import error
import tasks
import extra/data_table { Query }
import server/backend { User }
import server/members { Member }
import ../share/wording { Purpose, Terms }
import ./access
import ./coverage_replies { CustomerRow, Roster, Summary, Tally, page_of, tally }
import ./history
import ./naming
import ./periods { Event }
import ./state { State }

// The version that was in force, which is 0 before the first.
pub fn version_at(db: State, time: Moment) -> Int {
  claim 0 <= result <= db.current_number()
  claim result == 0 or (db.versions.row(result) is some(found) and found.published_at <= time)
  claim every later in result + 1..=db.current_number() {
    db.versions.row(later) is some(next) and next.published_at > time
  }

  var version = db.current_number()
  while version > 0 and history.published_at(db, version) > time { version -= 1 }
  version
}

pub fn terms_at(db: State, time: Moment, id: Str) -> Terms {
  version = version_at(db, time)
  if version == 0 { fail error.not_found("There was no notice at that time.") }
  db.terms_in(version, id)
    else fail error.not_found("That purpose wasn't in the notice at that time.")
}

// This is none if there was no notice.
pub fn summarize(db: State, editor: User, accounts: [Member], time: Moment) -> Summary? {
  require access.is_editor(editor)

  version = version_at(db, time)
  published = try db.versions.get(version)
  var tallies = List<Tally>(), counted = Set<Text>(), waiting = Set<Text>()
  for purpose in published.wording.purposes {
    breaks = history.breaks_in(db, purpose.id)
    rows = unnamed_rows(db, editor, accounts, purpose.id, breaks, time)
    tallies.push(tally(purpose, grown_in(db, purpose.id, breaks, version), rows))
    for row in rows {
      _ = counted.add(row.id)
      if row.standing.needs_answer() { _ = waiting.add(row.id) }
    }
  }

  Summary {
    version,
    customer_count: counted.size,
    waiting_count: waiting.size,
    receipt_count: receipts_by(db, editor, time),
    tallies,
  }
}

pub fn roster_of(
  db: State,
  editor: User,
  accounts: [Member],
  id: Str,
  query: Query,
  time: Moment,
) -> Roster {
  require access.is_editor(editor)

  (version, purpose) = (version_at(db, time), Purpose { id, terms: terms_at(db, time, id) })
  breaks = history.breaks_in(db, id)
  rows = customer_rows(db, editor, accounts, id, breaks, time)
  Roster {
    version,
    tally: tally(purpose, grown_in(db, id, breaks, version), rows),
    page: page_of(rows, query),
  }
}

// Those who had answered the purpose by then, and weren't disabled then.
pub fn customer_rows(
  db: State,
  editor: User,
  accounts: [Member],
  purpose_id: Str,
  breaks: [Event],
  time: Moment,
) -> List<CustomerRow> {
  require access.is_editor(editor)

  var rows = unnamed_rows(db, editor, accounts, purpose_id, breaks, time)
  for edit row in rows { row.name = naming.at_time(db, row.id, time) }
  rows
}

// The summary only counts its rows, and finding their names would slow it by a third.
fn unnamed_rows(
  db: State,
  editor: User,
  accounts: [Member],
  purpose_id: Str,
  breaks: [Event],
  time: Moment,
) -> List<CustomerRow> {
  require access.is_editor(editor)

  accounts.filter_map(member => {
    status = periods.status_at(history.events_of(db, editor, member.id, purpose_id, breaks), time)
    if status.is_disabled { return none }
    latest = try status.latest
    CustomerRow {
      id: member.id,
      name: "",
      email: member.name,
      standing: latest.standing,
      receipt: latest.receipt,
      answered_at: latest.answered_at,
    }
  })
}

// What `consent.last_grown_in` gave while `version` was in force.
fn grown_in(db: State, purpose_id: Str, breaks: [Event], version: Int) -> Int {
  var first = version
  while db.terms_in(first - 1, purpose_id) is not none {
    if breaks.any(it => it.place.version == first) { break }
    first -= 1
  }

  first
}

fn receipts_by(db: State, editor: User, time: Moment) -> Int {
  var count: Int = db.receipts.size()
  while count > 0 and access.entry(db, editor, count).receipt.answered_at > time { count -= 1 }
  count
}
