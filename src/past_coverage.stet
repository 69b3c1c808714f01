// Who was covered at a past time. The exports in coverage.stet come here if they're given one.
import error
import tasks
import extra/data_table { Query }
import server/backend { User }
import server/members { Member }
import ../share/wording { Purpose, Terms }
import ./access
import ./coverage_replies { CustomerRow, Roster, Summary, Tally, page_of, tally }
import ./history { Timeline }
import ./naming
import ./periods { Answer }
import ./state { State }

// The version that was in force, which is 0 before the first.
pub fn version_at(db: State, time: Moment) -> Int {
  claim 0 <= result <= db.current_number()
  claim result == 0 or (db.versions.row(result) is some(found) and found.published_at <= time)
  claim every later in result + 1..=db.current_number() {
    db.versions.row(later) is some(next) and next.published_at > time
  }

  var version = db.current_number()
  while version > 0 and history.published_at(db, version) > time { version -= 1 }
  version
}

pub fn terms_at(db: State, time: Moment, id: Str) -> Terms {
  version = version_at(db, time)
  if version == 0 { fail error.not_found("There was no notice at that time.") }
  db.terms_in(version, id)
    else fail error.not_found("That purpose wasn't in the notice at that time.")
}

// This is none if there was no notice.
pub fn summarize(db: State, editor: User, accounts: [Member], time: Moment) -> Summary? {
  require access.is_editor(editor)

  version = version_at(db, time)
  published = try db.versions.get(version)
  var tallies = List<Tally>(), counted = Set<Text>(), waiting = Set<Text>()
  for purpose in published.wording.purposes {
    timeline = Timeline.of(db, purpose.id)
    answers = answers_at(db, editor, accounts, timeline, time)
    standings = answers.map(it => it.answer.standing)
    tallies.push(tally(purpose, timeline.grown_in(db, version), standings))
    for it in answers {
      _ = counted.add(it.member.id)
      if it.answer.standing.needs_answer() { _ = waiting.add(it.member.id) }
    }
  }

  Summary {
    version,
    customer_count: counted.size,
    waiting_count: waiting.size,
    receipt_count: receipts_by(db, editor, time),
    tallies,
  }
}

pub fn roster_of(
  db: State,
  editor: User,
  accounts: [Member],
  id: Str,
  query: Query,
  time: Moment,
) -> Roster {
  require access.is_editor(editor)

  (version, purpose) = (version_at(db, time), Purpose { id, terms: terms_at(db, time, id) })
  timeline = Timeline.of(db, id)
  rows = customer_rows(db, editor, accounts, timeline, time)
  Roster {
    version,
    tally: tally(purpose, timeline.grown_in(db, version), rows.map(row => row.standing)),
    page: page_of(rows, query),
  }
}

pub fn customer_rows(
  db: State,
  editor: User,
  accounts: [Member],
  timeline: Timeline,
  time: Moment,
) -> List<CustomerRow> {
  require access.is_editor(editor)

  answers_at(db, editor, accounts, timeline, time).map(it => CustomerRow {
    id: it.member.id,
    name: naming.at_time(db, it.member.id, time),
    email: it.member.name,
    standing: it.answer.standing,
    receipt: it.answer.receipt,
    answered_at: it.answer.answered_at,
  })
}

data MemberAnswer { member: read Member, answer: Answer }

// The latest answer of each person who had answered by then, and wasn't disabled then.
fn answers_at(
  db: State,
  editor: User,
  accounts: [Member],
  timeline: Timeline,
  time: Moment,
) -> List<MemberAnswer> {
  require access.is_editor(editor)

  var answers = List<MemberAnswer>()
  for member in accounts {
    status = periods.status_at(timeline.events_of(db, editor, member.id), time)
    if not status.is_disabled and status.latest is some(answer) {
      answers.push(MemberAnswer { member, answer })
    }
  }

  answers
}

fn receipts_by(db: State, editor: User, time: Moment) -> Int {
  var count: Int = db.receipts.size()
  while count > 0 and access.entry(db, editor, count).receipt.answered_at > time { count -= 1 }
  count
}
