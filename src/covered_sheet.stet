// A spreadsheet of the customers who are covered for a purpose, for whoever will use their data.
import csv
import error
import server/backend { Now, Staff, User }
import server/http { Request, Response }
import server/members { Member }
import server/sheets
import ./access
import ./consent
import ./coverage
import ./coverage_replies { CustomerRow }
import ./editor_lists
import ./history { Timeline }
import ./past_coverage
import ./past_time
import ./state { State }

const headings: List<Text> = [
  "Name", "Email", "Purpose", "Version in force", "Receipt", "Agreed at",
]

pub data When is http.Query { at: Text = "" }

pub fn download(staff: Staff, request: Request, now: Now, id: Text, when: When) -> Response {
  past = past_time.settled_time(when.at, now)
  editor_lists.read(staff, request, (db, editor, accounts) => {
    var sheet = csv.Writer.for_people(',', [:words, :words, :words])
    if past is some(time) {
      sheet.write_row(headings + ["Covered at"])
      for line in past_lines(db, editor, accounts, id, time) { sheet.write_row(line) }
    } else {
      sheet.write_row(headings)
      for line in covered_lines(db, editor, accounts, id) { sheet.write_row(line) }
    }

    sheets.download("covered-customers.csv", sheet)
  })
}

fn past_lines(
  db: State,
  editor: User,
  accounts: [Member],
  id: Str,
  time: Moment,
) -> List<List<Text>> {
  require access.is_editor(editor)

  (version, terms) = (past_coverage.version_at(db, time), past_coverage.terms_at(db, time, id))
  rows = past_coverage.customer_rows(db, editor, accounts, Timeline.of(db, id), time)
  rows.filter_map(row => (try line_for(row, terms.title, version)) + ["{time}"])
}

// This is none for someone who isn't covered.
fn line_for(row: CustomerRow, title: Str, version: Int) -> List<Text>? {
  if row.standing is not :covered { return none }
  line: List<Text> = [
    row.name,
    row.email,
    title,
    "{version}",
    "{try row.receipt}",
    "{try row.answered_at}",
  ]
  line
}

fn covered_lines(db: State, editor: User, accounts: [Member], id: Str) -> List<List<Text>> {
  require access.is_editor(editor)
  claim fails == (db.terms_in(db.current_number(), id) is none)

  // Nobody is handed over unless they're covered.
  claim if succeeds {
    every line in result {
      any member in accounts {
        coverage.is_customer(db, member) and is_line_for(db, line, member, id)
      }
    }
  }

  claim if succeeds {
    every member in accounts {
      if coverage.is_customer(db, member) and coverage.has_standing(db, member, id, :covered) {
        any line in result { is_line_for(db, line, member, id) }
      }
    }
  }

  // Nobody has two lines.
  claim if succeeds {
    result.size == coverage.headcount(db, accounts, id, :covered)
  }

  version = db.current_number()
  terms = error.found(db.terms_in(version, id))
  (rows, _) = coverage.customer_rows(db, editor, accounts, id)
  proof coverage.rows_give_headcounts(db, rows, accounts, id)
  rows.filter_map(row => line_for(row, terms.title, version))
}

// The customer's latest answer is a yes that still covers them, and this line describes it.
spec fn is_line_for(db: State, line: [Text], member: Member, id: Str) -> Bool {
  any number: Int {
    access.is_latest(db, number, member.id, id)
      and consent.due_standing(db, number) == :covered
      and access.saved_entry(db, number)?.receipt is some(saved)
      and db.terms_in(db.current_number(), id) is some(terms)
      and line == [
        db.names.row(member.id) else "",
        member.name,
        terms.title,
        "{db.current_number()}",
        "{number}",
        "{saved.answered_at}",
      ]
  }
}
