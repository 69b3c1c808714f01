// Whose cover for a purpose has ended, and when their data is due to be deleted.
import csv
import error
import fields
import time
import extra/data_table { Query, ServerPage }
import server/backend { Now, Staff, User }
import server/http { Request, Response }
import server/members { Member }
import server/sheets
import ../share/reason { Reason }
import ./access
import ./editor_lists
import ./history { Listing, Timeline }
import ./naming
import ./past_coverage
import ./past_time
import ./periods { PeriodEnd }
import ./state { State, database }

// Describes a customer's last period. `purpose` is its title in the last version that covered them.
pub data EndedRow {
  id: Text,
  name: Text,
  email: Text,
  purpose: Text,
  receipt: Int,
  ended_at: Moment,
  reason: Reason,
  delete_by: time.Date,
}

pub EndedRow is fields.Fields

pub data EndedList { purpose: Listing, page: ServerPage<EndedRow> }

export query purposes(_: Staff, request: Request) -> List<Listing> {
  database.read(request, db => history.all_purposes(db))
}

// `after` is a past time, or "" for all of them.
export query list(
  staff: Staff,
  request: Request,
  now: Now,
  id: Text,
  query: Query,
  after: Text = "",
) -> EndedList {
  since = past_time.read_time(after, now)
  editor_lists.read(staff, request, (db, editor, accounts) => {
    (purpose, words) = (published(db, id), query.search_words())
    var rows = ended_rows(db, editor, accounts, id, since)
    rows.retain(row => editor_lists.is_found(row.name, row.email, words))
    EndedList { purpose, page: query.page_of(rows) }
  })
}

pub data Since is http.Query { after: Text = "" }

pub fn download(staff: Staff, request: Request, now: Now, id: Text, given: Since) -> Response {
  since = past_time.read_time(given.after, now)
  editor_lists.read(staff, request, (db, editor, accounts) => {
    var sheet = csv.Writer.for_people(',', [:words, :words, :words])
    sheet.write_row(["Name", "Email", "Purpose", "Receipt", "Ended at", "Reason", "Delete by"])
    for row in ended_rows(db, editor, accounts, published(db, id).id, since) {
      sheet.write_row([
        row.name,
        row.email,
        row.purpose,
        "{row.receipt}",
        "{row.ended_at}",
        row.reason.label(),
        "{row.delete_by}",
      ])
    }

    sheets.download("ended-cover.csv", sheet)
  })
}

fn published(db: State, id: Str) -> Listing {
  history.all_purposes(db).first_where(purpose => purpose.id == id)
    else fail error.not_found("That purpose has never been published.")
}

// Gives the latest ending first.
fn ended_rows(
  db: State,
  editor: User,
  accounts: [Member],
  purpose_id: Str,
  since: Moment?,
) -> List<EndedRow> {
  require access.is_editor(editor)

  timeline = Timeline.of(db, purpose_id)
  var found = accounts.filter_map(member => {
    events = timeline.events_of(db, editor, member.id)
    (receipt, end) = try periods.last_ending(periods.periods_of(events), since)
    (end.place, row_for(db, member, purpose_id, receipt, end))
  })

  found.sort_by(((place, row)) => (row.ended_at, place, row.receipt))
  found.reversed().map(((_, row)) => row)
}

fn row_for(db: State, member: Member, purpose_id: Str, receipt: Int, end: PeriodEnd) -> EndedRow {
  // No other version has a say in the date.
  claim db.terms_in(end.last_version, purpose_id) is some(last)
    and result.delete_by == time.date(end.at).plus_months(last.months)

  terms = db.terms_in(end.last_version, purpose_id) else panic("that version covered them")
  EndedRow {
    id: member.id,
    name: naming.present(db, member.id),
    email: member.name,
    purpose: terms.title,
    receipt,
    ended_at: end.at,
    reason: end.reason,
    delete_by: time.date(end.at).plus_months(terms.months) else panic("it's before the year 9900"),
  }
}
