// Who is covered for each purpose of the current notice. Each export's `at` is a past time, or "".
import calls
import extra/data_table { Query }
import server/backend { Now, Staff, User }
import server/http { Request }
import server/members { Member }
import ../share/standing { Standing }
import ../share/wording { Purpose }
import ./access
import ./consent
import ./coverage_replies { CustomerRow, Roster, Summary, Tally, page_of, tally }
import ./editor_lists
import ./naming
import ./past_coverage
import ./past_time
import ./roles { Role }
import ./state { State }

// Lets a form refuse a time without leaving its screen.
export query check_time(_: Staff, now: Now, at: Text) { _ = past_time.read_time(at, now) }

// This is none until a notice is published.
export query summary(staff: Staff, request: Request, now: Now, at: Text = "") -> Summary? {
  past = past_time.settled_time(at, now)
  editor_lists.read(staff, request, (db, editor, accounts) => match past {
    some(time) => past_coverage.summarize(db, editor, accounts, time)
    none => summarize(db, editor, accounts)
  })
}

fn summarize(db: State, editor: User, accounts: [Member]) -> Summary? {
  require access.is_editor(editor)
  claim if db.versions.row(db.current_number())?.wording.purposes is some(purposes) {
    result is some(sent)
      and sent.version == db.current_number()
      and sent.customer_count == customers_among(db, accounts).size
      and sent.receipt_count == db.receipts.size()
      and sent.tallies.size == purposes.size
      and every i in 0..purposes.size { is_tally_for(db, sent.tallies[i], accounts, purposes[i]) }
  } else {
    result is none
  }

  wording = try db.current_wording()
  var tallies = List<Tally>(), waiting = Set<Text>()
  for done, purpose in wording.purposes {
    invariant tallies.size == done
    invariant every i in 0..done { is_tally_for(db, tallies[i], accounts, wording.purposes[i]) }

    (rows, grown_in) = customer_rows(db, editor, accounts, purpose.id)
    proof rows_give_headcounts(db, rows, accounts, purpose.id)
    tallies.push(tally(purpose, grown_in, rows.map(row => row.standing)))
    for row in rows {
      if row.standing.needs_answer() { _ = waiting.add(row.email) }
    }
  }

  Summary {
    version: db.current_number(),
    customer_count: accounts.count(member => is_counted(db, member)),
    waiting_count: waiting.size,
    receipt_count: db.receipts.size(),
    tallies,
  }
}

export query roster(
  staff: Staff,
  request: Request,
  now: Now,
  id: Text,
  query: Query,
  at: Text = "",
) -> Roster {
  past = past_time.settled_time(at, now)
  editor_lists.read(staff, request, (db, editor, accounts) => match past {
    some(time) => past_coverage.roster_of(db, editor, accounts, id, query, time)
    none => roster_of(db, editor, accounts, id, query)
  })
}

fn roster_of(db: State, editor: User, accounts: [Member], id: Str, query: Query) -> Roster {
  require access.is_editor(editor)
  claim if db.terms_in(db.current_number(), id) is some(terms) {
    succeeds
      and result.version == db.current_number()
      and is_tally_for(db, result.tally, accounts, Purpose { id, terms })
  } else {
    fails
  }

  claim before page_of(listed, _) { lists_everyone(db, listed, accounts, id) }

  terms = db.terms_in(db.current_number(), id)
    else fail calls.not_found("That purpose isn't in the current notice.")
  (rows, grown_in) = customer_rows(db, editor, accounts, id)
  proof rows_give_headcounts(db, rows, accounts, id)
  Roster {
    version: db.current_number(),
    tally: tally(Purpose { id, terms }, grown_in, rows.map(row => row.standing)),
    page: page_of(rows, query),
  }
}

// Someone whose account is disabled can't sign in to withdraw, so their agreements aren't relied
// on.
fn is_counted(db: State, member: Member) -> Bool {
  claim result == is_customer(db, member)

  if member.invited or member.disabled { return false }
  member.role < Role.editor.rank() or db.receipts.count_by(it => it.customer, member.id) > 0
}

// Also gives the purpose's `last_grown_in`, which may have to read every version.
pub fn customer_rows(
  db: State,
  editor: User,
  accounts: [Member],
  purpose_id: Str,
) -> (List<CustomerRow>, Int) {
  // Anyone else would find no answers but their own.
  require access.is_editor(editor)
  claim lists_everyone(db, result.0, accounts, purpose_id)

  grown_in = consent.last_grown_in(db, purpose_id)
  rows = accounts.filter(member => is_counted(db, member)).map(member => {
    latest = access.latest_entry(db, editor, member.id, purpose_id)
    CustomerRow {
      id: member.id,
      name: naming.present(db, member.id),
      email: member.name,
      standing: consent.standing_of(latest?.receipt, grown_in),
      receipt: latest?.number,
      answered_at: latest?.receipt.answered_at,
    }
  })

  (rows, grown_in)
}

// ## What the claims above mean

pub spec fn is_customer(db: State, member: Member) -> Bool {
  has_answered = any number: Int { db.receipts.row(number)?.owner == member.id }
  not member.invited and not member.disabled and (member.role < Role.editor.rank() or has_answered)
}

spec fn customers_among(db: State, accounts: [Member]) -> [Member] {
  accounts.filter(member => is_customer(db, member))
}

spec fn is_row_for(db: State, row: CustomerRow, member: Member, purpose_id: Str) -> Bool {
  row.id == member.id
    and row.name == (db.names.row(member.id) else "")
    and row.email == member.name
    and access.is_latest(db, row.receipt, member.id, purpose_id)
    and row.standing == consent.due_standing(db, row.receipt)
    and row.answered_at
      == if row.receipt is some(number) {
        access.saved_entry(db, number)?.receipt.answered_at
      } else {
        none
      }
}

spec fn lists_everyone(
  db: State,
  rows: [CustomerRow],
  accounts: [Member],
  purpose_id: Str,
) -> Bool {
  customers = customers_among(db, accounts)
  rows.size == customers.size
    and every i in 0..rows.size { is_row_for(db, rows[i], customers[i], purpose_id) }
}

pub spec fn has_standing(db: State, member: Member, purpose_id: Str, standing: Standing) -> Bool {
  any latest: Int? {
    access.is_latest(db, latest, member.id, purpose_id)
      and consent.due_standing(db, latest) == standing
  }
}

pub spec fn headcount(db: State, accounts: [Member], purpose_id: Str, standing: Standing) -> Int {
  customers_among(db, accounts).count(member => has_standing(db, member, purpose_id, standing))
}

spec fn is_tally_for(db: State, sent: Tally, accounts: [Member], purpose: Purpose) -> Bool {
  opaque

  sent.purpose == purpose
    and sent.total == customers_among(db, accounts).size
    and sent.covered == headcount(db, accounts, purpose.id, :covered)
    and sent.shares.map(share => share.standing) == Standing.all
    and every share in sent.shares {
      share.count == headcount(db, accounts, purpose.id, share.standing)
    }
}

pub proof fn rows_give_headcounts(
  db: State,
  rows: [CustomerRow],
  accounts: [Member],
  purpose_id: Str,
) {
  require lists_everyone(db, rows, accounts, purpose_id)
  claim every standing: Standing {
    rows.count(row => row.standing == standing) == headcount(db, accounts, purpose_id, standing)
  }
}
