// A customer's record: when they were covered for each purpose that they've answered.
import server/backend { User }
import server/http { Request }
import server/members { Member }
import ../share/reason { Reason }
import ./access
import ./history { Listing, Timeline }
import ./naming
import ./periods
import ./state { State, database }

// This leaves out an ending's place, which would tell a customer about other people's doings.
pub data ShownEnd { at: Moment, reason: Reason }

pub data ShownPeriod { start: Moment, receipt: Int, end: ShownEnd? }

pub data PurposeRecord { purpose: Listing, periods: List<ShownPeriod> }

pub data Record { name: Text, email: Text, purposes: List<PurposeRecord> }

export query mine(user: User, request: Request) -> Record { of(user, request, user.id) }

export query of(user: User, request: Request, id: Text) -> Record {
  found = database.members().get(id)
  database.read(request, db => record_of(db, user, found))
}

fn record_of(db: State, user: User, found: Member?) -> Record {
  claim succeeds == (found is some(member) and access.may_read(user, member.id))

  customer = access.customer(user, found)
  purposes = history.all_purposes(db).filter_map(purpose => {
    if access.latest_entry(db, user, customer.id, purpose.id) is none { return none }
    events = Timeline.of(db, purpose.id).events_of(db, user, customer.id)
    shown = periods.periods_of(events).map(period => ShownPeriod {
      start: period.start,
      receipt: period.receipt,
      end: period.end.map(end => ShownEnd { at: end.at, reason: end.reason }),
    })

    PurposeRecord { purpose, periods: shown }
  })

  Record { name: naming.present(db, customer.id), email: customer.name, purposes }
}
