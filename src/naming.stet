// Changing a name. Earlier receipts, and views of earlier times, go on showing the former one.
import ./account
import ./state { FormerNames, State, UserName }

// The caller has checked who is asking.
pub fn rename(edit db: State, id: Str, name: UserName, now: Moment) {
  former = db.names.get(id) else panic("every account has a name")
  if name == former { return }

  // Someone who has never answered is on no receipt, and in no past view.
  receipts = db.receipts.all_with_key(it => it.customer, id)
  if receipts.reversed().limit(1).keys().first() is some(last_receipt) {
    keep(edit db.receipt_names, id, last_receipt, former)
    keep(edit db.past_names, id, minute_of(now - 1ms), former)  // A minute's start counts in it.
  }

  db.names.put(id, name)
}

pub fn on_receipt(db: State, customer_id: Str, number: Int) -> Text {
  kept(db.receipt_names, customer_id, number) else account.name_of(db, customer_id)
}

// `time` is the start of a minute.
pub fn at_time(db: State, customer_id: Str, time: Moment) -> Text {
  kept(db.past_names, customer_id, minute_of(time)) else account.name_of(db, customer_id)
}

fn minute_of(time: Moment) -> Int { time.ms().floor_div(60_000) }

// A name that nothing shows isn't kept, so a quick run of changes saves just one row.
fn keep(edit former: FormerNames, id: Str, last: Int, name: UserName) {
  if kept(former, id, last) is none { former.insert((id, last), name) }
}

fn kept(former: FormerNames, id: Str, place: Int) -> UserName? {
  former.all().under(id).from((id, place)).limit(1).values().first()
}
