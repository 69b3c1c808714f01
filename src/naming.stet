// Changing a name. The receipts that were issued before go on showing the former one.
import ./account
import ./state { FormerNames, State, UserName }

// The caller has checked who is asking.
pub fn rename(edit db: State, id: Str, name: UserName) {
  former = db.names.get(id) else panic("every account has a name")
  if name == former { return }

  receipts = db.receipts.all_with_key(it => it.customer, id)
  if receipts.reversed().limit(1).keys().first() is some(last_receipt) {
    keep(edit db.receipt_names, id, last_receipt, former)
  }

  db.names.put(id, name)
}

pub fn on_receipt(db: State, customer_id: Str, number: Int) -> Text {
  kept(db.receipt_names, customer_id, number) else account.name_of(db, customer_id)
}

// A name that nothing has shown isn't kept, so a run of changes saves just one row.
fn keep(edit former: FormerNames, id: Str, last: Int, name: UserName) {
  if kept(former, id, last) is none { former.insert((id, last), name) }
}

fn kept(former: FormerNames, id: Str, place: Int) -> UserName? {
  former.all().under(id).from((id, place)).limit(1).values().first()
}
