// People's names, and changing them. Earlier receipts, and views of earlier times, go on showing
// the former one.
import calls
import server/backend { User }
import ./access
import ./state { FormerNames, NameChanges, State, UserName, max_name_changes }

pub fn present(db: State, id: Str) -> Text { db.names.get(id) else "" }

// Each new name that a customer gives themselves counts toward their limit.
pub fn change_own(edit db: State, user: User, name: UserName, now: Moment) {
  if not access.is_editor(user) and db.names.get(user.id) != name {
    count = db.name_change_count(user.id)
    if count >= max_name_changes {
      fail calls.invalid("You've changed your name too often. Ask us to correct it.")
    }

    db.name_changes.put(user.id, NameChanges { version: db.current_number(), count: count + 1 })
  }

  rename(edit db, user.id, name, now)
}

// The caller has checked who is asking.
pub fn rename(edit db: State, id: Str, name: UserName, now: Moment) {
  claim db.names.row(id) == name and db.names.differs_only_at(old db.names, id)
  claim if (old db).names.row(id) == name { identical(db, old db) }

  // No answer, version, disabling or invitation changes. Nor can an account, with no Tx here.
  claim identical(db, State {
    ..old db,
    names: db.names,
    receipt_names: db.receipt_names,
    past_names: db.past_names,
  })

  // Nobody's receipt reads differently afterwards, and nor does an earlier time's list.
  claim every number: Int {
    if db.receipts.row(number) is some(row) {
      on_receipt(db, row.owner, number) == on_receipt(old db, row.owner, number)
    }
  }

  claim every number: Int {
    every time: Moment {
      if db.receipts.row(number) is some(row) and time < now {
        at_time(db, row.owner, time) == at_time(old db, row.owner, time)
      }
    }
  }

  former = db.names.get(id) else panic("every account has a name")
  if name == former { return }

  // Someone who has never answered is on no receipt, and in no past view.
  receipts = db.receipts.all_with_key(it => it.customer, id)
  if receipts.reversed().limit(1).keys().first() is some(last_receipt) {
    keep(edit db.receipt_names, id, last_receipt, former)
    keep(edit db.past_names, id, minute_of(now - 1us), former)  // A minute's start counts in it.
  }

  db.names.put(id, name)
}

pub fn on_receipt(db: State, customer_id: Str, number: Int) -> Text {
  // Both the receipts' code and its claims call this, so only this would notice a mistake.
  claim match kept(db.receipt_names, customer_id, number) {
    some(former) => result == former
    none => result == (db.names.row(customer_id) else "")
  }

  kept(db.receipt_names, customer_id, number) else present(db, customer_id)
}

// `time` is the start of a minute.
pub fn at_time(db: State, customer_id: Str, time: Moment) -> Text {
  kept(db.past_names, customer_id, minute_of(time)) else present(db, customer_id)
}

fn minute_of(time: Moment) -> Int { time.ms().floor_div(60_000) }

// A name that nothing shows isn't kept, so a quick run of changes saves just one row.
fn keep(edit former: FormerNames, id: Str, last: Int, name: UserName) {
  if kept(former, id, last) is none { former.insert((id, last), name) }
}

fn kept(former: FormerNames, id: Str, place: Int) -> UserName? {
  claim if result is some(name) {
    any last: Int {
      is_next_row(former, id, place, last) and former.row((id, last)) == name
    }
  } else {
    every later: Int { later < place or former.row((id, later)) is none }
  }

  key = try former.all().under(id).from((id, place)).limit(1).keys().first()
  prove key.0 == id and is_next_row(former, id, place, key.1)
  former.get(key)
}

// `last` is the user's first row at or after `place`.
spec fn is_next_row(former: FormerNames, id: Str, place: Int, last: Int) -> Bool {
  place <= last and every earlier: Int {
    not (place <= earlier < last) or former.row((id, earlier)) is none
  }
}
