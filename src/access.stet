// Who may read a receipt or a record: its customer, and the editors. Queries and mutations get
// their receipts from here. What's only for editors takes `Staff`, and `may_change` says whose
// accounts they can change.
import calls
import server/backend { User }
import server/members { Member }
import server/private_rows
import ./roles { Role }
import ./state { Receipt, State }

pub data Entry { number: Int, customer_id: Text, receipt: Receipt }

pub fn is_editor(user: User) -> Bool { user.role >= Role.editor.rank() }

// The code and its claims both go by these ranks. Whoever joins is given rank 0.
claim Role.customer.rank() == 0 and 0 < Role.editor.rank() < Role.admin.rank()

// Whether a user may disable this account, and so correct its name.
pub fn may_change(user: User, member: Member) -> Bool {
  claim if user.role == Role.editor.rank() { result == (member.role < Role.editor.rank()) }
  claim if user.role == Role.admin.rank() and member.id != user.id {
    result == (member.role <= Role.admin.rank())
  }

  member.role < user.role
    or (member.role == user.role and user.role >= Role.admin.rank() and member.id != user.id)
}

// Returns none if there's no such receipt, or `user` may not read it.
pub fn find_entry(db: State, user: User, number: Int) -> Entry? {
  claim (result is not none)
    == (db.receipts.row(number) is some(saved) and may_read(user, saved.owner))
  claim result is none or result == saved_entry(db, number)

  row = try db.receipts.get(number)
  if row.owner != user.id and not is_editor(user) { return none }
  Entry { number, customer_id: row.owner, receipt: try row.read(private_rows.read_as(row.owner)) }
}

pub fn entry(db: State, user: User, number: Int) -> Entry {
  find_entry(db, user, number) else fail calls.not_found("That receipt can't be found.")
}

// Gives the account whose record was asked for. A stranger can't tell whether it exists.
pub fn customer(user: User, found: Member?) -> Member {
  claim succeeds == (found is some(member) and may_read(user, member.id))
  claim if succeeds { result == found }

  if found is some(member) and (member.id == user.id or is_editor(user)) { return member }
  fail calls.not_found("That record can't be found.")
}

// Gives the newest first.
pub fn own_entries(db: State, user: User) -> List<Entry> {
  claim every own in result {
    own == saved_entry(db, own.number) and own.customer_id == user.id
  }

  claim every number: Int {
    if db.receipts.row(number)?.owner == user.id {
      any own in result { own.number == number }
    }
  }

  numbers = db.receipts.all_with_key(it => it.customer, user.id).reversed().keys()
  numbers.filter_map(number => find_entry(db, user, number))
}

// A customer's latest answer to a purpose.
pub fn latest_entry(db: State, user: User, customer_id: Str, purpose_id: Str) -> Entry? {
  claim if may_read(user, customer_id) {
    is_latest(db, result?.number, customer_id, purpose_id)
  } else {
    result is none
  }

  claim if result is some(latest) { latest == saved_entry(db, latest.number) }

  answers = db.receipts.all_with_key(it => it.customer_and_purpose, (customer_id, purpose_id))
  find_entry(db, user, try answers.reversed().limit(1).keys().first())
}

// All of a customer's answers to a purpose, oldest first.
pub fn answers_to(db: State, user: User, customer_id: Str, purpose_id: Str) -> List<Entry> {
  answers = db.receipts.all_with_key(it => it.customer_and_purpose, (customer_id, purpose_id))
  answers.keys().filter_map(number => find_entry(db, user, number))
}

// ## What's saved, in the terms that claims use
// These read the rows themselves, and not the indexes that the code goes by.

pub spec fn may_read(user: User, customer_id: Str) -> Bool {
  user.id == customer_id or user.role >= Role.editor.rank()
}

pub spec fn saved_entry(db: State, number: Int) -> Entry? {
  row = try db.receipts.row(number)
  Entry { number, customer_id: row.owner, receipt: try row.read(private_rows.read_as(row.owner)) }
}

pub spec fn is_answer(db: State, number: Int, customer_id: Str, purpose_id: Str) -> Bool {
  saved_entry(db, number) is some(saved)
    and saved.customer_id == customer_id
    and saved.receipt.purpose_id == purpose_id
}

// `latest` is the customer's last receipt for the purpose, or none if they've never answered it.
pub spec fn is_latest(db: State, latest: Int?, customer_id: Str, purpose_id: Str) -> Bool {
  if latest is some(last) {
    is_answer(db, last, customer_id, purpose_id) and every number: Int {
      if is_answer(db, number, customer_id, purpose_id) { number <= last }
    }
  } else {
    every number: Int { not is_answer(db, number, customer_id, purpose_id) }
  }
}
