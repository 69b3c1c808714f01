// Who may read a receipt: the customer who got it, and the editors. Queries and mutations get
// their receipts from here. What's only for editors takes `Staff`.
import calls
import server/backend { User }
import server/private_rows
import ./roles { Role }
import ./state { Receipt, State }

pub data Entry { number: Int, customer_id: Text, receipt: Receipt }

pub fn is_editor(user: User) -> Bool { user.role >= Role.editor.rank() }

// Returns none if there's no such receipt, or `user` may not read it.
pub fn find_entry(db: State, user: User, number: Int) -> Entry? {
  claim (result is not none)
    == (db.receipts.row(number) is some(saved)
      and (saved.owner == user.id or user.role >= Role.editor.rank()))

  row = try db.receipts.get(number)
  if row.owner != user.id and not is_editor(user) { return none }
  Entry { number, customer_id: row.owner, receipt: try row.read(private_rows.read_as(row.owner)) }
}

pub fn entry(db: State, user: User, number: Int) -> Entry {
  find_entry(db, user, number) else fail calls.not_found("That receipt can't be found.")
}

// Gives the newest first.
pub fn own_entries(db: State, user: User) -> List<Entry> {
  numbers = db.receipts.all_with_key(it => it.customer, user.id).reversed().keys()
  numbers.filter_map(number => find_entry(db, user, number))
}

// A customer's latest answer to a purpose.
pub fn latest_entry(db: State, user: User, customer_id: Str, purpose_id: Str) -> Entry? {
  spec answers_given =
    db.receipts.rows_with(it => it.customer_and_purpose, (customer_id, purpose_id))
  claim if result is some(latest) {
    latest.customer_id == customer_id
      and latest.receipt.purpose_id == purpose_id
      and every number in answers_given.keys() { number <= latest.number }
  }

  answers = db.receipts.all_with_key(it => it.customer_and_purpose, (customer_id, purpose_id))
  find_entry(db, user, try answers.reversed().limit(1).keys().first())
}
