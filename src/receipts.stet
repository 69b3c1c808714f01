// Reading receipts.
import fields
import server/backend { User }
import ../share/wording { Opening, Terms }
import ./access
import ./access { Entry }
import ./account
import ./consent
import ./state { Choice, State, database }

// What has become of a receipt's answer. `replaced` has the number of the latest receipt.
pub type Outcome = stands | outgrown | purpose_removed | replaced(Int)

pub data FullReceipt {
  number: Int,
  customer: Text,
  email: Text,
  is_own: Bool,
  choice: Choice,
  answered_at: Moment,
  version: Int,
  opening: Opening,
  terms: Terms,
  outcome: Outcome,
}

pub data ReceiptRow {
  number: Int,
  customer: Text,
  purpose: Text,
  choice: Choice,
  version: Int,
  answered_at: Moment,
}

pub ReceiptRow is fields.Fields

export query mine(user: User, db: State) -> List<ReceiptRow> {
  access.own_entries(db, user).map(entry => as_row(db, entry))
}

export query numbered(user: User, number: Int) -> FullReceipt {
  in_full(database.state(), user, number)
}

fn in_full(db: State, user: User, number: Int) -> FullReceipt {
  // The wording is that of the version which was answered, whatever has been published since.
  claim if succeeds {
    access.find_entry(db, user, number)?.receipt is some(saved)
      and db.versions.row(saved.version)?.wording is some(answered)
      and result.opening == answered.opening
      and result.terms == answered.terms_of(saved.purpose_id)
  }

  entry = access.entry(db, user, number)
  receipt = entry.receipt
  version = db.versions.get(receipt.version) else panic("versions are never removed")
  FullReceipt {
    number,
    customer: account.name_of(db, entry.customer_id),
    email: account.email_of(entry.customer_id),
    is_own: entry.customer_id == user.id,
    choice: receipt.choice,
    answered_at: receipt.answered_at,
    version: receipt.version,
    opening: version.wording.opening,
    terms: db.terms_on(receipt),
    outcome: outcome(db, user, entry),
  }
}

fn outcome(db: State, user: User, entry: Entry) -> Outcome {
  purpose_id = entry.receipt.purpose_id
  latest = access.latest_entry(db, user, entry.customer_id, purpose_id)
  if latest is some(newer) and newer.number != entry.number { return :replaced(newer.number) }
  if db.terms_in(db.current_number(), purpose_id) is none { return :purpose_removed }

  standing = consent.standing_of(entry.receipt, consent.last_grown_in(db, purpose_id))
  if standing is :outgrown { :outgrown } else { :stands }
}

pub fn as_row(db: State, entry: Entry) -> ReceiptRow {
  ReceiptRow {
    number: entry.number,
    customer: account.name_of(db, entry.customer_id),
    purpose: db.terms_on(entry.receipt).title,
    choice: entry.receipt.choice,
    version: entry.receipt.version,
    answered_at: entry.receipt.answered_at,
  }
}
