// Reading receipts.
import fields
import server/backend { User }
import server/members { Member, Members }
import ../share/numbering { receipt_name }
import ../share/wording { Opening, Terms }
import ./access
import ./access { Entry }
import ./consent
import ./naming
import ./state { Choice, Receipt, State, database }

// What has become of a receipt's answer. An outgrown one has the version that ended the agreement,
// and `replaced` has the number of the latest receipt.
pub type Outcome =
  | stands
  | outgrown(Int)
  | outgrown_then_removed(Int)
  | account_disabled
  | purpose_removed
  | replaced(Int)

pub data FullReceipt {
  number: Int,
  customer_id: Text,
  customer: Text,
  email: Text,
  is_own: Bool,
  choice: Choice,
  answered_at: Moment,
  version: Int,
  opening: Opening,
  terms: Terms,
  outcome: Outcome,
}

pub data ReceiptRow {
  number: Int,
  name: Text,  // so that a table's search finds the number as it's printed
  customer: Text,
  purpose: Text,
  choice: Choice,
  version: Int,
  answered_at: Moment,
}

pub ReceiptRow is fields.Fields

export query mine(user: User, db: State) -> List<ReceiptRow> {
  // It lists all of the customer's receipts, and nobody else's.
  claim succeeds and every row in result {
    access.saved_entry(db, row.number) is some(saved)
      and saved.customer_id == user.id
      and is_row_for(db, row, saved)
  }

  claim succeeds and every number: Int {
    if db.receipts.row(number)?.owner == user.id {
      any row in result { row.number == number }
    }
  }

  access.own_entries(db, user).map(entry => as_row(db, entry))
}

export query numbered(user: User, number: Int) -> FullReceipt {
  claim if succeeds { in_full(_, _, user, number) returned result }

  in_full(database.state(), database.members(), user, number)
}

fn in_full(db: State, accounts: Members, user: User, number: Int) -> FullReceipt {
  // The wording is that of the version which was answered, whatever has been published since.
  claim if succeeds {
    access.find_entry(db, user, number)?.receipt is some(saved)
      and db.versions.row(saved.version)?.wording is some(answered)
      and result.opening == answered.opening
      and result.terms == answered.terms_of(saved.purpose_id)
  }

  claim succeeds == (db.receipts.row(number) is some(row) and access.may_read(user, row.owner))
  claim if succeeds {
    access.saved_entry(db, number) is some(saved)
      and accounts.get(saved.customer_id) is some(member)
      and result.number == number
      and result.customer_id == saved.customer_id
      and result.customer == naming.on_receipt(db, saved.customer_id, number)
      and result.email == member.name
      and result.is_own == (saved.customer_id == user.id)
      and result.choice == saved.receipt.choice
      and result.answered_at == saved.receipt.answered_at
      and result.version == saved.receipt.version
      and is_outcome_of(db, result.outcome, saved, member)
  }

  entry = access.entry(db, user, number)
  receipt = entry.receipt
  version = db.versions.get(receipt.version) else panic("versions are never removed")
  customer = accounts.get(entry.customer_id) else panic("only invitations are ever removed")
  FullReceipt {
    number,
    customer_id: entry.customer_id,
    customer: naming.on_receipt(db, entry.customer_id, number),
    email: customer.name,
    is_own: entry.customer_id == user.id,
    choice: receipt.choice,
    answered_at: receipt.answered_at,
    version: receipt.version,
    opening: version.wording.opening,
    terms: db.terms_on(receipt),
    outcome: outcome(db, user, entry, customer),
  }
}

spec fn is_outcome_of(db: State, shown: Outcome, saved: Entry, customer: Member) -> Bool {
  (customer_id, purpose_id) = (saved.customer_id, saved.receipt.purpose_id)
  is_latest = access.is_latest(db, saved.number, customer_id, purpose_id)
  is_in_notice = db.terms_in(db.current_number(), purpose_id) is not none
  is_outgrown = consent.due_standing(db, saved.number) == :outgrown
  is_suspended = customer.disabled and consent.due_standing(db, saved.number) == :covered
  match shown {
    :replaced(newer) =>
      newer > saved.number and access.is_latest(db, newer, customer_id, purpose_id)
    :purpose_removed => is_latest
      and not is_in_notice
      and every version: Int { not is_outgrown_in(db, saved.receipt, version) }
    :outgrown(version) =>
      is_latest and is_in_notice and is_outgrown and consent.is_ended_by(db, saved.receipt, version)
    :outgrown_then_removed(version) =>
      is_latest and not is_in_notice and is_outgrown_in(db, saved.receipt, version)
    :account_disabled => is_latest and is_in_notice and is_suspended
    :stands => is_latest and is_in_notice and not is_outgrown and not is_suspended
  }
}

// The version that ended this yes still had its purpose, so it did that by asking for more.
spec fn is_outgrown_in(db: State, receipt: Receipt, version: Int) -> Bool {
  receipt.choice == :agreed
    and consent.is_ended_by(db, receipt, version)
    and db.terms_in(version, receipt.purpose_id) is not none
}

fn outcome(db: State, user: User, entry: Entry, customer: Member) -> Outcome {
  purpose_id = entry.receipt.purpose_id
  latest = access.latest_entry(db, user, entry.customer_id, purpose_id)
  if latest is some(newer) and newer.number != entry.number { return :replaced(newer.number) }

  is_in_notice = db.terms_in(db.current_number(), purpose_id) is not none
  is_yes = entry.receipt.choice is :agreed
  if is_yes and consent.lapse_of(db, entry.receipt) is some(lapse) {
    if is_in_notice { return :outgrown(lapse.version) }
    grew_first = db.terms_in(lapse.version, purpose_id) is not none
    if grew_first { return :outgrown_then_removed(lapse.version) }
  }

  if not is_in_notice { return :purpose_removed }
  if is_yes and customer.disabled { :account_disabled } else { :stands }
}

spec fn is_row_for(db: State, row: ReceiptRow, saved: Entry) -> Bool {
  row.number == saved.number
    and row.customer == naming.on_receipt(db, saved.customer_id, saved.number)
    and row.purpose == db.terms_in(saved.receipt.version, saved.receipt.purpose_id)?.title
    and row.choice == saved.receipt.choice
    and row.version == saved.receipt.version
    and row.answered_at == saved.receipt.answered_at
}

pub fn as_row(db: State, entry: Entry) -> ReceiptRow {
  claim is_row_for(db, result, entry)

  ReceiptRow {
    number: entry.number,
    name: receipt_name(entry.number),
    customer: naming.on_receipt(db, entry.customer_id, entry.number),
    purpose: db.terms_on(entry.receipt).title,
    choice: entry.receipt.choice,
    version: entry.receipt.version,
    answered_at: entry.receipt.answered_at,
  }
}
