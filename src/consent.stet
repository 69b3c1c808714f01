// Where a customer stands on a purpose. That's never saved, but worked out from their latest
// receipt and the versions since.
import ../share/growth
import ../share/standing { Standing }
import ../share/wording { Terms }
import ./access
import ./state { Choice, Receipt, State }

// Returns the version in which a purpose was added, or last grew.
pub fn last_grown_in(db: State, purpose_id: Str) -> Int {
  claim result <= db.current_number()
  claim every later in result + 1..=db.current_number() { adds_nothing(db, later, purpose_id) }
  claim not adds_nothing(db, result, purpose_id)

  var number = db.current_number()
  while number > 1 {
    before = db.terms_in(number - 1, purpose_id) else break
    after = db.terms_in(number, purpose_id) else break
    if growth.has_grown(before, after) { break }
    number -= 1
  }

  number
}

// `grown_in` is the purpose's `last_grown_in`, which is the same for every customer.
pub fn standing_of(latest: Receipt?, grown_in: Int) -> Standing {
  receipt = latest else return :unanswered
  standing_after(receipt.choice, has_grown_since: grown_in > receipt.version)
}

table standing_after(choice: Choice, has_grown_since: Bool) -> Standing {
  :agreed   | false => :covered
  :agreed   | true  => :outgrown
  :declined | _     => :declined
  :withdrew | _     => :withdrawn
}

// The version that an agreement didn't carry forward to, and the purpose's terms in the one before.
// Withdrawals and disablings play no part in this, as they do in a `periods.PeriodEnd`.
pub data Lapse { version: Int, last_covered: Terms }

// Follows an agreement to the version that ended it. This is none if it still carries forward.
pub fn lapse_of(db: State, receipt: Receipt) -> Lapse? {
  require receipt.version >= 1
  claim if result is some(lapse) {
    is_ended_by(db, receipt, lapse.version)
      and lapse.last_covered == db.terms_in(lapse.version - 1, receipt.purpose_id)
      and growth.is_within(lapse.last_covered, db.terms_on(receipt))
  } else {
    carries_forward(db, receipt)
  }

  var terms = db.terms_on(receipt)
  for number in receipt.version + 1..=db.current_number() {
    invariant terms == db.terms_in(number - 1, receipt.purpose_id)
    invariant growth.is_within(terms, db.terms_on(receipt))
    invariant every earlier in receipt.version + 1..number {
      adds_nothing(db, earlier, receipt.purpose_id)
    }

    match db.terms_in(number, receipt.purpose_id) {
      some(next) if not growth.has_grown(terms, next) => terms = next
      else => return Lapse { version: number, last_covered: terms }
    }
  }

  none
}

// ## What's proved

// The purpose is in both versions, and asks for no more in `later` than it did in `earlier`.
spec fn stays_within(db: State, earlier: Int, later: Int, purpose_id: Str) -> Bool {
  1 <= earlier < later <= db.current_number()
    and db.versions.row(earlier)?.wording.terms_of(purpose_id) is some(before)
    and db.versions.row(later)?.wording.terms_of(purpose_id) is some(after)
    and growth.is_within(after, before)
}

pub spec fn adds_nothing(db: State, number: Int, purpose_id: Str) -> Bool {
  opaque

  stays_within(db, number - 1, number, purpose_id)
}

// No version since the receipt's own has added to its purpose, or been without it.
pub spec fn carries_forward(db: State, receipt: Receipt) -> Bool {
  every later in receipt.version + 1..=db.current_number() {
    adds_nothing(db, later, receipt.purpose_id)
  }
}

// `number` is the first version after the receipt's that stops it from carrying forward.
pub spec fn is_ended_by(db: State, receipt: Receipt, number: Int) -> Bool {
  receipt.version < number <= db.current_number()
    and not adds_nothing(db, number, receipt.purpose_id)
    and every earlier in receipt.version + 1..number {
      adds_nothing(db, earlier, receipt.purpose_id)
    }
}

// Where a customer should stand if their latest receipt has this number. Each reply that gives a
// standing claims to agree with this, so it mustn't call the code above.
pub spec fn due_standing(db: State, latest: Int?) -> Standing {
  number = latest else return :unanswered
  receipt = access.saved_entry(db, number)?.receipt else return :unanswered
  match receipt.choice {
    :agreed => if carries_forward(db, receipt) { :covered } else { :outgrown }
    :declined => :declined
    :withdrew => :withdrawn
  }
}

// A yes carries forward if no version since has added to its purpose, and otherwise the customer
// is asked again. A no never covers anyone, and is never asked again.
pub proof fn agreement_carries_until_growth(db: State, receipt: Receipt) {
  require 1 <= receipt.version <= db.current_number()

  spec now = standing_of(receipt, last_grown_in(db, receipt.purpose_id))
  spec has_not_grown = carries_forward(db, receipt)
  claim (now == :covered) == (receipt.choice == :agreed and has_not_grown)
  claim now.needs_answer() == (receipt.choice == :agreed and not has_not_grown)

  grown_in = last_grown_in(db, receipt.purpose_id)
  if grown_in > receipt.version {
    prove not adds_nothing(db, grown_in, receipt.purpose_id)
    prove not has_not_grown
  } else {
    prove has_not_grown
  }
}

// However many versions have passed, nobody is covered for data, a recipient or a keeping time
// beyond what their receipt shows.
pub proof fn cover_never_exceeds_receipt(db: State, number: Int) {
  claim if due_standing(db, number) == :covered {
    access.saved_entry(db, number)?.receipt is some(saved)
      and saved.choice == :agreed
      and if saved.version < db.current_number() {
        stays_within(db, saved.version, db.current_number(), saved.purpose_id)
      }
  }

  receipt = access.saved_entry(db, number)?.receipt else return
  if receipt.version < db.current_number() and carries_forward(db, receipt) {
    steps_stay_within(db, receipt.version, db.current_number(), receipt.purpose_id)
  }
}

proof fn steps_stay_within(db: State, first: Int, last: Int, purpose_id: Str) {
  require first < last
  require every number in first + 1..=last { adds_nothing(db, number, purpose_id) }
  claim stays_within(db, first, last, purpose_id)
  decreases last - first

  prove adds_nothing(db, last, purpose_id)

  if first < last - 1 { steps_stay_within(db, first, last - 1, purpose_id) }
}
