// The questions that the notice puts to a customer, and their answers.
import calls { Seen }
import server/backend { Tx, User }
import server/private_rows { Private }
import ../share/growth
import ../share/refusals { replaced_message }
import ../share/standing { Standing }
import ../share/wording { Opening, Purpose, Terms }
import ./access
import ./access { Entry }
import ./consent
import ./state { Choice, Receipt, State, max_answers }

// What a customer's screen was drawn from. They send it back with their answer.
pub data Question { version: Int, purpose_id: Text, last_receipt: Int? }

// `is_reworded` says that its opening, title or explanation has since been changed.
pub data LastAnswer { receipt: Int, answered_at: Moment, terms: Terms, is_reworded: Bool }

// If the customer is being asked again, `ended_in` is the version that ended their agreement, and
// `grew_from` has the terms that they were last covered for.
pub data Topic {
  question: Question,
  terms: Terms,
  standing: Standing,
  last_answer: LastAnswer?,
  ended_in: Int?,
  grew_from: Terms?,
}

pub data Choices { version: Int, opening: Opening, topics: List<Topic> }

// This is none until a notice is published.
export query mine(user: User, db: State) -> Choices? {
  claim succeeds
    and if db.versions.row(db.current_number())?.wording is some(wording) {
      result is some(sent)
        and sent.version == db.current_number()
        and sent.opening == wording.opening
        and sent.topics.size == wording.purposes.size
        and every i in 0..sent.topics.size {
          is_topic_for(db, sent.topics[i], user.id, wording.purposes[i])
        }
    } else {
      result is none
    }

  // Each question has the very terms that a receipt for it will show.
  claim if succeeds and db.is_valid() and result is some(sent) {
    every asked in sent.topics {
      asked.terms == db.terms_in(asked.question.version, asked.question.purpose_id)
    }
  }

  current = try db.versions.get(db.current_number())
  Choices {
    version: db.current_number(),
    opening: current.wording.opening,
    topics: current.wording.purposes.map(purpose => topic(db, user, purpose)),
  }
}

// `sent` shows this purpose, and says where the customer's latest saved answer leaves them.
spec fn is_topic_for(db: State, sent: Topic, customer_id: Str, purpose: Purpose) -> Bool {
  latest = sent.question.last_receipt
  sent.question.version == db.current_number()
    and sent.question.purpose_id == purpose.id
    and sent.terms == purpose.terms
    and access.is_latest(db, latest, customer_id, purpose.id)
    and sent.standing == consent.due_standing(db, latest)
    and sent.last_answer?.receipt == latest
    and (sent.ended_in is not none) == (sent.standing == :outgrown)
    and (sent.grew_from is not none) == (sent.standing == :outgrown)
    and if sent.last_answer is some(last) {
      access.saved_entry(db, last.receipt)?.receipt is some(saved)
        and last.answered_at == saved.answered_at
        and last.terms == db.terms_in(saved.version, purpose.id)
        and (if sent.ended_in is some(ended_in) {
          consent.is_ended_by(db, saved, ended_in)
            and sent.grew_from == db.terms_in(ended_in - 1, purpose.id)
        })
        // Whatever they haven't agreed to is therefore marked as an addition.
        and if sent.grew_from is some(unmarked) { growth.is_within(unmarked, last.terms) }
    }
}

fn topic(db: State, user: User, purpose: Purpose) -> Topic {
  claim is_topic_for(db, result, user.id, purpose)

  latest = access.latest_entry(db, user, user.id, purpose.id)
  standing = consent.standing_of(latest?.receipt, consent.last_grown_in(db, purpose.id))
  lapse = if standing is :outgrown and latest is some(entry) {
    consent.lapse_of(db, entry.receipt)
  } else {
    none
  }

  Topic {
    question: Question {
      version: db.current_number(),
      purpose_id: purpose.id,
      last_receipt: latest?.number,
    },
    terms: purpose.terms,
    standing,
    last_answer: latest.map(entry => last_answer(db, entry, purpose.terms)),
    ended_in: lapse?.version,
    grew_from: lapse?.last_covered,
  }
}

fn last_answer(db: State, entry: Entry, current: Terms) -> LastAnswer {
  terms = db.terms_on(entry.receipt)
  LastAnswer {
    receipt: entry.number,
    answered_at: entry.receipt.answered_at,
    terms,
    is_reworded: terms.title != current.title
      or terms.explanation != current.explanation
      or opening_of(db, entry.receipt.version) != opening_of(db, db.current_number()),
  }
}

fn opening_of(db: State, number: Int) -> Opening? {
  db.versions.read(number, version => copy version.wording.opening)
}

const answered_elsewhere_message = "You've since answered this somewhere else, so this answer wasn't recorded. Please check and answer again."

const too_many_message = "You've answered this too many times, so this answer wasn't recorded. You can agree again once the notice has a new version."

// Returns the number of the receipt that now stands, which may be an earlier one.
export mutation answer(
  user: User,
  edit db: State,
  edit tx: Tx,
  seen: Seen<Question>,
  agrees: Bool,
) -> Int {
  spec is_current = seen.value.version == (old db).current_number()
    and (old db).terms_in(seen.value.version, seen.value.purpose_id) is not none
  claim if not is_current { fails }
  claim if is_current and not agrees { succeeds }

  spec last = access.latest_entry(old db, user, user.id, seen.value.purpose_id)
  spec was = consent.due_standing(old db, last?.number)
  spec had_room = (old db).answer_count(user.id, seen.value.purpose_id) < 100
  spec needs_no_receipt = if agrees {
    was == :covered
  } else {
    was is :declined | :withdrawn and not had_room
  }

  spec saw_last = seen.value.last_receipt == last?.number
  claim if is_current and agrees { succeeds == (needs_no_receipt or (saw_last and had_room)) }

  // It saves just one receipt, of just this answer, or else nothing.
  claim if fails or needs_no_receipt {
    identical(db, old db)
  } else {
    identical(db, State { ..old db, receipts: db.receipts })
      and db.receipts.differs_only_at((old db).receipts, result)
      and access.saved_entry(db, result) is some(saved)
      and saved.customer_id == tx.user_id
      and saved.receipt == Receipt {
        version: seen.value.version,
        purpose_id: seen.value.purpose_id,
        choice: if agrees {
          :agreed
        } else if was is :unanswered | :declined {
          :declined
        } else {
          :withdrew
        },
        answered_at: tx.now,
      }
  }

  // The receipt that's returned is the one that counts: a yes covers them, and a no doesn't. Stet
  // gives a mutation its own user's `tx`, though a proof doesn't know that.
  claim if succeeds and (old db).is_valid() and tx.user_id == user.id {
    access.is_latest(db, result, user.id, seen.value.purpose_id)
      and (consent.due_standing(db, result) == :covered) == agrees
      and consent.due_standing(db, result) is :covered | :declined | :withdrawn
  }

  // A no can't be undone from a screen that didn't show it.
  claim if agrees and last?.receipt.choice is some(:declined | :withdrew) and not saw_last {
    identical(db, old db)
  }

  Question { version, purpose_id, .. } = seen.value
  seen.check_unchanged(Question { ..seen.value, version: db.current_number() }, replaced_message)
  if db.terms_in(version, purpose_id) is none {
    fail calls.not_found("That purpose isn't in the notice.")
  }

  latest = access.latest_entry(db, user, user.id, purpose_id)
  standing = consent.standing_of(latest?.receipt, consent.last_grown_in(db, purpose_id))
  has_room = db.answer_count(user.id, purpose_id) < max_answers
  choice = new_choice(standing, agrees, has_room) else {
    return latest?.number else panic("an answer that stands has a receipt")
  }

  // A yes that arrives late mustn't undo a no that was given meanwhile.
  if agrees {
    current = Question { ..seen.value, last_receipt: latest?.number }
    seen.check_unchanged(current, answered_elsewhere_message)
    if not has_room { fail calls.invalid(too_many_message) }
  }

  number = db.receipts.size() + 1
  receipt = Receipt { version, purpose_id, choice, answered_at: tx.now }
  db.receipts.insert(number, Private(tx.user_id, receipt))
  number
}

// This is none if the answer needs no receipt. A repeated no gets one, to stop a yes that's still
// on its way, unless there's no room for that yes anyway.
table new_choice(standing: Standing, agrees: Bool, has_room: Bool) -> Choice? {
  :covered                 | true  | _     => none
  _                        | true  | _     => :agreed
  :declined or :withdrawn  | false | false => none
  :unanswered or :declined | false | _     => :declined
  _                        | false | _     => :withdrew
}

// Once a no is accepted, no yes from a screen that was drawn before it is. Nothing calls this.
pub fn earlier_yes_is_refused(
  user: User,
  edit db: State,
  edit tx: Tx,
  no: Seen<Question>,
  yes: Seen<Question>,
) -> Bool fails nothing {
  proved require db.is_valid() and tx.user_id == user.id
  proved require yes.value.purpose_id == no.value.purpose_id
  proved require (yes.value.last_receipt else 0) <= db.receipts.size()
  claim result

  _ = answer(user, edit db, edit tx, no, false) catch _ { return true }
  _ = answer(user, edit db, edit tx, yes, true) catch _ { return true }
  false
}
