// Proves that what a customer reads doesn't depend on what they may not see. Nothing calls this.
import server/backend { User }
import server/private_rows { Private }
import ../share/wording { Wording }
import ./choices
import ./notice
import ./receipts
import ./state { Receipt, State }

// A refusal could give a secret away too.
type Reply<T, E> = sent(T) | refused(E)

fn reply_to<T, E>(query: fn() -> T fails E) -> Reply<T, E> {
  :sent(query() catch refusal { return :refused(refusal) })
}

pub fn draft_changes_no_reply(
  db: State,
  user: User,
  visitor: User?,
  number: Int,
  other_draft: Wording,
) -> ProofOnly<Bool> fails nothing {
  claim result

  var other = copy db
  other.draft = other_draft
  questions = are_alike(db, other, it => choices.mine(user, it))
  own_receipts = are_alike(db, other, it => receipts.mine(user, it))
  current = are_alike(db, other, it => notice.current(visitor, it))
  numbered = are_alike(db, other, it => notice.numbered(visitor, it, number))
  history = are_alike(db, other, it => notice.history(visitor, it))
  proof_only(questions and own_receipts and current and numbered and history)
}

// Adding or changing someone else's receipt makes no difference.
pub fn others_answers_change_no_reply(
  db: State,
  user: User,
  visitor: User?,
  number: Int,
  at: Int,
  theirs: Private<Receipt>,
) -> ProofOnly<Bool> fails nothing {
  claim result

  if theirs.owner == user.id or db.receipts.get(at)?.owner == user.id { return proof_only(true) }
  var other = copy db

  // allow(lost-edit): the copy is only compared with the original.
  other.receipts.put(at, theirs)
  questions = are_alike(db, other, it => choices.mine(user, it))
  current = are_alike(db, other, it => notice.current(visitor, it))
  numbered = are_alike(db, other, it => notice.numbered(visitor, it, number))
  history = are_alike(db, other, it => notice.history(visitor, it))
  proof_only(questions and current and numbered and history)
}

fn are_alike<T, E>(one: State, other: State, query: fn(State) -> T fails E) -> ProofOnly<Bool> {
  first = reply_to(() => query(one))
  second = reply_to(() => query(other))
  proof_only(identical(first, second))
}
