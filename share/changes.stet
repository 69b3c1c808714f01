// How one wording of the notice differs from another, purpose by purpose.
import ./growth { has_grown }
import ./wording { Purpose, Terms, Wording }

pub type ChangeKind = added | grown | narrowed | reworded | unchanged | removed

// `before` is none for a purpose that's new. A removed one has its last terms in both fields.
pub data Change { purpose: Purpose, before: Terms?, kind: ChangeKind }

pub fn kind_of_change(before: Terms?, after: Terms) -> ChangeKind {
  earlier = before else return :added
  if has_grown(earlier, after) { return :grown }
  if has_grown(after, earlier) { return :narrowed }
  if earlier == after { :unchanged } else { :reworded }
}

// Gives each of `after`'s purposes in order, and then those that were removed.
pub fn between(before: read Wording?, after: Wording) -> List<Change> {
  var changes = after.purposes.map(purpose => {
    terms = before?.terms_of(purpose.id)
    Change { purpose, before: terms, kind: kind_of_change(terms, purpose.terms) }
  })

  earlier = before else return changes
  for purpose in earlier.purposes {
    if after.terms_of(purpose.id) is none {
      changes.push(Change { purpose, before: purpose.terms, kind: :removed })
    }
  }

  changes
}
