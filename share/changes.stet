// How one wording of the notice differs from another, purpose by purpose.
import ./growth { has_grown, is_within }
import ./wording { Purpose, Terms, Wording }

pub type ChangeKind = added | grown | narrowed | reworded | unchanged | removed

// `before` is none for a purpose that's new. A removed one has its last terms in both fields.
pub data Change { purpose: Purpose, before: Terms?, kind: ChangeKind }

pub fn kind_of_change(before: Terms?, after: Terms) -> ChangeKind {
  // A review leaves out what's unchanged, and warns that what has grown will lose its agreements.
  claim (result == :added) == (before is none) and result != :removed
  claim (result == :unchanged) == (before == after)
  claim (result == :grown) == (before is some(was) and not is_within(after, was))
  claim (result == :narrowed)
    == (before is some(was) and is_within(after, was) and not is_within(was, after))

  earlier = before else return :added
  if has_grown(earlier, after) { return :grown }
  if has_grown(after, earlier) { return :narrowed }
  if earlier == after { :unchanged } else { :reworded }
}

// Gives each of `after`'s purposes in order, and then those that were removed.
pub fn between(before: read Wording?, after: Wording) -> List<Change> {
  spec kept = after.purposes.size
  claim result.size >= kept and every i in 0..kept {
    was = before?.terms_of(after.purposes[i].id)
    result[i] == Change {
      purpose: after.purposes[i],
      before: was,
      kind: kind_of_change(was, after.purposes[i].terms),
    }
  }

  claim every i in kept..result.size {
    result[i].kind == :removed
      and after.terms_of(result[i].purpose.id) is none
      and result[i].before == result[i].purpose.terms
      and before is some(was)
      and was.purposes.has(result[i].purpose)
  }

  claim if before is some(was) {
    every gone in was.purposes {
      if after.terms_of(gone.id) is none {
        any change in result { change.purpose == gone and change.kind == :removed }
      }
    }
  }

  var changes = after.purposes.map(purpose => {
    terms = before?.terms_of(purpose.id)
    Change { purpose, before: terms, kind: kind_of_change(terms, purpose.terms) }
  })

  earlier = before else return changes
  for purpose in earlier.purposes {
    if after.terms_of(purpose.id) is none {
      changes.push(Change { purpose, before: purpose.terms, kind: :removed })
    }
  }

  changes
}
