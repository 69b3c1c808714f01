import ../share/samples { newsletter }
import ../share/wording { Months, Purpose, Terms, Wording }
import ./state { Version }

// Gives where someone stands after answering one of several versions of a purpose, which differ in
// their months. None is a version that doesn't have the purpose.
fn standing_in(history: [Months?], version: Int, choice: Choice = :agreed) -> Standing {
  var db = State {}
  for index, kept in history {
    var wording = Wording { opening: db.draft.opening, purposes: [] }
    if kept is some(months) {
      wording.purposes.push(Purpose { id: "news", terms: Terms { ..newsletter, months } })
    }

    published = Version { wording, summary: "New.", published_at: Moment.epoch(), editor_id: "ed" }
    db.versions.insert(index + 1, published)
  }

  receipt = Receipt { version, purpose_id: "news", choice, answered_at: Moment.epoch() }
  standing_of(receipt, last_grown_in(db, "news"))
}

test "an agreement carries through any number of versions that add nothing" {
  expect standing_in([12, 12, 6, 6, 1], version: each(1..=5)) == :covered
}

test "growth ends the agreements from before it, and not those after" {
  expect standing_in([12, 12, 13, 13], version: each(1, 2)) == :outgrown
  expect standing_in([12, 12, 13, 13], version: each(3, 4)) == :covered
}

test "going back to the terms that were agreed doesn't bring an agreement back" {
  expect standing_in([12, 24, 12], version: 1) == :outgrown
  expect standing_in([12, 6, 12], version: 1) == :outgrown
  expect standing_in([12, none, 12], version: 1) == :outgrown
}

test "a no stays a no" {
  expect standing_in([12, 24], version: 1, choice: :declined) == :declined
  expect standing_in([12, 6], version: 1, choice: :withdrew) == :withdrawn
}
