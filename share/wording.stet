// What a privacy notice says. A form shows the message that follows each `where`.
import json { Json }

pub const max_purposes = 40

pub type Title = Text
  where not it.is_blank() and it.char_count() <= 100, "Enter a title of up to 100 characters."

pub type Explanation = Text
  where not it.is_blank() and it.char_count() <= 2_000, "Explain it in up to 2,000 characters."

// The kinds of data that a purpose uses, or those who receive it.
pub type Names = List<Text>
  where 1 <= it.size <= 30 and it.all(name => not name.is_blank() and name.char_count() <= 100),
    "Name from 1 to 30, each in up to 100 characters."

pub type Months = Int where 1 <= it <= 1_200, "Enter a number of months from 1 to 1,200."

pub data Terms {
  title: Title,
  explanation: Explanation,
  data_used: Names,
  recipients: Names,
  months: Months,
}

// A purpose keeps its id from one version to the next, however it's reworded.
pub data Purpose { key id: Text, terms: Terms }

pub data Opening { title: Title, introduction: Explanation }

pub data Wording { opening: Opening, purposes: List<Purpose> }

// All of a wording is meant to be read, so it may be sent just as it's saved.
pub Wording is Json

pub fn Wording.terms_of(self, purpose_id: Str) -> Terms? {
  // Both the code and its claims find a purpose this way, so only this would notice a mistake.
  claim if result is some(terms) {
    any purpose in @purposes { purpose.id == purpose_id and purpose.terms == terms }
  } else {
    every purpose in @purposes { purpose.id != purpose_id }
  }

  @purposes.first_where(purpose => purpose.id == purpose_id)?.terms
}

pub fn Wording.has_distinct_ids(self) -> Bool {
  claim result == @ids_differ()

  for index, purpose in @purposes {
    if @purposes[..index].any(earlier => earlier.id == purpose.id) { return false }
  }

  true
}

pub spec fn Wording.ids_differ(self) -> Bool {
  opaque

  every i in 0..@purposes.size {
    every j in 0..i { @purposes[j].id != @purposes[i].id }
  }
}

// A question shows a purpose by its place, and its receipt finds it by its id.
pub proof fn id_finds_the_same_terms(wording: Wording) {
  require wording.ids_differ()
  claim every purpose in wording.purposes { wording.terms_of(purpose.id) == purpose.terms }
}
