// Where a customer stands on one purpose. `outgrown` is an agreement to a purpose that has grown
// since.
pub table Standing | label: Str {
  covered          | "Covered"
  outgrown         | "Asked again"
  unanswered       | "Not answered"
  declined         | "Declined"
  withdrawn        | "Withdrawn"
}

pub fn Standing.needs_answer(self) -> Bool { self is :unanswered | :outgrown }
