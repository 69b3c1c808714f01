// The next version of the notice, which all the editors work on together.
import calls { Edit, Seen }
import unicode
import server/backend { Staff, Tx }
import ../share/changes
import ../share/changes { Change }
import ../share/wording { Opening, Purpose, Terms, Wording, max_purposes }
import ./example
import ./state { State }

// `changes` compares the draft with version `current_number`.
pub data Overview { current_number: Int, opening: Opening, changes: List<Change>, is_changed: Bool }

export query overview(_: Staff, db: State) -> Overview {
  Overview {
    current_number: db.current_number(),
    opening: db.draft.opening,
    changes: changes.between(db.current_wording(), db.draft),
    is_changed: is_changed(db),
  }
}

// Whether there's anything to publish.
pub fn is_changed(db: State) -> Bool {
  current = db.current_wording() else return not db.draft.purposes.is_empty()
  db.draft != current
}

export query terms(_: Staff, db: State, id: Text) -> Terms {
  db.draft.purposes[position_of(db.draft, id)].terms
}

export mutation update_opening(_: Staff, edit db: State, change: Edit<Opening>) -> Opening {
  db.draft.opening = change.over(db.draft.opening)
  db.draft.opening
}

export mutation add_purpose(_: Staff, edit db: State, edit tx: Tx, new_terms: Terms) -> Text {
  id = tx.new_id()
  put_purpose(edit db.draft, Purpose { id, terms: new_terms })
  id
}

export mutation update_purpose(_: Staff, edit db: State, id: Text, change: Edit<Terms>) -> Terms {
  new_terms = change.over(db.draft.purposes[position_of(db.draft, id)].terms)
  put_purpose(edit db.draft, Purpose { id, terms: new_terms })
  new_terms
}

export mutation remove_purpose(_: Staff, edit db: State, seen: Seen<Purpose>) {
  position = position_of(db.draft, seen.value.id)
  seen.check_unchanged(db.draft.purposes[position])
  _ = db.draft.purposes.remove(position)
}

// Puts a purpose back as the current version has it, whether it was edited or removed.
export mutation restore_purpose(_: Staff, edit db: State, seen: Seen<Purpose>) {
  id = seen.value.id
  published = db.current_wording()?.purposes else []
  place = published.find_where(purpose => purpose.id == id)
    else fail calls.not_found("That purpose isn't in the published notice.")
  drafted = db.draft.terms_of(id)
  if drafted is some(edited) { seen.check_unchanged(Purpose { id, terms: edited }) }
  put_purpose(edit db.draft, published[place])
  if drafted is none { move_last_after(edit db.draft, published[..place]) }
}

// Moves the last purpose to just after all of `earlier`, or to the front if the draft has none.
fn move_last_after(edit draft: Wording, earlier: [Purpose]) {
  moved = draft.purposes.pop() else panic("a purpose has just been added")
  previous = draft.purposes.find_last_where(purpose => earlier.any(it => it.id == purpose.id))
  draft.purposes.insert(previous.map(position => position + 1) else 0, moved)
}

// Moves a purpose in front of another, or to the end if `next_id` is none.
export mutation move_purpose(_: Staff, edit db: State, id: Text, next_id: Text?) {
  if next_id == id { return }
  moved = db.draft.purposes.remove(position_of(db.draft, id))
  position = if next_id is some(next) {
    position_of(db.draft, next)
  } else {
    db.draft.purposes.size
  }

  db.draft.purposes.insert(position, moved)
}

export mutation start_from_example(_: Staff, edit db: State, edit tx: Tx) {
  if not db.draft.purposes.is_empty() { fail calls.invalid("The draft already has purposes.") }
  for sample in example.purposes {
    put_purpose(edit db.draft, Purpose { id: tx.new_id(), terms: sample })
  }
}

fn position_of(draft: Wording, id: Str) -> Size {
  draft.purposes.find_where(purpose => purpose.id == id)
    else fail calls.not_found("That purpose is no longer in the draft.")
}

// Replaces the purpose that has the same id, or else adds it at the end.
fn put_purpose(edit draft: Wording, take purpose: Purpose) {
  title = unicode.name_key(purpose.terms.title)
  if draft.purposes.any(it => it.id != purpose.id and unicode.name_key(it.terms.title) == title) {
    fail calls.invalid("Another purpose already has that title.")
  }

  if draft.purposes.find_where(it => it.id == purpose.id) is some(position) {
    draft.purposes[position] = purpose
  } else if draft.purposes.size < max_purposes {
    draft.purposes.push(purpose)
  } else {
    fail calls.invalid("A notice can have up to {max_purposes} purposes.")
  }
}
