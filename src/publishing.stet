// Turning the draft into the next version.
import calls { Seen }
import codec
import json
import sha256
import server/backend { Staff, Tx }
import ../share/changes
import ../share/changes { Change }
import ../share/wording { Explanation, Opening }
import ./draft
import ./state { State, Version }

// Names what an editor has reviewed. A long draft wouldn't fit in a request, so this has its hash.
pub data Proposal { number: Int, draft_hash: Text }

pub data Review {
  proposal: Proposal,
  opening: Opening,
  opening_before: Opening?,
  changes: List<Change>,
}

fn proposal(db: State) -> Proposal {
  Proposal {
    number: db.current_number() + 1,
    draft_hash: codec.hex(sha256.sha256(json.encode(db.draft))),
  }
}

// This is none if there's nothing to publish.
export query review(_: Staff, db: State) -> Review? {
  if not draft.is_changed(db) { return none }
  current = db.current_wording()
  Review {
    proposal: proposal(db),
    opening: db.draft.opening,
    opening_before: current?.opening,
    changes: changes.between(current, db.draft),
  }
}

// Returns the new version's number.
export mutation publish(
  _: Staff,
  edit db: State,
  edit tx: Tx,
  seen: Seen<Proposal>,
  summary: Explanation,
) -> Int {
  if not draft.is_changed(db) { fail calls.invalid("The draft has no changes to publish.") }
  seen.check_unchanged(
    proposal(db),
    message: "Another editor has changed or published the draft. Review it again before you publish.",
  )

  number = db.current_number() + 1
  version = Version { wording: db.draft, summary, published_at: tx.now, editor_id: tx.user_id }
  db.versions.insert(number, version)
  number
}
