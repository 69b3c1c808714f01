// Turning the draft into the next version.
import calls { Seen }
import codec
import json
import sha256
import server/backend { Staff, Tx }
import ../share/changes
import ../share/changes { Change }
import ../share/wording { Explanation, Opening, Wording }
import ./draft
import ./state { State, Version }

// Names what an editor has reviewed. A long draft wouldn't fit in a request, so this has its hash.
pub data Proposal { number: Int, draft_hash: Text }

pub data Review {
  proposal: Proposal,
  opening: Opening,
  opening_before: Opening?,
  changes: List<Change>,
}

fn proposal(db: State) -> Proposal {
  Proposal {
    number: db.current_number() + 1,
    draft_hash: codec.hex(sha256.sha256(json.encode(db.draft))),
  }
}

// A proposal fits only the draft and the version that it was made for, short of a collision in
// SHA-256. So the claims of `review` and `publish` mean that what's published was reviewed.
pub proof fn proposal_names_one_draft(reviewed: State, later: State) {
  require proposal(reviewed) == proposal(later)
  claim later.current_number() == reviewed.current_number()
  claim if json.encode(reviewed.draft) returns first and json.encode(later.draft) returns second {
    if first == second {
      json.try_decode<Wording>(first) == reviewed.draft and later.draft == reviewed.draft
    } else {
      sha256.sha256(first) == sha256.sha256(second)
    }
  }
}

spec fn has_news(db: State) -> Bool {
  if db.versions.row(db.current_number()) is some(current) {
    db.draft != current.wording
  } else {
    db.draft.purposes.size > 0
  }
}

// This is none if there's nothing to publish.
export query review(_: Staff, db: State) -> Review? {
  spec in_force = db.versions.row(db.current_number())?.wording
  claim succeeds and (result is not none) == has_news(db)
  claim if succeeds and result is some(sent) {
    sent.proposal == proposal(db)
      and sent.opening == db.draft.opening
      and sent.opening_before == in_force?.opening
      and sent.changes == changes.between(in_force, db.draft)
  }

  if not draft.is_changed(db) { return none }
  current = db.current_wording()
  Review {
    proposal: proposal(db),
    opening: db.draft.opening,
    opening_before: current?.opening,
    changes: changes.between(current, db.draft),
  }
}

// Returns the new version's number.
export mutation publish(
  _: Staff,
  edit db: State,
  edit tx: Tx,
  seen: Seen<Proposal>,
  summary: Explanation,
) -> Int {
  claim succeeds == (has_news(old db) and seen.value == proposal(old db))
  claim if fails {
    identical(db, old db)
  } else {
    identical(db, State { ..old db, versions: db.versions })
      and db.versions.differs_only_at((old db).versions, result)
      and result == seen.value.number
      and db.versions.row(result)
        == Version { wording: (old db).draft, summary, published_at: tx.now, editor_id: tx.user_id }
  }

  if not draft.is_changed(db) { fail calls.invalid("The draft has no changes to publish.") }
  seen.check_unchanged(
    proposal(db),
    message: "Another editor has changed or published the draft. Review it again before you publish.",
  )

  number = db.current_number() + 1
  version = Version { wording: db.draft, summary, published_at: tx.now, editor_id: tx.user_id }
  db.versions.insert(number, version)
  number
}
