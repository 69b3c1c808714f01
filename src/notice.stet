// The published versions of the notice, which anyone may read.
import calls
import server/backend { User }
import ../share/wording { Wording }
import ./state { State, Version }

pub data HistoryEntry { key number: Int, summary: Text, published_at: Moment }

// `before` is the wording that this version replaced.
pub data Published { entry: HistoryEntry, wording: Wording, before: Wording?, is_current: Bool }

export query current(_: User?, db: State) -> Published? by anyone {
  published(db, db.current_number())
}

export query numbered(_: User?, db: State, number: Int) -> Published by anyone {
  published(db, number) else fail calls.not_found("There's no such version of the notice.")
}

// Gives the newest first.
export query history(_: User?, db: State) -> List<HistoryEntry> by anyone {
  db.versions.all().reversed().map(row => history_entry(row.key(), row.value()))
}

fn history_entry(number: Int, version: Version) -> HistoryEntry {
  HistoryEntry { number, summary: version.summary, published_at: version.published_at }
}

fn published(db: State, number: Int) -> Published? {
  version = try db.versions.get(number)
  Published {
    entry: history_entry(number, version),
    wording: version.wording,
    before: db.versions.get(number - 1)?.wording,
    is_current: number == db.current_number(),
  }
}
