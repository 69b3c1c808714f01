import ./samples { newsletter }
import ./wording { Opening }

fn notice_of(purposes: [(Text, Terms)]) -> Wording {
  Wording {
    opening: Opening { title: "Notice", introduction: "Hello." },
    purposes: purposes.map(((id, terms)) => Purpose { id, terms }),
  }
}

test "purposes are matched by id, wherever they've moved to" {
  before = notice_of(["a", "b", "c", "d", "e"].map(id => (Text(id), newsletter)))
  after = notice_of([
    ("f", newsletter),
    ("d", Terms { ..newsletter, data_used: ["Name"], months: 13 }),
    ("c", Terms { ..newsletter, title: "News", months: 11 }),
    ("b", Terms { ..newsletter, title: "News" }),
    ("a", newsletter),
  ])

  expect between(before, after).map(change => "{change.purpose.id} {change.kind.name}")
    == ["f added", "d grown", "c narrowed", "b reworded", "a unchanged", "e removed"]
}

test "everything in a first version is new" {
  expect between(none, notice_of([("a", newsletter)])).map(change => change.kind) == [:added]
}
