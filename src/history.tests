import server/backend
import server/private_rows { Private }
import ../share/samples { newsletter }
import ../share/wording { Months, Purpose, Terms, Wording }
import ./periods { Period }
import ./state { AccountChange, Choice, Receipt, Version }

// `publish(none)` is a version without the purpose.
type Step = answer(Choice) | publish(Months?) | disable | enable

fn minute(count: Int) -> Moment { Moment.epoch() + 1m * count }

// Saves each of Ann's steps at its minute, after a first version of 12 months.
fn events_after(steps: [(Int, Step)]) -> List<Event> {
  var db = State {}
  first: (Int, Step) = (0, :publish(12))
  for (count, step) in [first] + steps {
    (now, version, receipt_count) = (minute(count), db.current_number(), db.receipts.size())
    match step {
      :answer(choice) => {
        receipt = Receipt { version, purpose_id: "news", choice, answered_at: now }
        db.receipts.insert(receipt_count + 1, Private("ann", receipt))
      }
      :publish(kept) => {
        var wording = Wording { opening: db.draft.opening, purposes: [] }
        if kept is some(months) {
          wording.purposes.push(Purpose { id: "news", terms: Terms { ..newsletter, months } })
        }

        published = Version { wording, summary: "New.", published_at: now, editor_id: "ed" }
        db.versions.insert(version + 1, published)
      }
      :disable | :enable => db.account_changes.insert(db.account_changes.size() + 1, AccountChange {
        member_id: "ann",
        is_disabled: step is :disable,
        changed_at: now,
        version,
        receipt_count,
      })
    }
  }

  Timeline.of(db, "news").events_of(db, backend.fake_user("ann"), "ann")
}

fn described(period: Period) -> Text {
  opening = "receipt {period.receipt} from {period.start.ms() / 60_000}"
  end = period.end else return opening
  "{opening} to {end.at.ms() / 60_000} under {end.last_version}: {end.reason.label()}"
}

fn periods_after(steps: [(Int, Step)]) -> List<Text> {
  periods.periods_of(events_after(steps)).map(period => described(period))
}

fn at_once(steps: [Step]) -> List<Text> { periods_after(steps.map(step => (1, step))) }

test "a period runs through rewording and narrowing, to the first thing that ends it" {
  (ending, expected): (Step, Str) = each(
    (Step.answer(:withdrew), "Withdrew"),
    (Step.publish(7), "Grew in version 4"),
    (Step.publish(none), "Removed in version 4"),
    (Step.disable, "Account disabled"),
  )

  steps: List<(Int, Step)> = [
    (1, :answer(:agreed)),
    (2, :publish(12)),
    (3, :publish(6)),
    (4, ending),
    (5, :publish(none)),
  ]
  expect periods_after(steps + [(6, :disable), (7, :enable)])
    == ["receipt 1 from 1 to 4 under 3: {expected}"]
}

test "events with the same time count in the order that they happened" {
  expect at_once([:answer(:agreed), :answer(:withdrew), :answer(:agreed)])
    == ["receipt 1 from 1 to 1 under 1: Withdrew", "receipt 3 from 1"]
  expect at_once([:publish(24), :answer(:agreed)]) == ["receipt 1 from 1"]
  expect at_once([:answer(:agreed), :publish(24), :disable])
    == ["receipt 1 from 1 to 1 under 1: Grew in version 2"]
  expect at_once([:answer(:agreed), :disable, :publish(24), :enable])
    == ["receipt 1 from 1 to 1 under 1: Account disabled"]
  expect at_once([:answer(:agreed), :answer(:withdrew), :disable, :enable])
    == ["receipt 1 from 1 to 1 under 1: Withdrew"]
  expect at_once([:disable, :enable, :answer(:agreed)]) == ["receipt 1 from 1"]
  expect at_once([:answer(:agreed), :disable, :publish(6), :enable, :answer(:withdrew)]) == [
    "receipt 1 from 1 to 1 under 1: Account disabled",
    "receipt 1 from 1 to 1 under 2: Withdrew",
  ]
}

test "whatever happened at a time counts at that time" {
  events = events_after([(1, :answer(:agreed)), (2, :answer(:withdrew))])
  times = [minute(1) - 1ms, minute(1), minute(2) - 1ms, minute(2)]
  expect times.map(time => periods.status_at(events, time).cover() else 0) == [0, 1, 1, 0]

  // So an ending at that time isn't after it.
  all = periods.periods_of(events)
  expect times.map(time => periods.last_ending(all, time) is none) == [false, false, false, true]
}

test "a clock that's set back makes no period run backward or overlap another" {
  expect periods_after([
    (1, :answer(:agreed)), (9, :answer(:withdrew)), (4, :answer(:agreed)), (3, :disable),
  ])
    == [
      "receipt 1 from 1 to 9 under 1: Withdrew",
      "receipt 3 from 9 to 9 under 1: Account disabled",
    ]
}
