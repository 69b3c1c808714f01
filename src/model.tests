// Plays generated histories through the real server, and compares it with a plain model. The server
// works each standing out from receipts, where the model updates it at every step.
import calls { Seen }
import csv
import random
import extra/data_table { Query }
import server/scenarios { TestClient, anonymous, start, wait }
import ../share/reason { Reason }
import ../share/standing { Standing }
import ../share/wording { Purpose, Terms }
import ./account
import ./choices { Question }
import ./coverage
import ./coverage_replies { CustomerRow, Summary }
import ./draft
import ./endings
import ./helpers { admin, invited, publish_draft, remove_from_draft, restart, rewrite, signed_in }
import ./ledger
import ./main { play }
import ./notice
import ./people
import ./publishing
import ./receipts { Outcome }
import ./records
import ./state { Choice }

with scenarios

// ## Histories

const names: List<Text> = ["ann", "bo"]

type Who = Int where 0 <= it <= 1
const everyone: List<Who> = [0, 1]

// A new name starts as the first did, which keeps people in the same order.
type Surname = ash | birch | cedar

type Subject = news | surveys | adverts

// Which optional parts a version of a purpose has, and whether its names are written another way.
data Reach { uses_name: Bool, tells_mailroom: Bool, keeps_a_year: Bool, is_respelled: Bool }

// `write` adds the purpose if the draft doesn't have it.
type DraftChange = write(Reach) | remove | restore | move_to_end

type Step =
  | answer(Who, Subject, agrees: Bool)
  | leave_screen_open(Who)
  | answer_on_old_screen(Who, Subject, agrees: Bool)
  | change(Subject, DraftChange)
  | publish
  | set_disabled(Who, Bool)
  | rename(Who, Surname, by_editor: Bool)
  | restart

type History = List<Step> where it.size <= 24

const widest = Reach {
  uses_name: true,
  tells_mailroom: true,
  keeps_a_year: true,
  is_respelled: false,
}

fn asks_for_more(before: Reach, after: Reach) -> Bool {
  after.uses_name > before.uses_name
    or after.tells_mailroom > before.tells_mailroom
    or after.keeps_a_year > before.keeps_a_year
}

fn names_for(always: Str, optional: Str, has_both: Bool, is_respelled: Bool) -> List<Text> {
  plain: List<Text> = if has_both { [always, optional] } else { [always] }
  if is_respelled { plain.reversed().map(name => " {name.upper_ascii()} ") } else { plain }
}

fn terms_for(subject: Subject, reach: Reach, explanation: Str) -> Terms {
  Terms {
    title: subject.name,
    explanation,
    data_used: names_for("Email address", "Name", reach.uses_name, reach.is_respelled),
    recipients: names_for("Our shop", "Mailroom Ltd", reach.tells_mailroom, reach.is_respelled),
    months: if reach.keeps_a_year { 12 } else { 11 },
  }
}

// ## The model

data Part { subject: Subject, reach: Reach, purpose: Purpose }

// Each step has a minute to itself, which starts at `sent_at`.
data Slip {
  number: Int,
  who: Who,
  name: Text,
  purpose: Purpose,
  version: Int,
  choice: Choice,
  sent_at: Moment,
  outcome: Outcome = :stands,
}

// A period of cover, whose times are counted in minutes. `terms` are the last that it covered.
data Stretch {
  who: Who,
  id: Text,
  receipt: Int,
  start: Int,
  terms: Terms,
  end: (Int, Reason)? = none,
}

// What Coverage said as a minute started. It has each purpose's rows, in the order of its tallies.
data Sighting { minute: Int, summary: Summary, rows: List<List<CustomerRow>> }

fn minute_of(moment: Moment) -> Int { moment.ms() / 60_000 }

type Person {
  client: TestClient,
  id: Text,
  name: Text,
  is_disabled: Bool = false,
  old_screen: List<(Subject, Question)> = [],
  renamed_under: List<Int> = [],  // the version in force at each change that they made
}

type Model {
  editor: TestClient,
  people: List<Person>,
  version: Int = 0,
  drafted: List<Part> = [],
  published: List<Part> = [],
  slips: List<Slip> = [],
  stretches: List<Stretch> = [],
  sightings: List<Sighting> = [],
}

fn Model.latest(self, who: Who, id: Str) -> Slip? {
  @slips.last_where(slip => slip.who == who and slip.purpose.id == id)
}

fn Model.standing(self, who: Who, id: Str) -> Standing {
  slip = @latest(who, id) else return :unanswered
  match slip.choice {
    :agreed => if slip.outcome is :stands { :covered } else { :outgrown }
    :declined => :declined
    :withdrew => :withdrawn
  }
}

fn Model.screen(self, who: Who) -> List<(Subject, Question)> {
  @published.map(part => {
    last_receipt = @latest(who, part.purpose.id)?.number
    (part.subject, Question { version: @version, purpose_id: part.purpose.id, last_receipt })
  })
}

fn Model.enabled(self) -> List<Who> { everyone.filter(who => not @people[who].is_disabled) }

fn Model.start_stretch(edit self, who: Who, purpose: Purpose) {
  (receipt, start) = (@latest(who, purpose.id)?.number else never, minute_of(Clock.now()))
  @stretches.push(Stretch { who, id: purpose.id, receipt, start, terms: purpose.terms })
}

fn Model.end_stretches(edit self, reason: Reason, is_affected: fn(Stretch) -> Bool) {
  for edit stretch in @stretches {
    if stretch.end is none and is_affected(stretch) {
      stretch.end = (minute_of(Clock.now()), reason)
    }
  }
}

// ## Taking a step in both

fn Model.take_step(edit self, step: Step, index: Int) {
  match step {
    :answer(who, subject, agrees) => @answer(who, @screen(who), subject, agrees)
    :leave_screen_open(who) => @people[who].old_screen = @screen(who)
    :answer_on_old_screen(who, subject, agrees) =>
      @answer(who, copy @people[who].old_screen, subject, agrees)
    :change(subject, change) => @change_draft(subject, change, "Step {index}.")
    :publish => @publish()
    :set_disabled(who, is_disabled) => {
      @editor.send(Server.people.set_disabled(@people[who].id, is_disabled))
      if @people[who].is_disabled and not is_disabled {
        @people[who].client = signed_in(names[who])
        for part in copy @published {
          if @standing(who, part.purpose.id) is :covered { @start_stretch(who, part.purpose) }
        }
      }

      if is_disabled { @end_stretches(:disabled, it => it.who == who) }
      @people[who].is_disabled = is_disabled
    }
    :rename(who, surname, by_editor) => {
      name: Text = "{names[who]} {surname.name}"
      if by_editor or @people[who].is_disabled {
        @editor.send(Server.people.correct_name(@people[who].id, name))
      } else if name == @people[who].name {
        @people[who].client.send(Server.account.change_name(name))
      } else if @people[who].renamed_under.count(version => version == @version) < 10 {
        @people[who].client.send(Server.account.change_name(name))
        @people[who].renamed_under.push(@version)
      } else {
        expect @people[who].client.send(Server.account.change_name(name)) fails e
          and e.message == "You've changed your name too often. Ask us to correct it."
        return
      }

      @people[who].name = name
    }
    :restart => restart()
  }
}

fn Model.answer(
  edit self,
  who: Who,
  screen: [(Subject, Question)],
  subject: Subject,
  agrees: Bool,
) {
  (_, question) = screen.first_where(it => it.0 == subject) else return
  (client, id) = (@people[who].client, question.purpose_id)
  call = Server.choices.answer(Seen.of(question), agrees)
  (was, last_receipt) = (@standing(who, id), @latest(who, id)?.number)

  if @people[who].is_disabled {
    expect client.send(call) fails e and e.kind is :signed_out
  } else if question.version != @version {
    expect client.send(call) fails e and e.message.starts_with("The notice has been replaced")
  } else if agrees and was is :covered {
    expect client.send(call) == last_receipt
  } else if agrees and question.last_receipt != last_receipt {
    expect client.send(call) fails e and e.message.starts_with("You've since answered this")
  } else {
    (number, sent_at) = (@slips.size + 1, Clock.now())
    expect client.send(call) == number
    for edit slip in @slips {
      if slip.who == who and slip.purpose.id == id { slip.outcome = :replaced(number) }
    }

    part = @published.first_where(it => it.subject == subject) else never
    choice: Choice = if agrees {
      :agreed
    } else if was is :unanswered | :declined {
      :declined
    } else {
      :withdrew
    }

    (name, purpose) = (@people[who].name, part.purpose)
    @slips.push(Slip { number, who, name, purpose, version: @version, choice, sent_at })
    if agrees {
      @start_stretch(who, copy part.purpose)
    } else {
      @end_stretches(:withdrew(number), it => it.who == who and it.id == id)
    }
  }
}

fn Model.change_draft(edit self, subject: Subject, change: DraftChange, explanation: Str) {
  drafted = copy @drafted.first_where(part => part.subject == subject)
  match (change, drafted) {
    (:write(reach), _) => {
      terms = terms_for(subject, reach, explanation)
      id = drafted?.purpose.id else @editor.send(Server.draft.add_purpose(terms))
      if drafted is not none {
        rewrite(@editor, id, it => { it = copy terms })
      }

      @put(Part { subject, reach, purpose: Purpose { id, terms } })
    }
    (:restore, _) => {
      part = @published.first_where(it => it.subject == subject) else return
      shown = (drafted else part).purpose
      if shown.id == part.purpose.id {
        @editor.send(Server.draft.restore_purpose(Seen.of(shown)))
        if drafted is none { @put_back(part) } else { @put(part) }
      } else {
        expect @editor.send(Server.draft.restore_purpose(Seen.of(part.purpose))) fails e
          and e.message.contains("already has that title")
      }
    }
    (:remove, some(part)) => {
      remove_from_draft(@editor, part.purpose.id)
      @drafted.retain(it => it.subject != subject)
    }
    (:move_to_end, some(part)) => {
      @editor.send(Server.draft.move_purpose(part.purpose.id, none))
      @drafted.retain(it => it.subject != subject)
      @drafted.push(part)
    }
    (:remove | :move_to_end, none) => {}
  }
}

fn Model.put(edit self, take part: Part) {
  if @drafted.find_where(it => it.subject == part.subject) is some(at) {
    @drafted[at] = part
  } else {
    @drafted.push(part)
  }
}

// It passes each purpose, from the end, until it meets one that it was published after.
fn Model.put_back(edit self, take part: Part) {
  order = @published.map(it => copy it.purpose.id)
  place = order.find(part.purpose.id) else never
  var at = @drafted.size
  while at > 0 and not order[..place].has(@drafted[at - 1].purpose.id) { at -= 1 }
  @drafted.insert(at, part)
}

fn Model.publish(edit self) {
  if @drafted == @published {
    expect @editor.send(Server.publishing.review()) is none
    return
  }

  publish_draft(@editor)
  for edit slip in @slips {
    if slip.outcome is :replaced(_) { continue }
    before = @published.first_where(part => part.purpose.id == slip.purpose.id) else continue
    if @drafted.first_where(part => part.purpose.id == slip.purpose.id) is some(after) {
      is_standing_yes = slip.choice is :agreed and slip.outcome is :stands
      if is_standing_yes and asks_for_more(before.reach, after.reach) {
        slip.outcome = :outgrown(@version + 1)
      }
    } else if slip.outcome is :outgrown(version) {
      slip.outcome = :outgrown_then_removed(version)
    } else {
      slip.outcome = :purpose_removed
    }
  }

  for before in copy @published {
    id = before.purpose.id
    match copy @drafted.first_where(part => part.purpose.id == id) {
      none => @end_stretches(:removed(@version + 1), it => it.id == id)
      some(after) if asks_for_more(before.reach, after.reach) =>
        @end_stretches(:grew(@version + 1), it => it.id == id)
      some(after) => for edit stretch in @stretches {
        if stretch.id == id and stretch.end is none { stretch.terms = after.purpose.terms }
      }
    }
  }

  @published = @drafted
  @version += 1
}

// ## Comparing them

fn Model.compare_questions(self) {
  purposes = @published.map(part => part.purpose)
  expect anonymous().send(Server.notice.current())?.wording.purposes == purposes
  for who in @enabled() {
    topics = (@people[who].client.send(Server.choices.mine()) else never).topics
    expect topics.map(it => it.question) == @screen(who).map(it => it.1)
    expect topics.map(it => (it.terms, it.standing, it.last_answer?.terms))
      == purposes.map(it => (it.terms, @standing(who, it.id), @latest(who, it.id)?.purpose.terms))
  }
}

fn Model.compare_coverage(self) {
  (summary, counted) = (@editor.send(Server.coverage.summary()) else never, @enabled())
  expect (summary.version, summary.customer_count, summary.receipt_count)
    == (@version, counted.size, @slips.size)
  expect summary.waiting_count == counted.count(who => {
    @published.any(part => @standing(who, part.purpose.id) is :unanswered | :outgrown)
  })

  expect summary.tallies.map(tally => tally.purpose) == @published.map(part => part.purpose)
  for tally in summary.tallies {
    id = tally.purpose.id
    expect tally.shares.map(share => share.count)
      == Standing.all.map(standing => counted.count(who => @standing(who, id) == standing))

    roster = @editor.send(Server.coverage.roster(id, Query {}))
    expect roster.tally == tally
    expect roster.page.rows.map(row => (row.name, row.standing, row.receipt))
      == counted.map(who => (@people[who].name, @standing(who, id), @latest(who, id)?.number))

    @compare_sheet(tally.purpose, counted.filter(who => @standing(who, id) is :covered))
  }
}

fn Model.compare_sheet(self, purpose: Purpose, covered: [Who]) {
  sheet = @editor.get("/sheets/{purpose.id}/covered.csv").body.replace("\u{feff}", "")
  lines = csv.rows(sheet, ',').map(cells => cells.join("|"))
  expect lines[0] == "Name|Email|Purpose|Version in force|Receipt|Agreed at"
  expect lines[1..] == covered.map(who => {
    (name, number) = (names[who], @latest(who, purpose.id)?.number else never)
    agreed_at = @editor.send(Server.receipts.numbered(number)).answered_at
    "{@people[who].name}|{name}@example.com|{purpose.terms.title}|{@version}|{number}|{agreed_at}"
  })
}

// This asks only the server, so it would notice a mistake that the model shares.
fn Model.compare_receipts_with_coverage(self) {
  covered = @published
    .flat_map(part => @editor.send(Server.coverage.roster(part.purpose.id, Query {})).page.rows)
    .filter(row => row.standing is :covered)
  for slip in @slips {
    shown = @editor.send(Server.receipts.numbered(slip.number))
    expect (shown.choice is :agreed and shown.outcome is :stands)
      == covered.any(row => row.receipt == slip.number)
  }
}

fn Model.compare_receipts(self) {
  for slip in @slips {
    shown = @editor.send(Server.receipts.numbered(slip.number))
    is_suspended =
      slip.choice is :agreed and slip.outcome is :stands and @people[slip.who].is_disabled
    outcome: Outcome = if is_suspended { :account_disabled } else { slip.outcome }
    expect (shown.customer, shown.terms, shown.version, shown.choice, shown.outcome)
      == (slip.name, slip.purpose.terms, slip.version, slip.choice, outcome)
    expect slip.sent_at.ms() <= shown.answered_at.ms() < (slip.sent_at + 1m).ms()
  }

  newest_first = @slips.reversed()
  listed = @editor.send(Server.ledger.list(Query { page_size: 100 })).rows
  expect listed.map(row => (row.number, row.customer, row.choice))
    == newest_first.map(slip => (slip.number, slip.name, slip.choice))
  for who in @enabled() {
    expect @people[who].client.send(Server.receipts.mine()).map(row => row.number)
      == newest_first.filter(slip => slip.who == who).map(slip => slip.number)
  }
}

fn Model.compare_records(self) {
  for who, person in @people {
    record = @editor.send(Server.records.of(person.id))
    expect record.name == person.name
    parts = record.purposes
    answered = Set.of(@slips.filter(it => it.who == who).map(it => copy it.purpose.id))
    expect parts.size == answered.size and parts.all(part => answered.has(part.purpose.id))
    for part in parts {
      expect part.periods.map(
        it => (it.receipt, minute_of(it.start), it.end.map(end => (minute_of(end.at), end.reason)))
      )
        == @stretches
          .filter(it => it.who == who and it.id == part.purpose.id)
          .map(it => (it.receipt, it.start, it.end))
    }
  }
}

// Every history takes place on 1 March 2027.
fn Model.compare_endings(self) {
  for purpose in @editor.send(Server.endings.purposes()) {
    rows = @editor.send(Server.endings.list(purpose.id, Query {})).page.rows
    expect rows.size < 2 or rows[0].ended_at >= rows[1].ended_at
    expect rows
        .sorted_by(it => it.name)
        .map(it => (it.name, it.receipt, minute_of(it.ended_at), it.reason, "{it.delete_by}"))
      == everyone.filter_map(who => {
        last = try @stretches.last_where(it => it.who == who and it.id == purpose.id)
        (minute, reason) = try last.end
        (
          @people[who].name,
          last.receipt,
          minute,
          reason,
          "2028-0{if last.terms.months == 12 { 3 } else { 2 }}-01",
        )
      })
  }
}

// Notes what Coverage says, and waits until the next minute has started.
fn Model.end_minute(edit self) {
  summary = @editor.send(Server.coverage.summary()) else never
  rows = summary.tallies.map(
    it => @editor.send(Server.coverage.roster(it.purpose.id, Query {})).page.rows
  )
  minute = minute_of(Clock.now()) + 1
  @sightings.push(Sighting { minute, summary, rows })
  wait(Duration.from_ms(minute * 60_000 - Clock.now().ms()) + 1s)
}

// Like `compare_receipts_with_coverage`, this compares the server only with itself.
fn Model.compare_past(self, sighting: Sighting) {
  moment = Moment.epoch() + 1m * sighting.minute
  at = "{moment}".first_bytes(16)
  (then, past) = (sighting.summary, @editor.send(Server.coverage.summary(at)) else never)
  expect (past.version, past.receipt_count) == (then.version, then.receipt_count)
  expect past.tallies.map(it => (it.purpose, it.grown_in, it.covered))
    == then.tallies.map(it => (it.purpose, it.grown_in, it.covered))

  records = @people.map(person => @editor.send(Server.records.of(person.id)))
  for index, tally in past.tallies {
    id = tally.purpose.id
    rows = @editor.send(Server.coverage.roster(id, Query {}, at)).page.rows
    expect rows == sighting.rows[index].filter(row => row.standing is not :unanswered)

    ended = @editor.send(Server.endings.list(id, Query {}, at)).page.rows
    for who in everyone {
      person_id = @people[who].id
      receipt = rows.first_where(it => it.id == person_id and it.standing is :covered)?.receipt
      periods = records[who].purposes.first_where(it => it.purpose.id == id)?.periods else []
      expect receipt
        == periods.first_where(
          it => it.start <= moment and (it.end?.at else Clock.now()) > moment
        )?.receipt

      is_covered_now = @published.any(it => it.purpose.id == id)
        and @editor.send(Server.coverage.roster(id, Query {})).page.rows
          .any(it => it.id == person_id and it.standing is :covered)
      expect receipt is none or is_covered_now != ended.any(it => it.id == person_id)
    }
  }
}

// Starts from a first version with two purposes, which each customer has on an open screen.
fn compare_with_model(history: [Step]) {
  play(() => {
    people = names.map(name => {
      (client, id) = invited(name)
      Person { client, id, name }
    })

    var model = Model { editor: admin(), people }
    for subject in [Subject.news, :surveys] {
      model.change_draft(subject, :write(widest), "First.")
    }

    model.publish()
    for who in model.enabled() { model.people[who].old_screen = model.screen(who) }

    model.end_minute()
    for index, step in history {
      model.take_step(step, index)
      model.compare_questions()
      model.compare_coverage()
      if step is :publish | :set_disabled(_, _) { model.compare_receipts_with_coverage() }
      model.compare_endings()
      model.end_minute()
    }

    model.compare_receipts()
    model.compare_records()
    for sighting in model.sightings { model.compare_past(sighting) }
  })
}

test "customers, editors and receipts all agree with the model" (history: History) {
  set_time_limit(5m)
  compare_with_model(history)
}

// Short histories seldom answer a purpose, change it and publish that, so these favor those steps.
fn likely_step(edit rng: random.Rng) -> Step {
  who = Who.of(rng.below(2)) else never
  subject = [Subject.news, :news, :surveys, :adverts][rng.below(4)]
  agrees = rng.below(3) > 0
  [uses_name, tells_mailroom, keeps_a_year, is_respelled] =
    List.filled_by(4, _ => rng.below(3) > 0) else never
  match rng.below(27) {
    0..=5 => :answer(who, subject, agrees)
    6..=7 => :leave_screen_open(who)
    8..=10 => :answer_on_old_screen(who, subject, agrees)
    11..=14 =>
      :change(subject, :write(Reach { uses_name, tells_mailroom, keeps_a_year, is_respelled }))
    15 => :change(subject, :remove)
    16 => :change(subject, :restore)
    17 => :change(subject, :move_to_end)
    18 => :set_disabled(who, rng.below(3) == 0)
    19 => :restart
    20..=22 => :rename(who, Surname.all[rng.below(3)], by_editor: rng.below(2) == 0)
    else => :publish
  }
}

test "they still agree after a long history" (seed: u32) {
  set_time_limit(5m)
  var rng = random.new(seed)
  compare_with_model(List.filled_by(90, _ => likely_step(edit rng)))
}

test "they agree when a customer runs out of changes of name" {
  renames = List.filled_by(12, i => Step.rename(0, Surname.all[i % 3], by_editor: false))
  between: List<Step> = [
    :answer(0, :news, true),
    :rename(0, :cedar, by_editor: true),
    :rename(0, :cedar, by_editor: false),
    :change(:news, :move_to_end),
    :publish,
  ]

  compare_with_model(renames + between + renames)
}

test "they agree in the turns that chance seldom takes" {
  shorter = Reach { ..widest, keeps_a_year: false }
  compare_with_model([
    // A late yes, a late no, and each when it already stands.
    :answer(0, :news, true),
    :answer_on_old_screen(0, :news, true),
    :answer_on_old_screen(0, :news, false),
    :answer_on_old_screen(0, :news, false),
    :answer_on_old_screen(0, :news, true),
    :answer(0, :news, true),
    :answer(1, :surveys, true),
    // A purpose that's removed and restored, and then respelled, keeps its agreements.
    :change(:news, :remove),
    :change(:news, :restore),
    :publish,
    :publish,
    :change(:news, :write(Reach { ..shorter, is_respelled: true })),
    :publish,
    // One that's removed and written again doesn't, and is in the way of restoring the first.
    :change(:surveys, :remove),
    :change(:surveys, :write(widest)),
    :change(:surveys, :restore),
    :publish,
    // Growth also ends the agreement of someone who is disabled at the time.
    :answer(1, :surveys, true),
    :set_disabled(0, true),
    :set_disabled(1, true),
    :answer(1, :surveys, false),
    :change(:news, :write(widest)),
    :publish,
    :set_disabled(0, false),
    :set_disabled(1, false),
    // A notice can be left with no purposes.
    :change(:news, :remove),
    :change(:surveys, :remove),
    :publish,
    :restart,
  ])
}
