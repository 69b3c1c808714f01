// These tests break each rule in `State.rules` on purpose. The mutations never do, so nothing else
// would notice if a rule were weakened or removed.

import server/scenarios
import ../share/samples { newsletter }
import ../share/wording { Opening, Purpose }

fn version_titled(title: Str) -> Version {
  Version {
    wording: Wording {
      opening: Opening { title, introduction: "Hello." },
      purposes: [Purpose { id: "news", terms: newsletter }],
    },
    summary: "A change.",
    published_at: Moment.epoch(),
    editor_id: "ed",
  }
}

fn receipt_of(
  owner: Str,
  version: Int = 1,
  purpose_id: Str = "news",
  choice: Choice = :agreed,
) -> Private<Receipt> {
  Private(owner, Receipt { version, purpose_id, choice, answered_at: Moment.epoch() })
}

fn change_by(user_id: Str, role: Int = 0) -> saved_state.Tx {
  saved_state.fake_tx(user_id, Moment.epoch(), role)
}

// Edits a copy of `before` as part of `tx`, and returns the name of the rule that refuses it.
fn rule_broken(take tx: saved_state.Tx, before: State, make_edit: fn(edit State)) -> Text? {
  var after = copy before
  make_edit(edit after)
  saved_state.run_rules(before, after, edit tx)
  tx.broken_rule.map(rule => "{rule.text()}")
}

// Returns whether the rules let `user_id` make this edit, starting from one version, Ann's
// receipts and a draft of the second version.
fn is_allowed(
  user_id: Str,
  role: Int = 0,
  make_edit: fn(edit State),
  draft: Wording? = none,
  answers: [Choice] = [:agreed],
) -> Bool {
  var before = State { draft: draft else version_titled("Second").wording }
  before.versions.insert(1, version_titled("First"))
  for index, choice in answers {
    before.receipts.insert(index + 1, receipt_of("ann", choice: choice))
  }

  rule_broken(change_by(user_id, role), before, make_edit) is none
}

fn add_member(
  edit tx: saved_state.Tx,
  name: Str,
  role: Role,
  password: members.PasswordHash,
) -> Text {
  member = members.add_account(edit tx, name, password, database)
  members.set_role(edit tx, member.id, role.rank(), members.allowed_by_app(), database)
  member.id
}

fn a_password() -> members.PasswordHash {
  with saved_state.Store = database.open(store_options) {
    members.hash_password("a-password", database)
  }
}

// ## Names

test "only editors can set someone else's name" {
  expect is_allowed("ann", current => current.names.put("ann", "Ann"))
  expect not is_allowed("bo", current => current.names.put("ann", "Ann"))
  expect is_allowed("bo", Role.editor.rank(), current => current.names.put("ann", "Ann"))
}

test "a customer's change of name is counted, up to ten, and the count is never put back" {
  (made, counted, is_renamed) = (each(1, 9, 10), each(-1, 0, 1, 2), each(false, true))
  var before = State {}
  before.names.insert("ann", "Ann")
  before.name_changes.insert("ann", NameChanges { version: 0, count: made })
  broken = rule_broken(change_by("ann"), before, db => {
    if is_renamed { db.names.put("ann", "Anne") }
    if counted != 0 {
      db.name_changes.put("ann", NameChanges { version: 0, count: made + counted })
    }
  })

  expect (broken is none) == ((counted == 1 and made < 10) or (counted == 0 and not is_renamed))
}

test "a former name is never changed or removed, even by an admin" {
  var before = State {}
  before.receipt_names.insert(("ann", 1), "Ann")
  before.past_names.insert(("ann", 1), "Ann")
  broken = rule_broken(change_by("ed", Role.admin.rank()), before, db => {
    edit former = if each(false, true) { db.receipt_names } else { db.past_names }
    if each(false, true) { former.put(("ann", 1), "Anne") } else { former.remove(("ann", 1)) }
  })

  expect broken == "a former name is never changed or removed"
}

test "only admins can set another editor's or admin's name" with scenarios {
  (role, their_role) = (Role.all[each(0..3)], Role.all[each(0..3)])
  var tx = change_by("ed", role.rank())
  id = add_member(edit tx, "cy", their_role, a_password())
  expect (rule_broken(tx, State {}, db => db.names.put(id, "Cy")) is none)
    == (role is :admin or (role is :editor and their_role is :customer))
}

// ## Invitations

test "an invitation rests on whoever last set its role" {
  var tx = change_by("bea", Role.admin.rank())
  (id, backer_id) =
    (add_member(edit tx, "cy", :admin, members.no_password()), each("bea", "al", ""))
  broken = rule_broken(tx, State {}, db => {
    if backer_id != "" { db.invitations.put(id, OpenInvitation { backer_id }) }
  })

  expect (broken is none) == (backer_id == "bea")
}

test "nobody accepts a role from an admin who has left" with scenarios {
  (offered, backers_role, is_disabled) =
    (Role.all[each(0..3)], Role.all[each(0..3)], each(false, true))
  var before = State {}, tx = change_by("")
  password = a_password()
  backer_id = add_member(edit tx, "bea", backers_role, password)
  if is_disabled {
    members.disable(edit tx, backer_id, members.allowed_by_app(), database)
  }

  id = add_member(edit tx, "cy", offered, password)
  before.invitations.put(id, OpenInvitation { backer_id })
  expect (rule_broken(tx, before, db => db.invitations.remove(id)) is none)
    == (offered is :customer or (backers_role is :admin and not is_disabled))
}

// ## The notice

test "a published version is never changed or removed, even by an admin" {
  admin = Role.admin.rank()
  expect is_allowed("ed", admin, db => db.versions.put(2, version_titled("Second")))
  expect not is_allowed("ed", admin, db => db.versions.put(1, version_titled("Second")))
  expect not is_allowed("ed", admin, db => db.versions.remove(1))
}

test "only editors change the draft" {
  expect is_allowed("ed", Role.editor.rank(), db => { db.draft.opening.title = "Mine" })
  expect not is_allowed("ann", db => { db.draft.opening.title = "Mine" })
}

test "only editors publish, each in their own name" {
  expect not is_allowed("ed", db => db.versions.put(2, version_titled("Second")))
  expect not is_allowed(
    "bo",
    Role.editor.rank(),
    db => db.versions.put(2, version_titled("Second")),
  )
}

test "a new version is the draft as it stood" {
  expect not is_allowed("ed", Role.editor.rank(), db => {
    if each(false, true) { db.draft = version_titled("Other").wording }
    db.versions.put(2, version_titled("Other"))
  })
}

test "a new version takes the next number" {
  number = each(0, 3)
  expect not is_allowed(
    "ed",
    Role.editor.rank(),
    db => db.versions.put(number, version_titled("Second")),
  )
}

test "purposes have different ids, in the draft and in a version" {
  (editor, id) = (Role.editor.rank(), each("news", "ads"))
  var version = version_titled("Second")
  version.wording.purposes.push(Purpose { id: "surveys", terms: newsletter })
  version.wording.purposes.push(Purpose { id, terms: Terms { ..newsletter, months: 99 } })
  expect is_allowed("ed", editor, db => { db.draft = version.wording }) == (id != "news")

  // The draft is emptied, so that only the version can be at fault.
  is_published = is_allowed("ed", editor, db => {
    db.versions.put(2, version)
    db.draft.purposes.clear()
  }, draft: version.wording)

  expect is_published == (id != "news")
}

// ## Receipts

test "a receipt is never changed or removed, even by its owner or an admin" {
  role = each(0, Role.admin.rank())
  expect not is_allowed("bo", role, db => db.receipts.put(1, receipt_of("bo")))
  expect not is_allowed("ann", role, db => db.receipts.remove(1))
}

test "a new receipt takes the next number" {
  expect is_allowed("bo", db => db.receipts.put(2, receipt_of("bo")))
  expect not is_allowed("bo", db => db.receipts.put(each(0, 3), receipt_of("bo")))
}

test "nobody answers for someone else, not even an admin" {
  expect not is_allowed("ed", Role.admin.rank(), db => db.receipts.put(2, receipt_of("bo")))
}

test "an answer is to a purpose in the current notice" {
  expect not is_allowed("bo", db => db.receipts.put(2, receipt_of("bo", purpose_id: "other")))
  expect not is_allowed("bo", db => db.receipts.put(2, receipt_of("bo", version: 2)))
  expect not is_allowed("ed", Role.editor.rank(), db => {
    db.versions.put(2, version_titled("Second"))
    db.receipts.put(2, receipt_of("ed", version: 1))
  })
}

test "after 100 answers, a customer can only take back a yes" {
  (count, last, next) = (each(99, 100, 150), Choice.all[each(0..3)], Choice.all[each(0..3)])
  is_saved = is_allowed(
    "ann",
    db => db.receipts.put(count + 1, receipt_of("ann", choice: next)),
    answers: List.filled(count, last),
  )

  expect is_saved == (count == 99 or (last is :agreed and next is :withdrew))
}

// ## Disablings

const disabling = AccountChange {
  member_id: "ann",
  is_disabled: true,
  changed_at: Moment.epoch(),
  version: 1,
  receipt_count: 1,
}

test "a disabling or an enabling is never backdated" {
  admin = Role.admin.rank()
  expect is_allowed("ed", admin, db => db.account_changes.put(1, disabling))
  backdated = each(
    AccountChange { ..disabling, changed_at: Moment.epoch() - 1ms },
    AccountChange { ..disabling, version: 0 },
    AccountChange { ..disabling, receipt_count: 0 },
  )

  expect not is_allowed("ed", admin, db => db.account_changes.put(1, backdated))
}

test "a disabling or an enabling is never changed or removed, even by an admin" {
  saved = AccountChange { ..disabling, version: 0, receipt_count: 0 }
  var before = State {}
  before.account_changes.insert(1, saved)
  broken = rule_broken(change_by("ed", Role.admin.rank()), before, db => {
    db.account_changes.remove(1)
    if each(false, true) {
      db.account_changes.insert(1, AccountChange { ..saved, is_disabled: false })
    }
  })

  expect broken is not none
}
