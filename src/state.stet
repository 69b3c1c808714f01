// What the server saves, and the rules that it follows. Rows are held in memory, and each change is
// synced to a log on disk before the reply is sent.
import server/members
import server/private_rows { Private }
import server/saved_state
import server/store
import ../share/wording { Explanation, Opening, Terms, Wording }
import ./roles { Role }

// A form shows the message that follows each `where`.
pub type UserName = Text
  where not it.is_blank() and it.char_count() <= 100, "Enter a name of up to 100 characters."

// Names that have been replaced. The key is a user's id, and the last place in some series that
// shows the name. It's also shown in the places before that, back to the user's previous row.
pub type FormerNames = store.Table<(Text, Int), UserName>

// Former names are kept for good, so a customer may change their own this often under one version.
pub const max_name_changes = 10

// How many changes a customer made under the last version in which they made any.
pub data NameChanges { version: Int, count: Int }

pub data OpenInvitation {
  backer_id: Text,             // whoever last sent it or set its role
  expires_at: Moment? = none,  // none if it was last sent before these were saved
  is_held: Bool = false,       // It expired while it was disabled, and stays until it's enabled.
}

pub data InvitationIndexes { expires: store.Due }

pub InvitationIndexes is store.Indexes<Text, OpenInvitation> {
  fn add_keys(edit self, _id: Text, invitation: OpenInvitation) {
    if not invitation.is_held { @expires.add(invitation.expires_at) }
  }
}

// `summary` is the editor's own account of what changed.
pub data Version { wording: Wording, summary: Explanation, published_at: Moment, editor_id: Text }

// A no is `withdrew` if the customer has ever agreed to the purpose, and otherwise `declined`.
pub type Choice = agreed | declined | withdrew

// Versions never change, so `version` and `purpose_id` fix the exact wording that was answered.
pub data Receipt { version: Int, purpose_id: Text, choice: Choice, answered_at: Moment }

// Receipts are kept for good, and a full store couldn't save a withdrawal. So a customer gets this
// many for one purpose in one version, and after that can only take back a yes.
pub const max_answers = 100

pub data ReceiptIndexes {
  customer: store.Index<Text>,
  customer_and_purpose: store.Index<(Text, Text)>,
  customer_purpose_and_version: store.Index<(Text, Text, Int)>,
}

pub ReceiptIndexes is store.Indexes<Int, Private<Receipt>> {
  fn add_keys(edit self, _number: Int, row: Private<Receipt>) {
    Receipt { purpose_id, version, .. } = row.read_for_index(@customer_and_purpose)
    @customer.add(row.owner)
    @customer_and_purpose.add((row.owner, purpose_id))
    @customer_purpose_and_version.add((row.owner, purpose_id, version))
  }
}

// An account was disabled or enabled. `version` was in force, and `receipt_count` receipts had been
// issued, which places it among the events that have the same time.
pub data AccountChange {
  member_id: Text,
  is_disabled: Bool,
  changed_at: Moment,
  version: Int,
  receipt_count: Int,
}

pub data AccountChangeIndexes { member: store.Index<Text> }

pub AccountChangeIndexes is store.Indexes<Int, AccountChange> {
  fn add_keys(edit self, _number: Int, change: AccountChange) { @member.add(change.member_id) }
}

const first_opening = Opening {
  title: "Privacy notice",
  introduction: "We'd like to use your data for the purposes below. Each is your choice, and you can change your mind at any time.",
}

pub type State {
  // By user id. Show these to others, and not email addresses.
  pub names: store.Table<Text, UserName> = store.Table(),
  pub receipt_names: FormerNames = store.Table(),           // The places are receipts' numbers.
  pub past_names: FormerNames = store.Table(),              // The places are minutes since 1970.
  pub versions: store.Table<Int, Version> = store.Table(),  // by number
  pub draft: Wording = Wording { opening: first_opening, purposes: [] },
  pub name_changes: store.Table<Text, NameChanges> = store.Table(),  // by user id

  // By number. Each row's owner is the customer who answered.
  pub receipts: store.Table<Int, Private<Receipt>, store.InMemory, ReceiptIndexes> = store.Table(),

  // By user id. An invitation that's older than this table has no row until it's changed.
  pub invitations: store.Table<Text, OpenInvitation, store.InMemory, InvitationIndexes> =
    store.Table(),

  // By number.
  pub account_changes: store.Table<Int, AccountChange, store.InMemory, AccountChangeIndexes> =
    store.Table(),
}

pub State is store.Tables

// The number of the version that's in force, which is 0 until the first is published.
pub fn State.current_number(self) -> Int { @versions.size() }

pub fn State.current_wording(self) -> Wording? { @versions.get(@current_number())?.wording }

pub fn State.terms_in(self, number: Int, purpose_id: Str) -> Terms? {
  // Both the code and its claims call this, so only this would notice a mistake.
  claim result == @versions.row(number)?.wording.terms_of(purpose_id)

  try @versions.read(number, version => version.wording.terms_of(purpose_id))
}

pub fn State.terms_on(self, receipt: Receipt) -> Terms {
  @terms_in(receipt.version, receipt.purpose_id) else panic("a receipt's version has its purpose")
}

// How many receipts a customer has for a purpose in the current version.
pub fn State.answer_count(self, customer_id: Str, purpose_id: Str) -> Int {
  // Nobody starts a purpose or a version with any of their allowance used.
  claim result == 0 or any number: Int {
    @receipts.row(number) is some(row)
      and row.owner == customer_id
      and row.read(private_rows.read_as(row.owner)) is some(receipt)
      and receipt.purpose_id == purpose_id
      and receipt.version == @current_number()
  }

  key = (customer_id, purpose_id, @current_number())
  @receipts.count_by(it => it.customer_purpose_and_version, key)
}

// How many times a customer has changed their own name under the current version.
pub fn State.name_change_count(self, customer_id: Str) -> Int {
  changes = @name_changes.get(customer_id) else return 0
  if changes.version == @current_number() { changes.count } else { 0 }
}

fn State.last_said_yes(self, customer_id: Str, purpose_id: Str) -> Bool {
  answers = @receipts.all_with_key(it => it.customer_and_purpose, (customer_id, purpose_id))
  answers.reversed().limit(1).keys().first() is some(number)
    and @receipts.get(number) is some(row)
    and row.read(private_rows.read_as(row.owner))?.choice == :agreed
}

// What's true of all the saved rows. `rules` proves that each change keeps it, and `invariants`
// tests it of the rows that a release starts with.
pub spec fn State.is_valid(self) -> Bool {
  @draft.ids_differ() and @has_valid_versions() and @has_valid_receipts()
}

spec fn State.has_valid_versions(self) -> Bool {
  every number: Int {
    if @versions.row(number) is some(version) {
      1 <= number <= @current_number() <= @versions.size() and version.wording.ids_differ()
    }
  }
}

spec fn State.has_valid_receipts(self) -> Bool {
  every number: Int {
    if @receipts.row(number) is some(row) {
      1 <= number <= @receipts.size()
        and row.read(private_rows.read_as(row.owner)) is some(receipt)
        and @versions.row(receipt.version)?.wording.terms_of(receipt.purpose_id) is not none
    }
  }
}

pub proof fn new_state_is_valid() { claim State {}.is_valid() }

pub const database = saved_state.Database<State>.new()

// Users sign in with an email address that they've shown is theirs. Their session is in a cookie.
pub const store_options: saved_state.Options = saved_state.Options {
  // The store remembers each call that it saves for a day, in memory, even one that changes
  // nothing. This is enough for 5,000 invitations, or for all the receipts that one version allows
  // a customer.
  max_idempotency_keys_per_caller: 6_000,
  members: members.Options {
    token_transport: :cookie,
    names: :confirmed_emails,
    // So that an admin who leaves can be demoted or disabled by any other.
    top_role: Role.admin.rank(),
  },
}

pub State is saved_state.Stored {
  keeps_members = true
  keeps_jobs = true
  staff_role = Role.editor.rank()  // The lowest rank for an export that takes `Staff`.

  // This runs after every change, whichever mutation, job or sign-up made it. If a rule is broken,
  // nothing is saved.
  fn rules(before: State, after: State, edit tx: saved_state.Tx) {
    // A new table won't compile until it's listed here, as a reminder to give it a rule.
    State {
      names: _,
      receipt_names: _,
      past_names: _,
      versions: _,
      draft: _,
      name_changes: _,
      receipts: _,
      invitations: _,
      account_changes: _,
    } = after

    name_rules(before, after, edit tx)
    invitation_rules(before, after, edit tx)
    notice_rules(before, after, edit tx)
    receipt_rules(before, after, edit tx)
    disabling_rules(before, after, edit tx)

    // Each change keeps the rows valid by itself, and doesn't wait for a guard below to refuse it.
    if not tx.skips_proof {
      proved require if before.is_valid() { after.is_valid() }
    }
  }

  // This also runs on all the rows when a new release starts, as after restoring a backup.
  fn invariants(before: State, after: State, edit checks: saved_state.Checks) {
    State {
      names: _,
      receipt_names: _,
      past_names: _,
      versions,
      draft,
      name_changes: _,
      receipts,
      invitations: _,
      account_changes: _,
    } = after

    draft_ids_differ = draft.has_distinct_ids()
    checks.guard_rule("the draft's purposes have different ids", draft_ids_differ)

    ids_differ = versions.all_changes(
      before.versions,
      (_, _, version) => version?.wording.has_distinct_ids() != false,
    )
    checks.guard_rule("a version's purposes have different ids", ids_differ)

    versions_in_series = versions.all_changes(
      before.versions,
      (number, old_row, _) => old_row is none and 1 <= number <= versions.size(),
    )
    checks.guard_rule("versions are numbered 1, 2, 3 and so on", versions_in_series)

    receipts_in_series = receipts.all_changes(
      before.receipts,
      (number, old_row, _) => old_row is none and 1 <= number <= receipts.size(),
    )
    checks.guard_rule("receipts are numbered 1, 2, 3 and so on", receipts_in_series)

    has_wording = receipts.all_changes(before.receipts, (_, _, new_row) => {
      row = new_row else return true
      row.read(private_rows.read_as(row.owner)) is some(receipt)
        and after.terms_in(receipt.version, receipt.purpose_id) is not none
    })

    checks.guard_rule("a receipt's version has its purpose", has_wording)

    // The prover only looks at the guards that a step names.
    spec all_hold =
      draft_ids_differ and ids_differ and versions_in_series and receipts_in_series and has_wording
    proved require if before.is_valid() and checks.have_passed() { all_hold }
    proved require if before.is_valid() and checks.have_passed() { after.is_valid() }
  }
}

// ## The rules for each change
// Every rule is checked as the change is saved. One that's given to `keeps_rule` is also proved of
// every change that the server can make. state.tests breaks each of them on purpose.

fn name_rules(before: State, after: State, edit tx: saved_state.Tx) {
  State { names, name_changes, receipt_names, past_names, .. } = after
  is_editor = tx.role >= Role.editor.rank()

  only_own_name = names.all_changes(before.names, (member_id, _, _) => member_id == tx.user_id)
  tx.guard_rule("only editors can set someone else's name", only_own_name or is_editor)

  spares_staff = tx.role >= Role.admin.rank() or names.all_changes(before.names, (id, _, _) => {
    id == tx.user_id or tx.members.get(id) is not some(member) or member.role < Role.editor.rank()
  })

  tx.guard_rule("only admins can set another editor's or admin's name", spares_staff)

  is_counted = is_editor or names.all_changes(before.names, (id, old_name, new_name) => {
    old_name is none
      or new_name is none
      or old_name == new_name
      or after.name_change_count(id) > before.name_change_count(id)
  })

  tx.guard_rule("a customer's change of name is counted", is_counted)

  counts_up = name_changes.all_changes(before.name_changes, (id, _, _) => {
    after.name_change_count(id) == before.name_change_count(id) + 1
      and after.name_change_count(id) <= max_name_changes
  })

  kept_counts = tx.keeps_rule("a count of changes of name only goes up, to its limit", counts_up)
  proved require kept_counts

  former_names_stay = receipt_names.all_old_rows(before.receipt_names, _ => false)
    and past_names.all_old_rows(before.past_names, _ => false)
  kept_names = tx.keeps_rule("a former name is never changed or removed", former_names_stay)
  proved require kept_names
}

fn invitation_rules(before: State, after: State, edit tx: saved_state.Tx) {
  State { invitations, .. } = after

  has_backers = tx.members.new_roles().all(given => {
    tx.members.get(given.id)?.invited != true or invitations.get(given.id)?.backer_id == tx.user_id
  })

  tx.guard_rule("an invitation rests on whoever last set its role", has_backers)

  backers_serve = invitations.all_changes(before.invitations, (id, old_row, _) => {
    (some(invitation), some(member)) = (old_row, tx.members.get(id)) else return true
    if member.invited or member.role < Role.editor.rank() { return true }
    tx.members.get(invitation.backer_id) is some(backer)
      and backer.role >= Role.admin.rank()
      and not backer.disabled
  })

  tx.guard_rule("nobody accepts a role from an admin who has left", backers_serve)
}

fn notice_rules(before: State, after: State, edit tx: saved_state.Tx) {
  State { draft, versions, .. } = after
  is_editor = tx.role >= Role.editor.rank()

  kept_draft = tx.keeps_rule("only editors change the draft", is_editor or draft == before.draft)
  proved require kept_draft

  versions_stay = versions.all_old_rows(before.versions, _ => false)
  kept_versions = tx.keeps_rule("a published version is never changed or removed", versions_stay)
  proved require kept_versions

  editors_publish = versions.all_new_values(
    before.versions,
    version => version.editor_id,
    editor_id => is_editor and editor_id == tx.user_id,
  )
  kept_editors = tx.keeps_rule("only editors publish, each in their own name", editors_publish)
  proved require kept_editors

  is_the_draft = versions.all_new_values(
    before.versions,
    version => version.wording,
    wording => wording == before.draft,
  )
  kept_wording = tx.keeps_rule("a new version is the draft as it stood", is_the_draft)
  proved require kept_wording

  is_next_version =
    versions.all_changes(before.versions, (number, _, _) => number == before.versions.size() + 1)
  kept_version_order = tx.keeps_rule("a new version takes the next number", is_next_version)
  proved require kept_version_order
}

fn receipt_rules(before: State, after: State, edit tx: saved_state.Tx) {
  State { receipts, .. } = after

  receipts_stay = receipts.all_old_rows(before.receipts, _ => false)
  kept_receipts = tx.keeps_rule("a receipt is never changed or removed", receipts_stay)
  proved require kept_receipts

  is_next_receipt =
    receipts.all_changes(before.receipts, (number, _, _) => number == before.receipts.size() + 1)
  kept_receipt_order = tx.keeps_rule("a new receipt takes the next number", is_next_receipt)
  proved require kept_receipt_order

  is_own_answer = receipts.all_new_values(before.receipts, row => row.owner, id => id == tx.user_id)
  kept_own_answers = tx.keeps_rule("nobody answers for someone else", is_own_answer)
  proved require kept_own_answers

  answers_current = receipts.all_changes(before.receipts, (_, _, new_row) => {
    row = new_row else return true
    row.read(private_rows.read_as(row.owner)) is some(receipt)
      and receipt.version == after.current_number()
      and after.terms_in(receipt.version, receipt.purpose_id) is not none
  })

  kept_current = tx.keeps_rule("an answer is to a purpose in the current notice", answers_current)
  proved require kept_current

  within_allowance = receipts.all_changes(before.receipts, (_, _, new_row) => {
    row = new_row else return true
    receipt = row.read(private_rows.read_as(row.owner)) else return false
    before.answer_count(row.owner, receipt.purpose_id) < max_answers
      or (receipt.choice is :withdrew and before.last_said_yes(row.owner, receipt.purpose_id))
  })

  kept_allowance = tx.keeps_rule("no customer can fill the ledger", within_allowance)
  proved require kept_allowance
}

fn disabling_rules(before: State, after: State, edit tx: saved_state.Tx) {
  State { account_changes, receipts, .. } = after

  changes_stay = account_changes.all_old_rows(before.account_changes, _ => false)
  kept_changes = tx.keeps_rule("a disabling or an enabling is never changed", changes_stay)
  proved require kept_changes

  is_dated_now = account_changes.all_changes(before.account_changes, (_, _, new_row) => {
    change = new_row else return true
    change.changed_at == tx.now
      and change.version == after.current_number()
      and change.receipt_count == receipts.size()
  })

  kept_dates = tx.keeps_rule("a disabling or an enabling is never backdated", is_dated_now)
  proved require kept_dates
}
