// Saves when each account is disabled and enabled, since Stet's members only know how things stand.
import server/members { Member }
import server/rules
import ./state { AccountChange, State, database }

// Gives the oldest first, each with its number.
pub fn changes_to(db: State, member_id: Str) -> List<(Int, AccountChange)> {
  db.account_changes.all_with_key(it => it.member, member_id).to_list()
}

// Call this in the change that disables or enables an account. Doing either twice saves nothing.
pub fn note(edit db: State, member: Member, now: Moment) {
  if not is_news(db, member) { return }

  db.account_changes.insert(db.account_changes.size() + 1, AccountChange {
    member_id: member.id,
    is_disabled: member.disabled,
    changed_at: now,
    version: db.current_number(),
    receipt_count: db.receipts.size(),
  })
}

// Someone who is only invited has no cover to lose, and may yet be removed.
fn is_news(db: State, member: Member) -> Bool {
  was_disabled = changes_to(db, member.id).last()?.1.is_disabled == true
  not member.invited and member.disabled != was_disabled
}

// An account that an older release disabled counts as disabled from now. Later starts find none.
pub fn note_earlier_ones() {
  unnoted = database.members().list().items.filter(member => is_news(database.state(), member))
  if unnoted.is_empty() { return }

  database.change(rules.no_caller(), (db, tx) => {
    tx.allow_when_full()  // or else a full server couldn't start
    for member in unnoted { note(edit db, member, tx.now) }
  })
}
