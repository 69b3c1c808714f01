// How an open invitation ends. Its addressee is a member who has no password yet.
import server/backend { Tx }
import server/members { Permission }
import ./roles { Role }
import ./state { State, database }

// Ends the link and frees the address. This fails for someone who has accepted.
pub fn cancel(edit db: State, edit tx: Tx, id: Str, permission: Permission) {
  members.withdraw_invitation(edit tx, id, permission, database)
  db.names.remove(id)
  db.invitations.remove(id)
}

// Cancels the invitations as an editor or an admin that rest on this admin, or on nobody known.
// Those last have no row, so this goes through the members.
pub fn cancel_resting_on(edit db: State, edit tx: Tx, admin_id: Str, permission: Permission) {
  offers = tx.members.list().items.filter(it => it.invited and it.role >= Role.editor.rank())
  for invitee in offers {
    if db.invitations.get(invitee.id) is some(known) and known.backer_id != admin_id { continue }
    cancel(edit db, edit tx, invitee.id, permission)
  }
}
