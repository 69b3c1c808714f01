// How an open invitation ends. Its addressee is a member who has no password yet.
import server/backend { Tx }
import server/jobs
import server/members { Permission }
import ./roles { Role }
import ./state { State, database }

pub const lifetime = 24h * 7

pub fn add_upkeep(edit router: backend.Router) {
  router.background(
    () => jobs.when_due(database, db => db.invitations.times(it => it.expires), expire)
  )

  // `expire` has no caller, so it may not remove a name. This runs as the member who was removed.
  members.on_removed(edit router, database, (db, _, id) => db.names.remove(id))
}

fn expire(edit db: State, edit tx: Tx, id: Str) {
  // Whoever disabled an invitation meant to keep its addressee out.
  claim if (old tx).members.get(id)?.disabled == true { members.withdraw_invitation never called }

  if tx.members.get(id)?.disabled == true {
    _ = db.invitations.update(id, invitation => { invitation.is_held = true })
  } else {
    cancel(edit db, edit tx, id, members.allowed_by_app())
  }
}

// Ends the link and frees the address. This fails for someone who has accepted.
pub fn cancel(edit db: State, edit tx: Tx, id: Str, permission: Permission) {
  members.withdraw_invitation(edit tx, id, permission, database)
  db.invitations.remove(id)
}

// Cancels the invitations as an editor or an admin that rest on this admin, or on nobody known.
// Those last have no row, so this goes through the members.
pub fn cancel_resting_on(edit db: State, edit tx: Tx, admin_id: Str, permission: Permission) {
  offers = tx.members.list().items.filter(it => it.invited and it.role >= Role.editor.rank())
  for invitee in offers {
    if db.invitations.get(invitee.id) is some(known) and known.backer_id != admin_id { continue }
    cancel(edit db, edit tx, invitee.id, permission)
  }
}
