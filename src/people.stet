// What editors and admins do to other people's accounts. Each can change those of a lower rank, and
// admins can also demote or disable each other. Nobody can change their own, so an admin is always
// left.
//
// Nothing here sets a password or an address, since whoever can do that can sign in as anyone, and
// read what's private to them. People choose their own passwords, by a link that's mailed to them.
import calls
import fields
import server/backend { After, Staff, Tx, User }
import server/members
import server/password_reset
import ./access
import ./account_mail
import ./disablings
import ./invitations
import ./naming
import ./roles
import ./roles { Role }
import ./state { OpenInvitation, State, UserName, database }

// If the role went to whoever joined first, a stranger could take over a new server. If no admin
// can sign in, a new ADMIN_EMAIL adds another, who can then disable the old ones.
pub fn add_first_admin() {
  members.add_admin_from_env_with(
    "ADMIN_EMAIL",
    "ADMIN_PASSWORD",
    database,
    Role.admin.rank(),
    (draft, admin) => { draft.state.names.insert(admin.id, "Admin") },
  )
}

pub data Person {
  key id: Text,
  name: Text,
  email: Text,
  role: Role,
  is_invited: Bool,
  is_disabled: Bool,
  may_change: Bool,
}

pub Person is fields.Fields

export query list(staff: Staff) -> List<Person> {
  database.members().list().items.map(member => Person {
    id: member.id,
    name: naming.present(database.state(), member.id),
    email: member.name,
    role: roles.with_rank(member.role),
    is_invited: member.invited,
    is_disabled: member.disabled,
    may_change: access.may_change(User.of_staff(staff), member),
  })
}

// Adds a member, and mails them a link. Until they've used it, inviting them again sends a new one.
// Checking the mail settings needs a port, which a transaction can't use. So this returns `After`,
// and Invitation's `save` is the transaction.
export mutation invite(_: Staff, name: UserName, email: Text, role: Role) -> After<Invitation, ()> {
  account_mail.check_can_send()
  After(Invitation { name, email, role })
}

data Invitation { name: UserName, email: Text, role: Role }

Invitation is backend.Change {
  fn save(self, staff: Staff, edit db: State, edit tx: Tx) {
    if @role is not :customer { roles.check_at_least(staff.role, :admin) }
    member = password_reset.invite(edit tx, @email, members.as_staff(staff), database)
    members.set_role(edit tx, member.id, @role.rank(), members.as_staff(staff), database)

    // This needs no `naming.rename`. `invite` fails for anyone who has accepted, so this person has
    // never answered, and no receipt or past view has a name of theirs to keep.
    db.names.put(member.id, @name)
    expires_at = tx.now + invitations.lifetime
    db.invitations.put(member.id, OpenInvitation { backer_id: tx.user_id, expires_at })
  }
}

// Removes someone who hasn't accepted, which ends their link and frees their address.
export mutation withdraw(staff: Staff, edit db: State, edit tx: Tx, id: Text) {
  invitations.cancel(edit db, edit tx, id, members.as_staff(staff))
}

export mutation set_role(staff: Staff, edit db: State, edit tx: Tx, id: Text, role: Role) {
  roles.check_at_least(staff.role, :admin)
  was_admin = is_admin(tx, id)
  members.set_role(edit tx, id, role.rank(), members.as_staff(staff), database)
  if tx.members.get(id)?.invited == true {
    expires_at = db.invitations.get(id)?.expires_at
    db.invitations.put(id, OpenInvitation { backer_id: tx.user_id, expires_at })
  } else if was_admin and role is not :admin {
    invitations.cancel_resting_on(edit db, edit tx, id, members.as_staff(staff))
  }
}

export mutation correct_name(staff: Staff, edit db: State, edit tx: Tx, id: Text, name: UserName) {
  claim succeeds
    == ((old tx).members.get(id) is some(them) and access.may_change(User.of_staff(staff), them))
  claim if succeeds {
    db.names.row(id) == name and db.names.differs_only_at(old db.names, id)
  }

  claim identical(tx.members, (old tx).members) and identical(db.name_changes, old db.name_changes)

  member = tx.members.get(id) else fail calls.not_found("That person can't be found.")
  if not access.may_change(User.of_staff(staff), member) {
    fail calls.forbidden("You aren't allowed to do that.")
  }

  naming.rename(edit db, id, name, tx.now)
}

// For someone who has left. They're signed out and can't sign in, and their rows stay.
export mutation set_disabled(
  staff: Staff,
  edit db: State,
  edit tx: Tx,
  id: Text,
  is_disabled: Bool,
) {
  if is_disabled {
    members.disable(edit tx, id, members.as_staff(staff), database)
    if is_admin(tx, id) {
      invitations.cancel_resting_on(edit db, edit tx, id, members.as_staff(staff))
    }
  } else {
    members.enable(edit tx, id, members.as_staff(staff), database)
    _ = db.invitations.update(id, invitation => { invitation.is_held = false })
  }

  if tx.members.get(id) is some(member) { disablings.note(edit db, member, tx.now) }
}

// Someone who has only been invited as an admin isn't one yet.
fn is_admin(tx: Tx, id: Str) -> Bool {
  tx.members.get(id) is some(member) and member.role >= Role.admin.rank() and not member.invited
}
