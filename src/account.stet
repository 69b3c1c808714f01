// Joining, signing in, and a user's own account.
import calls
import server/backend { Password, Session, Tx, User }
import ./access
import ./account_mail
import ./naming
import ./roles { Role }
import ./state { State, UserName, database }

export query my_name(user: User, db: State) -> Text { naming.present(db, user.id) }

export mutation change_name(user: User, edit db: State, edit tx: Tx, name: UserName) {
  spec counts = user.role < Role.editor.rank() and (old db).names.row(user.id) != name
  spec made = (old db).name_change_count(user.id)
  claim fails == (counts and made >= 10)
  claim if fails {
    identical(db, old db)
  } else {
    db.names.row(user.id) == name
      and db.names.differs_only_at(old db.names, user.id)
      and db.name_change_count(user.id) == made + if counts { 1 } else { 0 }
      and db.name_changes.differs_only_at(old db.name_changes, user.id)
  }

  claim identical(tx.members, (old tx).members)

  naming.change_own(edit db, user, name, tx.now)
}

pub data Profile { name: Text, is_editor: Bool }

// This is none for a visitor, who can still read the notice.
export query profile(user: User?, db: State) -> Profile? by anyone {
  known = try user
  Profile { name: naming.present(db, known.id), is_editor: access.is_editor(known) }
}

export query is_admin(user: User) -> Bool { user.role >= Role.admin.rank() }

// The page calls this twice: the first call mails a code, and the second brings it. Without that, a
// stranger could take someone's address, and answer in their name.
export mutation join(
  edit session: Session,
  name: UserName,
  email: Text,
  password: Password,
  code: Text?,
) by anyone {
  safe to repeat

  account_mail.check_can_send()
  backend.sign_up_with_code(edit session, email, password, code, database, (draft, user) => {
    draft.state.names.insert(user.id, name)
  })
}

export mutation sign_in(edit session: Session, email: Text, password: Password) by anyone {
  safe to repeat

  backend.sign_in(edit session, email, password, database)
}

export mutation change_password(
  edit session: Session,
  user: User,
  old_password: Password,
  new_password: Password,
) {
  backend.change_password(edit session, user, old_password, new_password, database, (_, _) => {})
}
