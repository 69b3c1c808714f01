// What the server saves, and the rules that it follows. Rows are held in memory, and each change is
// synced to a log on disk before the reply is sent.
import server/members
import server/saved_state
import server/store
import ../share/wording { Explanation, Opening, Wording }
import ./roles { Role }

// A form shows the message that follows each `where`.
pub type UserName = Text
  where not it.is_blank() and it.char_count() <= 100, "Enter a name of up to 100 characters."

// `summary` is the editor's own account of what changed.
pub data Version { wording: Wording, summary: Explanation, published_at: Moment, editor_id: Text }

const first_opening = Opening {
  title: "Privacy notice",
  introduction: "We'd like to use your data for the purposes below. Each is your choice, and you can change your mind at any time.",
}

pub type State {
  // By user id. Show these to others, and not email addresses.
  pub names: store.Table<Text, UserName> = store.Table(),
  pub versions: store.Table<Int, Version> = store.Table(),  // by number
  pub draft: Wording = Wording { opening: first_opening, purposes: [] },
}

pub State is store.Tables

// The number of the version that's in force, which is 0 until the first is published.
pub fn State.current_number(self) -> Int { @versions.size() }

pub fn State.current_wording(self) -> Wording? { @versions.get(@current_number())?.wording }

pub const database = saved_state.Database<State>.new()

// Users sign in with an email address that they've shown is theirs. Their session is in a cookie.
pub const store_options: saved_state.Options = saved_state.Options {
  members: members.Options {
    token_transport: :cookie,
    names: :confirmed_emails,
    // So that an admin who leaves can be removed by another. Any admin can then demote or disable
    // the rest, so say that in your README.
    top_role: Role.admin.rank(),
  },
}

pub State is saved_state.Stored {
  keeps_members = true
  keeps_jobs = true
  staff_role = Role.editor.rank()  // The lowest rank for an export that takes `Staff`.

  // This runs after every change, whichever mutation, job or sign-up made it. If a rule is broken,
  // nothing is saved. To add a rule, copy one of these, and test it in state.tests.
  fn rules(before: State, after: State, edit tx: saved_state.Tx) {
    // A new table won't compile until it's listed here. Give it a rule, or write `name: _`.
    State { names, versions, draft } = after
    is_editor = tx.role >= Role.editor.rank()

    only_own_name = names.all_changes(before.names, (member_id, _, _) => member_id == tx.user_id)
    tx.guard_rule("only editors can set someone else's name", only_own_name or is_editor)

    kept_draft = tx.keeps_rule("only editors change the draft", is_editor or draft == before.draft)
    proved require kept_draft

    versions_stay = versions.all_old_rows(before.versions, _ => false)
    kept_versions = tx.keeps_rule("a published version is never changed or removed", versions_stay)
    proved require kept_versions

    editors_publish = versions.all_new_values(
      before.versions,
      version => version.editor_id,
      editor_id => is_editor and editor_id == tx.user_id,
    )
    kept_editors = tx.keeps_rule("only editors publish, each in their own name", editors_publish)
    proved require kept_editors

    is_next_version =
      versions.all_changes(before.versions, (number, _, _) => number == before.versions.size() + 1)
    kept_version_order = tx.keeps_rule("a new version takes the next number", is_next_version)
    proved require kept_version_order
  }
}
