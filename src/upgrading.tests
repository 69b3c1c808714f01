// Starting on data that an earlier release saved.
import test_tabs
import time
import server/members
import server/password_reset
import server/private_rows { Private }
import server/rules
import server/saved_state
import server/scenarios { start }
import server/store
import ../share/samples { newsletter }
import ../share/wording { Opening, Purpose, Terms, Wording }
import ./helpers { admin, id_of, invited, listed, restart, send_invitation }
import ./main { play_with }
import ./people
import ./roles { Role }
import ./state { Receipt, ReceiptIndexes, UserName, Version }
import ./story { go_to, record_lines, record_tab, set_disabled_on, standings_at }

with scenarios

// Some of what was saved before invitations and disablings were.
type EarlierState {
  names: store.Table<Text, UserName> = store.Table(),
  versions: store.Table<Int, Version> = store.Table(),
  receipts: store.Table<Int, Private<Receipt>, store.InMemory, ReceiptIndexes> = store.Table(),
}

EarlierState is store.Tables

EarlierState is saved_state.Stored {
  keeps_members = true
  keeps_jobs = true
  fn rules(_before: EarlierState, _after: EarlierState, edit _tx: saved_state.Tx) {}
}

const earlier_database = saved_state.Database<EarlierState>.new()

type EarlierData = disabled_customer | invitations

fn save(earlier: EarlierData) {
  with saved_state.Store = earlier_database.open(state.store_options) {
    match earlier {
      :disabled_customer => save_disabled_customer()
      :invitations => save_invitations()
    }
  }
}

// Saves as the earlier release did, and then runs this one. Returns the exit code.
fn start_on(earlier: EarlierData) -> u8 {
  save(earlier) catch _ { return 1 }
  main.main()
}

// ## Data from before disablings were saved

fn noon(day: Str) -> Moment { time.parse("2027-{day}T12:00:00Z") else never }

// Gil agreed to Mail on 2 March, and has since been disabled.
fn save_disabled_customer() {
  password = members.hash_password("a-password", earlier_database)
  earlier_database.change(rules.no_caller(), (db, tx) => {
    wording = Wording {
      opening: Opening { title: "Notice", introduction: "Hello." },
      purposes: [Purpose { id: "mail", terms: Terms { ..newsletter, title: "Mail" } }],
    }

    version = Version { wording, summary: "First.", published_at: noon("03-01"), editor_id: "ed" }
    db.versions.insert(1, version)
    gil = members.add_account(edit tx, "gil@example.com", password, earlier_database)
    db.names.insert(gil.id, "gil")
    yes = Receipt { version: 1, purpose_id: "mail", choice: :agreed, answered_at: noon("03-02") }
    db.receipts.insert(1, Private(gil.id, yes))
    members.disable(edit tx, gil.id, members.allowed_by_app(), earlier_database)
  })
}

// The scene's restart is on 22 March, when the data is already there.
fn start_with_disabled_customer() -> u8 {
  if Clock.now() < noon("03-21") { start_on(:disabled_customer) } else { main.main() }
}

test "Gil counts as disabled from this release's first start" with test_tabs {
  play_with(start_with_disabled_customer, autostart: false, () => {
    go_to("03-20")
    start([])
    go_to("03-22")
    restart()
    expect standings_at("03-21T12:00", "mail").is_empty()
    set_disabled_on("03-25", "gil", false)
    expect standings_at("03-21T12:00", "mail").is_empty()
    expect standings_at("03-02T12:00", "mail") == [("gil", :covered)]
    expect standings_at("03-02T11:59", "mail").is_empty()
    expect record_lines(record_tab("gil"))[2..] == [
      "From Mar 2", "Receipt No. 000001", "Until Mar 20", "Account disabled",
      "From Mar 25", "Receipt No. 000001", "Still covered",
    ]
  })
}

// ## Invitations from before their senders were saved

// Invites Di as an editor and Eve as a customer.
fn save_invitations() {
  earlier_database.change(rules.no_caller(), (db, tx) => {
    for (name, role) in [("di", Role.editor), ("eve", Role.customer)] {
      by_app = members.allowed_by_app()
      member = password_reset.invite(edit tx, "{name}@example.com", by_app, earlier_database)
      members.set_role(edit tx, member.id, role.rank(), by_app, earlier_database)
      db.names.insert(member.id, name)
    }
  })
}

fn start_with_invitations() -> u8 { start_on(:invitations) }

test "an editor's invitation with no known sender goes when any admin does, and no sooner" {
  play_with(start_with_invitations, () => {
    (first, (_, bea_id), (_, flo_id)) = (admin(), invited("bea", :admin), invited("flo", :editor))
    _ = send_invitation(first, "cy", :admin)
    for id in [flo_id, id_of(first, "cy")] {
      first.send(Server.people.set_disabled(id, true))
      first.send(Server.people.set_role(id, :customer))
    }

    first.send(Server.people.set_role(bea_id, :admin))
    first.send(Server.people.set_disabled(bea_id, false))
    expect listed(first).has("di: editor") and listed(first).has("eve: customer")

    is_taken_over = each(false, true)
    if is_taken_over {
      first.send(Server.people.set_role(id_of(first, "di"), :editor))
    }

    first.send(
      each(Server.people.set_disabled(bea_id, true), Server.people.set_role(bea_id, :editor))
    )
    expect listed(first).has("di: editor") == is_taken_over and listed(first).has("eve: customer")
  })
}
