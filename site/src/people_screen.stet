// The editors' list of accounts. For anyone else the query is refused, and they get the error page.
import icons { Icon }
import extra/data_table { DataTable }
import widgets/menus { Menu, MenuItem }
import widgets/toasts
import ../../src/account
import ../../src/people { Person }
import ../../src/roles { Role }
import ./layout { CarefulDialog, Field, Shell }

view PeopleScreen() at "/people" in Shell {
  live everyone = await Server.people.list()
  live is_admin = await Server.account.is_admin()
  live columns = [
    data_table.column("name", "Name"),
    data_table.column("email", "Email"),
    data_table.column("role", "Role", filter: true),
    data_table.actions_column("Changes"),
  ]
  live table = data_table.table(@everyone, person => person.id, @columns, default_sort: "name")
  var is_inviting = false
  var correcting_id: Text? = none

  <title>"People"</title>
  <header>
    <hgroup>
      <h1>"People"</h1>
      <p>"Someone whose account is disabled can't sign in, and isn't covered for anything."</p>
    </hgroup>
    <button class="primary" on.click={@is_inviting = true}>"Invite someone"</button>
  </header>
  if @is_admin {
    <p class="alert">
      "An open invitation as an editor or an admin is canceled for good if the admin who last sent it or set its role is disabled or demoted."
    </p>
  }
  <DataTable table={@table} label="People">
    view cell(person, field) {
      if field == "actions" {
        if person.may_change {
          <PersonMenu person={person} is_admin={@is_admin} on.correct={@correcting_id = person.id}/>
        }
      } else if field == "name" {
        <span class="person">
          <a href="/record/{person.id}">{person.name}</a>
          if person.is_invited { <span class="badge">"Invited"</span> }
          if person.is_disabled { <span class="badge danger">"Disabled"</span> }
        </span>
      } else {
        "{@table.cell_text(person, field)}"
      }
    }
  </DataTable>
  if @is_inviting {
    <InviteDialog is_admin={@is_admin} on.close={@is_inviting = false}/>
  }
  if @correcting_id is some(id) and @everyone.first_where(it => it.id == id) is some(person) {
    <NameDialog person={person} on.close={@correcting_id = none}/>
  }
}

view PersonMenu(person: Person, is_admin: Bool, on.correct) {
  <Menu class="ghost icon" aria-label="Change {person.email}">
    view label() { <Icon name={icons.ellipsis}/> }
    <MenuItem on.click={on.correct()}>"Correct the name"</MenuItem>
    for role in Role.all.filter(it => is_admin and it != person.role) key role {
      <MenuItem on.click={await Server.people.set_role(person.id, role)}>
        "Make {role.name}"
      </MenuItem>
    }
    <MenuItem on.click={await Server.people.set_disabled(person.id, not person.is_disabled)}>
      if person.is_disabled { "Enable" } else { "Disable" }
    </MenuItem>
    if person.is_invited {
      <MenuItem on.click={await Server.people.withdraw(person.id)}>
        "Cancel the invitation"
      </MenuItem>
    }
  </Menu>
}

view NameDialog(person: Person, on.close) {
  <CarefulDialog label="Name of {person.email}" form_id="correction" on.close={on.close()}>
    // allow(unchecked-edit): the later of two saves stands, and the form has just that one field.
    <form
      id="correction"
      key={person.id}
      on.submit={
        await Server.people.correct_name(person.id, form)
        toasts.show("The name has been saved.", kind: :success)
        on.close()
      }
    >
      <hgroup><h2>"Correct the name"</h2><p>{person.email}</p></hgroup>
      <Field label="Their name" name="name" value={person.name} autocomplete="off"/>
      <p class="muted">
        "Earlier receipts, and Coverage at a past time, keep the name that they had."
      </p>
      <footer>
        <button type="button" on.click={on.close()}>"Cancel"</button>
        <button class="primary">"Save name"</button>
      </footer>
    </form>
  </CarefulDialog>
}

view InviteDialog(is_admin: Bool, on.close) {
  <CarefulDialog label="Invitation" form_id="invitation" on.close={on.close()}>
    <form
      id="invitation"
      on.submit={
        await Server.people.invite(form)
        toasts.show("The invitation is on its way.", kind: :success)
        on.close()
      }
    >
      <h2>"Send an invitation"</h2>
      <Field label="Their name" name="name" required autocomplete="off"/>
      <Field label="Their email" name="email" type="email" required autocomplete="off"/>
      <label>
        "Their role"
        <select name="role">
          for role in Role.all.filter(it => is_admin or it is :customer) key role {
            <option value={role}>{role.name}</option>
          }
        </select>
      </label>
      if is_admin {
        <p class="muted">"An admin can demote or disable any other admin, including you."</p>
      }
      <footer>
        <button type="button" on.click={on.close()}>"Cancel"</button>
        <button class="primary">"Invite"</button>
      </footer>
    </form>
  </CarefulDialog>
}
