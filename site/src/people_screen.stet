// The administrators' list of accounts.
import avatar { Avatar }
import icons { Icon }
import extra/data_table
import widgets/dialog
import widgets/menus
import ../../src/people { Person }
import ../../src/roles { Role }
import ./layout { Field }
import ./shell { Shell }

view PeopleScreen() at "/people" in Shell {
  live everyone = await Server.people.list()
  live columns = [
    data_table.column("name", "Name"),
    data_table.column("email", "Email"),
    data_table.column("role", "Role"),
    data_table.actions_column("Changes"),
  ]
  live table = data_table.table(@everyone, person => person.id, @columns, default_sort: "name")
  var is_inviting = false

  <title>"People"</title>
  <header>
    <hgroup>
      <h1>"People"</h1>
      <p>
        "Everyone can claim for a trip. Approvers also decide claims, and administrators also set the rates."
      </p>
    </hgroup>
    <button class="primary" on.click={@is_inviting = true}>
      <Icon name={icons.plus}/>"Invite someone"
    </button>
  </header>
  if @is_inviting { <InvitationForm on.close={@is_inviting = false}/> }
  <data_table.DataTable table={@table} label="People">
    view cell(person, field) {
      match field {
        "name" => <NameCell person={person}/>
        "email" => "{person.email}"
        "role" => "{person.role.title}"
        else => if person.may_change { <PersonMenu person={person}/> }
      }
    }
  </data_table.DataTable>
}

view NameCell(person: Person) {
  <span class="person">
    <Avatar name={person.name}/>
    <span>{person.name}</span>
    if person.is_invited { <span class="badge primary">"Invited"</span> }
    if person.is_disabled { <span class="badge">"Disabled"</span> }
  </span>
}

view PersonMenu(person: Person) {
  <menus.Menu class="ghost icon" aria-label="Change {person.email}">
    view label() { <Icon name={icons.ellipsis}/> }
    for role in Role.all.filter(it => it != person.role) key role {
      <menus.MenuItem on.click={Server.people.set_role(person.id, role)}>
        "Make {role.title.lower_ascii()}"
      </menus.MenuItem>
    }
    <menus.MenuItem on.click={Server.people.set_disabled(person.id, not person.is_disabled)}>
      if person.is_disabled { "Enable" } else { "Disable" }
    </menus.MenuItem>
    if person.is_invited {
      <menus.MenuItem on.click={Server.people.withdraw(person.id)}>
        "Withdraw the invitation"
      </menus.MenuItem>
    }
  </menus.Menu>
}

view InvitationForm(on.close) {
  <dialog.AlertDialog aria-label="Invitation" on.close={on.close()}>
    <form
      on.submit={
        await Server.people.invite(form)
        on.close()
      }
    >
      <h2>"Invite someone"</h2>
      <Field label="Their name" name="name" required autocomplete="off"/>
      <Field label="Their email" name="email" type="email" required autocomplete="off"/>
      <label>
        "Their role"
        <select name="role">
          for role in Role.all key role { <option value={role}>{role.title}</option> }
        </select>
      </label>
      <p class="muted">"An administrator can demote or disable any other, including you."</p>
      <footer>
        <button type="button" on.click={on.close()}>"Cancel"</button>
        <button class="primary">"Invite"</button>
      </footer>
    </form>
  </dialog.AlertDialog>
}
