// The librarians' list of accounts. For anyone else the query is refused, and they get the error
// page.
import avatar { Avatar }
import fields
import icons { Icon }
import locale
import extra/data_table
import widgets/menus
import widgets/toasts
import ../../share/reading_order { isolated }
import ../../src/account
import ../../src/people { Lowered, Person }
import ../../src/roles { Role }
import ./layout { Field, Shell }

data PersonRow { id: Text, name: Text, email: Text, role: Role, account: Text }

PersonRow is fields.Fields

fn PersonRow.new(person: Person) -> PersonRow {
  state = if person.is_disabled {
    "Disabled"
  } else if person.is_invited {
    "Invited"
  } else {
    "Active"
  }

  PersonRow {
    id: person.id,
    name: person.name,
    email: person.email,
    role: person.role,
    account: state,
  }
}

view PeopleScreen() at "/people" in Shell {
  live everyone = await Server.people.list()
  live is_admin = await Server.account.is_admin()
  live columns = [
    data_table.column("name", "Name"),
    data_table.column("email", "Email"),
    data_table.column("role", "Role", filter: true),
    data_table.column("account", "Account"),
    data_table.actions_column("Manage"),
  ]
  live table = data_table.table(
    @everyone.map(it => PersonRow(it)),
    row => row.id,
    @columns,
    default_sort: "name",
  )

  <title>"People · Seed Pool"</title>
  <h1>"People"</h1>
  <data_table.DataTable table={@table} label="Accounts">
    view cell(row, field) {
      match field {
        "name" => <span class="row"><Avatar name={row.name}/><b>{isolated(row.name)}</b></span>
        "actions" => if @everyone.first_where(it => it.id == row.id and it.may_change)
            is some(person) {
          <PersonMenu person={person} is_admin={@is_admin}/>
        }
        else => "{isolated(@table.cell_text(row, field))}"
      }
    }
  </data_table.DataTable>
  <h2>"Invite someone"</h2>
  <InviteForm is_admin={@is_admin}/>
}

view InviteForm(is_admin: Bool) {
  <form
    class="card short-form"
    on.submit={
      await Server.people.invite(form)
      form.reset()
    }
  >
    <Field label="Their name" name="name" required autocomplete="off"/>
    <Field label="Their email" name="email" type="email" required autocomplete="off"/>
    <label>
      "Their role"
      <select name="role">
        for role in Role.all.filter(it => is_admin or it is :grower) key role {
          <option value={role}>{role.name}</option>
        }
      </select>
    </label>
    if is_admin {
      <p class="muted">"An admin can demote or disable any other admin, including you."</p>
    }
    <button class="primary">"Invite"</button>
  </form>
}

view PersonMenu(person: Person, is_admin: Bool) {
  <menus.Menu class="ghost icon" aria-label="Manage {isolated(person.email)}">
    view label() { <Icon name={icons.ellipsis}/> }
    for role in Role.all.filter(it => is_admin and it != person.role) key role {
      <menus.MenuItem on.click={tell_of(await Server.people.set_role(person.id, role))}>
        "Make {role.name}"
      </menus.MenuItem>
    }
    <menus.MenuItem
      on.click={tell_of(await Server.people.set_disabled(person.id, not person.is_disabled))}
    >
      if person.is_disabled { "Enable" } else { "Disable" }
    </menus.MenuItem>
    if person.is_invited {
      <menus.MenuItem on.click={await Server.people.withdraw(person.id)}>
        "Withdraw the invitation"
      </menus.MenuItem>
    }
  </menus.Menu>
}

// The notice stays until it's dismissed, since the admin may want to work through it.
fn tell_of(lowered: [Lowered]) {
  if lowered.is_empty() { return }
  names = locale.list(lowered.map(it => Text("{isolated(it.name)} ({isolated(it.email)})")))
  words: Text = if lowered.size == 1 {
    "This invitation was lowered to grower: {names}. Its link still works"
  } else {
    "These invitations were lowered to grower: {names}. Their links still work"
  }

  toasts.show("{words}, and you can give a role again.", kind: :warning, duration: 0s)
}
