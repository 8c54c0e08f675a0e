// The staff's list of accounts. For anyone else the query is refused, and they get the error page.
import icons { Icon }
import extra/data_table { DataTable }
import widgets/menus { Menu, MenuItem }
import widgets/toasts
import ../../src/account
import ../../src/people { Person }
import ../../src/roles { Role }
import ./layout { Shell }
import ./people_dialogs { Invitation, Renaming }

const columns = [
  data_table.column("name", "Name", cell_class: "typed"),
  data_table.column("email", "Email", cell_class: "typed"),
  data_table.column("phone", "Phone", cell_class: "typed"),
  data_table.column("role", "Role", filter: true),
  data_table.actions_column("Change"),
]

view PeopleScreen() at "/people" in Shell {
  live everyone = await Server.people.list()
  live me = await Server.account.me()
  live gives_roles = @me.may.has(:give_roles)
  live table = data_table.table(@everyone, person => person.id, columns, default_sort: "name")
  var is_inviting = false

  <title>"People"</title>
  <header>
    <h1>"People"</h1>
    <button class="primary" on.click={@is_inviting = true}>
      <Icon name={icons.user_plus}/>"Invite someone"
    </button>
  </header>
  <DataTable table={@table} label="People">
    view cell(person, field) {
      match field {
        "name" => <PersonName person={person}/>
        "actions" => if person.may_change {
          <AccountMenu person={person} gives_roles={@gives_roles}/>
        }
        else => "{@table.cell_text(person, field)}"
      }
    }
  </DataTable>
  if @is_inviting {
    <Invitation gives_roles={@gives_roles} on.close={@is_inviting = false}/>
  }
}

view PersonName(person: Person) {
  // As its cell's first element, a badge would be pulled back over the end of the name.
  <span>{person.name}</span> " "
  if person.is_disabled {
    <span class="badge danger">"Disabled"</span>
  } else if person.is_invited {
    <span class="badge">"Invited"</span>
  }
}

view AccountMenu(person: Person, gives_roles: Bool) {
  var is_renaming = false

  fn send_new_link() {
    await Server.people.send_new_link(person.id)
    toasts.show("A new link is on its way to {person.email}.", kind: :success)
  }

  <Menu class="ghost icon small" aria-label="Change {person.email}">
    view label() { <Icon name={icons.ellipsis}/> }
    <MenuItem on.click={@is_renaming = true}>"Rename"</MenuItem>
    for role in Role.all.filter(it => gives_roles and it != person.role) key role {
      <MenuItem on.click={await Server.people.set_role(person.id, role)}>
        "Make {role.name}"
      </MenuItem>
    }
    <MenuItem on.click={await Server.people.set_disabled(person.id, not person.is_disabled)}>
      if person.is_disabled { "Enable" } else { "Disable" }
    </MenuItem>
    if person.is_invited and not person.is_disabled {
      <MenuItem on.click={await send_new_link()}>"Send a new link"</MenuItem>
    }
    if person.is_invited {
      <MenuItem on.click={await Server.people.withdraw(person.id)}>
        "Delete the invitation"
      </MenuItem>
    }
  </Menu>
  if @is_renaming {
    <Renaming person={person} on.close={@is_renaming = false} key={person.id}/>
  }
}
