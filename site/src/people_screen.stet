// The admin's list of accounts. For anyone else the query is refused, and they get the error page.
import icons { Icon }
import extra/data_table { DataTable }
import widgets/menus
import ../../src/people { Person }
import ./layout { Shell }
import ./people_forms { InviteDialog, RoleDialog }
import ../../src/dealerships

view PeopleScreen() at "/people" in Shell {
  live everyone = await Server.people.list()
  live dealerships = await Server.dealerships.list()
  live columns = [
    data_table.column("name", "Name", cell_class: "wrap", also_shows: ["email"]),
    data_table.column("position.role", "Role"),
    data_table.column("dealership", "Dealership", cell_class: "wrap"),
    data_table.actions_column("Actions"),
  ]
  live table =
    data_table.table(@everyone, person => person.id, @columns, default_sort: "position.role")
  var is_inviting = false
  var editing_id: Text? = none

  <title>"People"</title>
  <main class="flow">
    <header>
      <hgroup>
        <h1>"People"</h1>
        <p>"Someone who joins without an invitation sees nothing until you give them a role."</p>
      </hgroup>
      <button class="primary" on.click={@is_inviting = true}>
        <Icon name={icons.plus}/>"Invite someone"
      </button>
    </header>
    <DataTable table={@table} label="People">
      view cell(person, field) {
        match field {
          "name" => <div class="two-lines">
            <strong>{person.name}</strong><small>{person.email}</small>
          </div>
          "position.role" => <RoleBadges person={person}/>
          "actions" => if person.may_change {
            <PersonMenu person={person} on.change_role={@editing_id = person.id}/>
          }
          else => "{@table.cell_text(person, field)}"
        }
      }
    </DataTable>
  </main>
  if @is_inviting {
    <InviteDialog dealerships={@dealerships} on.close={@is_inviting = false}/>
  }
  if @everyone.first_where(it => it.id == @editing_id) is some(person) {
    <RoleDialog person={person} dealerships={@dealerships} on.close={@editing_id = none}/>
  }
}

view RoleBadges(person: Person) {
  <div class="badges">
    <span class="badge" class.warning={person.position.role is :waiting}>
      {person.position.role.label}
    </span>
    if person.is_invited { <span class="badge primary">"Invited"</span> }
    if person.is_disabled { <span class="badge danger">"Disabled"</span> }
  </div>
}

view PersonMenu(person: Person, on.change_role) {
  <menus.Menu class="ghost icon" aria-label="Manage {person.email}">
    view label() { <Icon name={icons.ellipsis}/> }
    <menus.MenuItem on.click={on.change_role()}>"Change role"</menus.MenuItem>
    <menus.MenuItem on.click={await Server.people.set_disabled(person.id, not person.is_disabled)}>
      if person.is_disabled { "Enable" } else { "Disable" }
    </menus.MenuItem>
    if person.is_invited {
      <menus.MenuItem on.click={await Server.people.withdraw(person.id)}>
        "Withdraw invitation"
      </menus.MenuItem>
    }
  </menus.Menu>
}
