// The supervisors' list of accounts. For anyone else the query is refused, and they get the error
// page.
import fields
import icons { Icon }
import extra/data_table { DataTable }
import ../../src/people { Person }
import ../../src/roles { Role }
import ./layout { Shell }
import ./people_actions { InviteDialog, PersonMenu }

data PersonRow { id: Text, name: Text, email: Text, role: Role, status: Text }

PersonRow is fields.Fields

const columns: List<data_table.Column> = [
  data_table.column("name", "Name"),
  data_table.column("email", "Email"),
  data_table.column("role", "Role", filter: true),
  data_table.column("status", "Status", filter: true),
  data_table.actions_column("Actions"),
]

view PeopleScreen() at "/people" in Shell {
  live everyone = await Server.people.list()
  live table =
    data_table.table(@everyone.map(row_for), row => row.id, columns, default_sort: "name")
  var is_inviting = false

  <title>"People"</title>
  <header>
    <hgroup>
      <h1>"People"</h1>
      <p>"Everyone who can sign in. To link a guardian to a child, go to Children."</p>
    </hgroup>
    <button class="primary" on.click={@is_inviting = true}>
      <Icon name={icons.mail_plus}/>"Invite someone"
    </button>
  </header>
  <DataTable table={@table} label="People">
    view cell(row, field) {
      if field != "actions" {
        "{@table.cell_text(row, field)}"
      } else if @everyone.first_where(it => it.id == row.id) is some(person) {
        <PersonMenu person={person}/>
      }
    }
  </DataTable>
  if @is_inviting { <InviteDialog on.close={@is_inviting = false}/> }
}

fn row_for(person: Person) -> PersonRow {
  status = if person.is_disabled {
    "Disabled"
  } else if person.is_invited {
    "Invited"
  } else {
    "Active"
  }

  PersonRow { id: person.id, name: person.name, email: person.email, role: person.role, status }
}
