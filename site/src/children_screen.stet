// Where a supervisor keeps the list of children, and says who their guardians are.
import fields
import icons { Icon }
import extra/data_table { DataTable }
import ../../src/children { ListedChild }
import ../../src/groups { ListedGroup }
import ../../src/people { Person }
import ./child_dialogs { EditChildDialog, InviteGuardianDialog, NewChildDialog }
import ./layout { Shell }

data ChildRow { id: Text, name: Text, group: Text, guardians: Text, has_left: Bool }

ChildRow is fields.Fields

const columns: List<data_table.Column> = [
  data_table.column("name", "Child"),
  data_table.column("group", "Usual group", filter: true),
  data_table.column("guardians", "Guardians", cell_class: "wrap"),
  data_table.actions_column("Actions", width: 104),
]

view ChildrenScreen() at "/children" in Shell {
  live all_children = await Server.children.list()
  live all_groups = await Server.groups.list()
  live everyone = await Server.people.list()
  live rows = @all_children.map(child => row_for(child, @all_groups, @everyone))
  live table = data_table.table(@rows, row => row.id, columns, default_sort: "name")
  var is_adding = false
  var editing_id: Text? = none
  var inviting_for_id: Text? = none

  <title>"Children"</title>
  <header>
    <hgroup>
      <h1>"Children"</h1><p>"Only a child's guardians and the staff can read their diary."</p>
    </hgroup>
    <button class="primary" on.click={@is_adding = true}>
      <Icon name={icons.plus}/>"Add a child"
    </button>
  </header>
  if @rows.is_empty() {
    <p class="empty">"There are no children yet."</p>
  } else {
    <DataTable table={@table} label="Children">
      view cell(row, field) {
        <Cell
          row={row}
          field={field}
          on.edit={@editing_id = row.id}
          on.invite={@inviting_for_id = row.id}
        />
      }
    </DataTable>
  }
  if @is_adding {
    <NewChildDialog all_groups={@all_groups} everyone={@everyone} on.close={@is_adding = false}/>
  }
  if @all_children.first_where(child => child.id == @editing_id) is some(child) {
    <EditChildDialog
      child={child}
      all_groups={@all_groups}
      everyone={@everyone}
      on.close={@editing_id = none}
    />
  }
  if @all_children.first_where(child => child.id == @inviting_for_id) is some(child) {
    <InviteGuardianDialog child={child} on.close={@inviting_for_id = none}/>
  }
}

fn row_for(child: ListedChild, all_groups: [ListedGroup], everyone: [Person]) -> ChildRow {
  details = child.details
  guardians = everyone.filter(person => details.guardian_ids.has(person.id))
  ChildRow {
    id: child.id,
    name: "{details.first_name} {details.last_name}",
    group: all_groups.first_where(group => group.id == details.usual_group_id)?.name else "",
    guardians: guardians.map(person => copy person.name).join(", "),
    has_left: details.has_left,
  }
}

view Cell(row: ChildRow, field: Str, on.edit, on.invite) {
  match field {
    "name" => {
      <a href="/diaries/{row.id}">{row.name}</a>
      if row.has_left { " " <span class="badge">"Left the club"</span> }
    }
    "group" => "{row.group}"
    "guardians" => if row.guardians.is_empty() {
      <span class="badge warning">"No guardian"</span>
    } else {
      {row.guardians}
    }
    else => {
      <button
        class="ghost icon"
        title="Invite a guardian"
        aria-label="Invite a guardian for {row.name}"
        on.click={on.invite()}
      >
        <Icon name={icons.user_plus}/>
      </button>
      <button class="ghost icon" title="Edit" aria-label="Edit {row.name}" on.click={on.edit()}>
        <Icon name={icons.pencil}/>
      </button>
    }
  }
}
