// The club's groups, which a supervisor sets up.
import calls { Edit }
import unicode
import server/backend { Staff, Tx }
import ./access
import ./state { Color, Group, Name, State, tidy_name }

pub type BibColor = Color

pub data GroupDetails { name: Name, color: Color, is_retired: Bool = false }
pub data ListedGroup { key id: Text, name: Name, color: Color, is_retired: Bool }

pub fn listed(id: Str, group: Group) -> ListedGroup {
  ListedGroup { id, name: group.name, color: group.color, is_retired: group.is_retired }
}

// The groups come in the order that they were added.
pub fn all(db: State) -> List<ListedGroup> {
  db.groups.all().map(row => listed(row.key(), row.value()))
}

pub fn find(db: State, id: Str) -> Group {
  db.groups.get(id) else fail calls.not_found("There's no such group.")
}

export query list(staff: Staff, db: State) -> List<ListedGroup> {
  access.check_supervisor(staff.role)
  all(db)
}

export mutation add(_: Staff, edit db: State, edit tx: Tx, details: GroupDetails) -> Text {
  access.check_supervisor(tx.role)
  id = tx.new_id()
  _ = save(edit db, id, details)
  id
}

export mutation update(
  _: Staff,
  edit db: State,
  edit tx: Tx,
  id: Text,
  change: Edit<GroupDetails>,
) -> GroupDetails {
  access.check_supervisor(tx.role)
  Group { name, color, is_retired } = find(db, id)
  save(edit db, id, change.over(GroupDetails { name, color, is_retired }))
}

fn save(edit db: State, id: Str, typed: GroupDetails) -> GroupDetails {
  name = tidy_name(typed.name, field: "name")
  for row in db.groups.all() {
    if row.key() != id and unicode.name_key(row.value().name) == unicode.name_key(name) {
      fail calls.invalid("There's already a group called {name}.", field: "name")
    }
  }

  db.groups.put(id, Group { name, color: typed.color, is_retired: typed.is_retired })
  GroupDetails { ..typed, name }
}
