// The club's children and their guardians, which a supervisor sets up.
import calls { Edit }
import text_search
import server/backend { Staff, Tx }
import server/private_rows { Private }
import ../share/tag_syntax { Roster }
import ./access
import ./roles
import ./state { Child, Name, State, tidy_name }

pub data ChildDetails {
  first_name: Name,
  last_name: Name,
  usual_group_id: Text? = none,
  guardian_ids: List<Text> = [],
  has_left: Bool = false,
}

pub data ListedChild { key id: Text, details: ChildDetails }

fn details_of(child: Child) -> ChildDetails {
  Child { first_name, last_name, usual_group_id, guardian_ids, has_left } = child
  ChildDetails { first_name, last_name, usual_group_id, guardian_ids, has_left }
}

pub fn roster(db: State, staff: Staff) -> Roster {
  Roster(access.all_children(db, staff).map((id, child) => child.named(id)))
}

export query list(staff: Staff, db: State) -> List<ListedChild> {
  claim succeeds == roles.is_supervisor(staff.role)

  access.check_supervisor(staff.role)
  access.all_children(db, staff).map((id, child) => ListedChild { id, details: details_of(child) })
}

export mutation add(staff: Staff, edit db: State, edit tx: Tx, details: ChildDetails) -> Text {
  access.check_supervisor(tx.role)
  id = tx.new_id()
  _ = save(staff, edit db, id, details)
  id
}

export mutation update(
  staff: Staff,
  edit db: State,
  edit tx: Tx,
  id: Text,
  change: Edit<ChildDetails>,
) -> ChildDetails {
  access.check_supervisor(tx.role)
  save(staff, edit db, id, change.over(details_of(access.child(db, staff, id))))
}

fn save(staff: Staff, edit db: State, id: Str, typed: ChildDetails) -> ChildDetails {
  child = Child {
    first_name: tidy_name(typed.first_name, field: "first_name"),
    last_name: tidy_name(typed.last_name, field: "last_name"),
    usual_group_id: typed.usual_group_id,
    guardian_ids: typed.guardian_ids,
    has_left: typed.has_left,
  }

  check_name_is_free(staff, db, id, child.full_name())
  if child.usual_group_id is some(group_id) and not db.groups.has(group_id) {
    fail calls.invalid("There's no such group.", field: "usual_group_id")
  }

  if not child.guardian_ids.all(guardian_id => db.names.has(guardian_id)) {
    fail calls.invalid("One of those guardians no longer has an account.")
  }

  if Set.of(child.guardian_ids).size < child.guardian_ids.size {
    fail calls.invalid("A guardian is listed twice.")
  }

  db.children.put(id, Private(id, child))
  details_of(child)
}

// Instructors tag children by name, whatever its case or accents, so no two may share one.
fn check_name_is_free(staff: Staff, db: State, id: Str, full_name: Str) {
  key = text_search.fold(full_name)
  for other_id, other in access.all_children(db, staff) {
    if other_id != id and text_search.fold(other.full_name()) == key {
      fail calls.invalid(
        "There's already a child called {full_name}. Add a middle name or an initial.",
        field: "last_name",
      )
    }
  }
}

pub fn add_guardian(staff: Staff, edit db: State, id: Str, guardian_id: Str) {
  var child = access.child(db, staff, id)
  if not child.guardian_ids.has(guardian_id) { child.guardian_ids.push(guardian_id) }
  db.children.put(id, Private(id, child))
}

// For an account that's being removed.
pub fn forget_guardian(staff: Staff, edit db: State, guardian_id: Str) {
  for id, child in access.all_children(db, staff) {
    if not child.guardian_ids.has(guardian_id) { continue }
    guardian_ids = child.guardian_ids.filter(other => other != guardian_id)
    db.children.put(id, Private(id, Child { ..child, guardian_ids }))
  }
}
