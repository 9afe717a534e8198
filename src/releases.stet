// A supervisor releases groups' days to the families, or takes them back to have them corrected.
// Each decides on what their screen showed.
import calls
import time { Date }
import server/backend { Staff, Tx }
import ./access
import ./groups
import ./notices
import ./state { GroupDay, State }

pub data ChosenGroup { id: Text, revision: Int }

// Some groups as the supervisor saw them, and the children whose diaries would open or close.
pub data Choice { groups: List<ChosenGroup>, child_ids: Set<Text> }

export mutation release(
  staff: Staff,
  edit db: State,
  edit tx: Tx,
  date: Date,
  seen: Choice,
  sends_mail: Bool,
) {
  access.check_supervisor(tx.role)
  opened = decide(edit db, date, seen, some(tx.user_id))
  attended = access.attended_groups(db, date)
  if seen.groups.first_where(group => not attended.has(group.id)) is some(empty) {
    name = groups.find(db, empty.id).name
    fail calls.invalid("No child was in {name} on this day, so there's nothing to release.")
  }

  if sends_mail { notices.queue(staff, db, edit tx, date, opened) }
}

export mutation take_back(_: Staff, edit db: State, edit tx: Tx, date: Date, seen: Choice) {
  access.check_supervisor(tx.role)
  _ = decide(edit db, date, seen, none)
}

// Releases the groups, or with no `released_by` takes them back. Returns the children whose diaries
// that opens or closes. It may refuse after it has edited `db`, which a mutation then doesn't save.
fn decide(edit db: State, date: Date, seen: Choice, released_by: Text?) -> List<Text> {
  chosen = seen.groups
  if chosen.is_empty() { fail calls.invalid("Choose at least one group.") }
  check_revisions(db, date, chosen)
  is_release = released_by is not none
  if chosen.first_where(group => db.is_released(date, group.id) == is_release) is some(done) {
    name = groups.find(db, done.id).name
    fail calls.invalid(
      if is_release {
        "Someone has already released {name}."
      } else {
        "Nobody has released {name}."
      }
    )
  }

  child_ids = db.itineraries.all().under(date).keys().map(key => copy key.1)
  were_open = Set.of(child_ids.filter(id => access.is_diary_open(db, date, id)))
  for group in chosen {
    db.group_days.put((date, group.id), GroupDay { revision: group.revision + 1, released_by })
  }

  affected = child_ids.filter(id => access.is_diary_open(db, date, id) != were_open.has(id))
  if Set.of(affected) != seen.child_ids {
    verb = if is_release { "open" } else { "close" }
    fail out_of_date("That would now {verb} other diaries than you saw.")
  }

  affected
}

fn check_revisions(db: State, date: Date, chosen: [ChosenGroup]) {
  changed = chosen.filter(group => db.group_day(date, group.id).revision != group.revision)
  if changed.is_empty() { return }
  names = changed.map(group => groups.find(db, group.id).name).join(", ")
  fail out_of_date("The day has changed since you saw it, in {names}.")
}

// This has the code that `Seen.check_unchanged` gives.
fn out_of_date(news: Str) -> calls.CallError {
  calls.invalid("{news} Look it over, and try again.").with_code("changed_elsewhere")
}
