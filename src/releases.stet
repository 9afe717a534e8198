// A supervisor releases groups' days to the families, or takes them back to have them corrected.
// Each decides on what their screen showed.
import calls
import time { Date }
import server/backend { Staff, Tx }
import ../share/out_of_date
import ./access
import ./access { is_open, saved_revision, was_released }
import ./groups
import ./notices
import ./roles { Role }
import ./state { GroupDay, State }

pub data ChosenGroup { id: Text, revision: Int }

// Some groups as the supervisor saw them, and the children whose diaries would open or close.
pub data Choice { groups: List<ChosenGroup>, child_ids: Set<Text> }

export mutation release(
  staff: Staff,
  edit db: State,
  edit tx: Tx,
  date: Date,
  seen: Choice,
  sends_mail: Bool,
) {
  spec is_due = old tx.role >= Role.supervisor.rank()
    and is_as_seen(old db, date, seen, false)
    and every group in seen.groups { access.had_child(old db, date, group.id) }
  claim if succeeds { is_due and sets_just(db, old db, date, seen.groups, true) }
  claim if is_due and not sends_mail { succeeds }

  // With mail, only queuing it can fail as well. Each of the other three claims just when it does.
  claim succeeds
    or access.check_supervisor failed
    or decide failed
    or check_attended failed
    or notices.queue failed

  // No family gets a diary that the supervisor didn't count, and none loses one.
  claim if succeeds {
    every id: Text {
      is_open(db, date, id) == (is_open(old db, date, id) or seen.child_ids.has(id))
    }
  }

  claim if not sends_mail { notices.queue never called }
  claim if sends_mail and succeeds { notices.queue returned _ }
  claim before notices.queue(child_ids: mailed) {
    every id: Text { mailed.has(id) == seen.child_ids.has(id) }
  }

  access.check_supervisor(tx.role)
  opened = decide(edit db, date, seen, some(tx.user_id))
  check_attended(db, date, seen.groups)
  if sends_mail { notices.queue(staff, db, edit tx, date, opened) }
}

export mutation take_back(_: Staff, edit db: State, edit tx: Tx, date: Date, seen: Choice) {
  claim succeeds == (old tx.role >= Role.supervisor.rank() and is_as_seen(old db, date, seen, true))
  claim if succeeds { sets_just(db, old db, date, seen.groups, false) }

  // No family loses a diary that the supervisor didn't count, and none gets one.
  claim if succeeds {
    every id: Text {
      is_open(db, date, id) == (is_open(old db, date, id) and not seen.child_ids.has(id))
    }
  }

  access.check_supervisor(tx.role)
  _ = decide(edit db, date, seen, none)
}

// Releases the groups, or with no `released_by` takes them back. Returns the children whose diaries
// that opens or closes. It may refuse after it has edited `db`, which a mutation then doesn't save.
fn decide(edit db: State, date: Date, seen: Choice, released_by: Text?) -> List<Text> {
  claim succeeds == is_as_seen(old db, date, seen, released_by is none)
  claim if succeeds {
    sets_just(db, old db, date, seen.groups, released_by is not none)
  }

  claim if succeeds {
    every id: Text { result.has(id) == seen.child_ids.has(id) }
  }

  chosen = seen.groups
  if chosen.is_empty() { fail calls.invalid("Choose at least one group.") }
  check_revisions(db, date, chosen)
  is_release = released_by is not none
  if chosen.first_where(group => db.is_released(date, group.id) == is_release) is some(done) {
    name = groups.find(db, done.id).name
    fail calls.invalid(
      if is_release {
        "Someone has already released {name}."
      } else {
        "Nobody has released {name}."
      }
    )
  }

  child_ids = access.attendees(db, date)
  were_open = Set.of(child_ids.filter(id => access.is_diary_open(db, date, id)))
  prove every id: Text { were_open.has(id) == is_open(db, date, id) }
  for count, group in chosen {
    invariant sets_just(db, old db, date, chosen[..count], is_release)

    db.group_days.put((date, group.id), GroupDay { revision: group.revision + 1, released_by })
  }

  affected = child_ids.filter(id => access.is_diary_open(db, date, id) != were_open.has(id))
  prove every id: Text {
    affected.has(id) == (is_open(db, date, id) != is_open(old db, date, id))
  }

  prove every id: Text { affected.has(id) == hangs_on(old db, date, id, chosen) } by {
    opens_or_closes(db, old db, date, chosen, is_release, id)
  }

  if Set.of(affected) != seen.child_ids {
    verb = if is_release { "open" } else { "close" }
    fail out_of_date.refusal("That would now {verb} other diaries than you saw.")
  }

  affected
}

fn check_revisions(db: State, date: Date, chosen: [ChosenGroup]) {
  claim succeeds == every group in chosen { saved_revision(db, date, group.id) == group.revision }

  changed = chosen.filter(group => db.group_day(date, group.id).revision != group.revision)
  if changed.is_empty() { return }
  names = changed.map(group => groups.find(db, group.id).name).join(", ")
  fail out_of_date.refusal(
    "The day has changed since you saw it, in {names}.",
    revisions: changed.map(group => (copy group.id, db.group_day(date, group.id).revision)),
  )
}

fn check_attended(db: State, date: Date, chosen: [ChosenGroup]) {
  claim succeeds == every group in chosen { access.had_child(db, date, group.id) }

  attended = access.attended_groups(db, date)
  if chosen.first_where(group => not attended.has(group.id)) is some(empty) {
    name = groups.find(db, empty.id).name
    fail calls.invalid("No child was in {name} on this day, so there's nothing to release.")
  }
}

// ## For the claims

spec fn is_among(chosen: [ChosenGroup], id: Str) -> Bool {
  any group in chosen { group.id == id }
}

spec fn is_as_seen(db: State, date: Date, seen: Choice, are_released: Bool) -> Bool {
  seen.groups.size > 0
    and (every group in seen.groups {
      saved_revision(db, date, group.id) == group.revision
        and was_released(db, date, group.id) == are_released
    })
    and every id: Text {
      seen.child_ids.has(id) == hangs_on(db, date, id, seen.groups)
    }
}

// Whether the child was in one of these groups, and all their other groups are released.
spec fn hangs_on(db: State, date: Date, child_id: Str, chosen: [ChosenGroup]) -> Bool {
  stays = access.saved_itinerary(db, date, child_id).stays
  (any stay in stays { is_among(chosen, stay.group_id) }) and every stay in stays {
    is_among(chosen, stay.group_id) or was_released(db, date, stay.group_id)
  }
}

// Whether these groups are now released, or now aren't, and nothing else has changed.
spec fn sets_just(
  db: State,
  before: State,
  date: Date,
  chosen: [ChosenGroup],
  are_released: Bool,
) -> Bool {
  identical(db, State { ..before, group_days: db.group_days }) and every key: (Date, Text) {
    if key.0 == date and is_among(chosen, key.1) {
      was_released(db, key.0, key.1) == are_released
        and saved_revision(db, key.0, key.1) == saved_revision(before, key.0, key.1) + 1
    } else {
      identical(db.group_days.row(key), before.group_days.row(key))
    }
  }
}

proof fn opens_or_closes(
  db: State,
  before: State,
  date: Date,
  chosen: [ChosenGroup],
  is_release: Bool,
  id: Str,
) {
  require sets_just(db, before, date, chosen, is_release)
  require every group in chosen { was_released(before, date, group.id) != is_release }
  claim (is_open(db, date, id) != is_open(before, date, id)) == hangs_on(before, date, id, chosen)
}
