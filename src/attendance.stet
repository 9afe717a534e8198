// Instructors note when children join and leave their groups.
import calls
import time { Date }
import server/backend { Staff, Tx }
import server/private_rows { Private }
import ../share/clock { ClockTime, clock_text }
import ../share/itinerary { Itinerary, Stay }
import ./access
import ./days
import ./groups
import ./state { Itineraries, State }

// `from_group_id` is where the instructor's screen showed the child at that time. So a screen
// that's out of date can't take a child from another group unawares.
pub data Arrival { child_id: Text, from_group_id: Text? = none }

// A child who is in another group at that time leaves it at the same minute.
export mutation join(
  staff: Staff,
  edit db: State,
  edit tx: Tx,
  date: Date,
  group_id: Text,
  at: ClockTime,
  arrivals: List<Arrival>,
) {
  group = groups.find(db, group_id)
  if group.is_retired { fail calls.invalid("{group.name} no longer runs.") }
  if arrivals.is_empty() { fail calls.invalid("Choose at least one child.") }
  days.begin_change(edit db, date, tx.now)

  for arrival in arrivals {
    invariant differ_only_on(date, db.itineraries, old db.itineraries)

    child = access.child(db, staff, arrival.child_id)
    if child.has_left { fail calls.invalid("{child.full_name()} has left the club.") }
    itinerary = access.itinerary(db, staff, date, arrival.child_id)
    current = itinerary.group_at(at)
    if current == group_id { continue }
    if current is some(other_id) and other_id != arrival.from_group_id {
      other = groups.find(db, other_id)
      fail calls.invalid(
        "Someone has just noted that {child.full_name()} is in {other.name} at {clock_text(at)}. Check with them, and try again."
      )
    }

    save(edit db.itineraries, date, arrival.child_id, itinerary.after_joining(group_id, at))
  }
}

export mutation leave(
  staff: Staff,
  edit db: State,
  edit tx: Tx,
  date: Date,
  group_id: Text,
  at: ClockTime,
  child_ids: List<Text>,
) {
  group = groups.find(db, group_id)
  if child_ids.is_empty() { fail calls.invalid("Choose at least one child.") }
  days.begin_change(edit db, date, tx.now)

  for child_id in child_ids {
    invariant differ_only_on(date, db.itineraries, old db.itineraries)

    name = access.child(db, staff, child_id).full_name()
    itinerary = access.itinerary(db, staff, date, child_id)
    stay = itinerary.stay_at(at)
    if stay?.group_id != group_id {
      fail calls.invalid("{name} isn't in {group.name} at {clock_text(at)}.")
    }

    if stay?.joined == at {
      fail calls.invalid("{name} only joined at {clock_text(at)}. Choose a later time.")
    }

    save(edit db.itineraries, date, child_id, itinerary.after_leaving(at))
  }
}

// `seen` is the stay as the instructor's screen showed it.
export mutation correct(
  staff: Staff,
  edit db: State,
  edit tx: Tx,
  date: Date,
  child_id: Text,
  seen: Stay,
  joined: ClockTime,
  left: ClockTime?,
) {
  days.begin_change(edit db, date, tx.now)
  others = other_stays(db, staff, date, child_id, seen)
  if left is some(end) and end <= joined {
    fail calls.invalid("A child has to leave after they join.", field: "left")
  }

  corrected = others.including(Stay { group_id: seen.group_id, joined, left }) catch overlap {
    name = access.child(db, staff, child_id).full_name()
    other = groups.find(db, overlap.other.group_id)
    fail calls.invalid(
      "{name} can't be in two groups at once. That overlaps their time in {other.name} ({overlap.other.times()})."
    )
  }

  save(edit db.itineraries, date, child_id, corrected)
}

// For a child who was never there.
export mutation remove(
  staff: Staff,
  edit db: State,
  edit tx: Tx,
  date: Date,
  child_id: Text,
  seen: Stay,
) {
  days.begin_change(edit db, date, tx.now)
  others = other_stays(db, staff, date, child_id, seen)
  save(edit db.itineraries, date, child_id, others)
}

fn other_stays(db: State, staff: Staff, date: Date, child_id: Str, seen: Stay) -> Itinerary {
  itinerary = access.itinerary(db, staff, date, child_id)
  if not itinerary.stays.has(seen) {
    fail calls.invalid(
      "Someone has changed these times since you opened them. Close this, and look again."
    )
  }

  itinerary.without(seen)
}

fn save(edit itineraries: Itineraries, date: Date, child_id: Str, itinerary: Itinerary) {
  if itinerary.stays.is_empty() {
    itineraries.remove((date, child_id))
  } else {
    itineraries.put((date, child_id), Private(child_id, itinerary))
  }
}

// The proof that a released day never changes has to know that a loop keeps to its own date.
spec fn differ_only_on(date: Date, first: Itineraries, second: Itineraries) -> Bool {
  every key: (Date, Text) { key.0 == date or identical(first.row(key), second.row(key)) }
}
