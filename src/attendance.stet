// Instructors note when children join and leave their groups.
part attendance_specs

import calls
import time { Date }
import server/backend { Staff, Tx }
import server/private_rows { Private }
import ../share/clock { ClockTime, clock_text }
import ../share/itinerary { Answer, Itinerary, Leaving, Stay }
import ./access
import ./access { saved_itinerary }
import ./days
import ./groups
import ./state { State }

// Did a child who switches groups leave the new one when the old one says that they left?
pub data Question { leaving: Leaving, answer: Answer? = none }

// `from_group_id` is where the instructor's screen showed the child at that time, and `question` is
// what it asked. So a screen that's out of date can't take a child from another group unawares, or
// end their stay at a time that it didn't show.
pub data Arrival { child_id: Text, from_group_id: Text? = none, question: Question? = none }

// A child who is in another group at that time leaves it at the same minute.
export mutation join(
  staff: Staff,
  edit db: State,
  edit tx: Tx,
  date: Date,
  group_id: Text,
  at: ClockTime,
  arrivals: List<Arrival>,
) {
  spec child_ids = arrivals.map(arrival => arrival.child_id)
  spec is_possible = days.may_change(old db, date, group_id, old tx.now)
    and (old db).groups.row(group_id)?.is_retired == false
    and not arrivals.is_empty()
    and every id in child_ids {
      access.saved_child(old db, id)?.has_left == false and is_free_to_join(old db, date, id, at)
    }

  spec is_up_to_date = every arrival in arrivals {
    is_as_shown(old db, date, group_id, at, arrival)
  }

  claim if is_possible and is_up_to_date and every arrival in arrivals { arrival.is_answered() } {
    succeeds
  }

  claim if succeeds {
    is_possible and is_up_to_date and changes_only(date, child_ids, db, old db)
  }

  claim if succeeds {
    every id in child_ids {
      any arrival in arrivals {
        arrival.child_id == id and is_saved_as_sent(db, old db, date, group_id, at, arrival)
      }
    }
  }

  group = groups.find(db, group_id)
  if group.is_retired { fail calls.invalid("{group.name} no longer runs.") }
  if arrivals.is_empty() { fail calls.invalid("Choose at least one child.") }

  // The arrivals are walked three times, so that the refusals come in a useful order. Any child's
  // lock comes first, since nothing that the instructor looks over or answers can get past it.
  for done, arrival in arrivals {
    invariant are_past_locks(db, old db, tx.now, date, group_id, at, child_ids[..done])

    begin_join(edit db, staff, tx.now, date, group_id, at, arrival.child_id)
  }

  // A refusal brings the form up to date, so any child's change comes before a missing answer.
  for done, arrival in arrivals {
    invariant are_as_shown(old db, date, group_id, at, child_ids[..done], arrivals[..done])

    check_as_shown(db, staff, date, group_id, at, arrival)
  }

  // Only a missing answer can stop it now, and that undoes what was saved for earlier children.
  for done, arrival in arrivals {
    invariant have_arrived(db, old db, date, group_id, at, child_ids[..done], arrivals)

    itinerary = access.itinerary(db, staff, date, arrival.child_id)
    joined = after_arrival(itinerary, group_id, at, arrival) catch unanswered {
      name = access.child(db, staff, arrival.child_id).full_name()
      left = clock_text(unanswered.leaving.at)
      fail calls.invalid("Choose whether {name} left at {left} or stayed on.")
    }

    save(edit db, date, arrival.child_id, joined)
  }

  proof locks_are_kept(db, old db, date, group_id, at, child_ids)
}

// Refuses a join that a release stands in the way of, and otherwise gives the group a new revision.
// A join changes the group that it takes the child from too.
fn begin_join(
  edit db: State,
  staff: Staff,
  now: Moment,
  date: Date,
  group_id: Str,
  at: ClockTime,
  child_id: Str,
) {
  claim succeeds
    == (days.may_change(old db, date, group_id, now)
      and is_free_to_join(old db, date, child_id, at))
  claim identical(db, State { ..old db, group_days: db.group_days })
  claim days.only_revises(db, old db)
  claim if succeeds {
    revises_both_groups(db, old db, date, group_id, at, child_id)
  }

  days.begin_change(edit db, staff, now, date, group_id, child_id: child_id)
  itinerary = access.itinerary(db, staff, date, child_id)
  if itinerary.group_at(at) is some(other_id) and other_id != group_id {
    days.begin_change(edit db, staff, now, date, other_id, child_id: child_id)
  }

  if db.opens(date, itinerary) {
    name = access.child(db, staff, child_id).full_name()
    fail days.locked(db, itinerary.stays[0].group_id, "{name}'s diary is already open.")
  }
}

// A child who is already in the group stays just as they are.
fn after_arrival(
  itinerary: Itinerary,
  group_id: Str,
  at: ClockTime,
  arrival: Arrival,
) -> Itinerary {
  spec was_asked = arrival.question?.leaving == itinerary.leaving_in_doubt(group_id, at)
  claim if was_asked { succeeds == arrival.is_answered() }
  claim if was_asked and succeeds {
    follows_answer(result, itinerary, group_id, at, arrival)
      and is_not_cut_short(result, itinerary, at, arrival)
  }

  claim if itinerary.group_at(at) == group_id { succeeds and identical(result, itinerary) }
  claim if succeeds {
    result.group_at(at) == group_id and touches_only(result, itinerary, group_id, at)
  }

  claim if succeeds {
    every stay in result.stays {
      stay.group_id == group_id or any was in itinerary.stays { was.group_id == stay.group_id }
    }
  }

  if itinerary.group_at(at) == group_id { return itinerary }
  itinerary.after_joining(group_id, at, answer: arrival.question?.answer)
}

// Refuses an arrival that the instructor's screen wouldn't offer in that way now.
fn check_as_shown(
  db: State,
  staff: Staff,
  date: Date,
  group_id: Str,
  at: ClockTime,
  arrival: Arrival,
) {
  claim succeeds
    == (access.saved_child(db, arrival.child_id)?.has_left == false
      and is_as_shown(db, date, group_id, at, arrival))

  child = access.child(db, staff, arrival.child_id)
  if child.has_left { fail calls.invalid("{child.full_name()} has left the club.") }
  itinerary = access.itinerary(db, staff, date, arrival.child_id)
  if itinerary.group_at(at) is some(other_id)
      and other_id != group_id
      and other_id != arrival.from_group_id {
    other = groups.find(db, other_id)
    fail calls.invalid(
      "Someone has just noted that {child.full_name()} is in {other.name} at {clock_text(at)}. Check with them, and try again."
    )
  }

  if itinerary.leaving_in_doubt(group_id, at) != arrival.question?.leaving {
    stays = itinerary.stays.map(stay => "{groups.find(db, stay.group_id).name} {stay.times()}")
    times = if stays.is_empty() { "in no group" } else { stays.join(", ") }
    fail calls.invalid(
      "Someone has just changed {child.full_name()}'s times, so nothing was saved. They're now: {times}."
    )
  }
}

export mutation leave(
  staff: Staff,
  edit db: State,
  edit tx: Tx,
  date: Date,
  group_id: Text,
  at: ClockTime,
  child_ids: List<Text>,
) {
  spec is_possible = days.may_change(old db, date, group_id, old tx.now)
    and (old db).groups.row(group_id) is not none
    and not child_ids.is_empty()
    and every id in child_ids { can_leave(old db, date, id, group_id, at) }
  claim if is_possible and child_ids.all_distinct(id => copy id) { succeeds }
  claim if succeeds { is_possible and changes_only(date, child_ids, db, old db) }
  claim if succeeds {
    every id in child_ids {
      saved_itinerary(db, date, id).is_after_leaving(saved_itinerary(old db, date, id), at)
    }
  }

  group = groups.find(db, group_id)
  if child_ids.is_empty() { fail calls.invalid("Choose at least one child.") }

  for done, child_id in child_ids {
    invariant have_departed(db, old db, tx.now, date, group_id, at, child_ids[..done])

    days.begin_change(edit db, staff, tx.now, date, group_id, child_id: child_id)
    name = access.child(db, staff, child_id).full_name()
    itinerary = access.itinerary(db, staff, date, child_id)
    stay = itinerary.stay_at(at)
    if stay?.group_id != group_id {
      fail calls.invalid("{name} isn't in {group.name} at {clock_text(at)}.")
    }

    if stay?.joined == at {
      fail calls.invalid("{name} only joined at {clock_text(at)}. Choose a later time.")
    }

    left = itinerary.after_leaving(at)
    proof leaving_touches_one_group(left, itinerary, group_id, at)
    save(edit db, date, child_id, left)
  }

  proof locks_are_kept(db, old db, date, group_id, at, child_ids)
}

// `seen` is the stay as the instructor's screen showed it.
export mutation correct(
  staff: Staff,
  edit db: State,
  edit tx: Tx,
  date: Date,
  child_id: Text,
  seen: Stay,
  joined: ClockTime,
  left: ClockTime?,
) {
  spec before = saved_itinerary(old db, date, child_id)
  claim succeeds
    == (days.may_change(old db, date, seen.group_id, old tx.now)
      and before.stays.has(seen)
      and (left is not some(end) or joined < end)
      and every other in before.stays {
        other == seen or not other.overlaps(Stay { group_id: seen.group_id, joined, left })
      })

  claim if succeeds { changes_only(date, [child_id], db, old db) }
  claim if succeeds {
    every stay: Stay {
      saved_itinerary(db, date, child_id).stays.has(stay)
        == ((before.stays.has(stay) and stay != seen)
          or (stay.group_id == seen.group_id and stay.joined == joined and stay.left == left))
    }
  }

  days.begin_change(edit db, staff, tx.now, date, seen.group_id, child_id: child_id)
  others = other_stays(db, staff, date, child_id, seen)
  if left is some(end) and end <= joined {
    fail calls.invalid("A child has to leave after they join.", field: "left")
  }

  corrected = others.including(Stay { group_id: seen.group_id, joined, left }) catch overlap {
    name = access.child(db, staff, child_id).full_name()
    other = groups.find(db, overlap.other.group_id)
    fail calls.invalid(
      "{name} can't be in two groups at once. That overlaps their time in {other.name} ({overlap.other.times()})."
    )
  }

  save(edit db, date, child_id, corrected)
}

// For a child who was never there.
export mutation remove(
  staff: Staff,
  edit db: State,
  edit tx: Tx,
  date: Date,
  child_id: Text,
  seen: Stay,
) {
  spec before = saved_itinerary(old db, date, child_id)
  spec would_open = before.stays.size > 1 and every stay in before.stays {
    stay == seen or access.was_released(old db, date, stay.group_id)
  }

  claim succeeds
    == (days.may_change(old db, date, seen.group_id, old tx.now)
      and before.stays.has(seen)
      and not would_open)
  claim if succeeds { changes_only(date, [child_id], db, old db) }
  claim if succeeds {
    every stay: Stay {
      saved_itinerary(db, date, child_id).stays.has(stay)
        == (before.stays.has(stay) and stay != seen)
    }
  }

  // A child who was never there has no diary, and their guardians get no mail.
  claim if succeeds { access.came(db, date, child_id) == (before.stays.size > 1) }

  days.begin_change(edit db, staff, tx.now, date, seen.group_id, child_id: child_id)
  others = other_stays(db, staff, date, child_id, seen)
  if db.opens(date, others) {
    name = access.child(db, staff, child_id).full_name()
    reason = "That would open {name}'s diary, since the rest of their day has been released."
    fail days.locked(db, others.stays[0].group_id, reason)
  }

  save(edit db, date, child_id, others)
}

fn other_stays(db: State, staff: Staff, date: Date, child_id: Str, seen: Stay) -> Itinerary {
  itinerary = access.itinerary(db, staff, date, child_id)
  if not itinerary.stays.has(seen) {
    fail calls.invalid(
      "Someone has changed these times since you opened them. Close this, and look again."
    )
  }

  itinerary.without(seen)
}

fn save(edit db: State, date: Date, child_id: Str, itinerary: Itinerary) {
  claim saves_just(db, old db, date, child_id, itinerary)

  if itinerary.stays.is_empty() {
    db.itineraries.remove((date, child_id))
  } else {
    db.itineraries.put((date, child_id), Private(child_id, itinerary))
  }
}
