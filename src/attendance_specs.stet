// The definitions and lemmas that attendance.stet's claims use. None of it is ever built.
part of attendance

// ## For the claims

// Whether every other child's times, and every other day's, are as they were.
spec fn changes_only(date: Date, child_ids: [Text], db: State, before: State) -> Bool {
  every key: (Date, Text) {
    (key.0 == date and child_ids.has(key.1))
      or identical(db.itineraries.row(key), before.itineraries.row(key))
  }
}

// Whether the child has these times, and nothing else has changed.
spec fn saves_just(db: State, before: State, date: Date, child_id: Str, times: Itinerary) -> Bool {
  identical(db, State { ..before, itineraries: db.itineraries })
    and db.itineraries.differs_only_at(before.itineraries, (date, child_id))
    and identical(saved_itinerary(db, date, child_id), times)
    and every id: Text {
      id == child_id or identical(saved_itinerary(db, date, id), saved_itinerary(before, date, id))
    }
}

// Whether the child's diary is closed, and they aren't in a released group at that time.
spec fn is_free_to_join(db: State, date: Date, child_id: Str, at: ClockTime) -> Bool {
  not access.is_open(db, date, child_id)
    and every stay in saved_itinerary(db, date, child_id).stays {
      not (stay.covers(at) and access.was_released(db, date, stay.group_id))
    }
}

// Whether the group that the child joins has a new revision, and so has any that they leave.
spec fn revises_both_groups(
  db: State,
  before: State,
  date: Date,
  group_id: Str,
  at: ClockTime,
  child_id: Str,
) -> Bool {
  days.was_revised(db, before, date, group_id)
    and every stay in saved_itinerary(before, date, child_id).stays {
      if stay.covers(at) { days.was_revised(db, before, date, stay.group_id) }
    }
}

// Whether the child has a stay in the group, and the only stays that have changed are in that
// group, or in the one that they were in at that time.
spec fn touches_only(now: Itinerary, was: Itinerary, group_id: Str, at: ClockTime) -> Bool {
  opaque
  (any stay in now.stays { stay.group_id == group_id })
    and (every stay in now.stays {
      was.stays.has(stay) or stay.group_id == group_id or was.group_at(at) == stay.group_id
    })
    and every stay in was.stays { now.stays.has(stay) or was.group_at(at) == stay.group_id }
}

// Whether the instructor knew of any other group that they're taking the child from, and was
// asked just the question that's due.
spec fn is_as_shown(db: State, date: Date, group_id: Str, at: ClockTime, arrival: Arrival) -> Bool {
  itinerary = saved_itinerary(db, date, arrival.child_id)
  arrival.question?.leaving == itinerary.leaving_in_doubt(group_id, at)
    and if itinerary.group_at(at) is some(current) {
      current == group_id or current == arrival.from_group_id
    }
}

spec fn Arrival.is_answered(self) -> Bool {
  if @question is some(question) { question.answer is not none }
}

// Whether the saved times are what this arrival asked for.
spec fn is_saved_as_sent(
  db: State,
  before: State,
  date: Date,
  group_id: Str,
  at: ClockTime,
  arrival: Arrival,
) -> Bool {
  now = saved_itinerary(db, date, arrival.child_id)
  was = saved_itinerary(before, date, arrival.child_id)
  follows_answer(now, was, group_id, at, arrival) and is_not_cut_short(now, was, at, arrival)
}

// Whether the child has joined as the answer says, and none of their other stays has changed.
spec fn follows_answer(
  now: Itinerary,
  was: Itinerary,
  group_id: Str,
  at: ClockTime,
  arrival: Arrival,
) -> Bool {
  opaque
  arrival.is_answered()
    and now.is_after_joining(was, group_id, at, arrival.question?.answer)
    and every stay in was.stays { stay.covers(at) or now.stays.has(stay) }
}

// No child loses the rest of their day to a leaving that nobody meant for this group. So a new stay
// ends only where their next begins, or at a time that the instructor saw and chose.
spec fn is_not_cut_short(now: Itinerary, was: Itinerary, at: ClockTime, arrival: Arrival) -> Bool {
  opaque
  every stay in now.stays {
    if stay.covers(at) and not was.stays.has(stay) and stay.left is some(end) {
      (any next in was.stays { next.joined == end })
        or (arrival.question?.leaving.at == end and arrival.question?.answer == :left_then)
    }
  }
}

spec fn keeps_locks(db: State, before: State, date: Date, child_id: Str) -> Bool {
  now = saved_itinerary(db, date, child_id).stays
  was = saved_itinerary(before, date, child_id).stays
  not access.is_open(before, date, child_id)
    and not access.is_open(db, date, child_id)
    and (every stay in was {
      now.has(stay) or days.was_revised(db, before, date, stay.group_id)
    })
    and every stay in now {
      was.has(stay) or days.was_revised(db, before, date, stay.group_id)
    }
}

spec fn can_leave(db: State, date: Date, child_id: Str, group_id: Str, at: ClockTime) -> Bool {
  access.saved_child(db, child_id) is not none
    and any stay in saved_itinerary(db, date, child_id).stays {
      stay.group_id == group_id and stay.joined < at and stay.covers(at)
    }
}

// ## For the loops
// Each says what holds once a loop has dealt with `done_ids`.

spec fn are_past_locks(
  db: State,
  before: State,
  now: Moment,
  date: Date,
  group_id: Str,
  at: ClockTime,
  done_ids: [Text],
) -> Bool {
  identical(db, State { ..before, group_days: db.group_days })
    and days.only_revises(db, before)
    and every id in done_ids {
      days.may_change(before, date, group_id, now)
        and is_free_to_join(before, date, id, at)
        and revises_both_groups(db, before, date, group_id, at, id)
    }
}

spec fn are_as_shown(
  db: State,
  date: Date,
  group_id: Str,
  at: ClockTime,
  done_ids: [Text],
  done: [Arrival],
) -> Bool {
  (every id in done_ids { access.saved_child(db, id)?.has_left == false })
    and every arrival in done { is_as_shown(db, date, group_id, at, arrival) }
}

// A child who is listed twice is saved as one of their arrivals says.
spec fn have_arrived(
  db: State,
  before: State,
  date: Date,
  group_id: Str,
  at: ClockTime,
  done_ids: [Text],
  arrivals: [Arrival],
) -> Bool {
  moves_only(db, before, date, group_id, at, done_ids) and every id in done_ids {
    saved_itinerary(db, date, id).group_at(at) == group_id and any arrival in arrivals {
      arrival.child_id == id and is_saved_as_sent(db, before, date, group_id, at, arrival)
    }
  }
}

spec fn have_departed(
  db: State,
  before: State,
  now: Moment,
  date: Date,
  group_id: Str,
  at: ClockTime,
  done_ids: [Text],
) -> Bool {
  moves_only(db, before, date, group_id, at, done_ids)
    and days.only_revises(db, before)
    and (if done_ids.size > 0 {
      days.may_change(before, date, group_id, now) and days.was_revised(db, before, date, group_id)
    })
    and every id in done_ids {
      can_leave(before, date, id, group_id, at)
        and saved_itinerary(db, date, id).group_at(at) is none
        and saved_itinerary(db, date, id).is_after_leaving(saved_itinerary(before, date, id), at)
    }
}

// Whether only these children's times have changed, and only in the groups that they move between.
spec fn moves_only(
  db: State,
  before: State,
  date: Date,
  group_id: Str,
  at: ClockTime,
  done_ids: [Text],
) -> Bool {
  changes_only(date, done_ids, db, before)
    and (if access.stays_have_groups(before) { access.stays_have_groups(db) })
    and every id in done_ids {
      touches_only(saved_itinerary(db, date, id), saved_itinerary(before, date, id), group_id, at)
    }
}

// ## Lemmas

proof fn leaving_touches_one_group(now: Itinerary, was: Itinerary, group_id: Str, at: ClockTime) {
  require was.group_at(at) == group_id, now.only_ends_stay_at(was, at)
  claim touches_only(now, was, group_id, at)
  claim every stay in now.stays {
    any earlier in was.stays { earlier.group_id == stay.group_id }
  }
}

// This is what `State.rules` asks of a change to the children's times.
proof fn locks_are_kept(
  db: State,
  before: State,
  date: Date,
  group_id: Str,
  at: ClockTime,
  child_ids: [Text],
) {
  require changes_only(date, child_ids, db, before)
  require every id in child_ids {
    not access.is_open(before, date, id)
      and revises_both_groups(db, before, date, group_id, at, id)
      and touches_only(
        saved_itinerary(db, date, id),
        saved_itinerary(before, date, id),
        group_id,
        at,
      )
  }

  claim every key: (Date, Text) {
    identical(db.itineraries.row(key), before.itineraries.row(key))
      or keeps_locks(db, before, key.0, key.1)
  }
}
