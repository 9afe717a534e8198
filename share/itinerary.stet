// Which group one child was in, through one day.
import json { Json }
import ./clock { ClockTime, clock_text }

// A child's time in one group. `left` is none until someone notes it.
pub data Stay { group_id: Text, joined: ClockTime, left: ClockTime? = none }
  where left is not some(end) or joined < end, "A child has to leave after they join."

// The minute of a switch belongs to the new group.
pub fn Stay.covers(self, at: ClockTime) -> Bool {
  claim result == (@joined <= at and if @left is some(left) { at < left })

  @joined <= at and not @is_over_by(at)
}

fn Stay.is_over_by(self, at: ClockTime) -> Bool { @left is some(left) and left <= at }

// Whether the child never left in between, as when their arrival was noted again at an earlier
// time.
pub fn Stay.continues(self, earlier: Stay) -> Bool {
  @group_id == earlier.group_id and earlier.left == @joined
}

pub fn Stay.times(self) -> Text {
  if @left is some(left) {
    "{clock_text(@joined)}–{clock_text(left)}"
  } else {
    "from {clock_text(@joined)}"
  }
}

// A group's note that a child left. It doesn't say whether they went home or to another group.
pub data Leaving { group_id: Text, at: ClockTime }

// An itinerary whose stays overlap can't be made, saved or read back.
pub data Itinerary { stays: List<Stay> = [] } where follow_each_other(stays)

pub Itinerary is Json

fn follow_each_other(stays: [Stay]) -> Bool {
  claim result == every j in 0..stays.size {
    every i in 0..j { stays[i].is_over_by(stays[j].joined) }
  }

  for j, later in stays {
    if not stays[..j].all(earlier => earlier.is_over_by(later.joined)) { return false }
  }

  true
}

pub proof fn no_child_is_in_two_groups(itinerary: Itinerary, at: ClockTime) {
  claim every first in itinerary.stays {
    every second in itinerary.stays {
      if first.covers(at) and second.covers(at) { first.group_id == second.group_id }
    }
  }
}

pub fn Itinerary.stay_at(self, at: ClockTime) -> Stay? {
  claim every stay in @stays { stay.covers(at) == (result == stay) }
  claim if result is some(stay) { @stays.has(stay) }

  @stays.first_where(stay => stay.covers(at))
}

pub fn Itinerary.group_at(self, at: ClockTime) -> Text? {
  claim every stay in @stays {
    if stay.covers(at) { result == stay.group_id }
  }

  claim (result is none) == every stay in @stays { not stay.covers(at) }

  @stay_at(at)?.group_id
}

// The leaving that an instructor has to be asked about, if the child is to join their group then.
pub fn Itinerary.leaving_in_doubt(self, group_id: Str, at: ClockTime) -> Leaving? {
  claim every leaving: Leaving {
    (result == leaving)
      == (leaving.group_id != group_id
        and (any stay in @stays {
          stay.covers(at) and stay.group_id == leaving.group_id and stay.left == leaving.at
        })
        and every next in @stays { next.joined != leaving.at })
  }

  current = try @stay_at(at)
  left = try current.left
  if current.group_id == group_id or @stays.any(next => next.joined == left) { return none }
  Leaving { group_id: current.group_id, at: left }
}

pub type Answer = left_then | stayed_on

pub data Unanswered { leaving: Leaving }

// Joining a group takes over the rest of the stay that the child was in. If they were in none, or
// stayed on past its end, it lasts until their next stay, which may have been noted first.
pub fn Itinerary.after_joining(
  self,
  group_id: Str,
  at: ClockTime,
  answer: Answer? = none,
) -> Itinerary {
  claim never panics
  claim fails == (@leaving_in_doubt(group_id, at) is not none and answer is none)
  claim if succeeds { result.is_after_joining(self, group_id, at, answer) }

  // A switch never costs a child any of their day, and only adds to it if they stayed on.
  claim if succeeds and @group_at(at) is not none {
    every time: ClockTime {
      (result.group_at(time) is none) == (@group_at(time) is none)
        or (answer == :stayed_on and result.group_at(time) == group_id)
    }
  }

  claim if succeeds {
    every stay in @stays {
      if not stay.covers(at) { result.stays.has(stay) }
    }
  }

  stays_on = @leaving_in_doubt(group_id, at) is some(leaving)
    and (answer else fail Unanswered { leaving }) == :stayed_on
  earlier = @stays.filter(stay => stay.joined < at).map(stay => stay.ended_by(at))
  later = @stays.filter(stay => stay.joined > at)
  left = if not stays_on and @stay_at(at) is some(current) {
    current.left
  } else {
    later.first()?.joined
  }

  prove every stay in earlier { stay.is_over_by(at) }
  prove every stay in later { left is some(end) and end <= stay.joined }
  prove follow_each_other(earlier)
  prove follow_each_other(later)
  prove left is not some(end) or at < end
  Itinerary { stays: earlier + [Stay { group_id, joined: at, left }] + later }
}

// Ends the stay that's under way, if there is one. A stay that begins at that minute is kept.
pub fn Itinerary.after_leaving(self, at: ClockTime) -> Itinerary {
  claim never panics
  claim if @stay_at(at)?.joined == at { result == self } else { result.is_after_leaving(self, at) }
  claim every stay in @stays {
    if not stay.covers(at) { result.stays.has(stay) }
  }

  claim result.only_ends_stay_at(self, at)

  Itinerary { stays: @stays.map(stay => stay.ended_by(at)) }
}

fn Stay.ended_by(self, at: ClockTime) -> Stay {
  if @joined < at and @covers(at) { Stay { ..self, left: at } } else { self }
}

pub fn Itinerary.without(self, removed: Stay) -> Itinerary {
  claim never panics
  claim every stay: Stay {
    result.stays.has(stay) == (@stays.has(stay) and stay != removed)
  }

  Itinerary { stays: @stays.filter(stay => stay != removed) }
}

pub data Overlap { other: Stay }

// Adds a stay with exactly these times, and never shortens another to make room.
pub fn Itinerary.including(self, added: Stay) -> Itinerary {
  claim never panics
  claim fails == any stay in @stays { stay.overlaps(added) }
  claim if succeeds {
    every stay: Stay {
      result.stays.has(stay) == (@stays.has(stay) or stay == added)
    }
  }

  earlier = @stays.filter(stay => stay.is_over_by(added.joined))
  later = @stays.filter(stay => not stay.is_over_by(added.joined))
  if later.first() is some(next) and not added.is_over_by(next.joined) {
    fail Overlap { other: next }
  }

  Itinerary { stays: earlier + [added] + later }
}

// ## For the claims

// If two stays share any minute, they share the one at which the later began.
pub spec fn Stay.overlaps(self, other: Stay) -> Bool {
  @covers(other.joined) or other.covers(@joined)
}

// Whether `to` is in the rest of the stay, or of the gap between stays, that's under way at `from`.
spec fn Itinerary.is_unbroken(self, from: ClockTime, to: ClockTime) -> Bool {
  from <= to and every stay in @stays {
    not (from < stay.joined <= to) and if stay.left is some(left) { not (from < left <= to) }
  }
}

// Whether `to` is after `from`, or the same minute, and comes before the next stay.
spec fn Itinerary.is_before_next_stay(self, from: ClockTime, to: ClockTime) -> Bool {
  from <= to and every stay in @stays { not (from < stay.joined <= to) }
}

// Whether the child is in that group from `at` until the next change that `before` has, or until
// their next stay if they stayed on, and at every other minute is just where they were.
pub spec fn Itinerary.is_after_joining(
  self,
  before: Itinerary,
  group_id: Str,
  at: ClockTime,
  answer: Answer?,
) -> Bool {
  stays_on = answer == :stayed_on and before.group_at(at) != group_id
  every time: ClockTime {
    if before.is_unbroken(at, time) or (stays_on and before.is_before_next_stay(at, time)) {
      @group_at(time) == group_id
    } else {
      @group_at(time) == before.group_at(time)
    }
  }
}

// The same, where they're in no group for that time.
pub spec fn Itinerary.is_after_leaving(self, before: Itinerary, at: ClockTime) -> Bool {
  every time: ClockTime {
    if before.is_unbroken(at, time) {
      @group_at(time) is none
    } else {
      @group_at(time) == before.group_at(time)
    }
  }
}

// Whether each stay keeps its group, and only the one that's under way has changed.
pub spec fn Itinerary.only_ends_stay_at(self, before: Itinerary, at: ClockTime) -> Bool {
  @stays.size == before.stays.size and every i, stay in before.stays {
    @stays[i].group_id == stay.group_id and (stay.covers(at) or @stays[i] == stay)
  }
}
