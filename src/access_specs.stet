// What the claims say about the saved rows. Each of these reads the tables for itself, so that a
// slip in the code that fetches a row can't change the claim too. None of it is ever built.
part of access

import ../share/clock { ClockTime }
import ../share/itinerary { Stay }
import ./story { Entry }

// ## Who may read

pub spec fn saved_child(db: State, id: Str) -> Child? {
  if db.children.row(id) is some(row) { some(open(row)) } else { none }
}

pub spec fn is_guardian(db: State, user: User, child_id: Str) -> Bool {
  saved_child(db, child_id) is some(child) and child.guardian_ids.has(user.id)
}

pub spec fn is_on_staff(user: User) -> Bool { user.role >= roles.Role.instructor.rank() }

pub spec fn may_read_about(db: State, user: User, child_id: Str) -> Bool {
  is_guardian(db, user, child_id) or (is_on_staff(user) and saved_child(db, child_id) is not none)
}

pub spec fn was_released(db: State, date: Date, group_id: Str) -> Bool {
  db.group_days.row((date, group_id)) is some(day) and day.released_by is not none
}

// A diary is open while every group that the child was in that day is released.
pub spec fn is_open(db: State, date: Date, child_id: Str) -> Bool {
  stays = saved_itinerary(db, date, child_id).stays
  stays.size > 0 and every stay in stays { was_released(db, date, stay.group_id) }
}

pub spec fn DiaryPass.is_for(self, db: State, user: User) -> Bool {
  @is_staff == is_on_staff(user) and saved_child(db, @child_id)?.first_name == @first_name
}

pub spec fn DiaryPass.is_for_guardian(self) -> Bool { not @is_staff }

pub spec fn DiaryPass.opens(self, db: State, date: Date) -> Bool {
  @is_staff or is_open(db, date, @child_id)
}

// ## What happened on a day

pub spec fn came(db: State, date: Date, child_id: Str) -> Bool {
  db.itineraries.row((date, child_id)) is not none
}

pub spec fn saved_itinerary(db: State, date: Date, child_id: Str) -> Itinerary {
  if db.itineraries.row((date, child_id)) is some(row) { open(row) } else { Itinerary {} }
}

spec fn was_in(db: State, date: Date, child_id: Str, group_id: Str) -> Bool {
  any stay in saved_itinerary(db, date, child_id).stays { stay.group_id == group_id }
}

pub spec fn had_child(db: State, date: Date, group_id: Str) -> Bool {
  any child_id: Text { was_in(db, date, child_id, group_id) }
}

pub spec fn saved_revision(db: State, date: Date, group_id: Str) -> Int {
  db.group_days.row((date, group_id))?.revision else 0
}

pub spec fn stays_have_groups(db: State) -> Bool {
  every key: (Date, Text) {
    if db.itineraries.row(key) is some(row) {
      every stay in open(row).stays { db.groups.row(stay.group_id) is not none }
    }
  }
}

pub spec fn saved_moment(db: State, date: Date, id: Str) -> GroupMoment? {
  if db.moments.row((date, id)) is some(row) { some(open(row)) } else { none }
}

pub spec fn written_on(db: State, date: Date) -> [SignedMoment] {
  db.moments.entries()
    .filter(entry => entry.0.0 == date)
    .map(entry => SignedMoment { id: entry.0.1, author_id: entry.1.owner, moment: open(entry.1) })
}

pub spec fn chapter_moments(db: State, date: Date, child_id: Str, stay: Stay) -> [SignedMoment] {
  written_on(db, date).filter(signed => story.is_in_chapter(child_id, stay, signed))
}

// The moments that the child was there for, but for those that are only for other families.
pub spec fn diary_moments(db: State, date: Date, child_id: Str) -> [SignedMoment] {
  written_on(db, date)
    .filter(signed => story.is_in_diary(child_id, saved_itinerary(db, date, child_id), signed))
}

// ## What a diary has to say

// Whether `entries` tells the child just these moments, once each and in order of time. Those of
// one minute keep their order.
pub spec fn retells(child_id: Str, moments: [SignedMoment], entries: [Entry]) -> Bool {
  expected = story.retold(child_id, moments)
  is_permutation(entries, expected)
    and runs_forward(entries)
    and every at: ClockTime { told_at(entries, at) == told_at(expected, at) }
}

pub spec fn runs_forward(entries: [Entry]) -> Bool {
  every j in 0..entries.size {
    every i in 0..j { entries[i].at <= entries[j].at }
  }
}

pub spec fn told_at(entries: [Entry], at: ClockTime) -> [Entry] {
  entries.filter(entry => entry.at == at)
}

spec fn written_at(moments: [SignedMoment], at: ClockTime) -> [SignedMoment] {
  moments.filter(signed => signed.moment.at == at)
}

spec fn keeps_order_of_ties(sorted: [SignedMoment], written: [SignedMoment]) -> Bool {
  every at: ClockTime { written_at(sorted, at) == written_at(written, at) }
}

pub spec fn is_story_of(db: State, date: Date, child_id: Str, told: [Chapter]) -> Bool {
  told.map(chapter => chapter.stay) == saved_itinerary(db, date, child_id).stays
    and retells(child_id, diary_moments(db, date, child_id), story.end_to_end(told))
    and every chapter in told {
      retells(child_id, chapter_moments(db, date, child_id, chapter.stay), chapter.entries)
    }
}

// ## Lemmas

proof fn sorting_keeps_story(
  db: State,
  date: Date,
  child_id: Str,
  sorted: [SignedMoment],
  is_kept: fn(SignedMoment) -> Bool,
) {
  require is_permutation(sorted, written_on(db, date)), story.are_in_order(sorted)
  require keeps_order_of_ties(sorted, written_on(db, date))
  claim retells(
    child_id,
    written_on(db, date).filter(is_kept),
    story.retold(child_id, sorted.filter(is_kept)),
  )

  prove every at: ClockTime {
    told_at(story.retold(child_id, sorted.filter(is_kept)), at)
      == told_at(story.retold(child_id, written_on(db, date).filter(is_kept)), at)
  } by {
    retelling_keeps_minute(child_id, sorted, is_kept, at)
    retelling_keeps_minute(child_id, written_on(db, date), is_kept, at)
  }
}

proof fn retelling_keeps_minute(
  child_id: Str,
  moments: [SignedMoment],
  is_kept: fn(SignedMoment) -> Bool,
  at: ClockTime,
) {
  claim told_at(story.retold(child_id, moments.filter(is_kept)), at)
    == story.retold(child_id, written_at(moments, at).filter(is_kept))

  if moments.size > 0 {
    retelling_keeps_minute(child_id, moments[..moments.size - 1], is_kept, at)
  }
}

proof fn ties_go_by_id(sorted: [SignedMoment], written: [SignedMoment]) {
  require written.strictly_sorted((a, b) => a.id < b.id)
  require keeps_ties(sorted, written, (a, b) => a.moment.at < b.moment.at)
  claim keeps_order_of_ties(sorted, written)

  prove every j in 0..sorted.size {
    every i in 0..j {
      if sorted[i].moment.at == sorted[j].moment.at { sorted[i].id < sorted[j].id }
    }
  }

  prove every at: ClockTime { written_at(sorted, at) == written_at(written, at) } by {
    same_members_sorted(written_at(sorted, at), written_at(written, at), (a, b) => a.id < b.id)
  }
}

// Whether `found` has each of the day's moments and no other, in the order of their ids.
spec fn is_whole_day(db: State, date: Date, found: [SignedMoment]) -> Bool {
  (every signed in found {
    db.moments.row((date, signed.id)) is some(row)
      and row.owner == signed.author_id
      and open(row) == signed.moment
  })
    and (every id: Text {
      if db.moments.row((date, id)) is not none {
        any signed in found { signed.id == id }
      }
    })
    and every j in 0..found.size {
      every i in 0..j { found[i].id < found[j].id }
    }
}

proof fn only_one_whole_day(db: State, date: Date, found: [SignedMoment]) {
  require is_whole_day(db, date, found)
  claim found == written_on(db, date)

  prove is_whole_day(db, date, written_on(db, date))

  same_members_sorted(found, written_on(db, date), (a, b) => a.id < b.id)
}
