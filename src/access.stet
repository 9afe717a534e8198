// Who may see and do what. An export that takes `Staff` has already refused guardians. Every other
// test of who the user is belongs here, and so does every look inside a private row.
part access_specs

import calls
import time { Date }
import server/backend { Staff, Tx, User }
import server/private_rows { Private }
import ../share/itinerary { Itinerary }
import ./roles
import ./state { Child, GroupMoment, SignedMoment, State }
import ./story { Chapter }

// ## For families

// The right to read one child's diaries. Only `diary_pass` makes one.
pub check DiaryPass { pub readonly child_id: Text, pub readonly first_name: Text, is_staff: Bool }

// Someone else's child gets the same answer as one who doesn't exist.
pub fn diary_pass(db: State, user: User, child_id: Str) -> DiaryPass {
  claim succeeds == may_read_about(db, user, child_id)
  claim if succeeds { result.child_id == child_id and result.is_for(db, user) }

  if db.children.get(child_id) is some(stored) {
    Child { first_name, guardian_ids, .. } = open(stored)
    if roles.is_staff(user.role) or guardian_ids.has(user.id) {
      return DiaryPass { child_id, first_name, is_staff: roles.is_staff(user.role) }
    }
  }

  fail calls.not_found("There's no such diary.")
}

// A pass for each child whose guardian the user is.
pub fn own_passes(db: State, user: User) -> List<DiaryPass> {
  claim succeeds and every id: Text {
    is_guardian(db, user, id) == any pass in result { pass.child_id == id }
  }

  claim if succeeds {
    result.all(pass => pass.is_for(db, user))
      and result.strictly_sorted((first, second) => first.child_id < second.child_id)
  }

  var passes = List<DiaryPass>()
  for row in db.children.all() {
    // The walk goes in the order of the ids.
    invariant passes.strictly_sorted((first, second) => first.child_id < second.child_id)
    invariant every pass in passes {
      every id: Text {
        if _rest.rows_left().get(id) is not none { pass.child_id < id }
      }
    }

    if open(row.value()).guardian_ids.has(user.id) { passes.push(diary_pass(db, user, row.key())) }
  }

  passes
}

// Whether the child's family may read their diary of that day.
pub fn is_diary_open(db: State, date: Date, child_id: Str) -> Bool {
  claim result == is_open(db, date, child_id)

  db.opens(date, open_itinerary(db, date, child_id))
}

pub fn has_open_diary(db: State, date: Date, guardian_id: Str) -> Bool {
  claim result == any id: Text {
    is_open(db, date, id)
      and saved_child(db, id) is some(child)
      and child.guardian_ids.has(guardian_id)
  }

  for row in db.children.all() {
    if open(row.value()).guardian_ids.has(guardian_id) and is_diary_open(db, date, row.key()) {
      return true
    }
  }

  false
}

// The days on which the child came and whose diaries the pass opens, oldest first.
pub fn diary_dates(db: State, pass: DiaryPass) -> List<Date> {
  claim every date: Date {
    result.has(date) == (came(db, date, pass.child_id) and pass.opens(db, date))
  }

  claim result.strictly_sorted((first, second) => first < second)

  attended = db.itineraries.all_with_key(it => it.child, pass.child_id).keys().map(key => key.0)
  prove every date in attended { came(db, date, pass.child_id) }
  prove every date: Date {
    if came(db, date, pass.child_id) { attended.has(date) }
  }

  prove every j in 0..attended.size {
    every i in 0..j { attended[i] < attended[j] }
  }

  attended.filter(date => pass.is_staff or is_diary_open(db, date, pass.child_id))
}

// This is the only way that a moment reaches a guardian.
pub fn chapters(db: State, pass: DiaryPass, date: Date) -> List<Chapter> {
  claim if pass.opens(db, date) {
    is_story_of(db, date, pass.child_id, result)
  } else {
    result.is_empty()
  }

  if not pass.is_staff and not is_diary_open(db, date, pass.child_id) { return [] }
  (itinerary, written) = (open_itinerary(db, date, pass.child_id), open_moments(db, date))
  prove every stay in itinerary.stays {
    retells(
      pass.child_id,
      chapter_moments(db, date, pass.child_id, stay),
      story.retold(
        pass.child_id,
        written.filter(signed => story.is_in_chapter(pass.child_id, stay, signed)),
      ),
    )
  } by {
    sorting_keeps_story(
      db,
      date,
      pass.child_id,
      written,
      signed => story.is_in_chapter(pass.child_id, stay, signed),
    )
  }

  proof sorting_keeps_story(
    db,
    date,
    pass.child_id,
    written,
    signed => story.is_in_diary(pass.child_id, itinerary, signed),
  )
  story.chapters(pass.child_id, itinerary, written)
}

// ## For the staff
// Only the server can make a `Staff`, and it does that only for an instructor or a supervisor.

pub fn check_supervisor(rank: Int) {
  claim succeeds == (rank >= roles.Role.supervisor.rank())

  if not roles.is_supervisor(rank) { fail calls.forbidden("Only a supervisor can do that.") }
}

pub fn child(db: State, _staff: Staff, id: Str) -> Child {
  claim succeeds == (saved_child(db, id) is not none)
  claim if succeeds { saved_child(db, id) == result }

  open(db.children.get(id) else fail calls.not_found("There's no such child."))
}

pub fn all_children(db: State, _staff: Staff) -> Map<Text, Child> {
  claim every id: Text { result.get(id) == saved_child(db, id) }

  var children = Map<Text, Child>()
  for row in db.children.all() { children[row.key()] = open(row.value()) }
  children
}

pub fn itinerary(db: State, _staff: Staff, date: Date, child_id: Str) -> Itinerary {
  claim result == saved_itinerary(db, date, child_id)

  open_itinerary(db, date, child_id)
}

// The ids of the children who came.
pub fn attendees(db: State, date: Date) -> List<Text> {
  claim every id: Text { result.has(id) == came(db, date, id) }

  keys = db.itineraries.all().under(date).keys()
  prove every key in keys { key.0 == date and came(db, date, key.1) }
  keys.map(key => copy key.1)
}

// The ids of the groups that had a child on that day.
pub fn attended_groups(db: State, date: Date) -> Set<Text> {
  claim every group_id: Text { result.has(group_id) == had_child(db, date, group_id) }

  var group_ids = Set<Text>()
  child_ids = attendees(db, date)
  for done, child_id in child_ids {
    invariant every group_id: Text {
      group_ids.has(group_id) == any id in child_ids[..done] { was_in(db, date, id, group_id) }
    }

    spec earlier = group_ids
    stays = open_itinerary(db, date, child_id).stays
    for count, stay in stays {
      invariant every group_id: Text {
        group_ids.has(group_id)
          == (earlier.has(group_id) or any added in stays[..count] { added.group_id == group_id })
      }

      group_ids.add(stay.group_id)
    }
  }

  group_ids
}

pub fn moments(db: State, _staff: Staff, date: Date) -> List<SignedMoment> {
  claim is_permutation(result, written_on(db, date)) and story.are_in_order(result)

  open_moments(db, date)
}

pub fn may_change_moment(user_id: Str, rank: Int, author_id: Str) -> Bool {
  user_id == author_id or roles.is_supervisor(rank)
}

pub fn moment_to_change(db: State, _staff: Staff, tx: Tx, date: Date, id: Str) -> SignedMoment {
  stored = db.moments.get((date, id)) else fail calls.not_found("That moment has been deleted.")
  if not may_change_moment(tx.user_id, tx.role, stored.owner) {
    fail calls.forbidden("Only its author or a supervisor can change that moment.")
  }

  SignedMoment { id, author_id: stored.owner, moment: open(stored) }
}

// ## For `State.rules`
// A row is none before it's added, and after it's removed.

pub fn group_of(stored: Private<GroupMoment>?) -> Text? { open(try stored).group_id }

pub fn times_of(stored: Private<Itinerary>?) -> Itinerary { open(stored else return Itinerary {}) }

// ## For `State.invariants`
// These only say whether a row is sound, which every saved one is.

pub fn has_known_groups(db: State, stored: Private<Itinerary>) -> Bool {
  stays = open(stored).stays
  not stays.is_empty() and stays.all(stay => db.groups.has(stay.group_id))
}

pub fn all_have_known_groups(db: State) -> Bool {
  claim if result { stays_have_groups(db) }

  for row in db.itineraries.all() {
    if not has_known_groups(db, row.value()) { return false }
  }

  true
}

pub fn has_known_names(db: State, stored: Private<GroupMoment>) -> Bool {
  GroupMoment { group_id, pieces, .. } = open(stored)
  db.groups.has(group_id) and pieces.all(piece => piece is not :tag(id) or db.children.has(id))
}

// ## Opening private rows
// These test nothing, so they're only for the functions above.

fn open<T: Copy + Owned>(stored: Private<T>) -> T {
  stored.read(private_rows.read_as(stored.owner)) else never
}

fn open_itinerary(db: State, date: Date, child_id: Str) -> Itinerary {
  open(db.itineraries.get((date, child_id)) else return Itinerary {})
}

// Every group's moments, in order of time. Those of one minute are in the order they were written.
fn open_moments(db: State, date: Date) -> List<SignedMoment> {
  claim is_permutation(result, written_on(db, date)) and story.are_in_order(result)
  claim keeps_order_of_ties(result, written_on(db, date))

  rows = db.moments.all().under(date).to_list()
  prove every row in rows { row.0.0 == date }
  prove every j in 0..rows.size {
    every i in 0..j { rows[i].0 < rows[j].0 }
  }

  prove every j in 0..rows.size {
    every i in 0..j { rows[i].0.1 < rows[j].0.1 }
  }

  written = rows.map(((key, stored)) => {
    SignedMoment { id: key.1, author_id: stored.owner, moment: open(stored) }
  })

  proof only_one_whole_day(db, date, written)
  sorted = written.sorted_by(signed => signed.moment.at)
  proof ties_go_by_id(sorted, written_on(db, date))
  sorted
}
