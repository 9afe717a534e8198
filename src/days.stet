// A day at the club, which the staff's screens all draw from.
import calls
import text_search
import time { Date }
import server/backend { Staff }
import ../share/itinerary { Itinerary }
import ../share/tags { NamedChild }
import ./access
import ./account
import ./children
import ./groups
import ./groups { ListedGroup }
import ./moments
import ./moments { ListedMoment }
import ./state { Child, GroupDay, SignedMoment, State }
import ./story

// Every child in the club has one of these, whether they came or not.
pub data ChildsDay {
  key id: Text,
  name: NamedChild,
  usual_group_id: Text?,
  has_left: Bool,
  has_guardian: Bool,
  itinerary: Itinerary,
  moment_count: Int,
  mention_count: Int,
}

pub data DaySheet {
  date: Date,
  groups: List<ListedGroup>,
  revisions: Map<Text, Int>,     // by group, unless it has noted nothing
  released_by: Map<Text, Text>,  // a supervisor's name, for each group that's released
  children: List<ChildsDay>,
  moments: List<ListedMoment>,
  waiting_days: List<Date>,  // earlier days with a diary that isn't open
}

export query sheet(staff: Staff, db: State, date: Date) -> DaySheet {
  claim succeeds and result.date == date and every id: Text {
    (result.revisions.get(id) else 0) == access.saved_revision(db, date, id)
      and result.released_by.has(id) == access.was_released(db, date, id)
  }

  claim succeeds and every id: Text {
    (access.saved_child(db, id) is not none) == any child in result.children { child.id == id }
  }

  claim succeeds and every child in result.children { is_true_to(db, date, child) }

  (revisions, released_by) = group_states(db, date)
  written = access.moments(db, staff, date)
  roster = children.roster(db, staff)
  everyone = access.all_children(db, staff)
    .map((id, child) => { childs_day(db, staff, date, id, child, written) })
  prove every child in everyone { is_true_to(db, date, child) }

  DaySheet {
    date,
    groups: groups.all(db),
    revisions,
    released_by,
    children: everyone.sorted_by(child => text_search.fold(child.name.full_name())),
    moments: written.map(signed => moments.listed(db, staff, date, roster, signed)),
    waiting_days: waiting_days(db, date),
  }
}

fn group_states(db: State, date: Date) -> (Map<Text, Int>, Map<Text, Text>) {
  claim every id: Text {
    (result.0.get(id) else 0) == access.saved_revision(db, date, id)
      and result.1.has(id) == access.was_released(db, date, id)
  }

  var revisions = Map<Text, Int>(), released_by = Map<Text, Text>()
  for row in db.group_days.all().under(date) {
    invariant every id: Text {
      if _rest.rows_left().get((date, id)) is none {
        (revisions.get(id) else 0) == access.saved_revision(db, date, id)
          and released_by.has(id) == access.was_released(db, date, id)
      } else {
        not released_by.has(id)
      }
    }

    (group_id, day) = (row.key().1, row.value())
    revisions[group_id] = day.revision
    if day.released_by is some(id) { released_by[group_id] = account.name_of(db, id) }
  }

  (revisions, released_by)
}

fn waiting_days(db: State, before: Date) -> List<Date> {
  unreleased = db.group_days.all_by(it => it.unreleased).before(before).keys()
  Set.of(unreleased.map(key => key.0)).into_list().filter(date => {
    access.attended_groups(db, date).into_list().any(id => not db.is_released(date, id))
  })
}

// The counts come from the child's own story, so they agree with what their family will read.
fn childs_day(
  db: State,
  staff: Staff,
  date: Date,
  id: Str,
  child: Child,
  written: [SignedMoment],
) -> ChildsDay {
  proved require access.saved_child(db, id) == child
  proved require is_permutation(written, access.written_on(db, date))
    and story.are_in_order(written)
  claim result.id == id and is_true_to(db, date, result)

  itinerary = access.itinerary(db, staff, date, id)
  entries = story.all_entries(story.chapters(id, itinerary, written))
  spec due = written.filter(signed => story.is_in_diary(id, itinerary, signed))
  prove is_permutation(due, access.diary_moments(db, date, id))
  ChildsDay {
    id,
    name: child.named(id),
    usual_group_id: child.usual_group_id,
    has_left: child.has_left,
    has_guardian: not child.guardian_ids.is_empty(),
    itinerary,
    moment_count: entries.size,
    mention_count: entries.count(entry => entry.is_personal()),
  }
}

// The server doesn't know the club's time zone, and none is further ahead of UTC than this.
const furthest_ahead = 14h

// Each mutation calls this for each group whose moments or stays it changes. If that's for a
// child's stay, a refusal names them.
pub fn begin_change(
  edit db: State,
  staff: Staff,
  now: Moment,
  date: Date,
  group_id: Str,
  child_id: Str? = none,
) {
  claim succeeds == may_change(old db, date, group_id, now)
  claim identical(db, State { ..old db, group_days: db.group_days })
  claim only_revises(db, old db) and if succeeds { was_revised(db, old db, date, group_id) }

  if date > time.date(now + furthest_ahead) { fail calls.invalid("That day hasn't begun yet.") }
  if db.is_released(date, group_id) {
    id = child_id else fail locked(db, group_id, "This group has been released.")
    name = access.child(db, staff, id).full_name()
    fail locked(db, group_id, "That would change {name}'s times in a released group.")
  }

  revision = db.group_day(date, group_id).revision + 1
  db.group_days.put((date, group_id), GroupDay { revision })
}

// The refusal of a change that this group's release stands in the way of.
pub fn locked(db: State, group_id: Str, reason: Str) -> calls.CallError {
  calls.invalid("{reason} A supervisor has to take {groups.find(db, group_id).name} back first.")
}

// ## For the claims

// Whether the day has begun somewhere on Earth, and the group hasn't been released.
pub spec fn may_change(db: State, date: Date, group_id: Str, now: Moment) -> Bool {
  date <= time.date(now + 14h) and not access.was_released(db, date, group_id)
}

pub spec fn was_revised(db: State, before: State, date: Date, group_id: Str) -> Bool {
  not access.was_released(before, date, group_id)
    and not access.was_released(db, date, group_id)
    and access.saved_revision(db, date, group_id) > access.saved_revision(before, date, group_id)
}

// Whether no group has been released or taken back, and no revision has fallen.
pub spec fn only_revises(db: State, before: State) -> Bool {
  every key: (Date, Text) {
    identical(db.group_days.row(key), before.group_days.row(key))
      or was_revised(db, before, key.0, key.1)
  }
}

// A personal mention is a moment that tags the child, and that they were there for.
spec fn is_true_to(db: State, date: Date, shown: ChildsDay) -> Bool {
  opaque
  due = access.diary_moments(db, date, shown.id)
  access.saved_child(db, shown.id) is some(child)
    and shown.name
      == NamedChild { id: shown.id, first_name: child.first_name, last_name: child.last_name }
    and shown.itinerary == access.saved_itinerary(db, date, shown.id)
    and shown.moment_count == due.size
    and shown.mention_count == due.count(signed => signed.moment.pieces.has(:tag(shown.id)))
}
