// A day at the club, which the staff's screens all draw from.
import calls
import text_search
import time { Date }
import server/backend { Staff }
import ../share/itinerary { Itinerary }
import ../share/tags { NamedChild }
import ./access
import ./account
import ./children
import ./groups
import ./groups { ListedGroup }
import ./moments
import ./moments { ListedMoment }
import ./state { Child, Day, SignedMoment, State }
import ./story

// Every child in the club has one of these, whether they came or not.
pub data ChildsDay {
  key id: Text,
  name: NamedChild,
  usual_group_id: Text?,
  has_left: Bool,
  has_guardian: Bool,
  itinerary: Itinerary,
  moment_count: Int,
  mention_count: Int,
}

pub data DaySheet {
  date: Date,
  revision: Int,
  released_by: Text?,  // a supervisor's name
  groups: List<ListedGroup>,
  children: List<ChildsDay>,
  moments: List<ListedMoment>,
  waiting_days: List<Date>,  // earlier days whose diaries haven't been released
}

export query sheet(staff: Staff, db: State, date: Date) -> DaySheet {
  claim succeeds and result.date == date and result.revision == (db.days.row(date)?.revision else 0)
  claim succeeds and every id: Text {
    (access.saved_child(db, id) is not none) == any child in result.children { child.id == id }
  }

  claim succeeds and every child in result.children { is_true_to(db, date, child) }

  day = db.day(date)
  written = access.moments(db, staff, date)
  roster = children.roster(db, staff)
  everyone = access.all_children(db, staff)
    .map((id, child) => { childs_day(db, staff, date, id, child, written) })

  DaySheet {
    date,
    revision: day.revision,
    released_by: day.released_by.map(id => account.name_of(db, id)),
    groups: groups.all(db),
    children: everyone.sorted_by(child => text_search.fold(child.name.full_name())),
    moments: written.map(signed => moments.listed(db, staff, date, roster, signed)),
    waiting_days: db.days.all().before(date).keys().filter(earlier => is_waiting(db, earlier)),
  }
}

fn is_waiting(db: State, date: Date) -> Bool {
  not db.is_released(date) and db.itineraries.count_under(date) > 0
}

// The counts come from the child's own story, so they agree with what their family will read.
fn childs_day(
  db: State,
  staff: Staff,
  date: Date,
  id: Str,
  child: Child,
  written: [SignedMoment],
) -> ChildsDay {
  proved require access.saved_child(db, id) == child
  proved require is_permutation(written, access.written_on(db, date))
    and story.are_in_order(written)
  claim result.id == id and is_true_to(db, date, result)

  itinerary = access.itinerary(db, staff, date, id)
  entries = story.all_entries(story.chapters(id, itinerary, written))
  spec witnessed = written.filter(signed => story.was_there(itinerary, signed))
  prove is_permutation(witnessed, access.witnessed(db, date, id))
  ChildsDay {
    id,
    name: child.named(id),
    usual_group_id: child.usual_group_id,
    has_left: child.has_left,
    has_guardian: not child.guardian_ids.is_empty(),
    itinerary,
    moment_count: entries.size,
    mention_count: entries.count(entry => entry.is_personal()),
  }
}

// The server doesn't know the club's time zone, and none is further ahead of UTC than this.
const furthest_ahead = 14h

// Each mutation calls this before it changes what happened on a day.
pub fn begin_change(edit db: State, date: Date, now: Moment) {
  claim succeeds == is_open(old db, date, now)
  claim identical(db, State { ..old db, days: db.days })

  if date > time.date(now + furthest_ahead) { fail calls.invalid("That day hasn't begun yet.") }
  if db.is_released(date) {
    fail calls.invalid(
      "This day has been released. A supervisor can take it back, so that it can be changed."
    )
  }

  db.days.put(date, Day { revision: db.day(date).revision + 1 })
}

// ## For the claims

// Whether the day has begun somewhere on Earth, and hasn't been released.
pub spec fn is_open(db: State, date: Date, now: Moment) -> Bool {
  date <= time.date(now + 14h) and not access.was_released(db, date)
}

// A personal mention is a moment that tags the child, and that they were there for.
spec fn is_true_to(db: State, date: Date, shown: ChildsDay) -> Bool {
  witnessed = access.witnessed(db, date, shown.id)
  access.saved_child(db, shown.id) is some(child)
    and shown.name
      == NamedChild { id: shown.id, first_name: child.first_name, last_name: child.last_name }
    and shown.itinerary == access.saved_itinerary(db, date, shown.id)
    and shown.moment_count == witnessed.size
    and shown.mention_count == witnessed.count(signed => signed.moment.pieces.has(:tag(shown.id)))
}
