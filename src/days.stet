// A day at the club, which the staff's screens all draw from.
import calls
import text_search
import time { Date }
import server/backend { Staff }
import ../share/itinerary { Itinerary }
import ../share/tags { NamedChild }
import ./access
import ./children
import ./groups
import ./groups { ListedGroup }
import ./moments
import ./moments { ListedMoment }
import ./state { Child, Day, State }

// Every child in the club has one of these, whether they came or not.
pub data ChildsDay {
  key id: Text,
  name: NamedChild,
  usual_group_id: Text?,
  has_left: Bool,
  itinerary: Itinerary,
}

pub data DaySheet {
  date: Date,
  groups: List<ListedGroup>,
  children: List<ChildsDay>,
  moments: List<ListedMoment>,
}

export query sheet(staff: Staff, db: State, date: Date) -> DaySheet {
  var everyone = access.all_children(db, staff)
    .map((id, child) => { childs_day(id, child, access.itinerary(db, staff, date, id)) })

  everyone.sort_by(child => text_search.fold(child.name.full_name()))
  roster = children.roster(db, staff)
  listed = access.moments(db, staff, date).map(signed => moments.listed(db, staff, roster, signed))
  DaySheet { date, groups: groups.all(db), children: everyone, moments: listed }
}

fn childs_day(id: Str, child: Child, itinerary: Itinerary) -> ChildsDay {
  ChildsDay {
    id,
    name: child.named(id),
    usual_group_id: child.usual_group_id,
    has_left: child.has_left,
    itinerary,
  }
}

// The server doesn't know the club's time zone, and none is further ahead of UTC than this.
const furthest_ahead = 14h

// Each mutation calls this before it changes what happened on a day.
pub fn begin_change(edit db: State, date: Date, now: Moment) {
  if date > time.date(now + furthest_ahead) { fail calls.invalid("That day hasn't begun yet.") }
  db.days.put(date, Day { revision: db.day(date).revision + 1 })
}
