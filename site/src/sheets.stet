// What the staff's screens work out from a day's sheet.
import ../../share/clock { ClockTime }
import ../../share/tags { Roster }
import ../../src/days { ChildsDay, DaySheet }
import ../../src/groups { ListedGroup }
import ../../src/moments { ListedMoment }

pub fn roster(sheet: DaySheet) -> Roster { Roster(sheet.children.map(child => copy child.name)) }

pub fn group_with_id(sheet: DaySheet, id: Str) -> ListedGroup {
  sheet.groups.first_where(group => group.id == id) else panic("a group is never removed")
}

// Everyone who was in the group at any time that day.
pub fn children_in(sheet: DaySheet, group_id: Str) -> List<ChildsDay> {
  sheet.children.filter(child => child.itinerary.stays.any(stay => stay.group_id == group_id))
}

pub fn children_at(sheet: DaySheet, group_id: Str, at: ClockTime) -> List<ChildsDay> {
  sheet.children.filter(child => child.itinerary.group_at(at) == group_id)
}

pub fn moments_in(sheet: DaySheet, group_id: Str) -> List<ListedMoment> {
  sheet.moments.filter(moment => moment.group_id == group_id)
}

pub fn attendees(sheet: DaySheet) -> List<ChildsDay> {
  claim every child: ChildsDay {
    result.has(child) == (sheet.children.has(child) and child.itinerary.stays.size > 0)
  }

  sheet.children.filter(child => not child.itinerary.stays.is_empty())
}

pub fn without_mention(children: [ChildsDay]) -> List<ChildsDay> {
  claim every child: ChildsDay {
    result.has(child) == (children.has(child) and child.mention_count == 0)
  }

  children.filter(child => child.mention_count == 0)
}

pub fn with_untagged_names(sheet: DaySheet) -> List<ListedMoment> {
  names = roster(sheet)
  sheet.moments.filter(moment => not names.untagged_names(moment.pieces).is_empty())
}

pub fn full_names(children: [ChildsDay]) -> Text {
  children.map(child => child.name.full_name()).join(", ")
}
