// What the staff's screens work out from a day's sheet.
import locale
import ../../share/clock { ClockTime }
import ../../share/tag_syntax { Roster }
import ../../src/days { ChildsDay, DaySheet }
import ../../src/groups { ListedGroup }
import ../../src/moments { ListedMoment }
import ./untagged_names { NameFinder }

pub fn roster(sheet: DaySheet) -> Roster { Roster(sheet.children.map(child => copy child.name)) }

pub fn name_finder(sheet: DaySheet) -> NameFinder {
  NameFinder(sheet.children.map(child => copy child.name))
}

pub fn group_with_id(sheet: DaySheet, id: Str) -> ListedGroup {
  sheet.groups.first_where(group => group.id == id) else panic("a group is never removed")
}

// A few groups are named, and more are counted.
pub fn group_names(sheet: DaySheet, ids: [Text]) -> Text {
  if ids.size > 3 { return "{ids.size} groups" }
  locale.list(ids.map(id => "{group_with_id(sheet, id).name}"))
}

// Everyone who was in the group at any time that day.
pub fn children_in(sheet: DaySheet, group_id: Str) -> List<ChildsDay> {
  sheet.children.filter(child => child.itinerary.stays.any(stay => stay.group_id == group_id))
}

pub fn children_at(sheet: DaySheet, group_id: Str, at: ClockTime) -> List<ChildsDay> {
  sheet.children.filter(child => child.itinerary.group_at(at) == group_id)
}

// The children whose diaries have this moment.
pub fn audience(sheet: DaySheet, moment: ListedMoment) -> List<ChildsDay> {
  children_at(sheet, moment.group_id, moment.writing.at)
    .filter(child => not moment.writing.is_only_for_tagged or moment.pieces.has(:tag(child.id)))
}

pub fn moments_in(sheet: DaySheet, group_id: Str) -> List<ListedMoment> {
  sheet.moments.filter(moment => moment.group_id == group_id)
}

pub fn attendees(sheet: DaySheet) -> List<ChildsDay> {
  claim every child: ChildsDay {
    result.has(child) == (sheet.children.has(child) and child.itinerary.stays.size > 0)
  }

  sheet.children.filter(child => not child.itinerary.stays.is_empty())
}

pub fn is_in_any(child: ChildsDay, group_ids: [Text]) -> Bool {
  child.itinerary.stays.any(stay => group_ids.has(stay.group_id))
}

// The groups that had a child. Only those are released, or counted.
pub fn attended_groups(sheet: DaySheet) -> List<ListedGroup> {
  stays = sheet.children.flat_map(child => copy child.itinerary.stays)
  group_ids = Set.of(stays.map(stay => copy stay.group_id))
  sheet.groups.filter(group => group_ids.has(group.id))
}

pub fn is_group_released(sheet: DaySheet, group_id: Str) -> Bool { sheet.released_by.has(group_id) }

pub fn is_day_released(sheet: DaySheet) -> Bool {
  attended = attended_groups(sheet)
  not attended.is_empty() and attended.all(group => is_group_released(sheet, group.id))
}

// The names of the groups that have to be released before the child's diary opens.
pub fn waiting_for(sheet: DaySheet, child: ChildsDay) -> List<Text> {
  Set.of(child.itinerary.stays.map(stay => copy stay.group_id))
    .into_list()
    .filter(id => not is_group_released(sheet, id))
    .map(id => group_with_id(sheet, id).name)
}

// The children whose diaries open if these groups are released, or close if they're taken back.
// Either way, that's those of their children who wait for no other group.
pub fn diaries_decided_by(sheet: DaySheet, group_ids: [Text]) -> Set<Text> {
  affected = sheet.children.filter(child => {
    is_in_any(child, group_ids) and child.itinerary.stays.all(stay => {
      group_ids.has(stay.group_id) or is_group_released(sheet, stay.group_id)
    })
  })

  Set.of(affected.map(child => copy child.id))
}

pub fn without_mention(children: [ChildsDay]) -> List<ChildsDay> {
  claim every child: ChildsDay {
    result.has(child) == (children.has(child) and child.mention_count == 0)
  }

  children.filter(child => child.mention_count == 0)
}

pub fn with_untagged_names(sheet: DaySheet) -> List<ListedMoment> {
  finder = name_finder(sheet)
  sheet.moments.filter(moment => not finder.untagged_in(moment.pieces).is_empty())
}

pub fn full_names(children: [ChildsDay]) -> Text {
  children.map(child => child.name.full_name()).join(", ")
}
