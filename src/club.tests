// A small club for scenes to start from. A scene begins on `today`, just after 09:00.
import time { Date }
import server/scenarios { TestClient }
import ../share/clock { time_at }
import ./account { signed_in }
import ./attendance { Arrival }
import ./children { ChildDetails }
import ./days { ChildsDay, DaySheet }
import ./diaries
import ./groups { BibColor, GroupDetails }
import ./moments { Writing }
import ./people { invited }
import ./releases { Choice, ChosenGroup }

pub const today = Date { year: 2027, month: 3, day: 1 }
pub const yesterday = Date { year: 2027, month: 2, day: 28 }

// Mia and Leo are usually in Foxes, and Zoe in Owls. Ann is Mia's guardian, and Bob is Leo's.
pub data Club {
  supervisor: TestClient,
  ivo: TestClient,  // an instructor
  una: TestClient,  // another
  ann: TestClient,
  bob: TestClient,
  foxes: Text,
  owls: Text,
  mia: Text,
  leo: Text,
  zoe: Text,
}

pub fn small_club() -> Club {
  supervisor = signed_in("admin")
  ((ivo, _), (una, _)) = (invited("ivo", :instructor), invited("una", :instructor))
  ((ann, ann_id), (bob, bob_id)) = (invited("ann"), invited("bob"))
  (foxes, owls) = (add_group(supervisor, "Foxes", :orange), add_group(supervisor, "Owls", :purple))
  mia = add_child(supervisor, "Mia", "Keller", foxes, [ann_id])
  leo = add_child(supervisor, "Leo", "Berg", foxes, [bob_id])
  zoe = add_child(supervisor, "Zoe", "Rossi", owls, [])
  Club { supervisor, ivo, una, ann, bob, foxes, owls, mia, leo, zoe }
}

pub fn add_group(supervisor: TestClient, name: Str, color: BibColor) -> Text {
  supervisor.send(Server.groups.add(GroupDetails { name, color }))
}

pub fn add_child(
  supervisor: TestClient,
  first_name: Str,
  last_name: Str,
  group_id: Str,
  guardian_ids: [Text],
) -> Text {
  details = ChildDetails { first_name, last_name, usual_group_id: group_id, guardian_ids }
  supervisor.send(Server.children.add(details))
}

pub fn Club.sheet(self, date: Date = today) -> DaySheet {
  @supervisor.send(Server.days.sheet(date))
}

pub fn Club.day_of(self, child_id: Str, date: Date = today) -> ChildsDay {
  @sheet(date).children.first_where(child => child.id == child_id) else panic("no such child")
}

// Describes a child's stays, as in "Foxes 09:00–11:00, Owls from 11:00".
pub fn Club.stays_of(self, child_id: Str) -> Text {
  names = Map.of(@sheet().groups, group => (copy group.id, copy group.name))
  @day_of(child_id).itinerary.stays
    .map(stay => "{names.get(stay.group_id) else never} {stay.times()}")
    .join(", ")
}

// Notes this as an instructor would whose screen is up to date.
pub fn Club.join(self, group_id: Str, hour: Int, child_ids: [Text], date: Date = today) {
  at = time_at(hour)
  arrivals = child_ids.map(child_id => Arrival {
    child_id,
    from_group_id: @day_of(child_id, date).itinerary.group_at(at),
  })

  @ivo.send(Server.attendance.join(date, group_id, at, arrivals))
}

pub fn Club.leave(
  self,
  group_id: Str,
  hour: Int,
  child_ids: [Text],
  date: Date = today,
  minute: Int = 0,
) {
  @ivo.send(Server.attendance.leave(date, group_id, time_at(hour, minute), child_ids))
}

pub fn Club.write(self, group_id: Str, hour: Int, text: Str, date: Date = today, minute: Int = 0) {
  @ivo.send(Server.moments.add(date, group_id, Writing { at: time_at(hour, minute), text }))
}

// Una writes this, with “Only for the tagged children's families” ticked.
pub fn Club.write_for_tagged(self, group_id: Str, hour: Int, text: Str) {
  writing = Writing { at: time_at(hour), text, is_only_for_tagged: true }
  @una.send(Server.moments.add(today, group_id, writing))
}

// The words of today's diary, without its tags.
pub fn words_read(guardian: TestClient, child_id: Str) -> Text {
  guardian.send(Server.diaries.read(child_id, today)).chapters
    .flat_map(chapter => copy chapter.entries)
    .flat_map(entry => copy entry.phrases)
    .map(phrase => if phrase is :words(words) { copy words } else { "" })
    .join(" ")
}

// What a supervisor who looks now sends, to release these groups or to take them back.
pub fn choice_on(sheet: DaySheet, group_ids: [Text]) -> Choice {
  var child_ids = Set<Text>()
  for child in sheet.children {
    others = child.itinerary.stays.filter(stay => not group_ids.has(stay.group_id))
    if others.size < child.itinerary.stays.size
        and others.all(stay => sheet.released_by.has(stay.group_id)) {
      child_ids.add(child.id)
    }
  }

  chosen = group_ids.map(id => ChosenGroup { id, revision: sheet.revisions.get(id) else 0 })
  Choice { groups: chosen, child_ids }
}

// The same, for all the groups that had a child and are released, or else for those that aren't.
pub fn whole_day(sheet: DaySheet, are_released: Bool = false) -> Choice {
  stays = sheet.children.flat_map(child => copy child.itinerary.stays)
  group_ids = Set.of(stays.map(stay => copy stay.group_id)).into_list()
  choice_on(sheet, group_ids.filter(id => sheet.released_by.has(id) == are_released))
}

pub fn Club.release(self, date: Date = today) {
  @supervisor.send(Server.releases.release(date, whole_day(@sheet(date)), sends_mail: true))
}

pub fn Club.take_back(self, date: Date = today) {
  @supervisor.send(Server.releases.take_back(date, whole_day(@sheet(date), are_released: true)))
}

pub fn Club.release_groups(self, group_ids: [Text]) {
  @supervisor.send(Server.releases.release(today, choice_on(@sheet(), group_ids), sends_mail: true))
}

pub fn Club.take_back_group(self, group_id: Text) {
  @supervisor.send(Server.releases.take_back(today, choice_on(@sheet(), [group_id])))
}
