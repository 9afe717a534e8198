// What a family reads. The staff can read the same, to check a diary before it's released.
import calls
import time { Date }
import server/backend { User }
import ../share/itinerary { Stay }
import ./access
import ./access { DiaryPass }
import ./account
import ./groups
import ./groups { ListedGroup }
import ./state { State }
import ./story { Chapter, Entry }

pub data DiaryChapter { stay: Stay, group: ListedGroup, entries: List<Entry>, authors: List<Text> }

pub data Diary {
  first_name: Text,
  is_released: Bool,
  chapters: List<DiaryChapter>,
  earlier: Date?,
  later: Date?,
}

// A diary goes to exactly those who may read it, and has exactly what its child was there for.
export query read(user: User, db: State, child_id: Text, date: Date) -> Diary {
  spec may_read = access.may_read_about(db, user, child_id)
    and access.came(db, date, child_id)
    and (access.is_on_staff(user) or access.was_released(db, date))
  spec itinerary = access.saved_itinerary(db, date, child_id)
  claim succeeds
    == (may_read and every stay in itinerary.stays { db.groups.row(stay.group_id) is not none })
  claim if succeeds {
    access.saved_child(db, child_id)?.first_name == result.first_name
  }

  claim if succeeds {
    result.chapters.map(chapter => chapter.stay) == itinerary.stays
  }

  claim if succeeds {
    every chapter in result.chapters {
      chapter.group.id == chapter.stay.group_id
        and access.retells(child_id, access.written_during(db, date, chapter.stay), chapter.entries)
    }
  }

  pass = access.diary_pass(db, user, child_id)
  dates = access.diary_dates(db, pass)
  if not dates.has(date) {
    fail calls.not_found("There's no diary for that day. It may not have been released yet.")
  }

  told = access.chapters(db, pass, date)
  chapters = told.map(chapter => diary_chapter(db, chapter))
  prove every i in 0..told.size {
    chapters[i].stay == told[i].stay
      and chapters[i].group.id == told[i].stay.group_id
      and chapters[i].entries == told[i].entries
  }

  prove every i in 0..told.size { db.groups.row(told[i].stay.group_id) is not none }
  Diary {
    first_name: pass.first_name,
    is_released: db.is_released(date),
    chapters,
    earlier: dates.last_where(other => other < date),
    later: dates.first_where(other => other > date),
  }
}

fn diary_chapter(db: State, chapter: Chapter) -> DiaryChapter {
  claim succeeds == (db.groups.row(chapter.stay.group_id) is not none)
  claim if succeeds {
    result.stay == chapter.stay
      and result.group.id == chapter.stay.group_id
      and result.entries == chapter.entries
  }

  group_id = chapter.stay.group_id
  author_ids = Set.of(chapter.entries.map(entry => copy entry.author_id)).into_list()
  DiaryChapter {
    stay: chapter.stay,
    group: groups.listed(group_id, groups.find(db, group_id)),
    entries: chapter.entries,
    authors: author_ids.map(id => account.name_of(db, id)),
  }
}

pub data Cover { key date: Date, groups: List<ListedGroup>, moment_count: Int, highlight: Entry? }

// Some of a child's released diaries, newest first. `older` is the `before` that gives the rest.
pub data Shelf { key child_id: Text, first_name: Text, covers: List<Cover>, older: Date? }

const covers_at_home = 3
const covers_on_a_page = 12

// The latest diaries of each of the user's own children.
export query mine(user: User, db: State) -> List<Shelf> {
  access.own_passes(db, user).map(pass => shelf_for(db, pass, none, covers_at_home))
}

export query shelf(user: User, db: State, child_id: Text, before: Date?) -> Shelf {
  shelf_for(db, access.diary_pass(db, user, child_id), before, covers_on_a_page)
}

fn shelf_for(db: State, pass: DiaryPass, before: Date?, limit: Size) -> Shelf {
  var dates = access.diary_dates(db, pass).reversed()
  dates.retain(date => db.is_released(date) and (before is not some(end) or date < end))
  has_older = dates.size > limit
  dates.truncate(limit)
  Shelf {
    child_id: pass.child_id,
    first_name: pass.first_name,
    covers: dates.map(date => cover(db, date, access.chapters(db, pass, date))),
    older: if has_older { dates.last() } else { none },
  }
}

// The highlight is a moment about the child if there is one, and a milestone if there's a choice.
fn cover(db: State, date: Date, chapters: [Chapter]) -> Cover {
  entries = story.all_entries(chapters)
  group_ids = Set.of(chapters.map(chapter => copy chapter.stay.group_id)).into_list()
  Cover {
    date,
    groups: group_ids.map(id => groups.listed(id, groups.find(db, id))),
    moment_count: entries.size,
    highlight: entries.min_by(entry => (not entry.is_personal(), entry.kind is not :milestone)),
  }
}
