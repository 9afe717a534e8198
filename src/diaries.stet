// What a family reads. The staff can read the same, to check a diary before it opens.
part privacy

import calls
import time { Date }
import server/backend { User }
import ../share/itinerary { Stay }
import ./access
import ./access { DiaryPass, is_open }
import ./account
import ./groups
import ./groups { ListedGroup }
import ./state { State }
import ./story { Chapter, Entry }

pub data DiaryChapter { stay: Stay, group: ListedGroup, entries: List<Entry>, authors: List<Text> }

pub data Diary {
  first_name: Text,
  waiting_for: List<Text>,  // in a preview, the names of the groups that aren't released
  chapters: List<DiaryChapter>,
  earlier: Date?,
  later: Date?,
}

// A diary goes to exactly those who may read it, and has exactly the moments that are due to it.
export query read(user: User, db: State, child_id: Text, date: Date) -> Diary {
  spec may_read = access.may_read_about(db, user, child_id)
    and access.came(db, date, child_id)
    and (access.is_on_staff(user) or is_open(db, date, child_id))
  spec itinerary = access.saved_itinerary(db, date, child_id)
  claim succeeds
    == (may_read and every stay in itinerary.stays { db.groups.row(stay.group_id) is not none })
  claim if succeeds {
    access.saved_child(db, child_id)?.first_name == result.first_name
  }

  claim if succeeds {
    result.chapters.map(chapter => chapter.stay) == itinerary.stays
  }

  claim if succeeds {
    every chapter in result.chapters {
      chapter.group.id == chapter.stay.group_id
        and access.retells(
          child_id,
          access.chapter_moments(db, date, child_id, chapter.stay),
          chapter.entries,
        )
    }
  }

  // No family reads what was meant for others, or can tell that someone else has written.
  claim if succeeds {
    every chapter in result.chapters {
      every entry in chapter.entries {
        if entry.is_only_for_tagged { entry.phrases.has(:own_name) }
      }
    }
  }

  claim if succeeds {
    every chapter in result.chapters { names_only_its_authors(db, chapter) }
  }

  claim if succeeds {
    every chapter in result.chapters {
      access.was_released(db, date, chapter.stay.group_id)
        or result.waiting_for.has(chapter.group.name)
    }
  }

  pass = access.diary_pass(db, user, child_id)
  dates = access.diary_dates(db, pass)
  if not dates.has(date) {
    fail calls.not_found("There's no diary for that day. It may not have been released yet.")
  }

  told = access.chapters(db, pass, date)
  prove told.map(chapter => chapter.stay) == itinerary.stays
  prove every chapter in told { itinerary.stays.has(chapter.stay) }
  chapters = told.map(chapter => diary_chapter(db, chapter))
  prove every i in 0..told.size {
    chapters[i].stay == told[i].stay
      and chapters[i].group.id == told[i].stay.group_id
      and chapters[i].entries == told[i].entries
  }

  Diary {
    first_name: pass.first_name,
    waiting_for: unreleased_groups(db, date, chapters),
    chapters,
    earlier: dates.last_where(other => other < date),
    later: dates.first_where(other => other > date),
  }
}

fn unreleased_groups(db: State, date: Date, chapters: [DiaryChapter]) -> List<Text> {
  claim every name: Text {
    result.has(name) == any chapter in chapters {
      chapter.group.name == name and not access.was_released(db, date, chapter.stay.group_id)
    }
  }

  claim result.is_empty()
    == every chapter in chapters { access.was_released(db, date, chapter.stay.group_id) }

  var names = List<Text>()
  for chapter in chapters {
    if not db.is_released(date, chapter.stay.group_id) and not names.has(chapter.group.name) {
      names.push(chapter.group.name)
    }
  }

  names
}

fn diary_chapter(db: State, chapter: Chapter) -> DiaryChapter {
  claim succeeds == (db.groups.row(chapter.stay.group_id) is not none)
  claim if succeeds {
    result.stay == chapter.stay
      and result.group.id == chapter.stay.group_id
      and result.entries == chapter.entries
      and names_only_its_authors(db, result)
  }

  group_id = chapter.stay.group_id
  author_ids = Set.of(chapter.entries.map(entry => copy entry.author_id)).into_list()
  DiaryChapter {
    stay: chapter.stay,
    group: groups.listed(group_id, groups.find(db, group_id)),
    entries: chapter.entries,
    authors: author_ids.map(id => account.name_of(db, id)),
  }
}

pub data Cover { key date: Date, groups: List<ListedGroup>, moment_count: Int, highlight: Entry? }

// Some of a child's open diaries, newest first. `older` is the `before` that gives the rest.
pub data Shelf { key child_id: Text, first_name: Text, covers: List<Cover>, older: Date? }

const covers_at_home = 3
const covers_on_a_page = 12

// The latest diaries of each of the user's own children.
export query mine(user: User, db: State) -> List<Shelf> {
  claim if access.stays_have_groups(db) { succeeds }
  claim if succeeds {
    every id: Text {
      access.is_guardian(db, user, id) == any listed in result { listed.child_id == id }
    }
  }

  claim if succeeds {
    every listed in result {
      is_true_shelf(db, listed) and skips_no_day(db, listed, none) and is_one_page(listed, none)
    }
  }

  access.own_passes(db, user).map(pass => shelf_for(db, pass, none, covers_at_home))
}

export query shelf(user: User, db: State, child_id: Text, before: Date?) -> Shelf {
  claim if access.stays_have_groups(db) and access.may_read_about(db, user, child_id) { succeeds }
  claim if succeeds {
    access.may_read_about(db, user, child_id)
      and result.child_id == child_id
      and is_true_shelf(db, result)
      and skips_no_day(db, result, before)
      and is_one_page(result, before)
  }

  shelf_for(db, access.diary_pass(db, user, child_id), before, covers_on_a_page)
}

fn shelf_for(db: State, pass: DiaryPass, before: Date?, limit: Size) -> Shelf {
  proved require limit > 0
  claim if access.stays_have_groups(db) { succeeds }
  claim if succeeds {
    result.child_id == pass.child_id and result.first_name == pass.first_name
  }

  claim if succeeds {
    every cover in result.covers { is_true_cover(db, pass.child_id, cover) }
  }

  claim if succeeds {
    skips_no_day(db, result, before) and is_one_page(result, before)
  }

  // privacy.stet needs to know that nothing else goes into a shelf.
  claim if succeeds {
    page = page_of(open_dates(db, pass), before, limit)
    result.older == page.1 and result.covers.size == page.0.size and every i, date in page.0 {
      result.covers[i].date == date
        and cover(db, pass, date) returns _
        and identical(result.covers[i], cover(db, pass, date))
    }
  }

  (dates, older) = page_of(open_dates(db, pass), before, limit)
  covers = dates.map(date => cover(db, pass, date))

  // So each day of the page has its cover.
  prove every i, date in dates { covers[i].date == date }
  prove every date in dates {
    any made in covers { made.date == date }
  }

  prove every date: Date {
    if is_open(db, date, pass.child_id) and not is_on_another_page(date, before, older) {
      dates.has(date)
    }
  }

  Shelf { child_id: pass.child_id, first_name: pass.first_name, covers, older }
}

// A shelf has no previews, even for the staff.
fn open_dates(db: State, pass: DiaryPass) -> List<Date> {
  claim every date: Date { result.has(date) == is_open(db, date, pass.child_id) }
  claim result.strictly_sorted((first, second) => first < second)

  access.diary_dates(db, pass).filter(date => access.is_diary_open(db, date, pass.child_id))
}

// Returns the newest of the dates that are before `before`, and the last of those if there are
// more.
fn page_of(oldest_first: [Date], before: Date?, limit: Size) -> (List<Date>, Date?) {
  proved require limit > 0 and oldest_first.strictly_sorted((first, second) => first < second)
  claim every date in result.0 {
    oldest_first.has(date) and not is_on_another_page(date, before, result.1)
  }

  claim result.1 is none or result.1 == result.0.last()
  claim every date in oldest_first {
    result.0.has(date) or is_on_another_page(date, before, result.1)
  }

  var dates = oldest_first.reversed()
  dates.retain(date => before is not some(end) or date < end)
  spec due = dates
  prove due.strictly_sorted((first, second) => first > second)

  has_older = dates.size > limit
  dates.truncate(limit)
  older = if has_older { dates.last() } else { none }
  (dates, older)
}

// The highlight is a moment about the child if there is one, and a milestone if there's a choice.
// It's never one that's only for the tagged children's families.
fn cover(db: State, pass: DiaryPass, date: Date) -> Cover {
  proved require is_open(db, date, pass.child_id)
  claim if access.stays_have_groups(db) { succeeds }
  claim if succeeds {
    result.date == date and is_true_cover(db, pass.child_id, result)
  }

  chapters = access.chapters(db, pass, date)
  entries = story.all_entries(chapters)
  quotable = entries.filter(entry => not entry.is_only_for_tagged)
  group_ids = Set.of(chapters.map(chapter => copy chapter.stay.group_id)).into_list()
  Cover {
    date,
    groups: group_ids.map(id => groups.listed(id, groups.find(db, id))),
    moment_count: entries.size,
    highlight: quotable.min_by(entry => (not entry.is_personal(), entry.kind is not :milestone)),
  }
}

// ## For the claims

spec fn names_only_its_authors(db: State, chapter: DiaryChapter) -> Bool {
  every name in chapter.authors {
    any entry in chapter.entries { name == account.name_of(db, entry.author_id) }
  }
}

spec fn is_true_shelf(db: State, listed: Shelf) -> Bool {
  access.saved_child(db, listed.child_id)?.first_name == listed.first_name
    and every cover in listed.covers { is_true_cover(db, listed.child_id, cover) }
}

// A cover is of an open diary, and it counts and quotes only that diary's moments. It quotes one
// that the whole group gets, if there's any.
spec fn is_true_cover(db: State, child_id: Str, cover: Cover) -> Bool {
  due = access.diary_moments(db, cover.date, child_id)
  stays = access.saved_itinerary(db, cover.date, child_id).stays
  is_open(db, cover.date, child_id)
    and cover.moment_count == due.size
    and (if cover.highlight is some(entry) {
      story.retold(child_id, due).has(entry) and not entry.is_only_for_tagged
    } else {
      every signed in due { signed.moment.is_only_for_tagged }
    })
    and every group in cover.groups {
      any stay in stays { stay.group_id == group.id }
    }
}

// Each open diary is on the shelf, unless it's on an earlier page or a later one.
spec fn skips_no_day(db: State, listed: Shelf, before: Date?) -> Bool {
  every date: Date {
    if is_open(db, date, listed.child_id) and not is_on_another_page(date, before, listed.older) {
      any cover in listed.covers { cover.date == date }
    }
  }
}

// The next page begins after this one's last cover, so paging comes to every diary.
spec fn is_one_page(listed: Shelf, before: Date?) -> Bool {
  (listed.older is none or listed.older == listed.covers.last()?.date)
    and every cover in listed.covers { not is_on_another_page(cover.date, before, listed.older) }
}

spec fn is_on_another_page(date: Date, before: Date?, older: Date?) -> Bool {
  (before is some(end) and date >= end) or (older is some(oldest) and date < oldest)
}
