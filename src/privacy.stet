// Proves that what a guardian is sent doesn't depend on what's hidden from them. Each of their
// queries is run on two clubs, and has to give the same reply or the same refusal. Nothing calls
// this.
part of diaries

import ../share/clock { ClockTime }
import ./access { came, chapter_moments, is_guardian, saved_child, saved_itinerary, told_at }

// All that a guardian may know. Two clubs can agree on this, and differ in everything else: in
// their other children, the child's other guardians, which friend was tagged, what was written
// where the child wasn't or only for other families, and every day whose diary isn't open.
spec fn look_alike(first: State, second: State, guardian: User) -> Bool {
  not access.is_on_staff(guardian)
    and access.stays_have_groups(first)
    and access.stays_have_groups(second)
    and identical(first.groups, second.groups)
    and identical(first.names, second.names)
    and every id: Text {
      is_guardian(first, guardian, id) == is_guardian(second, guardian, id)
        and if is_guardian(first, guardian, id) { child_looks_alike(first, second, id) }
    }
}

spec fn child_looks_alike(first: State, second: State, id: Str) -> Bool {
  saved_child(first, id)?.first_name == saved_child(second, id)?.first_name and every date: Date {
    is_open(first, date, id) == is_open(second, date, id)
      and if is_open(first, date, id) { day_looks_alike(first, second, date, id) }
  }
}

spec fn day_looks_alike(first: State, second: State, date: Date, id: Str) -> Bool {
  saved_itinerary(first, date, id) == saved_itinerary(second, date, id)
    and every stay in saved_itinerary(first, date, id).stays {
      story.retold(id, chapter_moments(first, date, id, stay))
        == story.retold(id, chapter_moments(second, date, id, stay))
    }
}

// ## A guardian's queries
// Add one of these for each new query that a guardian may call.

pub fn read_tells_no_secret(
  first: State,
  second: State,
  guardian: User,
  child_id: Text,
  date: Date,
) -> ProofOnly<Bool> fails nothing {
  proved require look_alike(first, second, guardian)
  claim result

  one = outcome(() => read(guardian, first, child_id, date))
  other = outcome(() => read(guardian, second, child_id, date))
  prove identical(one, other) by {
    if access.diary_pass(first, guardian, child_id) returns pass {
      same_pass(first, second, guardian, pass)
      same_dates(first, second, pass)
      same_story(first, second, pass, date)
    }
  }

  proof_only(identical(one, other))
}

pub fn shelf_tells_no_secret(
  first: State,
  second: State,
  guardian: User,
  child_id: Text,
  before: Date?,
) -> ProofOnly<Bool> fails nothing {
  proved require look_alike(first, second, guardian)
  claim result

  one = outcome(() => shelf(guardian, first, child_id, before))
  other = outcome(() => shelf(guardian, second, child_id, before))
  prove identical(one, other) by {
    if access.diary_pass(first, guardian, child_id) returns pass {
      same_shelf(first, second, pass, before, covers_on_a_page)
    }
  }

  proof_only(identical(one, other))
}

pub fn mine_tells_no_secret(first: State, second: State, guardian: User) -> ProofOnly<Bool>
    fails nothing {
  proved require look_alike(first, second, guardian)
  claim result

  one = outcome(() => mine(guardian, first))
  other = outcome(() => mine(guardian, second))
  proof same_shelves(first, second, guardian)
  proof_only(identical(one, other))
}

pub fn me_tells_no_secret(first: State, second: State, guardian: User) -> ProofOnly<Bool>
    fails nothing {
  proved require look_alike(first, second, guardian)
  claim result

  one = outcome(() => account.me(guardian, first))
  other = outcome(() => account.me(guardian, second))
  proof_only(identical(one, other))
}

type Outcome<T, E> = replied(T) | refused(E)

fn outcome<T, E>(query: fn() -> T fails E) -> Outcome<T, E> {
  :replied(query() catch refusal { return :refused(refusal) })
}

// ## Lemmas

proof fn same_pass(first: State, second: State, guardian: User, pass: DiaryPass) {
  require look_alike(first, second, guardian),
    pass.is_for(first, guardian),
    is_guardian(first, guardian, pass.child_id)
  claim if access.diary_pass(second, guardian, pass.child_id) returns other {
    identical(pass, other)
  }
}

proof fn same_dates(first: State, second: State, pass: DiaryPass) {
  require pass.is_for_guardian(), child_looks_alike(first, second, pass.child_id)
  claim if access.diary_dates(first, pass) returns one
      and access.diary_dates(second, pass) returns other {
    identical(one, other)
  }

  if access.diary_dates(first, pass) returns one
      and access.diary_dates(second, pass) returns other {
    same_members_sorted(one, other, (a, b) => a < b)
  }
}

proof fn same_story(first: State, second: State, pass: DiaryPass, date: Date) {
  require child_looks_alike(first, second, pass.child_id)
  claim if is_open(first, date, pass.child_id)
      and access.chapters(first, pass, date) returns one
      and access.chapters(second, pass, date) returns other {
    identical(one, other)
  }

  if is_open(first, date, pass.child_id)
      and access.chapters(first, pass, date) returns one
      and access.chapters(second, pass, date) returns other {
    prove every i in 0..one.size { one[i].entries == other[i].entries } by {
      only_one_order(one[i].entries, other[i].entries)
    }
  }
}

proof fn same_cover(first: State, second: State, pass: DiaryPass, date: Date) {
  require identical(first.groups, second.groups),
    child_looks_alike(first, second, pass.child_id),
    is_open(first, date, pass.child_id)
  claim if cover(first, pass, date) returns one and cover(second, pass, date) returns other {
    identical(one, other)
  }

  same_story(first, second, pass, date)
}

proof fn same_shelf(first: State, second: State, pass: DiaryPass, before: Date?, limit: Size) {
  require identical(first.groups, second.groups),
    child_looks_alike(first, second, pass.child_id),
    limit > 0
  claim if shelf_for(first, pass, before, limit) returns one
      and shelf_for(second, pass, before, limit) returns other {
    identical(one, other)
  }

  if shelf_for(first, pass, before, limit) returns one
      and shelf_for(second, pass, before, limit) returns other {
    (dates, other_dates) = (open_dates(first, pass), open_dates(second, pass))
    same_members_sorted(dates, other_dates, (a, b) => a < b)
    prove every i in 0..one.covers.size { identical(one.covers[i], other.covers[i]) } by {
      same_cover(first, second, pass, one.covers[i].date)
    }
  }
}

proof fn same_shelves(first: State, second: State, guardian: User) {
  require look_alike(first, second, guardian)
  claim if mine(guardian, first) returns one and mine(guardian, second) returns other {
    identical(one, other)
  }

  if access.own_passes(first, guardian) returns passes
      and access.own_passes(second, guardian) returns other_passes
      and mine(guardian, first) returns one
      and mine(guardian, second) returns other {
    same_members_sorted(passes, other_passes, (a, b) => a.child_id < b.child_id)
    prove every i in 0..passes.size { identical(one[i], other[i]) } by {
      same_shelf(first, second, passes[i], none, covers_at_home)
    }
  }
}

// There's just one way to put each minute's entries in order of time.
proof fn only_one_order(one: [Entry], other: [Entry]) {
  require access.runs_forward(one), access.runs_forward(other), one.size == other.size
  require every at: ClockTime { told_at(one, at) == told_at(other, at) }
  claim one == other

  if one.last() is some(last) and other.last() is some(other_last) {
    prove last.at == other_last.at
    prove every at: ClockTime {
      told_at(one[..one.size - 1], at) == told_at(other[..one.size - 1], at)
    }

    only_one_order(one[..one.size - 1], other[..one.size - 1])
  }
}
