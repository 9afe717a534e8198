// These tests break each rule on purpose. The mutations never do, so nothing else would notice if a
// rule were weakened or removed.
import ../share/clock { time_at }
import ../share/itinerary { Stay }

const monday = Date { year: 2027, month: 3, day: 1 }
const sunday = Date { year: 2027, month: 2, day: 28 }
const saturday = Date { year: 2027, month: 2, day: 27 }
const friday = Date { year: 2027, month: 2, day: 26 }
const foxes = Group { name: "Foxes", color: :red }

const mia = Child {
  first_name: "Mia",
  last_name: "Keller",
  usual_group_id: none,
  guardian_ids: [],
  has_left: false,
}

// Ivo wrote on Sunday and Monday, and Foxes' Sunday has been released. An earlier build saved
// Friday and Saturday whole.
fn sample_state() -> State {
  var sample = State {}
  sample.groups.insert("foxes", foxes)
  sample.groups.insert("bears", Group { name: "Bears", color: :teal })
  for id in ["mia", "ida", "zoe"] { sample.children.insert(id, Private(id, mia)) }
  note(edit sample, sunday, "ida", ["foxes"])
  note(edit sample, sunday, "zoe", ["foxes", "bears"])
  write(edit sample, monday, "first", "ivo", "Cocoa.")
  write(edit sample, sunday, "first", "ivo", "Cocoa.")
  sample.group_days.put((sunday, "foxes"), GroupDay { revision: 5, released_by: "sue" })
  sample.days.put(friday, Day { revision: 5 })
  sample.days.put(saturday, Day { revision: 5, released_by: "sue" })
  sample
}

// Returns whether the rules let this user make the edit.
fn is_allowed(user_id: Str, role: Role, make_edit: fn(edit State)) -> Bool {
  before = sample_state()
  var after = copy before, tx = saved_state.fake_tx(user_id, Moment.epoch(), role.rank())
  make_edit(edit after)
  saved_state.run_rules(before, after, edit tx)
  tx.broken_rule is none
}

test "only a supervisor sets someone else's name" {
  expect is_allowed("ann", :guardian, db => db.names.put("ann", "Ann"))
  expect not is_allowed("ivo", :instructor, db => db.names.put("ann", "Ann"))
  expect is_allowed("sue", :supervisor, db => db.names.put("ann", "Ann"))
}

test "each person chooses their own mail" {
  expect is_allowed("ann", :guardian, db => db.wants_notices.put("ann", false))
  expect not is_allowed("sue", :supervisor, db => db.wants_notices.put("ann", false))
}

test "only a supervisor changes the groups" {
  id = each("foxes", "new")
  owls = Group { name: "Owls", color: :blue }
  expect is_allowed("sue", :supervisor, db => db.groups.put(id, owls))
  expect not is_allowed("ivo", :instructor, db => db.groups.put(id, owls))
}

test "only a supervisor changes a child or their guardians" {
  id = each("mia", "new")
  taken = Private(id, Child { ..mia, guardian_ids: ["mal"] })
  expect is_allowed("sue", :supervisor, db => db.children.put(id, taken))
  expect not is_allowed("mal", each(:guardian, :instructor), db => db.children.put(id, taken))
}

test "a group or a child is never removed" {
  expect not is_allowed("sue", :supervisor, db => db.groups.remove("foxes"))
  expect not is_allowed("sue", :supervisor, db => db.children.remove("mia"))
}

fn revise(edit db: State, date: Date, group_id: Str = "foxes") {
  day = db.group_day(date, group_id)
  db.group_days.put((date, group_id), GroupDay { ..day, revision: day.revision + 1 })
}

fn note_mia(edit db: State, date: Date) { note(edit db, date, "mia", ["foxes"]) }

fn note(edit db: State, date: Date, child_id: Str, group_ids: [Str]) {
  var itinerary = Itinerary {}
  for i, group_id in group_ids {
    itinerary = itinerary.after_joining(group_id, time_at(9 + i))
    revise(edit db, date, group_id: group_id)
  }

  db.itineraries.put((date, child_id), Private(child_id, itinerary))
}

test "only the staff note who joined and left" {
  expect is_allowed("ivo", :instructor, db => note_mia(edit db, monday))
  expect not is_allowed("ann", :guardian, db => note_mia(edit db, monday))
}

fn write(edit db: State, date: Date, id: Str, author_id: Str, text: Str) {
  moment = GroupMoment { group_id: "foxes", at: time_at(10), kind: :rest, pieces: [:words(text)] }
  revise(edit db, date)
  db.moments.put((date, id), Private(author_id, moment))
}

fn erase(edit db: State, date: Date) {
  revise(edit db, date)
  db.moments.remove((date, "first"))
}

test "the staff write in their own names" {
  expect is_allowed("una", :instructor, db => write(edit db, monday, "new", "una", "Tea."))
  expect not is_allowed("ann", :guardian, db => write(edit db, monday, "new", "ann", "Tea."))
  expect not is_allowed("sue", :supervisor, db => write(edit db, monday, "new", "una", "Tea."))
  expect not is_allowed("sue", :supervisor, db => write(edit db, monday, "first", "una", "Tea."))
}

test "only a supervisor changes another's moment" {
  expect is_allowed("ivo", :instructor, db => write(edit db, monday, "first", "ivo", "Tea."))
  expect is_allowed("sue", :supervisor, db => write(edit db, monday, "first", "ivo", "Tea."))
  expect not is_allowed("una", :instructor, db => write(edit db, monday, "first", "ivo", "Tea."))
  expect not is_allowed("una", :instructor, db => erase(edit db, monday))
  expect is_allowed("ivo", :instructor, db => erase(edit db, monday))
}

test "only a supervisor releases a group or takes it back" {
  (date, day) =
    each((monday, GroupDay { revision: 9, released_by: "sue" }), (sunday, GroupDay { revision: 9 }))
  expect is_allowed("sue", :supervisor, db => db.group_days.put((date, "foxes"), day))
  expect not is_allowed("ivo", :instructor, db => db.group_days.put((date, "foxes"), day))
}

test "a group only changes while it's not released" {
  expect not is_allowed("sue", :supervisor, db => note_mia(edit db, sunday))
  expect not is_allowed("sue", :supervisor, db => write(edit db, sunday, "new", "sue", "Tea."))
  expect not is_allowed("sue", :supervisor, db => erase(edit db, sunday))
}

fn stay_in(group_id: Str, joined: time.Hour, left: time.Hour) -> Stay {
  Stay { group_id, joined: time_at(joined), left: time_at(left) }
}

// Whether Bears, who aren't released, may give a child these stays on Sunday.
fn may_bears_note(child_id: Str, stays: [Stay]) -> Bool {
  is_allowed("ivo", :instructor, db => {
    revise(edit db, sunday, group_id: "bears")
    db.itineraries.put((sunday, child_id), Private(child_id, Itinerary { stays }))
  })
}

test "another group doesn't change a stay in a released one, or take a moment from it" {
  expect may_bears_note("zoe", [stay_in("foxes", 9, 10), stay_in("bears", 11, 12)])
  expect not may_bears_note("zoe", [stay_in("foxes", 9, 11), stay_in("bears", 11, 12)])
  expect not may_bears_note("zoe", [stay_in("bears", 9, 12)])
  expect not may_bears_note("mia", [stay_in("foxes", 9, 10), stay_in("bears", 11, 12)])

  moved =
    Private("ivo", GroupMoment { group_id: "bears", at: time_at(10), kind: :rest, pieces: [] })
  id = each("first", "new")
  expect (id == "new") == is_allowed("ivo", :instructor, db => {
    revise(edit db, sunday, group_id: "bears")
    db.moments.put((sunday, id), moved)
  })
}

test "a change to a child's times doesn't touch an open diary, or open one" {
  all_day = Stay { group_id: "foxes", joined: time_at(9) }
  expect not may_bears_note("ida", [stay_in("bears", 8, 9), all_day])
  expect not may_bears_note("zoe", [stay_in("foxes", 9, 10)])
}

test "a group that changes gets a new revision" {
  expect not is_allowed("ivo", :instructor, db => db.moments.remove((monday, "first")))
  times = Private("mia", Itinerary { stays: [stay_in("foxes", 9, 10)] })
  expect not is_allowed("ivo", :instructor, db => {
    revise(edit db, monday, group_id: "bears")
    db.itineraries.put((monday, "mia"), times)
  })
}

test "a group's revision is never used again" {
  expect is_allowed("ivo", :instructor, db => revise(edit db, monday))
  (date, day) = each((monday, GroupDay { revision: 0 }), (sunday, GroupDay { revision: 5 }))
  expect not is_allowed("sue", :supervisor, db => db.group_days.put((date, "foxes"), day))
  expect not is_allowed("sue", :supervisor, db => db.group_days.remove((date, "foxes")))
}

test "a start releases a group only in place of a whole day that a supervisor had released" {
  (date, removes_day) = (each(friday, saturday, monday), each(true, false))
  expect (date == saturday and removes_day) == is_allowed("", :guardian, db => {
    if removes_day { db.days.remove(date) }
    db.group_days.put((date, "bears"), GroupDay { revision: 1, released_by: "sue" })
  })
}

test "a day is no longer saved whole" {
  expect not is_allowed("sue", :supervisor, db => db.days.put(monday, Day { released_by: "sue" }))
}

test "saved times are of a known child, in one or more known groups" {
  expect is_allowed("ivo", :instructor, db => note(edit db, monday, "mia", ["foxes", "foxes"]))
  expect not is_allowed("ivo", :instructor, db => note(edit db, monday, "mia", ["foxes", "owls"]))
  expect not is_allowed("ivo", :instructor, db => note(edit db, monday, "mia", []))
  expect not is_allowed("ivo", :instructor, db => note(edit db, monday, "leo", ["foxes"]))
}

fn tag(edit db: State, group_id: Str, child_id: Str) {
  moment = GroupMoment {
    group_id,
    at: time_at(10),
    kind: :rest,
    pieces: [:words("Hi "), :tag(child_id)],
  }

  revise(edit db, monday)
  db.moments.put((monday, "new"), Private("ivo", moment))
}

test "a moment is in a known group, and tags only known children" {
  expect is_allowed("ivo", :instructor, db => tag(edit db, "foxes", "mia"))
  expect not is_allowed("ivo", :instructor, db => tag(edit db, "owls", "mia"))
  expect not is_allowed("ivo", :instructor, db => tag(edit db, "foxes", "leo"))
}
