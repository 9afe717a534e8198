// What the server saves, and the rules that every change has to follow.
import calls
import time { Date }
import unicode
import server/members
import server/private_rows { Private }
import server/saved_state
import server/store
import ../share/clock { ClockTime }
import ../share/itinerary { Itinerary }
import ../share/kinds { Kind }
import ../share/tags { NamedChild, Piece }
import ./access
import ./roles { Role }

// A form shows the message that follows each `where`.
pub type UserName = Text
  where not it.is_blank() and it.char_count() <= 100, "Enter a name of up to 100 characters."

pub type Name = Text
  where not it.is_blank() and it.char_count() <= 40, "Enter a name of up to 40 characters."

// Removes stray spaces, so that a name can be typed again just as it's shown.
pub fn tidy_name(typed: Name, field: Str) -> Name {
  Name.of(unicode.nfc(unicode.words(typed).join(" ")))
    else fail calls.invalid("Enter a name of up to 40 characters.", field: field)
}

// The color of a group's bibs.
pub type Color = blue | red | green | orange | purple | teal | pink | yellow

// A group is retired and never removed, since old diaries name it.
pub data Group { name: Name, color: Color, is_retired: Bool = false }

// A child who leaves the club is kept too, since their diaries and tags stay.
pub data Child {
  first_name: Name,
  last_name: Name,
  usual_group_id: Text?,
  guardian_ids: List<Text>,
  has_left: Bool,
}

pub fn Child.full_name(self) -> Text { "{@first_name} {@last_name}" }

pub fn Child.named(self, id: Str) -> NamedChild {
  NamedChild { id, first_name: @first_name, last_name: @last_name }
}

pub data GroupMoment {
  group_id: Text,
  at: ClockTime,
  kind: Kind,
  pieces: List<Piece>,
  is_only_for_tagged: Bool = false,  // so the rest of the group's diaries leave it out
}

// A moment, with what its row's key and owner say about it.
pub data SignedMoment { id: Text, author_id: Text, moment: GroupMoment }

// `revision` goes up with each change to the group's day, so that a supervisor releases only what
// they saw.
pub data GroupDay { revision: Int = 0, released_by: Text? = none }

// How a day was saved when only whole days were released.
pub data Day { revision: Int = 0, released_by: Text? = none }

pub data GroupDayIndexes { unreleased: store.Index<Date> }

pub GroupDayIndexes is store.Indexes<(Date, Text), GroupDay> {
  fn add_keys(edit self, key: (Date, Text), row: GroupDay) {
    if row.released_by is none { @unreleased.add(key.0) }
  }
}

// By date and group. A group that has noted nothing has none.
type GroupDays = store.Table<(Date, Text), GroupDay, store.InMemory, GroupDayIndexes>

pub data ItineraryIndexes { child: store.Index<Text> }

pub ItineraryIndexes is store.Indexes<(Date, Text), Private<Itinerary>> {
  fn add_keys(edit self, key: (Date, Text), _row: Private<Itinerary>) { @child.add(key.1) }
}

// By date and child, who is the owner. A child who didn't come has none.
pub type Itineraries =
  store.Table<(Date, Text), Private<Itinerary>, store.InMemory, ItineraryIndexes>

// Only access.stet can look inside the private rows.
pub type State {
  // By user id. Show these to others, and not email addresses.
  pub names: store.Table<Text, UserName> = store.Table(),
  pub wants_notices: store.Table<Text, Bool> = store.Table(),  // by user id, once they've chosen
  pub groups: store.Table<Text, Group> = store.Table(),  // by id
  pub children: store.Table<Text, Private<Child>> = store.Table(),  // by id, which is the owner
  pub days: store.Table<Date, Day> = store.Table(),  // whole_days.stet empties this at a start
  pub group_days: GroupDays = store.Table(),
  pub itineraries: Itineraries = store.Table(),

  // By date and id. The owner is the moment's author.
  pub moments: store.Table<(Date, Text), Private<GroupMoment>> = store.Table(),
}

pub State is store.Tables

pub fn State.group_day(self, date: Date, group_id: Str) -> GroupDay {
  @group_days.get((date, group_id)) else GroupDay {}
}

pub fn State.is_released(self, date: Date, group_id: Str) -> Bool {
  @group_day(date, group_id).released_by is not none
}

// Whether a child who has these times has an open diary.
pub fn State.opens(self, date: Date, itinerary: Itinerary) -> Bool {
  not itinerary.stays.is_empty() and itinerary.stays.all(stay => @is_released(date, stay.group_id))
}

pub const database = saved_state.Database<State>.new()

// Users sign in with an email address that they've shown is theirs. Their session is in a cookie.
pub const store_options: saved_state.Options = saved_state.Options {
  members: members.Options {
    token_transport: :cookie,
    names: :confirmed_emails,
    top_role: Role.supervisor.rank(),  // so that a supervisor who leaves can be removed by another
  },
}

pub State is saved_state.Stored {
  keeps_members = true
  keeps_jobs = true
  staff_role = Role.instructor.rank()

  // This runs after every change, and nothing is saved if a rule is broken. Each `proved require`
  // says that no mutation, even one that's added later, ever tries to break that rule.
  fn rules(before: State, after: State, edit tx: saved_state.Tx) {
    State { names, wants_notices, groups, children, days, group_days, itineraries, moments } = after
    (is_staff, is_supervisor) = (roles.is_staff(tx.role), roles.is_supervisor(tx.role))

    only_own_name = names.all_changes(before.names, (member_id, _, _) => member_id == tx.user_id)
    tx.guard_rule("only a supervisor sets someone else's name", only_own_name or is_supervisor)

    only_own_choice =
      wants_notices.all_changes(before.wants_notices, (id, _, _) => id == tx.user_id)
    tx.guard_rule("each person chooses their own mail", only_own_choice)

    club_by_supervisor = groups.all_changes(before.groups, (_, _, _) => is_supervisor)
      and children.all_changes(before.children, (_, _, _) => is_supervisor)
    kept_club =
      tx.keeps_rule("only a supervisor changes groups, children and guardians", club_by_supervisor)
    proved require kept_club

    all_kept = groups.all_changes(before.groups, (_, _, group) => group is not none)
      and children.all_changes(before.children, (_, _, child) => child is not none)
    kept_all = tx.keeps_rule("a group or a child is never removed", all_kept)
    proved require kept_all

    no_whole_days = days.all_changes(before.days, (_, _, day) => day is none)
    kept_whole_days = tx.keeps_rule("a day is no longer saved whole", no_whole_days)
    proved require kept_whole_days

    releases_by_supervisor = group_days.all_changes(before.group_days, (key, old_row, new_row) => {
      is_from_whole_day = old_row is none
        and not days.has(key.0)
        and new_row?.released_by == before.days.get(key.0)?.released_by
      is_supervisor or new_row?.released_by == old_row?.released_by or is_from_whole_day
    })

    kept_releases =
      tx.keeps_rule("only a supervisor releases a group or takes it back", releases_by_supervisor)
    proved require kept_releases

    // Otherwise a group could come back to the revision that a supervisor saw, with other contents.
    revisions_rise = group_days.all_changes(before.group_days, (key, _, _) => {
      after.group_day(key.0, key.1).revision > before.group_day(key.0, key.1).revision
    })

    kept_revisions = tx.keeps_rule("a group's revision is never used again", revisions_rise)
    proved require kept_revisions

    times_by_staff = itineraries.all_changes(before.itineraries, (_, _, _) => is_staff)
    kept_times = tx.keeps_rule("only the staff note who joined and left", times_by_staff)
    proved require kept_times

    moments_by_author = moments.all_changes(before.moments, (_, old_row, new_row) => {
      author_id = old_row?.owner else tx.user_id
      is_staff
        and (author_id == tx.user_id or is_supervisor)
        and (new_row is none or new_row?.owner == author_id)
    })

    kept_moments = tx.keeps_rule(
      "the staff write in their own names, and only a supervisor changes another's moment",
      moments_by_author,
    )
    proved require kept_moments

    moments_revise = moments.all_changes(before.moments, (key, old_row, new_row) => {
      (access.group_of(old_row) is not some(from) or is_revised(before, after, key.0, from))
        and (access.group_of(new_row) is not some(to) or is_revised(before, after, key.0, to))
    })

    kept_accounts = tx.keeps_rule(
      "a group's moments only change while it's not released, and it gets a new revision",
      moments_revise,
    )
    proved require kept_accounts

    stays_revise = itineraries.all_changes(before.itineraries, (key, old_row, new_row) => {
      (was, now) = (access.times_of(old_row).stays, access.times_of(new_row).stays)
      was.all(stay => now.has(stay) or is_revised(before, after, key.0, stay.group_id))
        and now.all(stay => was.has(stay) or is_revised(before, after, key.0, stay.group_id))
    })

    kept_stays = tx.keeps_rule(
      "a group's stays only change while it's not released, and it gets a new revision",
      stays_revise,
    )
    proved require kept_stays

    only_closed_diaries = itineraries.all_changes(before.itineraries, (key, old_row, new_row) => {
      not before.opens(key.0, access.times_of(old_row))
        and not after.opens(key.0, access.times_of(new_row))
    })

    kept_diaries = tx.keeps_rule(
      "a change to a child's times doesn't touch an open diary, or open one",
      only_closed_diaries,
    )
    proved require kept_diaries
  }

  // These are checked after every change too, and of all the rows when a new build starts.
  fn invariants(before: State, after: State, edit checks: saved_state.Checks) {
    State { groups, children, itineraries, moments, .. } = after

    times_are_whole = itineraries.all_changes(before.itineraries, (key, _, row) => {
      row is not some(stored) or (children.has(key.1) and access.has_known_groups(after, stored))
    })

    checks.guard_rule(
      "saved times are of a known child, in one or more known groups",
      times_are_whole,
    )

    moments_are_whole = moments.all_changes(before.moments, (_, _, row) => {
      row is not some(stored) or access.has_known_names(after, stored)
    })

    checks.guard_rule(
      "a moment is in a known group, and tags only known children",
      moments_are_whole,
    )

    groups_stay = groups.all_changes(before.groups, (_, _, group) => group is not none)
    checks.guard_rule("a group that a stay may name is kept", groups_stay)

    // The proofs about diaries rest on this. At a start, the prover needs a walk of the whole
    // table.
    checks.guard_rule(
      "every stay's group is known",
      before.itineraries.size() > 0 or access.all_have_known_groups(after),
    )
    proved require if access.stays_have_groups(before) and checks.have_passed() {
      access.stays_have_groups(after)
    }
  }
}

pub proof fn new_club_is_whole() { claim access.stays_have_groups(State {}) }

fn is_revised(before: State, after: State, date: Date, group_id: Str) -> Bool {
  (old_day, new_day) = (before.group_day(date, group_id), after.group_day(date, group_id))
  old_day.released_by is none
    and new_day.released_by is none
    and new_day.revision > old_day.revision
}
