// What the server saves, and the rules that every change has to follow.
import calls
import time { Date }
import unicode
import server/members
import server/private_rows { Private }
import server/saved_state
import server/store
import ../share/clock { ClockTime }
import ../share/itinerary { Itinerary }
import ../share/kinds { Kind }
import ../share/tags { NamedChild, Piece }
import ./roles { Role }

// A form shows the message that follows each `where`.
pub type UserName = Text
  where not it.is_blank() and it.char_count() <= 100, "Enter a name of up to 100 characters."

pub type Name = Text
  where not it.is_blank() and it.char_count() <= 40, "Enter a name of up to 40 characters."

// Removes stray spaces, so that a name can be typed again just as it's shown.
pub fn tidy_name(typed: Name, field: Str) -> Name {
  Name.of(unicode.nfc(unicode.words(typed).join(" ")))
    else fail calls.invalid("Enter a name of up to 40 characters.", field: field)
}

// The color of a group's bibs.
pub type Color = blue | red | green | orange | purple | teal | pink | yellow

// A group is retired and never removed, since old diaries name it.
pub data Group { name: Name, color: Color, is_retired: Bool = false }

// A child who leaves the club is kept too, since their diaries and tags stay.
pub data Child {
  first_name: Name,
  last_name: Name,
  usual_group_id: Text?,
  guardian_ids: List<Text>,
  has_left: Bool,
}

pub fn Child.full_name(self) -> Text { "{@first_name} {@last_name}" }

pub fn Child.named(self, id: Str) -> NamedChild {
  NamedChild { id, first_name: @first_name, last_name: @last_name }
}

pub data GroupMoment { group_id: Text, at: ClockTime, kind: Kind, pieces: List<Piece> }

// A moment, with what its row's key and owner say about it.
pub data SignedMoment { id: Text, author_id: Text, moment: GroupMoment }

// `revision` goes up with each change to what happened that day.
pub data Day { revision: Int = 0 }

// Only access.stet can look inside the private rows.
pub type State {
  // By user id. Show these to others, and not email addresses.
  pub names: store.Table<Text, UserName> = store.Table(),
  pub groups: store.Table<Text, Group> = store.Table(),             // by id
  pub children: store.Table<Text, Private<Child>> = store.Table(),  // by id, which is the owner
  pub days: store.Table<Date, Day> = store.Table(),

  // By date and child, who is the owner. A child who didn't come has none.
  pub itineraries: store.Table<(Date, Text), Private<Itinerary>> = store.Table(),

  // By date and id. The owner is the moment's author.
  pub moments: store.Table<(Date, Text), Private<GroupMoment>> = store.Table(),
}

pub State is store.Tables

pub fn State.day(self, date: Date) -> Day { @days.get(date) else Day {} }

pub const database = saved_state.Database<State>.new()

// Users sign in with an email address that they've shown is theirs. Their session is in a cookie.
pub const store_options: saved_state.Options = saved_state.Options {
  members: members.Options {
    token_transport: :cookie,
    names: :confirmed_emails,
    top_role: Role.supervisor.rank(),  // so that a supervisor who leaves can be removed by another
  },
}

pub State is saved_state.Stored {
  keeps_members = true
  keeps_jobs = true
  staff_role = Role.instructor.rank()

  // This runs after every change, and nothing is saved if a rule is broken.
  fn rules(before: State, after: State, edit tx: saved_state.Tx) {
    State { names, groups, children, days: _, itineraries, moments } = after
    is_supervisor = roles.is_supervisor(tx.role)

    only_own_name = names.all_changes(before.names, (member_id, _, _) => member_id == tx.user_id)
    tx.guard_rule("only a supervisor sets someone else's name", only_own_name or is_supervisor)

    groups_by_supervisor = groups.all_changes(before.groups, (_, _, _) => is_supervisor)
    kept_groups = tx.keeps_rule("only a supervisor changes the groups", groups_by_supervisor)
    proved require kept_groups

    children_by_supervisor = children.all_changes(before.children, (_, _, _) => is_supervisor)
    kept_children =
      tx.keeps_rule("only a supervisor changes a child or their guardians", children_by_supervisor)
    proved require kept_children

    times_by_staff =
      itineraries.all_changes(before.itineraries, (_, _, _) => roles.is_staff(tx.role))
    kept_times = tx.keeps_rule("only the staff note who joined and left", times_by_staff)
    proved require kept_times

    moments_by_author = moments.all_changes(before.moments, (_, old_row, new_row) => {
      author_id = old_row?.owner else tx.user_id
      roles.is_staff(tx.role)
        and (author_id == tx.user_id or is_supervisor)
        and (new_row is none or new_row?.owner == author_id)
    })

    kept_moments = tx.keeps_rule(
      "the staff write in their own names, and only a supervisor changes another's moment",
      moments_by_author,
    )
    proved require kept_moments
  }
}
