// The timed moments that make up a group's account of its day.
import calls { Edit, Seen }
import time { Date }
import unicode
import server/backend { Staff, Tx }
import server/private_rows { Private }
import ../share/clock { ClockTime }
import ../share/kinds { Kind }
import ../share/tag_syntax { Roster }
import ../share/tags { Piece }
import ./access
import ./account
import ./children
import ./days
import ./groups
import ./state { GroupMoment, SignedMoment, State }

const max_characters = 1_000

// A moment as its writer types it, with "@" before each child's name.
pub data Writing {
  at: ClockTime,
  kind: Kind = :skiing,
  text: Text,
  is_only_for_tagged: Bool = false,
}

pub data ListedMoment {
  key id: Text,
  group_id: Text,
  writing: Writing,
  pieces: List<Piece>,
  author: Text,
  may_change: Bool,
}

pub fn listed(
  db: State,
  staff: Staff,
  date: Date,
  roster: Roster,
  signed: SignedMoment,
) -> ListedMoment {
  ListedMoment {
    id: signed.id,
    group_id: signed.moment.group_id,
    writing: writing_of(signed.moment, roster),
    pieces: signed.moment.pieces,
    author: account.name_of(db, signed.author_id),
    may_change: not db.is_released(date, signed.moment.group_id)
      and access.may_change_moment(staff.id, staff.role, signed.author_id),
  }
}

export mutation add(
  staff: Staff,
  edit db: State,
  edit tx: Tx,
  date: Date,
  group_id: Text,
  writing: Writing,
) {
  // Its date, group, time and box decide whose diaries it's in.
  claim if succeeds {
    any id: Text {
      (old db).moments.row((date, id)) is none
        and db.moments.differs_only_at((old db).moments, (date, id))
        and access.saved_moment(db, date, id) is some(written)
        and written.group_id == group_id
        and written.at == writing.at
        and written.is_only_for_tagged == writing.is_only_for_tagged
        and is_for_someone(written)
    }
  }

  _ = groups.find(db, group_id)
  days.begin_change(edit db, staff, tx.now, date, group_id)
  moment = moment_from(writing, group_id, children.roster(db, staff))
  db.moments.insert((date, tx.new_id()), Private(tx.user_id, moment))
}

// A moment that a supervisor corrects stays in its author's name.
export mutation update(
  staff: Staff,
  edit db: State,
  edit tx: Tx,
  date: Date,
  id: Text,
  change: Edit<Writing>,
) -> Writing {
  claim db.moments.differs_only_at((old db).moments, (date, id))
  claim if succeeds {
    access.saved_moment(db, date, id) is some(written)
      and written.group_id == access.saved_moment(old db, date, id)?.group_id
      and written.at == result.at
      and written.is_only_for_tagged == result.is_only_for_tagged
      and is_for_someone(written)
  }

  saved = access.moment_to_change(db, staff, tx, date, id)
  days.begin_change(edit db, staff, tx.now, date, saved.moment.group_id)
  roster = children.roster(db, staff)
  moment = moment_from(change.over(writing_of(saved.moment, roster)), saved.moment.group_id, roster)
  db.moments.put((date, id), Private(saved.author_id, moment))
  writing_of(moment, roster)
}

export mutation delete(
  staff: Staff,
  edit db: State,
  edit tx: Tx,
  date: Date,
  id: Text,
  seen: Seen<Writing>,
) {
  claim db.moments.differs_only_at((old db).moments, (date, id))
  claim if succeeds { db.moments.row((date, id)) is none }

  saved = access.moment_to_change(db, staff, tx, date, id)
  days.begin_change(edit db, staff, tx.now, date, saved.moment.group_id)
  seen.check_unchanged(writing_of(saved.moment, children.roster(db, staff)))
  db.moments.remove((date, id))
}

fn writing_of(moment: GroupMoment, roster: Roster) -> Writing {
  Writing {
    at: moment.at,
    kind: moment.kind,
    text: roster.write(moment.pieces),
    is_only_for_tagged: moment.is_only_for_tagged,
  }
}

fn moment_from(writing: Writing, group_id: Str, roster: Roster) -> GroupMoment {
  text = unicode.trim(writing.text)
  if text.is_empty() or text.char_count() > max_characters {
    fail calls.invalid(
      "Say what happened, in up to {max_characters.with_commas()} characters.",
      field: "text",
    )
  }

  pieces = roster.read(text) catch bad_tag { fail calls.invalid(bad_tag.advice(), field: "text") }
  if writing.is_only_for_tagged and not pieces.any(piece => piece is :tag(_)) {
    fail calls.invalid(
      "Tag at least one child with @, or clear “Only for the tagged children's families”.",
      field: "text",
    )
  }

  GroupMoment {
    group_id,
    at: writing.at,
    kind: writing.kind,
    pieces,
    is_only_for_tagged: writing.is_only_for_tagged,
  }
}

// ## For the claims

spec fn is_for_someone(moment: GroupMoment) -> Bool {
  if moment.is_only_for_tagged {
    any piece in moment.pieces { piece is :tag(_) }
  }
}
