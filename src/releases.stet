// A supervisor releases a day to the families, or takes it back to have it corrected. Each decides
// on the revision that their screen showed.
import calls { Seen }
import time { Date }
import server/backend { Staff, Tx }
import ./access
import ./notices
import ./roles { Role }
import ./state { Day, State }

export mutation release(
  staff: Staff,
  edit db: State,
  edit tx: Tx,
  date: Date,
  seen_revision: Seen<Int>,
) {
  spec is_due = is_up_to_date_supervisor(old db, old tx.role, date, seen_revision)
    and not access.was_released(old db, date)
    and any child_id: Text { access.came(old db, date, child_id) }
  claim if succeeds { is_due and access.was_released(db, date) }
  claim if is_due { succeeds or notices.queue failed }
  claim db.days.differs_only_at(old db.days, date)

  access.check_supervisor(tx.role)
  if db.is_released(date) { fail calls.invalid("This day has already been released.") }
  revision = checked_revision(db, date, seen_revision)
  if db.itineraries.count_under(date) == 0 {
    fail calls.invalid("No child came on this day, so there are no diaries to release.")
  }

  db.days.put(date, Day { revision: revision + 1, released_by: tx.user_id })
  notices.queue(staff, db, edit tx, date)
}

export mutation take_back(
  _: Staff,
  edit db: State,
  edit tx: Tx,
  date: Date,
  seen_revision: Seen<Int>,
) {
  claim succeeds
    == (is_up_to_date_supervisor(old db, old tx.role, date, seen_revision)
      and access.was_released(old db, date))
  claim if succeeds { not access.was_released(db, date) }
  claim db.days.differs_only_at(old db.days, date)

  access.check_supervisor(tx.role)
  if not db.is_released(date) { fail calls.invalid("This day isn't released.") }
  revision = checked_revision(db, date, seen_revision)
  db.days.put(date, Day { revision: revision + 1, released_by: none })
}

fn checked_revision(db: State, date: Date, seen: Seen<Int>) -> Int {
  revision = db.day(date).revision
  seen.check_unchanged(
    revision,
    message: "This day has changed since you saw it. Look it over, and try again.",
  )
  revision
}

spec fn is_up_to_date_supervisor(db: State, rank: Int, date: Date, seen: Seen<Int>) -> Bool {
  rank >= Role.supervisor.rank() and seen.value == (db.days.row(date)?.revision else 0)
}
