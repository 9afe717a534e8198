// A supervisor releases a day to the families, or takes it back to have it corrected. Each decides
// on the revision that their screen showed.
import calls { Seen }
import time { Date }
import server/backend { Staff, Tx }
import ./access
import ./notices
import ./state { Day, State }

export mutation release(
  staff: Staff,
  edit db: State,
  edit tx: Tx,
  date: Date,
  seen_revision: Seen<Int>,
) {
  access.check_supervisor(tx.role)
  if db.is_released(date) { fail calls.invalid("This day has already been released.") }
  revision = checked_revision(db, date, seen_revision)
  if db.itineraries.count_under(date) == 0 {
    fail calls.invalid("No child came on this day, so there are no diaries to release.")
  }

  db.days.put(date, Day { revision: revision + 1, released_by: tx.user_id })
  notices.queue(staff, db, edit tx, date)
}

export mutation take_back(
  _: Staff,
  edit db: State,
  edit tx: Tx,
  date: Date,
  seen_revision: Seen<Int>,
) {
  access.check_supervisor(tx.role)
  if not db.is_released(date) { fail calls.invalid("This day isn't released.") }
  revision = checked_revision(db, date, seen_revision)
  db.days.put(date, Day { revision: revision + 1, released_by: none })
}

fn checked_revision(db: State, date: Date, seen: Seen<Int>) -> Int {
  revision = db.day(date).revision
  seen.check_unchanged(
    revision,
    message: "This day has changed since you saw it. Look it over, and try again.",
  )
  revision
}
