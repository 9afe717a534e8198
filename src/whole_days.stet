// Earlier builds released only whole days. This gives those days' groups rows of their own.
import time { Date }
import server/rules
import ./access
import ./state { database, GroupDay, State }

// Runs before any request is served. Each day is one change, so a start that's cut short leaves the
// rest for the next.
pub fn split_all() {
  for date in database.state().days.all().keys() {
    database.change(rules.no_caller(), (db, _) => split(edit db, date))
  }
}

fn split(edit db: State, date: Date) {
  day = db.days.get(date) else return
  db.days.remove(date)
  for group_id in access.attended_groups(db, date) {
    invariant every key: (Date, Text) {
      identical(db.group_days.row(key), (old db).group_days.row(key))
        or (key.0 == date
          and (old db).group_days.row(key) is none
          and db.group_days.row(key) == GroupDay { revision: 1, released_by: day.released_by })
    }

    if db.group_days.has((date, group_id)) { continue }
    db.group_days.put((date, group_id), GroupDay { revision: 1, released_by: day.released_by })
  }
}
