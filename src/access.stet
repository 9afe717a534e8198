// Who may see and do what. An export that takes `Staff` has already refused guardians. Every other
// test of who the user is belongs here.
import calls
import time { Date }
import server/backend { Staff, Tx }
import server/private_rows { Private }
import ../share/itinerary { Itinerary }
import ./roles
import ./state { Child, SignedMoment, State }

pub fn check_supervisor(rank: Int) {
  claim succeeds == (rank >= roles.Role.supervisor.rank())

  if not roles.is_supervisor(rank) { fail calls.forbidden("Only a supervisor can do that.") }
}

// ## For the staff
// Only the server can make a `Staff`, and it does that only for an instructor or a supervisor.

pub fn read_as_staff<T: Copy + Owned>(_staff: Staff, stored: Private<T>) -> T {
  stored.read(private_rows.read_as(stored.owner)) else never
}

pub fn child(db: State, staff: Staff, id: Str) -> Child {
  read_as_staff(staff, db.children.get(id) else fail calls.not_found("There's no such child."))
}

pub fn all_children(db: State, staff: Staff) -> Map<Text, Child> {
  var children = Map<Text, Child>()
  for row in db.children.all() { children[row.key()] = read_as_staff(staff, row.value()) }
  children
}

pub fn itinerary(db: State, staff: Staff, date: Date, child_id: Str) -> Itinerary {
  read_as_staff(staff, db.itineraries.get((date, child_id)) else return Itinerary {})
}

// Every group's moments, in order of time. Those of one minute are in the order they were written.
pub fn moments(db: State, staff: Staff, date: Date) -> List<SignedMoment> {
  written = db.moments.all().under(date).map(row => {
    stored = row.value()
    SignedMoment { id: row.key().1, author_id: stored.owner, moment: read_as_staff(staff, stored) }
  })

  written.sorted_by(signed => signed.moment.at)
}

pub fn may_change_moment(user_id: Str, rank: Int, author_id: Str) -> Bool {
  user_id == author_id or roles.is_supervisor(rank)
}

pub fn moment_to_change(db: State, staff: Staff, tx: Tx, date: Date, id: Str) -> SignedMoment {
  stored = db.moments.get((date, id)) else fail calls.not_found("That moment has been deleted.")
  if not may_change_moment(tx.user_id, tx.role, stored.owner) {
    fail calls.forbidden("Only its author or a supervisor can change that moment.")
  }

  SignedMoment { id, author_id: stored.owner, moment: read_as_staff(staff, stored) }
}
