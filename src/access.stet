// Who may see and do what. An export that takes `Staff` has already refused guardians. Every other
// test of who the user is belongs here.
import calls
import ./roles

pub fn check_supervisor(rank: Int) {
  claim succeeds == (rank >= roles.Role.supervisor.rank())

  if not roles.is_supervisor(rank) { fail calls.forbidden("Only a supervisor can do that.") }
}
