// Who may do what. Every member may read all of the group's work, so this is about changing it.
import calls
import ./roles { Role }

pub fn check_editor(rank: Int) {
  if rank < Role.staff.rank() { fail calls.forbidden("Only an editor can do that.") }
}
