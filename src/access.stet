// Who may do what. Every member may read all of the group's work, so this is about changing it.
import calls
import ./roles { Role }

pub fn is_reviewer(rank: Int) -> Bool { rank >= Role.reviewer.rank }
pub fn is_editor(rank: Int) -> Bool { rank >= Role.editor.rank }
pub fn is_admin(rank: Int) -> Bool { rank >= Role.admin.rank }

pub fn check_editor(rank: Int) {
  if not is_editor(rank) { fail calls.forbidden("Only an editor can do that.") }
}

pub fn check_admin(rank: Int) {
  if not is_admin(rank) { fail calls.forbidden("Only an admin can do that.") }
}
