// Who may do what. Every member may read all of the group's work, so this is about changing it.
import calls
import ./roles { Role }
import ./state { Criterion, Quantity, State }

pub fn is_reviewer(rank: Int) -> Bool { rank >= Role.reviewer.rank }
pub fn is_editor(rank: Int) -> Bool { rank >= Role.editor.rank }
pub fn is_admin(rank: Int) -> Bool { rank >= Role.admin.rank }

pub fn check_editor(rank: Int) {
  if not is_editor(rank) { fail calls.forbidden("Only an editor can do that.") }
}

pub fn check_admin(rank: Int) {
  if not is_admin(rank) { fail calls.forbidden("Only an admin can do that.") }
}

// ## Rows
// A screen may still show a row that has been deleted, so each of these says what happened.

pub fn quantity(db: State, id: Str) -> Quantity {
  db.quantities.get(id) else fail calls.not_found("That quantity has been deleted.")
}

pub fn criterion(db: State, id: Str) -> Criterion {
  db.criteria.get(id) else fail calls.not_found("That criterion has been deleted.")
}
