// Who may do what. Every member may read all of the group's work, so this is about changing it.
import calls
import ./roles { Role }
import ./state { Criterion, Quantity, Result, State }

pub fn is_reviewer(rank: Int) -> Bool { rank >= Role.reviewer.rank }
pub fn is_editor(rank: Int) -> Bool { rank >= Role.editor.rank }
pub fn is_admin(rank: Int) -> Bool { rank >= Role.admin.rank }

pub fn check_editor(rank: Int) {
  if not is_editor(rank) { fail calls.forbidden("Only an editor can do that.") }
}

pub fn check_admin(rank: Int) {
  if not is_admin(rank) { fail calls.forbidden("Only an admin can do that.") }
}

pub fn check_authors(editor_id: Str, saved: Result, author_ids: [Text]) {
  if saved.author_ids.has(editor_id) and not author_ids.has(editor_id) {
    fail calls.forbidden("You can't take your own name off a result. Ask another editor.")
  }
}

// ## Rows
// A screen may still show a row that has been deleted, so each of these says what happened.

pub fn quantity(db: State, id: Str) -> Quantity {
  db.quantities.get(id) else fail calls.not_found("That quantity has been deleted.")
}

pub fn criterion(db: State, id: Str) -> Criterion {
  db.criteria.get(id) else fail calls.not_found("That criterion has been deleted.")
}

pub fn result(db: State, id: Str) -> Result {
  db.results.get(id) else fail calls.not_found("That result has been deleted.")
}
