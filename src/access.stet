// Who may do what. Every member may read all of the group's work, so this is about changing it.
import calls
import ./roles { Role }
import ./state { Criterion, Quantity, Result, Source, State }

pub fn is_reviewer(rank: Int) -> Bool { rank >= Role.reviewer.rank }
pub fn is_editor(rank: Int) -> Bool { rank >= Role.editor.rank }
pub fn is_admin(rank: Int) -> Bool { rank >= Role.admin.rank }

pub fn check_editor(rank: Int) {
  if not is_editor(rank) { fail calls.forbidden("Only an editor can do that.") }
}

pub fn check_admin(rank: Int) {
  if not is_admin(rank) { fail calls.forbidden("Only an admin can do that.") }
}

// Returns why someone may not grade a result, or none if they may. The page is sent this too, so it
// offers only what the server would allow.
pub fn grading_refusal(user_id: Str, rank: Int, graded: Result) -> Str? {
  claim (result is none)
    == (rank >= Role.reviewer.rank
      and not graded.author_ids.has(user_id)
      and not graded.typist_ids.has(user_id))

  if graded.author_ids.has(user_id) { return "You coauthored this result, so you can't grade it." }
  if graded.typist_ids.has(user_id) {
    return "You entered this result or changed its numbers, so you can't grade it."
  }

  if is_reviewer(rank) { none } else { "Only a reviewer can grade a result." }
}

// Someone who has changed a result's numbers may still take back the grades that they gave it.
pub fn may_withdraw(user_id: Str, rank: Int, graded: Result) -> Bool {
  is_reviewer(rank) and not graded.author_ids.has(user_id)
}

// What someone may do with their own review of a result.
pub type Reviewing = grade | only_withdraw(refusal: Text)

// Fails if they may do neither.
pub fn reviewing(user_id: Str, rank: Int, graded: Result) -> Reviewing {
  refusal = grading_refusal(user_id, rank, graded) else return :grade
  if not may_withdraw(user_id, rank, graded) { fail calls.forbidden(refusal) }
  :only_withdraw(refusal)
}

// An editor who coauthored a result can't change its authors in its favor, even in the edit that
// first names them.
pub fn check_authors(db: State, editor_id: Str, result_id: Str, new_ids: [Text]) {
  old_ids = result(db, result_id).author_ids
  if not old_ids.has(editor_id) and not new_ids.has(editor_id) { return }
  if not old_ids.all(id => new_ids.has(id)) {
    fail calls.forbidden("You can't take a name off your own result. Ask another editor.")
  }

  if new_ids.any(id => id != editor_id and not old_ids.has(id) and db.has_graded(id, result_id)) {
    fail calls.forbidden(
      "That would set aside a reviewer's grades on your own result. Ask another editor."
    )
  }
}

// ## Rows
// A screen may still show a row that has been deleted, so each of these says what happened.

pub fn quantity(db: State, id: Str) -> Quantity {
  db.quantities.get(id) else fail calls.not_found("That quantity has been deleted.")
}

pub fn criterion(db: State, id: Str) -> Criterion {
  db.criteria.get(id) else fail calls.not_found("That criterion has been deleted.")
}

pub fn source(db: State, id: Str) -> Source {
  db.sources.get(id) else fail calls.not_found("That source has been deleted.")
}

pub fn result(db: State, id: Str) -> Result {
  db.results.get(id) else fail calls.not_found("That result has been deleted.")
}
