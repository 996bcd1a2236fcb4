// The physical quantities that the group reviews.
import calls { Edit, Seen }
import server/backend { Tx }
import ../share/spelling
import ./access
import ./changes
import ./criteria
import ./history
import ./sources
import ./state { State }

pub data Details { name: state.Name, unit: state.Unit = "", description: state.Remark = "" }
pub data Quantity { key id: Text, details: Details }

pub fn shown(id: Str, saved: state.Quantity) -> Quantity {
  state.Quantity { name, unit, description, .. } = saved
  Quantity { id, details: Details { name, unit, description } }
}

export mutation add(
  edit db: State,
  edit tx: Tx,
  details: Details,
  has_usual_criteria: Bool,
) -> Text {
  access.check_editor(tx.role)
  id = tx.new_id()
  save(edit db, id, details)
  if has_usual_criteria {
    for wording in criteria.usual { criteria.insert(edit db, tx.new_id(), id, wording) }
  }

  history.record(edit db, edit tx, id, "added the quantity {details.name}")
  id
}

export mutation update(edit db: State, edit tx: Tx, id: Text, change: Edit<Details>) -> Details {
  access.check_editor(tx.role)
  previous = shown(id, access.quantity(db, id)).details
  details = change.over(previous)
  if details == previous { return details }
  save(edit db, id, details)
  history.record(edit db, edit tx, id, changes.to_quantity(previous, details))
  details
}

export mutation delete(edit db: State, edit tx: Tx, seen: Seen<Quantity>) {
  access.check_editor(tx.role)
  id = seen.value.id
  seen.check_unchanged(shown(id, access.quantity(db, id)))
  if db.results.count_by(it => it.quantity, id) > 0 {
    fail calls.invalid("This quantity has results, so it can't be deleted.")
  }

  // This comes first, while the quantity still has a name.
  what = changes.deleted_quantity(seen.value.details.name, sources.of_quantity(db, id))
  history.record(edit db, edit tx, id, what)
  for key in db.criteria.all_with_key(it => it.quantity, id).keys() {
    invariant identical(db.gradings, old db.gradings)
    invariant every other: Text {
      identical(db.criteria.row(other), (old db).criteria.row(other))
        or (db.criteria.row(other) is none
          and (old db).criteria.row(other)?.quantity_id == id
          and db.gradings.count_by(it => it.criterion, other) == 0)
    }

    criteria.remove(edit db, key)
  }

  sources.remove_all(edit db, id)
  db.quantities.remove(id)
}

// Case counts in the name, since f_B and f_b are different quantities.
fn save(edit db: State, id: Str, details: Details) {
  Details { name, unit, description } = details
  spelling.check_visible(name)
  for row in db.quantities.all() {
    if row.key() != id and spelling.as_read(row.value().name) == spelling.as_read(name) {
      fail calls.invalid("There's already a quantity with that name.")
    }
  }

  first_unit = db.quantities.get(id).map(was => was.first_unit else was.unit)
  db.quantities.put(id, state.Quantity { name, unit, description, first_unit })
}
