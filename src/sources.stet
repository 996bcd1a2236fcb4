// The sources of uncertainty that a quantity's results may share, such as a set of ensembles.
import calls { Edit, Seen }
import server/backend { Tx }
import ../share/spelling
import ./access
import ./changes
import ./history
import ./merge_promises
import ./results
import ./state { Name, State }

pub data Source { key id: Text, name: Name }

// They come in the order that they were added.
pub fn of_quantity(db: State, quantity_id: Str) -> List<Source> {
  claim every source in result { db.sources.row(source.id)?.quantity_id == quantity_id }

  rows = db.sources.all_with_key(it => it.quantity, quantity_id).to_list()
  rows.map(((id, saved)) => Source { id, name: saved.name })
}

export mutation add(edit db: State, edit tx: Tx, quantity_id: Text, name: Name) -> Text {
  access.check_editor(tx.role)
  _ = access.quantity(db, quantity_id)
  id = tx.new_id()
  check_name(db, id, quantity_id, name)
  db.sources.insert(id, state.Source { quantity_id, name })
  history.record(edit db, edit tx, quantity_id, "added the source {name}")
  id
}

export mutation rename(edit db: State, edit tx: Tx, id: Text, change: Edit<Name>) -> Name {
  access.check_editor(tx.role)
  saved = access.source(db, id)
  name = change.over(saved.name)
  if name == saved.name { return name }
  check_name(db, id, saved.quantity_id, name)
  db.sources.put(id, state.Source { ..saved, name })
  history.record(edit db, edit tx, saved.quantity_id, "renamed the source {saved.name} to {name}")
  name
}

export mutation delete(edit db: State, edit tx: Tx, seen: Seen<Source>) {
  access.check_editor(tx.role)
  id = seen.value.id
  saved = access.source(db, id)
  seen.check_unchanged(Source { id, name: saved.name })
  if db.results.count_by(it => it.source, id) > 0 {
    fail calls.invalid("A result uses this source, so it can't be deleted.")
  }

  db.sources.remove(id)
  history.record(edit db, edit tx, saved.quantity_id, "deleted the source {saved.name}")
}

// What an editor is shown of a source before they merge it into another. The ids are sorted.
pub data Spare { key id: Text, name: Name, result_ids: List<Text> }

export mutation merge(edit db: State, edit tx: Tx, seen: Seen<Spare>, kept_id: Text) {
  claim if succeeds { merge_promises.is_merged(old db, db, seen.value.id, kept_id) }
  claim if succeeds { merge_promises.keeps_totals(old db, db) }
  claim if succeeds and merge_promises.has_every_source(old db) {
    merge_promises.has_every_source(db)
  }

  claim if succeeds and merge_promises.has_no_source_twice(old db) {
    merge_promises.has_no_source_twice(db)
  }

  access.check_editor(tx.role)
  id = seen.value.id
  if id == kept_id { fail calls.invalid("A source can't be merged into itself.") }
  spare = db.sources.get(id)
    else fail calls.not_found("{seen.value.name} has already been merged or deleted.")
  kept = db.sources.get(kept_id)
    else fail calls.not_found("The source to keep has been merged or deleted. Choose another.")
  if spare.quantity_id != kept.quantity_id {
    fail calls.invalid("Those sources belong to different quantities.")
  }

  users = db.results.all_with_key(it => it.source, id).to_list()
  seen.check_unchanged(Spare { id, name: spare.name, result_ids: users.map(it => it.0).sorted() })

  // Two parts from one source would be fully correlated, so they wouldn't add in quadrature.
  with_both = users.filter(((_, row)) => row.measurement.has_source(kept_id))
  if not with_both.is_empty() {
    labels = with_both.map(((_, row)) => row.label).join(", ")
    fail calls.invalid(
      "Only one of a result's parts can be from {kept.name}. First correct each result that uses both sources: {labels}."
    )
  }

  // So no result is about to get the kept source twice.
  prove every result_id: Text {
    if db.results.row(result_id) is some(row) and row.measurement.has_source(id) {
      users.any(it => it.0 == result_id and identical(it.1, row))
        and not row.measurement.has_source(kept_id)
    }
  }

  results.move_parts(edit db, tx.user_id, spare.quantity_id, id, kept_id)
  db.sources.remove(id)
  what = changes.merged_source(id, spare.name, kept.name, users.map(it => it.1))
  history.record(edit db, edit tx, spare.quantity_id, what)
}

// For a quantity that's being deleted, and so has no results.
pub fn remove_all(edit db: State, quantity_id: Str) {
  claim identical(db, State { ..old db, sources: db.sources })
  claim every id: Text {
    identical(db.sources.row(id), (old db).sources.row(id))
      or (db.sources.row(id) is none and (old db).sources.row(id)?.quantity_id == quantity_id)
  }

  for id in db.sources.all_with_key(it => it.quantity, quantity_id).keys() { db.sources.remove(id) }
}

fn check_name(db: State, id: Str, quantity_id: Str, name: Str) {
  others = of_quantity(db, quantity_id).filter(it => it.id != id).map(it => it.name)
  spelling.check_distinct(name, others, "This quantity already has a source with that name.")
}
