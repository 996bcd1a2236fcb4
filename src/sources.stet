// The sources of uncertainty that a quantity's results may share, such as a set of ensembles.
import calls { Edit, Seen }
import server/backend { Tx }
import ./access
import ./history
import ./spelling
import ./state { Name, State }

pub data Source { key id: Text, name: Name }

// They come in the order that they were added.
pub fn of_quantity(db: State, quantity_id: Str) -> List<Source> {
  claim every source in result { db.sources.row(source.id)?.quantity_id == quantity_id }

  rows = db.sources.all_with_key(it => it.quantity, quantity_id).to_list()
  rows.map(((id, saved)) => Source { id, name: saved.name })
}

export mutation add(edit db: State, edit tx: Tx, quantity_id: Text, name: Name) -> Text {
  access.check_editor(tx.role)
  _ = access.quantity(db, quantity_id)
  id = tx.new_id()
  check_name(db, id, quantity_id, name)
  db.sources.insert(id, state.Source { quantity_id, name })
  history.record(edit db, edit tx, quantity_id, "added the source {name}")
  id
}

export mutation rename(edit db: State, edit tx: Tx, id: Text, change: Edit<Name>) -> Name {
  access.check_editor(tx.role)
  saved = access.source(db, id)
  name = change.over(saved.name)
  if name == saved.name { return name }
  check_name(db, id, saved.quantity_id, name)
  db.sources.put(id, state.Source { ..saved, name })
  history.record(edit db, edit tx, saved.quantity_id, "renamed the source {saved.name} to {name}")
  name
}

export mutation delete(edit db: State, edit tx: Tx, seen: Seen<Source>) {
  access.check_editor(tx.role)
  id = seen.value.id
  saved = access.source(db, id)
  seen.check_unchanged(Source { id, name: saved.name })
  if db.results.count_by(it => it.source, id) > 0 {
    fail calls.invalid("A result uses this source, so it can't be deleted.")
  }

  db.sources.remove(id)
  history.record(edit db, edit tx, saved.quantity_id, "deleted the source {saved.name}")
}

// For a quantity that's being deleted, and so has no results.
pub fn remove_all(edit db: State, quantity_id: Str) {
  claim identical(db, State { ..old db, sources: db.sources })
  claim every id: Text {
    identical(db.sources.row(id), (old db).sources.row(id))
      or (db.sources.row(id) is none and (old db).sources.row(id)?.quantity_id == quantity_id)
  }

  for id in db.sources.all_with_key(it => it.quantity, quantity_id).keys() { db.sources.remove(id) }
}

fn check_name(db: State, id: Str, quantity_id: Str, name: Str) {
  spelling.check_visible(name)
  for other in of_quantity(db, quantity_id) {
    if other.id != id and spelling.key(other.name) == spelling.key(name) {
      fail calls.invalid("This quantity already has a source with that name.")
    }
  }
}
