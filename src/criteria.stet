// The quality criteria of each quantity.
import calls { Edit, Seen }
import server/backend { Tx }
import ../share/spelling
import ./access
import ./changes
import ./history
import ./state { Name, Remark, State }

pub data Wording { name: Name, green: Remark = "", amber: Remark = "", red: Remark = "" }
pub data Criterion { key id: Text, wording: Wording }

// A new quantity can start with these, which suit a lattice calculation.
pub const usual: List<Wording> = [
  Wording {
    name: "Continuum limit",
    green: "Three or more lattice spacings, with two below 0.1 fm.",
    amber: "Two lattice spacings, with one below 0.1 fm.",
    red: "One lattice spacing, or none below 0.1 fm.",
  },
  Wording {
    name: "Chiral limit",
    green: "The lightest pion is below 200 MeV.",
    amber: "The lightest pion is from 200 to 400 MeV.",
    red: "The lightest pion is above 400 MeV.",
  },
  Wording {
    name: "Finite volume",
    green: "MπL is above 4, or there are three volumes.",
    amber: "MπL is above 3, or there are two volumes.",
    red: "One volume, with MπL of 3 or less.",
  },
  Wording {
    name: "Renormalization",
    green: "Non-perturbative, or none is needed.",
    amber: "Perturbative, with an estimate of the truncation error.",
    red: "Perturbative, with no such estimate.",
  },
]

fn shown(id: Str, saved: state.Criterion) -> Criterion {
  state.Criterion { name, green, amber, red, .. } = saved
  Criterion { id, wording: Wording { name, green, amber, red } }
}

// These are the ids of all the quantity's saved criteria, and of no others.
pub spec fn are_all_of(db: State, quantity_id: Str, ids: [Text]) -> Bool {
  are_saved = every id in ids { db.criteria.row(id)?.quantity_id == quantity_id }
  none_is_missing = every id: Text {
    if db.criteria.row(id)?.quantity_id == quantity_id { ids.has(id) }
  }

  are_saved and none_is_missing
}

// They come in the order that they were added.
pub fn of_quantity(db: State, quantity_id: Str) -> List<Criterion> {
  claim are_all_of(db, quantity_id, result.map(it => it.id))

  rows = db.criteria.all_with_key(it => it.quantity, quantity_id).to_list()
  rows.map(((id, saved)) => shown(id, saved))
}

export mutation add(edit db: State, edit tx: Tx, quantity_id: Text, wording: Wording) -> Text {
  access.check_editor(tx.role)
  _ = access.quantity(db, quantity_id)
  id = tx.new_id()
  insert(edit db, id, quantity_id, wording)
  history.record(edit db, edit tx, quantity_id, "added the criterion {wording.name}")
  id
}

export mutation update(edit db: State, edit tx: Tx, id: Text, change: Edit<Wording>) -> Wording {
  access.check_editor(tx.role)
  saved = access.criterion(db, id)
  previous = shown(id, saved).wording
  wording = change.over(previous)
  if wording == previous { return wording }
  row = checked(db, id, saved.quantity_id, wording)
  db.criteria.put(id, row)
  history.record(edit db, edit tx, saved.quantity_id, changes.to_criterion(previous, wording))
  wording
}

export mutation delete(edit db: State, edit tx: Tx, seen: Seen<Criterion>) {
  access.check_editor(tx.role)
  id = seen.value.id
  saved = access.criterion(db, id)
  seen.check_unchanged(shown(id, saved))
  remove(edit db, id)
  history.record(edit db, edit tx, saved.quantity_id, "deleted the criterion {saved.name}")
}

pub fn insert(edit db: State, id: Str, quantity_id: Str, wording: Wording) {
  row = checked(db, id, quantity_id, wording)
  db.criteria.insert(id, row)
}

pub fn remove(edit db: State, id: Str) {
  // Otherwise the results that are red on it would enter the average.
  if db.gradings.count_by(it => it.criterion, id) > 0 {
    fail calls.invalid("Results have been graded on this criterion, so it can't be deleted.")
  }

  db.criteria.remove(id)
}

fn checked(db: State, id: Str, quantity_id: Str, wording: Wording) -> state.Criterion {
  Wording { name, green, amber, red } = wording
  others = of_quantity(db, quantity_id).filter(it => it.id != id).map(it => it.wording.name)
  spelling.check_distinct(name, others, "This quantity already has a criterion with that name.")
  state.Criterion { quantity_id, name, green, amber, red }
}
