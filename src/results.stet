// Entering and correcting published results.
import calls { Edit, Seen }
import time
import server/backend { Tx, User }
import ../share/measurement { Measurement, Part }
import ../share/spelling
import ./access
import ./changes
import ./history
import ./merge_promises
import ./quantities { Quantity }
import ./sources { Source }
import ./state { Result, State }

pub data Details {
  label: state.Name,
  reference: state.Reference = "",
  published: time.Date,
  measurement: Measurement,
  author_ids: List<Text>,
  replaces: Text?,
}

pub data Entry { key id: Text, details: Details }

// A quantity's sources, and its results with the oldest first.
pub data Listing { quantity: Quantity, sources: List<Source>, entries: List<Entry> }

pub fn shown(id: Str, saved: Result) -> Entry {
  Result { label, reference, published, measurement, author_ids, replaces, .. } = saved
  Entry { id, details: Details { label, reference, published, measurement, author_ids, replaces } }
}

// The entries are all of the quantity's saved results, each once and as it was saved.
pub spec fn are_all_of(db: State, quantity_id: Str, entries: [Entry]) -> Bool {
  are_saved = every entry in entries {
    db.results.row(entry.id) is some(saved)
      and saved.quantity_id == quantity_id
      and identical(entry, shown(entry.id, saved))
  }

  none_is_missing = every id: Text {
    if db.results.row(id)?.quantity_id == quantity_id {
      any entry in entries { entry.id == id }
    }
  }

  none_is_repeated = every i, one in entries {
    every j, other in entries { i == j or one.id != other.id }
  }

  are_saved and none_is_missing and none_is_repeated
}

pub spec fn are_oldest_first(entries: [Entry]) -> Bool {
  every i, later in entries {
    every j in 0..i { entries[j].details.published <= later.details.published }
  }
}

pub fn listing(db: State, quantity_id: Str) -> Listing {
  claim succeeds == (db.quantities.row(quantity_id) is not none)
  claim if succeeds { result.quantity.id == quantity_id }
  claim if succeeds { are_all_of(db, quantity_id, result.entries) }
  claim if succeeds { are_oldest_first(result.entries) }

  quantity = quantities.shown(quantity_id, access.quantity(db, quantity_id))
  entries = entries_of(db, quantity_id).sorted_by(it => it.details.published)
  Listing { quantity, sources: sources.of_quantity(db, quantity_id), entries }
}

fn entries_of(db: State, quantity_id: Str) -> List<Entry> {
  claim are_all_of(db, quantity_id, result)

  rows = db.results.all_with_key(it => it.quantity, quantity_id).to_list()
  rows.map(((id, saved)) => shown(id, saved))
}

export query list(_user: User, db: State, quantity_id: Text) -> Listing { listing(db, quantity_id) }

export query get(_user: User, db: State, id: Text) -> (Entry, Listing) {
  saved = access.result(db, id)
  (shown(id, saved), listing(db, saved.quantity_id))
}

export mutation add(edit db: State, edit tx: Tx, quantity_id: Text, details: Details) -> Text {
  access.check_editor(tx.role)
  id = tx.new_id()
  row = checked(db, id, quantity_id, details, tx.now)
  db.results.insert(id, Result { ..row, typist_ids: [tx.user_id] })
  what = changes.new_result(db, details)
  history.record(edit db, edit tx, quantity_id, what)
  id
}

export mutation update(edit db: State, edit tx: Tx, id: Text, change: Edit<Details>) -> Details {
  access.check_editor(tx.role)
  saved = access.result(db, id)
  previous = shown(id, saved).details
  details = change.over(previous)
  if details == previous { return details }
  access.check_authors(db, tx.user_id, id, details.author_ids)
  row = checked(db, id, saved.quantity_id, details, tx.now)
  db.results.put(id, Result { ..row, typist_ids: typists_after(saved, tx.user_id, row) })
  what = changes.to_result(db, previous, details)
  history.record(edit db, edit tx, saved.quantity_id, what)
  details
}

// For a merge, which gives all of one source's parts to another.
pub fn move_parts(edit db: State, editor_id: Str, quantity_id: Str, from_id: Text, to_id: Text) {
  claim identical(db, State { ..old db, results: db.results })
  claim every id: Text {
    if (old db).results.row(id) is some(was) and was.measurement.has_source(from_id) {
      was.quantity_id == quantity_id
        and db.results.row(id) is some(now)
        and is_moved_by(editor_id, was, now, from_id, to_id)
    } else {
      identical(db.results.row(id), (old db).results.row(id))
    }
  }

  ids = db.results.all_with_key(it => it.source, from_id).keys()
  prove every id: Text {
    ids.has(id) == (db.results.row(id) is some(was) and was.measurement.has_source(from_id))
  }

  for done, id in ids {
    invariant identical(db, State { ..old db, results: db.results })
    invariant every other: Text {
      if not ids[..done].has(other) {
        identical(db.results.row(other), (old db).results.row(other))
      }
    }

    invariant every earlier in ids[..done] {
      (old db).results.row(earlier) is some(was)
        and was.quantity_id == quantity_id
        and db.results.row(earlier) is some(now)
        and is_moved_by(editor_id, was, now, from_id, to_id)
    }

    saved = db.results.get(id) else panic("an index only has saved rows")
    if saved.quantity_id != quantity_id { panic("a part's source is one of its quantity's") }
    db.results.put(id, moved(saved, editor_id, from_id, to_id))
  }
}

// A part's source is one of its result's numbers, so moving it is a correction.
fn moved(saved: Result, editor_id: Str, from_id: Text, to_id: Text) -> Result {
  claim is_moved_by(editor_id, saved, result, from_id, to_id)

  row = Result { ..saved, measurement: saved.measurement.moved(from_id, to_id) }
  Result { ..row, typist_ids: typists_after(saved, editor_id, row) }
}

spec fn is_moved_by(editor_id: Str, was: Result, now: Result, from_id: Text, to_id: Text) -> Bool {
  is_listed =
    was.measurement.numbers() == now.measurement.numbers() or was.typist_ids.has(editor_id)
  identical(now, Result { ..was, measurement: now.measurement, typist_ids: now.typist_ids })
    and merge_promises.is_moved(was.measurement, now.measurement, from_id, to_id)
    and identical(now.measurement.estimate(), was.measurement.estimate())
    and if is_listed {
      now.typist_ids == was.typist_ids
    } else {
      now.typist_ids == was.typist_ids + [Text(editor_id)]
    }
}

// Retyping 10 as 10.0 doesn't change the numbers, and nor does renaming or moving a part.
fn typists_after(saved: Result, editor_id: Str, now: Result) -> List<Text> {
  var ids = copy saved.typist_ids
  has_new_numbers = saved.measurement.numbers() != now.measurement.numbers()
  if has_new_numbers and not ids.has(editor_id) { ids.push(editor_id) }
  ids
}

export mutation delete(edit db: State, edit tx: Tx, seen: Seen<Entry>) {
  access.check_editor(tx.role)
  id = seen.value.id
  saved = access.result(db, id)
  seen.check_unchanged(shown(id, saved))
  if db.results.count_by(it => it.replaces, id) > 0 {
    fail calls.invalid("A later result replaces this one, so it can't be deleted.")
  }

  if db.gradings.count_under(id) > 0 {
    fail calls.invalid("This result has grades, so it can't be deleted.")
  }

  db.results.remove(id)
  what = changes.deleted_result(db, tx.user_id, shown(id, saved).details)
  history.record(edit db, edit tx, saved.quantity_id, what)
}

// The day begins this much earlier in Kiribati than in UTC.
const earliest_zone = 14h

fn checked(db: State, id: Str, quantity_id: Str, details: Details, now: Moment) -> Result {
  claim if succeeds {
    result.quantity_id == quantity_id and identical(shown(id, result).details, details)
  }

  claim if succeeds and details.replaces is some(earlier_id) {
    earlier_id != id
      and db.results.row(earlier_id) is some(earlier)
      and earlier.quantity_id == quantity_id
      and earlier.published < details.published
  }

  claim if succeeds {
    every later_id: Text {
      if later_id != id
          and db.results.row(later_id) is some(later)
          and later.quantity_id == quantity_id
          and later.replaces == id {
        details.published < later.published
      }
    }
  }

  Details { label, reference, published, measurement, author_ids, replaces } = details
  others = listing(db, quantity_id).entries.filter(it => it.id != id)
  labels = others.map(it => it.details.label)
  spelling.check_distinct(label, labels, "This quantity already has a result with that label.")
  if published > time.date(now + earliest_zone) {
    fail calls.invalid("The publication date can't be in the future.")
  }

  if not author_ids.all(it => db.names.has(it)) {
    fail calls.invalid("One of those authors isn't a member.")
  }

  if Set.of(author_ids).size < author_ids.size { fail calls.invalid("Name each author only once.") }
  check_parts(db, quantity_id, measurement.parts)
  check_order(id, details, others)
  Result { quantity_id, label, reference, published, measurement, author_ids, replaces }
}

fn check_parts(db: State, quantity_id: Str, parts: [Part]) {
  for at, part in parts {
    earlier = parts[..at]
    names = earlier.map(it => it.name)
    spelling.check_distinct(part.name, names, "This result already has a part named {part.name}.")

    // The form never sends this, and couldn't show it.
    if earlier.any(it => it.id == part.id) { fail calls.invalid("Give each part its own id.") }

    source_id = part.source_id else continue
    source = db.sources.get(source_id) else fail calls.invalid(
      "The source of {part.name} has been deleted. Choose another, or none."
    )
    if source.quantity_id != quantity_id {
      fail calls.invalid("The source of {part.name} isn't one of this quantity's.")
    }

    if earlier.any(it => it.source_id == source_id) {
      fail calls.invalid("Only one of a result's parts can be from {source.name}.")
    }
  }
}

// A result has to come after the one that it replaces, and before any that replace it.
fn check_order(id: Str, details: Details, others: [Entry]) {
  if details.replaces is some(earlier_id) {
    earlier = others.first_where(it => it.id == earlier_id)?.details
      else fail calls.invalid("A result can only replace another of this quantity's results.")
    if earlier.published >= details.published {
      fail calls.invalid("This can't replace {earlier.label}, which wasn't published before it.")
    }
  }

  for later in others {
    if later.details.replaces == id and later.details.published <= details.published {
      fail calls.invalid("This has to be dated before {later.details.label}, which replaces it.")
    }
  }
}
