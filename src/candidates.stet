// Reads a quantity's saved results and grades into the list that standing.stet judges.
import ./promises
import ./results { Details, Entry }
import ./standing { Candidate, Mark }
import ./state { Grading, GradingKey, Quantity, State }

// Each candidate has just the authors, the grades and the replacement of the entry in its place.
pub spec fn are_read_from(
  db: State,
  quantity: Quantity,
  entries: [Entry],
  all: [Candidate],
) -> Bool {
  all.size == entries.size and standing.is_in_order(all) and every at, entry in entries {
    all[at].author_ids == entry.details.author_ids
      and are_marks_of(db, quantity, entry, all[at].marks)
      and match all[at].replaces {
        some(earlier) => earlier < at and entry.details.replaces == entries[earlier].id
        none => entry.details.replaces is none
      }
  }
}

pub fn of(db: State, quantity: Quantity, entries: [Entry]) -> List<Candidate> {
  claim are_read_from(db, quantity, entries, result)

  List.filled_by(entries.size, at => Candidate {
    author_ids: entries[at].details.author_ids,
    marks: marks_of(db, quantity, entries[at]),
    replaces: entries[at].details.replaces.map(id => place_of(id, entries[..at])),
  })
}

// Ignoring a replacement would average both results, so this gives no report instead.
fn place_of(id: Str, earlier: [Entry]) -> Size {
  earlier.find_where(it => it.id == id) else panic("a result only replaces an earlier one")
}

// That panic can't happen with the rows that the store's rules allow.
pub proof fn place_is_found(db: State, quantity_id: Text, entries: [Entry], at: Size) {
  require db.replaces_in_order() and at < entries.size
  require results.are_all_of(db, quantity_id, entries) and results.are_oldest_first(entries)
  claim if entries[at].details.replaces is some(id) {
    any earlier in entries[..at] { earlier.id == id }
  }
}

// ## Grades

pub spec fn are_marks_of(db: State, quantity: Quantity, entry: Entry, marks: [Mark]) -> Bool {
  are_saved = every found in marks {
    db.gradings.row((entry.id, found.reviewer_id, found.criterion_id)) is some(given)
      and found.grade == given.grade
      and found.has_same_numbers
        == (given.measurement.numbers() == entry.details.measurement.numbers())
      and found.has_same_unit == promises.is_in_present_unit(given, quantity)
  }

  none_is_missing = every key: GradingKey {
    if key.0 == entry.id and db.gradings.row(key) is not none {
      any found in marks { found.reviewer_id == key.1 and found.criterion_id == key.2 }
    }
  }

  are_saved and none_is_missing
}

fn marks_of(db: State, quantity: Quantity, entry: Entry) -> List<Mark> {
  claim are_marks_of(db, quantity, entry, result)

  rows = db.gradings.all().under(entry.id).to_list()
  marks = rows.map(((key, given)) => mark(key, given, quantity, entry.details))
  prove every i, (key, given) in rows {
    key.0 == entry.id
      and marks[i].reviewer_id == key.1
      and marks[i].criterion_id == key.2
      and marks[i].grade == given.grade
  }

  prove every i, (_, given) in rows {
    marks[i].has_same_numbers
        == (given.measurement.numbers() == entry.details.measurement.numbers())
      and marks[i].has_same_unit == promises.is_in_present_unit(given, quantity)
  }

  prove every i, found in marks {
    identical(db.gradings.row((entry.id, found.reviewer_id, found.criterion_id)), some(rows[i].1))
  }

  marks
}

pub fn mark(key: GradingKey, given: Grading, quantity: Quantity, graded: Details) -> Mark {
  (_, reviewer_id, criterion_id) = key
  Mark {
    criterion_id,
    reviewer_id,
    grade: given.grade,
    has_same_numbers: given.measurement.numbers() == graded.measurement.numbers(),
    has_same_unit: quantity.unit_of(given) == quantity.unit,
  }
}
