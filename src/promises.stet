// The rules of the average, said of the saved rows themselves. reports.stet is proved to keep them.
// They're written apart from the code that judges results, so that a slip there can't change them.
import ./standing { Grade }
import ./state { Grading, Quantity, State }

// Whether this reviewer has given that grade, and it counts.
pub spec fn gives(
  db: State,
  id: Text,
  reviewer_id: Text,
  criterion_id: Text,
  grade: Grade,
) -> Bool {
  db.results.row(id) is some(saved)
    and db.gradings.row((id, reviewer_id, criterion_id)) is some(given)
    and given.grade == grade
    and (grade is :red
      or (not saved.author_ids.has(reviewer_id)
        and given.measurement.numbers() == saved.measurement.numbers()
        and db.quantities.row(saved.quantity_id) is some(quantity)
        and is_in_present_unit(given, quantity)))
}

// A grade that was saved with no unit was given for the one that its quantity first had.
pub spec fn is_in_present_unit(given: Grading, quantity: Quantity) -> Bool {
  if given.unit is some(unit) { return unit == quantity.unit }
  quantity.first_unit is none or quantity.first_unit == quantity.unit
}

pub spec fn has_grade(db: State, id: Text, criterion_id: Text, grade: Grade) -> Bool {
  any reviewer_id: Text { gives(db, id, reviewer_id, criterion_id, grade) }
}

pub spec fn worst(db: State, id: Text, criterion_id: Text) -> Grade? {
  if has_grade(db, id, criterion_id, :red) { return :red }
  if has_grade(db, id, criterion_id, :amber) { return :amber }
  if has_grade(db, id, criterion_id, :green) { :green } else { none }
}

pub spec fn is_asked_of(db: State, id: Text, criterion_id: Text) -> Bool {
  db.results.row(id) is some(saved)
    and db.criteria.row(criterion_id)?.quantity_id == saved.quantity_id
}

pub spec fn is_red(db: State, id: Text) -> Bool {
  any criterion_id: Text {
    is_asked_of(db, id, criterion_id) and worst(db, id, criterion_id) is some(:red)
  }
}

pub spec fn qualifies(db: State, id: Text) -> Bool {
  has_criteria = any criterion_id: Text { is_asked_of(db, id, criterion_id) }
  has_criteria and every criterion_id: Text {
    if is_asked_of(db, id, criterion_id) {
      worst(db, id, criterion_id) is some(:green) | some(:amber)
    }
  }
}

// Whether `later` replaces `earlier`, either itself or through the results between them.
pub spec fn replaces(db: State, later: Text, earlier: Text) -> Bool {
  any steps: Size { replaces_within(db, later, earlier, steps) }
}

pub spec fn replaces_within(db: State, later: Text, earlier: Text, steps: Size) -> Bool {
  decreases steps

  previous = db.results.row(later)?.replaces else return false
  steps > 0 and (previous == earlier or replaces_within(db, previous, earlier, steps - 1))
}

pub spec fn is_superseded(db: State, id: Text) -> Bool {
  any later: Text {
    db.results.row(later)?.quantity_id == db.results.row(id)?.quantity_id
      and replaces(db, later, id)
      and qualifies(db, later)
  }
}
