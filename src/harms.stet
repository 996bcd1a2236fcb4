// What must never happen to a report, as a member of the group would put it. The claims don't use
// promises.stet, so they'd still fail if a rule were wrong both there and in the code.
part of reports

// A number is never averaged over a saved objection, however old that is and whoever made it.
pub proof fn never_averaged_over_a_red(
  db: State,
  quantity_id: Text,
  id: Text,
  reviewer_id: Text,
  criterion_id: Text,
) {
  require db.gradings.row((id, reviewer_id, criterion_id))?.grade is some(:red)
  require db.criteria.row(criterion_id)?.quantity_id == quantity_id

  claim if report(db, quantity_id) returns found { not found.averages(id) }

  prove if db.results.row(id)?.quantity_id == quantity_id {
    promises.gives(db, id, reviewer_id, criterion_id, :red)
      and promises.is_asked_of(db, id, criterion_id)
  }
}

// Nor on the word of its own authors, or of someone who saw another value, other sizes, other
// sources or another unit, or of nobody at all.
pub proof fn never_averaged_unreviewed(db: State, quantity_id: Text, id: Text, criterion_id: Text) {
  require db.criteria.row(criterion_id)?.quantity_id == quantity_id

  claim if report(db, quantity_id) returns found {
    if found.averages(id) {
      any reviewer_id: Text { has_reviewed(db, id, reviewer_id, criterion_id) }
    }
  }

  prove if promises.qualifies(db, id) and promises.is_asked_of(db, id, criterion_id) {
    promises.has_grade(db, id, criterion_id, :green)
      or promises.has_grade(db, id, criterion_id, :amber)
  }

  prove every reviewer_id: Text {
    if approves(db, id, reviewer_id, criterion_id) {
      has_reviewed(db, id, reviewer_id, criterion_id)
    }
  } by {
    approval_is_review(db, id, reviewer_id, criterion_id)
  }
}

spec fn approves(db: State, id: Text, reviewer_id: Text, criterion_id: Text) -> Bool {
  promises.gives(db, id, reviewer_id, criterion_id, :green)
    or promises.gives(db, id, reviewer_id, criterion_id, :amber)
}

proof fn approval_is_review(db: State, id: Text, reviewer_id: Text, criterion_id: Text) {
  require approves(db, id, reviewer_id, criterion_id)
  claim has_reviewed(db, id, reviewer_id, criterion_id)

  if db.results.row(id) is some(saved)
      and db.gradings.row((id, reviewer_id, criterion_id)) is some(given) {
    same_numbers_have_same_parts(given.measurement, saved.measurement)
  }
}

proof fn same_numbers_have_same_parts(seen: Measurement, saved: Measurement) {
  require seen.numbers() == saved.numbers()
  claim have_same_parts(seen, saved)
}

spec fn has_reviewed(db: State, id: Text, reviewer_id: Text, criterion_id: Text) -> Bool {
  db.results.row(id) is some(saved)
    and not saved.author_ids.has(reviewer_id)
    and db.gradings.row((id, reviewer_id, criterion_id)) is some(given)
    and have_same_parts(given.measurement, saved.measurement)
    and db.quantities.row(saved.quantity_id) is some(quantity)
    and (given.unit else quantity.first_unit else quantity.unit) == quantity.unit
}

spec fn have_same_parts(seen: Measurement, saved: Measurement) -> Bool {
  seen.estimate() == saved.estimate() and every size: F64 {
    every source_id: Text? {
      seen.count_of(size, source_id) == saved.count_of(size, source_id)
    }
  }
}

// A calculation isn't counted twice, once as itself and once as its update.
pub proof fn never_averaged_with_its_update(db: State, quantity_id: Text, id: Text, update: Text) {
  require db.results.row(update)?.replaces == id

  claim if report(db, quantity_id) returns found {
    not (found.averages(id) and found.averages(update))
  }

  prove promises.replaces_within(db, update, id, 1)
}

// Replacements never leave a quantity that has a good result without an average.
pub proof fn never_replaced_by_nothing(db: State, quantity_id: Text) {
  claim if report(db, quantity_id) returns found {
    (found.average is none) == every shown in found.results { shown.status is :red | :ungraded }
  }
}

spec fn Report.averages(self, id: Text) -> Bool {
  any shown in @results { shown.id == id and shown.status is :averaged }
}
