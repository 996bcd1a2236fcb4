// A reviewer's own grades for a result.
import calls { Edit, Seen }
import format { Flat }
import server/backend { Tx, User }
import ../share/measurement { Measurement }
import ./access
import ./changes
import ./criteria { Criterion }
import ./history
import ./standing { Grade }
import ./state { Grading, Remark, Result, State, Unit }
import ./stops { Subject, Version }

// A review has an answer for each criterion, in order. One with no grade leaves that ungraded.
pub data Answer { key criterion_id: Text, grade: Grade?, reason: Remark }

// `chosen_for` has each version of the result that unsaved answers were chosen for (stops.stet).
// Browsers keep unsaved reviews under these names, so renaming a field or `Answer` would lose them.
pub data Review { answers: List<Answer>, chosen_for: List<Version> = [] }

// `refusal` is why this member may not grade the result, if they may not.
pub data Sheet {
  subject: Subject,
  criteria: List<Criterion>,
  review: Review,
  refusal: Text?,
  may_withdraw: Bool,
}

export query mine(user: User, db: State, result_id: Text) -> Sheet {
  sheet_for(db, user.id, user.role, result_id, access.result(db, result_id))
}

fn sheet_for(db: State, user_id: Str, rank: Int, result_id: Str, saved: Result) -> Sheet {
  unit = access.quantity(db, saved.quantity_id).unit
  version = Version { numbers: saved.measurement.numbers(), unit }
  asked = criteria.of_quantity(db, saved.quantity_id)
  Sheet {
    subject: Subject { result_id, version: Flat(version) },
    criteria: asked,
    review: review_by(db, user_id, result_id, asked),
    refusal: access.grading_refusal(user_id, rank, saved),
    may_withdraw: access.may_withdraw(user_id, rank, saved),
  }
}

fn review_by(db: State, reviewer_id: Str, result_id: Str, asked: [Criterion]) -> Review {
  answers = asked.map(criterion => {
    given = db.gradings.get((result_id, reviewer_id, criterion.id))
    Answer { criterion_id: criterion.id, grade: given?.grade, reason: given?.reason else "" }
  })

  Review { answers }
}

export mutation save(
  edit db: State,
  edit tx: Tx,
  seen: Seen<Subject>,
  change: Edit<Review>,
) -> Review {
  result_id = seen.value.result_id
  saved = access.result(db, result_id)
  allowed = access.reviewing(tx.user_id, tx.role, saved)
  sheet = sheet_for(db, tx.user_id, tx.role, result_id, saved)
  review = stops.review_unless_changed(seen, change, sheet.subject, sheet.review)
  match allowed {
    :grade => give_grades(edit db, edit tx, saved, sheet, review.answers)
    :only_withdraw(refusal) => {
      if not review.only_withdraws_from(sheet.review) { fail calls.forbidden(refusal) }
      withdraw_grades(edit db, edit tx, saved, sheet, review.answers)
    }
  }

  review_by(db, tx.user_id, result_id, sheet.criteria)
}

fn check_answers(answers: [Answer], asked: [Criterion]) {
  // A Grading requires this, so an answer that slipped through would panic.
  claim if succeeds {
    every answer in answers {
      answer.grade is not some(:red) or not answer.reason.is_blank()
    }
  }

  if answers.map(it => it.criterion_id) != asked.map(it => it.id) {
    fail calls.invalid("Those aren't this result's criteria.")
  }

  for i, answer in answers {
    name = asked[i].wording.name
    has_reason = not answer.reason.is_blank()
    if answer.grade is some(:red) and not has_reason {
      fail calls.invalid("Say why {name} is red.")
    }

    if answer.grade is none and has_reason {
      fail calls.invalid("Choose a grade for {name}, or clear its reason.")
    }
  }
}

// ## Grading

// Every answer is saved for the present numbers and unit, which confirms any that was suspended.
fn give_grades(edit db: State, edit tx: Tx, graded: Result, sheet: Sheet, answers: [Answer]) {
  check_answers(answers, sheet.criteria)
  quantity = access.quantity(db, graded.quantity_id)
  is_saved_already = answers.all(answer => {
    given = db.gradings.get((sheet.subject.result_id, tx.user_id, answer.criterion_id))
    given.map(it => Grading { ..it, unit: quantity.unit_of(it) })
      == answer.grading(graded.measurement, quantity.unit)
  })

  if is_saved_already { return }
  store_answers(edit db, sheet.subject, graded.measurement, tx.user_id, answers)
  what = changes.review(graded.label, sheet.review.answers, answers, sheet.criteria)
  history.record(edit db, edit tx, graded.quantity_id, what)
}

fn store_answers(
  edit db: State,
  subject: Subject,
  measurement: Measurement,
  reviewer_id: Str,
  answers: [Answer],
) {
  claim identical(db, State { ..old db, gradings: db.gradings })
  claim every other: state.GradingKey {
    if other.0 != subject.result_id {
      identical(db.gradings.row(other), (old db).gradings.row(other))
    }
  }

  for answer in answers {
    key = (subject.result_id, Text(reviewer_id), answer.criterion_id)
    if answer.grading(measurement, subject.version.value.unit) is some(given) {
      db.gradings.put(key, given)
    } else {
      db.gradings.remove(key)
    }
  }
}

fn Answer.grading(self, measurement: Measurement, unit: Unit) -> Grading? {
  Grading { grade: try @grade, reason: @reason, measurement, unit }
}

// ## Only withdrawing

// The grades that stay aren't saved again, since that would confirm them.
fn withdraw_grades(edit db: State, edit tx: Tx, graded: Result, sheet: Sheet, answers: [Answer]) {
  check_answers(answers, sheet.criteria)
  remove_cleared(edit db, sheet.subject.result_id, tx.user_id, answers)
  what = changes.withdrawal(graded.label, sheet.review.answers, answers, sheet.criteria)
  history.record(edit db, edit tx, graded.quantity_id, what)
}

fn Review.only_withdraws_from(self, previous: Review) -> Bool {
  @answers != previous.answers and @answers.all(it => it.grade is none or previous.answers.has(it))
}

fn remove_cleared(edit db: State, result_id: Str, reviewer_id: Str, answers: [Answer]) {
  claim identical(db, State { ..old db, gradings: db.gradings })
  claim every other: state.GradingKey {
    identical(db.gradings.row(other), (old db).gradings.row(other))
      or (other.0 == result_id and other.1 == reviewer_id and db.gradings.row(other) is none)
  }

  for answer in answers {
    if answer.grade is none {
      db.gradings.remove((result_id, reviewer_id, answer.criterion_id))
    }
  }
}
