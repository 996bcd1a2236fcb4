// A reviewer's own grades for a result.
import calls { Edit, Seen }
import unicode
import server/backend { Tx, User }
import ../share/measurement { Measurement }
import ./access
import ./criteria { Criterion }
import ./standing { Grade }
import ./state { Grading, Remark, Result, State }

// All that a reviewer's grades depend on. They aren't saved if any of it has changed meanwhile.
pub data Subject { key result_id: Text, measurement: Measurement, criteria: List<Criterion> }

// A review has an answer for each criterion, in order. One with no grade leaves that ungraded.
pub data Answer { key criterion_id: Text, grade: Grade?, reason: Remark }
pub data Review { answers: List<Answer> }

// `refusal` is why this member may not grade the result, if they may not.
pub data Sheet { subject: Subject, review: Review, refusal: Text? }

export query mine(user: User, db: State, result_id: Text) -> Sheet {
  saved = access.result(db, result_id)
  subject = subject_of(db, result_id, saved)
  Sheet {
    review: review_by(db, user.id, subject),
    refusal: access.grading_refusal(user.id, user.role, saved.author_ids),
    subject,
  }
}

export mutation save(
  edit db: State,
  edit tx: Tx,
  seen: Seen<Subject>,
  change: Edit<Review>,
) -> Review {
  result_id = seen.value.result_id
  saved = access.result(db, result_id)
  if access.grading_refusal(tx.user_id, tx.role, saved.author_ids) is some(refusal) {
    fail calls.forbidden(refusal)
  }

  subject = subject_of(db, result_id, saved)
  seen.check_unchanged(
    subject,
    message: "This result's numbers or criteria have changed. Check your grades, and save again.",
  )
  review = change.over(review_by(db, tx.user_id, subject))
  check_answers(review.answers, subject.criteria)
  for answer in review.answers {
    key = (result_id, tx.user_id, answer.criterion_id)
    if answer.grade is some(grade) {
      db.gradings.put(key, Grading { grade, reason: answer.reason, measurement: saved.measurement })
    } else {
      db.gradings.remove(key)
    }
  }

  review_by(db, tx.user_id, subject)
}

fn subject_of(db: State, result_id: Str, saved: Result) -> Subject {
  Subject {
    result_id,
    measurement: saved.measurement,
    criteria: criteria.of_quantity(db, saved.quantity_id),
  }
}

fn review_by(db: State, reviewer_id: Str, subject: Subject) -> Review {
  answers = subject.criteria.map(criterion => {
    given = db.gradings.get((subject.result_id, reviewer_id, criterion.id))
    Answer { criterion_id: criterion.id, grade: given?.grade, reason: given?.reason else "" }
  })

  Review { answers }
}

fn check_answers(answers: [Answer], asked: [Criterion]) {
  if answers.map(it => it.criterion_id) != asked.map(it => it.id) {
    fail calls.invalid("Those aren't this result's criteria.")
  }

  for i, answer in answers {
    name = asked[i].wording.name
    has_reason = not unicode.trim(answer.reason).is_empty()
    if answer.grade is some(:red) and not has_reason {
      fail calls.invalid("Say why {name} is red.")
    }

    if answer.grade is none and has_reason {
      fail calls.invalid("Choose a grade for {name}, or clear its reason.")
    }
  }
}
