// A reviewer's own grades for a result.
import calls { Edit, Seen }
import unicode
import server/backend { Tx, User }
import ../share/measurement { Measurement }
import ./access
import ./criteria { Criterion }
import ./standing { Grade }
import ./state { Grading, Remark, Result, State }

// The numbers that a reviewer is shown. Their grades aren't saved if those have changed meanwhile.
pub data Subject { key result_id: Text, measurement: Measurement }

// A review has an answer for each criterion, in order. One with no grade leaves that ungraded.
pub data Answer { key criterion_id: Text, grade: Grade?, reason: Remark }
pub data Review { answers: List<Answer> }

// `refusal` is why this member may not grade the result, if they may not.
pub data Sheet { subject: Subject, criteria: List<Criterion>, review: Review, refusal: Text? }

export query mine(user: User, db: State, result_id: Text) -> Sheet {
  saved = access.result(db, result_id)
  asked = criteria.of_quantity(db, saved.quantity_id)
  Sheet {
    subject: Subject { result_id, measurement: saved.measurement },
    criteria: asked,
    review: review_by(db, user.id, result_id, asked),
    refusal: access.grading_refusal(user.id, user.role, saved.author_ids),
  }
}

export mutation save(
  edit db: State,
  edit tx: Tx,
  seen: Seen<Subject>,
  change: Edit<Review>,
) -> Review {
  result_id = seen.value.result_id
  saved = access.result(db, result_id)
  if access.grading_refusal(tx.user_id, tx.role, saved.author_ids) is some(refusal) {
    fail calls.forbidden(refusal)
  }

  seen.check_unchanged(
    Subject { result_id, measurement: saved.measurement },
    message: "This result's numbers have changed. Check your grades, and save again.",
  )
  asked = criteria.of_quantity(db, saved.quantity_id)
  review = change.over(review_by(db, tx.user_id, result_id, asked))
  check_answers(review.answers, asked)
  for answer in review.answers {
    key = (result_id, tx.user_id, answer.criterion_id)
    if answer.grade is some(grade) {
      db.gradings.put(key, Grading { grade, reason: answer.reason, measurement: saved.measurement })
    } else {
      db.gradings.remove(key)
    }
  }

  review_by(db, tx.user_id, result_id, asked)
}

fn review_by(db: State, reviewer_id: Str, result_id: Str, asked: [Criterion]) -> Review {
  answers = asked.map(criterion => {
    given = db.gradings.get((result_id, reviewer_id, criterion.id))
    Answer { criterion_id: criterion.id, grade: given?.grade, reason: given?.reason else "" }
  })

  Review { answers }
}

fn check_answers(answers: [Answer], asked: [Criterion]) {
  if answers.map(it => it.criterion_id) != asked.map(it => it.id) {
    fail calls.invalid("Those aren't this result's criteria.")
  }

  for i, answer in answers {
    name = asked[i].wording.name
    has_reason = not unicode.trim(answer.reason).is_empty()
    if answer.grade is some(:red) and not has_reason {
      fail calls.invalid("Say why {name} is red.")
    }

    if answer.grade is none and has_reason {
      fail calls.invalid("Choose a grade for {name}, or clear its reason.")
    }
  }
}
