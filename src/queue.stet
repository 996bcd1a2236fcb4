// The results that a reviewer may grade, and hasn't finished grading.
import server/backend { User }
import ./access
import ./candidates
import ./reports { Rated, Report }
import ./state { State }

pub data Task {
  key result_id: Text,
  quantity: Text,
  rated: Rated,
  criteria: Int,
  done: Int,  // how many of this reviewer's grades count

  // Why any others need confirming.
  has_new_numbers: Bool,
  has_new_unit: Bool,
}

// `waiting` has the results that can't enter an average until someone grades them.
pub data Queue { waiting: List<Task>, others: List<Task> }

export query mine(user: User, db: State) -> Queue { queue_for(db, user) }

export query waiting_count(user: User, db: State) -> Int { queue_for(db, user).waiting.size }

fn queue_for(db: State, user: User) -> Queue {
  tasks = db.quantities.all().keys().flat_map(id => {
    report = reports.report(db, id)
    report.results.filter_map(rated => task_for(db, user, report, rated))
  })

  Queue {
    waiting: tasks.filter(it => it.rated.status is :ungraded),
    others: tasks.filter(it => it.rated.status is not :ungraded),
  }
}

fn task_for(db: State, user: User, report: Report, rated: Rated) -> Task? {
  saved = access.result(db, rated.id)
  if access.grading_refusal(user.id, user.role, saved) is not none { return none }

  own = db.gradings.all().under((rated.id, user.id))
  quantity = access.quantity(db, saved.quantity_id)
  marks = own.map(row => candidates.mark(row.key(), row.value(), quantity, rated.details))
  suspended = marks.filter(it => it.bearing(saved.author_ids) is :outdated)
  done = marks.count(it => it.bearing(saved.author_ids) is :counts)
  if done == report.criteria.size { return none }

  Task {
    result_id: rated.id,
    quantity: report.quantity.details.name,
    rated,
    criteria: report.criteria.size,
    done,
    has_new_numbers: suspended.any(it => not it.has_same_numbers),
    has_new_unit: suspended.any(it => not it.has_same_unit),
  }
}
