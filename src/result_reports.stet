// One result, with every grade that it has been given.
import server/backend { User }
import ../share/measurement { Measurement }
import ./access
import ./account
import ./candidates
import ./criteria { Criterion }
import ./quantities { Quantity }
import ./reports { Rated }
import ./sources { Source }
import ./standing { Bearing, Grade }
import ./state { State }

// One reviewer's grade on one criterion. `measurement` and `unit` are what it was given for.
pub data Opinion {
  criterion_id: Text,
  reviewer_id: Text,
  reviewer: Text,
  grade: Grade,
  reason: Text,
  measurement: Measurement,
  unit: Text,
  has_same_unit: Bool,
  bearing: Bearing,
}

pub data ResultReport {
  quantity: Quantity,
  criteria: List<Criterion>,
  sources: List<Source>,
  rated: Rated,
  opinions: List<Opinion>,
  replaces: Rated?,
  updates: List<Rated>,
}

export query get(_user: User, db: State, id: Text) -> ResultReport {
  report = reports.report(db, access.result(db, id).quantity_id)
  rated = report.results.first_where(it => it.id == id) else panic("a report has all its results")
  ResultReport {
    quantity: report.quantity,
    criteria: report.criteria,
    sources: report.sources,
    rated,
    opinions: opinions_of(db, access.quantity(db, report.quantity.id), rated),
    replaces: report.results.first_where(it => it.id == rated.details.replaces),
    updates: report.results.filter(it => it.details.replaces == id),
  }
}

fn opinions_of(db: State, quantity: state.Quantity, rated: Rated) -> List<Opinion> {
  db.gradings.all().under(rated.id).map(row => {
    given = row.value()
    mark = candidates.mark(row.key(), given, quantity, rated.details)
    Opinion {
      criterion_id: mark.criterion_id,
      reviewer_id: mark.reviewer_id,
      reviewer: account.name_of(db, mark.reviewer_id),
      grade: given.grade,
      reason: given.reason,
      measurement: given.measurement,
      unit: quantity.unit_of(given),
      has_same_unit: mark.has_same_unit,
      bearing: mark.bearing(rated.details.author_ids),
    }
  })
}
