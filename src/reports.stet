// Each quantity's average, and where each of its results stands. None of this is saved, so it can't
// fall behind the grades.
import server/backend { User }
import ../share/average { Average }
import ../share/estimate { Estimate }
import ./account
import ./candidates
import ./criteria { Criterion }
import ./quantities { Quantity }
import ./results { Details, Entry }
import ./standing { Grade, Standing }
import ./state { State }

pub table Status | title: Str {
  averaged       | "In the average"
  ungraded       | "Awaiting grades"
  replaced       | "Replaced"
  red            | "Graded red"
}

pub data Rated {
  key id: Text,
  details: Details,
  authors: List<Text>,
  grades: List<Grade?>,  // the worst on each criterion, in order
  status: Status,
  reason: Text,            // why it's left out, or how much it counts
  objections: List<Text>,  // what reviewers wrote with the red grades that count
}

// The newest result comes first.
pub data Report {
  quantity: Quantity,
  criteria: List<Criterion>,
  results: List<Rated>,
  average: Average?,
}

pub data Summary { quantity: Quantity, average: Average?, statuses: List<Status> }

export query overview(_user: User, db: State) -> List<Summary> {
  db.quantities.all().keys().map(id => {
    found = report(db, id)
    Summary {
      quantity: found.quantity,
      average: found.average,
      statuses: found.results.map(it => it.status),
    }
  })
}

export query of_quantity(_user: User, db: State, id: Text) -> Report { report(db, id) }

pub fn report(db: State, quantity_id: Str) -> Report {
  results.Listing { quantity, entries } = results.listing(db, quantity_id)
  asked = criteria.of_quantity(db, quantity_id)
  criterion_ids = asked.map(it => it.id)
  judged = candidates.of(db, entries)
  standings = List.filled_by(entries.size, at => standing.of(judged, criterion_ids, at))
  mean = average_of(entries, standings)

  var rated = List<Rated>()
  for at, entry in reverse entries {
    grades = criterion_ids.map(id => judged[at].worst(id))
    (status, reason) = match standings[at] {
      :averaged => (Status.averaged, weight_in(mean, entry))
      :replaced(by) => (Status.replaced, "Replaced by {entries[by].details.label}")
      :red => (Status.red, "Red on {names_graded(:red, grades, asked)}")
      :ungraded if asked.is_empty() => (Status.ungraded, Text("No criteria to grade it on"))
      :ungraded => (Status.ungraded, "Ungraded on {names_graded(none, grades, asked)}")
    }

    authors = entry.details.author_ids.map(id => account.name_of(db, id))
    objections = objections_to(db, entry)
    rated.push(Rated {
      id: entry.id,
      details: entry.details,
      authors,
      grades,
      status,
      reason,
      objections,
    })
  }

  Report { quantity, criteria: asked, results: rated, average: mean }
}

fn objections_to(db: State, entry: Entry) -> List<Text> {
  var reasons = List<Text>()
  for row in db.gradings.all().under(entry.id) {
    given = row.value()
    if given.grade is not :red { continue }
    bearing = candidates.mark(row.key(), given, entry.details).bearing(entry.details.author_ids)
    if bearing is :counts { reasons.push(given.reason) }
  }

  reasons
}

fn average_of(entries: [Entry], standings: [Standing]) -> Average? {
  var included = List<Estimate>()
  for at, entry in entries {
    if standings[at] is :averaged { included.push(entry.details.measurement.estimate()) }
  }

  average.of(included)
}

fn weight_in(mean: Average?, entry: Entry) -> Text {
  whole = mean else panic("there's an average if any result is in it")
  percent = 100.0 * whole.share_of(entry.details.measurement.estimate())
  if percent < 0.1 { "Under 0.1% of the weight" } else { "{percent.to_fixed(1)}% of the weight" }
}

fn names_graded(wanted: Grade?, grades: [Grade?], asked: [Criterion]) -> Text {
  var names = List<Text>()
  for i, criterion in asked {
    if grades[i] == wanted { names.push(criterion.wording.name) }
  }

  if names.size > 1 and names.size == asked.size { "every criterion" } else { names.join(", ") }
}
