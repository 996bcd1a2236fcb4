// Each quantity's average, and where each of its results stands. None of this is saved, so it can't
// fall behind the grades.
part harms

import server/backend { User }
import ../share/average { Average }
import ../share/measurement { Measurement, Numbers }
import ./access
import ./account
import ./candidates
import ./criteria { Criterion }
import ./promises
import ./proofs/judging
import ./quantities { Quantity }
import ./reasons
import ./results { Details, Entry }
import ./sources { Source }
import ./standing { Candidate, Grade, Standing }
import ./state { State }

pub table Status | title: Str {
  averaged       | "In the average"
  ungraded       | "Awaiting grades"
  replaced       | "Replaced"
  red            | "Graded red"
}

pub data Rated {
  key id: Text,
  details: Details,
  authors: List<Text>,
  grades: List<Grade?>,  // the worst on each criterion, in order
  status: Status,
  reason: Text,            // why it's left out, or how much it counts
  objections: List<Text>,  // what reviewers wrote with their red grades
}

// The newest result comes first.
pub data Report {
  quantity: Quantity,
  criteria: List<Criterion>,
  sources: List<Source>,
  results: List<Rated>,
  average: Average?,
  grades_at_stake: Int,  // the greens and ambers that count, which a change of unit would suspend
}

pub data Summary { quantity: Quantity, average: Average?, statuses: List<Status> }

export query overview(_user: User, db: State) -> List<Summary> {
  claim if succeeds {
    every summary in result {
      db.quantities.row(summary.quantity.id) is not none
        and if report(db, summary.quantity.id) returns found {
          identical(summary.average, found.average)
        }
    }
  }

  db.quantities.all().keys().map(id => {
    found = report(db, id)
    Summary {
      quantity: found.quantity,
      average: found.average,
      statuses: found.results.map(it => it.status),
    }
  })
}

export query of_quantity(_user: User, db: State, id: Text) -> Report {
  claim succeeds == (db.quantities.row(id) is not none)
  claim if succeeds { identical(result, report(db, id)) }

  report(db, id)
}

pub fn report(db: State, quantity_id: Str) -> Report {
  claim succeeds == (db.quantities.row(quantity_id) is not none)
  claim if succeeds { result.lists_just(db, quantity_id) }
  claim if succeeds { result.has_promised_grades(db) }
  claim if succeeds { result.has_promised_statuses(db) }
  claim if succeeds { names_averaged_updates(db, result.results) }

  // The numbers are added up with the oldest first.
  claim if succeeds {
    identical(result.average, average.of(marked_numbers(result.results.reversed())))
  }

  results.Listing { quantity, sources: shared, entries } = results.listing(db, quantity_id)
  asked = criteria.of_quantity(db, quantity_id)
  (judged, standings) = judge(db, quantity_id, asked, entries)
  mean = average.of(numbers_to_average(entries, standings))
  rated = rate(db, asked, entries, judged, standings, mean)

  // Putting the newest first loses no result, and can be undone to check the average.
  proof reversing_keeps_all(db, quantity_id, entries, rated)
  proof reversed_twice(rated)
  Report {
    quantity,
    criteria: asked,
    sources: shared,
    results: rated.reversed(),
    average: mean,
    grades_at_stake: judged.sum(counted_greens_and_ambers),
  }
}

// Reads each entry's grades, and decides where it stands.
fn judge(
  db: State,
  quantity_id: Str,
  asked: [Criterion],
  entries: [Entry],
) -> (List<Candidate>, List<Standing>) {
  proved require results.are_all_of(db, quantity_id, entries)
  proved require criteria.are_all_of(db, quantity_id, asked.map(it => it.id))
  claim succeeds == (db.quantities.row(quantity_id) is not none)
  claim if succeeds { are_as_promised(db, asked, entries, result.0, result.1) }

  criterion_ids = asked.map(it => it.id)
  judged = candidates.of(db, access.quantity(db, quantity_id), entries)
  standings = List.filled_by(entries.size, at => standing.of(judged, criterion_ids, at))

  // standing.stet only knows the list. This carries its verdicts over to the saved rows.
  prove every at in 0..entries.size {
    judging.is_as_promised(db, criterion_ids, entries, judged, at, standings[at])
  } by {
    judging.keeps_promises(db, quantity_id, criterion_ids, entries, judged, at)
  }

  (judged, standings)
}

// Gives each entry the grades, the status and the words that the page shows.
fn rate(
  db: State,
  asked: [Criterion],
  entries: [Entry],
  judged: [Candidate],
  standings: [Standing],
  mean: Average?,
) -> List<Rated> {
  proved require are_as_promised(db, asked, entries, judged, standings)
  claim are_marked_by(entries, standings, result)
  claim every at, shown in result { shown.id == entries[at].id }
  claim every shown in result {
    shown.grades.size == asked.size and every i, criterion in asked {
      shown.grades[i] == promises.worst(db, shown.id, criterion.id)
    }
  }

  claim every shown in result { shown.status == promised_status(db, shown.id) }
  claim names_averaged_updates(db, result)

  rated = List.filled_by(entries.size, at => {
    entry = entries[at]
    grades = asked.map(it => judged[at].worst(it.id))
    reason = match standings[at] {
      :averaged => reasons.averaged(entry, mean)
      :replaced(by) => reasons.replaced(entries[by])
      :red => reasons.red(grades, asked)
      :ungraded => reasons.ungraded(grades, asked, judged[at])
    }

    Rated {
      id: entry.id,
      details: entry.details,
      authors: entry.details.author_ids.map(id => account.name_of(db, id)),
      grades,
      status: status_of(standings[at]),
      reason,
      objections: objections_to(db, entry),
    }
  })

  // The update that a replaced result names is the one that its standing points to.
  prove every at, found in standings {
    if found is :replaced(by) { names_update(db, rated[at], rated[by]) }
  }

  rated
}

table status_of(found: Standing) -> Status {
  :averaged    => :averaged
  :replaced(_) => :replaced
  :red         => :red
  :ungraded    => :ungraded
}

fn counted_greens_and_ambers(judged: Candidate) -> Int {
  judged.marks.count(it => it.grade is not :red and it.bearing(judged.author_ids) is :counts)
}

fn objections_to(db: State, entry: Entry) -> List<Text> {
  var objections = List<Text>()
  for row in db.gradings.all().under(entry.id) {
    given = row.value()
    if given.grade is :red { objections.push(given.reason) }
  }

  objections
}

fn numbers_to_average(entries: [Entry], standings: [Standing]) -> List<Numbers> {
  require standings.size == entries.size

  claim every rated: List<Rated> {
    if are_marked_by(entries, standings, rated) { identical(result[..], marked_numbers(rated)) }
  }

  var included = List<Numbers>()
  for at, entry in entries {
    invariant every rated: List<Rated> {
      if are_marked_by(entries, standings, rated) {
        identical(included[..], marked_numbers(rated[..at]))
      }
    }

    if standings[at] is :averaged { included.push(entry.details.measurement.numbers()) }
  }

  included
}

// ## What the claims mean

// It has each of the quantity's saved results once, and all of its criteria, and no others.
spec fn Report.lists_just(self, db: State, quantity_id: Str) -> Bool {
  entries = @results.map(it => Entry { id: it.id, details: it.details })
  @quantity.id == quantity_id
    and results.are_all_of(db, quantity_id, entries)
    and criteria.are_all_of(db, quantity_id, @criteria.map(it => it.id))
}

proof fn reversing_keeps_all(db: State, quantity_id: Str, entries: [Entry], rated: [Rated]) {
  require results.are_all_of(db, quantity_id, entries) and rated.size == entries.size
  require every at, shown in rated {
    shown.id == entries[at].id and identical(shown.details, entries[at].details)
  }

  claim results.are_all_of(db, quantity_id, rated.reversed()
    .map(it => Entry { id: it.id, details: it.details }))
}

spec fn Report.has_promised_grades(self, db: State) -> Bool {
  every shown in @results {
    shown.grades.size == @criteria.size and every i, criterion in @criteria {
      shown.grades[i] == promises.worst(db, shown.id, criterion.id)
    }
  }
}

spec fn Report.has_promised_statuses(self, db: State) -> Bool {
  every shown in @results { shown.status == promised_status(db, shown.id) }
}

spec fn promised_status(db: State, id: Text) -> Status {
  if promises.is_red(db, id) { return :red }
  if not promises.qualifies(db, id) { return :ungraded }
  if promises.is_superseded(db, id) { :replaced } else { :averaged }
}

spec fn names_averaged_updates(db: State, rated: [Rated]) -> Bool {
  every shown in rated {
    if shown.status is :replaced {
      any update in rated { names_update(db, shown, update) }
    }
  }
}

spec fn names_update(db: State, shown: Rated, update: Rated) -> Bool {
  shown.reason == "Replaced by {update.details.label}"
    and update.status is :averaged
    and promises.replaces(db, update.id, shown.id)
}

// The numbers of the results that are shown as in the average, each once.
spec fn marked_numbers(rated: [Rated]) -> [Numbers] {
  rated.filter(it => it.status is :averaged).map(it => it.details.measurement.numbers())
}

spec fn are_marked_by(entries: [Entry], standings: [Standing], rated: [Rated]) -> Bool {
  entries.size == rated.size and standings.size == rated.size and every at, shown in rated {
    identical(shown.details, entries[at].details) and shown.status == status_of(standings[at])
  }
}

// Each entry has a candidate and a standing in its place, which say what promises.stet does.
spec fn are_as_promised(
  db: State,
  asked: [Criterion],
  entries: [Entry],
  judged: [Candidate],
  standings: [Standing],
) -> Bool {
  judged.size == entries.size and standings.size == entries.size and every at in 0..entries.size {
    judging.is_as_promised(db, asked.map(it => it.id), entries, judged, at, standings[at])
  }
}
