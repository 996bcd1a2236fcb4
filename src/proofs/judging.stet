// Lemmas which show that judging a quantity's list gives what promises.stet says of its saved rows.
import ../candidates
import ../criteria
import ../promises
import ../results { Entry }
import ../standing { Candidate, Grade, Standing }
import ../state { State }

pub spec fn is_read(db: State, quantity_id: Str, entries: [Entry], all: [Candidate]) -> Bool {
  results.are_all_of(db, quantity_id, entries)
    and db.quantities.row(quantity_id) is some(quantity)
    and candidates.are_read_from(db, quantity, entries, all)
}

// ## Grades

spec fn is_candidate_for(db: State, entry: Entry, candidate: Candidate) -> Bool {
  db.results.row(entry.id) is some(saved)
    and identical(saved.measurement, entry.details.measurement)
    and saved.author_ids == candidate.author_ids
    and db.quantities.row(saved.quantity_id) is some(quantity)
    and candidates.are_marks_of(db, quantity, entry, candidate.marks)
}

proof fn same_verdict(
  db: State,
  quantity_id: Str,
  asked: [Text],
  entry: Entry,
  candidate: Candidate,
) {
  require is_candidate_for(db, entry, candidate)
  require db.results.row(entry.id)?.quantity_id == quantity_id
  require criteria.are_all_of(db, quantity_id, asked)
  claim every id in asked { candidate.worst(id) == promises.worst(db, entry.id, id) }
  claim promises.qualifies(db, entry.id) == candidate.qualifies(asked)
  claim promises.is_red(db, entry.id) == any id in asked { candidate.worst(id) is some(:red) }

  prove every id in asked { promises.is_asked_of(db, entry.id, id) }
}

// ## Replacements

proof fn same_chain(
  db: State,
  quantity_id: Str,
  entries: [Entry],
  all: [Candidate],
  later: Size,
  earlier: Size,
  steps: Size,
) {
  require is_read(db, quantity_id, entries, all) and later < all.size and earlier < all.size
  decreases later

  spec is_found = promises.replaces_within(db, entries[later].id, entries[earlier].id, steps)
  claim if is_found { standing.is_successor(all, later, earlier) }
  claim if standing.is_successor(all, later, earlier) and steps >= later { is_found }

  if all[later].replaces is some(previous) and steps > 0 {
    same_chain(db, quantity_id, entries, all, previous, earlier, steps - 1)
  }
}

proof fn same_successor(
  db: State,
  quantity_id: Str,
  entries: [Entry],
  all: [Candidate],
  later: Size,
  earlier: Size,
) {
  require is_read(db, quantity_id, entries, all) and later < all.size and earlier < all.size
  claim standing.is_successor(all, later, earlier)
    == promises.replaces(db, entries[later].id, entries[earlier].id)

  same_chain(db, quantity_id, entries, all, later, earlier, later)
}

// ## Standings

proof fn same_average(
  db: State,
  quantity_id: Str,
  asked: [Text],
  entries: [Entry],
  all: [Candidate],
  at: Size,
) {
  require is_read(db, quantity_id, entries, all) and at < all.size
  require criteria.are_all_of(db, quantity_id, asked)

  spec id = entries[at].id
  claim standing.is_averaged(all, asked, at)
    == (promises.qualifies(db, id) and not promises.is_superseded(db, id))

  prove every i in 0..all.size {
    all[i].qualifies(asked) == promises.qualifies(db, entries[i].id)
  } by {
    same_verdict(db, quantity_id, asked, entries[i], all[i])
  }

  prove every i in 0..all.size {
    standing.is_successor(all, i, at) == promises.replaces(db, entries[i].id, id)
  } by {
    same_successor(db, quantity_id, entries, all, i, at)
  }
}

pub spec fn is_as_promised(
  db: State,
  asked: [Text],
  entries: [Entry],
  all: [Candidate],
  at: Size,
  found: Standing,
) -> Bool {
  require at < entries.size and all.size == entries.size

  id = entries[at].id
  has_grades = every criterion_id in asked {
    all[at].worst(criterion_id) == promises.worst(db, id, criterion_id)
  }

  has_grades and match found {
    :red => promises.is_red(db, id)
    :ungraded => not promises.is_red(db, id) and not promises.qualifies(db, id)
    :averaged => promises.qualifies(db, id) and not promises.is_superseded(db, id)
    :replaced(by) => promises.qualifies(db, id)
      and promises.is_superseded(db, id)
      and by < entries.size
      and promises.replaces(db, entries[by].id, id)
      and promises.qualifies(db, entries[by].id)
      and not promises.is_superseded(db, entries[by].id)
  }
}

pub proof fn keeps_promises(
  db: State,
  quantity_id: Str,
  asked: [Text],
  entries: [Entry],
  all: [Candidate],
  at: Size,
) {
  require is_read(db, quantity_id, entries, all) and at < all.size
  require criteria.are_all_of(db, quantity_id, asked)
  claim if standing.of(all, asked, at) returns found {
    is_as_promised(db, asked, entries, all, at, found)
  }

  same_verdict(db, quantity_id, asked, entries[at], all[at])
  same_average(db, quantity_id, asked, entries, all, at)
  if standing.of(all, asked, at) returns :replaced(by) {
    same_successor(db, quantity_id, entries, all, by, at)
    same_average(db, quantity_id, asked, entries, all, by)
  }
}
