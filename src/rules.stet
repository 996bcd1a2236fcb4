// The rules that every change to the saved data has to follow, whichever mutation made it.
part of state

pub State is saved_state.Stored {
  keeps_members = true
  keeps_jobs = true
  staff_role = Role.editor.rank  // The lowest rank for an export that takes `Staff`.

  // This runs after every change, whichever mutation, job or sign-up made it. If a rule is broken,
  // nothing is saved. To add a rule, copy one of these, and test it in state.tests.
  fn rules(before: State, after: State, edit tx: saved_state.Tx) {
    // A new table won't compile until it's listed here. Give it a rule, or write `name: _`.
    State { names, quantities, criteria, sources, results, gradings, events } = after
    is_editor = tx.role >= Role.editor.rank

    only_own_name = names.all_changes(before.names, (member_id, _, _) => member_id == tx.user_id)
    tx.guard_rule("only editors can set someone else's name", only_own_name or is_editor)

    // With a message, this is the refusal too, so no mutation tests for it.
    tx.guard_rule(
      "nobody is given another's name",
      makes_no_namesake(before, after, tx.user_id),
      message: "Another account has that name. Add an initial or an institute, to tell the two apart.",
    )

    is_record_unchanged = quantities.all_changes(before.quantities, (_, _, _) => false)
      and criteria.all_changes(before.criteria, (_, _, _) => false)
      and sources.all_changes(before.sources, (_, _, _) => false)
      and results.all_changes(before.results, (_, _, _) => false)
    kept_editors = tx.keeps_rule("only editors change the record", is_editor or is_record_unchanged)
    proved require kept_editors

    // An author may still delete their result if it has no grades, and enter it again with other
    // names. Only the history shows that.
    kept_judges =
      tx.keeps_rule("no author chooses who judges them", keeps_judges(before, after, tx.user_id))
    proved require kept_judges

    kept_graded =
      tx.keeps_rule("nothing that has grades is deleted", deletes_nothing_graded(before, after))
    proved require kept_graded

    kept_in_place = tx.keeps_rule("nothing moves to another quantity", moves_nothing(before, after))
    proved require kept_in_place

    only_own_grades = gradings.all_changes(before.gradings, ((_, reviewer_id, _), _, _) => {
      reviewer_id == tx.user_id and tx.role >= Role.reviewer.rank
    })

    kept_own_grades = tx.keeps_rule("only its reviewer gives or changes a grade", only_own_grades)
    proved require kept_own_grades

    is_outsider = gradings.all_changes(before.gradings, ((result_id, _, _), _, _) => {
      before.results.get(result_id) is some(graded) and not graded.author_ids.has(tx.user_id)
    })

    kept_outsiders = tx.keeps_rule("nobody grades a result that they coauthored", is_outsider)
    proved require kept_outsiders

    kept_typists = tx.keeps_rule(
      "a result lists whoever gave it its numbers",
      lists_typists(before, after, tx.user_id),
    )
    proved require kept_typists

    // They may still withdraw a grade, which removes its row.
    is_not_typist = gradings.all_changes(before.gradings, ((result_id, _, _), _, new_row) => {
      new_row is none
        or (results.get(result_id) is some(graded) and not graded.typist_ids.has(tx.user_id))
    })

    kept_typists_out = tx.keeps_rule("nobody grades numbers that they typed", is_not_typist)
    proved require kept_typists_out

    // A grade's numbers are how a later correction is noticed.
    has_numbers = gradings.all_changes(before.gradings, ((result_id, _, _), _, new_row) => {
      new_row is none or new_row?.measurement == before.results.get(result_id)?.measurement
    })

    kept_numbers = tx.keeps_rule("a grade is saved with its result's numbers", has_numbers)
    proved require kept_numbers

    kept_units =
      tx.keeps_rule("a grade keeps the unit that it's given for", has_units(before, after))
    proved require kept_units

    kept_recorded =
      tx.keeps_rule("every change is in its quantity's history", is_recorded(before, after))
    proved require kept_recorded

    is_only_added_to = events.all_changes(before.events, (_, old_row, new_row) => {
      old_row is none
        and new_row is some(line)
        and line.member_id == tx.user_id
        and line.member == names.get(tx.user_id)
    })

    kept_history = tx.keeps_rule("nobody rewrites or forges the history", is_only_added_to)
    proved require kept_history
  }

  // These hold of all the rows. A reference takes two rules, since it can be broken by saving one
  // row or by removing the other.
  fn invariants(before: State, after: State, edit checks: saved_state.Checks) {
    checks.guard_rule("everything belongs to a quantity", has_quantities(before, after))
    checks.guard_rule("every author is a member", has_authors(before, after))
    checks.guard_rule("a part's source is one of its quantity's", has_sources(before, after))
    checks.guard_rule("a result only replaces an earlier one", has_predecessors(before, after))
    checks.guard_rule("a grade's result and criterion exist", has_graded_rows(before, after))

    // The guard only looks at the rows that changed, and these show that those are enough.
    proved require every id: Text {
      if before.replaces_in_order()
          and checks.have_passed()
          and after.results.row(id) is some(later) {
        before.results.row(id) == later or after.has_predecessor(later)
      }
    }

    proved require if before.replaces_in_order() and checks.have_passed() {
      after.replaces_in_order()
    }
  }
}

pub spec fn State.replaces_in_order(self) -> Bool {
  every id: Text {
    if @results.row(id) is some(later) and later.replaces is some(earlier_id) {
      @results.row(earlier_id) is some(earlier)
        and earlier.quantity_id == later.quantity_id
        and earlier.published < later.published
    }
  }
}

pub proof fn starts_in_order() { claim State {}.replaces_in_order() }

// Namesakes that are already saved may keep their name. Only an admin who's added at start-up makes
// their own account, and that has to work whoever else is called Admin.
fn makes_no_namesake(before: State, after: State, user_id: Str) -> Bool {
  after.names.all_changes(before.names, (id, old_name, new_name) => {
    key = spelling.key(new_name else return true)
    is_exempt = if old_name is some(was) { spelling.key(was) == key } else { id == user_id }
    is_exempt or after.names.all().values().count(it => spelling.key(it) == key) == 1
  })
}

// Taking a name off a result lets that person grade it. Putting one on sets their greens and ambers
// aside, and stops them changing a red. So someone who edits their own result frees nobody, and
// names no reviewer of it but themselves.
fn keeps_judges(before: State, after: State, user_id: Str) -> Bool {
  after.results.all_changes(before.results, (id, old_row, new_row) => {
    (some(was), some(now)) = (old_row, new_row) else return true
    is_own = was.author_ids.has(user_id) or now.author_ids.has(user_id)
    frees_nobody = was.author_ids.all(it => now.author_ids.has(it))
    silences_nobody = now.author_ids.all(
      it => it == user_id or was.author_ids.has(it) or after.gradings.count_under((id, it)) == 0
    )
    not is_own or (frees_nobody and silences_nobody)
  })
}

// Entering a result or changing its numbers puts that person on its list. Nothing else changes it.
fn lists_typists(before: State, after: State, user_id: Str) -> Bool {
  after.results.all_changes(before.results, (_, old_row, new_row) => {
    now = new_row else return true
    was = old_row else return now.typist_ids == [user_id]
    if was.measurement.numbers() == now.measurement.numbers() or was.typist_ids.has(user_id) {
      now.typist_ids == was.typist_ids
    } else {
      now.typist_ids == was.typist_ids + [Text(user_id)]
    }
  })
}

// A new grade has its quantity's unit, and an edit doesn't change what an older one without is in.
fn has_units(before: State, after: State) -> Bool {
  are_saved = after.gradings.all_changes(before.gradings, ((result_id, _, _), _, new_row) => {
    given = new_row else return true
    before.results.get(result_id) is some(graded)
      and before.quantities.get(graded.quantity_id) is some(quantity)
      and given.unit == quantity.unit
  })

  are_saved and after.quantities.all_changes(before.quantities, (_, old_row, new_row) => {
    (some(was), some(now)) = (old_row, new_row) else return true
    (now.first_unit else now.unit) == (was.first_unit else was.unit)
  })
}

fn deletes_nothing_graded(before: State, after: State) -> Bool {
  keeps_results = after.results.all_changes(before.results, (id, _, new_row) => {
    new_row is not none or before.gradings.count_under(id) == 0
  })

  keeps_results and after.criteria.all_changes(before.criteria, (id, _, new_row) => {
    new_row is not none or before.gradings.count_by(it => it.criterion, id) == 0
  })
}

// Parting a result from a criterion would leave a red grade saved, but no longer counted.
fn moves_nothing(before: State, after: State) -> Bool {
  results_stay = after.results.all_changes(before.results, (_, was, now) => {
    was is none or now is none or was?.quantity_id == now?.quantity_id
  })

  sources_stay = after.sources.all_changes(before.sources, (_, was, now) => {
    was is none or now is none or was?.quantity_id == now?.quantity_id
  })

  results_stay and sources_stay and after.criteria.all_changes(before.criteria, (_, was, now) => {
    was is none or now is none or was?.quantity_id == now?.quantity_id
  })
}

fn is_recorded(before: State, after: State) -> Bool {
  State { quantities, criteria, sources, results, gradings, .. } = after
  quantities.all_changes(before.quantities, (id, _, _) => has_new_line(before, after, id))
    and criteria.all_changes(before.criteria, (_, was, now) => {
      has_new_line(before, after, if now is none { was?.quantity_id } else { now?.quantity_id })
    })
    and sources.all_changes(before.sources, (_, was, now) => {
      has_new_line(before, after, if now is none { was?.quantity_id } else { now?.quantity_id })
    })
    and results.all_changes(before.results, (_, was, now) => {
      has_new_line(before, after, if now is none { was?.quantity_id } else { now?.quantity_id })
    })
    and gradings.all_changes(before.gradings, ((result_id, _, _), _, _) => {
      has_new_line(before, after, before.results.get(result_id)?.quantity_id)
    })
}

fn has_new_line(before: State, after: State, quantity_id: Text?) -> Bool {
  not after.events.all_changes(before.events, (_, was, now) => {
    not (was is none and now is some(line) and quantity_id == line.quantity_id)
  })
}

fn has_quantities(before: State, after: State) -> Bool {
  State { quantities, criteria, sources, results, .. } = after
  criteria.all_new_values(before.criteria, it => it.quantity_id, id => quantities.has(id))
    and sources.all_new_values(before.sources, it => it.quantity_id, id => quantities.has(id))
    and results.all_new_values(before.results, it => it.quantity_id, id => quantities.has(id))
    and quantities.all_changes(before.quantities, (id, _, _) => {
      quantities.has(id)
        or (criteria.count_by(it => it.quantity, id) == 0
          and sources.count_by(it => it.quantity, id) == 0
          and results.count_by(it => it.quantity, id) == 0)
    })
}

fn has_authors(before: State, after: State) -> Bool {
  State { names, results, .. } = after
  results.all_new_values(before.results, it => it.author_ids, ids => ids.all(id => names.has(id)))
    and names.all_changes(
      before.names,
      (id, _, _) => names.has(id) or results.count_by(it => it.author, id) == 0,
    )
}

fn has_sources(before: State, after: State) -> Bool {
  State { sources, results, .. } = after
  are_listed = results.all_changes(before.results, (_, _, new_row) => {
    if new_row is some(row) { after.has_sources_of(row) } else { true }
  })

  are_listed
    and sources.all_changes(
      before.sources,
      (id, _, _) => sources.has(id) or results.count_by(it => it.source, id) == 0,
    )
}

fn State.has_sources_of(self, row: Result) -> Bool {
  claim result == every part in row.measurement.parts {
    if part.source_id is some(id) { @sources.row(id)?.quantity_id == row.quantity_id }
  }

  row.measurement.parts.all(part => {
    id = part.source_id else return true
    @sources.get(id)?.quantity_id == row.quantity_id
  })
}

fn has_predecessors(before: State, after: State) -> Bool {
  each_follows = after.results.all_changes(before.results, (_, _, new_row) => {
    if new_row is some(row) { after.has_predecessor(row) } else { true }
  })

  each_follows
    and after.results.all_changes(before.results, (id, _, _) => after.precedes_its_updates(id))
}

fn State.precedes_its_updates(self, id: Str) -> Bool {
  claim if result {
    every update_id: Text {
      if @results.row(update_id) is some(update) and update.replaces == id {
        @has_predecessor(update)
      }
    }
  }

  updates = @results.all_with_key(it => it.replaces, id).to_list()
  updates.all(((_, update)) => @has_predecessor(update))
}

fn State.has_predecessor(self, later: Result) -> Bool {
  id = later.replaces else return true
  @results.get(id) is some(earlier)
    and earlier.quantity_id == later.quantity_id
    and earlier.published < later.published
}

fn has_graded_rows(before: State, after: State) -> Bool {
  State { criteria, results, gradings, .. } = after
  is_matched = gradings.all_changes(before.gradings, ((result_id, _, criterion_id), _, new_row) => {
    new_row is none
      or (results.get(result_id) is some(graded)
        and criteria.get(criterion_id)?.quantity_id == graded.quantity_id)
  })

  is_matched
    and results.all_changes(
      before.results,
      (id, _, _) => results.has(id) or gradings.count_under(id) == 0,
    )
    and criteria.all_changes(
      before.criteria,
      (id, _, _) => criteria.has(id) or gradings.count_by(it => it.criterion, id) == 0,
    )
}
