// Merging a source that was listed twice.
import calls { Seen }
import server/scenarios { TestClient, kill, start }
import ./helpers { add_quantity, add_source, correct, entry, grade, hand_in, in_parts, invited }
import ./main { play }
import ./queue
import ./results
import ./reviews
import ./sources { Source, Spare }
import ./team { Team, Twice, like_b, listed_twice, seen_as }

// The value and the uncertainty, and then the budget.
fn figures(team: Team) -> List<Text> {
  report = team.report()
  average = report.average else return []
  budget = average.budget.map(line => {
    name = report.sources.first_where(it => it.id == line.source_id)?.name else "unshared"
    "{line.size.to_fixed(2)} {name}"
  })

  ["{average.estimate.value.to_fixed(6)} ± {average.estimate.uncertainty.to_fixed(6)}"] + budget
}

const merged_figures: List<Text> = ["11.000000 ± 0.905539", "0.80 MILC", "0.42 unshared"]

test "a merge only changes the source of each part that had the spare one" with scenarios {
  play(() => {
    Twice { team, milc, hisq, a, b, .. } = listed_twice()
    (a_before, b_before) = (entry(team.eve, a), entry(team.eve, b).details)
    team.eve.send(Server.sources.merge(seen_as(hisq, "HISQ", [b]), milc))
    grade(team.rita, b, [:green])
    for _ in 0..2 {
      expect team.source_names() == ["MILC", "Scale"] and figures(team) == merged_figures
      expect entry(team.eve, a) == a_before
      expect entry(team.eve, b).details == results.Details { ..b_before, measurement: like_b(milc) }
      kill()
      start([])
    }
  })
}

test "a merge moves the results that are left out too, and is one line of the history"
    with scenarios {
  play(() => {
    Twice { team, milc, scale, hisq, b, .. } = listed_twice()
    c = team.enter("C", in_parts("30", [("all", "0.1", hisq)]))
    grade(team.rita, c, [:red])
    d = team.enter("D", in_parts("13", [("stat", "1.2", hisq), ("a", "1.6", scale)]))
    earlier = team.lines()
    team.eve.send(Server.sources.merge(seen_as(hisq, "HISQ", [b, c, d]), milc))

    now = team.lines()
    expect now[1..] == earlier and now[0].member == "Eve" and not now[0].has_moved
    expect now[0].what
      == "merged the source HISQ into MILC, which moved B (stat: 0.80), C (all: 0.1), D (stat: 1.2)"
    expect now.any(
      it => it.what.starts_with("entered B as 12 ± 1.0 (sys: 0.6; stat: 0.80 from HISQ)")
    )
    expect entry(team.eve, c).details.measurement == in_parts("30", [("all", "0.1", milc)])

    for id in [copy b, copy d] { grade(team.rita, id, [:green]) }
    expect team.report().results.map(it => it.status) == [:averaged, :red, :averaged, :averaged]
    expect team.average() == "11.22 ± 0.94 MeV"
    expect figures(team) == ["11.222222 ± 0.941761", "0.84 MILC", "0.38 unshared", "0.18 Scale"]
  })
}

test "a source that no result uses can be merged too" with scenarios {
  play(() => {
    Twice { team, milc, scale, .. } = listed_twice()
    team.eve.send(Server.sources.merge(seen_as(scale, "Scale", []), milc))
    expect team.source_names() == ["MILC", "HISQ"] and team.average() == "10.0 ± 1.0 MeV"
    expect team.lines()[0].what == "merged the source Scale, which no result used, into MILC"
  })
}

test "a source that was kept can be merged in its turn" with scenarios {
  play(() => {
    Twice { team, milc, scale, hisq, b, .. } = listed_twice()
    team.eve.send(Server.sources.merge(seen_as(hisq, "HISQ", [b]), scale))
    team.eve.send(Server.sources.merge(seen_as(scale, "Scale", [b]), milc))
    grade(team.rita, b, [:green])
    expect team.source_names() == ["MILC"] and figures(team) == merged_figures
  })
}

test "the kept source stays in its place, even if the spare one came first" with scenarios {
  play(() => {
    Twice { team, milc, hisq, a, .. } = listed_twice()
    team.eve.send(Server.sources.merge(seen_as(milc, "MILC", [a]), hisq))
    expect team.source_names() == ["Scale", "HISQ"]
  })
}

// ## Refusals

// Returns the reason, once it has checked that nothing was saved.
fn refusal(team: Team, by: TestClient, seen: Seen<Spare>, kept_id: Text) -> Text {
  before = (team.report(), team.lines())
  by.send(Server.sources.merge(seen, kept_id)) catch e {
    expect (team.report(), team.lines()) == before
    return copy e.message
  }

  "accepted"
}

test "only an editor merges, and only two sources of one quantity that are still there"
    with scenarios {
  play(() => {
    Twice { team, milc, scale, hisq, b, .. } = listed_twice()
    (eve, seen) = (copy team.eve, seen_as(hisq, "HISQ", [b]))
    theirs = add_source(eve, add_quantity(eve, "Width"), "MILC")
    for outsider in [copy team.rita, invited("mo").0] {
      expect refusal(team, outsider, seen, milc) == "Only an editor can do that."
    }

    expect refusal(team, eve, seen, hisq) == "A source can't be merged into itself."
    expect refusal(team, eve, seen, theirs) == "Those sources belong to different quantities."
    expect refusal(team, eve, seen_as(theirs, "MILC", []), milc)
      == "Those sources belong to different quantities."

    eve.send(Server.sources.delete(Seen.of(Source { id: scale, name: "Scale" })))
    expect refusal(team, eve, seen, scale)
      == "The source to keep has been merged or deleted. Choose another."
    team.admin.send(Server.sources.merge(seen, milc))
    expect refusal(team, eve, seen, add_source(eve, team.mass, "Scale"))
      == "HISQ has already been merged or deleted."
  })
}

test "a merge is refused while any result uses both sources, even one that's left out"
    with scenarios {
  play(() => {
    Twice { team, milc, hisq, b, .. } = listed_twice()
    both = in_parts("11", [("old", "0.3", milc), ("new", "0.4", hisq)])
    (c, d) = (team.enter("C", both), team.enter("D", both))
    grade(team.rita, d, [:red])
    seen = seen_as(hisq, "HISQ", [b, c, d])
    expect refusal(team, team.eve, seen, milc)
      == "Only one of a result's parts can be from MILC. First correct each result that uses both sources: C, D."

    for id in [copy c, copy d] {
      correct(team.eve, id, it => { it.measurement = in_parts("11", [("stat", "0.7", hisq)]) })
    }

    expect refusal(team, team.eve, seen, milc) == "accepted"
  })
}

test "a merge is refused if its editor was shown another name, or other results" with scenarios {
  play(() => {
    Twice { team, milc, hisq, a, b, .. } = listed_twice()
    for seen in [
      seen_as(hisq, "Gauge", [b]),
      seen_as(hisq, "HISQ", []),
      seen_as(hisq, "HISQ", [a]),
    ] {
      expect refusal(team, team.eve, seen, milc).contains("changed since you saw it")
    }
  })
}

// ## Grades

test "a merge suspends the greens that it moves, and bars its editor from just those results"
    with scenarios {
  play(() => {
    Twice { team, milc, hisq, a, b, .. } = listed_twice()
    grade(team.rita, b, [:green])
    expect team.average() == "11.00 ± 0.71 MeV"
    sheet = team.rita.send(Server.reviews.mine(b))
    team.eve.send(Server.sources.merge(seen_as(hisq, "HISQ", [b]), milc))

    expect team.average() == "10.0 ± 1.0 MeV" and team.lines()[0].has_moved
    expect team.rita.send(Server.queue.mine()).waiting.map(it => (it.result_id, it.has_new_numbers))
      == [(copy b, true)]
    expect hand_in(team.rita, sheet, [:green]) fails e
      and e.message.contains("numbers have changed")
    expect grade(team.eve, b, [:green]) fails e and e.message.contains("changed its numbers")
    grade(team.eve, a, [:green])
    grade(team.rita, b, [:green])
    expect figures(team) == merged_figures
  })
}
