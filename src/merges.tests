// Merging a source that was listed twice.
import calls { Edit, Seen }
import server/scenarios { TestClient, kill, start }
import ../share/measurement { Measurement }
import ./helpers { add_quantity, add_source, correct, entry, grade, hand_in, in_parts, invited, named }
import ./history { Line }
import ./main { play }
import ./parts { Group, new_group }
import ./queue
import ./results
import ./reviews
import ./sources { Source, Spare }

// The sources are MILC, Scale and HISQ. A is 10 and green, with a part from MILC. B is 12 and
// ungraded, with a part from HISQ.
pub data Twice { group: Group, milc: Text, scale: Text, hisq: Text, a: Text, b: Text }

pub fn listed_twice() -> Twice {
  group = new_group()
  (milc, scale) = (copy group.ensembles, copy group.scale)
  _ = group.admin.send(Server.sources.rename(milc, Edit.of("Ensembles", "MILC")))
  hisq = add_source(group.admin, group.mass, "HISQ")
  (a, b) = (group.enter_green("A", group.usual("10")), group.enter("B", like_b(hisq)))
  Twice { group, milc, scale, hisq, a, b }
}

pub fn like_b(source_id: Text) -> Measurement {
  in_parts("12", [("sys", "0.6", none), ("stat", "0.80", source_id)])
}

pub fn seen_as(id: Text, name: Str, result_ids: [Text]) -> Seen<Spare> {
  Seen.of(Spare { id, name: named(name), result_ids: result_ids.sorted() })
}

pub fn lines(group: Group) -> List<Line> {
  group.ed.send(Server.history.list(group.mass, "")).lines
}

pub fn source_names(group: Group) -> List<Text> { group.report().sources.map(it => Text(it.name)) }

// The value and the uncertainty, and then the budget.
fn figures(group: Group) -> List<Text> {
  report = group.report()
  average = report.average else return []
  budget = average.budget.map(line => {
    name = report.sources.first_where(it => it.id == line.source_id)?.name else "unshared"
    "{line.size.to_fixed(2)} {name}"
  })

  ["{average.estimate.value.to_fixed(6)} ± {average.estimate.uncertainty.to_fixed(6)}"] + budget
}

const merged_figures: List<Text> = ["11.000000 ± 0.905539", "0.80 MILC", "0.42 unshared"]

test "a merge only changes the source of each part that had the spare one" with scenarios {
  play(() => {
    Twice { group, milc, hisq, a, b, .. } = listed_twice()
    (a_before, b_before) = (entry(group.ed, a), entry(group.ed, b).details)
    group.ed.send(Server.sources.merge(seen_as(hisq, "HISQ", [b]), milc))
    grade(group.rita, b, [:green])
    for _ in 0..2 {
      expect source_names(group) == ["MILC", "Scale"] and figures(group) == merged_figures
      expect entry(group.ed, a) == a_before
      expect entry(group.ed, b).details == results.Details { ..b_before, measurement: like_b(milc) }
      kill()
      start([])
    }
  })
}

test "a merge moves the results that are left out too, and is one line of the history"
    with scenarios {
  play(() => {
    Twice { group, milc, scale, hisq, b, .. } = listed_twice()
    c = group.enter("C", in_parts("30", [("all", "0.1", hisq)]))
    grade(group.rita, c, [:red])
    d = group.enter("D", in_parts("13", [("stat", "1.2", hisq), ("a", "1.6", scale)]))
    earlier = lines(group)
    group.ed.send(Server.sources.merge(seen_as(hisq, "HISQ", [b, c, d]), milc))

    now = lines(group)
    expect now[1..] == earlier and now[0].member == "ed" and not now[0].has_moved
    expect now[0].what
      == "merged the source HISQ into MILC, which moved B (stat: 0.80), C (all: 0.1), D (stat: 1.2)"
    expect now.any(
      it => it.what.starts_with("entered B as 12 ± 1.0 (sys: 0.6; stat: 0.80 from HISQ)")
    )
    expect entry(group.ed, c).details.measurement == in_parts("30", [("all", "0.1", milc)])

    for id in [copy b, copy d] { grade(group.rita, id, [:green]) }
    expect group.report().results.map(it => it.status) == [:averaged, :red, :averaged, :averaged]
    expect group.average() == "11.22 ± 0.94"
    expect figures(group) == ["11.222222 ± 0.941761", "0.84 MILC", "0.38 unshared", "0.18 Scale"]
  })
}

test "a source that no result uses can be merged too" with scenarios {
  play(() => {
    Twice { group, milc, scale, .. } = listed_twice()
    group.ed.send(Server.sources.merge(seen_as(scale, "Scale", []), milc))
    expect source_names(group) == ["MILC", "HISQ"] and group.average() == "10.0 ± 1.0"
    expect lines(group)[0].what == "merged the source Scale, which no result used, into MILC"
  })
}

test "a source that was kept can be merged in its turn" with scenarios {
  play(() => {
    Twice { group, milc, scale, hisq, b, .. } = listed_twice()
    group.ed.send(Server.sources.merge(seen_as(hisq, "HISQ", [b]), scale))
    group.ed.send(Server.sources.merge(seen_as(scale, "Scale", [b]), milc))
    grade(group.rita, b, [:green])
    expect source_names(group) == ["MILC"] and figures(group) == merged_figures
  })
}

test "the kept source stays in its place, even if the spare one came first" with scenarios {
  play(() => {
    Twice { group, milc, hisq, a, .. } = listed_twice()
    group.ed.send(Server.sources.merge(seen_as(milc, "MILC", [a]), hisq))
    expect source_names(group) == ["Scale", "HISQ"]
  })
}

// ## Refusals

// Returns the reason, once it has checked that nothing was saved.
fn refusal(group: Group, by: TestClient, seen: Seen<Spare>, kept_id: Text) -> Text {
  before = (group.report(), lines(group))
  by.send(Server.sources.merge(seen, kept_id)) catch e {
    expect (group.report(), lines(group)) == before
    return copy e.message
  }

  "accepted"
}

test "only an editor merges, and only two sources of one quantity that are still there"
    with scenarios {
  play(() => {
    Twice { group, milc, scale, hisq, b, .. } = listed_twice()
    (ed, seen) = (copy group.ed, seen_as(hisq, "HISQ", [b]))
    theirs = add_source(ed, add_quantity(ed, "Width"), "MILC")
    for outsider in [copy group.rita, invited("mo").0] {
      expect refusal(group, outsider, seen, milc) == "Only an editor can do that."
    }

    expect refusal(group, ed, seen, hisq) == "A source can't be merged into itself."
    expect refusal(group, ed, seen, theirs) == "Those sources belong to different quantities."
    expect refusal(group, ed, seen_as(theirs, "MILC", []), milc)
      == "Those sources belong to different quantities."

    ed.send(Server.sources.delete(Seen.of(Source { id: scale, name: "Scale" })))
    expect refusal(group, ed, seen, scale)
      == "The source to keep has been merged or deleted. Choose another."
    group.admin.send(Server.sources.merge(seen, milc))
    expect refusal(group, ed, seen, add_source(ed, group.mass, "Scale"))
      == "HISQ has already been merged or deleted."
  })
}

test "a merge is refused while any result uses both sources, even one that's left out"
    with scenarios {
  play(() => {
    Twice { group, milc, hisq, b, .. } = listed_twice()
    both = in_parts("11", [("old", "0.3", milc), ("new", "0.4", hisq)])
    (c, d) = (group.enter("C", both), group.enter("D", both))
    grade(group.rita, d, [:red])
    seen = seen_as(hisq, "HISQ", [b, c, d])
    expect refusal(group, group.ed, seen, milc)
      == "Only one of a result's parts can be from MILC. First correct each result that uses both sources: C, D."

    for id in [copy c, copy d] {
      correct(group.ed, id, it => { it.measurement = in_parts("11", [("stat", "0.7", hisq)]) })
    }

    expect refusal(group, group.ed, seen, milc) == "accepted"
  })
}

test "a merge is refused if its editor was shown another name, or other results" with scenarios {
  play(() => {
    Twice { group, milc, hisq, a, b, .. } = listed_twice()
    for seen in [
      seen_as(hisq, "Gauge", [b]),
      seen_as(hisq, "HISQ", []),
      seen_as(hisq, "HISQ", [a]),
    ] {
      expect refusal(group, group.ed, seen, milc).contains("changed since you saw it")
    }
  })
}

// ## Grades

test "a merge suspends the greens that it moves, and bars its editor from just those results"
    with scenarios {
  play(() => {
    Twice { group, milc, hisq, a, b, .. } = listed_twice()
    grade(group.rita, b, [:green])
    expect group.average() == "11.00 ± 0.71"
    sheet = group.rita.send(Server.reviews.mine(b))
    group.ed.send(Server.sources.merge(seen_as(hisq, "HISQ", [b]), milc))

    expect group.average() == "10.0 ± 1.0" and lines(group)[0].has_moved
    expect group.rita.send(Server.queue.mine()).waiting
        .map(it => (it.result_id, it.has_new_numbers))
      == [(copy b, true)]
    expect hand_in(group.rita, sheet, [:green]) fails e
      and e.message.contains("numbers have changed")
    expect grade(group.ed, b, [:green]) fails e and e.message.contains("changed its numbers")
    grade(group.ed, a, [:green])
    grade(group.rita, b, [:green])
    expect figures(group) == merged_figures
  })
}
