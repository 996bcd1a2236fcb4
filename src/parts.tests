// Uncertainties that come in parts.
import calls { Edit, Seen }
import test_tabs { css }
import server/scenarios { TestClient, wait }
import ../share/measurement { Measurement }
import ./criteria { Wording }
import ./helpers { add_quantity, add_source, correct, enter, entry, grade, hand_in, in_parts, invited, paper, signed_in }
import ./history
import ./main { play }
import ./quantities
import ./reports { Report }
import ./results { Details }
import ./reviews
import ./sources { Source }

// The mass is in MeV, with one criterion and two sources. Ed is an editor, and Rita a reviewer.
pub data Group {
  admin: TestClient,
  ed: TestClient,
  rita: TestClient,
  mass: Text,
  ensembles: Text,
  scale: Text,
}

pub fn new_group() -> Group {
  (admin, (ed, _), (rita, _)) =
    (signed_in("admin"), invited("ed", :editor), invited("rita", :reviewer))
  mass = admin.send(Server.quantities.add(quantities.Details { name: "Mass", unit: "MeV" }, false))
  _ = admin.send(Server.criteria.add(mass, Wording { name: "Spacing" }))
  (ensembles, scale) = (add_source(admin, mass, "Ensembles"), add_source(admin, mass, "Scale"))
  Group { admin, ed, rita, mass, ensembles, scale }
}

pub fn Group.usual(self, value: Str) -> Measurement {
  in_parts(value, [("sys", "0.6", none), ("stat", "0.8", @ensembles)])
}

pub fn Group.enter(self, label: Str, measurement: Measurement) -> Text {
  enter(@admin, @mass, Details { ..paper(label, 2020), measurement })
}

pub fn Group.enter_green(self, label: Str, measurement: Measurement) -> Text {
  id = @enter(label, measurement)
  grade(@rita, id, [:green])
  id
}

pub fn Group.report(self) -> Report { @rita.send(Server.reports.of_quantity(@mass)) }

pub fn Group.average(self) -> Text? { (try @report().average).estimate.written() }

// A is 10 and B is 12, with the usual parts, and both are green. Returns their ids.
pub fn Group.enter_pair(self) -> (Text, Text) {
  (@enter_green("A", @usual("10")), @enter_green("B", @usual("12")))
}

test "parts are saved as they were typed, and weighted by their unrounded total" with scenarios {
  play(() => {
    group = new_group()
    typed = in_parts("155.7", [("stat", "0.30", none), ("µ scale", "0.7", group.scale)])
    expect entry(group.ed, group.enter_green("A", typed)).details.measurement == typed
    _ = group.enter_green("B", helpers.measured("155.7 ± 0.76"))
    expect group.report().results.map(it => it.reason)
      == ["50.1% of the weight", "49.9% of the weight"]
  })
}

// ## Refusals

test "a repeated name or source is refused, and so is a source that isn't the quantity's"
    with scenarios {
  play(() => {
    group = new_group()
    Group { ed, mass, ensembles, scale, .. } = copy group
    (a, theirs) =
      (group.enter("A", group.usual("10")), add_source(ed, add_quantity(ed, "Width"), "Scale"))
    ed.send(Server.sources.delete(Seen.of(Source { id: scale, name: "Scale" })))
    var twins = group.usual("12")
    twins.parts[1].id = twins.parts[0].id
    cases = [
      (
        in_parts("12", [("stat", "1", none), ("Stat", "2", none)]),
        "This result already has a part named Stat.",
      ),
      (
        in_parts("12", [("stat", "1", ensembles), ("sys", "2", ensembles)]),
        "Only one of a result's parts can be from Ensembles.",
      ),
      (in_parts("12", [("stat", "1", theirs)]), "The source of stat isn't one of this quantity's."),
      (
        in_parts("12", [("stat", "1", scale)]),
        "The source of stat has been deleted. Choose another, or none.",
      ),
      (twins, "Give each part its own id."),
    ]

    (report, lines) = (group.report(), ed.send(Server.history.list(mass, "")))
    for (measurement, refusal) in cases {
      expect group.enter("B", measurement) fails e and e.message == refusal
      expect correct(ed, a, it => { it.measurement = measurement }) fails e and e.message == refusal
    }

    expect group.report() == report and ed.send(Server.history.list(mass, "")) == lines
  })
}

// The page's types can't hold a bad size, so this writes the call out.
fn post_sizes(group: Group, sizes: [Str], total: Str = "null", name: Str = "part") -> Text {
  parts = List.filled_by(sizes.size, at => {
    "\{\"id\":{at},\"name\":\"{name.repeat(at + 1)}\",\"size\":\"{sizes[at]}\"}"
  })

  body = """
    \{"quantity_id":"{group.mass}","details":\{"label":"A","published":"2020-06-15","author_ids":[],
    "measurement":\{"value":"10","uncertainty":{total},"parts":[{parts.join(",")}]}}}
    """
  group.admin.post("/_calls/results/add", body).body
}

test "sizes and totals outside the limits are refused" with scenarios {
  play(() => {
    group = new_group()
    for size in ["0", "-1", "abc", "9e-61", "2e60"] {
      expect post_sizes(group, [size]).contains("Enter an uncertainty above zero")
    }

    expect post_sizes(group, ["1"; 11]).contains("ten parts at most")
    expect post_sizes(group, ["1"], name: "").contains("Enter a name")
    expect post_sizes(group, ["9e59", "9e59"]).contains("total has to be from 1e-60 to 1e60")
    expect post_sizes(group, ["1e-20", "1e-20"]).contains("more than 14 digits")
    expect post_sizes(group, []).contains("either as one total or in parts")
    expect post_sizes(group, ["1"], total: `"1"`).contains("either as one total or in parts")
    expect group.report().results.is_empty()

    // Only the total has to be within 14 digits of the value.
    _ = post_sizes(group, ["1e-60", "1", "1", "1", "1", "1", "1", "1", "1", "1"])
    expect group.report().results.map(it => it.details.measurement.written()) == ["10 ± 3.0"]
  })
}

test "a source can't be deleted while a result uses it, even a red one" with scenarios {
  play(() => {
    group = new_group()
    a = group.enter("A", group.usual("10"))
    grade(group.rita, a, [:red])
    deleting = Server.sources.delete(Seen.of(Source { id: group.ensembles, name: "Ensembles" }))
    expect group.ed.send(deleting) fails e
      and e.message == "A result uses this source, so it can't be deleted."
    correct(group.ed, a, it => { it.measurement.parts[1].source_id = none })
    group.ed.send(deleting)
    expect group.report().sources.map(it => it.name) == ["Scale"]
  })
}

// ## Grades

test "only a change of a size or a source suspends a green, and the history has each change"
    with scenarios {
  play(() => {
    group = new_group()
    (Group { ed, rita, mass, ensembles, .. }, (_, b)) = (copy group, group.enter_pair())
    _ = ed.send(Server.sources.rename(ensembles, Edit.of("Ensembles", "MILC")))
    correct(ed, b, it => {
      it.measurement = in_parts("12", [("noise", "0.80", ensembles), ("fit", "0.6", none)])
    })

    expect group.average() == "11.00 ± 0.91" and ed.send(Server.reviews.mine(b)).refusal is none

    sheet = rita.send(Server.reviews.mine(b))
    correct(ed, b, it => { it.measurement.parts[0].source_id = none })
    expect group.average() == "10.0 ± 1.0" and group.report().results[0].status is :ungraded
    expect grade(ed, b, [:green]) fails e and e.message.contains("changed its numbers")
    expect hand_in(rita, sheet, [:green]) fails e and e.message.contains("numbers have changed")

    correct(ed, b, it => { it.measurement.parts[0].source_id = ensembles })
    expect group.average() == "11.00 ± 0.91"
    correct(ed, b, it => {
      it.measurement = in_parts("12", [("noise", "0.6", ensembles), ("fit", "0.8", none)])
    })

    expect group.average() == "10.0 ± 1.0"
    grade(rita, b, [:green])
    expect group.average() == "11.00 ± 0.86"

    lines = ed.send(Server.history.list(mass, "")).lines[..8].reversed()
    expect lines.map(it => it.what) == [
      "entered B as 12 ± 1.0 (sys: 0.6; stat: 0.8 from Ensembles), with no authors in the group",
      "graded B green on Spacing",
      "renamed the source Ensembles to MILC",
      "edited B: parts from “sys: 0.6; stat: 0.8 from MILC” to “noise: 0.80 from MILC; fit: 0.6”",
      "edited B: parts from “noise: 0.80 from MILC; fit: 0.6” to “noise: 0.80; fit: 0.6”",
      "edited B: parts from “noise: 0.80; fit: 0.6” to “noise: 0.80 from MILC; fit: 0.6”",
      "edited B: parts from “noise: 0.80 from MILC; fit: 0.6” to “noise: 0.6 from MILC; fit: 0.8”",
      "graded B green on Spacing",
    ]
    expect lines.map(it => it.has_moved) == [false, true, false, false, true, true, true, true]
  })
}

test "two unshared parts that trade sizes keep their grades, and the history shows it"
    with scenarios {
  play(() => {
    group = new_group()
    a = group.enter_green("A", in_parts("10", [("stat", "0.6", none), ("sys", "0.8", none)]))
    correct(group.ed, a, it => {
      it.measurement = in_parts("10", [("stat", "0.8", none), ("sys", "0.6", none)])
    })

    expect group.average() == "10.0 ± 1.0" and group.ed.send(Server.reviews.mine(a)).refusal is none
    expect group.ed.send(Server.history.list(group.mass, "")).lines[0].what
      == "edited A: parts from “stat: 0.6; sys: 0.8” to “stat: 0.8; sys: 0.6”"
  })
}

test "an open review form is stopped by a new source, and not by new names or a new order"
    with scenarios, test_tabs {
  (is_noticed, is_correction) = (each(true, false), each(true, false))
  play(() => {
    group = new_group()
    b = group.enter("B", group.usual("12"))
    tab = group.rita.open_tab("/results/{b}")
    tab.click("Green for Spacing")
    if not is_noticed { tab.set_network(:offline) }
    _ = group.ed.send(Server.sources.rename(group.ensembles, Edit.of("Ensembles", "MILC")))
    source_id = if is_correction { copy group.scale } else { copy group.ensembles }
    correct(group.ed, b, it => {
      it.measurement = in_parts("12", [("noise", "0.80", source_id), ("fit", "0.6", none)])
    })

    wait(5s)
    tab.set_network(:ok)
    tab.click("Save grades")
    expect tab.texts(css(".worst")) == [if is_correction { "Ungraded" } else { "Green" }]
    expect tab.has_text(css("body"), "changed") == is_correction
  })
}

test "a source that takes a deleted one's name doesn't bring back its grades" with scenarios {
  play(() => {
    group = new_group()
    a = group.enter_green("A", group.usual("10"))
    correct(group.ed, a, it => { it.measurement.parts[1].source_id = none })
    group.ed.send(Server.sources.delete(Seen.of(Source { id: group.ensembles, name: "Ensembles" })))
    namesake = add_source(group.ed, group.mass, "Ensembles")
    correct(group.ed, a, it => { it.measurement.parts[1].source_id = namesake })
    expect group.report().average is none
  })
}

// ## The history

test "an average has moved if only its uncertainty has" with scenarios {
  play(() => {
    group = new_group()
    for label in ["A", "B"] { _ = group.enter_green(label, group.usual("10")) }
    lines = group.ed.send(Server.history.list(group.mass, "")).lines.filter(it => it.has_moved)
    expect lines.map(it => it.average) == [some("10.00 ± 0.91 MeV"), some("10.0 ± 1.0 MeV")]
  })
}

test "an average hasn't moved if none of the digits that are shown has" with scenarios {
  play(() => {
    group = new_group()
    _ = group.enter_pair()
    _ = group.enter_green("C", helpers.measured("11 ± 20"))
    expect group.report().average?.estimate.uncertainty.to_fixed(4) == "0.9048"  // from 0.9055
    expect group.ed.send(Server.history.list(group.mass, "")).lines[0].has_moved

    _ = group.enter_green("D", helpers.measured("11 ± 20"))
    expect group.report().average?.estimate.uncertainty.to_fixed(4) == "0.9040"
    line = copy group.ed.send(Server.history.list(group.mass, "")).lines[0]
    expect line.average == "11.00 ± 0.90 MeV" and not line.has_moved
  })
}

test "the history has the parts of a result that's split, joined up or deleted" with scenarios {
  play(() => {
    group = new_group()
    a = group.enter("A", helpers.measured("10 ± 2"))
    for measurement in [group.usual("10"), helpers.measured("10 ± 1.0"), group.usual("10")] {
      correct(group.ed, a, it => { it.measurement = measurement })
    }

    group.ed.send(Server.results.delete(Seen.of(entry(group.ed, a))))
    parts = "sys: 0.6; stat: 0.8 from Ensembles"
    lines = group.ed.send(Server.history.list(group.mass, "")).lines[..4].reversed()
    expect lines.map(it => it.what) == [
      "edited A: numbers from “10 ± 2” to “10 ± 1.0”; parts from none to “{parts}”",
      "edited A: parts from “{parts}” to none",
      "edited A: parts from none to “{parts}”",
      "deleted the result A (10 ± 1.0 ({parts}), with no authors in the group)",
    ]
  })
}
