// What a correction of a result's numbers does to its grades, and to the editor who makes it.
// stops.tests has what it does to an open form.
import calls { Edit, Seen }
import test_tabs { css }
import server/scenarios { TestClient, kill, start, wait }
import ./helpers {
  add_quantity, correct, enter, grade, hand_in, in_parts, invited, measured, paper, set_unit,
  signed_in, verdicts,
}
import ./history
import ./main { play }
import ./queue
import ./reports
import ./reviews
import ./sources { Source }
import ./standing { Grade }
import ./team { Team, new_team, team_with_a, team_with_sources, usual_parts }

test "corrected numbers wait for their grades to be confirmed" with scenarios {
  play(() => {
    (ed, (rita, _)) = (signed_in("admin"), invited("rita", :reviewer))
    mass = add_quantity(ed)
    id = enter(ed, mass, paper("A", 2020, "10 ± 1"))
    grade(rita, id, [:green, :amber])
    correct(ed, id, it => { it.measurement = measured("10.0 ± 1.0") })
    expect verdicts(ed, mass) == ["100.0% of the weight"]
    correct(ed, id, it => { it.measurement = measured("10.0 ± 0.1") })
    expect verdicts(ed, mass) == ["Ungraded on every criterion"]
    grade(rita, id, [:green, :amber])
    expect verdicts(ed, mass) == ["100.0% of the weight"]
  })
}

test "only a change of a size or a source suspends a green, and the history has each change"
    with scenarios {
  play(() => {
    (team, ensembles, _) = team_with_sources()
    Team { eve, rita, .. } = team
    (_, b) = team.enter_pair(ensembles)
    _ = eve.send(Server.sources.rename(ensembles, Edit.of("Ensembles", "MILC")))
    correct(eve, b, it => {
      it.measurement = in_parts("12", [("noise", "0.80", ensembles), ("fit", "0.6", none)])
    })

    expect team.average() == "11.00 ± 0.91 MeV" and eve.send(Server.reviews.mine(b)).refusal is none

    sheet = rita.send(Server.reviews.mine(b))
    correct(eve, b, it => { it.measurement.parts[0].source_id = none })
    expect team.average() == "10.0 ± 1.0 MeV" and team.report().results[0].status is :ungraded
    expect grade(eve, b, [:green]) fails e and e.message.contains("changed its numbers")
    expect hand_in(rita, sheet, [:green]) fails e and e.message.contains("numbers have changed")

    correct(eve, b, it => { it.measurement.parts[0].source_id = ensembles })
    expect team.average() == "11.00 ± 0.91 MeV"
    correct(eve, b, it => {
      it.measurement = in_parts("12", [("noise", "0.6", ensembles), ("fit", "0.8", none)])
    })

    expect team.average() == "10.0 ± 1.0 MeV"
    grade(rita, b, [:green])
    expect team.average() == "11.00 ± 0.86 MeV"

    lines = team.lines()[..8].reversed()
    expect lines.map(it => it.what) == [
      "entered B as 12 ± 1.0 (sys: 0.6; stat: 0.8 from Ensembles), with no authors in the group",
      "graded B green on Spacing",
      "renamed the source Ensembles to MILC",
      "edited B: parts from “sys: 0.6; stat: 0.8 from MILC” to “noise: 0.80 from MILC; fit: 0.6”",
      "edited B: parts from “noise: 0.80 from MILC; fit: 0.6” to “noise: 0.80; fit: 0.6”",
      "edited B: parts from “noise: 0.80; fit: 0.6” to “noise: 0.80 from MILC; fit: 0.6”",
      "edited B: parts from “noise: 0.80 from MILC; fit: 0.6” to “noise: 0.6 from MILC; fit: 0.8”",
      "graded B green on Spacing",
    ]
    expect lines.map(it => it.has_moved) == [false, true, false, false, true, true, true, true]
  })
}

test "two unshared parts that trade sizes keep their grades, and the history shows it"
    with scenarios {
  play(() => {
    team = new_team()
    a = team.enter_graded(:green, "A", in_parts("10", [
      ("stat", "0.6", none), ("sys", "0.8", none),
    ]))
    correct(team.eve, a, it => {
      it.measurement = in_parts("10", [("stat", "0.8", none), ("sys", "0.6", none)])
    })

    expect team.average() == "10.0 ± 1.0 MeV"
      and team.eve.send(Server.reviews.mine(a)).refusal is none
    expect team.lines()[0].what
      == "edited A: parts from “stat: 0.6; sys: 0.8” to “stat: 0.8; sys: 0.6”"
  })
}

test "a source that takes a deleted one's name doesn't bring back its grades" with scenarios {
  play(() => {
    (team, ensembles, _) = team_with_sources()
    a = team.enter_graded(:green, "A", usual_parts("10", ensembles))
    correct(team.eve, a, it => { it.measurement.parts[1].source_id = none })
    team.eve.send(Server.sources.delete(Seen.of(Source { id: ensembles, name: "Ensembles" })))
    namesake = team.add_source("Ensembles")
    correct(team.eve, a, it => { it.measurement.parts[1].source_id = namesake })
    expect team.report().average is none
  })
}

test "a suspended grade says which parts it was given for" with scenarios, test_tabs {
  play(() => {
    (team, ensembles, _) = team_with_sources()
    a = team.enter_graded(:green, "A", usual_parts("10", ensembles))
    correct(team.eve, a, it => { it.measurement.parts[1].source_id = none })
    tab = team.rita.open_tab("/results/{a}")
    expect tab.texts(css(".opinion small")) == [
      "Given for 10 ± 1.0 (sys: 0.6; stat: 0.8 from Ensembles), and not counted until it's confirmed.",
    ]

    team.eve.send(Server.sources.delete(Seen.of(Source { id: ensembles, name: "Ensembles" })))
    set_unit(team.eve, team.mass, "GeV")
    wait(5s)
    expect tab.texts(css(".opinion small")) == [
      "Given for 10 ± 1.0 MeV (sys: 0.6; stat: 0.8 from a deleted source) before the unit changed, and not counted until it's confirmed.",
    ]
  })
}

// ## Grading one's own numbers

const own_numbers = "You entered this result or changed its numbers, so you can't grade it."

fn work_of(member: TestClient) -> List<Text> {
  tasks = member.send(Server.queue.mine())
  (tasks.waiting + tasks.others).map(it => Text(it.rated.details.label))
}

test "nobody grades a result that they entered" with scenarios, test_tabs {
  play(() => {
    (team, a) = team_with_a()
    Team { admin, eve, rita, mass } = team
    grade(rita, a, [:green])
    b = enter(eve, mass, paper("B", 2021, "20 ± 1"))
    expect grade(eve, b, [:green]) fails e and e.message == own_numbers
    tab = eve.open_tab("/results/{b}")
    expect tab.is_visible(own_numbers) and not tab.is_visible("Save grades")

    kill()
    start([])
    expect work_of(eve) == ["A"]
    for given in Grade.all {
      expect grade(eve, b, [given]) fails e and e.message == own_numbers
    }

    expect grade(admin, a, [:green]) fails e and e.message == own_numbers
    grade(rita, b, [:green])
    expect team.average() == "15.00 ± 0.71 MeV"
  })
}

test "nobody grades a result whose numbers they have ever changed" with scenarios {
  play(() => {
    (team, a) = team_with_a()
    Team { admin, eve, rita, mass } = team
    grade(rita, a, [:green])
    correct(eve, a, it => { it = paper("ALPHA", 2020, "10.0 ± 1") })
    grade(eve, a, [:green])

    for (editor, numbers) in [(copy eve, "20 ± 1"), (admin, "21 ± 1")] {
      correct(editor, a, it => { it.measurement = measured(numbers) })
      for given in Grade.all {
        expect grade(eve, a, [given]) fails e and e.message == own_numbers
      }

      expect work_of(eve).is_empty() and team.average() is none
    }

    grade(rita, a, [:green])
    expect team.average() == "21.0 ± 1.0 MeV"
  })
}

test "withdrawing one grade from numbers that one has changed doesn't confirm another"
    with scenarios {
  play(() => {
    (admin, (ed, _)) = (signed_in("admin"), invited("ed", :editor))
    mass = add_quantity(admin)
    a = enter(admin, mass, paper("A", 2020, "10 ± 1"))
    grade(ed, a, [:green, :red])
    correct(ed, a, it => { it.measurement = measured("20 ± 1") })
    expect grade(ed, a, [:green, :red]) fails e and e.message == own_numbers
    expect grade(ed, a, [:amber, none]) fails e and e.message == own_numbers
    grade(ed, a, [:green, none])
    expect grade(ed, a, [:green, none]) fails e and e.message == own_numbers

    report = ed.send(Server.reports.of_quantity(mass))
    expect report.results[0].grades == [none, none] and report.average is none
    expect ed.send(Server.history.list(mass, "")).lines[0].what
      == "withdrew their red on Volume for A"
  })
}

test "an editor who may only withdraw is told of a change first, and of a bad reason last"
    with scenarios {
  play(() => {
    (team, a) = team_with_a()
    grade(team.eve, a, [:green])
    stale = team.eve.send(Server.reviews.mine(a))
    correct(team.eve, a, it => { it.measurement = measured("20 ± 1") })
    expect hand_in(team.eve, stale, [:amber]) fails e and e.message.contains("numbers have changed")

    sheet = team.eve.send(Server.reviews.mine(a))
    for (given, reason, refusal) in [
      (some(Grade.red), "", own_numbers),
      (none, "Too coarse.", "Choose a grade for Spacing, or clear its reason."),
    ] {
      var review = copy sheet.review
      review.answers[0].grade = given
      review.answers[0].reason = reason
      saving = Server.reviews.save(Seen.of(sheet.subject), Edit.of(sheet.review, review))
      expect team.eve.send(saving) fails e and e.message == refusal
    }
  })
}

test "an editor who has changed the numbers withdraws their grades one at a time"
    with scenarios, test_tabs {
  play(() => {
    (admin, (ed, ed_id)) = (signed_in("admin"), invited("ed", :editor))
    a = enter(admin, add_quantity(admin), paper("A", 2020, "10 ± 1"))
    grade(ed, a, [:green, :red])
    correct(ed, a, it => { it.measurement = measured("20 ± 1") })

    tab = ed.open_tab("/results/{a}")
    expect tab.is_visible(own_numbers) and not tab.is_visible("Save grades")
    tab.click("Withdraw Volume")
    tab.click(css("dialog .danger"))
    expect tab.texts(css(".worst")) == ["Ungraded", "Ungraded"]
    expect tab.texts(css(".refusal h3")) == ["Spacing"]

    correct(admin, a, it => it.author_ids.push(ed_id))
    tab.reload()
    expect not tab.is_visible("Withdraw Spacing")
    correct(admin, a, it => it.author_ids.clear())
    tab.reload()
    tab.click("Withdraw Spacing")
    tab.click(css("dialog .danger"))
    expect tab.count(css(".opinion")) == 0 and tab.count(css(".refusal button")) == 0
  })
}
