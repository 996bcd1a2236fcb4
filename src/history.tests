import calls { Edit, Seen }
import test_tabs { css }
import server/scenarios { TestClient }
import ./criteria { Wording }
import ./helpers {
  add_quantity, correct, enter, entry, grade, id_of, invited, measured, named, new_clerk, paper,
  rename, second_admin, signed_in,
}
import ./main { play }
import ./quantities
import ./results
import ./team { team_with_sources, usual_parts }

test "a quantity's history says who changed what, and how the average moved"
    with scenarios, test_tabs {
  play(() => {
    ((ed, ed_id), (rita, _)) = (invited("ed", :editor), invited("rita", :reviewer))
    (mass, _) = (add_quantity(ed), add_quantity(ed, "Width"))
    id = enter(ed, mass, paper("A", 2020, "10 ± 1"))
    for _ in 0..2 { grade(rita, id, [:green, :amber]) }
    for _ in 0..2 {
      correct(ed, id, it => { it = paper("A", 2020, "11 ± 1", by: [ed_id]) })
    }

    grade(rita, id, [:red, none])
    grade(rita, id, [none, none])
    ed.send(Server.results.delete(Seen.of(entry(ed, id))))

    tab = rita.open_tab("/quantities/{mass}?tab=history")
    expect tab.texts(css(".what")).reversed() == [
      "ed added the quantity Mass",
      "ed added the criterion Spacing",
      "ed added the criterion Volume",
      "ed entered A as 10 ± 1, with no authors in the group",
      "rita graded A green on Spacing, amber on Volume",
      "ed edited A: numbers from “10 ± 1” to “11 ± 1”; authors from none to “ed”",
      "rita graded A red on Spacing (“Too coarse.”), and withdrew their amber on Volume",
      "rita withdrew their grades for A",
      "ed deleted their own result A (11 ± 1, by ed)",
    ]
    expect tab.texts(css(".history .badge")) == ["No average left", "Average became 10.0 ± 1.0 MeV"]
  })
}

// The last few lines that a member reads in a quantity's history, with the oldest first.
fn last_lines(member: TestClient, quantity_id: Str, count: Size) -> List<Text> {
  tab = member.open_tab("/quantities/{quantity_id}?tab=history")
  tab.texts(css(".what"))[..count].reversed()
}

// Nothing stops this, since the app can't know who wrote a paper. So the history has to show it.
test "the history shows an editor entering their result again without a coauthor, who then grades it"
    with scenarios, test_tabs {
  play(() => {
    ((ed, ed_id), (ann, ann_id)) = (invited("ed", :editor), invited("ann", :reviewer))
    mass = add_quantity(ed)
    signed = enter(ed, mass, paper("A", 2020, by: [ann_id, ed_id]))
    ed.send(Server.results.delete(Seen.of(entry(ed, signed))))
    grade(ann, enter(ed, mass, paper("B", 2020)), [:green, :green])

    expect last_lines(ann, mass, 4) == [
      "ed entered A as 10 ± 1, by ann, ed",
      "ed deleted their own result A (10 ± 1, by ann, ed)",
      "ed entered B as 10 ± 1, with no authors in the group",
      "ann graded B green on Spacing, green on Volume",
    ]
    graded = copy ann.send(Server.history.list(mass, "")).lines[0]
    expect graded.has_moved and graded.average == "10.0 ± 1.0 MeV"
  })
}

test "whether a deleted result was the editor's own goes by their account, and not their name"
    with scenarios, test_tabs {
  play(() => {
    ((ed, ed_id), other) = (second_admin(), signed_in("admin"))
    mass = add_quantity(ed)
    first = enter(ed, mass, paper("A", 2020, by: [id_of(ed, "admin")]))
    second = enter(ed, mass, paper("B", 2022, by: [ed_id], replaces: first))
    for id in [second, first] { ed.send(Server.results.delete(Seen.of(entry(ed, id)))) }
    rename(ed, "ed")

    expect last_lines(other, mass, 2) == [
      "Admin (now ed) deleted their own result B (10 ± 1, by Admin, to replace A)",
      "Admin (now ed) deleted the result A (10 ± 1, by Admin)",
    ]
  })
}

test "a member can't pin their changes on another by taking that one's old name"
    with scenarios, test_tabs {
  play(() => {
    ((ed, _), (ann, ann_id)) = (invited("ed", :editor), invited("ann"))
    mass = add_quantity(ed)
    _ = enter(ed, mass, paper("A", 2020, by: [ann_id]))
    rename(ann, "Ann Okafor")
    rename(ed, "ann")
    expect last_lines(ann, mass, 1) == ["ed (now ann) entered A as 10 ± 1, by ann"]
  })
}

test "the history shows an author being swapped for a namesake" with scenarios, test_tabs {
  play(() => {
    ((_, other_id), (ed, _)) = (second_admin(), invited("ed", :editor))
    mass = add_quantity(ed)
    id = enter(ed, mass, paper("A", 2020, by: [id_of(ed, "admin")]))
    correct(ed, id, it => { it.author_ids = [other_id] })
    expect last_lines(ed, mass, 1) == ["ed edited A: authors from “Admin” to “Admin (a namesake)”"]
  })
}

test "naming one more author doesn't hide a swap for a namesake" with scenarios, test_tabs {
  play(() => {
    ((_, other_id), (ed, _), (_, bo_id)) = (second_admin(), invited("ed", :editor), invited("bo"))
    mass = add_quantity(ed)
    id = enter(ed, mass, paper("A", 2020, by: [id_of(ed, "admin")]))
    correct(ed, id, it => { it.author_ids = [other_id, bo_id] })
    expect last_lines(ed, mass, 1)
      == ["ed edited A: authors from “Admin” to “Admin (a namesake), bo”"]
  })
}

test "the history says when a reviewer withdraws just one grade" with scenarios, test_tabs {
  play(() => {
    (ed, _) = invited("ed", :editor)
    mass = add_quantity(ed)
    id = enter(new_clerk(), mass, paper("A", 2020))
    grade(ed, id, [:green, :red])
    grade(ed, id, [:green, none])
    expect last_lines(ed, mass, 1)
      == ["ed graded A green on Spacing, and withdrew their red on Volume"]
  })
}

test "the history spells out each field that's edited, and outlasts what's deleted" with scenarios {
  play(() => {
    ed = signed_in("admin")
    (mass, width) = (add_quantity(ed), add_quantity(ed, "Width"))
    (first, second) = (enter(ed, mass, paper("A", 2020)), enter(ed, mass, paper("B", 2021)))
    correct(ed, second, it => {
      it = results.Details { ..paper("C", 2022, replaces: first), reference: "2206.1" }
    })

    var report = ed.send(Server.reports.of_quantity(width))
    reworded = Wording { name: "Cutoff", green: "Fine", amber: "Fair", red: "Coarse" }
    renamed = quantities.Details { name: "Rate", unit: "GeV", description: "Total" }
    _ = ed.send(
      Server.criteria.update(report.criteria[0].id, Edit.of(report.criteria[0].wording, reworded))
    )
    _ = ed.send(Server.quantities.update(width, Edit.of(report.quantity.details, renamed)))

    report = ed.send(Server.reports.of_quantity(width))
    ed.send(Server.criteria.delete(Seen.of(report.criteria[0])))
    ed.send(Server.quantities.delete(Seen.of(report.quantity)))

    lines = ed.send(Server.history.list(none, "")).lines[..5].reversed()
    expect lines.map(it => "{it.quantity}: {it.what}").join("\n").replace("; ", ";\n  ") == """
      Mass: edited B: label from “B” to “C”;
        reference from none to “2206.1”;
        date from “2021-06-15” to “2022-06-15”;
        what it replaces from none to “A”
      Width: edited the criterion Spacing: name from “Spacing” to “Cutoff”;
        green from none to “Fine”;
        amber from none to “Fair”;
        red from none to “Coarse”
      Rate: edited Width: name from “Width” to “Rate”;
        unit from “MeV” to “GeV”;
        description from none to “Total”
      Rate: deleted the criterion Cutoff
      Rate: deleted the quantity Rate
      """
  })
}

test "the history has the parts of a result that's split, joined up or deleted" with scenarios {
  play(() => {
    (team, ensembles, _) = team_with_sources()
    a = team.enter("A", measured("10 ± 2"))
    split = usual_parts("10", ensembles)
    for measurement in [copy split, measured("10 ± 1.0"), split] {
      correct(team.eve, a, it => { it.measurement = measurement })
    }

    team.eve.send(Server.results.delete(Seen.of(entry(team.eve, a))))
    parts = "sys: 0.6; stat: 0.8 from Ensembles"
    lines = team.lines()[..4].reversed()
    expect lines.map(it => it.what) == [
      "edited A: numbers from “10 ± 2” to “10 ± 1.0”; parts from none to “{parts}”",
      "edited A: parts from “{parts}” to none",
      "edited A: parts from none to “{parts}”",
      "deleted the result A (10 ± 1.0 ({parts}), with no authors in the group)",
    ]
  })
}

// A change to one of the things that a line speaks of.
type Afterthought = member | author | quantity | criterion | result | grades

// A line is put together when it's read, so the store's rule against altering one isn't enough.
test "nothing that happens later changes what a line says" (later: [Afterthought; 3])
    with scenarios {
  set_time_limit(120s)
  play(() => {
    ((ed, _), (ann, ann_id)) = (invited("ed", :editor), invited("ann"))
    (clerk, mass) = (new_clerk(), add_quantity(ed))
    id = enter(clerk, mass, paper("A", 2020, by: [ann_id]))
    grade(ed, id, [:green, :amber])

    for number, changed in later {
      (said, name) = (all_that_is_said(ann), named("Name {number}"))
      report = ed.send(Server.reports.of_quantity(mass))
      match changed {
        :member => rename(ed, name)
        :author => rename(ann, name)
        :quantity => {
          change = Edit.of(report.quantity.details, quantities.Details { name, unit: "GeV" })
          _ = ed.send(Server.quantities.update(mass, change))
        }
        :criterion => {
          change = Edit.of(report.criteria[0].wording, Wording { name })
          _ = ed.send(Server.criteria.update(report.criteria[0].id, change))
        }
        :result => correct(clerk, id, it => { it = paper(name, 2021, "{number} ± 2") })
        :grades => grade(ed, id, [:red, none])
      }

      expect all_that_is_said(ann)[..said.size] == said
    }
  })
}

fn all_that_is_said(member: TestClient) -> List<(Text, Text, Text, Text?)> {
  lines = member.send(Server.history.list(none, "")).lines.reversed()
  lines.map(it => (it.member, it.what, it.quantity, it.average))
}

test "a line is marked just when it moves its own quantity's average" with scenarios {
  play(() => {
    (ed, clerk) = (signed_in("admin"), new_clerk())
    (mass, width) = (add_quantity(ed), add_quantity(ed, "Width"))
    for (id, label, numbers) in [
      (copy mass, "A", "10 ± 1"),
      (width, "W", "3 ± 1"),
      (mass, "B", "20 ± 2"),
    ] {
      grade(ed, enter(clerk, id, paper(label, 2020, numbers)), [:green, :green])
    }

    moves = ed.send(Server.history.list(none, "")).lines.filter(it => it.has_moved).reversed()
    expect moves.map(it => "{it.quantity}: {it.average else "none"}")
      == ["Mass: 10.0 ± 1.0 MeV", "Width: 3.0 ± 1.0 MeV", "Mass: 12.00 ± 0.89 MeV"]
  })
}

test "an average has moved if only its uncertainty has" with scenarios {
  play(() => {
    (team, ensembles, _) = team_with_sources()
    for label in ["A", "B"] {
      _ = team.enter_graded(:green, label, usual_parts("10", ensembles))
    }

    lines = team.lines().filter(it => it.has_moved)
    expect lines.map(it => it.average) == [some("10.00 ± 0.91 MeV"), some("10.0 ± 1.0 MeV")]
  })
}

test "an average hasn't moved if none of the digits that are shown has" with scenarios {
  play(() => {
    (team, ensembles, _) = team_with_sources()
    _ = team.enter_pair(ensembles)
    _ = team.enter_graded(:green, "C", measured("11 ± 20"))
    expect team.report().average?.estimate.uncertainty.to_fixed(4) == "0.9048"  // from 0.9055
    expect team.lines()[0].has_moved

    _ = team.enter_graded(:green, "D", measured("11 ± 20"))
    expect team.report().average?.estimate.uncertainty.to_fixed(4) == "0.9040"
    line = copy team.lines()[0]
    expect line.average == "11.00 ± 0.90 MeV" and not line.has_moved
  })
}

test "the overview pages through every quantity's changes" with scenarios, test_tabs {
  play(() => {
    admin = signed_in("admin")
    for number in 1..=6 { _ = add_quantity(admin, "Q{number}") }
    tab = admin.open_tab("/")
    expect tab.count(css(".what")) == 15 and tab.is_visible("Admin added the quantity Q2")
    tab.click("Older")
    expect tab.count(css(".what")) == 3 and tab.is_visible("Admin added the quantity Q1")
    expect tab.is_disabled("Older")
    tab.click("Newer")
    expect tab.is_visible("Admin added the quantity Q6")
  })
}
