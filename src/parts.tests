// Uncertainties that come in parts. parts_form.tests enters them through the page.
import calls { Seen }
import test_tabs { css }
import server/scenarios
import ./helpers { add_quantity, add_source, correct, entry, in_parts, measured }
import ./history
import ./main { play }
import ./sources { Source }
import ./team { Team, new_team, team_with_sources, usual_parts }

test "parts are saved as they were typed, and weighted by their unrounded total" with scenarios {
  play(() => {
    (team, _, scale) = team_with_sources()
    typed = in_parts("155.7", [("stat", "0.30", none), ("µ scale", "0.7", scale)])
    expect entry(team.eve, team.enter_graded(:green, "A", typed)).details.measurement == typed
    _ = team.enter_graded(:green, "B", measured("155.7 ± 0.76"))
    expect team.report().results.map(it => it.reason)
      == ["50.1% of the weight", "49.9% of the weight"]
  })
}

test "a result's screen has its parts as typed, and the chart has its total"
    with scenarios, test_tabs {
  play(() => {
    (team, _, scale) = team_with_sources()
    _ = team.enter_graded(:green, "A", in_parts("155.7", [
      ("stat", "0.30", none),
      ("µ scale", "0.7", scale),
    ]))
    tab = team.rita.open_tab("/quantities/{team.mass}")
    expect tab.texts(css(".mean .numbers, .numbers span")) == ["155.70 ± 0.76", "155.7 ± 0.76"]
    expect tab.attribute(css(".result .bar"), "x1") == tab.attribute(css(".mean .bar"), "x1")
    tab.click("A")
    expect tab.texts(css(".parts dt, .parts dd"))
      == ["stat", "± 0.30 unshared", "µ scale", "± 0.7 from Scale"]
  })
}

// ## Refusals

test "a repeated name or source is refused, and so is a source that isn't the quantity's"
    with scenarios {
  play(() => {
    (team, ensembles, scale) = team_with_sources()
    Team { eve, mass, .. } = team
    a = team.enter("A", usual_parts("10", ensembles))
    theirs = add_source(eve, add_quantity(eve, "Width"), "Scale")
    eve.send(Server.sources.delete(Seen.of(Source { id: scale, name: "Scale" })))
    var twins = usual_parts("12", ensembles)
    twins.parts[1].id = twins.parts[0].id
    cases = [
      (
        in_parts("12", [("stat", "1", none), ("Stat", "2", none)]),
        "This result already has a part named Stat.",
      ),
      (
        in_parts("12", [("stat", "1", ensembles), ("sys", "2", ensembles)]),
        "Only one of a result's parts can be from Ensembles.",
      ),
      (in_parts("12", [("stat", "1", theirs)]), "The source of stat isn't one of this quantity's."),
      (
        in_parts("12", [("stat", "1", scale)]),
        "The source of stat has been deleted. Choose another, or none.",
      ),
      (twins, "Give each part its own id."),
    ]

    (report, lines) = (team.report(), eve.send(Server.history.list(mass, "")))
    for (measurement, refusal) in cases {
      expect team.enter("B", measurement) fails e and e.message == refusal
      expect correct(eve, a, it => { it.measurement = measurement }) fails e
        and e.message == refusal
    }

    expect team.report() == report and eve.send(Server.history.list(mass, "")) == lines
  })
}

// The page's types can't hold a bad size, so this writes the call out.
fn post_sizes(team: Team, sizes: [Str], total: Str = "null", name: Str = "part") -> Text {
  parts = List.filled_by(sizes.size, at => {
    "\{\"id\":{at},\"name\":\"{name.repeat(at + 1)}\",\"size\":\"{sizes[at]}\"}"
  })

  body = """
    \{"quantity_id":"{team.mass}","details":\{"label":"A","published":"2020-06-15","author_ids":[],
    "measurement":\{"value":"10","uncertainty":{total},"parts":[{parts.join(",")}]}}}
    """
  team.admin.post("/_calls/results/add", body).body
}

test "sizes and totals outside the limits are refused" with scenarios {
  play(() => {
    team = new_team()
    for size in ["0", "-1", "abc", "9e-61", "2e60"] {
      expect post_sizes(team, [size]).contains("Enter an uncertainty above zero")
    }

    expect post_sizes(team, ["1"; 11]).contains("ten parts at most")
    expect post_sizes(team, ["1"], name: "").contains("Enter a name")
    expect post_sizes(team, ["9e59", "9e59"]).contains("total has to be from 1e-60 to 1e60")
    expect post_sizes(team, ["1e-20", "1e-20"]).contains("more than 14 digits")
    expect post_sizes(team, []).contains("either as one total or in parts")
    expect post_sizes(team, ["1"], total: `"1"`).contains("either as one total or in parts")
    expect team.report().results.is_empty()

    // Only the total has to be within 14 digits of the value.
    _ = post_sizes(team, ["1e-60", "1", "1", "1", "1", "1", "1", "1", "1", "1"])
    expect team.report().results.map(it => it.details.measurement.written()) == ["10 ± 3.0"]
  })
}
