// Entering and correcting parts through the page.
import calls { Seen }
import test_tabs { BrowserTab, css }
import server/scenarios { wait }
import ./helpers { correct, entry, measured }
import ./main { play }
import ./reviews
import ./sources { Source }
import ./team { Team, team_with_sources, usual_parts }

fn begin_result(team: Team, parts: [(Str, Str, Str)]) -> BrowserTab {
  tab = team.eve.open_tab("/quantities/{team.mass}/new-result")
  tab.type("Label", "A")
  tab.type("Published", "2024-02-29")
  tab.type("Value (MeV)", "155.7")
  for i, (name, size, source) in parts {
    tab.click(if i == 0 { "Give the uncertainty in parts" } else { "Add a part" })
    tab.type("Part {i + 1}", name)
    tab.type("Size of part {i + 1}", size)
    tab.type("Source of part {i + 1}", source)
  }

  tab
}

fn saved_parts(team: Team) -> List<(Text, Text, Text?)> {
  saved = team.report().results[0].details.measurement
  saved.parts.map(it => (Text(it.name), Text(it.size), it.source_id))
}

test "an editor enters a result in parts" with scenarios, test_tabs {
  play(() => {
    (team, _, scale) = team_with_sources()
    tab = begin_result(team, [
      ("stat", "0.30", "Not shared"),
      ("mistake", "9", "Ensembles"),
      ("µ scale", "0.7", "Scale"),
    ])

    tab.click("Remove part 2")
    expect tab.is_visible("In quadrature, that's 155.7 ± 0.76.")
    expect not tab.is_visible("Total uncertainty (MeV)")
    tab.click("Save result")
    expect tab.is_visible("155.7 ± 0.76 MeV")
    expect saved_parts(team) == [("stat", "0.30", none), ("µ scale", "0.7", some(scale))]
  })
}

test "a total becomes one part and goes back, and neither is a correction"
    with scenarios, test_tabs {
  play(() => {
    (team, _, _) = team_with_sources()
    a = team.enter_graded(:green, "A", measured("10 ± 1"))
    tab = team.eve.open_tab("/results/{a}/edit")
    tab.click("Give the uncertainty in parts")
    tab.type("Part 1", "all")
    tab.click("Save result")
    expect saved_parts(team) == [("all", "1", none)] and tab.is_visible("In the average")

    tab.click("Edit result")
    tab.click("Remove part 1")
    tab.type("Total uncertainty (MeV)", "1.0")
    tab.click("Save result")
    expect entry(team.eve, a).details.measurement == measured("10 ± 1.0")
    expect tab.is_visible("In the average") and tab.is_visible("Save grades")
  })
}

test "an editor reorders the parts, and takes a source off one" with scenarios, test_tabs {
  play(() => {
    (team, ensembles, _) = team_with_sources()
    a = team.enter_graded(:green, "A", usual_parts("10", ensembles))
    tab = team.eve.open_tab("/results/{a}/edit")
    tab.press_in(css(".parts li:first-child > button"), "space")
    for key in ["arrowdown", "space"] { tab.press(key) }
    tab.type("Size of part 1", "0.80")
    tab.click("Save result")
    expect saved_parts(team) == [("stat", "0.80", some(ensembles)), ("sys", "0.6", none)]
    expect tab.is_visible("In the average") and tab.is_visible("Save grades")

    tab.click("Edit result")
    tab.type("Source of part 1", "Not shared")
    tab.click("Save result")
    expect saved_parts(team) == [("stat", "0.80", none), ("sys", "0.6", none)]
    expect tab.is_visible("Awaiting grades") and not tab.is_visible("Save grades")
  })
}

test "the form says why it refuses a part" with scenarios, test_tabs {
  set_time_limit(120s)
  (name, size, source, refusal) = each(
    ("sys", "0", "Scale", "Enter an uncertainty above zero"),
    ("sys", "-1", "Scale", "Enter an uncertainty above zero"),
    ("sys", "abc", "Scale", "Enter an uncertainty above zero"),
    (" ", "1", "Scale", "Enter a name"),
    ("Stat", "1", "Scale", "already has a part named Stat"),
    ("sys", "1", "Ensembles", "Only one of a result's parts can be from Ensembles."),
    ("sys", "9e59", "Scale", "The parts' total has to be from 1e-60 to 1e60."),
  )

  play(() => {
    (team, _, _) = team_with_sources()
    tab = begin_result(team, [("stat", "9e59", "Ensembles"), (name, size, source)])
    tab.click("Save result")
    expect tab.has_text(css("form"), refusal) and team.report().results.is_empty()
  })
}

test "the form stops at ten parts" with scenarios, test_tabs {
  play(() => {
    (team, _, _) = team_with_sources()
    names = "a b c d e f g h i j".words().list()
    tab = begin_result(team, names.map(name => (name, "1", "Not shared")))
    expect tab.is_disabled("Add a part")
    expect tab.is_visible("An uncertainty can have ten parts at most.")
    tab.click("Save result")
    expect tab.is_visible("155.7 ± 3.2 MeV")
  })
}

test "a source that's deleted while the form is open isn't dropped in silence"
    with scenarios, test_tabs {
  is_noticed = each(true, false)
  play(() => {
    (team, _, scale) = team_with_sources()
    tab = begin_result(team, [("stat", "1", "Scale")])
    if not is_noticed { tab.set_network(:offline) }
    team.admin.send(Server.sources.delete(Seen.of(Source { id: scale, name: "Scale" })))
    wait(5s)
    tab.set_network(:ok)
    tab.click("Save result")
    expect tab.is_visible("The source of stat has been deleted. Choose another, or none.")
    expect team.report().results.is_empty()

    tab.type("Source of part 1", "Not shared")
    tab.click("Save result")
    expect saved_parts(team) == [("stat", "1", none)]
  })
}

test "two editors' changes to different parts are both kept" with scenarios, test_tabs {
  play(() => {
    (team, ensembles, scale) = team_with_sources()
    a = team.enter("A", usual_parts("10", ensembles))
    tab = team.eve.open_tab("/results/{a}/edit")
    tab.type("Part 1", "fit")
    correct(team.admin, a, it => { it.measurement.parts[1].source_id = scale })
    for _ in 0..2 { tab.click("Save result") }
    expect saved_parts(team) == [("fit", "0.6", none), ("stat", "0.8", some(scale))]
    expect team.eve.send(Server.reviews.mine(a)).refusal is none
  })
}

test "a total that's typed as someone else splits it isn't hidden, and can be kept"
    with scenarios, test_tabs {
  play(() => {
    (team, ensembles, _) = team_with_sources()
    a = team.enter("A", measured("10 ± 1"))
    tab = team.eve.open_tab("/results/{a}/edit")
    tab.type("Total uncertainty (MeV)", "2")
    correct(team.admin, a, it => { it.measurement = usual_parts("10", ensembles) })
    wait(5s)
    tab.click("Save result")
    expect tab.is_visible("Give the uncertainty either as one total or in parts.")
    for _ in 0..2 { tab.click("Remove part 1") }
    tab.click("Save result")
    tab.click(css(".pair button", text: "Keep mine"))

    // The form asks about each of the other editor's rows in turn.
    for _ in 0..2 {
      tab.click("Keep mine")
      tab.click("Save result")
    }

    expect entry(team.eve, a).details.measurement == measured("10 ± 2")
  })
}
