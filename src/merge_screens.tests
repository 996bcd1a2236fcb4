// Merging a source from the list of sources.
import calls { Edit, Seen }
import test_tabs { BrowserTab, css }
import server/scenarios { kill, start, wait }
import ./helpers {
  correct, enter, entry, grade, in_parts, invited, paper, press_slowly, sign_in_again, verdicts,
}
import ./main { play }
import ./sources { Source }
import ./team { Team, Twice, like_b, listed_twice, new_team, seen_as, team_with_a }

fn open_sources(team: Team) -> BrowserTab {
  team.eve.open_tab("/quantities/{team.mass}?tab=sources")
}

fn choose(tab: BrowserTab, spare: Str, kept: Str) {
  tab.click("Merge {spare}")
  tab.type("Source to keep", kept)
}

fn listed(tab: BrowserTab) -> List<Text> { tab.texts(css(".sources b, .sources small")) }

test "an editor is asked first, and then every screen knows only the kept source"
    with scenarios, test_tabs {
  play(() => {
    Twice { team, b, .. } = listed_twice()
    tab = open_sources(team)
    before = (team.report(), team.lines())
    choose(tab, "HISQ", "MILC")
    expect tab.texts(css("dialog option")) == ["Choose a source", "MILC", "Scale"]
    expect tab.texts(css(".moved")) == ["This moves 1 result to the source that you keep: B."]
    expect tab.has_text(css("dialog .warning"), "you won't be able to grade it yourself")
    tab.click("Cancel")
    expect (team.report(), team.lines()) == before and tab.count(css("dialog[open]")) == 0

    choose(tab, "HISQ", "MILC")
    tab.click("Merge")
    expect listed(tab) == ["MILC", "Used by B, A", "Scale", "No result uses it"]
    expect tab.count(css("dialog[open]")) == 0
    tab.click("B")
    expect tab.texts(css(".standing .figure"))[0] == "12 ± 1.0 MeV"
    expect tab.texts(css(".parts dt, .parts dd"))
      == ["sys", "± 0.6 unshared", "stat", "± 0.80 from MILC"]
    tab.close()

    grade(team.rita, b, [:green])
    for _ in 0..2 {
      chart = team.rita.open_tab("/quantities/{team.mass}")
      expect chart.texts(css(".recommended .figure, .budget li"))
        == ["11.00 ± 0.91 MeV", "0.80 from MILC", "0.42 unshared"]
      expect chart.texts(css(".name a, .uses")) == ["B", "Uses MILC", "A", "Uses MILC"]
      expect not chart.screen().contains("HISQ")
      chart.click("Grades")
      chart.click("Download CSV")
      sheet = chart.downloads().last()?.text() else ""
      expect sheet.lines()
        .any(it => it.starts_with(`"B"`) and it.ends_with(`stat: 0.80 from MILC"`))
      expect not sheet.contains("HISQ")
      chart.close()
      kill()
      start([])
    }
  })
}

test "no merge is offered for a lone source, and a merged one's name is free"
    with scenarios, test_tabs {
  play(() => {
    Twice { team, .. } = listed_twice()
    tab = open_sources(team)
    choose(tab, "Scale", "MILC")
    expect tab.texts(css(".moved, dialog .warning")) == ["No result uses Scale."]
    tab.click("Merge")
    expect listed(tab) == ["MILC", "Used by A", "HISQ", "Used by B"]
    expect tab.texts(css(".recommended .figure")) == ["10.0 ± 1.0 MeV"]

    choose(tab, "HISQ", "MILC")
    tab.click("Merge")
    expect tab.texts(css(".sources button")) == ["Rename"]

    tab.click("Add a source")
    tab.type("Name", "HISQ")
    tab.click("Add")
    expect listed(tab) == ["MILC", "Used by B, A", "HISQ", "No result uses it"]
    tab.click("History")
    expect tab.texts(css(".what"))[..3].reversed() == [
      "Eve merged the source Scale, which no result used, into MILC",
      "Eve merged the source HISQ into MILC, which moved B (stat: 0.80)",
      "Eve added the source HISQ",
    ]
  })
}

test "neither a reviewer nor a member is offered a merge" with scenarios, test_tabs {
  play(() => {
    Twice { team, .. } = listed_twice()
    for outsider in [copy team.rita, invited("mo").0] {
      tab = outsider.open_tab("/quantities/{team.mass}?tab=sources")
      expect tab.count(css(".sources b")) == 3 and tab.count(css(".sources button")) == 0
    }
  })
}

test "nothing is merged until a source is chosen" with scenarios, test_tabs {
  play(() => {
    Twice { team, .. } = listed_twice()
    tab = open_sources(team)
    tab.click("Merge HISQ")
    tab.click("Merge")
    expect team.source_names() == ["MILC", "Scale", "HISQ"] and tab.is_visible("Source to keep")
  })
}

// ## Changes under an open dialog

// Either the page draws the change, or else Merge is pressed and the change overtakes it.
fn meanwhile<E>(tab: BrowserTab, is_noticed: Bool, change: fn() fails E) {
  if not is_noticed { press_slowly(tab, "Merge") }
  change()
  wait(5s)
}

test "the page says so if the source to keep has gone, and doesn't pick another"
    with scenarios, test_tabs {
  is_noticed = each(true, false)
  play(() => {
    Twice { team, scale, .. } = listed_twice()
    tab = open_sources(team)
    choose(tab, "HISQ", "Scale")
    deleting = Server.sources.delete(Seen.of(Source { id: scale, name: "Scale" }))
    meanwhile(tab, is_noticed, () => team.admin.send(deleting))
    if is_noticed { tab.click("Merge") }
    expect tab.is_visible("The source to keep has been merged or deleted. Choose another.")
    expect team.source_names() == ["MILC", "HISQ"]
  })
}

test "the page says so if another editor has merged the spare source" with scenarios, test_tabs {
  is_noticed = each(true, false)
  play(() => {
    Twice { team, milc, hisq, b, .. } = listed_twice()
    tab = open_sources(team)
    choose(tab, "HISQ", "Scale")
    merging = Server.sources.merge(seen_as(hisq, "HISQ", [b]), milc)
    meanwhile(tab, is_noticed, () => team.admin.send(merging))
    expect tab.has_text(css("dialog[open]"), "HISQ has already been merged or deleted.")
    expect entry(team.eve, b).details.measurement == like_b(milc)
  })
}

test "an editor is asked again if another result has taken up the spare source"
    with scenarios, test_tabs {
  is_noticed = each(true, false)
  play(() => {
    Twice { team, hisq, .. } = listed_twice()
    tab = open_sources(team)
    choose(tab, "HISQ", "MILC")
    meanwhile(tab, is_noticed, () => { _ = team.enter("C", like_b(hisq)) })
    if is_noticed { tab.click("Merge") }
    expect tab.texts(css(".moved")) == ["This moves 2 results to the source that you keep: C, B."]
    expect team.source_names().has("HISQ") and tab.has_text(css("dialog[open]"), "changed")
    tab.click("Merge")
    expect listed(tab) == ["MILC", "Used by C, B, A", "Scale", "No result uses it"]
  })
}

test "an editor is asked again if that happened while their session had ended"
    with scenarios, test_tabs {
  play(() => {
    team = new_team()
    (_, hisq) = (team.add_source("MILC"), team.add_source("HISQ"))
    _ = team.enter_graded(:green, "B", in_parts("10", [("stat", "1", hisq)]))
    tab = team.eve.open_tab("/quantities/{team.mass}?tab=sources")
    choose(tab, "HISQ", "MILC")
    expect tab.texts(css(".moved")) == ["This moves 1 result to the source that you keep: B."]

    team.end_session(tab, "eve")
    _ = team.enter_graded(:green, "C", in_parts("12", [("stat", "1", hisq)]))
    sign_in_again(tab, "eve")
    tab.click("Merge")
    expect team.average() == "11.0 ± 1.0 MeV" and tab.has_text(css("dialog[open]"), "changed")
    expect tab.texts(css(".moved")) == ["This moves 2 results to the source that you keep: C, B."]
    tab.click("Merge")
    expect listed(tab) == ["MILC", "Used by C, B"]
  })
}

test "a new name for the source to keep asks nothing again, and a merge can undo a replacement"
    with scenarios, test_tabs {
  play(() => {
    (team, a) = team_with_a()
    (milc, hisq) = (team.add_source("MILC"), team.add_source("HISQ"))
    var update = paper("B", 2021, replaces: a)
    update.measurement = in_parts("20", [("stat", "1", hisq)])
    b = enter(team.admin, team.mass, update)
    for id in [a, copy b] { grade(team.rita, id, [:green]) }
    expect team.average() == "20.0 ± 1.0 MeV"

    tab = open_sources(team)
    choose(tab, "HISQ", "MILC")
    _ = team.admin.send(Server.sources.rename(milc, Edit.of("MILC", "Gauge")))
    wait(5s)
    expect tab.texts(css("dialog option")) == ["Choose a source", "Gauge"]
    tab.click("Merge")
    expect team.lines()[0].what == "merged the source HISQ into Gauge, which moved B (stat: 1)"
    expect verdicts(team.eve, team.mass) == ["Ungraded on Spacing", "100.0% of the weight"]
    expect team.average() == "10.0 ± 1.0 MeV"
    grade(team.rita, b, [:green])
    expect team.average() == "20.0 ± 1.0 MeV"
  })
}

test "the page names a result that uses both sources" with scenarios, test_tabs {
  play(() => {
    Twice { team, milc, hisq, b, .. } = listed_twice()
    correct(team.eve, b, it => { it.measurement.parts[0].source_id = milc })
    tab = open_sources(team)
    choose(tab, "HISQ", "MILC")
    tab.click("Merge")
    expect tab.has_text(css("dialog[open]"), "First correct each result that uses both sources: B.")
  })
}

test "a result's form that was open during a merge doesn't bring the spare source back"
    with scenarios, test_tabs {
  play(() => {
    Twice { team, milc, hisq, b, .. } = listed_twice()
    tab = team.admin.open_tab("/results/{b}/edit")
    tab.type("Reference", "Erratum")
    team.eve.send(Server.sources.merge(seen_as(hisq, "HISQ", [b]), milc))
    wait(5s)
    tab.click("Save result")
    expect tab.has_text(css("form"), "changed") and entry(team.eve, b).details.reference == ""
    tab.click("Save result")
    saved = entry(team.eve, b).details
    expect saved.measurement == like_b(milc) and saved.reference == "Erratum"
  })
}

test "a merge whose reply is lost is made once" with scenarios, test_tabs {
  play(() => {
    Twice { team, .. } = listed_twice()
    (tab, earlier) = (open_sources(team), team.lines())
    choose(tab, "HISQ", "MILC")
    tab.set_network(:lost_reply(1))
    tab.click("Merge")
    wait(1m)
    expect team.lines()[1..] == earlier and tab.count(css("dialog[open]")) == 0
    expect listed(tab) == ["MILC", "Used by B, A", "Scale", "No result uses it"]
  })
}
