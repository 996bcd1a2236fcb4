import test_tabs { css }
import server/scenarios
import ./helpers { add_quantity, add_source, correct, grade, invited, signed_in }
import ./main { play }
import ./quantities
import ./reports
import ./team { team_with_sources, usual_parts }

test "an editor adds a source only once, renames it and deletes it" with scenarios, test_tabs {
  play(() => {
    (ed, _) = invited("ed", :editor)
    (mass, width) = (add_quantity(ed), add_quantity(ed, "Width"))
    _ = add_source(ed, width, "Scale")
    tab = ed.open_tab("/quantities/{mass}?tab=sources")
    expect tab.has_text(css(".empty"), "There are no sources yet")
    for name in ["Ensembles", "Scale", "ensembles"] {
      tab.click("Add a source")
      tab.type("Name", name)
      tab.click("Add")
    }

    expect tab.is_visible("This quantity already has a source with that name.")
    tab.click("Cancel")

    tab.click("Rename Ensembles")
    tab.type("Name", "SCALE")
    tab.click("Save")
    expect tab.is_visible("This quantity already has a source with that name.")
    tab.type("Name", "ensembles")
    tab.click("Save")
    expect tab.texts(css(".sources b")) == ["ensembles", "Scale"]

    tab.click("Delete Scale")
    tab.click(css("dialog .danger"))
    expect tab.texts(css(".sources b")) == ["ensembles"]
    tab.click("History")
    expect tab.texts(css(".what"))[..4].reversed() == [
      "ed added the source Ensembles",
      "ed added the source Scale",
      "ed renamed the source Ensembles to ensembles",
      "ed deleted the source Scale",
    ]
  })
}

test "a reviewer sees the sources, but can't change them" with scenarios, test_tabs {
  play(() => {
    (admin, (rita, _)) = (signed_in("admin"), invited("rita", :reviewer))
    mass = add_quantity(admin)
    scale = Source { id: add_source(admin, mass, "Scale"), name: "Scale" }
    refusal = "Only an editor can do that."
    expect add_source(rita, mass, "Ensembles") fails e and e.message == refusal
    expect rita.send(Server.sources.rename(scale.id, Edit.of(scale.name, "Spacing"))) fails e
      and e.message == refusal
    expect rita.send(Server.sources.delete(Seen.of(scale))) fails e and e.message == refusal

    tab = rita.open_tab("/quantities/{mass}?tab=sources")
    expect tab.texts(css(".sources b")) == ["Scale"]
    expect tab.count(css(".sources button")) == 0 and not tab.is_visible("Add a source")
  })
}

test "a source can't be deleted while a result uses it, even a red one" with scenarios {
  play(() => {
    (team, ensembles, _) = team_with_sources()
    a = team.enter("A", usual_parts("10", ensembles))
    grade(team.rita, a, [:red])
    deleting = Server.sources.delete(Seen.of(Source { id: ensembles, name: "Ensembles" }))
    expect team.eve.send(deleting) fails e
      and e.message == "A result uses this source, so it can't be deleted."
    correct(team.eve, a, it => { it.measurement.parts[1].source_id = none })
    team.eve.send(deleting)
    expect team.report().sources.map(it => it.name) == ["Scale"]
  })
}

test "a source isn't deleted from a screen that's out of date" with scenarios {
  play(() => {
    ed = signed_in("admin")
    scale = Source { id: add_source(ed, add_quantity(ed), "Scale"), name: "Scale" }
    _ = ed.send(Server.sources.rename(scale.id, Edit.of(scale.name, "Spacing")))
    expect ed.send(Server.sources.delete(Seen.of(scale))) fails e
      and e.message.contains("changed since you saw it")
  })
}

test "a quantity that has no results is deleted with its sources, and no other's" with scenarios {
  play(() => {
    (ed, _) = invited("ed", :editor)
    (mass, width) = (add_quantity(ed), add_quantity(ed, "Width"))
    _ = (add_source(ed, mass, "Ensembles"), add_source(ed, width, "Scale"))
    scale = Source { id: add_source(ed, mass, "Scale"), name: "Scale" }
    ed.send(Server.quantities.delete(Seen.of(ed.send(Server.reports.of_quantity(mass)).quantity)))

    expect ed.send(Server.history.list(none, "")).lines[0].what
      == "deleted the quantity Mass, with its sources Ensembles, Scale"
    expect ed.send(Server.sources.delete(Seen.of(scale))) fails e and e.kind is :not_found
    expect add_source(ed, mass, "Scale") fails e and e.kind is :not_found
    expect ed.send(Server.reports.of_quantity(width)).sources.map(it => it.name) == ["Scale"]
  })
}
