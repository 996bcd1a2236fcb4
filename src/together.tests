// What happens between people: calls at the same time, strangers, and restarts.
import calls { Edit, Seen }
import tasks
import test_tabs { open_tab }
import server/scenarios { anonymous, kill, power_loss, start }
import ./helpers {
  add_quantity, enter, entry, grade, hand_in, invited, new_clerk, paper, set_unit, signed_in,
}
import ./history
import ./main { play }
import ./reports
import ./results
import ./reviews
import ./sources { Source }
import ./team {
  Twice, like_b, listed_twice, reviewed_quantity, seen_as, team_with_sources, usual_parts,
}

test "a red grade wins when two reviewers grade at once" with scenarios {
  set_time_limit(120s)
  play(() => {
    (admin, (rita, _)) = (signed_in("admin"), invited("rita", :reviewer))
    mass = add_quantity(admin)
    id = enter(new_clerk(), mass, paper("A", 2020))
    _ = simulate(
      only: [],
      () => tasks.all(
        () => grade(admin, id, [:green, :amber]),
        () => grade(rita, id, [:red, :green]),
      ),
    )
    report = admin.send(Server.reports.of_quantity(mass))
    expect report.results[0].grades == [:red, :amber] and report.average is none
  })
}

test "grades that race with a new author or new numbers never count" with scenarios {
  set_time_limit(120s)
  names_author = each(true, false)
  play(() => {
    (admin, (rita, rita_id)) = (signed_in("admin"), invited("rita", :reviewer))
    mass = add_quantity(admin)
    id = enter(admin, mass, paper("A", 2020))
    sheet = rita.send(Server.reviews.mine(id))
    corrected = if names_author {
      paper("A", 2020, by: [rita_id])
    } else {
      paper("A", 2020, "10 ± 0.1")
    }

    correcting = Server.results.update(id, Edit.of(paper("A", 2020), corrected))
    _ = simulate(
      only: [],
      () => tasks.all(
        () => admin.send(correcting),
        () => hand_in(rita, sheet, [:green, :green]) catch e {
          expect e.message.contains(
            if names_author { "You coauthored" } else { "numbers have changed" }
          )
        },
      ),
    )
    expect admin.send(Server.reports.of_quantity(mass)).results[0].grades == [none, none]
  })
}

test "grades that race with a change of unit never count in the new one" with scenarios {
  set_time_limit(120s)
  play(() => {
    (admin, (rita, _)) = (signed_in("admin"), invited("rita", :reviewer))
    mass = add_quantity(admin)
    sheet = rita.send(Server.reviews.mine(enter(admin, mass, paper("A", 2020))))
    _ = simulate(
      only: [],
      () => tasks.all(
        () => set_unit(admin, mass, "GeV"),
        () => hand_in(rita, sheet, [:green, :green]) catch e {
          expect e.message.contains("The unit has changed")
        },
      ),
    )
    expect admin.send(Server.reports.of_quantity(mass)).results[0].grades == [none, none]
  })
}

test "a green that races with a change of source never counts" with scenarios {
  set_time_limit(120s)
  play(() => {
    (team, ensembles, scale) = team_with_sources()
    a = team.enter("A", usual_parts("10", ensembles))
    (sheet, saved) = (team.rita.send(Server.reviews.mine(a)), entry(team.eve, a).details)
    var corrected = copy saved
    corrected.measurement.parts[1].source_id = scale
    correcting = Server.results.update(a, Edit.of(saved, corrected))
    _ = simulate(
      only: [],
      () => tasks.all(
        () => team.eve.send(correcting),
        () => hand_in(team.rita, sheet, [:green]) catch e {
          expect e.message.contains("numbers have changed")
        },
      ),
    )
    expect team.report().results[0].grades == [none]
  })
}

test "if a source is used and deleted at once, just one of those happens" with scenarios {
  set_time_limit(120s)
  play(() => {
    (team, ensembles, _) = team_with_sources()
    deleting = Server.sources.delete(Seen.of(Source { id: ensembles, name: "Ensembles" }))
    _ = simulate(
      only: [],
      () => tasks.all(
        () => team.eve.send(deleting) catch e { expect e.message.contains("A result uses") },
        () => {
          _ = team.enter("A", usual_parts("10", ensembles))
        } catch e {
          expect e.message.contains("has been deleted")
        },
      ),
    )
    report = team.report()
    expect (report.results.size, report.sources.size) is (1, 2) | (0, 1)
  })
}

test "if two sources are merged into each other at once, one of them is left" with scenarios {
  set_time_limit(120s)
  play(() => {
    Twice { team, milc, hisq, a, b, .. } = listed_twice()
    one_way = Server.sources.merge(seen_as(hisq, "HISQ", [b]), milc)
    other_way = Server.sources.merge(seen_as(milc, "MILC", [a]), hisq)
    _ = simulate(
      only: [],
      () => tasks.all(
        () => team.eve.send(one_way) catch e { expect e.message.contains("merged or deleted") },
        () => team.admin.send(other_way) catch e { expect e.message.contains("merged or deleted") },
      ),
    )
    report = team.report()
    left = report.sources.filter(it => it.name != "Scale")
    expect left.size == 1 and team.lines().count(it => it.what.starts_with("merged")) == 1
    expect report.results.all(it => it.details.measurement.parts[1].source_id == left[0].id)
  })
}

test "if a source is used and merged away at once, just one of those happens" with scenarios {
  set_time_limit(120s)
  play(() => {
    Twice { team, milc, hisq, b, .. } = listed_twice()
    merging = Server.sources.merge(seen_as(hisq, "HISQ", [b]), milc)
    _ = simulate(
      only: [],
      () => tasks.all(
        () => team.eve.send(merging) catch e { expect e.message.contains("changed since") },
        () => {
          _ = team.enter("C", like_b(hisq))
        } catch e {
          expect e.message.contains("has been deleted")
        },
      ),
    )
    report = team.report()
    expect (report.results.size, report.sources.size) is (3, 3) | (2, 2)
  })
}

test "whatever fails, a merge is saved whole or not at all" with scenarios {
  set_time_limit(120s)
  play(() => {
    Twice { team, milc, hisq, b, .. } = listed_twice()
    ids = [b, team.enter("C", like_b(hisq))]
    merging = Server.sources.merge(seen_as(hisq, "HISQ", ids), milc)
    is_acknowledged = simulate(() => {
      team.eve.send(merging) catch _ { return false }
      true
    })

    is_merged = not team.source_names().has("HISQ")
    expect is_merged or not is_acknowledged
    for id in ids {
      expect entry(team.eve, id).details.measurement
        == like_b(if is_merged { copy milc } else { copy hisq })
    }

    expect team.lines()[0].what.starts_with("merged") == is_merged
  })
}

test "the average and its history survive a power cut" with scenarios {
  play(() => {
    (mass, rita) = (reviewed_quantity(), signed_in("rita"))
    (report, changes) =
      (rita.send(Server.reports.of_quantity(mass)), rita.send(Server.history.list(mass, "")))
    power_loss()
    start([])
    expect rita.send(Server.reports.of_quantity(mass)) == report
    expect rita.send(Server.history.list(mass, "")) == changes
  })
}

test "a result that's sent again after a crash is entered once" with scenarios {
  play(() => {
    admin = signed_in("admin")
    (mass, same_call) = (add_quantity(admin), admin.with_header("idempotency-key", "k1"))
    id = enter(same_call, mass, paper("A", 2020))
    kill()
    start([])
    expect enter(same_call, mass, paper("A", 2020)) == id
    expect admin.send(Server.reports.of_quantity(mass)).results.size == 1
  })
}

test "a stranger with a link is sent none of the group's work" with scenarios, test_tabs {
  play(() => {
    mass = reviewed_quantity()
    tab = open_tab("/quantities/{mass}")
    expect tab.is_visible("Sign in") and not tab.received_text().contains("Cairo")
    expect anonymous().send(Server.reports.of_quantity(mass)) fails e and e.kind is :signed_out
    expect enter(anonymous(), mass, paper("A", 2020)) fails e and e.kind is :signed_out
  })
}
