// What happens between people: calls at the same time, strangers, and restarts.
import calls { Edit, Seen }
import tasks
import test_tabs { open_tab }
import server/scenarios { anonymous, kill, power_loss, start }
import ./account { signed_in }
import ./helpers { add_quantity, correct, enter, entry, grade, hand_in, new_clerk, paper, set_unit }
import ./history
import ./main { play }
import ./parts { new_group }
import ./people { invited }
import ./reports { reviewed_quantity }
import ./results
import ./reviews
import ./sources { Source }

test "a red grade wins when two reviewers grade at once" with scenarios {
  set_time_limit(120s)
  play(() => {
    (admin, (rita, _)) = (signed_in("admin"), invited("rita", :reviewer))
    mass = add_quantity(admin)
    id = enter(new_clerk(), mass, paper("A", 2020))
    _ = simulate(
      only: [],
      () => tasks.all(
        () => grade(admin, id, [:green, :amber]),
        () => grade(rita, id, [:red, :green]),
      ),
    )
    report = admin.send(Server.reports.of_quantity(mass))
    expect report.results[0].grades == [:red, :amber] and report.average is none
  })
}

test "grades that race with a new author or new numbers never count" with scenarios {
  set_time_limit(120s)
  names_author = each(true, false)
  play(() => {
    (admin, (rita, rita_id)) = (signed_in("admin"), invited("rita", :reviewer))
    mass = add_quantity(admin)
    id = enter(admin, mass, paper("A", 2020))
    sheet = rita.send(Server.reviews.mine(id))
    corrected = if names_author {
      paper("A", 2020, by: [rita_id])
    } else {
      paper("A", 2020, "10 ± 0.1")
    }

    correcting = Server.results.update(id, Edit.of(paper("A", 2020), corrected))
    _ = simulate(
      only: [],
      () => tasks.all(
        () => admin.send(correcting),
        () => hand_in(rita, sheet, [:green, :green]) catch e {
          expect e.message.contains(
            if names_author { "You coauthored" } else { "numbers have changed" }
          )
        },
      ),
    )
    expect admin.send(Server.reports.of_quantity(mass)).results[0].grades == [none, none]
  })
}

test "grades that race with a change of unit never count in the new one" with scenarios {
  set_time_limit(120s)
  play(() => {
    (admin, (rita, _)) = (signed_in("admin"), invited("rita", :reviewer))
    mass = add_quantity(admin)
    sheet = rita.send(Server.reviews.mine(enter(admin, mass, paper("A", 2020))))
    _ = simulate(
      only: [],
      () => tasks.all(
        () => set_unit(admin, mass, "GeV"),
        () => hand_in(rita, sheet, [:green, :green]) catch e {
          expect e.message.contains("The unit has changed")
        },
      ),
    )
    expect admin.send(Server.reports.of_quantity(mass)).results[0].grades == [none, none]
  })
}

test "a green that races with a change of source never counts" with scenarios {
  set_time_limit(120s)
  play(() => {
    group = new_group()
    a = group.enter("A", group.usual("10"))
    (sheet, saved) = (group.rita.send(Server.reviews.mine(a)), entry(group.ed, a).details)
    var corrected = copy saved
    corrected.measurement.parts[1].source_id = group.scale
    correcting = Server.results.update(a, Edit.of(saved, corrected))
    _ = simulate(
      only: [],
      () => tasks.all(
        () => group.ed.send(correcting),
        () => hand_in(group.rita, sheet, [:green]) catch e {
          expect e.message.contains("numbers have changed")
        },
      ),
    )
    expect group.report().results[0].grades == [none]
  })
}

test "if a source is used and deleted at once, just one of those happens" with scenarios {
  set_time_limit(120s)
  play(() => {
    group = new_group()
    deleting = Server.sources.delete(Seen.of(Source { id: group.ensembles, name: "Ensembles" }))
    _ = simulate(
      only: [],
      () => tasks.all(
        () => group.ed.send(deleting) catch e { expect e.message.contains("A result uses") },
        () => {
          _ = group.enter("A", group.usual("10"))
        } catch e {
          expect e.message.contains("has been deleted")
        },
      ),
    )
    report = group.report()
    expect (report.results.size, report.sources.size) is (1, 2) | (0, 1)
  })
}

test "the average and its history survive a power cut" with scenarios {
  play(() => {
    (mass, rita) = (reviewed_quantity(), signed_in("rita"))
    (report, changes) =
      (rita.send(Server.reports.of_quantity(mass)), rita.send(Server.history.list(mass, "")))
    power_loss()
    start([])
    expect rita.send(Server.reports.of_quantity(mass)) == report
    expect rita.send(Server.history.list(mass, "")) == changes
  })
}

test "a result that's sent again after a crash is entered once" with scenarios {
  play(() => {
    admin = signed_in("admin")
    (mass, same_call) = (add_quantity(admin), admin.with_header("idempotency-key", "k1"))
    id = enter(same_call, mass, paper("A", 2020))
    kill()
    start([])
    expect enter(same_call, mass, paper("A", 2020)) == id
    expect admin.send(Server.reports.of_quantity(mass)).results.size == 1
  })
}

test "a stranger with a link is sent none of the group's work" with scenarios, test_tabs {
  play(() => {
    mass = reviewed_quantity()
    tab = open_tab("/quantities/{mass}")
    expect tab.is_visible("Sign in") and not tab.received_text().contains("Cairo")
    expect anonymous().send(Server.reports.of_quantity(mass)) fails e and e.kind is :signed_out
    expect enter(anonymous(), mass, paper("A", 2020)) fails e and e.kind is :signed_out
  })
}

test "a reviewer who is demoted can't grade, but their grades stand" with scenarios {
  play(() => {
    (admin, (rita, rita_id)) = (signed_in("admin"), invited("rita", :reviewer))
    mass = add_quantity(admin)
    id = enter(admin, mass, paper("A", 2020))
    grade(rita, id, [:red, :green])
    admin.send(Server.people.set_role(rita_id, :member))
    expect grade(rita, id, [:green, :green]) fails e and e.kind is :forbidden
    expect admin.send(Server.reports.of_quantity(mass)).results[0].status is :red
  })
}
