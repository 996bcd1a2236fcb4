// These stop a review. merge_screens.tests has the same rule for a merge, and decisions.tests tries
// it on every dialog.
import calls { Edit, Seen }
import test_tabs { BrowserTab, css }
import server/scenarios { wait }
import ./criteria { Wording }
import ./helpers {
  add_quantity, correct, enter, grade, grades_by, hand_in, in_parts, invited, measured, paper,
  press_slowly, set_unit, signed_in,
}
import ./main { play }
import ./reviews
import ./sources
import ./standing { Grade }
import ./team { Absence, Team, answers, team_with_a, team_with_sources, usual_parts }

table Change | stops: Bool | average: Str {
  nothing    | false       | "10.0 ± 1.0 MeV"
  label      | false       | "10.0 ± 1.0 MeV"
  value      | true        | "99.0 ± 1.0 MeV"
  unit       | true        | "10.0 ± 1.0 GeV"
}

fn make(team: Team, a: Str, change: Change) {
  match change {
    :nothing => {}
    :label => correct(team.eve, a, it => { it.label = "ALPHA" })
    :value => correct(team.eve, a, it => { it.measurement = measured("99 ± 1") })
    :unit => set_unit(team.eve, team.mass, "GeV")
  }
}

fn is_told(tab: BrowserTab) -> Bool {
  tab.texts(css(".form-error")).any(it => it.contains("changed"))
}

// ## A change under an open form

test "a sheet that's out of date isn't saved" with scenarios {
  play(() => {
    (admin, (rita, rita_id)) = (signed_in("admin"), invited("rita", :reviewer))
    id = enter(admin, add_quantity(admin), paper("A", 2020))

    var sheet = rita.send(Server.reviews.mine(id))
    correct(admin, id, it => { it.measurement = measured("10 ± 0.1") })
    expect hand_in(rita, sheet, [:green]) fails e and e.message.contains("numbers have changed")

    sheet = rita.send(Server.reviews.mine(id))
    grade(rita, id, [:red])
    expect hand_in(rita, sheet, [:green]) fails e and e.message.contains("changed")

    sheet = rita.send(Server.reviews.mine(id))
    correct(admin, id, it => it.author_ids.push(rita_id))
    expect hand_in(rita, sheet, [:green]) fails e and e.message.contains("You coauthored")
    expect grades_by(rita, id) == [:red, none]
  })
}

test "a reviewer is stopped once if the numbers change as they look" with scenarios, test_tabs {
  play(() => {
    (admin, (rita, _)) = (signed_in("admin"), invited("rita", :reviewer))
    id = enter(admin, add_quantity(admin), paper("A", 2020))
    grade(rita, id, [:green, :green])
    tab = rita.open_tab("/results/{id}")
    correct(admin, id, it => { it.measurement = measured("11 ± 1") })
    wait(5s)
    expect tab.count(css(".set-aside")) == 2 and tab.has_text(css("form"), "have been corrected")

    tab.click("Save grades")
    expect tab.has_text(css("body"), "has changed") and tab.is_visible("Awaiting grades")
    tab.click("Save grades")
    expect tab.is_visible("In the average") and tab.count(css(".set-aside")) == 0
  })
}

test "an open review form is stopped by a new source, and not by new names or a new order"
    with scenarios, test_tabs {
  (is_noticed, is_correction) = (each(true, false), each(true, false))
  play(() => {
    (team, ensembles, scale) = team_with_sources()
    b = team.enter("B", usual_parts("12", ensembles))
    tab = team.rita.open_tab("/results/{b}")
    tab.click("Green for Spacing")
    if not is_noticed { tab.set_network(:offline) }
    _ = team.eve.send(Server.sources.rename(ensembles, Edit.of("Ensembles", "MILC")))
    source_id = if is_correction { scale } else { ensembles }
    correct(team.eve, b, it => {
      it.measurement = in_parts("12", [("noise", "0.80", source_id), ("fit", "0.6", none)])
    })

    wait(5s)
    tab.set_network(:ok)
    tab.click("Save grades")
    expect tab.texts(css(".worst")) == [if is_correction { "Ungraded" } else { "Green" }]
    expect tab.has_text(css("body"), "changed") == is_correction
  })
}

test "a form that was open as the unit changed is stopped once, and says what changed"
    with scenarios, test_tabs {
  set_time_limit(120s)
  (is_noticed, has_new_numbers, has_graded) =
    (each(true, false), each(true, false), each(true, false))
  play(() => {
    (team, a) = team_with_a()
    (sam, _) = invited("Sam", :reviewer)
    Team { eve, rita, mass, .. } = team
    grade(rita, a, [:green])
    tab = (if has_graded { rita } else { sam }).open_tab("/results/{a}")
    if not has_graded { tab.click("Amber for Spacing") }
    if not is_noticed { tab.set_network(:offline) }
    set_unit(eve, mass, "GeV")
    if has_new_numbers {
      correct(eve, a, it => { it.measurement = measured("11 ± 1") })
    }

    wait(5s)
    tab.set_network(:ok)

    tab.click("Save grades")
    also = if has_new_numbers { ", and this result's numbers have changed too" } else { "" }
    expect tab.texts(css(".form-error"))
      == ["The unit has changed from “MeV” to “GeV”{also}. Check your grades, and save again."]
    expect team.average() is none
    tab.click("Save grades")
    expect team.average() == if has_new_numbers { "11.0 ± 1.0 GeV" } else { "10.0 ± 1.0 GeV" }
  })
}

test "a form tells of a new unit, even after it has stopped for a new criterion"
    with scenarios, test_tabs {
  play(() => {
    (team, a) = team_with_a()
    (sam, _) = invited("Sam", :reviewer)
    Team { eve, rita, mass, .. } = team
    grade(rita, a, [:green])
    tab = sam.open_tab("/results/{a}")
    tab.click("Amber for Spacing")
    _ = eve.send(Server.criteria.add(mass, Wording { name: "Volume" }))
    set_unit(eve, mass, "GeV")
    wait(5s)
    var is_told = false
    for _ in 0..3 {
      if tab.is_visible("Keep mine") { tab.click("Keep mine") }
      tab.click("Save grades")
      if tab.has_text(css("form"), "from “MeV” to “GeV”") { is_told = true }
    }

    expect is_told and tab.texts(css(".worst")) == ["Amber", "Ungraded"]
  })
}

test "the notice of new numbers says whether they came before the press or overtook it"
    with scenarios, test_tabs {
  (is_overtaken, notice) = each(
    (
      false,
      "That wasn't saved, because this has changed since you opened it. Please check it and try again.",
    ),
    (true, "This result's numbers have changed. Check your grades, and save again."),
  )

  play(() => {
    (team, a) = team_with_a()
    tab = team.open_review(a)
    tab.click("Green for Spacing")
    if is_overtaken { press_slowly(tab, "Save grades") }
    make(team, a, :value)
    wait(5s)
    if not is_overtaken { tab.click("Save grades") }
    expect tab.is_visible("99 ± 1 MeV") and tab.texts(css(".form-error")) == [notice]
    expect grades_by(team.rita, a) == [none]
    tab.click("Save grades")
    expect team.average() == "99.0 ± 1.0 MeV"
  })
}

test "a change that overtakes a press stops just that press" with scenarios, test_tabs {
  change = each(Change.value, Change.unit)
  play(() => {
    (team, a) = team_with_a()
    tab = team.open_review(a)
    tab.click("Green for Spacing")
    press_slowly(tab, "Save grades")
    make(team, a, change)
    wait(5s)
    expect team.average() is none and is_told(tab)
    tab.click("Save grades")
    expect team.average() == change.average
  })
}

// ## A change of criteria

test "a criterion that's added during a review doesn't lose the reviewer's choices"
    with scenarios, test_tabs {
  play(() => {
    (admin, (rita, _)) = (signed_in("admin"), invited("rita", :reviewer))
    mass = add_quantity(admin)
    id = enter(admin, mass, paper("A", 2020))
    tab = rita.open_tab("/results/{id}")
    tab.click("Amber for Spacing")
    _ = admin.send(Server.criteria.add(mass, Wording { name: "Pion mass" }))
    wait(5s)
    tab.click("Green for Pion mass")
    tab.click("Save grades")
    expect grades_by(rita, id) == [none, none, none]
    tab.click("Keep mine")
    tab.click("Save grades")
    expect grades_by(rita, id) == [:amber, none, :green]
  })
}

test "a review can be saved after a criterion that it grades is deleted" with scenarios, test_tabs {
  play(() => {
    (admin, (rita, _)) = (signed_in("admin"), invited("rita", :reviewer))
    id = enter(admin, add_quantity(admin), paper("A", 2020))
    tab = rita.open_tab("/results/{id}")
    tab.click("Green for Spacing")
    tab.click("Amber for Volume")
    admin.send(Server.criteria.delete(Seen.of(admin.send(Server.reviews.mine(id)).criteria[1])))
    wait(5s)
    save_insisting(tab)
    expect grades_by(rita, id) == [:green]
  })
}

test "however the criteria change under a form, the choices that still apply are saved"
    with scenarios, test_tabs {
  set_time_limit(120s)
  (deleted, adds_one, is_noticed) =
    (each(none, some(0), some(1)), each(false, true), each(false, true))
  play(() => {
    (admin, (rita, _)) = (signed_in("admin"), invited("rita", :reviewer))
    mass = add_quantity(admin)
    id = enter(admin, mass, paper("A", 2020))
    tab = rita.open_tab("/results/{id}")
    tab.click("Green for Spacing")
    tab.click("Amber for Volume")
    if not is_noticed { tab.set_network(:offline) }

    var chosen: List<Grade?> = [:green, :amber]
    if deleted is some(at) {
      admin.send(Server.criteria.delete(Seen.of(admin.send(Server.reviews.mine(id)).criteria[at])))
      _ = chosen.remove(at)
    }

    if adds_one {
      _ = admin.send(Server.criteria.add(mass, Wording { name: "Pion mass" }))
      chosen.push(none)
    }

    wait(5s)
    tab.set_network(:ok)
    save_insisting(tab)
    expect grades_by(rita, id) == chosen
  })
}

// The first press is stopped by someone else's change, and the form may then ask whose to keep.
fn save_insisting(tab: BrowserTab) {
  tab.click("Save grades")
  if tab.is_visible("Keep mine") { tab.click("Keep mine") }
  tab.click("Save grades")
}

// ## A change while the reviewer is away

test "a green that comes back after a change is stopped once" with scenarios, test_tabs {
  (absence, change) = (each(Absence.reload, Absence.sign_in), each(Change.all))
  play(() => {
    (team, a) = team_with_a()
    var tab = team.open_review(a)
    tab.click("Green for Spacing")
    team.be_away(edit tab, absence, () => make(team, a, change))
    expect tab.is_checked("Green for Spacing")
    tab.click("Save grades")
    if change.stops {
      expect team.average() is none and is_told(tab)
      tab.click("Save grades")
    }

    expect team.average() == change.average and not is_told(tab)
  })
}

test "a change that's undone only stops a press if the open form showed it"
    with scenarios, test_tabs {
  is_shown = each(true, false)
  play(() => {
    (team, a) = team_with_a()
    var tab = team.open_review(a)
    tab.click("Green for Spacing")
    if is_shown {
      change_and_undo(team, a)
      tab.click("Save grades")
      expect team.average() is none and is_told(tab)
    } else {
      team.be_away(edit tab, :link, () => change_and_undo(team, a))
    }

    expect tab.is_checked("Green for Spacing")
    tab.click("Save grades")
    expect team.average() == "10.0 ± 1.0 MeV" and not is_told(tab)
  })
}

fn change_and_undo(team: Team, a: Str) {
  for numbers in ["99 ± 1", "10 ± 1"] {
    correct(team.eve, a, it => { it.measurement = measured(numbers) })
    wait(5s)
  }
}

test "a change that the form showed still stops it after a failed press and a reload"
    with scenarios, test_tabs {
  play(() => {
    (team, a) = team_with_a()
    var tab = team.open_review(a)
    make(team, a, :value)
    wait(5s)
    tab.click("Green for Spacing")
    tab.set_network(:offline)
    tab.click("Save grades")
    wait(1m)
    team.be_away(edit tab, :reload, () => {})
    tab.click("Save grades")
    expect team.average() is none and is_told(tab)
    tab.click("Save grades")
    expect team.average() == "99.0 ± 1.0 MeV"
  })
}

test "a double press doesn't get past the stop" with scenarios, test_tabs {
  (absence, is_by_key) = (each(Absence.reload, Absence.sign_in), each(false, true))
  play(() => {
    (team, a) = team_with_a()
    var tab = team.open_review(a)
    tab.click("Green for Spacing")
    team.be_away(edit tab, absence, () => make(team, a, :value))
    if is_by_key {
      tab.focus("Reason for Spacing")
      for _ in 0..2 { tab.press("enter") }
    } else {
      tab.double_click("Save grades")
    }

    wait(1s)
    expect team.average() is none and is_told(tab)
  })
}

test "a form with nothing new in it doesn't confirm a grade across a sign-in"
    with scenarios, test_tabs {
  change = each(Change.value, Change.unit)
  play(() => {
    (team, a) = team_with_a()
    grade(team.rita, a, [:green])
    var tab = team.open_review(a)
    team.be_away(edit tab, :sign_in, () => make(team, a, change))
    tab.click("Save grades")
    expect team.average() is none and is_told(tab)
    tab.click("Save grades")
    expect team.average() == change.average
  })
}

// Which of the two happens depends on whether the form is drawn before the page hears of it.
test "if a criterion has gone too, all the other choices come back, or none and it says so"
    with scenarios, test_tabs {
  absence = each(Absence.all)
  play(() => {
    (team, a) = team_with_a(["Spacing", "Volume", "Pion mass"])
    var tab = team.open_review(a)
    for choice in ["Amber for Spacing", "Green for Volume", "Green for Pion mass"] {
      tab.click(choice)
    }

    volume = copy team.admin.send(Server.reviews.mine(a)).criteria[1]
    team.be_away(edit tab, absence, () => {
      team.admin.send(Server.criteria.delete(Seen.of(volume)))
      make(team, a, :value)
    })

    if tab.has_text(css("form"), "These couldn't be put back") {
      expect answers(tab) == [(none, ""), (none, "")]
      expect tab.texts(css(".draft")) == [
        "These couldn't be put back: Amber for Spacing Green for Volume Green for Pion mass Discard",
      ]
      return
    }

    expect answers(tab) == [(:amber, ""), (:green, "")]
    tab.click("Save grades")
    expect team.average() is none and is_told(tab)
    for _ in 0..2 { tab.click("Save grades") }
    expect grades_by(signed_in("rita"), a) == [:amber, :green]
  })
}

test "a green that's taken over from another tab is stopped too" with scenarios, test_tabs {
  play(() => {
    (team, a) = team_with_a()
    team.open_review(a).click("Green for Spacing")
    make(team, a, :value)
    tab = team.open_review(a)
    wait(5s)
    tab.click("Continue here")
    wait(5s)
    expect tab.is_checked("Green for Spacing")
    tab.click("Save grades")
    expect team.average() is none and is_told(tab)
    tab.click("Save grades")
    expect team.average() == "99.0 ± 1.0 MeV"
  })
}

test "numbers of any size come back as they were, so they stop nothing" with scenarios, test_tabs {
  play(() => {
    (team, a) = team_with_a()
    milc = team.add_source("MILC")
    var tab = team.open_review(a)
    for i, (value, size) in [
      ("-0.0", "1e-60"), ("0.1234567890123456789", "0.7"), ("1e60", "3e59"),
    ] {
      numbers = in_parts(value, [("stat", size, milc), ("sys", size, none)])
      correct(team.eve, a, it => { it.measurement = numbers })
      set_unit(team.eve, team.mass, if i == 0 { "" } else { " MeV\n" })
      tab.reload()
      tab.click(if i == 1 { "Amber for Spacing" } else { "Green for Spacing" })
      team.be_away(edit tab, :reload, () => {})
      tab.click("Save grades")
      expect team.average() is not none and not is_told(tab)
    }
  })
}

// ## Any order of these

// There are only two values and two units, so a change often undoes an earlier one.
data Edition { is_99: Bool = false, is_gev: Bool = false }

fn publish(team: Team, a: Str, edition: Edition) {
  numbers = measured(if edition.is_99 { "99 ± 1" } else { "10 ± 1" })
  correct(team.eve, a, it => { it.measurement = numbers })
  set_unit(team.eve, team.mass, if edition.is_gev { "GeV" } else { "MeV" })
}

type Event = choose(Bool, Bool) | change(Edition) | away(Absence, Edition) | press
type Events = List<Event> where it.size <= 8

test "a press is stopped once if anything has changed since a grade was chosen, and not if nothing has" (
  events: Events,
) with scenarios, test_tabs {
  set_time_limit(120s)
  play(() => {
    names: [Str] = ["Spacing", "Volume"]
    (team, a) = team_with_a(names)
    var tab = team.open_review(a), now = Edition {}
    var saved: List<Grade?> = [none, none], meant: List<Grade?> = [none, none]

    // What each grade was chosen for, and what the form was opened for, since the last press.
    var chosen_for = [now, now], opened_for = now, has_changed = false
    for event in [Event.choose(true, true)] + events + [Event.press] {
      match event {
        :choose(is_first, is_green) => {
          (at, given) = (if is_first { 0 } else { 1 }, if is_green { Grade.green } else { :amber })
          tab.click("{given.title} for {names[at]}")
          if meant[at] != given { (meant[at], chosen_for[at]) = (given, now) }
        }
        :change(edition) | :away(_, edition) => {
          if event is :away(absence, _) {
            team.be_away(edit tab, absence, () => publish(team, a, edition))
            if absence is not :sign_in { opened_for = edition }
          } else {
            publish(team, a, edition)
            wait(5s)
          }

          (has_changed, now) = (has_changed or edition != now, edition)
        }
        :press => {
          line = team.last_line()
          tab.press_in("Save grades", "enter")
          wait(10s)  // Toasts would otherwise pile up over the form.
          if opened_for != now
              or [0, 1].any(at => meant[at] != saved[at] and chosen_for[at] != now) {
            expect is_told(tab)
          }

          if is_told(tab) { expect has_changed and team.last_line() == line } else { saved = meant }

          expect grades_by(signed_in("rita"), a) == saved
          (chosen_for, opened_for, has_changed) = ([now, now], now, false)
        }
      }
    }
  })
}
