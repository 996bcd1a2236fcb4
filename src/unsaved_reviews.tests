// A review that has been chosen but not saved, when its page is left or its session ends.
import calls { Seen }
import test_tabs { BrowserTab, css }
import server/scenarios { wait }
import ./criteria
import ./helpers {
  correct, grade, grades_by, id_of, in_parts, measured, set_unit, sign_in_again, signed_in,
}
import ./main { play }
import ./reviews
import ./standing { Grade }
import ./team { Team, team_with_a }

const four: List<Text> = ["Spacing", "Volume", "Pion mass", "Matching"]

fn open_review(team: Team, id: Str) -> BrowserTab { team.rita.open_tab("/results/{id}") }

// The grade and the reason that the form has for each criterion.
fn answers(tab: BrowserTab) -> List<(Grade?, Text)> {
  tab.texts(css(".answer h3")).map(name => {
    chosen = Grade.all.first_where(it => tab.is_checked("{it.title} for {name}"))
    (chosen, if chosen is none { Text("") } else { tab.value("Reason for {name}") })
  })
}

type Absence = back | reload | link | new_tab | sign_in | sign_in_afresh

// Rita is away from her form while `meanwhile` runs, and then has it in `tab` again.
fn be_away(team: Team, edit tab: BrowserTab, absence: Absence, meanwhile: fn()) {
  address = tab.address()
  match absence {
    :back | :link => tab.click("Mass")
    :reload => tab.set_network(:offline)
    :new_tab => tab.close()
    :sign_in | :sign_in_afresh => team.end_session(tab, "rita")
  }

  meanwhile()
  match absence {
    :back => tab.back()
    :link => tab.click("A")
    :reload => {
      tab.set_network(:ok)
      tab.reload()
    }
    :new_tab => tab = team.rita.open_tab(address)
    :sign_in => sign_in_again(tab, "rita")
    :sign_in_afresh => {
      tab.click("Continue as a visitor")
      sign_in_again(tab, "rita")
    }
  }

  wait(5s)
}

test "both of two changed grades come back, with any reason" with scenarios, test_tabs {
  (absence, reason) = (each(Absence.back, Absence.reload), each("", "Too small"))
  play(() => {
    (team, a) = team_with_a(["Spacing", "Volume"])
    grade(team.rita, a, [:green, :green])
    var tab = open_review(team, a)
    tab.click("Amber for Spacing")
    tab.click("Red for Volume")
    if reason != "" { tab.type("Reason for Volume", reason) }
    be_away(team, edit tab, absence, () => {})
    expect answers(tab) == [(:amber, ""), (:red, reason)]

    tab.click("Save grades")
    if reason == "" {
      expect tab.is_visible("Say why Volume is red.")
    } else {
      expect tab.is_visible("Red on Volume") and team.average() is none
    }
  })
}

test "all four greens of a first review come back" with scenarios, test_tabs {
  absence = each(Absence.back, Absence.reload)
  play(() => {
    (team, a) = team_with_a(four.map(it => it[..]))
    var tab = open_review(team, a)
    for name in four { tab.click("Green for {name}") }
    be_away(team, edit tab, absence, () => {})
    expect answers(tab).map(it => it.0) == [:green, :green, :green, :green]
    tab.click("Save grades")
    expect team.average() == "10.0 ± 1.0 MeV"
  })
}

test "an unsaved review can be discarded, and is only listed if its form has gone"
    with scenarios, test_tabs {
  play(() => {
    (team, a) = team_with_a()
    var tab = open_review(team, a)
    tab.click("Green for Spacing")
    be_away(team, edit tab, :reload, () => {})
    expect tab.has_text(css("form"), "hasn't been saved")
    tab.click("Discard")
    be_away(team, edit tab, :reload, () => {})
    expect answers(tab) == [(none, "")] and not tab.is_visible("Discard")

    tab.click("Red for Spacing")
    tab.type("Reason for Spacing", "Too coarse")
    rita_id = id_of(team.admin, "rita")
    be_away(team, edit tab, :back, () => correct(team.eve, a, it => it.author_ids.push(rita_id)))
    expect not tab.is_visible("Save grades") and tab.screen().contains("Too coarse")
  })
}

type Place = Int where 0 <= it < 4
type Step = choose(Place, Grade) | explain(Place) | clear(Place) | away(Absence)
type Steps = List<Step> where it.size <= 10

test "a review comes back just as it was left, and is saved as it's shown" (
  saved: [Grade?; 4],
  steps: Steps,
  last: Absence,
) with scenarios, test_tabs {
  set_time_limit(120s)
  play(() => {
    (team, a) = team_with_a(four.map(it => it[..]))
    grade(team.rita, a, saved)
    var tab = open_review(team, a)
    var meant = answers(tab)
    for number, step in steps + [Step.away(last)] {
      match step {
        :choose(at, given) => {
          tab.click("{given.title} for {four[at]}")
          meant[at].0 = given
        }
        :explain(at) => if meant[at].0 is not none {
          meant[at].1 = "Reason {number}"
          tab.type("Reason for {four[at]}", meant[at].1)
        }
        :clear(at) => if meant[at].0 is not none {
          tab.click("Clear {four[at]}")
          meant[at] = (none, "")
        }
        :away(absence) => be_away(team, edit tab, absence, () => {})
      }

      expect answers(tab) == meant
    }

    tab.click("Save grades")
    if meant.find_where(((given, reason)) => given is some(:red) and reason == "") is some(at) {
      expect tab.is_visible("Say why {four[at]} is red.")
    } else {
      review = signed_in("rita").send(Server.reviews.mine(a)).review
      expect review.answers.map(it => (it.grade, Text(it.reason))) == meant
    }
  })
}

// ## Changes while the reviewer is away

table Change | stops: Bool | average: Str {
  nothing    | false       | "10.0 ± 1.0 MeV"
  label      | false       | "10.0 ± 1.0 MeV"
  value      | true        | "99.0 ± 1.0 MeV"
  unit       | true        | "10.0 ± 1.0 GeV"
}

fn make(team: Team, a: Str, change: Change) {
  match change {
    :nothing => {}
    :label => correct(team.eve, a, it => { it.label = "ALPHA" })
    :value => correct(team.eve, a, it => { it.measurement = measured("99 ± 1") })
    :unit => set_unit(team.eve, team.mass, "GeV")
  }
}

fn is_told(tab: BrowserTab) -> Bool {
  tab.texts(css(".form-error")).any(it => it.contains("changed"))
}

test "a green that comes back after a change is stopped once" with scenarios, test_tabs {
  (absence, change) = (each(Absence.reload, Absence.sign_in), each(Change.all))
  play(() => {
    (team, a) = team_with_a()
    var tab = open_review(team, a)
    tab.click("Green for Spacing")
    be_away(team, edit tab, absence, () => make(team, a, change))
    expect tab.is_checked("Green for Spacing")
    tab.click("Save grades")
    if change.stops {
      expect team.average() is none and is_told(tab)
      tab.click("Save grades")
    }

    expect team.average() == change.average and not is_told(tab)
  })
}

test "a double press doesn't get past the stop" with scenarios, test_tabs {
  (absence, is_by_key) = (each(Absence.reload, Absence.sign_in), each(false, true))
  play(() => {
    (team, a) = team_with_a()
    var tab = open_review(team, a)
    tab.click("Green for Spacing")
    be_away(team, edit tab, absence, () => make(team, a, :value))
    if is_by_key {
      tab.focus("Reason for Spacing")
      for _ in 0..2 { tab.press("enter") }
    } else {
      tab.double_click("Save grades")
    }

    wait(1s)
    expect team.average() is none and is_told(tab)
  })
}

test "a change that overtakes a press stops just that press" with scenarios, test_tabs {
  change = each(Change.value, Change.unit)
  play(() => {
    (team, a) = team_with_a()
    tab = open_review(team, a)
    tab.click("Green for Spacing")
    tab.set_network(:late_request(3s))
    tab.click("Save grades")
    tab.set_network(:ok)
    make(team, a, change)
    wait(5s)
    expect team.average() is none and is_told(tab)
    tab.click("Save grades")
    expect team.average() == change.average
  })
}

test "a form with nothing new in it doesn't confirm a grade across a sign-in"
    with scenarios, test_tabs {
  change = each(Change.value, Change.unit)
  play(() => {
    (team, a) = team_with_a()
    grade(team.rita, a, [:green])
    var tab = open_review(team, a)
    be_away(team, edit tab, :sign_in, () => make(team, a, change))
    tab.click("Save grades")
    expect team.average() is none and is_told(tab)
    tab.click("Save grades")
    expect team.average() == change.average
  })
}

// Which of the two happens depends on whether the form is drawn before the page hears of it.
test "if a criterion has gone too, all the other choices come back, or none and it says so"
    with scenarios, test_tabs {
  absence = each(Absence.all)
  play(() => {
    (team, a) = team_with_a(["Spacing", "Volume", "Pion mass"])
    var tab = open_review(team, a)
    for choice in ["Amber for Spacing", "Green for Volume", "Green for Pion mass"] {
      tab.click(choice)
    }

    volume = copy team.admin.send(Server.reviews.mine(a)).criteria[1]
    be_away(team, edit tab, absence, () => {
      team.admin.send(Server.criteria.delete(Seen.of(volume)))
      make(team, a, :value)
    })

    if tab.has_text(css("form"), "These couldn't be put back") {
      expect answers(tab) == [(none, ""), (none, "")]
      expect tab.texts(css(".draft")) == [
        "These couldn't be put back: Amber for Spacing Green for Volume Green for Pion mass Discard",
      ]
      return
    }

    expect answers(tab) == [(:amber, ""), (:green, "")]
    tab.click("Save grades")
    expect team.average() is none and is_told(tab)
    for _ in 0..2 { tab.click("Save grades") }
    expect grades_by(signed_in("rita"), a) == [:amber, :green]
  })
}

test "a green that's taken over from another tab is stopped too" with scenarios, test_tabs {
  play(() => {
    (team, a) = team_with_a()
    open_review(team, a).click("Green for Spacing")
    make(team, a, :value)
    tab = open_review(team, a)
    wait(5s)
    tab.click("Continue here")
    wait(5s)
    expect tab.is_checked("Green for Spacing")
    tab.click("Save grades")
    expect team.average() is none and is_told(tab)
    tab.click("Save grades")
    expect team.average() == "99.0 ± 1.0 MeV"
  })
}

test "numbers of any size come back as they were, so they stop nothing" with scenarios, test_tabs {
  play(() => {
    (team, a) = team_with_a()
    milc = team.add_source("MILC")
    var tab = open_review(team, a)
    for i, (value, size) in [
      ("-0.0", "1e-60"), ("0.1234567890123456789", "0.7"), ("1e60", "3e59"),
    ] {
      numbers = in_parts(value, [("stat", size, milc), ("sys", size, none)])
      correct(team.eve, a, it => { it.measurement = numbers })
      set_unit(team.eve, team.mass, if i == 0 { "" } else { " MeV\n" })
      tab.reload()
      tab.click(if i == 1 { "Amber for Spacing" } else { "Green for Spacing" })
      be_away(team, edit tab, :reload, () => {})
      tab.click("Save grades")
      expect team.average() is not none and not is_told(tab)
    }
  })
}

// There are only two values and two units, so a change often undoes an earlier one.
data Edition { is_99: Bool = false, is_gev: Bool = false }

fn publish(team: Team, a: Str, edition: Edition) {
  numbers = measured(if edition.is_99 { "99 ± 1" } else { "10 ± 1" })
  correct(team.eve, a, it => { it.measurement = numbers })
  set_unit(team.eve, team.mass, if edition.is_gev { "GeV" } else { "MeV" })
}

type Event = choose(Bool, Bool) | change(Edition) | away(Absence, Edition) | press
type Events = List<Event> where it.size <= 8

test "a press is stopped once if anything has changed since a grade was chosen, and not if nothing has" (
  events: Events,
) with scenarios, test_tabs {
  set_time_limit(120s)
  play(() => {
    (team, a) = team_with_a(["Spacing", "Volume"])
    var tab = open_review(team, a), now = Edition {}
    var saved: List<Grade?> = [none, none], meant: List<Grade?> = [none, none]

    // What each grade was chosen for, and what the form was opened for, since the last press.
    var chosen_for = [now, now], opened_for = now, has_changed = false
    for event in [Event.choose(true, true)] + events + [Event.press] {
      match event {
        :choose(is_first, is_green) => {
          (at, given) = (if is_first { 0 } else { 1 }, if is_green { Grade.green } else { :amber })
          tab.click("{given.title} for {four[at]}")
          if meant[at] != given { (meant[at], chosen_for[at]) = (given, now) }
        }
        :change(edition) | :away(_, edition) => {
          if event is :away(absence, _) {
            be_away(team, edit tab, absence, () => publish(team, a, edition))
            if absence is not :sign_in { opened_for = edition }
          } else {
            publish(team, a, edition)
            wait(5s)
          }

          (has_changed, now) = (has_changed or edition != now, edition)
        }
        :press => {
          line = team.last_line()
          tab.press_in("Save grades", "enter")
          wait(10s)  // Toasts would otherwise pile up over the form.
          if opened_for != now
              or [0, 1].any(at => meant[at] != saved[at] and chosen_for[at] != now) {
            expect is_told(tab)
          }

          if is_told(tab) { expect has_changed and team.last_line() == line } else { saved = meant }

          expect grades_by(signed_in("rita"), a) == saved
          (chosen_for, opened_for, has_changed) = ([now, now], now, false)
        }
      }
    }
  })
}
