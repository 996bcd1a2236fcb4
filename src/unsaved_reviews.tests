// A review that has been chosen but not saved, when its page is left or its session ends.
import test_tabs { BrowserTab, css }
import server/scenarios { wait }
import ./helpers { grade }
import ./main { play }
import ./standing { Grade }
import ./team { Team, new_team }

const four: List<Text> = ["Spacing", "Volume", "Pion mass", "Matching"]

fn open_a(team: Team) -> BrowserTab { team.rita.open_tab("/results/{team.a}") }

// The grade and the reason that the form has for each criterion.
fn answers(tab: BrowserTab) -> List<(Grade?, Text)> {
  tab.texts(css(".answer h3")).map(name => {
    chosen = Grade.all.first_where(it => tab.is_checked("{it.title} for {name}"))
    (chosen, if chosen is none { Text("") } else { tab.value("Reason for {name}") })
  })
}

type Absence = back | reload

fn leave_and_return(tab: BrowserTab, absence: Absence) {
  match absence {
    :back => {
      tab.click("Mass")
      tab.back()
    }
    :reload => tab.reload()
  }

  wait(5s)
}

test "both of two changed grades come back, with any reason" with scenarios, test_tabs {
  (absence, reason) = (each(Absence.back, Absence.reload), each("", "Too small"))
  play(() => {
    team = new_team(["Spacing", "Volume"])
    grade(team.rita, team.a, [:green, :green])
    tab = open_a(team)
    tab.click("Amber for Spacing")
    tab.click("Red for Volume")
    if reason != "" { tab.type("Reason for Volume", reason) }
    leave_and_return(tab, absence)
    expect answers(tab) == [(:amber, ""), (:red, reason)]

    tab.click("Save grades")
    if reason == "" {
      expect tab.is_visible("Say why Volume is red.")
    } else {
      expect tab.is_visible("Red on Volume") and team.average() is none
    }
  })
}

test "all four greens of a first review come back" with scenarios, test_tabs {
  absence = each(Absence.back, Absence.reload)
  play(() => {
    team = new_team(four.map(it => it[..]))
    tab = open_a(team)
    for name in four { tab.click("Green for {name}") }
    leave_and_return(tab, absence)
    expect answers(tab).map(it => it.0) == [:green, :green, :green, :green]
    tab.click("Save grades")
    expect team.average() == "10.0 ± 1.0 MeV"
  })
}
