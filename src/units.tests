// What a change of a quantity's unit does to its grades. stops.tests has what it does to an open
// form.
import test_tabs { css }
import server/scenarios { wait }
import ./helpers { correct, enter, grade, hand_in, invited, measured, paper, set_unit }
import ./main { play }
import ./queue
import ./reports
import ./reviews
import ./team { Team, team_with_a }

test "a change of unit suspends a green until it's confirmed or the unit is changed back"
    with scenarios {
  play(() => {
    (team, a) = team_with_a()
    (sam, _) = invited("Sam", :reviewer)
    Team { admin, eve, rita, mass } = team
    grade(rita, a, [:green])
    grade(sam, enter(admin, mass, paper("B", 2021, "20 ± 1")), [:red])
    sheet = rita.send(Server.reviews.mine(a))
    set_unit(eve, mass, "GeV")
    expect team.average() is none
    expect rita.send(Server.queue.mine()).waiting.map(it => it.result_id) == [a]
    expect eve.send(Server.reports.of_quantity(mass)).results[0].status is :red
    expect hand_in(rita, sheet, [:green]) fails e
      and e.message
        == "The unit has changed from “MeV” to “GeV”. Check your grades, and save again."

    set_unit(eve, mass, "MeV")
    expect team.average() == "10.0 ± 1.0 MeV"
    set_unit(eve, mass, "GeV")
    grade(rita, a, [:green])
    expect team.average() == "10.0 ± 1.0 GeV"
    grade(eve, a, [:amber])
  })
}

test "each reason says that the unit changed" with scenarios, test_tabs {
  play(() => {
    (team, a) = team_with_a()
    Team { eve, rita, mass, .. } = team
    grade(rita, a, [:green])
    set_unit(eve, mass, "GeV")
    tab = rita.open_tab("/quantities/{mass}")
    expect tab.texts(css(".reason")) == ["Ungraded on Spacing (the unit changed after grading)"]
    tab.visit("/to-grade")
    expect tab.texts(css(".waiting a, .waiting .warning")) == ["A", "Unit changed"]

    correct(eve, a, it => { it.measurement = measured("0.010 ± 0.001") })
    wait(5s)
    expect tab.texts(css(".waiting .warning")) == ["Numbers corrected", "Unit changed"]
    tab.click("A")
    expect tab.texts(css(".opinion small, form .alert")) == [
      "Given for 10 ± 1 MeV before the unit changed, and not counted until it's confirmed.",
      "The unit has changed since you graded this as 10 ± 1 MeV. Save your grades again to confirm them.",
    ]
    tab.click("Save grades")
    expect team.average() == "0.0100 ± 0.0010 GeV" and tab.count(css("form .alert")) == 0
  })
}

test "an editor is warned just when a change of unit would suspend grades"
    with scenarios, test_tabs {
  play(() => {
    (team, a) = team_with_a()
    (sam, _) = invited("Sam", :reviewer)
    Team { admin, eve, rita, mass } = team
    grade(rita, a, [:green])
    b = enter(admin, mass, paper("B", 2021, "20 ± 1"))
    grade(rita, b, [:amber])
    grade(sam, b, [:red])
    (tab, warning) = (eve.open_tab("/quantities/{mass}"), css("dialog .alert"))
    tab.click("Edit quantity")
    tab.type("Name", "Charm mass")
    expect not tab.is_visible(warning)
    tab.type("Unit", "GeV")
    expect tab.has_text(warning, "Changing the unit suspends 2 green or amber grades.")
    tab.click("Save")
    expect team.average() is none

    tab.click("Edit quantity")
    tab.type("Unit", "MeV")
    expect not tab.is_visible(warning)
    tab.click("Save")
    expect team.average() == "10.0 ± 1.0 MeV"
  })
}
