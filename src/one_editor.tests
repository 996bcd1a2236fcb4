// The ways in which one editor might try to move an average alone.
import test_tabs { css }
import server/scenarios { TestClient, kill, start, wait }
import ./helpers {
  add_quantity, correct, enter, grade, hand_in, invited, measured, paper, set_unit, signed_in,
}
import ./history
import ./main { play }
import ./queue
import ./reports
import ./reviews
import ./standing { Grade }
import ./team { Team, team_with_a }

// ## Naming a reviewer as an author

test "a red goes on counting when its reviewer is named as an author" with scenarios, test_tabs {
  play(() => {
    (team, a) = team_with_a()
    (sam, sam_id) = invited("Sam", :reviewer)
    Team { admin, eve, rita, mass } = team
    grade(rita, a, [:green])
    b = enter(admin, mass, paper("B", 2021, "20 ± 1"))
    grade(rita, b, [:green])
    grade(sam, b, [:red])
    correct(eve, b, it => it.author_ids.push(sam_id))
    expect team.average() == "10.0 ± 1.0 MeV"

    tab = eve.open_tab("/quantities/{mass}")
    expect tab.texts(css(".is-red .reason, .objection")) == ["Red on Spacing", "“Too coarse.”"]
    tab.click("B")
    expect tab.texts(css(".opinion p")) == ["Rita", "Sam · Too coarse."]
    expect tab.count(css(".set-aside")) == 0

    expect grade(sam, b, [none]) fails e and e.message.contains("You coauthored")
    correct(eve, b, it => it.author_ids.clear())
    grade(sam, b, [none])
    expect team.average() == "15.00 ± 0.71 MeV"
  })
}

// ## Grading one's own numbers

const own_numbers = "You entered this result or changed its numbers, so you can't grade it."

fn work_of(member: TestClient) -> List<Text> {
  tasks = member.send(Server.queue.mine())
  (tasks.waiting + tasks.others).map(it => Text(it.rated.details.label))
}

test "nobody grades a result that they entered" with scenarios, test_tabs {
  play(() => {
    (team, a) = team_with_a()
    Team { admin, eve, rita, mass } = team
    grade(rita, a, [:green])
    b = enter(eve, mass, paper("B", 2021, "20 ± 1"))
    expect grade(eve, b, [:green]) fails e and e.message == own_numbers
    tab = eve.open_tab("/results/{b}")
    expect tab.is_visible(own_numbers) and not tab.is_visible("Save grades")

    kill()
    start([])
    expect work_of(eve) == ["A"]
    for given in Grade.all {
      expect grade(eve, b, [given]) fails e and e.message == own_numbers
    }

    expect grade(admin, a, [:green]) fails e and e.message == own_numbers
    grade(rita, b, [:green])
    expect team.average() == "15.00 ± 0.71 MeV"
  })
}

test "nobody grades a result whose numbers they have ever changed" with scenarios {
  play(() => {
    (team, a) = team_with_a()
    Team { admin, eve, rita, mass } = team
    grade(rita, a, [:green])
    correct(eve, a, it => { it = paper("ALPHA", 2020, "10.0 ± 1") })
    grade(eve, a, [:green])

    for (editor, numbers) in [(copy eve, "20 ± 1"), (admin, "21 ± 1")] {
      correct(editor, a, it => { it.measurement = measured(numbers) })
      for given in Grade.all {
        expect grade(eve, a, [given]) fails e and e.message == own_numbers
      }

      expect work_of(eve).is_empty() and team.average() is none
    }

    grade(rita, a, [:green])
    expect team.average() == "21.0 ± 1.0 MeV"
  })
}

test "withdrawing one grade from numbers that one has changed doesn't confirm another"
    with scenarios {
  play(() => {
    (admin, (ed, _)) = (signed_in("admin"), invited("ed", :editor))
    mass = add_quantity(admin)
    a = enter(admin, mass, paper("A", 2020, "10 ± 1"))
    grade(ed, a, [:green, :red])
    correct(ed, a, it => { it.measurement = measured("20 ± 1") })
    expect grade(ed, a, [:green, :red]) fails e and e.message == own_numbers
    expect grade(ed, a, [:amber, none]) fails e and e.message == own_numbers
    grade(ed, a, [:green, none])
    expect grade(ed, a, [:green, none]) fails e and e.message == own_numbers

    report = ed.send(Server.reports.of_quantity(mass))
    expect report.results[0].grades == [none, none] and report.average is none
    expect ed.send(Server.history.list(mass, "")).lines[0].what
      == "withdrew their red on Volume for A"
  })
}

test "an editor who has changed the numbers withdraws their grades one at a time"
    with scenarios, test_tabs {
  play(() => {
    (admin, (ed, ed_id)) = (signed_in("admin"), invited("ed", :editor))
    a = enter(admin, add_quantity(admin), paper("A", 2020, "10 ± 1"))
    grade(ed, a, [:green, :red])
    correct(ed, a, it => { it.measurement = measured("20 ± 1") })

    tab = ed.open_tab("/results/{a}")
    expect tab.is_visible(own_numbers) and not tab.is_visible("Save grades")
    tab.click("Withdraw Volume")
    tab.click(css("dialog .danger"))
    expect tab.texts(css(".worst")) == ["Ungraded", "Ungraded"]
    expect tab.texts(css(".refusal h3")) == ["Spacing"]

    correct(admin, a, it => it.author_ids.push(ed_id))
    tab.reload()
    expect not tab.is_visible("Withdraw Spacing")
    correct(admin, a, it => it.author_ids.clear())
    tab.reload()
    tab.click("Withdraw Spacing")
    tab.click(css("dialog .danger"))
    expect tab.count(css(".opinion")) == 0 and tab.count(css(".refusal button")) == 0
  })
}

// ## Changing the unit

test "a change of unit suspends a green until it's confirmed or the unit is changed back"
    with scenarios {
  play(() => {
    (team, a) = team_with_a()
    (sam, _) = invited("Sam", :reviewer)
    Team { admin, eve, rita, mass } = team
    grade(rita, a, [:green])
    grade(sam, enter(admin, mass, paper("B", 2021, "20 ± 1")), [:red])
    sheet = rita.send(Server.reviews.mine(a))
    set_unit(eve, mass, "GeV")
    expect team.average() is none
    expect rita.send(Server.queue.mine()).waiting.map(it => it.result_id) == [a]
    expect eve.send(Server.reports.of_quantity(mass)).results[0].status is :red
    expect hand_in(rita, sheet, [:green]) fails e
      and e.message
        == "The unit has changed from “MeV” to “GeV”. Check your grades, and save again."

    set_unit(eve, mass, "MeV")
    expect team.average() == "10.0 ± 1.0 MeV"
    set_unit(eve, mass, "GeV")
    grade(rita, a, [:green])
    expect team.average() == "10.0 ± 1.0 GeV"
    grade(eve, a, [:amber])
  })
}

test "each reason says that the unit changed" with scenarios, test_tabs {
  play(() => {
    (team, a) = team_with_a()
    Team { eve, rita, mass, .. } = team
    grade(rita, a, [:green])
    set_unit(eve, mass, "GeV")
    tab = rita.open_tab("/quantities/{mass}")
    expect tab.texts(css(".reason")) == ["Ungraded on Spacing (the unit changed after grading)"]
    tab.visit("/to-grade")
    expect tab.texts(css(".waiting a, .waiting .warning")) == ["A", "Unit changed"]

    correct(eve, a, it => { it.measurement = measured("0.010 ± 0.001") })
    wait(5s)
    expect tab.texts(css(".waiting .warning")) == ["Numbers corrected", "Unit changed"]
    tab.click("A")
    expect tab.texts(css(".opinion small, form .alert")) == [
      "Given for 10 ± 1 MeV before the unit changed, and not counted until it's confirmed.",
      "The unit has changed since you graded this as 10 ± 1 MeV. Save your grades again to confirm them.",
    ]
    tab.click("Save grades")
    expect team.average() == "0.0100 ± 0.0010 GeV" and tab.count(css("form .alert")) == 0
  })
}

test "an editor is warned just when a change of unit would suspend grades"
    with scenarios, test_tabs {
  play(() => {
    (team, a) = team_with_a()
    (sam, _) = invited("Sam", :reviewer)
    Team { admin, eve, rita, mass } = team
    grade(rita, a, [:green])
    b = enter(admin, mass, paper("B", 2021, "20 ± 1"))
    grade(rita, b, [:amber])
    grade(sam, b, [:red])
    (tab, warning) = (eve.open_tab("/quantities/{mass}"), css("dialog .alert"))
    tab.click("Edit quantity")
    tab.type("Name", "Charm mass")
    expect not tab.is_visible(warning)
    tab.type("Unit", "GeV")
    expect tab.has_text(warning, "Changing the unit suspends 2 green or amber grades.")
    tab.click("Save")
    expect team.average() is none

    tab.click("Edit quantity")
    tab.type("Unit", "MeV")
    expect not tab.is_visible(warning)
    tab.click("Save")
    expect team.average() == "10.0 ± 1.0 MeV"
  })
}
