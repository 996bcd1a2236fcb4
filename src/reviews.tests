// Who may give and withdraw a grade, and what a review has to have.
import test_tabs { css }
import server/scenarios
import ./helpers {
  add_quantity, enter, grade, grades_by, id_of, invited, measured, new_clerk, paper, signed_in,
  verdicts,
}
import ./main { play }
import ./people
import ./reports
import ./team { team_with_a }

test "a reviewer gives, changes and withdraws only their own grades" with scenarios {
  play(() => {
    (admin, (rita, _)) = (signed_in("admin"), invited("rita", :reviewer))
    id = enter(new_clerk(), add_quantity(admin), paper("A", 2020))
    grade(admin, id, [:green, :green])
    grade(rita, id, [:amber, none])
    expect grades_by(rita, id) == [:amber, none]
    grade(rita, id, [none, :red])
    expect grades_by(rita, id) == [none, :red] and grades_by(admin, id) == [:green, :green]
  })
}

test "neither a coauthor of any rank nor a plain member can grade" with scenarios {
  play(() => {
    (admin, (mo, _)) = (signed_in("admin"), invited("mo"))
    authors = [invited("ann", :reviewer), invited("bo", :editor), invited("cy", :admin)]
    id = enter(admin, add_quantity(admin), paper("A", 2020, by: authors.map(it => it.1)))
    for (author, _) in authors {
      expect grade(author, id, [:green]) fails e
        and e.message == "You coauthored this result, so you can't grade it."
    }

    expect grade(mo, id, [:green]) fails e and e.message == "Only a reviewer can grade a result."
  })
}

test "a result can't be graded on another quantity's criteria" with scenarios {
  play(() => {
    admin = signed_in("admin")
    id = enter(new_clerk(), add_quantity(admin), paper("A", 2020))
    other_id = enter(admin, add_quantity(admin, "Width"), paper("A", 2020))
    (sheet, other) =
      (admin.send(Server.reviews.mine(id)), admin.send(Server.reviews.mine(other_id)))
    saving = Server.reviews.save(Seen.of(sheet.subject), Edit.of(sheet.review, other.review))
    expect admin.send(saving) fails e and e.message == "Those aren't this result's criteria."
  })
}

test "a red grade needs a reason that can be seen, and a reason needs a grade" with scenarios {
  play(() => {
    admin = signed_in("admin")
    id = enter(new_clerk(), add_quantity(admin), paper("A", 2020))
    sheet = admin.send(Server.reviews.mine(id))
    cases: List<(Grade?, Remark, Text)> = [
      (:red, "\u{a0}", "Say why Spacing is red."),
      (:red, "\u{200b}\u{200c}\u{200d}\u{2060}\u{feff}", "Say why Spacing is red."),
      (none, "Too coarse.", "Choose a grade for Spacing, or clear its reason."),
    ]

    for (given, reason, refusal) in cases {
      var review = copy sheet.review
      review.answers[0].grade = given
      review.answers[0].reason = reason
      saving = Server.reviews.save(Seen.of(sheet.subject), Edit.of(sheet.review, review))
      expect admin.send(saving) fails e and e.message == refusal
    }
  })
}

test "a reviewer who is demoted can't grade, but their grades stand" with scenarios {
  play(() => {
    (admin, (rita, rita_id)) = (signed_in("admin"), invited("rita", :reviewer))
    mass = add_quantity(admin)
    id = enter(admin, mass, paper("A", 2020))
    grade(rita, id, [:red, :green])
    admin.send(Server.people.set_role(rita_id, :member))
    expect grade(rita, id, [:green, :green]) fails e and e.kind is :forbidden
    expect admin.send(Server.reports.of_quantity(mass)).results[0].status is :red
  })
}

test "grades stand when their reviewers' accounts are disabled" with scenarios {
  play(() => {
    (team, a) = team_with_a()
    grade(team.rita, a, [:green])
    b = team.enter_graded(:green, "B", measured("20 ± 1"))
    grade(invited("Sam", :reviewer).0, b, [:red])
    for name in ["rita", "sam"] {
      team.admin.send(Server.people.set_disabled(id_of(team.admin, name), true))
    }

    for is_green_by_eve in [false, true] {
      if is_green_by_eve { grade(team.eve, b, [:green]) }
      expect team.average() == "10.0 ± 1.0 MeV"
      expect verdicts(team.eve, team.mass) == ["Red on Spacing", "100.0% of the weight"]
    }
  })
}

// ## Through the page

test "a reviewer's grades move a result in and out of the average" with scenarios, test_tabs {
  play(() => {
    admin = signed_in("admin")
    id = enter(admin, add_quantity(admin), paper("A", 2020))
    tab = invited("rita", :reviewer).0.open_tab("/results/{id}")
    tab.click("Green for Spacing")
    tab.click("Amber for Volume")
    tab.click("Save grades")
    expect tab.is_visible("In the average") and tab.texts(css(".worst")) == ["Green", "Amber"]

    tab.click("Red for Volume")
    tab.click("Save grades")
    expect tab.is_visible("Say why Volume is red.")
    tab.type("Reason for Volume", "L is 1 fm.")
    tab.click("Save grades")
    expect tab.is_visible("Red on Volume")

    tab.reload()
    expect tab.is_checked("Red for Volume")
    tab.click("Clear Volume")
    tab.click("Save grades")
    expect tab.is_visible("Ungraded on Volume")
  })
}

test "a coauthor is told why they have no form, and a member has none" with scenarios, test_tabs {
  play(() => {
    (admin, (ann, ann_id)) = (signed_in("admin"), invited("ann", :reviewer))
    id = enter(admin, add_quantity(admin), paper("A", 2020, by: [ann_id]))
    (author, member) = (ann.open_tab("/results/{id}"), invited("mo").0.open_tab("/results/{id}"))
    expect author.is_visible("You coauthored this result, so you can't grade it.")
    for tab in [author, member] {
      expect not tab.is_visible("Save grades") and not tab.is_visible("Edit result")
    }
  })
}
