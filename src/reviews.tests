import test_tabs { css }
import server/scenarios
import ./criteria
import ./helpers {
  add_quantity, correct, enter, entry, grade, grades_by, invited, new_clerk, paper, signed_in,
}
import ./main { play }
import ./reports
import ./results

test "a reviewer gives, changes and withdraws only their own grades" with scenarios {
  play(() => {
    (admin, (rita, _)) = (signed_in("admin"), invited("rita", :reviewer))
    id = enter(new_clerk(), add_quantity(admin), paper("A", 2020))
    grade(admin, id, [:green, :green])
    grade(rita, id, [:amber, none])
    expect grades_by(rita, id) == [:amber, none]
    grade(rita, id, [none, :red])
    expect grades_by(rita, id) == [none, :red] and grades_by(admin, id) == [:green, :green]
  })
}

test "neither a coauthor of any rank nor a plain member can grade" with scenarios {
  play(() => {
    (admin, (mo, _)) = (signed_in("admin"), invited("mo"))
    authors = [invited("ann", :reviewer), invited("bo", :editor), invited("cy", :admin)]
    id = enter(admin, add_quantity(admin), paper("A", 2020, by: authors.map(it => it.1)))
    for (author, _) in authors {
      expect grade(author, id, [:green]) fails e
        and e.message == "You coauthored this result, so you can't grade it."
    }

    expect grade(mo, id, [:green]) fails e and e.message == "Only a reviewer can grade a result."
  })
}

test "a result can't be graded on another quantity's criteria" with scenarios {
  play(() => {
    admin = signed_in("admin")
    id = enter(new_clerk(), add_quantity(admin), paper("A", 2020))
    other_id = enter(admin, add_quantity(admin, "Width"), paper("A", 2020))
    (sheet, other) =
      (admin.send(Server.reviews.mine(id)), admin.send(Server.reviews.mine(other_id)))
    saving = Server.reviews.save(Seen.of(sheet.subject), Edit.of(sheet.review, other.review))
    expect admin.send(saving) fails e and e.message == "Those aren't this result's criteria."
  })
}

test "an editor has no way to get rid of a red grade on their own result" with scenarios {
  play(() => {
    ((ed, ed_id), (rita, rita_id)) = (invited("ed", :editor), invited("rita", :reviewer))
    id = enter(ed, add_quantity(ed), paper("A", 2020, by: [ed_id]))
    grade(rita, id, [:red])

    spacing = copy ed.send(Server.reviews.mine(id)).criteria[0]
    expect ed.send(Server.criteria.delete(Seen.of(spacing))) fails e
      and e.message.contains("have been graded")
    expect ed.send(Server.results.delete(Seen.of(entry(ed, id)))) fails e
      and e.message.contains("has grades")
    expect correct(ed, id, it => it.author_ids.push(rita_id)) fails e
      and e.message.contains("set aside")
  })
}

test "an editor can't free a coauthor to grade their result" with scenarios {
  play(() => {
    ((ed, ed_id), (_, ann_id)) = (invited("ed", :editor), invited("ann", :reviewer))
    id = enter(ed, add_quantity(ed), paper("A", 2020, by: [ed_id, ann_id]))
    expect correct(ed, id, it => { it.author_ids = [ed_id] }) fails e
      and e.message.contains("Ask another editor")
  })
}

test "an editor can't set aside a red grade as they put their name on a result" with scenarios {
  play(() => {
    ((ed, ed_id), (rita, rita_id)) = (invited("ed", :editor), invited("rita", :reviewer))
    id = enter(ed, add_quantity(ed), paper("A", 2020))
    grade(rita, id, [:red])
    expect correct(ed, id, it => { it.author_ids = [ed_id, rita_id] }) fails e
      and e.message.contains("set aside")
  })
}

test "an editor can correct their own graded result, and name a coauthor who hasn't graded it"
    with scenarios {
  play(() => {
    ((ed, ed_id), (_, ann_id)) = (invited("ed", :editor), invited("ann", :reviewer))
    id = enter(ed, add_quantity(ed), paper("A", 2020, by: [ed_id]))
    grade(signed_in("admin"), id, [:red])
    corrected = paper("A", 2020, "11 ± 1", by: [ed_id, ann_id])
    correct(ed, id, it => { it = corrected })
    expect entry(ed, id).details == corrected
  })
}

test "an editor who has graded a result can still own up to it" with scenarios {
  play(() => {
    (ed, ed_id) = invited("ed", :editor)
    mass = add_quantity(ed)
    id = enter(new_clerk(), mass, paper("A", 2020))
    grade(ed, id, [:green, :green])
    correct(ed, id, it => it.author_ids.push(ed_id))
    expect ed.send(Server.reports.of_quantity(mass)).average is none
  })
}

test "a red grade needs a reason that can be seen, and a reason needs a grade" with scenarios {
  play(() => {
    admin = signed_in("admin")
    id = enter(new_clerk(), add_quantity(admin), paper("A", 2020))
    sheet = admin.send(Server.reviews.mine(id))
    cases: List<(Grade?, Remark, Text)> = [
      (:red, "\u{a0}", "Say why Spacing is red."),
      (:red, "\u{200b}\u{200c}\u{200d}\u{2060}\u{feff}", "Say why Spacing is red."),
      (none, "Too coarse.", "Choose a grade for Spacing, or clear its reason."),
    ]

    for (given, reason, refusal) in cases {
      var review = copy sheet.review
      review.answers[0].grade = given
      review.answers[0].reason = reason
      saving = Server.reviews.save(Seen.of(sheet.subject), Edit.of(sheet.review, review))
      expect admin.send(saving) fails e and e.message == refusal
    }
  })
}

// ## Through the page

test "a reviewer's grades move a result in and out of the average" with scenarios, test_tabs {
  play(() => {
    admin = signed_in("admin")
    id = enter(admin, add_quantity(admin), paper("A", 2020))
    tab = invited("rita", :reviewer).0.open_tab("/results/{id}")
    tab.click("Green for Spacing")
    tab.click("Amber for Volume")
    tab.click("Save grades")
    expect tab.is_visible("In the average") and tab.texts(css(".worst")) == ["Green", "Amber"]

    tab.click("Red for Volume")
    tab.click("Save grades")
    expect tab.is_visible("Say why Volume is red.")
    tab.type("Reason for Volume", "L is 1 fm.")
    tab.click("Save grades")
    expect tab.is_visible("Red on Volume")

    tab.reload()
    expect tab.is_checked("Red for Volume")
    tab.click("Clear Volume")
    tab.click("Save grades")
    expect tab.is_visible("Ungraded on Volume")
  })
}

test "a coauthor is told why they have no form, and a member has none" with scenarios, test_tabs {
  play(() => {
    (admin, (ann, ann_id)) = (signed_in("admin"), invited("ann", :reviewer))
    id = enter(admin, add_quantity(admin), paper("A", 2020, by: [ann_id]))
    (author, member) = (ann.open_tab("/results/{id}"), invited("mo").0.open_tab("/results/{id}"))
    expect author.is_visible("You coauthored this result, so you can't grade it.")
    for tab in [author, member] {
      expect not tab.is_visible("Save grades") and not tab.is_visible("Edit result")
    }
  })
}
