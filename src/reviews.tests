import test_tabs { BrowserTab, css }
import server/scenarios { TestClient, wait }
import ./criteria { Wording }
import ./helpers {
  add_quantity, correct, enter, entry, grade, grades_by, hand_in, invited, measured, new_clerk,
  paper, signed_in,
}
import ./main { play }
import ./reports
import ./results

test "a reviewer gives, changes and withdraws only their own grades" with scenarios {
  play(() => {
    (admin, (rita, _)) = (signed_in("admin"), invited("rita", :reviewer))
    id = enter(new_clerk(), add_quantity(admin), paper("A", 2020))
    grade(admin, id, [:green, :green])
    grade(rita, id, [:amber, none])
    expect grades_by(rita, id) == [:amber, none]
    grade(rita, id, [none, :red])
    expect grades_by(rita, id) == [none, :red] and grades_by(admin, id) == [:green, :green]
  })
}

test "neither a coauthor of any rank nor a plain member can grade" with scenarios {
  play(() => {
    (admin, (mo, _)) = (signed_in("admin"), invited("mo"))
    authors = [invited("ann", :reviewer), invited("bo", :editor), invited("cy", :admin)]
    id = enter(admin, add_quantity(admin), paper("A", 2020, by: authors.map(it => it.1)))
    for (author, _) in authors {
      expect grade(author, id, [:green]) fails e
        and e.message == "You coauthored this result, so you can't grade it."
    }

    expect grade(mo, id, [:green]) fails e and e.message == "Only a reviewer can grade a result."
  })
}

test "a sheet that's out of date isn't saved" with scenarios {
  play(() => {
    (admin, (rita, rita_id)) = (signed_in("admin"), invited("rita", :reviewer))
    id = enter(admin, add_quantity(admin), paper("A", 2020))

    var sheet = rita.send(Server.reviews.mine(id))
    correct(admin, id, it => { it.measurement = measured("10 ± 0.1") })
    expect hand_in(rita, sheet, [:green]) fails e and e.message.contains("numbers have changed")

    sheet = rita.send(Server.reviews.mine(id))
    grade(rita, id, [:red])
    expect hand_in(rita, sheet, [:green]) fails e and e.message.contains("changed")

    sheet = rita.send(Server.reviews.mine(id))
    correct(admin, id, it => it.author_ids.push(rita_id))
    expect hand_in(rita, sheet, [:green]) fails e and e.message.contains("You coauthored")
    expect grades_by(rita, id) == [:red, none]
  })
}

test "a result can't be graded on another quantity's criteria" with scenarios {
  play(() => {
    admin = signed_in("admin")
    id = enter(new_clerk(), add_quantity(admin), paper("A", 2020))
    other_id = enter(admin, add_quantity(admin, "Width"), paper("A", 2020))
    (sheet, other) =
      (admin.send(Server.reviews.mine(id)), admin.send(Server.reviews.mine(other_id)))
    saving = Server.reviews.save(Seen.of(sheet.subject), Edit.of(sheet.review, other.review))
    expect admin.send(saving) fails e and e.message == "Those aren't this result's criteria."
  })
}

test "an editor has no way to get rid of a red grade on their own result" with scenarios {
  play(() => {
    ((ed, ed_id), (rita, rita_id)) = (invited("ed", :editor), invited("rita", :reviewer))
    id = enter(ed, add_quantity(ed), paper("A", 2020, by: [ed_id]))
    grade(rita, id, [:red])

    spacing = copy ed.send(Server.reviews.mine(id)).criteria[0]
    expect ed.send(Server.criteria.delete(Seen.of(spacing))) fails e
      and e.message.contains("have been graded")
    expect ed.send(Server.results.delete(Seen.of(entry(ed, id)))) fails e
      and e.message.contains("has grades")
    expect correct(ed, id, it => it.author_ids.push(rita_id)) fails e
      and e.message.contains("set aside")
  })
}

test "an editor can't free a coauthor to grade their result" with scenarios {
  play(() => {
    ((ed, ed_id), (_, ann_id)) = (invited("ed", :editor), invited("ann", :reviewer))
    id = enter(ed, add_quantity(ed), paper("A", 2020, by: [ed_id, ann_id]))
    expect correct(ed, id, it => { it.author_ids = [ed_id] }) fails e
      and e.message.contains("Ask another editor")
  })
}

test "an editor can't set aside a red grade as they put their name on a result" with scenarios {
  play(() => {
    ((ed, ed_id), (rita, rita_id)) = (invited("ed", :editor), invited("rita", :reviewer))
    id = enter(ed, add_quantity(ed), paper("A", 2020))
    grade(rita, id, [:red])
    expect correct(ed, id, it => { it.author_ids = [ed_id, rita_id] }) fails e
      and e.message.contains("set aside")
  })
}

test "an editor can correct their own graded result, and name a coauthor who hasn't graded it"
    with scenarios {
  play(() => {
    ((ed, ed_id), (_, ann_id)) = (invited("ed", :editor), invited("ann", :reviewer))
    id = enter(ed, add_quantity(ed), paper("A", 2020, by: [ed_id]))
    grade(signed_in("admin"), id, [:red])
    corrected = paper("A", 2020, "11 ± 1", by: [ed_id, ann_id])
    correct(ed, id, it => { it = corrected })
    expect entry(ed, id).details == corrected
  })
}

test "an editor who has graded a result can still own up to it" with scenarios {
  play(() => {
    (ed, ed_id) = invited("ed", :editor)
    mass = add_quantity(ed)
    id = enter(new_clerk(), mass, paper("A", 2020))
    grade(ed, id, [:green, :green])
    correct(ed, id, it => it.author_ids.push(ed_id))
    expect ed.send(Server.reports.of_quantity(mass)).average is none
  })
}

test "a red grade needs a reason that can be seen, and a reason needs a grade" with scenarios {
  play(() => {
    admin = signed_in("admin")
    id = enter(new_clerk(), add_quantity(admin), paper("A", 2020))
    sheet = admin.send(Server.reviews.mine(id))
    cases: List<(Grade?, Remark, Text)> = [
      (:red, "\u{a0}", "Say why Spacing is red."),
      (:red, "\u{200b}\u{200c}\u{200d}\u{2060}\u{feff}", "Say why Spacing is red."),
      (none, "Too coarse.", "Choose a grade for Spacing, or clear its reason."),
    ]

    for (given, reason, refusal) in cases {
      var review = copy sheet.review
      review.answers[0].grade = given
      review.answers[0].reason = reason
      saving = Server.reviews.save(Seen.of(sheet.subject), Edit.of(sheet.review, review))
      expect admin.send(saving) fails e and e.message == refusal
    }
  })
}

// ## Through the page

test "a reviewer's grades move a result in and out of the average" with scenarios, test_tabs {
  play(() => {
    admin = signed_in("admin")
    id = enter(admin, add_quantity(admin), paper("A", 2020))
    tab = invited("rita", :reviewer).0.open_tab("/results/{id}")
    tab.click("Green for Spacing")
    tab.click("Amber for Volume")
    tab.click("Save grades")
    expect tab.is_visible("In the average") and tab.texts(css(".worst")) == ["Green", "Amber"]

    tab.click("Red for Volume")
    tab.click("Save grades")
    expect tab.is_visible("Say why Volume is red.")
    tab.type("Reason for Volume", "L is 1 fm.")
    tab.click("Save grades")
    expect tab.is_visible("Red on Volume")

    tab.reload()
    expect tab.is_checked("Red for Volume")
    tab.click("Clear Volume")
    tab.click("Save grades")
    expect tab.is_visible("Ungraded on Volume")
  })
}

test "a coauthor is told why they have no form, and a member has none" with scenarios, test_tabs {
  play(() => {
    (admin, (ann, ann_id)) = (signed_in("admin"), invited("ann", :reviewer))
    id = enter(admin, add_quantity(admin), paper("A", 2020, by: [ann_id]))
    (author, member) = (ann.open_tab("/results/{id}"), invited("mo").0.open_tab("/results/{id}"))
    expect author.is_visible("You coauthored this result, so you can't grade it.")
    for tab in [author, member] {
      expect not tab.is_visible("Save grades") and not tab.is_visible("Edit result")
    }
  })
}

test "a reviewer is stopped once if the numbers change as they look" with scenarios, test_tabs {
  play(() => {
    (admin, (rita, _)) = (signed_in("admin"), invited("rita", :reviewer))
    id = enter(admin, add_quantity(admin), paper("A", 2020))
    grade(rita, id, [:green, :green])
    tab = rita.open_tab("/results/{id}")
    correct(admin, id, it => { it.measurement = measured("11 ± 1") })
    wait(5s)
    expect tab.count(css(".set-aside")) == 2 and tab.has_text(css("form"), "have been corrected")

    tab.click("Save grades")
    expect tab.has_text(css("body"), "has changed") and tab.is_visible("Awaiting grades")
    tab.click("Save grades")
    expect tab.is_visible("In the average") and tab.count(css(".set-aside")) == 0
  })
}

test "a criterion that's added during a review doesn't lose the reviewer's choices"
    with scenarios, test_tabs {
  play(() => {
    (admin, (rita, _)) = (signed_in("admin"), invited("rita", :reviewer))
    mass = add_quantity(admin)
    id = enter(admin, mass, paper("A", 2020))
    tab = rita.open_tab("/results/{id}")
    tab.click("Amber for Spacing")
    _ = admin.send(Server.criteria.add(mass, Wording { name: "Pion mass" }))
    wait(5s)
    tab.click("Green for Pion mass")
    tab.click("Save grades")
    expect grades_by(rita, id) == [none, none, none]
    tab.click("Keep mine")
    tab.click("Save grades")
    expect grades_by(rita, id) == [:amber, none, :green]
  })
}

test "a review can be saved after a criterion that it grades is deleted" with scenarios, test_tabs {
  play(() => {
    (admin, (rita, _)) = (signed_in("admin"), invited("rita", :reviewer))
    id = enter(admin, add_quantity(admin), paper("A", 2020))
    tab = rita.open_tab("/results/{id}")
    tab.click("Green for Spacing")
    tab.click("Amber for Volume")
    admin.send(Server.criteria.delete(Seen.of(admin.send(Server.reviews.mine(id)).criteria[1])))
    wait(5s)
    save_insisting(tab)
    expect grades_by(rita, id) == [:green]
  })
}

test "however the criteria change under a form, the choices that still apply are saved"
    with scenarios, test_tabs {
  set_time_limit(120s)
  (deleted, adds_one, is_noticed) =
    (each(none, some(0), some(1)), each(false, true), each(false, true))
  play(() => {
    (admin, (rita, _)) = (signed_in("admin"), invited("rita", :reviewer))
    mass = add_quantity(admin)
    id = enter(admin, mass, paper("A", 2020))
    tab = rita.open_tab("/results/{id}")
    tab.click("Green for Spacing")
    tab.click("Amber for Volume")
    if not is_noticed { tab.set_network(:offline) }

    var chosen: List<Grade?> = [:green, :amber]
    if deleted is some(at) {
      admin.send(Server.criteria.delete(Seen.of(admin.send(Server.reviews.mine(id)).criteria[at])))
      _ = chosen.remove(at)
    }

    if adds_one {
      _ = admin.send(Server.criteria.add(mass, Wording { name: "Pion mass" }))
      chosen.push(none)
    }

    wait(5s)
    tab.set_network(:ok)
    save_insisting(tab)
    expect grades_by(rita, id) == chosen
  })
}

// The first press is stopped by someone else's change, and the form may then ask whose to keep.
fn save_insisting(tab: BrowserTab) {
  tab.click("Save grades")
  if tab.is_visible("Keep mine") { tab.click("Keep mine") }
  tab.click("Save grades")
}
