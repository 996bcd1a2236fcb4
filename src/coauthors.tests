// What naming someone as an author does to their grades, and who may change a result's authors.
import calls { Seen }
import test_tabs { css }
import server/scenarios
import ./criteria
import ./helpers {
  add_quantity, correct, enter, entry, grade, invited, new_clerk, paper, signed_in, verdicts,
}
import ./main { play }
import ./reports
import ./results
import ./reviews
import ./team { Team, team_with_a }

test "a reviewer's greens don't count while they're named as an author" with scenarios {
  play(() => {
    (ed, (rita, rita_id)) = (signed_in("admin"), invited("rita", :reviewer))
    mass = add_quantity(ed)
    id = enter(ed, mass, paper("A", 2020))
    grade(rita, id, [:green, :green])
    correct(ed, id, it => it.author_ids.push(rita_id))
    expect verdicts(ed, mass) == ["Ungraded on every criterion"]
    correct(ed, id, it => it.author_ids.clear())
    expect verdicts(ed, mass) == ["100.0% of the weight"]
  })
}

test "a red goes on counting when its reviewer is named as an author" with scenarios, test_tabs {
  play(() => {
    (team, a) = team_with_a()
    (sam, sam_id) = invited("Sam", :reviewer)
    Team { admin, eve, rita, mass } = team
    grade(rita, a, [:green])
    b = enter(admin, mass, paper("B", 2021, "20 ± 1"))
    grade(rita, b, [:green])
    grade(sam, b, [:red])
    correct(eve, b, it => it.author_ids.push(sam_id))
    expect team.average() == "10.0 ± 1.0 MeV"

    tab = eve.open_tab("/quantities/{mass}")
    expect tab.texts(css(".is-red .reason, .objection")) == ["Red on Spacing", "“Too coarse.”"]
    tab.click("B")
    expect tab.texts(css(".opinion p")) == ["Rita", "Sam · Too coarse."]
    expect tab.count(css(".set-aside")) == 0

    expect grade(sam, b, [none]) fails e and e.message.contains("You coauthored")
    correct(eve, b, it => it.author_ids.clear())
    grade(sam, b, [none])
    expect team.average() == "15.00 ± 0.71 MeV"
  })
}

test "an editor who has graded a result can still own up to it" with scenarios {
  play(() => {
    (ed, ed_id) = invited("ed", :editor)
    mass = add_quantity(ed)
    id = enter(new_clerk(), mass, paper("A", 2020))
    grade(ed, id, [:green, :green])
    correct(ed, id, it => it.author_ids.push(ed_id))
    expect ed.send(Server.reports.of_quantity(mass)).average is none
  })
}

// ## An editor's own result

test "only another editor can take an editor's name off a result" with scenarios {
  play(() => {
    (ed, ed_id) = invited("ed", :editor)
    id = enter(ed, add_quantity(ed), paper("A", 2020, by: [ed_id]))
    expect correct(ed, id, it => it.author_ids.clear()) fails e
      and e.message.contains("Ask another editor")
    correct(signed_in("admin"), id, it => it.author_ids.clear())
    expect entry(ed, id).details.author_ids.is_empty()
  })
}

test "an editor can't free a coauthor to grade their result" with scenarios {
  play(() => {
    ((ed, ed_id), (_, ann_id)) = (invited("ed", :editor), invited("ann", :reviewer))
    id = enter(ed, add_quantity(ed), paper("A", 2020, by: [ed_id, ann_id]))
    expect correct(ed, id, it => { it.author_ids = [ed_id] }) fails e
      and e.message.contains("Ask another editor")
  })
}

test "an editor can't name a result's reviewer as an author in the edit that names themselves"
    with scenarios {
  play(() => {
    ((ed, ed_id), (rita, rita_id)) = (invited("ed", :editor), invited("rita", :reviewer))
    id = enter(ed, add_quantity(ed), paper("A", 2020))
    grade(rita, id, [:red])
    expect correct(ed, id, it => { it.author_ids = [ed_id, rita_id] }) fails e
      and e.message.contains("set aside")
  })
}

test "an editor has no way to get rid of a red grade on their own result" with scenarios {
  play(() => {
    ((ed, ed_id), (rita, rita_id)) = (invited("ed", :editor), invited("rita", :reviewer))
    id = enter(ed, add_quantity(ed), paper("A", 2020, by: [ed_id]))
    grade(rita, id, [:red])

    spacing = copy ed.send(Server.reviews.mine(id)).criteria[0]
    expect ed.send(Server.criteria.delete(Seen.of(spacing))) fails e
      and e.message.contains("have been graded")
    expect ed.send(Server.results.delete(Seen.of(entry(ed, id)))) fails e
      and e.message.contains("has grades")
    expect correct(ed, id, it => it.author_ids.push(rita_id)) fails e
      and e.message.contains("set aside")
  })
}

test "an editor can correct their own graded result, and name a coauthor who hasn't graded it"
    with scenarios {
  play(() => {
    ((ed, ed_id), (_, ann_id)) = (invited("ed", :editor), invited("ann", :reviewer))
    id = enter(ed, add_quantity(ed), paper("A", 2020, by: [ed_id]))
    grade(signed_in("admin"), id, [:red])
    corrected = paper("A", 2020, "11 ± 1", by: [ed_id, ann_id])
    correct(ed, id, it => { it = corrected })
    expect entry(ed, id).details == corrected
  })
}
