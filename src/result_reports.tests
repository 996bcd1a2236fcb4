import test_tabs { css }
import server/scenarios
import ./helpers { add_quantity, correct, enter, grade, invited, new_clerk, paper, signed_in }
import ./main { play }
import ./team { reviewed_quantity }

test "a result shows who graded it and why, and its line of updates" with scenarios, test_tabs {
  play(() => {
    mass = reviewed_quantity()
    tab = signed_in("ann").open_tab("/quantities/{mass}")
    tab.click("Delhi")
    expect tab.texts(css(".standing dd")) == ["30 ± 0.5 MeV", "Graded red", "Red on Volume"]
    expect tab.texts(css(".worst")) == ["Green", "Red"]
    expect tab.texts(css(".opinion p")) == ["Admin", "Admin", "rita · Too coarse."]
    expect tab.texts(css(".opinion:has(.red) p")) == ["rita · Too coarse."]

    tab.click("Bern")
    expect tab.texts(css(".standing dd"))
      == ["10.0 ± 1.0 MeV", "In the average", "80.0% of the weight"]
    expect tab.texts(css(".facts dt")) == ["Published", "Authors in the group", "Updated by"]
    expect tab.texts(css(".facts dd")) == ["Jun 15, 2018", "ann", "Delhi Graded red"]
  })
}

test "a result says which grades don't count, and why" with scenarios, test_tabs {
  play(() => {
    (admin, (rita, rita_id)) = (signed_in("admin"), invited("rita", :reviewer))
    id = enter(new_clerk(), add_quantity(admin), paper("A", 2020))
    grade(admin, id, [:amber, :red])
    grade(rita, id, [none, :green])
    correct(admin, id, it => { it = paper("A", 2020, "11 ± 1", by: [rita_id]) })
    expect rita.open_tab("/results/{id}").texts(css(".opinion p")) == [
      "Admin Given for 10 ± 1, and not counted until it's confirmed.",
      "Admin · Too coarse.",
      "rita Not counted, since they're now named as an author.",
    ]
  })
}
