import calls { Seen }
import test_tabs { css }
import server/scenarios
import ./account { signed_in }
import ./helpers { add_quantity, correct, enter, entry, grade, paper }
import ./main { play }
import ./people { invited }
import ./results

test "a quantity's history says who changed what, and how the average moved"
    with scenarios, test_tabs {
  play(() => {
    ((ed, ed_id), (rita, _)) = (invited("ed", :editor), invited("rita", :reviewer))
    (mass, _) = (add_quantity(ed), add_quantity(ed, "Width"))
    id = enter(ed, mass, paper("A", 2020, "10 ± 1"))
    for _ in 0..2 { grade(rita, id, [:green, :amber]) }
    for _ in 0..2 {
      correct(ed, id, it => { it = paper("A", 2020, "11 ± 1", by: [ed_id]) })
    }

    grade(rita, id, [:red, none])
    grade(rita, id, [none, none])
    ed.send(Server.results.delete(Seen.of(entry(ed, id))))

    tab = rita.open_tab("/quantities/{mass}?tab=history")
    expect tab.texts(css(".what")).reversed() == [
      "ed added the quantity Mass",
      "ed added the criterion Spacing",
      "ed added the criterion Volume",
      "ed entered A as 10 ± 1",
      "rita graded A green on Spacing, amber on Volume",
      "ed edited A: numbers from “10 ± 1” to “11 ± 1”; authors from none to “ed”",
      "rita graded A red on Spacing (“Too coarse.”)",
      "rita withdrew their grades for A",
      "ed deleted the result A",
    ]
    expect tab.texts(css(".history .badge")) == ["No average left", "Average became 10.0 ± 1.0 MeV"]
  })
}

test "the overview pages through every quantity's changes" with scenarios, test_tabs {
  play(() => {
    admin = signed_in("admin")
    for number in 1..=6 { _ = add_quantity(admin, "Q{number}") }
    tab = admin.open_tab("/")
    expect tab.count(css(".what")) == 15 and tab.is_visible("Admin added the quantity Q2")
    tab.click("Older")
    expect tab.count(css(".what")) == 3 and tab.is_visible("Admin added the quantity Q1")
    expect tab.is_disabled("Older")
    tab.click("Newer")
    expect tab.is_visible("Admin added the quantity Q6")
  })
}
