import calls { Edit, Seen }
import test_tabs { BrowserTab, css }
import server/scenarios { wait }
import ./criteria { Wording }
import ./helpers { add_quantity, enter, grade, invited, paper, signed_in, verdicts }
import ./main { play }
import ./team { reviewed_quantity }

test "a quantity shows its average, and each result's worst grades" with scenarios, test_tabs {
  play(() => {
    mass = reviewed_quantity()
    tab = invited("mo").0.open_tab("/quantities/{mass}?tab=grades")
    expect tab.texts(css(".average dd")) == [
      "12.00 ± 0.89 MeV",
      "Weighted by 1/σ²",
      "2 of 5",
      "1 awaiting grades",
      "20.00",
      "Allowing for the scatter: 12.0 ± 4.0",
    ]
    expect tab.texts(css("td a")) == ["Essen", "Delhi", "Cairo", "Bern", "Aachen"]
    expect tab.texts(css("td .badge"))
      == ["Awaiting grades", "Graded red", "In the average", "In the average", "Replaced"]
    expect not tab.is_visible("Edit quantity")

    tab.click(css("th button", text: "Value"))
    expect tab.texts(css("td:nth-child(3)"))
      == ["5 ± 5", "10.0 ± 1.0", "20 ± 2", "30 ± 0.5", "36 ± 4"]
    tab.type("Search", "Cairo")
    expect tab.attribute(css("td:nth-child(4) .grade"), "aria-label") == "Spacing: Amber"
    expect tab.attribute(css("td:nth-child(5) .grade"), "aria-label") == "Volume: Green"
  })
}

// The bars run from 0 to 40 and take up nine tenths of the axis, so x is at 5 + 2.25x percent.
test "the chart draws each result in its place, and says why it's left out"
    with scenarios, test_tabs {
  play(() => {
    mass = reviewed_quantity()
    tab = signed_in("rita").open_tab("/quantities/{mass}")
    expect tab.texts(css(".chart h2, .chart a"))
      == ["In the average", "Cairo", "Bern", "Left out", "Essen", "Delhi", "Aachen"]
    expect tab.texts(css(".reason")) == [
      "20.0% of the weight",
      "80.0% of the weight",
      "Ungraded on Spacing",
      "Red on Volume",
      "Replaced by Cairo",
    ]
    expect tab.texts(css(".objection")) == ["“Too coarse.”"]
    for axis in [".ticks:first-child", ".ticks:not(:first-child)"] {
      expect tab.texts(css("{axis} text, {axis} small")) == ["0", "10", "20", "30", "40", "MeV"]
      expect place(tab, "{axis} text:nth-of-type(2)", "x") == 27.5
    }

    expect tab.texts(css(".numbers span"))
      == ["20 ± 2", "10.0 ± 1.0", "36 ± 4", "30 ± 0.5", "5 ± 5"]
    expect tab.attribute(css(".is-red .grade:has(.red)"), "aria-label") == "Volume: Red"
    expect tab.attribute(css(".is-red .grade:has(.green)"), "aria-label") == "Spacing: Green"
    expect place(tab, ".is-red circle", "cx") == 72.5
    expect place(tab, ".is-replaced circle", "cx") == 16.25
    expect place(tab, ".is-ungraded .bar", "x1") == 77.0
    expect place(tab, ".is-ungraded .bar", "x2") == 95.0
    expect place(tab, ".mean circle", "cx") == 32.0
    expect place(tab, ".is-red .band", "x") == 29.99
      and place(tab, ".is-red .band", "width") == 4.02

    // The axis now runs from about 3 to 21, which leaves Delhi and Essen off its right end.
    tab.click("Zoom in on the average")
    expect place(tab, ".mean .band", "x") == 45.0 and place(tab, ".mean .band", "width") == 10.0
    expect tab.count(css(".arrow")) == 2 and tab.count(css(".leftward")) == 0
  })
}

fn place(tab: BrowserTab, selector: Str, attribute: Str) -> F64? {
  (try tab.attribute(css(selector), attribute)).replace("%", "").to_float()
}

test "an open chart follows a replacement as it qualifies and then fails"
    with scenarios, test_tabs {
  play(() => {
    (mass, rita) = (reviewed_quantity(), signed_in("rita"))
    tab = signed_in("ann").open_tab("/quantities/{mass}")
    essen = copy rita.send(Server.reports.of_quantity(mass)).results[0].id

    // Essen takes Cairo's place, with a weight of 1/16. That gives 196/17 ± 4/√17.
    grade(rita, essen, [:amber, :green])
    wait(5s)
    expect tab.texts(css(".mean .numbers")) == ["11.53 ± 0.97"]
    expect tab.texts(css(".is-replaced .reason")) == ["Replaced by Essen", "Replaced by Essen"]

    grade(rita, essen, [:red, :green])
    wait(5s)
    expect tab.texts(css(".mean .numbers")) == ["12.00 ± 0.89"]
  })
}

test "the overview has each quantity's own average and counts" with scenarios, test_tabs {
  play(() => {
    _ = (reviewed_quantity(), add_quantity(signed_in("admin"), "Width"))
    tab = signed_in("rita").open_tab("/")
    expect tab.texts(css(".quantity .figure")) == ["12.00 ± 0.89 MeV", "No average yet"]
    expect tab.texts(css(".counts li"))
      == ["2 in the average", "1 awaiting grades", "1 replaced", "1 graded red", "No results"]
  })
}

test "rewording a criterion keeps its grades, and deleting an ungraded one frees the results"
    with scenarios {
  play(() => {
    (ed, (rita, _)) = (signed_in("admin"), invited("rita", :reviewer))
    mass = add_quantity(ed)
    grade(rita, enter(ed, mass, paper("A", 2020)), [:green, none])
    asked = ed.send(Server.reports.of_quantity(mass)).criteria
    _ = ed.send(Server.criteria.update(asked[0].id, Edit.of(asked[0].wording, Wording {
      name: "Cutoff",
    })))

    expect verdicts(ed, mass) == ["Ungraded on Volume"]
    ed.send(Server.criteria.delete(Seen.of(asked[1])))
    expect verdicts(ed, mass) == ["100.0% of the weight"]
  })
}

test "a new criterion empties the average until it's graded" with scenarios {
  play(() => {
    (mass, ed) = (reviewed_quantity(), signed_in("admin"))
    _ = ed.send(Server.criteria.add(mass, Wording { name: "Pion mass" }))
    expect ed.send(Server.reports.of_quantity(mass)).average is none
    expect verdicts(ed, mass)[..3]
      == ["Ungraded on Spacing, Pion mass", "Red on Volume", "Ungraded on Pion mass"]
  })
}
