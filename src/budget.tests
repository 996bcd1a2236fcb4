// What the screens show of an average whose results share a source, and of its budget.
import test_tabs { BrowserTab, css }
import server/scenarios { kill, start, wait }
import ./helpers { enter, grade, in_parts, invited, measured, paper }
import ./main { play }
import ./team { team_with_sources, usual_parts }

// The average, and then its budget.
fn figures(tab: BrowserTab) -> List<Text> {
  wait(5s)
  tab.texts(css(".recommended .figure, .budget li, .budget p"))
}

const usual_figures: List<Text> = [
  "11.00 ± 0.91 MeV",
  "0.80 from Ensembles",
  "0.42 unshared",
  "With nothing shared, it would be 0.71.",
]

test "the shared uncertainty is wherever the average is, also after a restart"
    with scenarios, test_tabs {
  play(() => {
    (team, ensembles, _) = team_with_sources()
    (mo, _) = invited("mo")
    _ = team.enter_pair(ensembles)
    for _ in 0..2 {
      tab = mo.open_tab("/quantities/{team.mass}")
      expect figures(tab) == usual_figures
      expect tab.texts(css(".average dd"))[4..]
        == ["2.00", "Allowing for the scatter: 11.0 ± 1.3", "χ² ignores shared sources"]
      expect tab.texts(css(".mean .numbers")) == ["11.00 ± 0.91"]
      expect tab.texts(css(".numbers span")) == ["12 ± 1.0", "10 ± 1.0"]
      expect tab.texts(css(".reason")) == ["50.0% of the weight", "50.0% of the weight"]

      // The axis is 40/9 wide, so this is 2 × 0.9055 of it.
      expect tab.attribute(css(".mean .band"), "width") == "40.74%"
      tab.click("Grades")
      expect tab.texts(css("td:nth-child(3)")).sorted() == ["10 ± 1.0", "12 ± 1.0"]
      tab.visit("/")
      expect tab.texts(css(".quantity .figure")) == ["11.00 ± 0.91 MeV"]
      expect tab.texts(css(".history li:first-child .badge")) == ["Average became 11.00 ± 0.91 MeV"]
      tab.close()
      kill()
      start([])
    }
  })
}

test "the budget has the largest first, and the chart and the list say who uses each source"
    with scenarios, test_tabs {
  play(() => {
    (team, ensembles, scale) = team_with_sources()
    _ = team.enter_graded(:green, "A", usual_parts("10", ensembles))
    _ = team.enter_graded(:green, "B", in_parts("12", [
      ("stat", "1.2", ensembles),
      ("a", "1.6", scale),
    ]))
    _ = team.enter_graded(:green, "C", in_parts("13", [("stat", "1.2", none), ("a", "1.6", scale)]))
    _ = team.enter("D", measured("11 ± 1"))
    tab = team.rita.open_tab("/quantities/{team.mass}")
    expect figures(tab) == [
      "10.8 ± 1.0 MeV",
      "0.73 from Ensembles",
      "0.53 from Scale",
      "0.45 unshared",
      "With nothing shared, it would be 0.82.",
    ]
    expect tab.texts(css(".reason"))[..3]
      == ["16.7% of the weight", "16.7% of the weight", "66.7% of the weight"]
    expect tab.texts(css(".name a, .uses"))
      == ["C", "Uses Scale", "B", "Uses Ensembles, Scale", "A", "Uses Ensembles", "D"]
    tab.click("Sources")
    expect tab.texts(css(".sources b, .sources small"))
      == ["Ensembles", "Used by B, A", "Scale", "Used by C, B"]
  })
}

test "a result that's left out doesn't touch the average or its budget" with scenarios, test_tabs {
  play(() => {
    (team, ensembles, scale) = team_with_sources()
    (_, b) = team.enter_pair(ensembles)
    tab = team.eve.open_tab("/quantities/{team.mass}?tab=sources")
    expect tab.is_visible("No result uses it") and tab.is_visible("Delete Scale")
    c = team.enter("C", in_parts("30", [("stat", "0.1", ensembles), ("a", "0.1", scale)]))
    expect figures(tab) == usual_figures
    grade(team.rita, c, [:red])
    expect figures(tab) == usual_figures
    expect tab.is_visible("Used by C") and not tab.is_visible("Delete Scale")

    d = enter(team.admin, team.mass, paper("D", 2022, "12 ± 1", replaces: b))
    expect figures(tab) == usual_figures
    grade(team.rita, d, [:green])
    expect figures(tab) == [
      "11.00 ± 0.71 MeV",
      "0.58 unshared",
      "0.40 from Ensembles",
      "With nothing shared, it would be 0.71.",
    ]
  })
}

test "the budget has no line for nothing, and there's none if no averaged result has a source"
    with scenarios, test_tabs {
  play(() => {
    (team, ensembles, _) = team_with_sources()
    tab = team.rita.open_tab("/quantities/{team.mass}")
    ids = [("A", "10"), ("B", "12")].map(((label, value)) => {
      team.enter_graded(:green, label, in_parts(value, [("all", "1", ensembles)]))
    })

    expect figures(tab)
      == ["11.0 ± 1.0 MeV", "1.0 from Ensembles", "With nothing shared, it would be 0.71."]
    for id in ids { grade(team.rita, id, [:red]) }
    _ = team.enter_graded(:green, "C", in_parts("10", [
      ("sys", "0.6", none), ("stat", "0.8", none),
    ]))
    expect figures(tab) == ["10.0 ± 1.0 MeV"] and tab.count(css(".budget")) == 0
  })
}

test "the budget only has a power of ten for a tiny figure, or if the average has one"
    with scenarios, test_tabs {
  (value, unshared, shared, expected) = each(
    (
      "1.1935",
      "0.0015",
      "0.000084",
      [
        "1.1935 ± 0.0015 MeV",
        "0.0015 unshared",
        "0.000084 from Ensembles",
        "With nothing shared, it would be 0.0015.",
      ],
    ),
    (
      "1.1935",
      "0.0015",
      "0.0000012",
      [
        "1.1935 ± 0.0015 MeV",
        "0.0015 unshared",
        "1.2e-6 from Ensembles",
        "With nothing shared, it would be 0.0015.",
      ],
    ),
    (
      "1.1935",
      "3e-5",
      "4e-5",
      [
        "1.193500 ± 0.000050 MeV",
        "0.000040 from Ensembles",
        "0.000030 unshared",
        "With nothing shared, it would be 0.000050.",
      ],
    ),
    (
      "7.1e-8",
      "3e-9",
      "4e-9",
      [
        "(7.10 ± 0.50)e-8 MeV",
        "4.0e-9 from Ensembles",
        "3.0e-9 unshared",
        "With nothing shared, it would be 5.0e-9.",
      ],
    ),
  )

  play(() => {
    (team, ensembles, _) = team_with_sources()
    typed = in_parts(value, [("sys", unshared, none), ("stat", shared, ensembles)])
    _ = team.enter_graded(:green, "A", typed)
    expect figures(team.rita.open_tab("/quantities/{team.mass}")) == expected.map(it => Text(it))
  })
}
