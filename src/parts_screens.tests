// What the screens show of parts, sources and the budget.
import test_tabs { BrowserTab, css }
import server/scenarios { kill, start, wait }
import ../share/measurement { Measurement }
import ./helpers { correct, enter, grade, in_parts, invited, measured, paper }
import ./main { play }
import ./standing { Grade }
import ./team { Team, new_team, team_with_a, team_with_sources, usual_parts }

// The average, and then its budget.
fn figures(tab: BrowserTab) -> List<Text> {
  wait(5s)
  tab.texts(css(".recommended .figure, .budget li, .budget p"))
}

const usual_figures: List<Text> = [
  "11.00 ± 0.91 MeV",
  "0.80 from Ensembles",
  "0.42 unshared",
  "With nothing shared, it would be 0.71.",
]

test "the shared uncertainty is wherever the average is, also after a restart"
    with scenarios, test_tabs {
  play(() => {
    (team, ensembles, _) = team_with_sources()
    (mo, _) = invited("mo")
    _ = team.enter_pair(ensembles)
    for _ in 0..2 {
      tab = mo.open_tab("/quantities/{team.mass}")
      expect figures(tab) == usual_figures
      expect tab.texts(css(".average dd"))[4..]
        == ["2.00", "Allowing for the scatter: 11.0 ± 1.3", ignores_sharing]
      expect tab.texts(css(".mean .numbers")) == ["11.00 ± 0.91"]
      expect tab.texts(css(".numbers span")) == ["12 ± 1.0", "10 ± 1.0"]
      expect tab.texts(css(".reason")) == ["50.0% of the weight", "50.0% of the weight"]

      // The axis is 40/9 wide, so this is 2 × 0.9055 of it.
      expect tab.attribute(css(".mean .band"), "width") == "40.74%"
      tab.click("Grades")
      expect tab.texts(css("td:nth-child(3)")).sorted() == ["10 ± 1.0", "12 ± 1.0"]
      tab.visit("/")
      expect tab.texts(css(".quantity .figure")) == ["11.00 ± 0.91 MeV"]
      expect tab.texts(css(".history li:first-child .badge")) == ["Average became 11.00 ± 0.91 MeV"]
      tab.close()
      kill()
      start([])
    }
  })
}

test "the budget has the largest first, and the chart and the list say who uses each source"
    with scenarios, test_tabs {
  play(() => {
    (team, ensembles, scale) = team_with_sources()
    _ = team.enter_graded(:green, "A", usual_parts("10", ensembles))
    _ = team.enter_graded(:green, "B", in_parts("12", [
      ("stat", "1.2", ensembles),
      ("a", "1.6", scale),
    ]))
    _ = team.enter_graded(:green, "C", in_parts("13", [("stat", "1.2", none), ("a", "1.6", scale)]))
    _ = team.enter("D", measured("11 ± 1"))
    tab = team.rita.open_tab("/quantities/{team.mass}")
    expect figures(tab) == [
      "10.8 ± 1.0 MeV",
      "0.73 from Ensembles",
      "0.53 from Scale",
      "0.45 unshared",
      "With nothing shared, it would be 0.82.",
    ]
    expect tab.texts(css(".reason"))[..3]
      == ["16.7% of the weight", "16.7% of the weight", "66.7% of the weight"]
    expect tab.texts(css(".name a, .uses"))
      == ["C", "Uses Scale", "B", "Uses Ensembles, Scale", "A", "Uses Ensembles", "D"]
    tab.click("Sources")
    expect tab.texts(css(".sources b, .sources small"))
      == ["Ensembles", "Used by B, A", "Scale", "Used by C, B"]
  })
}

test "a result that's left out doesn't touch the average or its budget" with scenarios, test_tabs {
  play(() => {
    (team, ensembles, scale) = team_with_sources()
    (_, b) = team.enter_pair(ensembles)
    tab = team.eve.open_tab("/quantities/{team.mass}?tab=sources")
    expect tab.is_visible("No result uses it") and tab.is_visible("Delete Scale")
    c = team.enter("C", in_parts("30", [("stat", "0.1", ensembles), ("a", "0.1", scale)]))
    expect figures(tab) == usual_figures
    grade(team.rita, c, [:red])
    expect figures(tab) == usual_figures
    expect tab.is_visible("Used by C") and not tab.is_visible("Delete Scale")

    d = enter(team.admin, team.mass, paper("D", 2022, "12 ± 1", replaces: b))
    expect figures(tab) == usual_figures
    grade(team.rita, d, [:green])
    expect figures(tab) == [
      "11.00 ± 0.71 MeV",
      "0.58 unshared",
      "0.40 from Ensembles",
      "With nothing shared, it would be 0.71.",
    ]
  })
}

test "the budget has no line for nothing, and there's none if no averaged result has a source"
    with scenarios, test_tabs {
  play(() => {
    (team, ensembles, _) = team_with_sources()
    tab = team.rita.open_tab("/quantities/{team.mass}")
    ids = [("A", "10"), ("B", "12")].map(((label, value)) => {
      team.enter_graded(:green, label, in_parts(value, [("all", "1", ensembles)]))
    })

    expect figures(tab)
      == ["11.0 ± 1.0 MeV", "1.0 from Ensembles", "With nothing shared, it would be 0.71."]
    for id in ids { grade(team.rita, id, [:red]) }
    _ = team.enter_graded(:green, "C", in_parts("10", [
      ("sys", "0.6", none), ("stat", "0.8", none),
    ]))
    expect figures(tab) == ["10.0 ± 1.0 MeV"] and tab.count(css(".budget")) == 0
  })
}

test "the budget only has a power of ten for a tiny figure, or if the average has one"
    with scenarios, test_tabs {
  (value, unshared, shared, expected) = each(
    (
      "1.1935",
      "0.0015",
      "0.000084",
      [
        "1.1935 ± 0.0015 MeV",
        "0.0015 unshared",
        "0.000084 from Ensembles",
        "With nothing shared, it would be 0.0015.",
      ],
    ),
    (
      "1.1935",
      "0.0015",
      "0.0000012",
      [
        "1.1935 ± 0.0015 MeV",
        "0.0015 unshared",
        "1.2e-6 from Ensembles",
        "With nothing shared, it would be 0.0015.",
      ],
    ),
    (
      "1.1935",
      "3e-5",
      "4e-5",
      [
        "1.193500 ± 0.000050 MeV",
        "0.000040 from Ensembles",
        "0.000030 unshared",
        "With nothing shared, it would be 0.000050.",
      ],
    ),
    (
      "7.1e-8",
      "3e-9",
      "4e-9",
      [
        "(7.10 ± 0.50)e-8 MeV",
        "4.0e-9 from Ensembles",
        "3.0e-9 unshared",
        "With nothing shared, it would be 5.0e-9.",
      ],
    ),
  )

  play(() => {
    (team, ensembles, _) = team_with_sources()
    typed = in_parts(value, [("sys", unshared, none), ("stat", shared, ensembles)])
    _ = team.enter_graded(:green, "A", typed)
    expect figures(team.rita.open_tab("/quantities/{team.mass}")) == expected.map(it => Text(it))
  })
}

test "a result's screen has its parts as typed, and the chart has its total"
    with scenarios, test_tabs {
  play(() => {
    (team, _, scale) = team_with_sources()
    _ = team.enter_graded(:green, "A", in_parts("155.7", [
      ("stat", "0.30", none),
      ("µ scale", "0.7", scale),
    ]))
    tab = team.rita.open_tab("/quantities/{team.mass}")
    expect tab.texts(css(".mean .numbers, .numbers span")) == ["155.70 ± 0.76", "155.7 ± 0.76"]
    expect tab.attribute(css(".result .bar"), "x1") == tab.attribute(css(".mean .bar"), "x1")
    tab.click("A")
    expect tab.texts(css(".parts dt, .parts dd"))
      == ["stat", "± 0.30 unshared", "µ scale", "± 0.7 from Scale"]
  })
}

// ## Exports

// The CSV's lines after its titles, and the LaTeX table's from its first result on.
fn exported(team: Team) -> (List<Text>, List<Text>) {
  tab = team.rita.open_tab("/quantities/{team.mass}?tab=grades")
  tab.click("Download CSV")
  tab.click("Copy as LaTeX")
  (sheet, latex) = (tab.downloads().last()?.text() else "", tab.copied() else "")
  (sheet.lines()[1..].map(it => Text(it)), latex.lines()[4..].map(it => Text(it)))
}

test "the exports have the parts, and end with the average if there is one"
    with scenarios, test_tabs {
  play(() => {
    (team, _, scale) = team_with_sources()
    a = team.enter("A", in_parts("155.7", [("stat", "0.3", none), ("µ scale", "0.7", scale)]))
    (ungraded_sheet, ungraded_latex) = exported(team)
    expect ungraded_sheet.size == 1 and ungraded_latex[1..] == [`\hline`, `\end{tabular}`]

    grade(team.rita, a, [:green])
    (sheet, latex) = exported(team)
    expect sheet == [
      `"A","155.7","0.7615773105863908","MeV","2020-06-15","","","Green","In the average","100.0% of the weight","stat: 0.3; µ scale: 0.7 from Scale"`,
      "Average,155.7,0.7615773105863908,MeV,,,,,,,",
    ]
    expect latex == [
      `A & \textcolor{green!60!black}{$\bigstar$} & $155.7 \pm 0.3 \pm 0.7$ & In the average \\`,
      `\hline`,
      `Average &  & $155.70 \pm 0.76$ &  \\`,
      `\end{tabular}`,
    ]
  })
}

test "the exports have χ² and the stretched uncertainty just when the page does"
    with scenarios, test_tabs {
  play(() => {
    (team, ensembles, _) = team_with_sources()
    (_, b) = team.enter_pair(ensembles)
    (sheet, latex) = exported(team)
    expect sheet.size == 5 and sheet[2].starts_with("Average,11,0.9055385")
    expect sheet[3] == "χ² per degree of freedom,2,,,,,,,,,"
    expect sheet[4].starts_with("With stretched uncertainty,11,1.2806248")
    expect latex[3..] == [
      `Average &  & $11.00 \pm 0.91$ &  \\`,
      `$\chi^2$ per degree of freedom &  & $2.00$ &  \\`,
      `With stretched uncertainty &  & $11.0 \pm 1.3$ &  \\`,
      `\end{tabular}`,
    ]

    correct(team.eve, b, it => { it.measurement.value = "11" })
    grade(team.rita, b, [:green])
    (agreeing_sheet, agreeing_latex) = exported(team)
    expect agreeing_sheet[3..] == ["χ² per degree of freedom,0.5,,,,,,,,,"]
    expect agreeing_latex[4..]
      == [`$\chi^2$ per degree of freedom &  & $0.50$ &  \\`, `\end{tabular}`]
  })
}

test "a part's name can't break the CSV, and its size can have a power" with scenarios, test_tabs {
  play(() => {
    team = new_team()
    _ = team.enter("A", in_parts("−7.1e-8", [("=a, \"b\"", "3e-10", none), ("c", "4e-10", none)]))
    (sheet, latex) = exported(team)
    expect sheet[0].ends_with(`,"'=a, ""b"": 3e-10; c: 4e-10"`)
    expect latex[0].contains(`$-7.1 \times 10^{-8} \pm 3 \times 10^{-10} \pm 4 \times 10^{-10}$`)
  })
}

// ## What's said of χ²

const ignores_sharing = "χ² ignores shared sources"

// The average, and then χ² and what's said under it.
fn scatter(team: Team) -> List<Text> {
  team.rita.open_tab("/quantities/{team.mass}")
    .texts(css(".recommended .figure, .average > :nth-child(3) dd"))
}

fn mostly_from(source_id: Text?, value: Str) -> Measurement {
  in_parts(value, [("stat", "1", source_id), ("sys", "0.1", none)])
}

test "results that share a source are never said to agree" with scenarios, test_tabs {
  (value, expected): (Str, List<Text>) = each(
    ("11", ["10.5 ± 1.0 MeV", "0.50", ignores_sharing]),
    ("13", ["11.5 ± 1.0 MeV", "4.46", "Allowing for the scatter: 11.5 ± 2.1", ignores_sharing]),
  )

  play(() => {
    (team, _) = team_with_a()
    milc = team.add_source("MILC")
    _ = team.enter_graded(:green, "B", mostly_from(milc, "10"))
    _ = team.enter_graded(:green, "C", mostly_from(milc, value))
    expect scatter(team) == expected
  })
}

test "results still agree if only one that's averaged uses a source" with scenarios, test_tabs {
  play(() => {
    (team, _) = team_with_a()
    milc = team.add_source("MILC")
    _ = team.enter_graded(:green, "B", mostly_from(milc, "10"))
    _ = team.enter_graded(:green, "C", mostly_from(none, "11"))
    expect scatter(team) == ["10.50 ± 0.71 MeV", "0.50", "The results agree"]
    _ = team.enter_graded(:red, "D", mostly_from(milc, "12"))
    expect scatter(team) == ["10.50 ± 0.71 MeV", "0.50", "The results agree"]
  })
}

// A far value is always well outside the scatter, and a tiny part moves no figure even if shared.
data Published { is_far: Bool, is_tiny: Bool, uses: [Bool; 2], grade: Grade }

test "the page says that χ² ignores sharing just if two averaged results use one source" (
  papers: [Published; 4],
) with scenarios, test_tabs {
  play(() => {
    (team, _) = team_with_a()
    ids = [team.add_source("MILC"), team.add_source("HISQ")]
    for n, one in papers {
      size = if one.is_tiny { "1e-60" } else { "0.5" }
      measurement = in_parts(if one.is_far { "20" } else { "10" }, [
        ("sys", "1", none),
        ("stat", size, if one.uses[0] { some(ids[0]) } else { none }),
        ("scale", size, if one.uses[1] { some(ids[1]) } else { none }),
      ])
      _ = team.enter_graded(one.grade, "Paper {n}", measurement)
    }

    averaged = papers.filter(it => it.grade is not :red)
    is_shared = [0, 1].any(at => averaged.count(it => it.uses[at]) >= 2)
    is_scattered = averaged.any(it => it.is_far) and averaged.any(it => not it.is_far)
    said = scatter(team)
    expect said.has(ignores_sharing) == is_shared
    expect said.has("The results agree")
      == (averaged.size > 1 and not is_shared and not is_scattered)
    expect said.any(it => it.starts_with("Allowing for the scatter")) == is_scattered
  })
}
