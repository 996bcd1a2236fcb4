// The CSV and the LaTeX table. site/src/exports.tests has how each character is written.
import test_tabs { css }
import server/scenarios
import ./criteria { Wording }
import ./helpers { correct, enter, grade, in_parts, paper, signed_in }
import ./main { play }
import ./quantities
import ./team { Team, new_team, reviewed_quantity, team_with_sources }

test "the table is exported as CSV and as LaTeX" with scenarios, test_tabs {
  play(() => {
    mass = reviewed_quantity()
    tab = signed_in("rita").open_tab("/quantities/{mass}?tab=grades")
    tab.click("Download CSV")
    sheet = tab.downloads()[0].text()
    expect sheet.lines()[0].ends_with(
      "Result,Value,Uncertainty,Unit,Published,Reference,Authors,Spacing,Volume,Status,Reason,Parts"
    )
    expect sheet.lines()[1..] == [
      "Essen,36,4,MeV,2024-06-15,,,Ungraded,Green,Awaiting grades,Ungraded on Spacing,",
      "Delhi,30,0.5,MeV,2022-06-15,,,Green,Red,Graded red,Red on Volume,",
      "Cairo,20,2,MeV,2020-06-15,,,Amber,Green,In the average,20.0% of the weight,",
      "Bern,10.0,1.0,MeV,2018-06-15,,ann,Green,Green,In the average,80.0% of the weight,",
      "Aachen,5,5,MeV,2015-06-15,,,Green,Green,Replaced,Replaced by Cairo,",
      "Average,12,0.8944271909999159,MeV,,,,,,,,",
      "χ² per degree of freedom,20,,,,,,,,,,",
      "With stretched uncertainty,12,4,MeV,,,,,,,,",
    ]

    tab.click("Copy as LaTeX")
    latex = tab.copied() else ""
    expect latex.lines()[1..5] == [
      `\begin{tabular}{lccrl}`,
      `Result & Spacing & Volume & Value (MeV) & Status \\`,
      `\hline`,
      `Essen & -- & \textcolor{green!60!black}{$\bigstar$} & $36 \pm 4$ & Awaiting grades \\`,
    ]
    expect latex.lines()[10] == `Average &  &  & $12.00 \pm 0.89$ &  \\`
  })
}

test "the LaTeX table spells out Greek, and the CSV and the screen don't"
    with scenarios, test_tabs {
  play(() => {
    ed = signed_in("admin")
    id = ed.send(Server.quantities.add(quantities.Details { name: "Rate", unit: "µb" }, false))
    _ = ed.send(Server.criteria.add(id, Wording { name: "MπL > 4" }))
    _ = enter(ed, id, paper("χQCD 20", 2020))
    tab = ed.open_tab("/quantities/{id}?tab=grades")
    tab.click("Copy as LaTeX")
    latex = tab.copied() else ""
    expect latex.lines()[2] == `Result & M$\pi$L $>$ 4 & Value ($\mu$b) & Status \\`
    expect latex.lines()[4] == `$\chi$QCD 20 & -- & $10 \pm 1$ & Awaiting grades \\`
    expect latex.bytes.all(it => it < 128)

    tab.click("Download CSV")
    sheet = tab.downloads()[0].text()
    expect sheet.lines()[0].contains(",MπL > 4,")
      and sheet.lines()[1].starts_with("χQCD 20,10,1,µb,")
    expect tab.is_visible("χQCD 20") and tab.has_text(css("thead"), "MπL > 4")
    tab.click("χQCD 20")
    expect tab.is_visible("10 ± 1 µb")
  })
}

// ## Parts and χ²

// The CSV's lines after its titles, and the LaTeX table's from its first result on.
fn exported(team: Team) -> (List<Text>, List<Text>) {
  tab = team.rita.open_tab("/quantities/{team.mass}?tab=grades")
  tab.click("Download CSV")
  tab.click("Copy as LaTeX")
  (sheet, latex) = (tab.downloads().last()?.text() else "", tab.copied() else "")
  (sheet.lines()[1..].map(it => Text(it)), latex.lines()[4..].map(it => Text(it)))
}

test "the exports have the parts, and end with the average if there is one"
    with scenarios, test_tabs {
  play(() => {
    (team, _, scale) = team_with_sources()
    a = team.enter("A", in_parts("155.7", [("stat", "0.3", none), ("µ scale", "0.7", scale)]))
    (ungraded_sheet, ungraded_latex) = exported(team)
    expect ungraded_sheet.size == 1 and ungraded_latex[1..] == [`\hline`, `\end{tabular}`]

    grade(team.rita, a, [:green])
    (sheet, latex) = exported(team)
    expect sheet == [
      `"A","155.7","0.7615773105863908","MeV","2020-06-15","","","Green","In the average","100.0% of the weight","stat: 0.3; µ scale: 0.7 from Scale"`,
      "Average,155.7,0.7615773105863908,MeV,,,,,,,",
    ]
    expect latex == [
      `A & \textcolor{green!60!black}{$\bigstar$} & $155.7 \pm 0.3 \pm 0.7$ & In the average \\`,
      `\hline`,
      `Average &  & $155.70 \pm 0.76$ &  \\`,
      `\end{tabular}`,
    ]
  })
}

test "the exports have χ² and the stretched uncertainty just when the page does"
    with scenarios, test_tabs {
  play(() => {
    (team, ensembles, _) = team_with_sources()
    (_, b) = team.enter_pair(ensembles)
    (sheet, latex) = exported(team)
    expect sheet.size == 5 and sheet[2].starts_with("Average,11,0.9055385")
    expect sheet[3] == "χ² per degree of freedom,2,,,,,,,,,"
    expect sheet[4].starts_with("With stretched uncertainty,11,1.2806248")
    expect latex[3..] == [
      `Average &  & $11.00 \pm 0.91$ &  \\`,
      `$\chi^2$ per degree of freedom &  & $2.00$ &  \\`,
      `With stretched uncertainty &  & $11.0 \pm 1.3$ &  \\`,
      `\end{tabular}`,
    ]

    correct(team.eve, b, it => { it.measurement.value = "11" })
    grade(team.rita, b, [:green])
    (agreeing_sheet, agreeing_latex) = exported(team)
    expect agreeing_sheet[3..] == ["χ² per degree of freedom,0.5,,,,,,,,,"]
    expect agreeing_latex[4..]
      == [`$\chi^2$ per degree of freedom &  & $0.50$ &  \\`, `\end{tabular}`]
  })
}

test "a part's name can't break the CSV, and its size can have a power" with scenarios, test_tabs {
  play(() => {
    team = new_team()
    _ = team.enter("A", in_parts("−7.1e-8", [("=a, \"b\"", "3e-10", none), ("c", "4e-10", none)]))
    (sheet, latex) = exported(team)
    expect sheet[0].ends_with(`,"'=a, ""b"": 3e-10; c: 4e-10"`)
    expect latex[0].contains(`$-7.1 \times 10^{-8} \pm 3 \times 10^{-10} \pm 4 \times 10^{-10}$`)
  })
}
