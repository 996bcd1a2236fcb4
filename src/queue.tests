import test_tabs { css }
import server/scenarios { wait }
import ./helpers { correct, invited, measured, signed_in }
import ./main { play }
import ./reports
import ./team { reviewed_quantity }

test "a reviewer's list shrinks as they grade, and grows with a correction"
    with scenarios, test_tabs {
  play(() => {
    (mass, rita) = (reviewed_quantity(), signed_in("rita"))
    tab = rita.open_tab("/to-grade")
    expect tab.texts(css(".waiting a, .waiting small")) == ["Essen", "Mass · you've graded 1 of 2"]
    expect tab.texts(css(".others a")) == ["Delhi", "Bern", "Aachen"]
    expect tab.texts(css("nav .badge")) == ["1"]

    tab.click("Essen")
    tab.click("Green for Spacing")
    tab.click("Save grades")
    tab.back()
    expect tab.is_visible("Nothing is waiting for you.") and tab.count(css("nav .badge")) == 0

    cairo = copy rita.send(Server.reports.of_quantity(mass)).results[2].id
    correct(signed_in("admin"), cairo, it => { it.measurement = measured("21 ± 2") })
    wait(5s)
    expect tab.texts(css(".waiting a, .waiting .warning")) == ["Cairo", "Numbers corrected"]
  })
}

test "nobody is asked for a grade that they may not give" with scenarios {
  play(() => {
    _ = reviewed_quantity()
    others = signed_in("ann").send(Server.queue.mine()).others
    expect others.map(it => it.rated.details.label) == ["Delhi", "Cairo", "Aachen"]
    expect invited("mo").0.send(Server.queue.mine()) == Queue { waiting: [], others: [] }
  })
}
