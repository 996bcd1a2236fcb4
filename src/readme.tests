// README.md's first average, from the quantity on. people.tests has the invitation.
import test_tabs { css }
import server/scenarios
import ./helpers { invited, signed_in }
import ./main { play }

const name = "Kaon decay constant"

test "README.md's example gives the figures that it shows" with scenarios, test_tabs {
  play(() => {
    (admin, (rita, _)) = (signed_in("admin").open_tab("/"), invited("Rita", :reviewer))
    admin.click("Add a quantity")
    admin.type("Name", name)
    admin.type("Unit", "MeV")
    admin.click("Add")
    papers = [("ALPHA 20", "2020-06-15", "155.0", "1.0"), ("ETM 22", "2022-06-15", "156.0", "2.0")]
    for (label, published, value, total) in papers {
      admin.click("Enter a result")
      admin.type("Label", label)
      admin.type("Published", published)
      admin.type("Value (MeV)", value)
      admin.type("Total uncertainty (MeV)", total)
      admin.click("Save result")
      admin.click(name)
    }

    expect admin.texts(css(".recommended .figure")) == ["None yet"]
    tab = rita.open_tab("/")
    for (label, _, _, _) in papers {
      tab.visit("/to-grade")
      tab.click(label)
      for criterion in tab.texts(css(".answer h3")) { tab.click("Green for {criterion}") }
      tab.click("Save grades")
    }

    tab.click(name)
    expect tab.texts(css(".average .figure")) == ["155.20 ± 0.89 MeV", "2 of 2", "0.20"]
    expect tab.texts(css(".name a, .reason"))
      == ["ETM 22", "20.0% of the weight", "ALPHA 20", "80.0% of the weight"]

    tab.click("ETM 22")
    tab.click("Red for Finite volume")
    tab.type("Reason for Finite volume", "Too small")
    tab.click("Save grades")
    tab.click(name)
    expect tab.texts(css(".recommended .figure, .objection")) == ["155.0 ± 1.0 MeV", "“Too small”"]
  })
}
