import test_tabs { css }
import server/scenarios
import ./helpers { invited }
import ./main { play }
import ./quantities { Details }

test "an editor adds a criterion only once, rewords it and deletes it" with scenarios, test_tabs {
  play(() => {
    (ed, _) = invited("ed", :editor)
    id = ed.send(Server.quantities.add(Details { name: "Charm mass" }, false))
    tab = ed.open_tab("/quantities/{id}?tab=criteria")
    for name in ["Volume", "volume "] {
      tab.click("Add a criterion")
      tab.type("Name", name)
      tab.type("What earns green", "Large")
      tab.click("Add")
    }

    expect tab.is_visible("This quantity already has a criterion with that name.")
    tab.click("Cancel")

    tab.click("Edit Volume")
    tab.type("What earns amber", "Middling")
    tab.type("What earns red", "Small")
    tab.click("Save")
    expect tab.texts(css(".criterion dd")) == ["Large", "Middling", "Small"]

    tab.click("Delete Volume")
    tab.click(css("dialog .danger"))
    expect tab.has_text(css(".empty"), "There are no criteria yet")
  })
}
