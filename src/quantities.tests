import test_tabs { css }
import server/scenarios
import ./helpers { invited, signed_in }
import ./main { play }

test "a member sees the quantities, but can't add one" with scenarios, test_tabs {
  play(() => {
    adding = Server.quantities.add(Details { name: "Charm mass" }, false)
    _ = signed_in("admin").send(adding)
    mo = invited("mo").0
    expect mo.send(adding) fails e and e.message == "Only an editor can do that."
    expect mo.open_tab("/").texts(css(".quantity h2")) == ["Charm mass"]
  })
}

test "an editor adds a quantity, renames it and deletes it" with scenarios, test_tabs {
  play(() => {
    tab = invited("ed", :editor).0.open_tab("/")
    tab.click("Add a quantity")
    tab.type("Name", "\u{a0}")
    tab.click("Add")
    expect tab.is_visible("Enter a name of up to 80 characters.")
    tab.type("Name", "Charm mass")
    tab.click("Add")
    tab.click("Criteria")
    expect tab.texts(css(".criterion h3"))
      == ["Continuum limit", "Chiral limit", "Finite volume", "Renormalization"]

    tab.click("Edit quantity")
    tab.type("Name", "Bottom mass")
    tab.click("Save")
    expect tab.texts(css("h1")) == ["Bottom mass"]

    tab.click("Delete quantity")
    tab.click(css("dialog .danger"))
    expect tab.has_text(css(".empty"), "There are no quantities yet.")
  })
}

test "two quantities can't have the same name" with scenarios {
  play(() => {
    admin = signed_in("admin")
    _ = admin.send(Server.quantities.add(Details { name: "f_B" }, false))
    _ = admin.send(Server.quantities.add(Details { name: "f_b" }, false))
    expect admin.send(Server.quantities.add(Details { name: " f_B" }, false)) fails e
      and e.message == "There's already a quantity with that name."
  })
}
