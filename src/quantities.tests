import test_tabs { css }
import server/scenarios
import ./account { signed_in }
import ./main { play }
import ./people { invited }

test "a member sees the quantities, but can't add one" with scenarios, test_tabs {
  play(() => {
    adding = Server.quantities.add(Details { name: "Charm mass", unit: "GeV", description: "" })
    _ = signed_in("admin").send(adding)
    mo = invited("mo").0
    expect mo.send(adding) fails e and e.message == "Only an editor can do that."
    expect mo.open_tab("/").texts(css("li h2")) == ["Charm mass"]
  })
}
