import test_tabs { BrowserTab, css }
import server/scenarios { wait }
import ./helpers { add_quantity, correct, day, enter, entry, invited, paper, signed_in }
import ./main { play }
import ./people

test "a result needs a new label, a date that has come, and members for authors" with scenarios {
  play(() => {
    (ed, ed_id) = invited("ed", :editor)
    mass = add_quantity(ed)
    _ = enter(ed, mass, paper("ALPHA 20", 2020))
    expect enter(ed, mass, paper("alpha 20", 2021)) fails e and e.message.contains("that label")
    expect enter(ed, mass, paper("B", 2027)) fails e and e.message.contains("in the future")
    expect enter(ed, mass, paper("B", 2021, by: ["ghost"])) fails e and e.message.contains("member")
    expect enter(ed, mass, paper("B", 2021, by: [ed_id, ed_id])) fails e
      and e.message.contains("once")
    expect enter(ed, "gone", paper("B", 2021)) fails e and e.kind is :not_found
  })
}

test "a label has to be seen, and can't just look like another's" with scenarios {
  play(() => {
    ed = signed_in("admin")
    mass = add_quantity(ed)
    _ = enter(ed, mass, paper("ETM 21", 2021))
    expect enter(ed, mass, paper("ETM\u{a0}21", 2021)) fails e and e.message.contains("that label")
    expect enter(ed, mass, paper("\u{200b}", 2021)) fails e and e.message.contains("can be seen")
  })
}

// A scene starts just after 09:00 UTC on March 1, and Kiribati's March 2 begins at 10:00.
test "a date is accepted once it has begun somewhere" with scenarios {
  play(() => {
    ed = signed_in("admin")
    mass = add_quantity(ed)
    details = Details {
      ..paper("A", 2020),
      published: time.Date.parse("2027-03-02") else panic("that's a date"),
    }

    expect enter(ed, mass, details) fails e and e.message.contains("in the future")
    wait(1h)
    expect entry(ed, enter(ed, mass, details)).details == details
  })
}

test "a result isn't deleted from a screen that's out of date" with scenarios {
  play(() => {
    ed = signed_in("admin")
    id = enter(ed, add_quantity(ed), paper("A", 2020))
    deleting = Server.results.delete(Seen.of(entry(ed, id)))
    correct(ed, id, it => { it.label = "ALPHA" })
    expect ed.send(deleting) fails e and e.message.contains("changed since you saw it")
  })
}

test "a result only replaces an earlier one of its own quantity" with scenarios {
  play(() => {
    ed = signed_in("admin")
    (mass, width) = (add_quantity(ed), add_quantity(ed, "Width"))
    first = enter(ed, mass, paper("A", 2020))
    second = enter(ed, mass, paper("B", 2022, replaces: first))
    expect enter(ed, width, paper("C", 2023, replaces: first)) fails e
      and e.message.contains("this quantity's")
    expect enter(ed, mass, paper("C", 2020, replaces: first)) fails e
      and e.message == "This can't replace A, which wasn't published before it."
    expect correct(ed, first, it => { it.replaces = first }) fails e
      and e.message.contains("another")
    expect correct(ed, first, it => { it.replaces = second }) fails e
      and e.message.contains("can't replace B")
    expect correct(ed, first, it => { it.published = day(2022) }) fails e
      and e.message == "This has to be dated before B, which replaces it."
  })
}

test "nothing that a result refers to can be removed" with scenarios {
  play(() => {
    admin = signed_in("admin")
    admin.send(Server.people.invite("ann", "ann@example.com", :member))
    invitees = admin.send(Server.people.list()).filter(it => it.is_invited).map(it => it.id)
    mass = add_quantity(admin)
    first = enter(admin, mass, paper("A", 2020, by: invitees))
    _ = enter(admin, mass, paper("B", 2022, replaces: first))

    (earlier, listed) = admin.send(Server.results.get(first))
    expect admin.send(Server.results.delete(Seen.of(earlier))) fails e
      and e.message.contains("A later result")
    expect admin.send(Server.quantities.delete(Seen.of(listed.quantity))) fails e
      and e.message.contains("has results")
    expect admin.send(Server.people.withdraw(invitees[0])) fails e
      and e.message.contains("named as an author")
  })
}

// ## Through the page

fn fill_in(tab: BrowserTab, uncertainty: Str) {
  tab.click("Enter a result")
  tab.type("Label", "B")
  tab.type("Published", "2024-02-29")
  tab.type("Value (MeV)", "155.70")
  tab.type("Total uncertainty (MeV)", uncertainty)
}

test "an editor enters a result, corrects it and deletes it" with scenarios, test_tabs {
  play(() => {
    ((ed, _), _) = (invited("ed", :editor), invited("ann"))
    mass = add_quantity(ed)
    _ = enter(ed, mass, paper("A", 2020))
    tab = ed.open_tab("/quantities/{mass}")
    fill_in(tab, "0")
    tab.type("Reference", "2402.01234")
    tab.type("Authors in the group", "ann")
    tab.click(css("[role=option]"))
    tab.type("Replaces", "A (2020-06-15)")
    tab.click("Save result")
    expect tab.is_visible("Enter an uncertainty above zero, such as 0.3.")
    tab.type("Total uncertainty (MeV)", "1e-20")
    tab.click("Save result")
    expect tab.has_text(css("form"), "more than 14 digits")
    tab.type("Total uncertainty (MeV)", "0.30")
    tab.click("Save result")
    expect tab.is_visible("155.70 ± 0.30 MeV")
    expect tab.texts(css(".facts dd")) == ["Feb 29, 2024", "2402.01234", "ann", "A Awaiting grades"]
    expect tab.attribute("2402.01234", "href") == "https://arxiv.org/abs/2402.01234"

    tab.click("Edit result")
    tab.type("Replaces", "No earlier result")
    tab.click(css(".chip-remove"))
    tab.click("Save result")
    expect tab.texts(css(".facts dd")) == ["Feb 29, 2024", "2402.01234", "None"]

    tab.click("Delete result")
    tab.click(css("dialog .danger"))
    expect tab.is_visible("0 of 1")
  })
}

test "a result is entered once, even if the reply is lost" with scenarios, test_tabs {
  play(() => {
    ed = signed_in("admin")
    mass = add_quantity(ed)
    tab = ed.open_tab("/quantities/{mass}")
    fill_in(tab, "0.30")
    tab.set_network(:lost_reply(1))
    tab.click("Save result")
    wait(20s)
    expect tab.is_visible("155.70 ± 0.30 MeV")
    expect ed.send(Server.results.list(mass)).entries.size == 1
  })
}

test "an open form doesn't drop an author whom another editor has named" with scenarios, test_tabs {
  play(() => {
    (admin, (ed, _), (_, ann_id)) = (signed_in("admin"), invited("ed", :editor), invited("ann"))
    id = enter(ed, add_quantity(ed), paper("A", 2020))
    tab = ed.open_tab("/results/{id}/edit")
    tab.type("Label", "ALPHA")
    correct(admin, id, it => it.author_ids.push(ann_id))
    tab.click("Save result")
    expect entry(ed, id).details.label == "A"
    tab.click("Save result")
    expect entry(ed, id).details == paper("ALPHA", 2020, by: [ann_id])
  })
}
