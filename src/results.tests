import server/scenarios
import ./account { signed_in }
import ./helpers { add_quantity, correct, day, enter, entry, paper }
import ./main { play }
import ./people { invited }

test "a result needs a new label, a date that has come, and members for authors" with scenarios {
  play(() => {
    (ed, ed_id) = invited("ed", :editor)
    mass = add_quantity(ed)
    _ = enter(ed, mass, paper("ALPHA 20", 2020))
    expect enter(ed, mass, paper("alpha 20", 2021)) fails e and e.message.contains("that label")
    expect enter(ed, mass, paper("B", 2027)) fails e and e.message.contains("in the future")
    expect enter(ed, mass, paper("B", 2021, by: ["ghost"])) fails e and e.message.contains("member")
    expect enter(ed, mass, paper("B", 2021, by: [ed_id, ed_id])) fails e
      and e.message.contains("once")
    expect enter(ed, "gone", paper("B", 2021)) fails e and e.kind is :not_found
  })
}

test "a result only replaces an earlier one of its own quantity" with scenarios {
  play(() => {
    ed = signed_in("admin")
    (mass, width) = (add_quantity(ed), add_quantity(ed, "Width"))
    first = enter(ed, mass, paper("A", 2020))
    second = enter(ed, mass, paper("B", 2022, replaces: first))
    expect enter(ed, width, paper("C", 2023, replaces: first)) fails e
      and e.message.contains("this quantity's")
    expect enter(ed, mass, paper("C", 2020, replaces: first)) fails e
      and e.message == "This can't replace A, which wasn't published before it."
    expect correct(ed, first, it => { it.replaces = first }) fails e
      and e.message.contains("another")
    expect correct(ed, first, it => { it.replaces = second }) fails e
      and e.message.contains("can't replace B")
    expect correct(ed, first, it => { it.published = day(2022) }) fails e
      and e.message == "This has to be dated before B, which replaces it."
  })
}

test "only another editor can take an editor's name off a result" with scenarios {
  play(() => {
    (ed, ed_id) = invited("ed", :editor)
    id = enter(ed, add_quantity(ed), paper("A", 2020, by: [ed_id]))
    expect correct(ed, id, it => it.author_ids.clear()) fails e
      and e.message.contains("Ask another editor")
    correct(signed_in("admin"), id, it => it.author_ids.clear())
    expect entry(ed, id).details.author_ids.is_empty()
  })
}

test "nothing that a result refers to can be removed" with scenarios {
  play(() => {
    admin = signed_in("admin")
    admin.send(Server.people.invite("ann", "ann@example.com", :member))
    invitees = admin.send(Server.people.list()).filter(it => it.is_invited).map(it => it.id)
    mass = add_quantity(admin)
    first = enter(admin, mass, paper("A", 2020, by: invitees))
    _ = enter(admin, mass, paper("B", 2022, replaces: first))

    (earlier, listed) = admin.send(Server.results.get(first))
    expect admin.send(Server.results.delete(Seen.of(earlier))) fails e
      and e.message.contains("A later result")
    expect admin.send(Server.quantities.delete(Seen.of(listed.quantity))) fails e
      and e.message.contains("has results")
    expect admin.send(Server.people.withdraw(invitees[0])) fails e
      and e.message.contains("named as an author")
  })
}
