import test_tabs { css, open_tab }
import server/scenarios { anonymous, checkpoint, wait }
import ./helpers { id_of, invited, mailed_code, name_is_taken, rename, second_admin, signed_in }
import ./main { play }
import ./people
import ./reset

test "an admin invites an editor, demotes them, and disables them" with scenarios, test_tabs {
  play(() => {
    (office, since) = (signed_in("admin").open_tab("/account"), checkpoint())
    office.click("People")
    office.click("Invite someone")
    office.type("Their name", "ann")
    office.type("Their email", "ann@example.com")
    office.type("Their role", "editor")
    office.click("Invite")
    anonymous().send(Server.reset.set_password(mailed_code("ann", since), "a-password"))

    ann = signed_in("ann")
    expect ann.send(Server.people.list()).size == 2
    office.click("Change ann@example.com")
    office.click("Make member")
    expect ann.send(Server.people.list()) fails e and e.kind is :forbidden
    office.click("Change ann@example.com")
    office.click("Disable")
    expect ann.send(Server.people.list()) fails e and e.kind is :signed_out
  })
}

test "an editor can't give a role, or change anyone's account" with scenarios {
  play(() => {
    (ann, _) = invited("ann", :editor)
    _ = (invited("bo", :editor), invited("di", :reviewer), invited("mo"))
    inviting = Server.people.invite("cy", "cy@example.com", :editor)
    expect ann.send(inviting) fails e and e.kind is :forbidden
    for person in ann.send(Server.people.list()) {
      expect ann.send(Server.people.set_disabled(person.id, true)) fails e and e.kind is :forbidden
      expect ann.send(Server.people.set_role(person.id, :member)) fails e and e.kind is :forbidden
      expect ann.send(Server.people.withdraw(person.id)) fails e and e.kind is :forbidden
    }
  })
}

test "an editor invites a member, but can't demote a reviewer by inviting them again"
    with scenarios {
  play(() => {
    (ann, _) = invited("ann", :editor)
    ann.send(Server.people.invite("mo", "mo@example.com", :member))
    signed_in("admin").send(Server.people.invite("di", "di@example.com", :reviewer))
    expect ann.send(Server.people.invite("di", "di@example.com", :member)) fails e
      and e.message.contains("invited already")
    expect ann.send(Server.people.list()).any(it => it.name == "di" and it.role is :reviewer)
  })
}

test "an admin can disable another, even the first, but not themselves" with scenarios {
  play(() => {
    ((ann, ann_id), first) = (invited("ann", :admin), signed_in("admin"))
    ann.send(Server.people.set_disabled(id_of(ann, "admin"), true))
    expect first.send(Server.people.list()) fails e and e.kind is :signed_out
    expect ann.send(Server.people.set_disabled(ann_id, true)) fails e and e.kind is :forbidden
  })
}

// ## Names

test "nobody is given the name of another account, even a disabled one" with scenarios, test_tabs {
  play(() => {
    (admin, (ed, _), (rita, rita_id)) =
      (signed_in("admin"), invited("ed", :editor), invited("rita", :reviewer))
    rename(rita, "Wei Wang")
    for is_disabled in [false, true] {
      if is_disabled { admin.send(Server.people.set_disabled(rita_id, true)) }
      expect rename(ed, "wei  wang") fails e and e.message == name_is_taken
      since = checkpoint()
      expect ed.send(Server.people.invite("Wei Wang", "wei@example.com", :member)) fails e
        and e.message == name_is_taken
      wait(1m)
      expect since.outgoing_calls("MAIL").is_empty() and ed.send(Server.people.list()).size == 3
    }

    tab = ed.open_tab("/account")
    tab.type("Your name", "wei  wang")
    tab.click("Save name")
    expect tab.is_visible(name_is_taken) and tab.texts(css(".who .wide-only")) == ["ed"]
    for name in ["Wei Wang (Bonn)", "WEI WANG (Bonn)"] {
      tab.type("Your name", name)
      tab.click("Save name")
      expect tab.texts(css(".who .wide-only")) == [name]
    }
  })
}

test "an invitation holds its name until it's withdrawn, and can be sent again" with scenarios {
  play(() => {
    (admin, (ed, _)) = (signed_in("admin"), invited("ed", :editor))
    for _ in 0..2 {
      since = checkpoint()
      admin.send(Server.people.invite("Wei Wang", "wei@example.com", :member))
      _ = mailed_code("wei", since)
    }

    expect rename(ed, "Wei Wang") fails e and e.message == name_is_taken
    expect admin.send(Server.people.invite("Ed", "wei@example.com", :member)) fails e
      and e.message == name_is_taken
    admin.send(Server.people.withdraw(id_of(admin, "wei")))
    rename(ed, "Wei Wang")
  })
}

test "an admin is added at start-up, though their name is taken" with scenarios {
  play(() => {
    (second, _) = second_admin()
    expect second.send(Server.people.list()).map(it => it.name) == ["Admin", "Admin"]
  })
}
