// These try each place where a name is entered.
import calls { Edit }
import tasks
import unicode
import server/scenarios { TestClient }
import ./account
import ./criteria { Wording }
import ./helpers {
  add_quantity, add_source, enter, in_parts, invited, name_is_taken, named, paper, rename,
  signed_in,
}
import ./main { play }
import ./people
import ./quantities { Details }

// Text that's copied from a paper or a web page may have any of these.
table Unseen       | text: Str {
  nothing          | ""
  zero_width_space | "\u{200b}"
  soft_hyphen      | "\u{ad}"
  direction_mark   | "\u{200e}"
  word_joiner      | "\u{2060}"
}

table Gap  | text: Str {
  space    | " "
  double   | "  "
  no_break | "\u{a0}"
  thin     | "\u{2009}"
}

type Thing = quantity | criterion | source | result

fn add_one(editor: TestClient, quantity_id: Str, thing: Thing, name: Str) {
  _ = match thing {
    :quantity => editor.send(Server.quantities.add(Details { name: named(name) }, false))
    :criterion => editor.send(Server.criteria.add(quantity_id, Wording { name: named(name) }))
    :source => add_source(editor, quantity_id, name)
    :result => enter(editor, quantity_id, paper(name, 2020))
  }
}

test "two names that read alike are the same name" (
  unseen: [Unseen; 3],
  gap: Gap,
  is_composed: Bool,
) with scenarios {
  accented = if is_composed { "é" } else { "e\u{301}" }
  lookalike = "{unseen[0].text}Orl{unseen[1].text}{accented}ans{gap.text}{unseen[2].text}21"
  play(() => {
    ed = signed_in("admin")
    mass = add_quantity(ed)
    for thing in Thing.all {
      add_one(ed, mass, thing, lookalike)
      expect add_one(ed, mass, thing, "Orléans 21") fails e and e.message.contains("already")
      add_one(ed, mass, thing, "Orleans 21")
    }
  })
}

// The form refuses some of these itself, so the soft hyphens are there to get past it.
test "nothing and nobody gets a name that can't be seen" (unseen: Unseen, gap: Gap) with scenarios {
  name = "\u{ad}{unseen.text}{gap.text}\u{ad}"
  play(() => {
    admin = signed_in("admin")
    mass = add_quantity(admin)
    for thing in Thing.all {
      expect add_one(admin, mass, thing, name) fails e and e.message.contains("can be seen")
    }

    user_name = account.UserName.of(name) else panic("not a name")
    expect admin.send(Server.account.rename(Edit.of("Admin", user_name))) fails e
      and e.message.contains("can be seen")
    expect admin.send(Server.people.invite(user_name, "ann@example.com", :member)) fails e
      and e.message.contains("can be seen")
  })
}

test "parts are named by the same rules" (unseen: Unseen, gap: Gap) with scenarios {
  names = ["Finite{gap.text}{unseen.text}SIZE", "\u{ad}{unseen.text}{gap.text}\u{ad}"]
  play(() => {
    ed = signed_in("admin")
    mass = add_quantity(ed)
    for i, refusal in ["already", "can be seen"] {
      var details = paper("A", 2020)
      details.measurement = in_parts("10", [("finite size", "1", none), (names[i], "1", none)])
      expect enter(ed, mass, details) fails e and e.message.contains(refusal)
    }
  })
}

// Returns whether the name was given.
fn give_name(admin: TestClient, to: Str, name: Str, is_invitation: Bool) -> Bool {
  user_name = account.UserName.of(name) else panic("not a name")
  {
    if is_invitation {
      admin.send(Server.people.invite(user_name, "new-{to}@example.com", :member))
    } else {
      rename(signed_in(to), name)
    }
  } catch e {
    expect e.message == name_is_taken
    return false
  }

  true
}

test "of two people who ask at once for names that read alike, just one gets theirs" (
  unseen: [Unseen; 2],
  gap: Gap,
  is_composed: Bool,
  is_shouted: Bool,
) with scenarios {
  set_time_limit(120s)
  accented = if is_composed { "é" } else { "e\u{301}" }
  typed = "{unseen[0].text}Ren{accented}e{gap.text}{unseen[1].text}Roy"
  lookalike = if is_shouted { unicode.upper(typed) } else { typed }
  play(() => {
    (admin, _, _) = (signed_in("admin"), invited("ann"), invited("bo"))
    for number, (invites_one, invites_other) in [(false, false), (false, true), (true, true)] {
      (has_one, has_other) = tasks.all(
        () => give_name(admin, "ann", "Renée Roy {number}", invites_one),
        () => give_name(admin, "bo", "{lookalike} {number}", invites_other),
      )
      expect has_one != has_other
    }
  })
}
