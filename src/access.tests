import calls { Edit, Seen }
import server/access_test { Customer }
import server/scenarios { anonymous }
import server/two_worlds
import ./helpers {
  add_quantity, add_source, enter, entry, grade, in_parts, invited, paper, signed_in,
}
import ./main { play }
import ./people
import ./results { Details }

// The whole group shares its work, so this tests roles. It finds each export by itself.
test "each route refuses the roles that may not use it" with scenarios {
  set_time_limit(5m)
  access_test.run(play, set_up_users, [:shared("/*")])
}

// This plays a scene twice, changing only the address, and fails if any route then sends an
// outsider something different.
test "only editors can tell what a member's email address is" with scenarios {
  set_time_limit(5m)
  two_worlds.run(play, worlds => {
    (admin, (bo, _)) = (signed_in("admin"), invited("bo"))
    (rita, _) = invited("rita", :reviewer)
    _ = worlds.secretly_either(
      owner: admin,
      outsiders: [bo, rita, anonymous()],
      () => admin.post_call(Server.people.invite("Ann", "ann@example.com", :member)),
      () => admin.post_call(Server.people.invite("Ann", "amy@example.com", :member)),
    )

    // The test can't make up a valid result by itself.
    mass = add_quantity(admin)
    saved = entry(admin, enter(admin, mass, paper("A", 2020)))
    for outsider in [copy bo, copy rita] {
      _ = outsider.post_call(Server.results.add(mass, paper("B", 2021)))
      _ = outsider.post_call(
        Server.results.update(saved.id, Edit.of(saved.details, paper("B", 2021)))
      )
      _ = outsider.post_call(Server.results.delete(Seen.of(saved)))
    }

    grade(rita, saved.id, [:green, none])
  })
}

// Each role's list says what it may use, so a route that's added later is refused by default.
const for_visitors = "/_calls/account/sign_in /_calls/reset/* /_calls/session /_calls/sign_out"
const for_members = """
  {for_visitors} /_calls/account/* /_calls/reports/* /_calls/results/list /_calls/results/get
  /_calls/result_reports/get /_calls/reviews/mine /_calls/queue/* /_calls/history/list
  """
const for_editors = "/_calls/people/list /_calls/people/invite"

fn set_up_users(name: Str) -> Customer {
  admin = signed_in("admin")
  (member, member_id) = invited(name)
  (reviewer, _) = invited("reviewer-{name}", :reviewer)
  (editor, _) = invited("editor-{name}", :editor)
  (leaver, leaver_id) = invited("left-{name}", :editor)
  admin.send(Server.people.set_disabled(leaver_id, true))
  (signed_out, _) = invited("old-{name}", :editor)
  expect signed_out.post("/_calls/sign_out", "").status() == 204

  // The test can't make up a valid result or review by itself.
  quantity_id = add_quantity(admin, "Mass of {name}")
  _ = add_source(admin, quantity_id, "Unused by {name}")
  scale = add_source(admin, quantity_id, "Scale of {name}")
  measurement = in_parts("10", [("stat", "0.6", none), ("sys", "0.8", scale)])
  first = enter(admin, quantity_id, Details { ..paper("First by {name}", 2020), measurement })
  mistake = entry(admin, enter(admin, quantity_id, paper("Mistake by {name}", 2020)))
  admin.send(Server.results.delete(Seen.of(mistake)))
  update = paper("Update by {name}", 2022, by: [member_id, leaver_id], replaces: first)
  _ = enter(admin, quantity_id, update)
  grade(admin, enter(editor, quantity_id, paper("Second by {name}", 2021)), [:green, none])

  Customer {
    people: [admin, copy editor, copy reviewer, copy member],
    refused: [
      (signed_out, "/_calls/* except {for_visitors}"),
      (leaver, "/_calls/* except {for_visitors}"),
      (member, "/_calls/* except {for_members}"),
      (reviewer, "/_calls/* except {for_members} /_calls/reviews/save"),
      (editor, "/_calls/people/* except {for_editors}"),
    ],
  }
}
