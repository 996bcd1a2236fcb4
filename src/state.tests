// These tests break each rule in `State.rules` on purpose. The mutations never do, so nothing else
// would notice if a rule were weakened or removed. The same works for a rule that you add.

import ./helpers { day, in_parts, measured }

const editor = Role.editor.rank
const ten = Measurement { value: "10", uncertainty: "1" }
const red = Grading { grade: :red, reason: "Too small.", measurement: ten, unit: "MeV" }

fn by_ann(year: Int, replaces: Text? = none) -> Result {
  Result {
    quantity_id: "mass",
    label: "Ann's",
    reference: "",
    published: day(year),
    measurement: ten,
    author_ids: ["ann"],
    replaces,
    typist_ids: ["tim"],
  }
}

fn entered_by(editor_id: Str) -> Result { Result { ..by_ann(2024), typist_ids: [editor_id] } }

// Tim has entered two of Ann's results for the mass, and the new one replaces the old. Rita has
// graded it red.
fn starting_state() -> State {
  var db = State {}
  db.names.insert("ann", "Ann")
  db.names.insert("rita", "Rita")
  for id in ["mass", "width"] {
    db.quantities.insert(id, Quantity { name: "Some quantity", unit: "MeV", description: "" })
  }

  db.criteria.insert("volume", Criterion {
    quantity_id: "mass",
    name: "Volume",
    green: "",
    amber: "",
    red: "",
  })

  db.sources.insert("scale", Source { quantity_id: "mass", name: "Scale" })
  db.results.insert("old", by_ann(2020))
  db.results.insert("new", by_ann(2022, replaces: "old"))
  db.gradings.insert(("new", "rita", "volume"), red)
  add_line(edit db, "first", "ann")
  db
}

fn add_line(edit db: State, id: Str, member_id: Str, quantity_id: Str = "mass") {
  line = Event {
    at: Moment.epoch(),
    member_id,
    member: db.names.get(member_id),
    quantity_id,
    quantity: "Mass",
    what: "did something",
    average: none,
    has_moved: false,
  }

  db.events.put(id, line)
}

// Returns whether the rules let `user_id` make this edit, if it's put in every history.
fn is_allowed(user_id: Str, role: Int = 0, make_edit: fn(edit State)) -> Bool {
  is_allowed_alone(user_id, role, db => {
    make_edit(edit db)
    for id in ["mass", "width"] { add_line(edit db, id, user_id, quantity_id: id) }
  })
}

fn is_allowed_alone(user_id: Str, role: Int, make_edit: fn(edit State)) -> Bool {
  before = starting_state()
  var after = copy before, tx = saved_state.fake_tx(user_id, Moment.epoch(), role)
  make_edit(edit after)
  saved_state.run_rules(before, after, edit tx)
  tx.broken_rule is none  // It's an Error, whose text() is the rule's message, or else its name.
}

test "only editors can set someone else's name" {
  expect is_allowed("ann", current => current.names.put("ann", "Anne"))
  expect not is_allowed("bo", current => current.names.put("ann", "Anne"))
  expect is_allowed("bo", Role.editor.rank, current => current.names.put("ann", "Anne"))
}

test "nobody is given another's name, apart from an admin who's added at start-up" {
  expect not is_allowed("ann", db => db.names.put("ann", "RITA"))
  expect not is_allowed("ed", editor, db => db.names.put("bo", "Rita"))
  expect not is_allowed("ed", editor, db => {
    for id in ["bo", "cy"] { db.names.put(id, "Li") }
  })

  expect is_allowed("bo", Role.admin.rank, db => db.names.put("bo", "Rita"))
}

test "only editors change the record" {
  role = each(Role.member, Role.reviewer, Role.editor)
  expect is_allowed("ed", role.rank, db => db.quantities.remove("width")) == (role is :editor)
  expect is_allowed("ed", role.rank, db => {
    _ = db.criteria.update("volume", it => { it.red = "Small" })
  }) == (role is :editor)

  expect is_allowed("ed", role.rank, db => db.sources.remove("scale")) == (role is :editor)
  expect is_allowed("ed", role.rank, db => db.results.put("third", entered_by("ed")))
    == (role is :editor)
}

test "nobody edits their own name off a result" {
  anonymous = Result { ..by_ann(2020), author_ids: [] }
  expect is_allowed("ed", editor, db => db.results.put("old", anonymous))
  expect not is_allowed("ann", editor, db => db.results.put("old", anonymous))
}

test "no author edits a coauthor's name off a result" {
  taken_over = Result { ..by_ann(2020), author_ids: ["rita"] }
  expect is_allowed("ed", editor, db => db.results.put("old", taken_over))
  expect not is_allowed("rita", editor, db => db.results.put("old", taken_over))
}

test "everything belongs to a quantity" {
  expect not is_allowed("ed", editor, db => db.quantities.remove("mass"))

  // The history's line goes under the same id, or else its own rule would refuse the change.
  (quantity_id, adds_result) = (each("width", "gone"), each(true, false))
  is_added = is_allowed_alone("ed", editor, db => {
    if adds_result {
      db.results.put("third", Result { ..entered_by("ed"), quantity_id })
    } else {
      db.criteria.put("cut", Criterion { quantity_id, name: "Cut", green: "", amber: "", red: "" })
    }

    add_line(edit db, "latest", "ed", quantity_id: quantity_id)
  })

  expect is_added == (quantity_id == "width")
}

test "a source belongs to a quantity, and stays with it" {
  quantity_id = each("width", "gone")
  added = Source { quantity_id, name: "Ensembles" }
  expect is_allowed_alone("ed", editor, db => {
    db.sources.put("ensembles", added)
    add_line(edit db, "latest", "ed", quantity_id: quantity_id)
  }) == (quantity_id == "width")

  expect not is_allowed("ed", editor, db => db.sources.put("scale", added))
  expect not is_allowed("ed", editor, db => {
    db.sources.put("ensembles", added)
    db.quantities.remove("width")
  })
}

test "a part's source is one of its quantity's" {
  source_id = each("scale", "theirs", "gone")
  sharing = Result { ..entered_by("ed"), measurement: in_parts("10", [("stat", "1", source_id)]) }
  expect is_allowed("ed", editor, db => {
    db.sources.put("theirs", Source { quantity_id: "width", name: "Scale" })
    db.results.put("third", sharing)
  }) == (source_id == "scale")
}

test "a source that a result uses isn't deleted" {
  source_id: Text? = each(some("scale"), none)
  measurement = in_parts("10", [("stat", "1", source_id)])
  var before = starting_state(), tx = saved_state.fake_tx("ed", Moment.epoch(), editor)
  before.results.put("old", Result { ..by_ann(2020), measurement })
  var after = copy before
  after.sources.remove("scale")
  add_line(edit after, "latest", "ed")
  saved_state.run_rules(before, after, edit tx)
  expect (tx.broken_rule is none) == (source_id is none)
}

test "every author is a member" {
  expect not is_allowed("ed", editor, db => db.names.remove("ann"))
  ghostwritten = Result { ..by_ann(2020), author_ids: ["ghost"] }
  expect not is_allowed("ed", editor, db => db.results.put("old", ghostwritten))
}

test "a result only replaces an earlier one of the same quantity" {
  expect not is_allowed("ed", editor, db => db.results.remove("old"))
  changed = each(by_ann(2022), by_ann(2020, replaces: "new"), Result {
    ..by_ann(2020),
    quantity_id: "width",
  })

  expect not is_allowed("ed", editor, db => db.results.put("old", changed))
}

test "a new result can't replace another quantity's" {
  update = Result { ..entered_by("ed"), replaces: "old", quantity_id: each("mass", "width") }
  expect is_allowed("ed", editor, db => db.results.put("third", update))
    == (update.quantity_id == "mass")
}

test "nobody grades a result that they coauthored" {
  rank = each(Role.reviewer, Role.admin).rank
  expect is_allowed("rita", rank, db => db.gradings.put(("old", "rita", "volume"), red))
  expect not is_allowed("ann", rank, db => db.gradings.put(("old", "ann", "volume"), red))
}

test "a result lists whoever gave it its numbers, and nobody else" {
  typist_ids: List<Text> = each([], ["ed"], ["tim"], ["tim", "ed"], ["tim", "ed", "rita"])
  retyped = Result { ..by_ann(2020), typist_ids, measurement: measured("10.0 ± 1") }
  corrected = Result { ..retyped, measurement: measured(each("11 ± 1", "10 ± 2")) }
  expect is_allowed("ed", editor, db => db.results.put("third", retyped)) == (typist_ids == ["ed"])
  expect is_allowed("ed", editor, db => db.results.put("old", retyped)) == (typist_ids == ["tim"])
  expect is_allowed("ed", editor, db => db.results.put("old", corrected))
    == (typist_ids == ["tim", "ed"])
}

test "nobody grades numbers that they typed, but they may withdraw a grade" {
  expect not is_allowed("tim", editor, db => db.gradings.put(("old", "tim", "volume"), red))
  corrected = Result {
    ..by_ann(2022, replaces: "old"),
    measurement: measured("11 ± 1"),
    typist_ids: ["tim", "rita"],
  }

  withdraws = each(true, false)
  expect is_allowed("rita", editor, db => {
    db.results.put("new", corrected)
    key = ("new", "rita", "volume")
    if withdraws {
      db.gradings.remove(key)
    } else {
      db.gradings.put(key, Grading { ..red, grade: :green })
    }
  }) == withdraws
}

test "only its reviewer gives or changes a grade" {
  expect not is_allowed("rita", db => db.gradings.put(("old", "rita", "volume"), red))
  expect not is_allowed("ed", editor, db => db.gradings.put(("old", "rita", "volume"), red))
  expect not is_allowed("ed", editor, db => db.gradings.remove(("new", "rita", "volume")))
}

test "no author silences a reviewer" {
  with_rita = Result { ..by_ann(2022), author_ids: ["ann", "rita"] }
  expect is_allowed("ed", editor, db => db.results.put("new", with_rita))
  expect not is_allowed("ann", editor, db => db.results.put("new", with_rita))
  expect is_allowed("rita", editor, db => db.results.put("new", with_rita))

  with_both = Result { ..by_ann(2022), author_ids: ["ann", "rita", "ed"] }
  expect not is_allowed("ed", editor, db => {
    db.names.put("ed", "Ed")
    db.results.put("new", with_both)
  })
}

test "a grade's result and criterion exist" {
  expect not is_allowed("ed", editor, db => db.results.remove("new"))
  expect not is_allowed("ed", editor, db => db.criteria.remove("volume"))
  expect not is_allowed("ed", editor, db => db.gradings.put(("old", "ed", "gone"), red))
}

test "a grade's criterion is one of its result's quantity" {
  quantity_id = each("mass", "width")
  expect is_allowed("ed", editor, db => {
    db.criteria.put("cut", Criterion { quantity_id, name: "Cut", green: "", amber: "", red: "" })
    db.gradings.put(("old", "ed", "cut"), red)
  }) == (quantity_id == "mass")
}

test "a red grade isn't shaken off by moving its result or its criterion" {
  moved = Result { ..by_ann(2022), quantity_id: "width" }
  expect not is_allowed("ed", editor, db => db.results.put("new", moved))
  expect not is_allowed("ed", editor, db => {
    _ = db.criteria.update("volume", it => { it.quantity_id = "width" })
  })
}

test "a grade is saved with the numbers that its result has" {
  other = Grading { ..red, measurement: Measurement { value: "11", uncertainty: "1" } }
  expect not is_allowed("ed", editor, db => db.gradings.put(("old", "ed", "volume"), other))
}

test "a grade is saved with its quantity's unit" {
  unit: Unit? = each(some("MeV"), some("GeV"), none)
  expect is_allowed("ed", editor, db => db.gradings.put(("old", "ed", "volume"), Grading {
    ..red,
    unit,
  })) == (unit == "MeV")
}

test "a change of unit doesn't carry along the grades that were saved without one" {
  first_unit: Unit? = each(some("MeV"), some("GeV"), none)
  changed = Quantity { name: "Mass", unit: "GeV", description: "", first_unit }
  expect is_allowed("ed", editor, db => db.quantities.put("mass", changed)) == (first_unit == "MeV")
}

test "nothing that has grades is deleted, even along with them" {
  removes_result = each(true, false)
  expect not is_allowed("rita", editor, db => {
    db.gradings.remove(("new", "rita", "volume"))
    if removes_result { db.results.remove("new") } else { db.criteria.remove("volume") }
  })
}

test "every change is in the history" {
  expect not is_allowed_alone("ed", editor, db => db.results.put("third", entered_by("ed")))
  expect not is_allowed_alone("rita", editor, db => db.gradings.remove(("new", "rita", "volume")))
}

test "a line in another quantity's history doesn't record a change" {
  (quantity_id, changed) = (each("mass", "width"), each(0..5))
  is_recorded_there = is_allowed_alone("rita", editor, db => {
    match changed {
      0 => _ = db.quantities.update("mass", it => { it.description = "Bare" })
      1 => _ = db.criteria.update("volume", it => { it.red = "Small" })
      2 => db.results.put("third", entered_by("rita"))
      3 => db.sources.remove("scale")
      else => db.gradings.remove(("new", "rita", "volume"))
    }

    add_line(edit db, "latest", "rita", quantity_id: quantity_id)
  })

  expect is_recorded_there == (quantity_id == "mass")
}

test "nobody rewrites or forges the history" {
  expect not is_allowed("ed", editor, db => db.events.remove("first"))
  expect not is_allowed("ed", editor, db => add_line(edit db, "first", "ed"))
  expect not is_allowed("ed", editor, db => add_line(edit db, "second", "ann"))
  expect not is_allowed("rita", editor, db => {
    add_line(edit db, "second", "rita")
    _ = db.events.update("second", it => { it.member = "Ann" })
  })
}
