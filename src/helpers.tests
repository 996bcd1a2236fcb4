// Shortcuts that set a scene up, by sending the calls that the page would.
import calls { Edit, Seen }
import time
import server/scenarios { TestClient }
import ../share/measurement { Measurement, Part, Uncertainty, Value }
import ./account { UserName }
import ./criteria { Wording }
import ./people { invited }
import ./quantities
import ./results { Details, Entry }
import ./reviews { Sheet }
import ./sources
import ./standing { Grade }
import ./state { Name, Unit }

pub fn day(year: Int) -> time.Date { time.Date.parse("{year}-06-15") else panic("not a year") }

pub fn named(name: Str) -> Name { Name.of(name) else panic("not a name") }

pub fn measured(text: Str) -> Measurement {
  (value, uncertainty) = text.cut_text(" ± ")
  Measurement {
    value: Value.of(value) else panic("not a value"),
    uncertainty: Uncertainty.of(uncertainty else "") else panic("not an uncertainty"),
  }
}

// The parts' names, sizes and sources.
pub fn in_parts(value: Str, parts: [(Str, Str, Text?)]) -> Measurement {
  Measurement {
    value: Value.of(value) else panic("not a value"),
    uncertainty: none,
    parts: List.filled_by(parts.size, at => Part {
      id: u32(at),
      name: named(parts[at].0),
      size: Uncertainty.of(parts[at].1) else panic("not an uncertainty"),
      source_id: parts[at].2,
    }),
  }
}

pub fn paper(
  label: Str,
  year: Int,
  numbers: Str = "10 ± 1",
  by: List<Text> = [],
  replaces: Text? = none,
) -> Details {
  Details {
    label: named(label),
    published: day(year),
    measurement: measured(numbers),
    author_ids: by,
    replaces,
  }
}

// The quantity is in MeV, and its criteria are Spacing and Volume.
pub fn add_quantity(editor: TestClient, name: Str = "Mass") -> Text {
  id = editor.send(
    Server.quantities.add(quantities.Details { name: named(name), unit: "MeV" }, false)
  )
  _ = editor.send(Server.criteria.add(id, Wording { name: "Spacing" }))
  _ = editor.send(Server.criteria.add(id, Wording { name: "Volume" }))
  id
}

pub fn add_source(editor: TestClient, quantity_id: Str, name: Str) -> Text {
  editor.send(Server.sources.add(quantity_id, named(name)))
}

pub fn set_unit(editor: TestClient, quantity_id: Str, unit: Unit) {
  saved = editor.send(Server.results.list(quantity_id)).quantity.details
  change = Edit.of(saved, quantities.Details { ..saved, unit })
  _ = editor.send(Server.quantities.update(quantity_id, change))
}

pub fn enter(editor: TestClient, quantity_id: Str, details: Details) -> Text {
  editor.send(Server.results.add(quantity_id, details))
}

// Invites an editor to enter a scene's results, which leaves everyone else free to grade them.
pub fn new_clerk() -> TestClient { invited("clerk", :editor).0 }

pub fn rename(member: TestClient, name: Str) {
  new_name = UserName.of(name) else panic("not a name")
  _ = member.send(Server.account.rename(Edit.of(member.send(Server.account.me()).name, new_name)))
}

pub fn entry(member: TestClient, id: Str) -> Entry { member.send(Server.results.get(id)).0 }

pub fn correct(editor: TestClient, id: Str, change: fn(edit Details)) {
  saved = entry(editor, id).details
  var details = copy saved
  change(edit details)
  _ = editor.send(Server.results.update(id, Edit.of(saved, details)))
}

// Gives one grade for each criterion, in order.
pub fn grade(reviewer: TestClient, id: Str, grades: [Grade?]) {
  hand_in(reviewer, reviewer.send(Server.reviews.mine(id)), grades)
}

// The same, from a sheet that may have been open for a while.
pub fn hand_in(reviewer: TestClient, sheet: Sheet, grades: [Grade?]) {
  var review = copy sheet.review
  for i, given in grades {
    review.answers[i].grade = given
    review.answers[i].reason = if given is some(:red) { "Too coarse." } else { "" }
  }

  _ = reviewer.send(Server.reviews.save(Seen.of(sheet.subject), Edit.of(sheet.review, review)))
}
