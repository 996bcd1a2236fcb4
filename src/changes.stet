// Puts a change into words, for the history.
import ../share/measurement { plain }
import ../share/spelling
import ./account
import ./criteria { Criterion, Wording }
import ./quantities
import ./results
import ./reviews { Answer }
import ./sources { Source }
import ./state { Result, State }

// The name of a field, and its value in words.
type Field = (Text, Text)

pub fn to_quantity(was: quantities.Details, now: quantities.Details) -> Text {
  differences(was.name, quantity_fields(was), quantity_fields(now))
}

pub fn deleted_quantity(name: Str, listed: [Source]) -> Text {
  if listed.is_empty() { return "deleted the quantity {name}" }
  "deleted the quantity {name}, with its sources {listed.map(it => it.name).join(", ")}"
}

// `moved` has the results as they were before the merge.
pub fn merged_source(spare_id: Str, spare: Str, kept: Str, moved: [Result]) -> Text {
  if moved.is_empty() {
    return "merged the source {spare}, which no result used, into {kept}"
  }

  listed = moved.map(row => {
    part = row.measurement.parts.first_where(it => it.source_id == spare_id)
      else panic("a result that's moved had a part from the spare source")
    "{row.label} ({part.name}: {plain(part.size)})"
  })

  "merged the source {spare} into {kept}, which moved {listed.join(", ")}"
}

pub fn to_criterion(was: Wording, now: Wording) -> Text {
  differences("the criterion {was.name}", criterion_fields(was), criterion_fields(now))
}

pub fn to_result(db: State, was: results.Details, now: results.Details) -> Text {
  (old_authors, new_authors) = (authors(db, was), authors_after(db, was.author_ids, now.author_ids))
  differences(was.label, result_fields(db, was, old_authors), result_fields(db, now, new_authors))
}

// Two members may share a name, and swapping them lets the first one grade the result.
fn authors_after(db: State, old_ids: [Text], new_ids: [Text]) -> Text {
  taken_off =
    old_ids.filter(id => not new_ids.has(id)).map(id => spelling.key(account.name_of(db, id)))
  names = new_ids.map(id => {
    name = account.name_of(db, id)
    if not old_ids.has(id) and taken_off.has(spelling.key(name)) {
      "{name} (a namesake)"
    } else {
      name
    }
  })

  names.join(", ")
}

pub fn new_result(db: State, details: results.Details) -> Text {
  "entered {details.label} as {described(db, details)}"
}

// An editor could enter their own result again without a coauthor's name, who could then grade it.
// This says enough for a reader to recognize it, whatever it's called the second time.
pub fn deleted_result(db: State, editor_id: Str, details: results.Details) -> Text {
  whose = if details.author_ids.has(editor_id) { "their own" } else { "the" }
  "deleted {whose} result {details.label} ({described(db, details)})"
}

fn described(db: State, details: results.Details) -> Text {
  var text = details.measurement.written()
  if not details.measurement.parts.is_empty() { text.add(" ({uncertainty_parts(db, details)})") }
  if details.author_ids.is_empty() {
    text.add(", with no authors in the group")
  } else {
    text.add(", by {authors(db, details)}")
  }

  if details.replaces is not none { text.add(", to replace {replaced(db, details)}") }
  text
}

pub fn review(label: Str, was: [Answer], now: [Answer], asked: [Criterion]) -> Text {
  var given = List<Text>()
  for i, answer in now {
    name = asked[i].wording.name
    if answer.grade is some(grade) {
      reason = if answer.reason.is_blank() { Text("") } else { " (“{answer.reason}”)" }
      given.push("{grade.name} on {name}{reason}")
    }
  }

  if given.is_empty() { return "withdrew their grades for {label}" }
  var text = "graded {label} {given.join(", ")}"
  withdrawn = taken_back(was, now, asked)
  if not withdrawn.is_empty() { text.add(", and withdrew their {withdrawn.join(", ")}") }
  text
}

// For a review that leaves its other grades as they were, and doesn't confirm them.
pub fn withdrawal(label: Str, was: [Answer], now: [Answer], asked: [Criterion]) -> Text {
  "withdrew their {taken_back(was, now, asked).join(", ")} for {label}"
}

fn taken_back(was: [Answer], now: [Answer], asked: [Criterion]) -> List<Text> {
  var withdrawn = List<Text>()
  for i, answer in now {
    if answer.grade is none and was[i].grade is some(grade) {
      withdrawn.push("{grade.name} on {asked[i].wording.name}")
    }
  }

  withdrawn
}

fn quantity_fields(details: quantities.Details) -> List<Field> {
  [("name", details.name), ("unit", details.unit), ("description", details.description)]
}

fn criterion_fields(wording: Wording) -> List<Field> {
  [("name", wording.name), ("green", wording.green), ("amber", wording.amber), ("red", wording.red)]
}

fn result_fields(db: State, details: results.Details, author_names: Str) -> List<Field> {
  [
    ("label", details.label),
    ("reference", details.reference),
    ("date", "{details.published}"),
    ("numbers", details.measurement.written()),
    ("parts", uncertainty_parts(db, details)),
    ("authors", author_names),
    ("what it replaces", replaced(db, details)),
  ]
}

fn uncertainty_parts(db: State, details: results.Details) -> Text {
  details.measurement.written_parts(
    id => db.sources.get(id)?.name else panic("a source that's used can't be deleted")
  )
}

fn authors(db: State, details: results.Details) -> Text {
  details.author_ids.map(id => account.name_of(db, id)).join(", ")
}

fn replaced(db: State, details: results.Details) -> Text {
  id = details.replaces else return ""
  db.results.get(id)?.label else panic("a replaced result can't be deleted")
}

fn differences(subject: Str, was: [Field], now: [Field]) -> Text {
  var changed = List<Text>()
  for i, (name, value) in now {
    if value != was[i].1 {
      changed.push("{name} from {quoted(was[i].1)} to {quoted(value)}")
    }
  }

  if changed.is_empty() { "edited {subject}" } else { "edited {subject}: {changed.join("; ")}" }
}

pub fn quoted(value: Str) -> Text {
  if value.is_empty() { "none" } else { "“{value}”" }
}
