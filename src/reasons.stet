// Why a result is left out of its average, or how much it counts, in words.
import ../share/average { Average }
import ./criteria { Criterion }
import ./results { Entry }
import ./standing { Candidate, Grade }

pub fn averaged(entry: Entry, mean: Average?) -> Text {
  whole = mean else panic("there's an average if any result is in it")
  percent = 100.0 * whole.weight_fraction(entry.details.measurement.estimate())
  if percent < 0.1 { "Under 0.1% of the weight" } else { "{percent.to_fixed(1)}% of the weight" }
}

pub fn replaced(update: Entry) -> Text { "Replaced by {update.details.label}" }

// `grades` has the worst on each of the criteria, in order.
pub fn red(grades: [Grade?], asked: [Criterion]) -> Text {
  "Red on {names_graded(:red, grades, asked)}"
}

pub fn ungraded(grades: [Grade?], asked: [Criterion], judged: Candidate) -> Text {
  if asked.is_empty() { return "No criteria to grade it on" }
  why = if is_held_up_by_unit(judged) { " (the unit changed after grading)" } else { "" }
  "Ungraded on {names_graded(none, grades, asked)}{why}"
}

fn names_graded(wanted: Grade?, grades: [Grade?], asked: [Criterion]) -> Text {
  var names = List<Text>()
  for i, criterion in asked {
    if grades[i] == wanted { names.push(criterion.wording.name) }
  }

  if names.size > 1 and names.size == asked.size { "every criterion" } else { names.join(", ") }
}

fn is_held_up_by_unit(judged: Candidate) -> Bool {
  judged.marks.any(mark => {
    not mark.has_same_unit
      and mark.bearing(judged.author_ids) is :outdated
      and judged.worst(mark.criterion_id) is none
  })
}
