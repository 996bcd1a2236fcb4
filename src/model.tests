// Compares a report with a slow, plain reading of the rules, on generated rows. The proofs in
// standing.stet don't cover reading those rows, or picking the numbers to average, and this does.
import ./helpers { day, measured }
import ./reports { Status }
import ./standing { Grade }
import ./state { Criterion, Grading, Quantity, Result, State }

type Reviewer = ann | bo
type Aspect = spacing | volume

data Vote { by: Reviewer, on: Aspect, grade: Grade, saw_other_numbers: Bool }

// Most results wouldn't qualify on votes alone, so a third reviewer grades some of them all green.
data Paper {
  year: u8,
  value: i8,
  width: u8,
  author: Reviewer?,
  replaces: u8,
  is_vouched: Bool,
  votes: [Vote?; 2],
}

fn predecessor(papers: [Paper], at: Int) -> Int? {
  other = Int(papers[at].replaces) % papers.size
  if papers[other].year < papers[at].year { other } else { none }
}

// A reviewer's second vote on an aspect takes the place of their first.
fn final_votes(paper: Paper) -> List<Vote> {
  var votes = Map<Text, Vote>()
  for slot in paper.votes {
    if slot is some(vote) { votes["{vote.by.name} {vote.on.name}"] = vote }
  }

  votes.values()
}

fn own_status(paper: Paper) -> Status {
  votes = final_votes(paper).filter(it => paper.author != it.by)
  if votes.any(it => it.grade is :red) { return :red }
  is_covered =
    Aspect.all.all(aspect => votes.any(it => it.on == aspect and not it.saw_other_numbers))
  if paper.is_vouched or is_covered { :averaged } else { :ungraded }
}

fn expected_statuses(papers: [Paper]) -> List<Status> {
  var statuses = papers.map(own_status)
  for at, paper in papers {
    if own_status(paper) is not :averaged { continue }
    var next = predecessor(papers, at)
    while next is some(earlier) {
      if statuses[earlier] is :averaged { statuses[earlier] = :replaced }
      next = predecessor(papers, earlier)
    }
  }

  statuses
}

fn saved(papers: [Paper]) -> State {
  var db = State {}
  db.quantities.put("mass", Quantity { name: "Mass", unit: "", description: "" })
  for aspect in Aspect.all {
    db.criteria.put(aspect.name, Criterion {
      quantity_id: "mass",
      name: "Aspect",
      green: "",
      amber: "",
      red: "",
    })
  }

  for at, paper in papers {
    id: Text = "{at}"
    numbers = measured("{paper.value} ± {Int(paper.width) + 1}")
    db.results.put(id, Result {
      quantity_id: "mass",
      label: "Paper",
      reference: "",
      published: day(1700 + Int(paper.year)),
      measurement: numbers,
      author_ids: if paper.author is some(author) { [author.name] } else { [] },
      replaces: predecessor(papers, at).map(it => "{it}"),
    })

    for vote in final_votes(paper) {
      measurement = if vote.saw_other_numbers { measured("999 ± 1") } else { numbers }
      db.gradings.put((id, vote.by.name, vote.on.name), Grading {
        grade: vote.grade,
        reason: "Because.",
        measurement,
      })
    }

    if not paper.is_vouched { continue }
    for aspect in Aspect.all {
      db.gradings.put((id, "cy", aspect.name), Grading {
        grade: :green,
        reason: "",
        measurement: numbers,
      })
    }
  }

  db
}

test "a report matches a plain reading of the rules" (papers: List<Paper>) {
  set_time_limit(120s)
  report = reports.report(saved(papers), "mass")
  var weights = 0.0, moments = 0.0
  for at, status in expected_statuses(papers) {
    rated = report.results.first_where(it => it.id == "{at}") else panic("it isn't listed")
    expect rated.status == status and rated.objections.is_empty() == (status is not :red)
    if status is not :averaged { continue }
    width = F64(papers[at].width) + 1.0
    weights += 1.0 / (width * width)
    moments += F64(papers[at].value) / (width * width)
  }

  expect (report.average is none) == (weights == 0.0)
  if report.average is some(average) {
    expect (average.estimate.value - moments / weights).abs() < 1e-9
    expect (average.estimate.uncertainty - 1.0 / weights.sqrt()).abs() < 1e-9
  }
}
