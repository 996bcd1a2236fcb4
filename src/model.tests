// Compares all of a report with a slow, plain reading of the rules, on generated rows. The model
// works from the generated papers and not from those rows, and shares no logic with the server.
import ../share/average { Average }
import ../share/measurement { Measurement }
import ./helpers { day, in_parts, measured, named }
import ./reports { Status }
import ./standing { Grade }
import ./state { Criterion, Grading, Quantity, Remark, Result, State, Unit }

// ## What's generated

type Member = ann | bo | cy | di
type Aspect = spacing | volume | pions
type Topic = mass | width
type Origin = gauge | scale | matching

// A topic's criteria are its first few aspects.
type AspectCount = Int where 0 <= it <= 3

data Vote { by: Member, on: Aspect, grade: Grade, saw: Saw }

// `before_units` saw these numbers, but was saved by a release that didn't record the unit.
type Saw =
  | these_numbers
  | these_respelled
  | another_value
  | another_uncertainty
  | other_parts
  | another_unit
  | before_units

// Most results wouldn't qualify on votes alone, so an outsider grades most of them all green.
// `width` is the part with no source, and `shared` may have a part from each Origin.
data Paper {
  topic: Topic,
  year: u8,
  value: i8,
  width: u8,
  shared: [u8?; 3],
  authors: [Member?; 3],
  replaces: u8,
  vouching: u8,
  votes: [Vote?; 4],
}

data World { papers: List<Paper>, aspects_left_out: [AspectCount; 2] }

fn World.aspects(self, topic: Topic) -> List<Aspect> {
  Aspect.all.filter(it => Int(it) < 3 - @aspects_left_out[Int(topic)])
}

fn World.predecessor(self, at: Int) -> Int? {
  paper = @papers[at]
  earlier = @newest_first(paper.topic).filter(it => @papers[it].year < paper.year)
  earlier.get(Int(paper.replaces) % (earlier.size + 1))
}

// Of two from the same day, the one that was entered later is the newer.
fn World.newest_first(self, topic: Topic) -> List<Int> {
  places = List.filled_by(@papers.size, at => Int(at)).filter(at => @papers[at].topic == topic)
  places.sorted_by(at => (-Int(@papers[at].year), -at))
}

// Both are in GeV, but the width was in MeV when that release saved its grades.
fn Topic.first_unit(self) -> Unit? {
  if self is :width { "MeV" } else { none }
}

fn Paper.is_in_another_unit(self, vote: Vote) -> Bool {
  vote.saw is :another_unit or (vote.saw is :before_units and @topic is :width)
}

fn Paper.is_vouched(self) -> Bool { @vouching % 4 != 1 }
fn Paper.unshared(self) -> Int { Int(@width) + 1 }

fn Paper.size_from(self, origin: Origin) -> Int {
  @shared[Int(origin)].map(it => Int(it) + 1) else 0
}

fn Paper.origins(self) -> List<Origin> { Origin.all.filter(it => @size_from(it) > 0) }
fn Paper.coauthors(self) -> List<Member> { Member.all.filter(it => @authors.has(some(it))) }

// A reviewer's second vote on an aspect takes the place of their first.
fn Paper.votes_on(self, aspect: Aspect) -> List<Vote> {
  var votes = Map<Member, Vote>()
  for slot in @votes {
    if slot is some(vote) and vote.on == aspect { votes[vote.by] = vote }
  }

  votes.values()
}

fn Vote.remark(self) -> Text { "{@by.name} on {@on.name}" }

// ## The model

fn Paper.approvals(self, aspect: Aspect) -> List<Grade> {
  votes = @votes_on(aspect).filter(it => it.grade is not :red and not @coauthors().has(it.by))
  current = votes.filter(
    it => it.saw is not :another_value | :another_uncertainty | :other_parts
      and not @is_in_another_unit(it)
  )
  var grades = current.map(it => it.grade)
  if @is_vouched() { grades.push(:green) }
  grades
}

fn Paper.worst(self, aspect: Aspect) -> Grade? {
  if @votes_on(aspect).any(it => it.grade is :red) { return :red }
  if @approvals(aspect).has(:amber) { :amber } else { @approvals(aspect).first() }
}

fn Paper.lacks_grade_for_unit(self, aspect: Aspect) -> Bool {
  @worst(aspect) is none
    and @votes_on(aspect).any(it => @is_in_another_unit(it) and not @coauthors().has(it.by))
}

fn World.grades(self, at: Int) -> List<Grade?> {
  @aspects(@papers[at].topic).map(aspect => @papers[at].worst(aspect))
}

fn World.qualifies(self, at: Int) -> Bool {
  grades = @grades(at)
  not grades.is_empty() and not grades.has(none) and not grades.has(some(:red))
}

// The newest paper that qualifies, and has this one among its predecessors.
fn World.replacement(self, at: Int) -> Int? {
  for later in @newest_first(@papers[at].topic) {
    var next = @predecessor(later)
    while next is some(earlier) {
      if earlier == at and @qualifies(later) { return later }
      next = @predecessor(earlier)
    }
  }

  none
}

fn World.status(self, at: Int) -> Status {
  if @grades(at).has(some(:red)) { return :red }
  if not @qualifies(at) { return :ungraded }
  if @replacement(at) is none { :averaged } else { :replaced }
}

fn World.why_left_out(self, at: Int) -> Text {
  (paper, aspects) = (@papers[at], @aspects(@papers[at].topic))
  if aspects.is_empty() { return "No criteria to grade it on" }
  for (word, grade) in [("Red", some(Grade.red)), ("Ungraded", none)] {
    names = aspects.filter(it => paper.worst(it) == grade).map(it => Text(it.name))
    is_for_unit = grade is none and aspects.any(it => paper.lacks_grade_for_unit(it))
    why = if is_for_unit { " (the unit changed after grading)" } else { "" }
    if names.size == aspects.size and names.size > 1 { return "{word} on every criterion{why}" }
    if not names.is_empty() { return "{word} on {names.join(", ")}{why}" }
  }

  "Replaced by Paper {@replacement(at) else panic("it isn't left out")}"
}

fn World.objections(self, at: Int) -> List<Text> {
  paper = @papers[at]
  votes = @aspects(paper.topic).flat_map(aspect => paper.votes_on(aspect))
  votes.filter(it => it.grade is :red).map(it => it.remark())
}

fn shared_variance(one: Paper, other: Paper) -> F64 {
  F64(Origin.all.sum(it => one.size_from(it) * other.size_from(it)))
}

fn variance(paper: Paper) -> F64 { F64(paper.unshared().pow(2)) + shared_variance(paper, paper) }
fn weight(paper: Paper) -> F64 { 1.0 / variance(paper) }

// ## The same, as saved rows

fn id_of(at: Int) -> Text { at.zero_pad(4) }

fn World.saved(self) -> State {
  var db = State {}
  for member in Member.all { db.names.put("id of {member.name}", named(member.name)) }
  for topic in Topic.all {
    db.quantities.put(topic.name, Quantity {
      name: named(topic.name),
      unit: "GeV",
      description: "",
      first_unit: topic.first_unit(),
    })

    for aspect in @aspects(topic) {
      db.criteria.put(criterion_id(topic, aspect), Criterion {
        quantity_id: topic.name,
        name: named(aspect.name),
        green: "",
        amber: "",
        red: "",
      })
    }
  }

  for at, paper in @papers {
    db.results.put(id_of(at), Result {
      quantity_id: paper.topic.name,
      label: named("Paper {at}"),
      reference: "",
      published: day(1700 + Int(paper.year)),
      measurement: paper.numbers(:these_numbers),
      author_ids: paper.coauthors().map(it => "id of {it.name}"),
      replaces: @predecessor(at).map(id_of),
    })

    for aspect in @aspects(paper.topic) { save_grades(edit db, id_of(at), paper, aspect) }
  }

  db
}

fn criterion_id(topic: Topic, aspect: Aspect) -> Text { "{Int(aspect)} of {topic.name}" }

fn source_id(topic: Topic, origin: Origin) -> Text { "{origin.name} of {topic.name}" }

// Respelling also renames and reverses the parts. `other_parts` has the same total.
fn Paper.numbers(self, saw: Saw) -> Measurement {
  zeros = if saw is :these_respelled { ".00" } else { "" }
  value = if saw is :another_value { Text("999") } else { "{@value}{zeros}" }
  own = if saw is :another_uncertainty { Text("999") } else { "{@unshared()}{zeros}" }
  if @origins().is_empty() and saw is not :these_respelled | :other_parts {
    return measured("{value} ± {own}")
  }

  var parts: List<(Text, Text, Text?)> = [
    ("own{zeros}", own, if saw is :other_parts { "gone" } else { none }),
  ]
  for origin in @origins() {
    parts.push(("{origin.name}{zeros}", "{@size_from(origin)}{zeros}", source_id(@topic, origin)))
  }

  if saw is :these_respelled { parts.reverse() }
  in_parts(value, parts.map(it => (it.0[..], it.1[..], it.2)))
}

fn save_grades(edit db: State, id: Str, paper: Paper, aspect: Aspect) {
  on = criterion_id(paper.topic, aspect)
  for vote in paper.votes_on(aspect) {
    db.gradings.put((id, "id of {vote.by.name}", on), Grading {
      grade: vote.grade,
      reason: Remark.of(vote.remark()) else panic("it's short"),
      measurement: paper.numbers(vote.saw),
      unit: match vote.saw {
        :another_unit => "MeV"
        :before_units => none
        else => "GeV"
      },
    })
  }

  if not paper.is_vouched() { return }
  measurement = paper.numbers(:these_numbers)
  db.gradings.put((id, "an outsider", on), Grading {
    grade: :green,
    reason: "",
    measurement,
    unit: "GeV",
  })
}

// ## The comparison

test "a report matches a plain reading of the rules" (world: World) {
  set_time_limit(120s)
  db = world.saved()
  for topic in Topic.all {
    (report, places) = (reports.report(db, topic.name), world.newest_first(topic))
    expect report.quantity.details.name == topic.name
    expect report.criteria.map(it => it.wording.name)
      == world.aspects(topic).map(it => named(it.name))
    expect report.results.map(it => it.id) == places.map(id_of)
    expect report.grades_at_stake
      == places.sum(at => world.aspects(topic).sum(it => world.papers[at].approvals(it).size))

    averaged = places.filter(at => world.status(at) is :averaged).map(at => world.papers[at])
    for i, at in places {
      (rated, paper) = (report.results[i], world.papers[at])
      expect rated.details.measurement == paper.numbers(:these_numbers)
      expect rated.authors == paper.coauthors().map(it => Text(it.name))
      expect rated.grades == world.grades(at)
      expect rated.status == world.status(at)
      expect rated.objections.sorted() == world.objections(at).sorted()
      if rated.status is :averaged {
        expect_share(rated.reason, 100.0 * weight(paper) / averaged.sum(weight))
      } else {
        expect rated.reason == world.why_left_out(at)
      }
    }

    expect (report.average is none) == averaged.is_empty()
    if report.average is some(found) {
      expect_average(found, averaged)
      expect_budget(found, averaged)
    }
  }
}

// A share that's on a boundary, such as 6.25%, may round either way.
fn expect_share(reason: Str, percent: F64) {
  expect [percent - 1e-9, percent + 1e-9].map(share_in_words).has(reason)
}

fn share_in_words(percent: F64) -> Text {
  if percent < 0.1 { return "Under 0.1% of the weight" }
  tenths = (percent * 10.0).round().to_int() else panic("a share is finite")
  "{tenths / 10}.{tenths % 10}% of the weight"
}

fn expect_average(found: Average, papers: [Paper]) {
  total = papers.sum(weight)
  expect found.count == papers.size
  expect (found.estimate.value - papers.sum(it => weight(it) * F64(it.value)) / total).abs() < 1e-9
  expect (found.if_independent - 1.0 / total.sqrt()).abs() < 1e-9

  // This goes through the whole covariance matrix, where the server keeps a sum for each source.
  var spread = 0.0
  for i, one in papers {
    for j, other in papers {
      covariance = if i == j { variance(one) } else { shared_variance(one, other) }
      spread += weight(one) * weight(other) * covariance
    }
  }

  expect (found.estimate.uncertainty - spread.sqrt() / total).abs() < 1e-9

  // This works χ² out from each pair's difference, where the server measures from the mean.
  var chi_squared = 0.0
  for i, one in papers {
    for other in papers[..i] {
      gap = F64(one.value) - F64(other.value)
      chi_squared += weight(one) * weight(other) * gap * gap / total
    }
  }

  expect found.has_shared_source
    == Origin.all.any(origin => papers.count(it => it.size_from(origin) > 0) > 1)
  expect (found.misfit is none) == (papers.size == 1)
  if found.misfit is some(misfit) {
    expect (misfit - chi_squared / F64(papers.size - 1)).abs() < 1e-9
  }
}

fn expect_budget(found: Average, papers: [Paper]) {
  total = papers.sum(weight)
  var wanted = List<(Text?, F64)>()
  for origin in Origin.all {
    size = papers.sum(it => weight(it) / total * F64(it.size_from(origin)))
    if size > 0.0 { wanted.push((source_id(papers[0].topic, origin), size)) }
  }

  if not wanted.is_empty() {
    wanted.push((none, papers.sum(it => (weight(it) / total * F64(it.unshared())).powi(2)).sqrt()))
  }

  expect found.budget.size == wanted.size
  for (id, size) in wanted {
    expect found.budget.any(it => it.source_id == id and (it.size - size).abs() < 1e-9)
  }

  for i in 1..found.budget.size { expect found.budget[i - 1].size >= found.budget[i].size }
}
