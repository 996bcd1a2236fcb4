// Three editors correct and grade one result in a drawn order, and a plain model says what each
// step should do. These call the mutations with no server, so that many orders can be tried.
import calls { Edit, Seen }
import format { Flat }
import server/backend { Tx }
import server/saved_state
import ../share/measurement { Measurement }
import ./criteria { Wording }
import ./helpers { in_parts, measured, named, paper }
import ./quantities
import ./reports
import ./results { Details }
import ./reviews { Answer, Review }
import ./roles { Role }
import ./sources { Spare }
import ./standing { Grade }
import ./state { State }
import ./stops { Subject, Version }

// ## What's drawn

type Editor = ann | bo | cy

// Two of these are the same numbers just if they have the same meaning.
table Numbers     | meaning: Int {
  ten             | 0
  respelled       | 0
  one_part        | 0
  twenty          | 1
  wider           | 2
  one_shared_part | 3
  split           | 4
  reordered       | 4
  shared          | 5
  renamed         | 5
  swapped         | 6
  other_source    | 7
  one_part_more   | 8
}

table typed(numbers: Numbers) -> Measurement {
  :ten             => measured("10 ± 1")
  :respelled       => measured("10.0 ± 1.0")
  :one_part        => in_parts("10", [("all", "1", none)])
  :twenty          => measured("20 ± 1")
  :wider           => measured("10 ± 2")
  :one_shared_part => in_parts("10", [("all", "1", "scale")])
  :split           => in_parts("10", [("sys", "0.6", none), ("stat", "0.8", none)])
  :reordered       => in_parts("10", [("stat", "0.8", none), ("sys", "0.6", none)])
  :shared          => in_parts("10", [("sys", "0.6", none), ("stat", "0.8", "scale")])
  :renamed         => in_parts("10", [("noise", "0.80", "scale"), ("fit", "6e-1", none)])
  :swapped         => in_parts("10", [("sys", "0.8", none), ("stat", "0.6", "scale")])
  :other_source    => in_parts("10", [("sys", "0.6", none), ("stat", "0.8", "gauge")])
  :one_part_more   => in_parts("10", [("all", "1", none), ("tiny", "1e-20", none)])
}

table Unit | text: state.Unit {
  mega     | "MeV"
  milli    | "meV"
  pure     | ""
}

// `toggle_author` has someone else put that editor's name on the result, or take it off. `merge`
// merges the gauge into the scale.
type Step =
  | correct(Editor, Numbers)
  | relabel(Editor)
  | merge(Editor)
  | set_unit(Editor, Unit)
  | toggle_author(Editor)
  | review(Editor, [Grade?; 2])
  | withdraw(Editor, Place)

// The position of one of the two criteria.
type Place = Int where 0 <= it <= 1

// ## The model

data Vote { by: Editor, on: Int, grade: Grade, numbers: Numbers, unit: Unit }

data Model {
  numbers: Numbers = :ten,
  unit: Unit = :mega,
  barred: List<Editor>,
  authors: List<Editor> = [],
  votes: List<Vote> = [],
}

fn Model.grades_by(self, editor: Editor) -> [Grade?; 2] {
  var grades: [Grade?; 2] = [none, none]
  for vote in @votes {
    if vote.by == editor { grades[vote.on] = vote.grade }
  }

  grades
}

// Returns whether the review is accepted.
fn Model.review(edit self, by: Editor, grades: [Grade?; 2]) -> Bool {
  if @authors.has(by) { return false }
  if @barred.has(by) {
    earlier = @grades_by(by)
    if grades == earlier or [0, 1].any(on => grades[on] is not none and grades[on] != earlier[on]) {
      return false
    }

    @votes.retain(it => it.by != by or grades[it.on] is not none)
    return true
  }

  @votes.retain(it => it.by != by)
  for on, given in grades {
    if given is some(grade) {
      @votes.push(Vote { by, on, grade, numbers: @numbers, unit: @unit })
    }
  }

  true
}

fn Model.worst(self, on: Int) -> Grade? {
  votes = @votes.filter(it => it.on == on)
  if votes.any(it => it.grade is :red) { return :red }
  current = votes.filter(it => it.numbers.meaning == @numbers.meaning and it.unit == @unit)
  counted = current.filter(it => not @authors.has(it.by))
  if counted.any(it => it.grade is :amber) { :amber } else { counted.first()?.grade }
}

// ## The real thing

data App { db: State = State {}, mass: Text = "", id: Text = "", changes: Int = 0 }

// As on the server, a change that's refused saves nothing, and any other has to pass the rules.
fn App.change<E>(edit self, by: Str, make: fn(edit State, edit Tx) fails E) -> Bool {
  @changes += 1
  var after = copy @db
  var tx = saved_state.fake_tx(by, Moment.epoch() + 500_000h + 1s * @changes, Role.editor.rank)
  make(edit after, edit tx) catch _ { return false }
  saved_state.run_rules(@db, after, edit tx)
  expect tx.broken_rule is none
  @db = after
  true
}

fn entered_by(editor: Editor) -> App {
  var app = App {}, mass = "", id = ""
  for it in Editor.all { app.db.names.put(it.name, named(it.name)) }
  expect app.change(editor.name, (db, tx) => {
    mass = quantities.add(edit db, edit tx, quantities.Details { name: "Mass", unit: "MeV" }, false)
    for name in ["Spacing", "Volume"] {
      _ = criteria.add(edit db, edit tx, mass, Wording { name: named(name) })
    }

    id = results.add(edit db, edit tx, mass, paper("A", 2020, "10 ± 1"))
  })

  for it in ["scale", "gauge"] {
    app.db.sources.put(it, state.Source { quantity_id: mass, name: named(it) })
  }

  App { ..app, mass, id }
}

fn App.correct(edit self, by: Str, make_edit: fn(edit Details)) {
  (id, was) = (copy @id, copy @report().results[0].details)
  var now = copy was
  make_edit(edit now)
  expect @change(by, (db, tx) => { _ = results.update(edit db, edit tx, id, Edit.of(was, now)) })
}

fn App.set_unit(edit self, by: Editor, unit: Unit) {
  (mass, was) = (copy @mass, @report().quantity.details)
  change = Edit.of(was, quantities.Details { ..was, unit: unit.text })
  expect @change(by.name, (db, tx) => { _ = quantities.update(edit db, edit tx, mass, change) })
}

// The gauge is then put back, for later steps to use.
fn App.merge(edit self, by: Editor, is_used: Bool) {
  seen = Seen.of(Spare { id: "gauge", name: "gauge", result_ids: if is_used { [@id] } else { [] } })
  expect @change(by.name, (db, tx) => sources.merge(edit db, edit tx, seen, "scale"))
  @db.sources.insert("gauge", state.Source { quantity_id: @mass, name: "gauge" })
}

fn App.review(edit self, by: Editor, was: [Grade?], now: [Grade?]) -> Bool {
  report = @report()
  numbers = report.results[0].details.measurement.numbers()
  version = Version { numbers, unit: report.quantity.details.unit }
  seen = Seen.of(Subject { result_id: @id, version: Flat(version) })
  change = Edit.of(review_of(report, was), review_of(report, now))
  @change(by.name, (db, tx) => { _ = reviews.save(edit db, edit tx, seen, change) })
}

fn review_of(report: reports.Report, grades: [Grade?]) -> Review {
  answers = List.filled_by(grades.size, on => Answer {
    criterion_id: report.criteria[on].id,
    grade: grades[on],
    reason: if grades[on] is some(:red) { "Too coarse." } else { "" },
  })

  Review { answers }
}

fn App.report(self) -> reports.Report { reports.report(@db, @mass) }

// ## The comparison

test "whatever editors do to a result, just the right grades are accepted and count" (
  first: Editor,
  steps: [Step; 24],
) {
  set_time_limit(120s)
  var app = entered_by(first), model = Model { barred: [first] }
  for number, step in steps {
    match step {
      :correct(by, numbers) => {
        app.correct(by.name, it => { it.measurement = typed(numbers) })
        if numbers.meaning != model.numbers.meaning { model.barred.push(by) }
        model.numbers = numbers
      }
      :relabel(by) => app.correct(by.name, it => { it.label = named("A{number}") })
      :merge(by) => {
        app.merge(by, model.numbers is :other_source)
        if model.numbers is :other_source {
          model.barred.push(by)
          model.numbers = :shared
        }
      }
      :set_unit(by, unit) => {
        app.set_unit(by, unit)
        model.unit = unit
      }
      :toggle_author(editor) => {
        model.authors = Editor.all.filter(it => model.authors.has(it) != (it == editor))
        app.correct("outsider", it => { it.author_ids = model.authors.map(a => Text(a.name)) })
      }
      :review(by, grades) => review_in_both(edit app, edit model, by, grades)
      :withdraw(by, on) => {
        var grades = model.grades_by(by)
        grades[on] = none
        review_in_both(edit app, edit model, by, grades)
      }
    }

    expect app.report().results[0].grades == [model.worst(0), model.worst(1)]
  }
}

fn review_in_both(edit app: App, edit model: Model, by: Editor, grades: [Grade?; 2]) {
  is_accepted = app.review(by, model.grades_by(by), grades)
  expect is_accepted == model.review(by, grades)
}

// The drawn orders seldom try any one pair.
test "a correction suspends a green and bars its editor just if the numbers mean something else" {
  (was, now) = (each(Numbers.all), each(Numbers.all))
  var app = entered_by(:ann)
  app.correct("ann", it => { it.measurement = typed(was) })
  expect app.review(:bo, [none, none], [:green, :amber])
  app.correct("cy", it => { it.measurement = typed(now) })

  is_same = was.meaning == now.meaning
  expect app.report().results[0].grades == if is_same { [:green, :amber] } else { [none, none] }
  expect app.review(:cy, [none, none], [:green, :green]) == is_same
}

test "a green counts after a merge just if it was given for the numbers that the merge leaves" {
  graded = each(Numbers.all)
  var app = entered_by(:ann)
  app.correct("ann", it => { it.measurement = typed(graded) })
  expect app.review(:bo, [none, none], [:green, :amber])
  app.correct("ann", it => { it.measurement = typed(:other_source) })
  app.merge(:cy, true)

  is_same = graded.meaning == Numbers.shared.meaning
  expect app.report().results[0].grades == if is_same { [:green, :amber] } else { [none, none] }
  expect not app.review(:cy, [none, none], [:green, :green])
}
