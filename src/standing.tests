const both: List<Text> = ["volume", "spacing"]

fn mark(criterion_id: Str, grade: Grade, by: Str = "rita") -> Mark {
  Mark { criterion_id, reviewer_id: by, grade, has_same_numbers: true, has_same_unit: true }
}

fn by_ann(marks: List<Mark>, replaces: Size? = none) -> Candidate {
  Candidate { author_ids: ["ann"], marks, replaces }
}

fn graded(spacing: Grade?, replaces: Size? = none) -> Candidate {
  var marks: List<Mark> = [mark("volume", :green)]
  if spacing is some(grade) { marks.push(mark("spacing", grade)) }
  by_ann(marks, replaces: replaces)
}

fn standings(all: [Candidate]) -> List<Standing> {
  List.filled_by(all.size, at => of(all, both, at))
}

test "the worst grade wins, whoever gave it first" {
  marks: List<Mark> = [
    mark("volume", :green, by: "bo"),
    mark("volume", :amber),
    mark("spacing", :red),
  ]
  expect by_ann(each(copy marks, marks.reversed())).worst("volume") is some(:amber)
}

test "amber qualifies, but red and ungraded don't" {
  expect standings([graded(:amber), graded(:red), graded(none)]) == [:averaged, :red, :ungraded]
}

test "nothing qualifies without criteria" { expect of([graded(:green)], [], 0) is :ungraded }

test "of an author's grades, only a red counts" {
  expect by_ann([mark("volume", each(:green, :amber), by: "ann")]).worst("volume") is none
  expect by_ann([mark("volume", :red, by: "ann")]).worst("volume") is some(:red)
}

test "only a red grade outlasts a change to the numbers or the unit" {
  (has_same_numbers, has_same_unit) = each((false, true), (true, false), (false, false))
  given = Mark { ..mark("volume", each(:green, :amber)), has_same_numbers, has_same_unit }
  expect by_ann([given]).worst("volume") is none
  expect by_ann([Mark { ..given, grade: :red }]).worst("volume") is some(:red)
}

test "a result stays until its replacement qualifies" {
  expect standings([graded(:green), graded(none, replaces: 0)]) == [:averaged, :ungraded]
  expect standings([graded(:green), graded(:red, replaces: 0)]) == [:averaged, :red]
  expect standings([graded(:green), graded(:amber, replaces: 0)]) == [:replaced(1), :averaged]
}

test "replacing carries down a chain, even through a result that fails" {
  (first, last) = (graded(:green), graded(:green, replaces: 1))
  expect standings([first, graded(:red, replaces: 0), last]) == [:replaced(2), :red, :averaged]
  expect standings([first, graded(:green, replaces: 0), last])
    == [:replaced(2), :replaced(2), :averaged]
}

test "two results that replace the same one are both averaged" {
  update = graded(:green, replaces: 0)
  expect standings([graded(:green), update, update]) == [:replaced(2), :averaged, :averaged]
}

test "a replaced result names one that's averaged, and not its newest update" {
  line = [
    graded(:green),
    graded(:green, replaces: 0),
    graded(:amber, replaces: 1),
    graded(each(some(:red), none), replaces: 2),
  ]
  expect standings(line)[..3] == [:replaced(2), :replaced(2), :averaged]
}
