// Which of a quantity's results enter its average. These are pure functions on plain values.

pub table Grade | severity: Int | title: Str {
  green         | 0             | "Green"
  amber         | 1             | "Amber"
  red           | 2             | "Red"
}

// One reviewer's grade on one criterion. It says whether the result's numbers and its unit are
// still those that the reviewer saw.
pub data Mark {
  criterion_id: Text,
  reviewer_id: Text,
  grade: Grade,
  has_same_numbers: Bool,
  has_same_unit: Bool,
}

// A result, in a list that has the oldest first. `replaces` is an earlier position in that list.
pub data Candidate { author_ids: List<Text>, marks: List<Mark>, replaces: Size? }

// ## Grades

pub type Bearing = counts | by_author | outdated

// A red always counts, or an editor could clear it by changing a digit or by naming its reviewer.
pub fn Mark.bearing(self, author_ids: [Text]) -> Bearing {
  claim (result is :counts)
    == (@grade is :red
      or (@has_same_numbers and @has_same_unit and not author_ids.has(@reviewer_id)))

  if @grade is :red { return :counts }
  if author_ids.has(@reviewer_id) { return :by_author }
  if @has_same_numbers and @has_same_unit { :counts } else { :outdated }
}

fn Candidate.counts(self, mark: Mark, criterion_id: Str) -> Bool {
  mark.criterion_id == criterion_id and mark.bearing(@author_ids) is :counts
}

pub fn Candidate.worst(self, criterion_id: Str) -> Grade? {
  spec has_red = any mark in @marks { @counts(mark, criterion_id) and mark.grade is :red }
  spec has_amber = any mark in @marks { @counts(mark, criterion_id) and mark.grade is :amber }
  spec has_green = any mark in @marks { @counts(mark, criterion_id) and mark.grade is :green }
  claim (result is some(:red)) == has_red
  claim (result is some(:amber)) == (has_amber and not has_red)
  claim (result is some(:green)) == (has_green and not has_amber and not has_red)

  counted = @marks.filter(mark => @counts(mark, criterion_id))
  counted.max_by(mark => mark.grade.severity)?.grade
}

pub fn Candidate.qualifies(self, criteria: [Text]) -> Bool {
  claim result
    == (criteria.size > 0
      and every id in criteria { @worst(id) is not none and @worst(id) is not some(:red) })

  not criteria.is_empty() and criteria.all(id => @worst(id) is some(:green) | some(:amber))
}

// ## Replacements

// Each replacement points to an earlier place. Any other would be missed, so callers prove this.
pub spec fn is_in_order(all: [Candidate]) -> Bool {
  every at, candidate in all {
    if candidate.replaces is some(previous) { previous < at }
  }
}

// Whether `later` replaces `earlier`, either itself or through the results between them.
pub spec fn is_successor(all: [Candidate], later: Size, earlier: Size) -> Bool {
  decreases later
  claim if result { earlier < later }

  previous = all.get(later)?.replaces else return false
  previous < later and (previous == earlier or is_successor(all, previous, earlier))
}

proof fn successor_is_transitive(all: [Candidate], last: Size, middle: Size, first: Size) {
  require is_successor(all, last, middle) and is_successor(all, middle, first)
  claim is_successor(all, last, first)
}

// Says for each result whether it replaces `earlier`. One pass is enough, since a result comes
// after the one that it replaces.
fn successors(all: [Candidate], earlier: Size) -> List<Bool> {
  proved require is_in_order(all)

  claim result.size == all.size
  claim every i in 0..all.size { result[i] == is_successor(all, i, earlier) }

  var found = List<Bool>()
  for at, candidate in all {
    // The answer for the result that this one replaces is already known.
    invariant found.size == at and every i in 0..at { found[i] == is_successor(all, i, earlier) }

    found.push(candidate.replaces is some(previous) and (previous == earlier or found[previous]))
  }

  found
}

// ## The verdict

pub type Standing = averaged | replaced(by: Size) | ungraded | red

pub spec fn is_averaged(all: [Candidate], criteria: [Text], at: Size) -> Bool {
  at < all.size
    and all[at].qualifies(criteria)
    and not any i in 0..all.size { is_successor(all, i, at) and all[i].qualifies(criteria) }
}

pub fn of(all: [Candidate], criteria: [Text], at: Size) -> Standing {
  require at < all.size
  proved require is_in_order(all)

  claim (result is :averaged) == is_averaged(all, criteria, at)

  // The reason that's given for leaving a result out is true.
  claim (result is :red) == any id in criteria { all[at].worst(id) is some(:red) }
  claim if result is :ungraded {
    criteria.is_empty() or any id in criteria { all[at].worst(id) is none }
  }

  claim if result is :replaced(by) {
    all[at].qualifies(criteria) and is_successor(all, by, at) and is_averaged(all, criteria, by)
  }

  // The harm, in words that share no code with the rules: a number is never averaged over an
  // objection, or on the word of its own authors.
  claim if result is :averaged {
    every mark in all[at].marks {
      mark.grade is not :red or not criteria.has(mark.criterion_id)
    }
  }

  claim if result is :averaged {
    every id in criteria {
      any mark in all[at].marks {
        mark.criterion_id == id
          and mark.has_same_numbers
          and mark.has_same_unit
          and not all[at].author_ids.has(mark.reviewer_id)
      }
    }
  }

  if criteria.any(id => all[at].worst(id) is some(:red)) { return :red }
  if not all[at].qualifies(criteria) { return :ungraded }

  // The newest is named, since that's the one which is averaged in its place.
  replaces_it = successors(all, at)
  for later in reverse 0..all.size {
    if replaces_it[later] and all[later].qualifies(criteria) {
      prove every i in 0..all.size {
        if is_successor(all, i, later) { is_successor(all, i, at) }
      } by {
        successor_is_transitive(all, i, later, at)
      }

      return :replaced(later)
    }
  }

  :averaged
}

// The same calculation is never counted twice, however long its line of updates.
pub proof fn never_counted_twice(all: [Candidate], criteria: [Text], later: Size, earlier: Size) {
  require is_in_order(all)
  require later < all.size and earlier < all.size and is_successor(all, later, earlier)
  claim of(all, criteria, later) is not :averaged or of(all, criteria, earlier) is not :averaged
}
