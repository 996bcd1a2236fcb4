// A line lists what's there afterward, so it could easily leave out what a change took away.
import server/scenarios
import ./helpers { add_quantity, enter, grade, new_clerk, paper, signed_in }
import ./history
import ./main { play }
import ./standing { Grade }

// A scene is only drawn a few times, so this one tries every pair of reviews itself.
test "a review's line speaks of each criterion whose grade has changed" with scenarios {
  set_time_limit(120s)
  choices: List<Grade?> = [none, :green, :red]
  sheets = choices.flat_map(first => choices.map(second => [first, second]))
  play(() => {
    admin = signed_in("admin")
    mass = add_quantity(admin)
    id = enter(new_clerk(), mass, paper("A", 2020))
    for was in sheets {
      for now in sheets {
        grade(admin, id, was)
        grade(admin, id, now)
        line = copy admin.send(Server.history.list(mass, "")).lines[0].what
        for i, name in ["Spacing", "Volume"] {
          expect now[i] == was[i] or tells_of(line, name, now[i])
        }
      }
    }
  })
}

fn tells_of(line: Str, criterion: Str, given: Grade?) -> Bool {
  if given is some(color) { return line.contains("{color.name} on {criterion}") }
  line == "withdrew their grades for A" or line.cut_text("withdrew").1?.contains(criterion) == true
}

table Member | called: state.UserName | reads_as: Str {
  li         | "Li"                   | "Li"
  namesake   | "Li"                   | "Li"
  lookalike  | "Li\u{200b}"           | "Li"
  bo         | "Bo"                   | "Bo"
  cy         | "Cy"                   | "Cy"
}

test "a reader can tell whenever an author is taken off" (was: [Bool; 5], now: [Bool; 5]) {
  var db = State {}
  for member in Member.all { db.names.insert(member.name, member.called) }
  line = to_result(db, written_by(was), written_by(now)).replace("\u{200b}", "")

  for member in Member.all {
    if not was[Int(member)] or now[Int(member)] { continue }
    (before, after) = line.cut_text(" to ")
    expect times_listed(member.reads_as, after else "") < times_listed(member.reads_as, before)
  }
}

fn written_by(is_author: [Bool]) -> results.Details {
  paper("A", 2020, by: Member.all.filter(it => is_author[Int(it)]).map(it => Text(it.name)))
}

// A name that has a remark after it isn't counted.
fn times_listed(name: Str, words: Str) -> Int {
  listed = words.cut_text("“").1 else return 0
  listed.replace("”", "").split_text(", ").count(it => it == name)
}
