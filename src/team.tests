// The cast that the scenes share, and the situations that scenes in several files start from.
import calls { Seen }
import test_tabs { BrowserTab, css }
import server/scenarios { TestClient, becomes_true, wait }
import ../share/measurement { Measurement }
import ./helpers {
  add_quantity, average_of, enter, grade, id_of, in_parts, invited, measured, named, new_clerk,
  paper, sign_in_again, signed_in,
}
import ./history { Line }
import ./people
import ./reports { Report }
import ./results { Details }
import ./sources { Spare }
import ./standing { Grade }

// Eve is an editor, and Rita a reviewer. The mass is in MeV. The admin enters its results, which
// leaves both of them free to grade those.
pub data Team { admin: TestClient, eve: TestClient, rita: TestClient, mass: Text }

pub fn new_team(criteria: [Str] = ["Spacing"]) -> Team {
  (admin, (eve, _), (rita, _)) =
    (signed_in("admin"), invited("Eve", :editor), invited("Rita", :reviewer))
  mass = add_quantity(admin, criteria: criteria)
  Team { admin, eve, rita, mass }
}

pub fn Team.add_source(self, name: Str) -> Text { helpers.add_source(@admin, @mass, name) }

pub fn Team.enter(self, label: Str, measurement: Measurement) -> Text {
  enter(@admin, @mass, Details { ..paper(label, 2020), measurement })
}

// Rita gives the grade.
pub fn Team.enter_graded(self, given: Grade, label: Str, measurement: Measurement) -> Text {
  id = @enter(label, measurement)
  grade(@rita, id, [given])
  id
}

pub fn Team.report(self) -> Report { @admin.send(Server.reports.of_quantity(@mass)) }

pub fn Team.average(self) -> Text? { average_of(@admin, @mass) }

pub fn Team.source_names(self) -> List<Text> { @report().sources.map(it => Text(it.name)) }

// The newest lines of the mass's history.
pub fn Team.lines(self) -> List<Line> { @admin.send(Server.history.list(@mass, "")).lines }

// The id of the history's newest line, which changes whenever anything is saved.
pub fn Team.last_line(self) -> Text { @admin.send(Server.history.list(none, "")).lines[0].id }

pub fn Team.end_session(self, tab: BrowserTab, name: Str) {
  // A page that nobody has touched would just reload as a visitor's.
  tab.press("tab")
  id = id_of(@admin, name)
  for is_disabled in [true, false] { @admin.send(Server.people.set_disabled(id, is_disabled)) }
  expect becomes_true(1m, () => tab.is_visible("Your session has ended."))
}

// ## One result

// Also returns the id of A, which is 10 ± 1 and ungraded.
pub fn team_with_a(criteria: [Str] = ["Spacing"]) -> (Team, Text) {
  team = new_team(criteria)
  a = team.enter("A", measured("10 ± 1"))
  (team, a)
}

// ## Rita's review form

pub fn Team.open_review(self, id: Str) -> BrowserTab { @rita.open_tab("/results/{id}") }

// The grade and the reason that the form has for each criterion.
pub fn answers(tab: BrowserTab) -> List<(Grade?, Text)> {
  tab.texts(css(".answer h3")).map(name => {
    chosen = Grade.all.first_where(it => tab.is_checked("{it.title} for {name}"))
    (chosen, if chosen is none { Text("") } else { tab.value("Reason for {name}") })
  })
}

pub type Absence = back | reload | link | new_tab | sign_in | sign_in_afresh

// Rita is away from her form while `meanwhile` runs, and then has it in `tab` again.
pub fn Team.be_away(self, edit tab: BrowserTab, absence: Absence, meanwhile: fn()) {
  address = tab.address()
  match absence {
    :back | :link => tab.click("Mass")
    :reload => tab.set_network(:offline)
    :new_tab => tab.close()
    :sign_in | :sign_in_afresh => @end_session(tab, "rita")
  }

  meanwhile()
  match absence {
    :back => tab.back()
    :link => tab.click("A")
    :reload => {
      tab.set_network(:ok)
      tab.reload()
    }
    :new_tab => tab = @rita.open_tab(address)
    :sign_in => sign_in_again(tab, "rita")
    :sign_in_afresh => {
      tab.click("Continue as a visitor")
      sign_in_again(tab, "rita")
    }
  }

  wait(5s)
}

// ## Shared sources

// Also returns the ids of two sources, which are called Ensembles and Scale.
pub fn team_with_sources() -> (Team, Text, Text) {
  team = new_team()
  (ensembles, scale) = (team.add_source("Ensembles"), team.add_source("Scale"))
  (team, ensembles, scale)
}

// The total is 1.
pub fn usual_parts(value: Str, source_id: Text) -> Measurement {
  in_parts(value, [("sys", "0.6", none), ("stat", "0.8", source_id)])
}

// A is 10 and B is 12, with the usual parts, and both are green. Returns their ids.
pub fn Team.enter_pair(self, source_id: Text) -> (Text, Text) {
  a = @enter_graded(:green, "A", usual_parts("10", source_id))
  (a, @enter_graded(:green, "B", usual_parts("12", source_id)))
}

// ## A source that's listed twice

// The sources are MILC, Scale and HISQ. A is 10 and green, with a part from MILC. B is 12 and
// ungraded, with a part from HISQ.
pub data Twice { team: Team, milc: Text, scale: Text, hisq: Text, a: Text, b: Text }

pub fn listed_twice() -> Twice {
  team = new_team()
  (milc, scale, hisq) = (team.add_source("MILC"), team.add_source("Scale"), team.add_source("HISQ"))
  a = team.enter_graded(:green, "A", usual_parts("10", milc))
  b = team.enter("B", like_b(hisq))
  Twice { team, milc, scale, hisq, a, b }
}

pub fn like_b(source_id: Text) -> Measurement {
  in_parts("12", [("sys", "0.6", none), ("stat", "0.80", source_id)])
}

pub fn seen_as(id: Text, name: Str, result_ids: [Text]) -> Seen<Spare> {
  Seen.of(Spare { id, name: named(name), result_ids: result_ids.sorted() })
}

// ## A result of every kind

// Returns a quantity with a result of every kind. Only Bern and Cairo are averaged. Their weights
// are 1 and 1/4, which gives 12 ± 0.89, with a χ² of 20.
pub fn reviewed_quantity() -> Text {
  (admin, ed) = (signed_in("admin"), new_clerk())
  ((rita, _), (_, ann_id)) = (invited("rita", :reviewer), invited("ann", :reviewer))
  mass = add_quantity(ed)
  aachen = enter(ed, mass, paper("Aachen", 2015, "5 ± 5"))
  cairo = enter(ed, mass, paper("Cairo", 2020, "20 ± 2", replaces: aachen))
  bern = enter(ed, mass, paper("Bern", 2018, "10.0 ± 1.0", by: [ann_id]))
  delhi = enter(ed, mass, paper("Delhi", 2022, "30 ± 0.5", replaces: bern))
  essen = enter(ed, mass, paper("Essen", 2024, "36 ± 4", replaces: cairo))
  for id in [aachen, bern, cairo, delhi] { grade(admin, id, [:green, :green]) }
  grade(rita, cairo, [:amber, :green])
  grade(rita, delhi, [none, :red])
  grade(rita, essen, [none, :green])
  mass
}
