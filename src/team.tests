// The cast that the scenes share, and the situations that scenes in several files start from.
import test_tabs { BrowserTab }
import server/scenarios { TestClient, becomes_true, wait }
import ../share/measurement { Measurement }
import ./criteria { Wording }
import ./helpers { add_quantity, average_of, enter, grade, id_of, invited, measured, paper, signed_in }
import ./history
import ./people
import ./reports { Report }
import ./results { Details }
import ./roles { Role }
import ./standing { Grade }

// Eve is an editor, and Rita a reviewer. The mass is in MeV. The admin enters its results, which
// leaves both of them free to grade those.
pub data Team { admin: TestClient, eve: TestClient, rita: TestClient, mass: Text }

pub fn new_team(criteria: [Str] = ["Spacing"]) -> Team {
  (admin, (eve, _), (rita, _)) =
    (signed_in("admin"), invited("Eve", :editor), invited("Rita", :reviewer))
  mass = add_quantity(admin, criteria: criteria)
  Team { admin, eve, rita, mass }
}

pub fn Team.add_source(self, name: Str) -> Text { helpers.add_source(@admin, @mass, name) }

pub fn Team.enter(self, label: Str, measurement: Measurement) -> Text {
  enter(@admin, @mass, Details { ..paper(label, 2020), measurement })
}

// Rita gives the grade.
pub fn Team.enter_graded(self, label: Str, measurement: Measurement, given: Grade) -> Text {
  id = @enter(label, measurement)
  grade(@rita, id, [given])
  id
}

pub fn Team.report(self) -> Report { @admin.send(Server.reports.of_quantity(@mass)) }

pub fn Team.average(self) -> Text? { average_of(@admin, @mass) }

// The id of the history's newest line, which changes whenever anything is saved.
pub fn Team.last_line(self) -> Text { @admin.send(Server.history.list(none, "")).lines[0].id }

pub fn Team.end_session(self, tab: BrowserTab, name: Str) {
  // A page that nobody has touched would just reload as a visitor's.
  tab.press("tab")
  id = id_of(@admin, name)
  for is_disabled in [true, false] { @admin.send(Server.people.set_disabled(id, is_disabled)) }
  expect becomes_true(1m, () => tab.is_visible("Your session has ended."))
}

// ## One result

// Also returns the id of A, which is 10 ± 1 and ungraded.
pub fn team_with_a(criteria: [Str] = ["Spacing"]) -> (Team, Text) {
  team = new_team(criteria)
  a = team.enter("A", measured("10 ± 1"))
  (team, a)
}
