// The people that the scenes about forms share. Each has their name as it's written.
import test_tabs { BrowserTab }
import server/scenarios { TestClient, becomes_true, wait }
import ../share/measurement { Measurement }
import ./criteria { Wording }
import ./helpers { enter, grade, id_of, invited, named, paper, rename, sign_in_by_form, signed_in }
import ./history
import ./people
import ./quantities
import ./reports
import ./results { Details }
import ./roles { Role }
import ./standing { Grade }

// Eve is an editor, and Rita a reviewer. The mass is in MeV, and the admin has entered A as 10 ± 1.
pub data Team { admin: TestClient, eve: TestClient, rita: TestClient, mass: Text, a: Text }

pub fn new_team(criteria: [Str] = ["Spacing"]) -> Team {
  (admin, eve, rita) = (signed_in("admin"), join("Eve", :editor), join("Rita", :reviewer))
  mass = admin.send(Server.quantities.add(quantities.Details { name: "Mass", unit: "MeV" }, false))
  for name in criteria {
    _ = admin.send(Server.criteria.add(mass, Wording { name: named(name) }))
  }

  a = enter(admin, mass, paper("A", 2020))
  Team { admin, eve, rita, mass, a }
}

fn join(name: Str, role: Role) -> TestClient {
  (member, _) = invited(name.lower_ascii(), role)
  rename(member, name)
  member
}

pub fn Team.add_source(self, name: Str) -> Text { helpers.add_source(@admin, @mass, name) }

pub fn Team.enter_graded(self, label: Str, measurement: Measurement, given: Grade) {
  grade(@rita, enter(@admin, @mass, Details { ..paper(label, 2020), measurement }), [given])
}

// The id of the history's newest line, which changes whenever anything is saved.
pub fn Team.last_line(self) -> Text { @admin.send(Server.history.list(none, "")).lines[0].id }

pub fn Team.average(self) -> Text? {
  report = @admin.send(Server.reports.of_quantity(@mass))
  "{(try report.average).estimate.written()} {report.quantity.details.unit}"
}

pub fn Team.end_session(self, tab: BrowserTab, name: Str) {
  // A page that nobody has touched would just reload as a visitor's.
  tab.press("tab")
  id = id_of(@admin, name)
  for is_disabled in [true, false] { @admin.send(Server.people.set_disabled(id, is_disabled)) }
  expect becomes_true(1m, () => tab.is_visible("Your session has ended."))
}

pub fn sign_in_again(tab: BrowserTab, name: Str) {
  sign_in_by_form(tab, name, "a-password")
  wait(5s)
}
