// Shortcuts that set a scene up, by sending the calls that the page would. team.tests builds the
// usual cast from them.
import calls { Edit, Seen }
import test_tabs { BrowserTab }
import time
import server/scenarios {
  Checkpoint, TestClient, anonymous, as_user, becomes_true, checkpoint, kill, last_as_reply, start,
  wait,
}
import ../share/measurement { Measurement, Part, Uncertainty, Value }
import ./account { UserName }
import ./criteria { Wording }
import ./people
import ./quantities
import ./reports
import ./reset
import ./results { Details, Entry }
import ./reviews { Sheet }
import ./roles { Role }
import ./sources
import ./standing { Grade }
import ./state { Name, Unit }

// ## People

// The settings in `play` add an admin, who is `signed_in("admin")`.
pub fn signed_in(name: Str) -> TestClient {
  signing_in = Server.account.sign_in("{name}@example.com", "a-password")
  as_user(name).with_login(anonymous().post_call(signing_in))
}

pub fn sign_in_by_form(tab: BrowserTab, name: Str, password: Str) {
  tab.type("Email", "{name}@example.com")
  tab.type("Password", password)
  tab.click("Sign in")
}

pub fn sign_in_again(tab: BrowserTab, name: Str) {
  sign_in_by_form(tab, name, "a-password")
  wait(5s)
}

// Returns the code in the newest mail to them, which starts with that or with a link that ends in
// it.
pub fn mailed_code(name: Str, since: Checkpoint) -> Text {
  to_them: Text = "MAIL {name}@example.com"
  expect becomes_true(20s, () => not since.outgoing_calls(to_them).is_empty())
  line = copy last_as_reply(since.outgoing_calls(to_them)).body.lines()[0]
  Text(line.cut('#').1 else line)
}

// Returns someone whom the admin has invited, and their account's id. Their address is in lower
// case, so Eve signs in again as "eve".
pub fn invited(name: Str, role: Role = :member) -> (TestClient, Text) {
  (admin, since, login) = (signed_in("admin"), checkpoint(), name.lower_ascii())
  admin.send(Server.people.invite(name, "{login}@example.com", role))
  anonymous().send(Server.reset.set_password(mailed_code(login, since), "a-password"))
  (signed_in(login), id_of(admin, login))
}

// Restarts the server with a new ADMIN_EMAIL. That's the only way to get a namesake, as both admins
// are called Admin.
pub fn second_admin() -> (TestClient, Text) {
  kill()
  start(["ADMIN_EMAIL=second@example.com"])
  second = signed_in("second")
  (copy second, id_of(second, "second"))
}

pub fn id_of(staff: TestClient, name: Str) -> Text {
  everyone = staff.send(Server.people.list())
  copy (everyone.first_where(it => it.email == "{name}@example.com") else panic("not listed")).id
}

// Invites an editor to enter a scene's results, which leaves everyone else free to grade them.
pub fn new_clerk() -> TestClient { invited("clerk", :editor).0 }

pub fn rename(member: TestClient, name: Str) {
  new_name = UserName.of(name) else panic("not a name")
  _ = member.send(Server.account.rename(Edit.of(member.send(Server.account.me()).name, new_name)))
}

pub const name_is_taken =
  "Another account has that name. Add an initial or an institute, to tell the two apart."

// ## Values

pub fn day(year: Int) -> time.Date { time.Date.parse("{year}-06-15") else panic("not a year") }

pub fn named(name: Str) -> Name { Name.of(name) else panic("not a name") }

pub fn measured(text: Str) -> Measurement {
  (value, uncertainty) = text.cut_text(" ± ")
  Measurement {
    value: Value.of(value) else panic("not a value"),
    uncertainty: Uncertainty.of(uncertainty else "") else panic("not an uncertainty"),
  }
}

// The parts' names, sizes and sources.
pub fn in_parts(value: Str, parts: [(Str, Str, Text?)]) -> Measurement {
  Measurement {
    value: Value.of(value) else panic("not a value"),
    uncertainty: none,
    parts: List.filled_by(parts.size, at => Part {
      id: u32(at),
      name: named(parts[at].0),
      size: Uncertainty.of(parts[at].1) else panic("not an uncertainty"),
      source_id: parts[at].2,
    }),
  }
}

pub fn paper(
  label: Str,
  year: Int,
  numbers: Str = "10 ± 1",
  by: List<Text> = [],
  replaces: Text? = none,
) -> Details {
  Details {
    label: named(label),
    published: day(year),
    measurement: measured(numbers),
    author_ids: by,
    replaces,
  }
}

// ## The group's work

// The quantity is in MeV.
pub fn add_quantity(
  editor: TestClient,
  name: Str = "Mass",
  criteria: [Str] = ["Spacing", "Volume"],
) -> Text {
  id = editor.send(
    Server.quantities.add(quantities.Details { name: named(name), unit: "MeV" }, false)
  )
  for criterion in criteria {
    _ = editor.send(Server.criteria.add(id, Wording { name: named(criterion) }))
  }

  id
}

pub fn add_source(editor: TestClient, quantity_id: Str, name: Str) -> Text {
  editor.send(Server.sources.add(quantity_id, named(name)))
}

pub fn set_unit(editor: TestClient, quantity_id: Str, unit: Unit) {
  saved = editor.send(Server.results.list(quantity_id)).quantity.details
  change = Edit.of(saved, quantities.Details { ..saved, unit })
  _ = editor.send(Server.quantities.update(quantity_id, change))
}

pub fn enter(editor: TestClient, quantity_id: Str, details: Details) -> Text {
  editor.send(Server.results.add(quantity_id, details))
}

pub fn entry(member: TestClient, id: Str) -> Entry { member.send(Server.results.get(id)).0 }

pub fn correct(editor: TestClient, id: Str, change: fn(edit Details)) {
  saved = entry(editor, id).details
  var details = copy saved
  change(edit details)
  _ = editor.send(Server.results.update(id, Edit.of(saved, details)))
}

// Gives one grade for each criterion, in order.
pub fn grade(reviewer: TestClient, id: Str, grades: [Grade?]) {
  hand_in(reviewer, reviewer.send(Server.reviews.mine(id)), grades)
}

// The same, from a sheet that may have been open for a while.
pub fn hand_in(reviewer: TestClient, sheet: Sheet, grades: [Grade?]) {
  var review = copy sheet.review
  for i, given in grades {
    review.answers[i].grade = given
    review.answers[i].reason = if given is some(:red) { "Too coarse." } else { "" }
  }

  _ = reviewer.send(Server.reviews.save(Seen.of(sheet.subject), Edit.of(sheet.review, review)))
}

pub fn grades_by(reviewer: TestClient, id: Str) -> List<Grade?> {
  reviewer.send(Server.reviews.mine(id)).review.answers.map(it => it.grade)
}

// Why each result is left out, or how much it counts, with the newest first.
pub fn verdicts(member: TestClient, quantity_id: Str) -> List<Text> {
  member.send(Server.reports.of_quantity(quantity_id)).results.map(it => it.reason)
}

pub fn average_of(member: TestClient, quantity_id: Str) -> Text? {
  report = member.send(Server.reports.of_quantity(quantity_id))
  "{(try report.average).estimate.written()} {report.quantity.details.unit}"
}

// ## The page

// The press takes three seconds to reach the server, so that a change can overtake it.
pub fn press_slowly(tab: BrowserTab, button: Str) {
  tab.set_network(:late_request(3s))
  tab.click(button)
  tab.set_network(:ok)
}
