// Naming a result's authors in its form.
import test_tabs { BrowserTab, css }
import unicode
import server/scenarios { wait }
import ./account { UserName }
import ./helpers { grade, id_of, second_admin }
import ./main { play }
import ./people
import ./reports
import ./team { Team, team_with_a }

const field = "Authors in the group"
const not_chosen = "Choose a member from the list, or clear this text."

// The others haven't accepted their invitations, but can be named all the same.
fn with_colleagues() -> Team {
  (team, _) = team_with_a()
  colleagues: List<(UserName, Text)> = [
    ("Marita", "marita@example.com"),
    ("Ed", "ed@example.com"),
    ("Zoë Müller", "zoe@example.com"),
    ("Ann Lee", "ann@mit.edu"),
  ]

  for (name, email) in colleagues {
    team.admin.send(Server.people.invite(name, email, :reviewer))
  }

  team
}

// Eve fills in a form for a result called B, which is either new or else A with a new label.
fn begin_b(team: Team, is_new: Bool = true) -> BrowserTab {
  a = copy team.report().results[0].id
  tab = team.eve.open_tab(
    if is_new { "/quantities/{team.mass}/new-result" } else { "/results/{a}/edit" }
  )
  fill_in_b(tab)
  tab
}

fn fill_in_b(tab: BrowserTab) {
  tab.type("Label", "B")
  tab.type("Published", "2024-02-29")
  tab.type("Value (MeV)", "12")
  tab.type("Total uncertainty (MeV)", "2")
}

fn saved_b(team: Team) -> reports.Rated? {
  team.report().results.first_where(it => it.details.label == "B")
}

fn chosen(tab: BrowserTab) -> List<Text> { tab.texts(css(".chip")).map(it => it.replace(" ×", "")) }

fn offered(tab: BrowserTab) -> List<Text> { tab.texts(css("[role=option]")) }

fn complaints(tab: BrowserTab) -> List<Text> { tab.texts(css(".hinted .field-error")) }

test "a result isn't saved while an author is typed but not chosen" with scenarios, test_tabs {
  set_time_limit(120s)
  (is_new, leaves_field) = (each(true, false), each(false, true))
  play(() => {
    team = with_colleagues()
    (tab, line) = (begin_b(team, is_new), team.last_line())
    tab.type(field, "Rita")
    if leaves_field { tab.press("tab") }
    tab.click("Save result")
    expect saved_b(team) is none and team.last_line() == line
    expect complaints(tab) == [not_chosen]
    fields: [Str] = ["Label", "Published", "Value (MeV)", "Total uncertainty (MeV)", field]
    expect fields.map(it => tab.value(it)) == ["B", "2024-02-29", "12", "2", "Rita"]

    tab.click(field)
    tab.click(css("[role=option]", text: "Rita rita@example.com"))
    expect complaints(tab).is_empty()
    tab.click("Save result")
    b = saved_b(team) else panic("not saved")
    expect b.authors == ["Rita"]
    expect grade(team.rita, b.id, [:green]) fails e and e.message.contains("You coauthored")
  })
}

test "Enter on a name that matches nobody saves nothing, until that's cleared"
    with scenarios, test_tabs {
  left = each("", " ")
  play(() => {
    team = with_colleagues()
    tab = begin_b(team)
    tab.type(field, "Z. Müller")
    tab.press("enter")
    expect saved_b(team) is none and complaints(tab) == [not_chosen]

    tab.type(field, left)
    tab.click("Save result")
    expect saved_b(team)?.authors == []
  })
}

test "a whole name and Enter chooses that member, and nobody else" with scenarios, test_tabs {
  play(() => {
    team = with_colleagues()
    tab = begin_b(team)
    for name in ["Ed", "rita"] {
      tab.type(field, name)
      tab.press("enter")
    }

    expect chosen(tab) == ["Ed", "Rita"]
    tab.type(field, "Rita")
    expect offered(tab) == ["Rita is already chosen", "Marita marita@example.com"]
    tab.press("enter")
    expect chosen(tab) == ["Ed", "Rita"] and saved_b(team) is none

    tab.type(field, "mit.edu")
    expect offered(tab) == ["Ann Lee ann@mit.edu"]
    tab.type(field, "Zoë")
    expect offered(tab) == ["Zoë Müller zoe@example.com"]
    tab.press("enter")
    tab.click("Save result")
    expect saved_b(team)?.authors.sorted() == ["Ed", "Rita", "Zoë Müller"]
  })
}

test "two namesakes are both listed, and can both be chosen" with scenarios, test_tabs {
  play(() => {
    (_, second_id) = second_admin()
    (team, _) = team_with_a()
    tab = begin_b(team)
    tab.type(field, "Admin")
    expect offered(tab) == ["Admin admin@example.com", "Admin second@example.com"]
    tab.press("enter")
    expect chosen(tab) == ["Admin"]

    tab.type(field, "Admin")
    expect offered(tab) == ["Admin is already chosen", "Admin second@example.com"]
    tab.press("enter")
    expect chosen(tab) == ["Admin"] and tab.value(field) == "" and saved_b(team) is none

    tab.type(field, "Admin")
    for key in ["arrowdown", "enter"] { tab.press(key) }
    expect chosen(tab) == ["Admin", "Admin"]
    tab.click("Save result")
    expect saved_b(team)?.details.author_ids == [id_of(team.admin, "admin"), second_id]
  })
}

// ## Any way through the field

table Words | text: Str {
  nothing   | ""
  spaces    | "  "
  whole     | "Rita"
  part      | "mar"
  address   | "mit.edu"
  stranger  | " Z. Müller"
}

type Key = enter | tab | escape | arrowdown | backspace
type Step = write(Words) | paste(Words) | press(Key) | press_save | enter_in_label | reload
type Steps = List<Step> where it.size <= 6

test "a form only saves with the authors' field blank, and then saves the authors that it shows" (
  is_new: Bool,
  first: Words,
  steps: Steps,
) with scenarios, test_tabs {
  set_time_limit(120s)
  play(() => {
    team = with_colleagues()
    tab = begin_b(team, is_new)
    for step in [Step.write(first)] + steps + [Step.press_save] {
      (is_blank, shown) = (tab.value(field).is_blank(), chosen(tab))
      match step {
        :write(words) => tab.type(field, words.text)
        :paste(words) => tab.paste(field, words.text)
        :press(key) => tab.press_in(field, key.name)
        :press_save => tab.press_in("Save result", "space")
        :enter_in_label => tab.press_in("Label", "enter")
        :reload => {
          tab.reload()
          fill_in_b(tab)
        }
      }

      wait(1s)
      if saved_b(team) is some(b) {
        expect is_blank and b.authors.sorted() == shown.sorted()
        return
      }

      if step is :press_save | :enter_in_label {
        expect not is_blank and complaints(tab) == [not_chosen]
      }
    }
  })
}

// ## Any whole name

// Each of these is also part of a name or an address that sorts before it, or differs from another
// only by an accent, or has a spelling that a plain search misses.
const overlapping: List<UserName> = [
  "Al",
  "Adalbert",
  "Com",
  "Lee",
  "Zoe",
  "Zoë",
  "Chloe Zoë",
  "Strauß",
  "Wei\u{a0}Wang",
  "Re\u{301}mi Ro\u{ad}y",
]

type Spelling = exact | lower | upper | padded | retyped

fn spelled(name: Str, how: Spelling) -> Text {
  match how {
    :exact => Text(name)
    :lower => unicode.lower(name)
    :upper => unicode.upper(name)
    :padded => " {name} "
    :retyped => unicode.nfc(name.replace("\u{a0}", " ").replace("\u{ad}", ""))
  }
}

test "any member's whole name lists them first, and Enter chooses them or else nobody"
    with scenarios, test_tabs {
  set_time_limit(120s)
  how = each(Spelling.all)
  play(() => {
    team = with_colleagues()
    for i, name in overlapping {
      team.admin.send(Server.people.invite(name, "{i}@example.com", :member))
    }

    (tab, everyone) = (begin_b(team), team.admin.send(Server.people.list()))
    for i, person in everyone {
      tab.type(field, spelled(person.name, how))
      expect offered(tab).first() is some(top) and top.ends_with(" {person.email}")
      tab.press("enter")
      before = chosen(tab)
      expect before.size == i + 1

      tab.type(field, spelled(person.name, how))
      tab.press("enter")
      expect chosen(tab) == before and saved_b(team) is none
    }

    tab.type(field, "")
    tab.click("Save result")
    expect saved_b(team)?.details.author_ids.sorted() == everyone.map(it => it.id).sorted()
  })
}
