// A review that has been chosen but not saved, when its page is left or its session ends.
// stops.tests has what happens if its result changes meanwhile.
import test_tabs { BrowserTab, css }
import server/scenarios
import ./helpers { correct, grade, grades_by, id_of, invited, measured, sign_in_again, signed_in }
import ./main { play }
import ./reviews
import ./standing { Grade }
import ./team { Absence, answers, team_with_a }

const four: List<Text> = ["Spacing", "Volume", "Pion mass", "Matching"]

test "both of two changed grades come back, with any reason" with scenarios, test_tabs {
  (absence, reason) = (each(Absence.back, Absence.reload), each("", "Too small"))
  play(() => {
    (team, a) = team_with_a(["Spacing", "Volume"])
    grade(team.rita, a, [:green, :green])
    var tab = team.open_review(a)
    tab.click("Amber for Spacing")
    tab.click("Red for Volume")
    if reason != "" { tab.type("Reason for Volume", reason) }
    team.be_away(edit tab, absence, () => {})
    expect answers(tab) == [(:amber, ""), (:red, reason)]

    tab.click("Save grades")
    if reason == "" {
      expect tab.is_visible("Say why Volume is red.")
    } else {
      expect tab.is_visible("Red on Volume") and team.average() is none
    }
  })
}

test "all four greens of a first review come back" with scenarios, test_tabs {
  absence = each(Absence.back, Absence.reload)
  play(() => {
    (team, a) = team_with_a(four.map(it => it[..]))
    var tab = team.open_review(a)
    for name in four { tab.click("Green for {name}") }
    team.be_away(edit tab, absence, () => {})
    expect answers(tab).map(it => it.0) == [:green, :green, :green, :green]
    tab.click("Save grades")
    expect team.average() == "10.0 ± 1.0 MeV"
  })
}

test "an unsaved review can be discarded, and is only listed if its form has gone"
    with scenarios, test_tabs {
  play(() => {
    (team, a) = team_with_a()
    var tab = team.open_review(a)
    tab.click("Green for Spacing")
    team.be_away(edit tab, :reload, () => {})
    expect tab.has_text(css("form"), "hasn't been saved")
    tab.click("Discard")
    team.be_away(edit tab, :reload, () => {})
    expect answers(tab) == [(none, "")] and not tab.is_visible("Discard")

    tab.click("Red for Spacing")
    tab.type("Reason for Spacing", "Too coarse")
    rita_id = id_of(team.admin, "rita")
    team.be_away(edit tab, :back, () => correct(team.eve, a, it => it.author_ids.push(rita_id)))
    expect not tab.is_visible("Save grades") and tab.screen().contains("Too coarse")
  })
}

test "an unsaved review only comes back for its own result and its own reviewer"
    with scenarios, test_tabs {
  play(() => {
    (team, a) = team_with_a(["Spacing", "Volume"])
    (b, _) = (team.enter("B", measured("20 ± 1")), invited("Sam", :reviewer))
    tab = team.open_review(a)
    tab.click("Green for Spacing")
    tab.click("Red for Volume")
    tab.type("Reason for Volume", "Too small")
    tab.visit("/results/{b}")
    expect answers(tab) == [(none, ""), (none, "")]

    take_over(tab, "sam")
    tab.visit("/results/{a}")
    expect answers(tab) == [(none, ""), (none, "")] and not tab.screen().contains("Too small")

    take_over(tab, "rita")
    tab.visit("/results/{a}")
    expect answers(tab) == [(:green, ""), (:red, "Too small")]
  })
}

fn take_over(tab: BrowserTab, name: Str) {
  tab.click("Sign out")
  sign_in_again(tab, name)
}

test "an unsaved green isn't put back over a red that was saved from another device"
    with scenarios, test_tabs {
  play(() => {
    (team, a) = team_with_a()
    var tab = team.open_review(a)
    tab.click("Green for Spacing")
    team.be_away(edit tab, :link, () => grade(signed_in("rita"), a, [:red]))
    expect answers(tab) == [(:red, "Too coarse.")]
    expect tab.texts(css(".draft")) == ["These couldn't be put back: Green for Spacing Discard"]
    tab.click("Save grades")
    expect grades_by(team.rita, a) == [:red] and team.report().results[0].status is :red
  })
}

type Place = Int where 0 <= it < 4
type Step = choose(Place, Grade) | explain(Place) | clear(Place) | away(Absence)
type Steps = List<Step> where it.size <= 10

test "a review comes back just as it was left, and is saved as it's shown" (
  saved: [Grade?; 4],
  steps: Steps,
  last: Absence,
) with scenarios, test_tabs {
  set_time_limit(120s)
  play(() => {
    (team, a) = team_with_a(four.map(it => it[..]))
    grade(team.rita, a, saved)
    var tab = team.open_review(a)
    var meant = answers(tab)
    for number, step in steps + [Step.away(last)] {
      match step {
        :choose(at, given) => {
          tab.click("{given.title} for {four[at]}")
          meant[at].0 = given
        }
        :explain(at) => if meant[at].0 is not none {
          meant[at].1 = "Reason {number}"
          tab.type("Reason for {four[at]}", meant[at].1)
        }
        :clear(at) => if meant[at].0 is not none {
          tab.click("Clear {four[at]}")
          meant[at] = (none, "")
        }
        :away(absence) => team.be_away(edit tab, absence, () => {})
      }

      expect answers(tab) == meant
    }

    tab.click("Save grades")
    if meant.find_where(((given, reason)) => given is some(:red) and reason == "") is some(at) {
      expect tab.is_visible("Say why {four[at]} is red.")
    } else {
      review = signed_in("rita").send(Server.reviews.mine(a)).review
      expect review.answers.map(it => (it.grade, Text(it.reason))) == meant
    }
  })
}
