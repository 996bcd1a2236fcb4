// Each dialog that asks before it acts, with a change to what it asks about.
import calls { Edit }
import test_tabs { BrowserTab, css }
import server/scenarios { wait }
import ./criteria { Wording }
import ./helpers { correct, grade, measured, sign_in_again }
import ./main { play }
import ./quantities { Details }
import ./sources
import ./team { Team, team_with_a }

type Decision =
  | withdraw
  | merge
  | delete_result
  | delete_source
  | delete_criterion
  | delete_quantity

// Returns Eve's tab, and the id of what she's deciding on.
fn prepare(team: Team, a: Text, decision: Decision) -> (BrowserTab, Text) {
  match decision {
    :withdraw | :delete_result => {
      if decision is :withdraw {
        grade(team.eve, a, [:green])
        correct(team.eve, a, it => { it.measurement = measured("11 ± 1") })
      }

      (team.eve.open_tab("/results/{a}"), a)
    }
    :merge | :delete_source => {
      (_, id) = (team.add_source("MILC"), team.add_source("Spare"))
      (team.eve.open_tab("/quantities/{team.mass}?tab=sources"), id)
    }
    :delete_criterion => {
      id = team.admin.send(Server.criteria.add(team.mass, Wording { name: "Spare" }))
      (team.eve.open_tab("/quantities/{team.mass}?tab=criteria"), id)
    }
    :delete_quantity => {
      id = team.admin.send(Server.quantities.add(Details { name: "Spare" }, false))
      (team.eve.open_tab("/quantities/{id}"), id)
    }
  }
}

fn change(team: Team, decision: Decision, id: Text) {
  match decision {
    :withdraw | :delete_result =>
      correct(team.admin, id, it => { it.measurement = measured("99 ± 1") })
    :merge | :delete_source =>
      _ = team.admin.send(Server.sources.rename(id, Edit.of("Spare", "Used")))
    :delete_criterion => _ = team.admin.send(
      Server.criteria.update(id, Edit.of(Wording { name: "Spare" }, Wording { name: "Used" }))
    )
    :delete_quantity => _ = team.admin.send(
      Server.quantities.update(id, Edit.of(Details { name: "Spare" }, Details { name: "Used" }))
    )
  }
}

fn open_dialog(tab: BrowserTab, decision: Decision, name: Str) {
  match decision {
    :withdraw => tab.click("Withdraw Spacing")
    :merge => {
      tab.click("Merge {name}")
      tab.type("Source to keep", "MILC")
    }
    :delete_result => tab.click("Delete result")
    :delete_source | :delete_criterion => tab.click("Delete {name}")
    :delete_quantity => tab.click("Delete quantity")
  }
}

fn agree(tab: BrowserTab) {
  tab.click(css("dialog[open] :is(.danger, .primary)"))
  wait(5s)
}

test "no dialog acts on something that has changed since it asked, until it has said so"
    with scenarios, test_tabs {
  (decision, is_changed, is_signed_out) = (each(Decision.all), each(true, false), each(false, true))
  play(() => {
    (team, a) = team_with_a()
    (tab, id) = prepare(team, a, decision)
    open_dialog(tab, decision, "Spare")
    if is_signed_out { team.end_session(tab, "eve") }
    if is_changed { change(team, decision, id) }
    if is_signed_out { sign_in_again(tab, "eve") } else { wait(5s) }

    before = team.last_line()
    agree(tab)
    if is_changed {
      expect team.last_line() == before
      expect tab.texts(css("#notices, .form-error")).any(it => it.contains("changed"))
      if decision is not :merge { open_dialog(tab, decision, "Used") }
      agree(tab)
    }

    expect team.last_line() != before
  })
}
