// What the page says under χ², which ignores shared sources.
import test_tabs { css }
import server/scenarios
import ../share/measurement { Measurement }
import ./helpers { in_parts }
import ./main { play }
import ./standing { Grade }
import ./team { Team, team_with_a }

const ignores_sharing = "χ² ignores shared sources"

// The average, and then χ² and what's said under it.
fn scatter(team: Team) -> List<Text> {
  team.rita.open_tab("/quantities/{team.mass}")
    .texts(css(".recommended .figure, .average > :nth-child(3) dd"))
}

fn mostly_from(source_id: Text?, value: Str) -> Measurement {
  in_parts(value, [("stat", "1", source_id), ("sys", "0.1", none)])
}

test "results that share a source are never said to agree" with scenarios, test_tabs {
  (value, expected): (Str, List<Text>) = each(
    ("11", ["10.5 ± 1.0 MeV", "0.50", ignores_sharing]),
    ("13", ["11.5 ± 1.0 MeV", "4.46", "Allowing for the scatter: 11.5 ± 2.1", ignores_sharing]),
  )

  play(() => {
    (team, _) = team_with_a()
    milc = team.add_source("MILC")
    _ = team.enter_graded(:green, "B", mostly_from(milc, "10"))
    _ = team.enter_graded(:green, "C", mostly_from(milc, value))
    expect scatter(team) == expected
  })
}

test "results still agree if only one that's averaged uses a source" with scenarios, test_tabs {
  play(() => {
    (team, _) = team_with_a()
    milc = team.add_source("MILC")
    _ = team.enter_graded(:green, "B", mostly_from(milc, "10"))
    _ = team.enter_graded(:green, "C", mostly_from(none, "11"))
    expect scatter(team) == ["10.50 ± 0.71 MeV", "0.50", "The results agree"]
    _ = team.enter_graded(:red, "D", mostly_from(milc, "12"))
    expect scatter(team) == ["10.50 ± 0.71 MeV", "0.50", "The results agree"]
  })
}

// A far value is always well outside the scatter, and a tiny part moves no figure even if shared.
data Published { is_far: Bool, is_tiny: Bool, uses: [Bool; 2], grade: Grade }

test "the page says that χ² ignores sharing just if two averaged results use one source" (
  papers: [Published; 4],
) with scenarios, test_tabs {
  play(() => {
    (team, _) = team_with_a()
    ids = [team.add_source("MILC"), team.add_source("HISQ")]
    for n, one in papers {
      size = if one.is_tiny { "1e-60" } else { "0.5" }
      measurement = in_parts(if one.is_far { "20" } else { "10" }, [
        ("sys", "1", none),
        ("stat", size, if one.uses[0] { some(ids[0]) } else { none }),
        ("scale", size, if one.uses[1] { some(ids[1]) } else { none }),
      ])
      _ = team.enter_graded(one.grade, "Paper {n}", measurement)
    }

    averaged = papers.filter(it => it.grade is not :red)
    is_shared = [0, 1].any(at => averaged.count(it => it.uses[at]) >= 2)
    is_scattered = averaged.any(it => it.is_far) and averaged.any(it => not it.is_far)
    said = scatter(team)
    expect said.has(ignores_sharing) == is_shared
    expect said.has("The results agree")
      == (averaged.size > 1 and not is_shared and not is_scattered)
    expect said.any(it => it.starts_with("Allowing for the scatter")) == is_scattered
  })
}
