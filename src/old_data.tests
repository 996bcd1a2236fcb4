// golden/ is the data folder of a built server from before saved/0003. It has the admin, an editor
// called ed, and the reviewers rita and sam, who are both named Wei Wang. The mass is in MeV, with
// one criterion and three results:
// - A is 10 ± 1. The admin entered it, and rita graded it green.
// - B is 20 ± 1. Ed entered it, and graded it green.
// - C is 30 ± 1. Rita graded it green and sam red, and then ed named sam as an author.
import test_tabs { css }
import server/scenarios { TestClient, anonymous, checkpoint, kill, start, wait }
import ./account
import ./helpers {
  average_of, correct, grade, grades_by, in_parts, mailed_code, measured, name_is_taken, rename,
  set_unit, signed_in,
}
import ./history
import ./main { play_on }
import ./reports
import ./reset
import ./reviews
import ./state { Unit }
import ./team { answers }

const journal: [u8] = embed "golden/state.0"
const spare: [u8] = embed "golden/state.1"
const journal_end: [u8] = embed "golden/state.end"

fn play(scene: fn()) {
  play_on(
    [("data/state.0", journal), ("data/state.1", spare), ("data/state.end", journal_end)],
    scene,
  )
}

// A test hashes passwords in its own way, so the saved ones don't match.
fn returning(name: Str) -> TestClient {
  since = checkpoint()
  anonymous().send(Server.reset.send_link("{name}@example.com"))
  anonymous().send(Server.reset.set_password(mailed_code(name, since), "a-password"))
  signed_in(name)
}

fn mass_id(member: TestClient) -> Text {
  copy member.send(Server.reports.overview())[0].quantity.id
}

test "a saved red counts, though its reviewer had been named as an author" with scenarios {
  play(() => {
    ed = returning("ed")
    mass = mass_id(ed)
    c = copy ed.send(Server.reports.of_quantity(mass)).results[0]
    expect c.details.label == "C" and c.status is :red and c.objections == ["Too coarse."]
    expect average_of(ed, mass) == "15.00 ± 0.71 MeV"
  })
}

test "an editor can still change the grade that they gave their own saved entry" with scenarios {
  play(() => {
    ed = returning("ed")
    mass = mass_id(ed)
    grade(ed, ed.send(Server.reports.of_quantity(mass)).results[1].id, [:amber])
    b = copy ed.send(Server.reports.of_quantity(mass)).results[1]
    expect b.details.label == "B" and b.grades == [:amber]
    expect average_of(ed, mass) == "15.00 ± 0.71 MeV"
  })
}

test "saved grades were given for the unit that their quantity had" with scenarios {
  play(() => {
    ed = returning("ed")
    mass = mass_id(ed)
    units: List<Unit> = ["GeV", "keV"]
    for unit in units {
      set_unit(ed, mass, unit)
      expect average_of(ed, mass) is none
      kill()
      start([])
      expect average_of(ed, mass) is none
    }

    set_unit(ed, mass, "MeV")
    expect average_of(ed, mass) == "15.00 ± 0.71 MeV"
  })
}

test "saved namesakes keep their name and go on working, but nobody joins them" with scenarios {
  play(() => {
    (rita, sam) = (returning("rita"), returning("sam"))
    expect [rita, sam].map(it => Text(it.send(Server.account.me()).name))
      == ["Wei Wang", "Wei Wang"]
    for name in ["Wei Wang", "Wei WANG"] { rename(sam, name) }
    mass = mass_id(sam)
    grade(sam, sam.send(Server.reports.of_quantity(mass)).results[1].id, [:red])
    expect average_of(rita, mass) == "10.0 ± 1.0 MeV"

    expect rename(returning("ed"), "Wei Wang") fails e and e.message == name_is_taken
    rename(sam, "Sam")
    expect rename(sam, "Wei Wang") fails e and e.message == name_is_taken
  })
}

// ## From before parts

// golden/before_parts/ is from the release that had saved/0003. It has the admin, ed and rita. The
// admin entered A as 10 ± 1 and B as 20 ± 1, and rita graded both green.
const later_spare: [u8] = embed "golden/before_parts/state.0"
const later_journal: [u8] = embed "golden/before_parts/state.1"
const later_end: [u8] = embed "golden/before_parts/state.end"

fn play_before_parts(scene: fn()) {
  play_on(
    [("data/state.0", later_spare), ("data/state.1", later_journal), ("data/state.end", later_end)],
    scene,
  )
}

test "a saved total counts as one unshared part" with scenarios {
  play_before_parts(() => {
    (ed, rita) = (returning("ed"), returning("rita"))
    mass = mass_id(ed)
    report = ed.send(Server.reports.of_quantity(mass))
    a = copy report.results[1].id

    // That release gave just this figure.
    expect report.average?.estimate.uncertainty == 0.7071067811865475
    expect average_of(ed, mass) == "15.00 ± 0.71 MeV" and report.average?.budget.is_empty() == true

    correct(ed, a, it => { it.measurement = in_parts("10", [("all", "1", none)]) })
    expect ed.send(Server.reports.of_quantity(mass)).average == report.average
    expect ed.send(Server.reviews.mine(a)).refusal is none
    expect not ed.send(Server.history.list(mass, "")).lines[0].has_moved

    correct(ed, a, it => {
      it.measurement = in_parts("10", [("sys", "0.6", none), ("stat", "0.8", none)])
    })

    expect average_of(ed, mass) == "20.0 ± 1.0 MeV"
    grade(rita, a, [:green])
    expect average_of(ed, mass) == "15.00 ± 0.71 MeV"
    kill()
    start([])
    expect average_of(ed, mass) == "15.00 ± 0.71 MeV"
  })
}

// ## What a browser has kept

// A page stored this after rita chose Amber for the A above, and typed a reason. It has the names
// of `reviews.Review`'s fields, and even the module that `Answer` is in, so those mustn't change.
const unsaved_review: [u8] = embed "golden/before_parts/unsaved_review.json"

test "a review that an earlier page left unsaved comes back, with what it was chosen for"
    with scenarios, test_tabs {
  is_corrected = each(false, true)
  play_before_parts(() => {
    (ed, rita) = (returning("ed"), returning("rita"))
    a = copy ed.send(Server.reports.of_quantity(mass_id(ed))).results[1].id
    if is_corrected {
      correct(ed, a, it => { it.measurement = measured("99 ± 1") })
    }

    tab = rita.open_tab("/")
    tab.store(:unsent, "stet-draft/f049641c-98d5-4aa6-afca-3a6b0086928c", unsaved_review.utf8())
    tab.visit("/results/{a}")
    wait(5s)
    expect answers(tab) == [(:amber, "Two spacings")]

    if is_corrected {
      tab.click("Save grades")
      expect tab.has_text(css(".form-error"), "changed") and grades_by(rita, a) == [:green]
    }

    tab.click("Save grades")
    expect grades_by(rita, a) == [:amber]
  })
}
