// The page's side of stopping a form once after a change, which src/stops.stet explains.
//
// This is for what only other people change. `calls.deciding_on` takes whatever comes with the
// answer to a save for the person's own change, and a sign-in is such a save. The stop is left to
// the server, since the page only drops the rest of a double click after a call.
import calls { CallError, Seen }
import editing { Draft }
import ../../src/reviews { Review }
import ../../src/stops { Version }

pub helper versions_of<T: Owned + Copy + Equal>(shown: T) {
  // A handler that has waited still has the parameters that it began with, so it reads this
  // instead.
  pub var latest = shown

  // What else has been shown since the form opened or was last stopped.
  pub var earlier: List<T> = []

  // What a form with no draft sends, as it would `calls.deciding_on`'s.
  // allow(unchecked-edit): `earlier` has what was shown before any refresh.
  pub live seen = Seen.of(@earlier.first_where(it => it != shown) else shown)

  task note_change {
    run while shown != @latest

    @earlier.push(replace(edit @latest, shown))
  }

  // A form passes each failed press here. Returns whether that was its stop.
  pub fn note_failure(error: CallError) -> Bool {
    if error.code != "changed_elsewhere" { return false }

    // If the server was the first to notice the change, the next draw brings it.
    await next_draw()
    @earlier.clear()
    true
  }
}

// ## A review's draft
// Only these edit its `chosen_for`. `saved` is the review that the server has.

pub fn note_choice(edit draft: Draft<Review>, saved: Review, versions: versions_of<Version>) {
  if draft.answers.value() == saved.answers {
    draft.chosen_for.set([])
  } else {
    add_version(edit draft, versions.latest)
  }
}

// If these were added any sooner, a change alone would make an untouched form an unsaved review.
pub fn note_press(edit draft: Draft<Review>, versions: versions_of<Version>) {
  for version in versions.earlier { add_version(edit draft, version) }
}

// The reviewer has been told, so their choices now count as made for what's on the screen.
pub fn note_stop(edit draft: Draft<Review>, saved: Review, versions: versions_of<Version>) {
  draft.chosen_for.set([])
  note_choice(edit draft, saved, versions)
}

fn add_version(edit draft: Draft<Review>, version: Version) {
  known = draft.chosen_for.value() else panic("no field edits it")
  if not known.has(version) { draft.chosen_for.set(known + [version]) }
}
