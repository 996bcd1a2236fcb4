// Stopping a review or a merge once after a change.
//
// Neither is saved for something that has changed since it was chosen, until the person has been
// told. So a press says which versions it was made for, and the server refuses it if one is out of
// date. The form then forgets the old ones, and the next press saves. A press can be behind in
// three ways:
// 1. The page hadn't heard of the change. Then the `Seen` that the press sends is out of date.
// 2. The open form has drawn the change, which the person may not have noticed. So
//    site/src/watching.stet keeps the versions that it showed before.
// 3. Unsaved choices have come back to a form. So a review's draft, which is all that outlasts the
//    page, has the versions that they were made for, in `Review.chosen_for`.
//
// A review sends those of 2 and 3 in `chosen_for`, and is checked below. A merge has no draft, and
// one notice for any change. So its `Seen` has the version from 2, if there is one, and
// `sources.merge` only has to check that.
import calls { Edit, Seen }
import format { Flat }
import ../share/measurement { Numbers }
import ./changes { quoted }
import ./reviews { Review }
import ./state { Unit }

// All that a review depends on.
pub data Version { numbers: Numbers, unit: Unit }

// A result, in the version that's on a reviewer's screen. `Flat` only keeps its JSON unnested.
pub data Subject { key result_id: Text, version: Flat<Version> }

// Returns the review to save in place of `saved`, or else stops the press. There are two checks of
// its version, since `chosen_for` can't be read until `over` has checked the criteria and the
// reviewer's own saved grades.
pub fn review_unless_changed(
  seen: Seen<Subject>,
  change: Edit<Review>,
  now: Subject,
  saved: Review,
) -> Review {
  seen.check_unchanged(now, message: unseen_notice(seen.value.version.value, now.version.value))
  review = change.over(saved)
  check_chosen_for(review, now.version.value)
  review
}

fn check_chosen_for(review: Review, now: Version) {
  claim succeeds == every was in review.chosen_for { was == now }

  if review.chosen_for.first_where(it => it.unit != now.unit) is some(was) {
    fail stop(unit_notice(was, now))
  }

  if review.chosen_for.any(it => it != now) { fail stop(drawn_notice) }
}

// The page knows a stop by the code that `check_unchanged` gives.
fn stop(notice: Str) -> calls.CallError { calls.invalid(notice).with_code("changed_elsewhere") }

// ## The notices
// A new unit is always spelled out. For new numbers, the words depend on what the page has drawn.

// The reviewer can't have seen this change, so they're told what it was.
fn unseen_notice(was: Version, now: Version) -> Text {
  if was.unit != now.unit { return unit_notice(was, now) }
  "This result's numbers have changed. Check your grades, and save again."
}

// The page has drawn this change, which may since have been undone. These are the words in which
// Stet stops the app's other decisions after such a change.
const drawn_notice =
  "That wasn't saved, because this has changed since you opened it. Please check it and try again."

fn unit_notice(was: Version, now: Version) -> Text {
  has_new_numbers = was.numbers != now.numbers
  also = if has_new_numbers { ", and this result's numbers have changed too" } else { "" }
  "The unit has changed from {quoted(was.unit)} to {quoted(now.unit)}{also}. Check your grades, and save again."
}
