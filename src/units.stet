// What a reviewer is told if the unit changes under their form.

pub fn change_notice(was: Str, now: Str, has_new_numbers: Bool) -> Text {
  also = if has_new_numbers { ", and this result's numbers have changed too" } else { "" }
  "The unit has changed from {quoted(was)} to {quoted(now)}{also}. Check your grades, and save again."
}

fn quoted(unit: Str) -> Text {
  if unit.is_empty() { "none" } else { "“{unit}”" }
}
