// Names as a reader sees them. One that's pasted from a paper may have characters that don't show.
import calls
import unicode
import ./names { Name }

// This drops what's invisible, and has one spelling for each gap and each accented letter.
pub fn as_read(name: Str) -> Text {
  var visible = ""
  for letter in name.chars {
    if not unicode.is_default_ignorable(letter) { visible.push_char(letter) }
  }

  unicode.nfc(unicode.words(visible).join(" "))
}

// Two names have the same key if they read alike, whatever their case.
pub fn key(name: Str) -> Text { unicode.name_key(as_read(name)) }

// The saved types don't require this, so that rows which they once accepted can still be read.
pub fn check_visible(name: Str) {
  if as_read(name).is_empty() { fail calls.invalid("Enter a name that can be seen.") }
}

// A name has to be seen, and can't read like any of the others in its list, whatever its case.
pub fn check_distinct(name: Str, others: [Name], refusal: Str) {
  check_visible(name)
  wanted = key(name)
  if others.any(it => key(it) == wanted) { fail calls.invalid(refusal) }
}
