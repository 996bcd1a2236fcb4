// The name of a quantity, a criterion, a source, a result or a part of an uncertainty.
import unicode

pub type Name = Text
  where not unicode.trim(it).is_empty() and it.char_count() <= 80,
    "Enter a name of up to 80 characters."
