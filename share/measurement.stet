// A result's numbers. They're kept as they were published, since 0.750 says more than 0.75.
import unicode
import ./estimate { Estimate }

pub type Value = Text where is_between(it, -1e60, 1e60), "Enter a number, such as 155.7 or -7.1e-8."

pub type Uncertainty = Text
  where is_between(it, 1e-60, 1e60), "Enter an uncertainty above zero, such as 0.3."

// The limits keep every weight and χ² finite, and the uncertainty within an F64's digits.
pub data Measurement { value: Value, uncertainty: Uncertainty }
  where is_resolved(value, uncertainty),
    "That's more than 14 digits of precision, which is too many to average."

pub fn Measurement.estimate(self) -> Estimate {
  claim never panics
  claim -1e60 <= result.value <= 1e60 and 1e-60 <= result.uncertainty <= 1e60

  Estimate {
    value: number(@value) else panic("a Value is a number"),
    uncertainty: number(@uncertainty) else panic("an Uncertainty is a number"),
  }
}

pub fn Measurement.written(self) -> Text { "{plain(@value)} ± {plain(@uncertainty)}" }

// A number that's copied from a paper often has a real minus sign, or a space at its end.
pub fn plain(text: Str) -> Text { unicode.trim(text).replace("−", "-") }

fn number(text: Str) -> F64? { plain(text).to_float() }

pub fn is_between(text: Str, least: F64, most: F64) -> Bool {
  text.size <= 40 and number(text) is some(found) and least <= found <= most
}

pub fn is_resolved(value: Str, uncertainty: Str) -> Bool {
  number(value) is some(center)
    and number(uncertainty) is some(width)
    and width >= center.abs() * 1e-14
}
