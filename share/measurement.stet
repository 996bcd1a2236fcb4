// A result's numbers. They're kept as they were published, since 0.750 says more than 0.75.
import unicode
import ./estimate { Estimate }
import ./names { Name }

pub type Value = Text where is_between(it, -1e60, 1e60), "Enter a number, such as 155.7 or -7.1e-8."

pub type Uncertainty = Text
  where is_between(it, 1e-60, 1e60), "Enter an uncertainty above zero, such as 0.3."

// One part of an uncertainty. Its id only tells it from the result's other parts in a form.
pub data Part { key id: u32, name: Name, size: Uncertainty, source_id: Text? = none }

pub const max_parts = 10

// It has either one total in `uncertainty`, or else parts. The limits keep every weight and χ²
// finite, and the total within an F64's digits.
pub data Measurement { value: Value, uncertainty: Uncertainty?, parts: List<Part> = [] }
  where (uncertainty is none) != parts.is_empty(),
    "Give the uncertainty either as one total or in parts.",
    parts.size <= max_parts, "An uncertainty can have ten parts at most.",
    1e-60 <= total_of(uncertainty, parts) <= 1e60, "The parts' total has to be from 1e-60 to 1e60.",
    is_resolved(value, total_of(uncertainty, parts)),
    "That's more than 14 digits of precision, which is too many to average."

pub fn Measurement.estimate(self) -> Estimate {
  claim never panics
  claim -1e60 <= result.value <= 1e60 and 1e-60 <= result.uncertainty <= 1e60

  Estimate {
    value: number(@value) else panic("a Value is a number"),
    uncertainty: total_of(@uncertainty, @parts),
  }
}

// The sizes are added up from the smallest, so that the parts' order can't change the last digit.
pub fn total_of(whole: Uncertainty?, parts: [Part]) -> F64 {
  if whole is some(size) { return size_of(size) }
  parts.map(it => size_of(it.size)).sorted().sum(size => size * size).sqrt()
}

fn size_of(size: Uncertainty) -> F64 { number(size) else panic("an Uncertainty is a number") }

// What a grade is given for, and all that an average goes by. The parts' names, their order and how
// a number is spelled make no difference to it.
pub data Numbers { estimate: Estimate, terms: List<Term> }
pub data Term { size: F64, source_id: Text? }

pub fn Measurement.numbers(self) -> Numbers {
  // No size or source is lost, so no change to one goes unnoticed.
  claim identical(result.estimate, @estimate())
  claim every size: F64 {
    every source_id: Text? {
      result.count_of(size, source_id) == @count_of(size, source_id)
    }
  }

  terms: List<Term> = if @uncertainty is some(whole) {
    [Term { size: size_of(whole), source_id: none }]
  } else {
    @parts.map(it => Term { size: size_of(it.size), source_id: it.source_id })
  }

  Numbers { estimate: @estimate(), terms: terms.sorted_by(it => (it.size, it.source_id else "")) }
}

spec fn Numbers.count_of(self, size: F64, source_id: Text?) -> Int {
  @terms.count(it => it.size == size and it.source_id == source_id)
}

// How many of its parts have this size and this source, going straight by what was typed.
pub spec fn Measurement.count_of(self, size: F64, source_id: Text?) -> Int {
  if @uncertainty is some(whole) {
    return if size_of(whole) == size and source_id is none { 1 } else { 0 }
  }

  @parts.count(it => size_of(it.size) == size and it.source_id == source_id)
}

pub fn Measurement.has_source(self, id: Str) -> Bool { @parts.any(it => it.source_id == id) }

// The same measurement, with whatever came from one source coming from another.
pub fn Measurement.moved(self, from_id: Text, to_id: Text) -> Measurement {
  claim identical(result.estimate(), @estimate())

  parts =
    @parts.map(it => if it.source_id == from_id { Part { ..it, source_id: to_id } } else { it })
  Measurement { ..self, parts }
}

// The sizes as they were typed, of which a total alone is the only one.
pub fn Measurement.sizes(self) -> List<Text> {
  if @uncertainty is some(whole) { [plain(whole)] } else { @parts.map(it => plain(it.size)) }
}

pub fn Measurement.written(self) -> Text {
  total = if @sizes() is [only] { only } else { estimate.written_alone(@estimate().uncertainty) }
  "{plain(@value)} ± {total}"
}

// As in "sys: 0.6; stat: 0.8 from Ensembles". It's empty for a total alone.
pub fn Measurement.written_parts(self, source_name: fn(Str) -> Text) -> Text {
  words = @parts.map(part => {
    origin = if part.source_id is some(id) { " from {source_name(id)}" } else { Text("") }
    "{part.name}: {plain(part.size)}{origin}"
  })

  words.join("; ")
}

// A number that's copied from a paper often has a real minus sign, or a space at its end.
pub fn plain(text: Str) -> Text { unicode.trim(text).replace("−", "-") }

fn number(text: Str) -> F64? { plain(text).to_float() }

pub fn is_between(text: Str, least: F64, most: F64) -> Bool {
  text.size <= 40 and number(text) is some(found) and least <= found <= most
}

pub fn is_resolved(value: Str, total: F64) -> Bool {
  number(value) is some(center) and total >= center.abs() * 1e-14
}
