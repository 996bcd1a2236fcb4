// A number with its uncertainty, and how a physicist writes the two.

pub data Estimate { value: F64, uncertainty: F64 }

pub fn Estimate.low(self) -> F64 { @value - @uncertainty }
pub fn Estimate.high(self) -> F64 { @value + @uncertainty }

// Both numbers are to be multiplied by ten to the `power`.
pub data Rounded { value: Text, uncertainty: Text, power: Int }

// The uncertainty gets two significant digits, and the value as many decimals as that has.
pub fn Estimate.rounded(self) -> Rounded {
  power = power_for(max(@value.abs(), @uncertainty))
  (value, uncertainty) = (@value / ten_to(power), @uncertainty / ten_to(power))

  // Rounding takes 0.0996 up to 0.10, which needs one decimal fewer.
  places = (1 - magnitude(uncertainty / 0.995)).clamp(0, 100)
  Rounded { value: fixed(value, places), uncertainty: fixed(uncertainty, places), power }
}

pub fn Estimate.written(self) -> Text {
  Rounded { value, uncertainty, power } = @rounded()
  if power == 0 { "{value} ± {uncertainty}" } else { "({value} ± {uncertainty})e{power}" }
}

// An uncertainty that has no value beside it, rounded in the same way.
pub fn written_alone(size: F64) -> Text {
  Rounded { uncertainty, power, .. } = Estimate { value: 0.0, uncertainty: size }.rounded()
  if power == 0 { uncertainty } else { "{uncertainty}e{power}" }
}

// One of the figures in this estimate's budget. Beside 0.00059, 8.4e-5 would look the larger.
pub fn Estimate.written_in_budget(self, size: F64) -> Text {
  if @rounded().power != 0 or size < @uncertainty / 1000.0 { return written_alone(size) }

  // Rounding the size again could break a tie the other way, so this only moves the point.
  Rounded { uncertainty: digits, power, .. } = Estimate { value: 0.0, uncertainty: size }.rounded()
  shown = "{digits}e{power}".to_float() else panic("a rounded size is a number")
  places = digits.cut('.').1?.size else 0
  fixed(shown, max(places - power, 0))
}

// The power of ten to take out of a positive number, which is 0 unless it's very large or small.
pub fn power_for(number: F64) -> Int {
  if -4 <= magnitude(number) <= 5 { 0 } else { magnitude(number) }
}

// The power of ten of a positive number's first digit.
pub fn magnitude(number: F64) -> Int { number.log10().floor().to_int_clamped(-300, 300) }

pub fn ten_to(power: Int) -> F64 { F64.from_decimal(1, power) }

// Unlike `to_fixed`, this never writes "-0.0".
pub fn fixed(number: F64, places: Int) -> Text {
  require 0 <= places <= 100

  text = number.to_fixed(places)
  if text.to_float() == 0.0 { text.replace("-", "") } else { text }
}
