// The chart's horizontal axis. Places on it are percentages of its width.
import ../../share/estimate { Estimate, fixed, magnitude, ten_to }

pub type Axis { low: F64, high: F64 }
pub data Tick { place: F64, label: Text }

// The axis that has room for all these error bars, with a twentieth to spare at each end.
pub fn around(estimates: [Estimate]) -> Axis? {
  low = try estimates.map(it => it.low()).min()
  high = try estimates.map(it => it.high()).max()
  margin = (high - low) / 18.0
  Axis { low: low - margin, high: high + margin }
}

// The axis that reaches ten of the average's uncertainties to each side of it.
pub fn near(average: Estimate) -> Axis {
  reach = 10.0 * average.uncertainty
  Axis { low: average.value - reach, high: average.value + reach }
}

pub fn Axis.has(self, number: F64) -> Bool { @low <= number <= @high }

// A number that's off the axis is put at its nearer end.
pub fn Axis.place(self, number: F64) -> F64 {
  (100.0 * (number - @low) / (@high - @low)).clamp(0.0, 100.0).round_to(2)
}

pub fn Axis.ticks(self) -> List<Tick> {
  // Long labels need more room.
  usual = @ticks_for(7.0)
  if usual.all(it => it.label.size <= 6) { usual } else { @ticks_for(5.0) }
}

// Ticks are 1, 2 or 5 times a power of ten apart, with no more than `most_steps` on the axis.
fn Axis.ticks_for(self, most_steps: F64) -> List<Tick> {
  least_step = (@high - @low) / most_steps
  power = magnitude(2.0 * least_step)
  step = ten_to(power) * ([1.0, 2.0].first_where(it => it * ten_to(power) >= least_step) else 5.0)

  var ticks = List<Tick>()
  for multiple in (@low / step).ceil().to_int_clamped()..=(@high / step).floor().to_int_clamped() {
    number = F64(multiple) * step
    ticks.push(Tick { place: @place(number), label: @label(number, power) })
  }

  ticks
}

// Writes a number down to the digit for ten to the `last_power`.
fn Axis.label(self, number: F64, last_power: Int) -> Text {
  power = estimate.power_for(max(@low.abs(), @high.abs()))
  digits = fixed(number / ten_to(power), (power - last_power).clamp(0, 100))
  if power == 0 or number == 0.0 { digits } else { "{digits}e{power}" }
}
