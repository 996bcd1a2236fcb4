fn labels(low: F64, high: F64) -> List<Text> { Axis { low, high }.ticks().map(it => it.label) }

expect labels(153.2, 158.9) == ["154", "155", "156", "157", "158"]
expect labels(-0.25, 0.7) == ["-0.2", "0.0", "0.2", "0.4", "0.6"]
expect labels(810.0, 1090.0) == ["850", "900", "950", "1000", "1050"]
expect labels(6.9e-8, 7.9e-8) == ["7.0e-8", "7.2e-8", "7.4e-8", "7.6e-8", "7.8e-8"]
expect around([]) is none

test "every tick is where its label says, at any scale" (value: i32, width: u8, power: i8) {
  scale = ten_to(Int(power) / 3)
  bar = Estimate { value: F64(value) * scale, uncertainty: (F64(width) + 1.0) * scale }
  axis = around([bar]) else panic("there's a bar")
  expect axis.place(bar.low()) == 5.0 and axis.place(bar.high()) == 95.0
  expect 2 <= axis.ticks().size <= 8
  for tick in axis.ticks() {
    number = tick.label.to_float() else panic("a label is a number")
    expect (axis.place(number) - tick.place).abs() < 0.011
  }
}
