fn parts_of(sizes: [Text]) -> List<Part> {
  sizes.map(it => Part { id: 0, name: "part", size: Uncertainty.of(it) else panic("not a size") })
}

fn split(value: Value, sizes: [Text]) -> Measurement {
  Measurement { value, uncertainty: none, parts: parts_of(sizes) }
}

test "a total of several parts is rounded, and the value and a lone part aren't" {
  expect split("155.7", ["0.3", "0.7"]).written() == "155.7 ± 0.76"
  expect split("10", ["0.6", "0.8"]).written() == "10 ± 1.0"
  expect split("−7.1e-8", ["3e-10", "4e-10"]).written() == "-7.1e-8 ± 5.0e-10"
  expect split("10", ["0.1234 "]).written() == "10 ± 0.1234"
}

test "one part's total is its size, to the last digit" (digits: u32, power: i8) {
  size = Uncertainty.of("1.{digits}e{Int(power) % 60}") else panic("it's within the limits")
  expect total_of(none, parts_of([size])) == total_of(size, [])
}

test "the parts' order doesn't change their total" (digits: [u32; 10]) {
  sizes = digits.map(it => "0.{it}1")
  expect total_of(none, parts_of(sizes)) == total_of(none, parts_of(sizes.reversed()))
}

expect split("0", ["1e-60"]).estimate().uncertainty == 1e-60
expect split("0", ["1e60"]).estimate().uncertainty == 1e60

test "parts of one size are told apart by their sources, in whatever order they come" {
  var one = split("10", ["1", "1", "1"]), other = split("10", ["1", "1", "1"])
  (one.parts[0].source_id, one.parts[1].source_id) = ("a", "b")
  (other.parts[2].source_id, other.parts[0].source_id) = ("a", "b")
  expect one.numbers() == other.numbers()
  other.parts[1].source_id = "c"
  expect one.numbers() != other.numbers()
}
