import ./measurement { Measurement, Uncertainty, Value }

fn average_of(pairs: [(F64, F64)]) -> Average {
  of(pairs.map(((value, uncertainty)) => Estimate { value, uncertainty })) else panic("no results")
}

fn written(value: F64, uncertainty: F64) -> Text { Estimate { value, uncertainty }.written() }

// The weights are 1 and 1/4, so the mean is 15 / 1.25, and χ² is 2² + 8² / 4.
test "half the uncertainty has four times the weight" {
  average = average_of([(20.0, 2.0), (10.0, 1.0)])
  expect average.estimate.written() == "12.00 ± 0.89"
  expect average.misfit == 20.0
  expect average.stretched()?.written() == "12.0 ± 4.0"
  expect average.share_of(Estimate { value: 10.0, uncertainty: 1.0 }).is_near(0.8, 1e-12)
}

test "one result is its own average" {
  expect average_of([(-3.5, 0.25)])
    == Average { estimate: Estimate { value: -3.5, uncertainty: 0.25 }, count: 1, misfit: none }
}

test "results that agree aren't stretched" {
  expect average_of([(10.0, 1.0), (11.0, 1.0)]).stretched() is none
}

// The gaps give a χ² of 0.98 and of 1.125.
test "stretching begins once χ² per degree of freedom is over 1" {
  expect average_of([(10.0, 1.0), (11.4, 1.0)]).stretched() is none
  expect average_of([(10.0, 1.0), (11.5, 1.0)]).stretched()?.written() == "10.75 ± 0.75"
}

test "an average lies among its results, and is as precise as the best" (
  first: (i16, u8),
  rest: List<(i16, u8)>,
) {
  pairs = (rest + [first]).map(((value, width)) => (F64(value) / 7.0, (F64(width) + 1.0) / 30.0))
  Estimate { value, uncertainty } = average_of(pairs).estimate
  expect pairs.any(it => it.0 <= value) and pairs.any(it => it.0 >= value)
  expect pairs.all(it => uncertainty <= it.1 * (1.0 + 1e-15))
}

test "the most extreme numbers that can be entered have a finite average" {
  average = average_of([(0.0, 1e-60), (each(1e60, -1e60), each(1e46, 1e60))])
  expect average.estimate.written() == "(0.0 ± 1.0)e-60"
  expect average.misfit?.is_finite() == true
}

test "an uncertainty is written to two digits, and its value to match" {
  expect written(155.7123, 0.3049) == "155.71 ± 0.30"
  expect written(1.23456, 0.0996) == "1.23 ± 0.10"
  expect written(1.23456, 0.0994) == "1.235 ± 0.099"
  expect written(1.0, 0.001) == "1.0000 ± 0.0010"
  expect written(4180.4, 130.2) == "4180 ± 130"
  expect written(-0.001, 0.5) == "0.00 ± 0.50"
  expect written(-7.0751e-8, 5.5e-10) == "(-7.075 ± 0.055)e-8"
  expect written(2.5e9, 3e7) == "(2.500 ± 0.030)e9"
}

test "an uncertainty by itself is written to two digits too" {
  expect [0.7616, 0.9999, 0.0996, 130.2, 5.54e-10, 3e7].map(estimate.written_alone)
    == ["0.76", "1.0", "0.10", "130", "5.5e-10", "3.0e7"]
}

test "only numbers can be entered, and an uncertainty is above zero" {
  expect Value.of(each("", "abc", "1,5", "nan", "inf", "1e99", "155.7(3)")) is none
  expect Uncertainty.of(each("0", "-0.3", "1e-99")) is none
  expect not measurement.is_resolved("1", 1e-15)

  pasted = Measurement { value: "−0.750 ", uncertainty: "0.010" }
  expect pasted.written() == "-0.750 ± 0.010"
  expect pasted.estimate() == Estimate { value: -0.75, uncertainty: 0.01 }
}
