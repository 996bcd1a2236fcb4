import ./measurement { Measurement, Uncertainty, Value }

fn average_of(pairs: [(F64, F64)]) -> Average {
  of(pairs.map(((value, size)) => with_terms(value, [(size, none)]))) else panic("no results")
}

fn with_terms(value: F64, terms: [(F64, Text?)]) -> Numbers {
  Numbers {
    estimate: Estimate { value, uncertainty: terms.sum(it => it.0 * it.0).sqrt() },
    terms: terms.map(((size, source_id)) => Term { size, source_id }),
  }
}

fn written(value: F64, uncertainty: F64) -> Text { Estimate { value, uncertainty }.written() }

// The weights are 1 and 1/4, so the mean is 15 / 1.25, and χ² is 2² + 8² / 4.
test "half the uncertainty has four times the weight" {
  average = average_of([(20.0, 2.0), (10.0, 1.0)])
  expect average.estimate.written() == "12.00 ± 0.89"
  expect average.misfit == 20.0
  expect average.stretched()?.written() == "12.0 ± 4.0"
  expect average.weight_fraction(Estimate { value: 10.0, uncertainty: 1.0 }).is_near(0.8, 1e-12)
}

test "one result is its own average" {
  expect average_of([(-3.5, 0.25)]) == Average {
    estimate: Estimate { value: -3.5, uncertainty: 0.25 },
    count: 1,
    misfit: none,
    if_independent: 0.25,
    budget: [],
  }
}

test "results that agree aren't stretched" {
  expect average_of([(10.0, 1.0), (11.0, 1.0)]).stretched() is none
}

// The gaps give a χ² of 0.98 and of 1.125.
test "stretching begins once χ² per degree of freedom is over 1" {
  expect average_of([(10.0, 1.0), (11.4, 1.0)]).stretched() is none
  expect average_of([(10.0, 1.0), (11.5, 1.0)]).stretched()?.written() == "10.75 ± 0.75"
}

test "an average lies among its results, and is as precise as the best" (
  first: (i16, u8),
  rest: List<(i16, u8)>,
) {
  pairs = (rest + [first]).map(((value, width)) => (F64(value) / 7.0, (F64(width) + 1.0) / 30.0))
  Estimate { value, uncertainty } = average_of(pairs).estimate
  expect pairs.any(it => it.0 <= value) and pairs.any(it => it.0 >= value)
  expect pairs.all(it => uncertainty <= it.1 * (1.0 + 1e-15))
}

test "the most extreme numbers that can be entered have a finite average" {
  average = average_of([(0.0, 1e-60), (each(1e60, -1e60), each(1e46, 1e60))])
  expect average.estimate.written() == "(0.0 ± 1.0)e-60"
  expect average.misfit?.is_finite() == true
}

test "an uncertainty is written to two digits, and its value to match" {
  expect written(155.7123, 0.3049) == "155.71 ± 0.30"
  expect written(1.23456, 0.0996) == "1.23 ± 0.10"
  expect written(1.23456, 0.0994) == "1.235 ± 0.099"
  expect written(1.0, 0.001) == "1.0000 ± 0.0010"
  expect written(4180.4, 130.2) == "4180 ± 130"
  expect written(-0.001, 0.5) == "0.00 ± 0.50"
  expect written(-7.0751e-8, 5.5e-10) == "(-7.075 ± 0.055)e-8"
  expect written(2.5e9, 3e7) == "(2.500 ± 0.030)e9"
}

test "an uncertainty by itself is written to two digits too" {
  expect [0.7616, 0.9999, 0.0996, 130.2, 5.54e-10, 3e7].map(estimate.written_alone)
    == ["0.76", "1.0", "0.10", "130", "5.5e-10", "3.0e7"]
}

fn in_budget(value: F64, uncertainty: F64, sizes: [F64]) -> List<Text> {
  sizes.map(it => Estimate { value, uncertainty }.written_in_budget(it))
}

test "a budget's figure has no power of ten if the average has none, unless it's tiny" {
  expect in_budget(1.1935, 0.0015, [0.00059, 9.96e-5, 8.4e-5, 1e-5, 1.5e-6, 1.49e-6])
    == ["0.00059", "0.00010", "0.000084", "0.000010", "0.0000015", "1.5e-6"]
  expect in_budget(1.0, 5e-14, [5e-14, 3e-16]) == ["0.000000000000050", "0.00000000000000030"]
  expect in_budget(4180.0, 130.2, [130.2, 0.0005, 5e-5]) == ["130", "0.00050", "5.0e-5"]
  expect in_budget(0.0, 999_999.99, [1e6]) == ["1000000"]
}

test "if the average has a power of ten, each of its budget's figures is written by itself" {
  expect in_budget(7.1e-8, 5e-9, [4e-9, 3e-9]) == ["4.0e-9", "3.0e-9"]
  expect in_budget(2.5e9, 3e7, [3e7, 4e5]) == ["3.0e7", "400000"]
}

test "a budget's figure is rounded alike with or without its power, even at a tie" {
  power = each(-16, -11, -8, -7, -6, -3)
  for digits in 100..1000 {
    size = F64.from_decimal(digits, power)
    plain = Estimate { value: 1.0, uncertainty: size }.written_in_budget(size)
    expect not plain.has('e') and plain.to_float() == estimate.written_alone(size).to_float()
  }
}

test "only numbers can be entered, and an uncertainty is above zero" {
  expect Value.of(each("", "abc", "1,5", "nan", "inf", "1e99", "155.7(3)")) is none
  expect Uncertainty.of(each("0", "-0.3", "1e-99")) is none
  expect not measurement.is_resolved("1", 1e-15)

  pasted = Measurement { value: "−0.750 ", uncertainty: "0.010" }
  expect pasted.written() == "-0.750 ± 0.010"
  expect pasted.estimate() == Estimate { value: -0.75, uncertainty: 0.01 }
}

// ## Shared sources

fn usual(value: F64, source_id: Text? = "ensembles") -> Numbers {
  with_terms(value, [(0.6, none), (0.8, source_id)])
}

fn mean_of(results: [Numbers]) -> Average { of(results) else panic("no results") }

fn lines_of(average: Average) -> List<Text> {
  average.budget.map(it => "{it.size.to_fixed(2)} {it.source_id else "unshared"}")
}

test "a shared part doesn't average down" {
  average = mean_of([usual(10.0), usual(12.0)])
  expect average.estimate.value == 11.0 and average.estimate.uncertainty.to_fixed(6) == "0.905539"
  expect lines_of(average) == ["0.80 ensembles", "0.42 unshared"]
  expect average.if_independent.to_fixed(2) == "0.71" and average.misfit == 2.0
  expect average.stretched()?.uncertainty.to_fixed(6) == "1.280625"
  expect average.weight_fraction(usual(10.0).estimate).is_near(0.5, 1e-12)
}

test "parts with no source, or with different ones, are independent" {
  (one, other): (Text?, Text?) = each((none, none), (some("ensembles"), some("scale")))
  average = mean_of([usual(10.0, source_id: one), usual(12.0, source_id: other)])
  expect average.estimate.written() == "11.00 ± 0.71"
  expect average.budget.is_empty() == (one is none)
}

test "each source adds up by itself" {
  b = with_terms(12.0, [(1.2, "ensembles"), (1.6, "scale")])
  average = mean_of([usual(10.0), b, with_terms(13.0, [(1.2, none), (1.6, "scale")])])
  expect average.estimate.value.to_fixed(6) == "10.833333"
  expect average.estimate.uncertainty.to_fixed(6) == "1.011050"
  expect lines_of(average) == ["0.73 ensembles", "0.53 scale", "0.45 unshared"]
  expect average.if_independent.to_fixed(2) == "0.82"
}

test "an average of fully shared results can be less precise than the best of them" {
  (size, expected) = each((1.0, "11.0 ± 1.0"), (2.0, "10.4 ± 1.2"))
  average =
    mean_of([with_terms(10.0, [(1.0, "ensembles")]), with_terms(12.0, [(size, "ensembles")])])
  expect average.estimate.written() == expected
  expect average.budget.map(it => it.source_id) == [some("ensembles")]
}

test "600 results can't get below what they share" {
  average = mean_of(List.filled(600, usual(10.0)))
  expect average.estimate.written() == "10.00 ± 0.80"
  expect average.estimate.uncertainty.to_fixed(6) == "0.800375"
}

test "the faintest contribution is still in the budget" {
  average = mean_of([with_terms(0.0, [(1e-60, "scale")]), with_terms(0.0, [(1e60, none)])])
  expect average.budget.map(it => estimate.written_alone(it.size)) == ["1.0e-60", "1.0e-180"]
}

// A result's parts have a place for each of three sources, and one for no source.
data Drawn { value: i16, power: i8, unshared: u8, shared: [u8?; 3] }

fn Drawn.numbers(self, is_shared: Bool, is_extreme: Bool) -> Numbers {
  scale = estimate.ten_to(if is_extreme { Int(@power) % 58 } else { 0 })
  var terms: List<(F64, Text?)> = [((F64(@unshared) + 1.0) / 7.0 * scale, none)]
  for i, slot in @shared {
    size = slot else continue
    terms.push(((F64(size) + 1.0) / 7.0 * scale, if is_shared { some("source {i}") } else { none }))
  }

  with_terms(F64(@value) * scale, terms)
}

test "sharing never moves the value or shrinks the uncertainty, even by a last digit" (
  first: Drawn,
  rest: List<Drawn>,
  is_extreme: Bool,
) {
  shared = mean_of((rest + [first]).map(it => it.numbers(true, is_extreme)))
  apart = mean_of((rest + [first]).map(it => it.numbers(false, is_extreme)))
  expect shared.estimate.value == apart.estimate.value and shared.misfit == apart.misfit
  expect shared.estimate.uncertainty >= apart.estimate.uncertainty
  expect shared.if_independent == apart.estimate.uncertainty

  in_quadrature = shared.budget.sum(it => (it.size / shared.estimate.uncertainty).powi(2))
  expect shared.budget.is_empty() or in_quadrature.is_near(1.0, 1e-12)
}
