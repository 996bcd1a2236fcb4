// The weighted average of some results. The weights go by their totals, and what they share only
// widens the uncertainty.
import ./estimate { Estimate }
import ./measurement { Numbers, Term }

pub data Average {
  estimate: Estimate,
  count: Int,
  misfit: F64?,         // χ² per degree of freedom, which a single result doesn't have
  if_independent: F64,  // what the uncertainty would be with nothing shared

  // Whether two of the results use one source. χ² ignores that, and so can't show that they agree.
  has_shared_source: Bool = false,

  // What each source adds to the uncertainty, and what the parts with none add together. The
  // largest comes first. It's empty if no source is used.
  budget: List<Term>,
}

pub fn of(results: [Numbers]) -> Average? {
  claim (result is none) == results.is_empty()
  claim if result is some(average) { average.count == results.size }

  // Sharing never moves the value or χ², which come from the values and totals alone.
  claim if result is some(average) {
    of_independent(results.map(it => it.estimate)) is some(apart)
      and identical(average.estimate.value, apart.estimate.value)
      and identical(average.misfit, apart.misfit)
      and identical(average.if_independent, apart.estimate.uncertainty)
  }

  // Nor does it shrink the uncertainty.
  claim if result is some(average) { not (average.estimate.uncertainty < average.if_independent) }

  claim if result is some(average) { average.has_shared_source == any_two_share(results) }

  plain = try of_independent(results.map(it => it.estimate))
  var tally = Tally {}
  for numbers in results {
    fraction = plain.weight_fraction(numbers.estimate)
    for term in numbers.terms { tally.add(term.source_id, fraction * term.size) }
  }

  uncertainty = widened(plain.if_independent, tally.covariance / plain.if_independent.powi(2))
  estimate = Estimate { ..plain.estimate, uncertainty }
  Average {
    ..plain,
    estimate,
    has_shared_source: has_shared_source(results),
    budget: tally.budget(),
  }
}

spec fn any_two_share(results: [Numbers]) -> Bool {
  any later in 0..results.size {
    any earlier in 0..later { share_a_source(results[earlier], results[later]) }
  }
}

spec fn share_a_source(one: Numbers, other: Numbers) -> Bool {
  any term in one.terms {
    term.source_id is not none and any theirs in other.terms { theirs.source_id == term.source_id }
  }
}

// This doesn't go by the covariance, which can be too small for an F64.
fn has_shared_source(results: [Numbers]) -> Bool {
  claim result == any_two_share(results)

  var used = Set<Text>()
  for at, numbers in results {
    invariant every later in 0..at {
      every earlier in 0..later { not share_a_source(results[earlier], results[later]) }
    }

    invariant every id: Text {
      used.has(id) == any earlier in 0..at { results[earlier].terms.any(it => it.source_id == id) }
    }

    if numbers.terms.any(it => it.source_id is some(id) and used.has(id)) { return true }
    for term in numbers.terms {
      if term.source_id is some(id) { used.add(id) }
    }
  }

  false
}

fn of_independent(results: [Estimate]) -> Average? {
  claim (result is none) == results.is_empty()
  claim if result is some(average) {
    average.count == results.size
      and identical(average.if_independent, average.estimate.uncertainty)
  }

  // Adding up distances from one result loses fewer digits than adding up the values would.
  origin = (try results.min_by(it => it.uncertainty)).value
  total = results.sum(weight)
  value = origin + results.sum(it => weight(it) * (it.value - origin)) / total
  chi_squared = results.sum(it => weight(it) * (it.value - value).powi(2))
  uncertainty = 1.0 / total.sqrt()
  Average {
    estimate: Estimate { value, uncertainty },
    count: results.size,
    misfit: if results.size > 1 { chi_squared / F64(results.size - 1) } else { none },
    if_independent: uncertainty,
    budget: [],
  }
}

// `excess` is the covariance as a multiple of the independent variance. The answer equals the
// budget added in quadrature. But worked out this way, rounding can't shrink it, or move it if
// nothing is shared.
fn widened(independent: F64, excess: F64) -> F64 {
  require independent >= 0.0 and excess >= 0.0
  claim not (result < independent)

  independent * (1.0 + excess).sqrt()
}

fn weight(estimate: Estimate) -> F64 { 1.0 / estimate.uncertainty.powi(2) }

// The weighted parts so far. `covariance` is what each pair with one source adds to the variance.
type Tally { by_source: Map<Text, F64> = Map(), unshared: F64 = 0.0, covariance: F64 = 0.0 }

fn Tally.add(edit self, source_id: Text?, amount: F64) {
  if source_id is some(id) {
    earlier = @by_source.get(id) else 0.0
    @covariance += 2.0 * earlier * amount
    @by_source[id] = earlier + amount
  } else {
    @unshared = @unshared.hypot(amount)  // Its square could be too small for an F64.
  }
}

fn Tally.budget(self) -> List<Term> {
  if @by_source.is_empty() { return [] }
  var lines = @by_source.map((id, size) => Term { size, source_id: id })
  if @unshared > 0.0 { lines.push(Term { size: @unshared, source_id: none }) }
  lines.sorted_by(it => -it.size)
}

// The fraction of the total weight that one of the averaged results has.
pub fn Average.weight_fraction(self, one: Estimate) -> F64 {
  weight(one) / (1.0 / @if_independent.powi(2))
}

// If the results scatter more than their uncertainties explain, this is the average with its own
// stretched to match, as the Particle Data Group does.
pub fn Average.stretched(self) -> Estimate? {
  misfit = try @misfit
  if misfit <= 1.0 { return none }
  Estimate { ..@estimate, uncertainty: @estimate.uncertainty * misfit.sqrt() }
}
