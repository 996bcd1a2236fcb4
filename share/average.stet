// The weighted average of results that are taken to be independent.
import ./estimate { Estimate }

// `misfit` is χ² per degree of freedom, which a single result doesn't have.
pub data Average { estimate: Estimate, count: Int, misfit: F64? }

pub fn of(results: [Estimate]) -> Average? {
  claim (result is none) == results.is_empty()
  claim if result is some(average) { average.count == results.size }

  // Adding up distances from one result loses fewer digits than adding up the values would.
  origin = (try results.min_by(it => it.uncertainty)).value
  total = results.sum(weight)
  value = origin + results.sum(it => weight(it) * (it.value - origin)) / total
  chi_squared = results.sum(it => weight(it) * (it.value - value).powi(2))
  Average {
    estimate: Estimate { value, uncertainty: 1.0 / total.sqrt() },
    count: results.size,
    misfit: if results.size > 1 { chi_squared / F64(results.size - 1) } else { none },
  }
}

fn weight(estimate: Estimate) -> F64 { 1.0 / estimate.uncertainty.powi(2) }

// The fraction of the total weight that one of the averaged results has.
pub fn Average.share_of(self, part: Estimate) -> F64 { weight(part) / weight(@estimate) }

// If the results scatter more than their uncertainties explain, this is the average with its own
// stretched to match, as the Particle Data Group does.
pub fn Average.stretched(self) -> Estimate? {
  misfit = try @misfit
  if misfit <= 1.0 { return none }
  Estimate { ..@estimate, uncertainty: @estimate.uncertainty * misfit.sqrt() }
}
