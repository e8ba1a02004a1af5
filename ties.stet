// Which options are best, by their optimistic estimates.
import ./model { Estimate }

// An option ties for best if it falls short by no more than this share of its own figures.
const tie_margin = 1e-12

internal fn optimistic(estimate: Estimate, optimism: F64) -> F64 {
  estimate.expected + optimism * estimate.uncertainty
}

// Returns whether each option ties for best.
internal fn find_best(estimates: [Estimate], optimism: F64) -> List<Bool> {
  require estimates.size > 0
  proved require estimates.all(estimate => {
    estimate.uncertainty >= 0.0 and optimistic(estimate, optimism).is_finite()
  })

  proved require optimism >= 0.0
  claim result.has(true)

  hopes = estimates.map(estimate => optimistic(estimate, optimism))
  best = find_highest(hopes)
  is_best = estimates.map(estimate => {
    hopes[best] - optimistic(estimate, optimism) <= tolerance(estimate, optimism)
  })

  prove is_best[best]
  is_best
}

// How far rounding may leave an optimistic estimate short of one that it should equal. The parts
// are scaled before they're added, since their sum could overflow, and the option would then always
// tie.
fn tolerance(estimate: Estimate, optimism: F64) -> F64 {
  tie_margin * estimate.expected.abs() + tie_margin * (optimism * estimate.uncertainty)
}

fn find_highest(values: [F64]) -> Int {
  require values.size > 0
  claim 0 <= result < values.size
  claim if values.all(value => value.is_finite()) { values.all(value => value <= values[result]) }

  var best = 0
  for at, value in values {
    if value > values[best] { best = at }
  }

  best
}
