// Measures a gap in percent, and never rounds in its favor.
//
// It's a percentage of the number that's nearer to zero. That keeps the gap within the limit for
// the old number, whichever of the two that is, so swapping the reports changes nothing.

const smallest_double = 5e-324

// 100, with enough to spare for rounding a few operations and the limit itself.
const safe_hundred = 100.0000000000002

// Returns a little more than the gap between any two numbers that read as these doubles.
pub fn upper_bound(low: F64, high: F64) -> F64 {
  size = min(low.abs(), high.abs()) - smallest_double
  if size <= 0.0 { return F64.infinity() }

  // Reading each number may have moved it by half a step.
  slack = max(low.abs(), high.abs()) * F64.epsilon() + 2.0 * smallest_double
  gap = high - low + slack
  safe_hundred * if gap.is_finite() { gap / size } else { high / size - low / size }
}
