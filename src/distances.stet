// Measures how far apart two finite numbers are.
import ./doubles { Finite, smallest_double }
import ./lines
import ./percents
import ./printed { Printed }

// The same gap in each of the units that a tolerance can use. A measure is infinite if it doesn't
// apply, or is too large for a double.
pub data Distance {
  abs: F64,
  rel: F64,      // as a fraction of the number that's farther from zero
  digits: F64,   // in units of the last digit of the number that's printed more finely
  ulps: u64,     // in steps from one double to its neighbor
  percent: F64,  // of the number that's nearer to zero, and a little too high
}

pub fn between(low_text: [u8], low: Finite, high_text: [u8], high: Finite) -> Distance {
  require low.rank < high.rank

  claim result.ulps == high.rank - low.rank

  ulps = u64(i128(high.rank) - low.rank)
  abs = high.value - low.value
  size = max(low.value.abs(), high.value.abs())
  rel = if abs.is_finite() { abs / size } else { high.value / size - low.value / size }
  percent = percents.upper_bound(low.value, high.value)
  (some(low_printed), some(high_printed)) = (Printed.of(low_text), Printed.of(high_text))
    else return Distance { abs, rel, digits: F64.infinity(), ulps, percent }

  // Whole numbers are taken for counts, whose last digit wasn't rounded.
  is_count = lines.is_whole(low_text) and lines.is_whole(high_text)
  place = min(low_printed.place, high_printed.place)
  (gap, larger) = exact_gap(low_printed, high_printed, place) else {
    digits = if is_count { F64.infinity() } else { abs / F64.from_decimal(1, place) }
    return Distance { abs, rel, digits, ulps, percent }
  }

  // The printed digits are used wherever they fit. In doubles, 1.1 - 1.0 is a little over 0.1, and
  // would fail a tolerance of 0.1.
  Distance {
    abs: max(F64.from_decimal(gap, place), smallest_double),
    rel: F64(gap) / F64(larger),
    digits: if is_count { F64.infinity() } else { F64(gap) },
    ulps,
    percent,
  }
}

// Returns the gap, and the larger of the two magnitudes, in units of 10 to the power `place`.
fn exact_gap(low: Printed, high: Printed, place: i32) -> (Int, i128)? {
  low_units = try low.in_units_of(place)
  high_units = try high.in_units_of(place)
  gap = try Int.of(try high_units.checked_sub(low_units))
  (gap, max(low_units.abs(), high_units.abs()))
}
