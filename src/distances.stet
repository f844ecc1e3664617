// Measures how far apart two finite numbers are.
import ./doubles { Finite }
import ./lines
import ./percents

// The same gap in each of the units that a tolerance can use. A measure is infinite if it doesn't
// apply, or is too large for a double.
pub data Distance {
  abs: F64,
  rel: F64,      // as a fraction of the number that's farther from zero
  digits: F64,   // in units of the last digit of the number that's printed more finely
  ulps: u64,     // in steps from one double to its neighbor
  percent: F64,  // of the number that's nearer to zero, and a little too high
}

// A decimal number as it's printed, which is `digits` times 10 to the power `place`.
pub data Printed { digits: Units?, place: i32 }

// The lowest i128 is left out, since its magnitude doesn't fit.
pub type Units = i128 where it > i128.min_value()

pub const smallest_double = 5e-324

pub fn between(low_text: [u8], low: Finite, high_text: [u8], high: Finite) -> Distance {
  require low.rank < high.rank

  claim result.ulps == high.rank - low.rank

  ulps = u64(i128(high.rank) - low.rank)
  abs = high.value - low.value
  size = max(low.value.abs(), high.value.abs())
  rel = if abs.is_finite() { abs / size } else { high.value / size - low.value / size }
  percent = percents.upper_bound(low.value, high.value)
  (some(low_printed), some(high_printed)) = (printed(low_text), printed(high_text))
    else return Distance { abs, rel, digits: F64.infinity(), ulps, percent }

  // Whole numbers are taken for counts, whose last digit wasn't rounded.
  is_count = lines.is_whole(low_text) and lines.is_whole(high_text)
  place = min(low_printed.place, high_printed.place)
  (gap, larger) = exact_gap(low_printed, high_printed, place) else {
    digits = if is_count { F64.infinity() } else { abs / F64.from_decimal(1, place) }
    return Distance { abs, rel, digits, ulps, percent }
  }

  // The printed digits are used wherever they fit. In doubles, 1.1 - 1.0 is a little over 0.1, and
  // would fail a tolerance of 0.1.
  Distance {
    abs: max(F64.from_decimal(gap, place), smallest_double),
    rel: F64(gap) / F64(larger),
    digits: if is_count { F64.infinity() } else { F64(gap) },
    ulps,
    percent,
  }
}

// Returns the gap, and the larger of the two magnitudes, in units of 10 to the power `place`.
fn exact_gap(low: Printed, high: Printed, place: i32) -> (Int, i128)? {
  low_units = try low.in_units_of(place)
  high_units = try high.in_units_of(place)
  gap = try Int.of(try high_units.checked_sub(low_units))
  (gap, max(low_units.abs(), high_units.abs()))
}

pub fn Printed.in_units_of(self, place: i32) -> Units? {
  var units = try @digits
  if units == 0 { return 0 }
  for _ in Int(place)..Int(@place) { units = try units.checked_mul(10) }
  units
}

// Returns none for a hexadecimal number, or an exponent in the billions.
fn printed(text: [u8]) -> Printed? {
  if text.has('x') or text.has('X') { return none }
  (mantissa, exponent_text) = lines.cut_exponent(text)
  exponent = if exponent_text is some(written) { try i32.of(try written.to_int()) } else { 0 }
  fraction_size = if mantissa.cut('.').1 is some(fraction) { fraction.size } else { 0 }
  Printed { digits: digits_of(mantissa), place: try i32.of(Int(exponent) - fraction_size) }
}

// Returns none if there are too many digits to fit.
pub inline fn digits_of(mantissa: [u8], radix: Int = 10) -> Units? {
  require radix is 10 | 16

  var total: i128 = 0
  for byte in mantissa {
    if byte.to_digit(radix) is some(digit) {
      total = try (try total.checked_mul(radix)).checked_add(digit)
    }
  }

  if mantissa.starts_with("-") { -total } else { total }
}
