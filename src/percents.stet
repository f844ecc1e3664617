// Measures a gap in percent, and never rounds in its favor.
//
// It's a percentage of the number that's nearer to zero. That keeps the gap within the limit for
// the old number, whichever of the two that is, so swapping the reports changes nothing.
//
// A limit stands for the decimal number that its double prints as, so 0.1 is exactly a tenth.
import ./doubles { smallest_double }
import ./printed { Printed }

// 100, with enough to spare for rounding a few operations and the limit itself.
const safe_hundred = 100.0000000000002

const ten_to_the_17 = 100_000_000_000_000_000

// Returns a little more than the gap between any two numbers that read as these doubles.
pub fn upper_bound(low: F64, high: F64) -> F64 {
  size = min(low.abs(), high.abs()) - smallest_double
  if size <= 0.0 { return F64.infinity() }

  // Reading each number may have moved it by half a step.
  slack = max(low.abs(), high.abs()) * F64.epsilon() + 2.0 * smallest_double
  gap = high - low + slack
  safe_hundred * if gap.is_finite() { gap / size } else { high / size - low / size }
}

// Returns the lowest limit that two unequal numbers meet. It's none if one of them is zero, or
// their digits don't fit.
pub fn exactly(a_text: [u8], b_text: [u8]) -> F64? {
  (a, b) = (try Printed.value_of(a_text), try Printed.value_of(b_text))
  place = min(a.place, b.place)
  (x, y) = (try a.in_units_of(place), try b.in_units_of(place))
  gap = try max(x, y).checked_sub(min(x, y))
  size = min(x.abs(), y.abs())
  if gap == 0 or size == 0 { return none }
  (digits, last_place) = try ratio_rounded_up(gap, size)
  lowest_limit_from(digits, last_place + 2)
}

// Divides to 17 or 18 digits, which is all that a double prints. Returns them with the power of ten
// that the last one stands for.
fn ratio_rounded_up(gap: i128, size: i128) -> (Int, Int)? {
  require gap > 0, size > 0

  claim if result is some((digits, place)) {
    shift = place + 17
    (units, unit) = (gap * 10.power(-shift) * 10.power(17), size * 10.power(shift))
    -38 <= shift <= 38 and (digits - 1) * unit < units <= digits * unit
  }

  var top = gap, bottom = size, raised = 0, lowered = 0
  while top <= bottom / 10 {
    invariant 0 <= raised <= 38 and top == gap * 10.power(raised)
    invariant raised == 0 or top <= size

    top *= 10
    raised += 1
  }

  while bottom <= top / 10 {
    invariant 0 <= lowered <= 38 and bottom == size * 10.power(lowered)
    invariant raised == 0 or lowered == 0

    bottom *= 10
    lowered += 1
  }

  prove top == gap * 10.power(raised - lowered) and bottom == size * 10.power(lowered - raised)
  prove 10.power(17) == ten_to_the_17
  (try Int.of(try top.mul_div(ten_to_the_17, bottom, :ceiling)), lowered - raised - 17)
}

// Returns the lowest double that prints as `digits` times 10 to the power `place`, or more.
fn lowest_limit_from(digits: Int, place: Int) -> F64? {
  nearest = F64.from_decimal(digits, place)
  (shown, shown_place) = try nearest.decimal_digits()
  units =
    try Printed { digits: i128(shown), place: i32(shown_place) }.in_units_of(try i32.of(place))
  if units >= digits { nearest } else { nearest.nextafter(F64.infinity()) }
}
