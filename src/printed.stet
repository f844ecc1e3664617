// Takes a number's text apart, so that gaps can be worked out from its digits and not from doubles.
import ./lines

// A decimal number, which is `digits` times 10 to the power `place`. `digits` is none if there are
// too many to fit.
pub data Printed { digits: Units?, place: i32 }

// The lowest i128 is left out, since its magnitude doesn't fit.
pub type Units = i128 where it > i128.min_value()

// Keeps every digit, so that `place` is that of the last one. Returns none for a hexadecimal
// number, which has no such place, or an exponent in the billions.
pub fn Printed.of(text: [u8]) -> Printed? {
  if lines.is_hex(text) { return none }
  parts = try Parts.of(text)
  parts.read_decimal()
}

// Keeps only the value, which may be hexadecimal. So the zeros that end a fraction needn't fit.
pub fn Printed.value_of(text: [u8]) -> Printed? {
  var parts = try Parts.of(text)
  if parts.mantissa.has('.') { parts.mantissa = parts.mantissa.trim_end_chars("0") }
  if lines.is_hex(text) { parts.read_hex() } else { parts.read_decimal() }
}

pub fn Printed.in_units_of(self, place: i32) -> Units? {
  var units = try @digits
  if units == 0 { return 0 }
  for _ in Int(place)..Int(@place) { units = try units.checked_mul(10) }
  units
}

// The mantissa has any sign and point.
data Parts { mantissa: [u8], exponent: i32 }

fn Parts.of(text: [u8]) -> Parts? {
  (mantissa, exponent_text) = if lines.is_hex(text) {
    text.cut_in(ascii_set("pP"))
  } else {
    lines.cut_exponent(text)
  }

  exponent = if exponent_text is some(written) { try i32.of(try written.to_int()) } else { 0 }
  Parts { mantissa, exponent }
}

fn Parts.read_decimal(self) -> Printed? {
  Printed { digits: @digits(10), place: try i32.of(Int(@exponent) - @fraction_size()) }
}

fn Parts.read_hex(self) -> Printed? {
  var digits = try @digits(16)

  // Any other number soon stops fitting, however large its exponent is.
  if digits == 0 { return Printed { digits, place: 0 } }

  // To halve a number is to multiply it by 5, and move the point.
  twos = Int(@exponent) - 4 * @fraction_size()
  for _ in 0..twos.abs() {
    digits = try Units.of(try digits.checked_mul(if twos < 0 { 5 } else { 2 }))
  }

  Printed { digits, place: try i32.of(min(twos, 0)) }
}

fn Parts.fraction_size(self) -> Size {
  if @mantissa.cut('.').1 is some(fraction) { fraction.size } else { 0 }
}

// Returns none if there are too many digits to fit.
inline fn Parts.digits(self, radix: Int) -> Units? {
  require radix is 10 | 16

  var total: i128 = 0
  for byte in @mantissa {
    if byte.to_digit(radix) is some(digit) {
      total = try (try total.checked_mul(radix)).checked_add(digit)
    }
  }

  if @mantissa.starts_with("-") { -total } else { total }
}
