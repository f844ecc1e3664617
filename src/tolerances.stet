// How far apart two numbers may be, and how a user writes that.
import ./distances { Distance }
import ./lines
import ./percents

pub type Limit = F64 where it >= 0.0 and it.is_finite()

// A limit for each measure of a Distance. Unequal numbers never meet a limit of zero.
pub data Tolerance {
  abs: Limit = 0.0,
  rel: Limit = 0.0,
  digits: Limit = 0.0,
  ulps: u64 = 0,
  percent: Limit = 0.0,
}

// Whether the gap between two numbers, which are printed as `a` and `b`, meets a limit. One is
// enough, so that `abs` can cover the noise near zero that `rel` can't.
pub fn Tolerance.allows(self, distance: Distance, a: [u8], b: [u8]) -> Bool {
  // The exact percent is slow, so it's only worked out for a tolerance that needs it.
  @surely_allows(distance)
    or (@percent > 0.0 and percents.exactly(a, b) is some(needed) and needed <= @percent)
}

// The part of that rule that a Distance settles. Its percent is a little too high, so this misses a
// gap that's right at the `percent` limit.
pub fn Tolerance.surely_allows(self, distance: Distance) -> Bool {
  distance.abs <= @abs
    or distance.rel <= @rel
    or distance.digits <= @digits
    or distance.ulps <= @ulps
    or distance.percent <= @percent
}

pub spec fn Tolerance.is_as_loose_as(self, other: Tolerance) -> Bool {
  @abs >= other.abs
    and @rel >= other.rel
    and @digits >= other.digits
    and @ulps >= other.ulps
    and @percent >= other.percent
}

pub table Problem | message: Str {
  unknown_limit   | "expected limits such as abs=1e-9,rel=1e-6,digits=2,ulps=4,percent=2"
  repeated_limit  | "a limit is given twice"
  bad_limit       | "a limit has to be a finite number, 0 or more"
  bad_ulps        | "ulps has to be a whole number, 0 or more and less than 2^64"
}

// Reads limits such as "abs=1e-9,rel=1e-6".
pub fn Tolerance.parse(text: Str) -> Tolerance {
  var tolerance = Tolerance {}, seen = List<Str>()
  for setting in text.split(',') {
    (name, some(amount)) = setting.trim().cut('=') else fail Problem.unknown_limit
    if seen.has(name) { fail Problem.repeated_limit }
    seen.push(name)
    match name {
      "abs" => tolerance.abs = parse_limit(amount)
      "rel" => tolerance.rel = parse_limit(amount)
      "digits" => tolerance.digits = parse_limit(amount)
      "ulps" => tolerance.ulps = amount.to_u64() else fail Problem.bad_ulps
      "percent" => tolerance.percent = parse_percent(amount)
      else => fail Problem.unknown_limit
    }
  }

  tolerance
}

pub fn parse_limit(text: Str) -> Limit {
  amount = text.to_float() else fail Problem.bad_limit
  Limit.of(amount) else fail Problem.bad_limit
}

// A percent with more digits than a double holds is rounded down, so that it allows no more than
// was written.
fn parse_percent(text: Str) -> Limit {
  limit = parse_limit(text)
  (shown, _) = limit.decimal_digits() else panic("a limit is finite")
  written = lines.cut_exponent(text).0.replace(".", "").trim_start_chars(ascii_set("+-0"))

  // Both start at the same power of ten, unless nines were carried.
  was_raised = written < "{shown}".bytes or (shown == 1 and written.starts_with("9"))
  if was_raised { limit.nextafter(0.0) } else { limit }
}
