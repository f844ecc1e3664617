import big { Integer }

fn differ(a: Str, b: Str, is_marked: Bool = false) -> Difference {
  values = doubles.read_all([a.bytes, b.bytes])
  difference(
    Number { text: a, double: values[0] },
    Number { text: b, double: values[1] },
    is_marked,
  )
}

test "other spellings of one value are equal" {
  (a, b) =
    each(("1", "1.00"), ("0.0", "-0.0"), ("nan", "-NaN"), ("inf", "+Infinity"), ("-inf", "-INF"))
  expect differ(a, b) == :equal
}

test "what isn't finite is never near anything" {
  (a, b) =
    each(("1", "nan"), ("1e308", "inf"), ("inf", "-inf"), ("1e999", "2e999"), ("1e999", "inf"))
  expect differ(a, b) == :not_finite
}

test "identifiers that share a double still differ" {
  expect differ("9007199254740992", "9007199254740993") == :equal_with_other_digits
  expect differ("9007199254740992", "9007199254740993", is_marked: true) == :other_identifier
  long = "7".repeat(100_000)
  expect differ(long + "1", long + "2", is_marked: true) == :other_identifier
  expect differ("7", each("007", "7.0", "-7"), is_marked: true) == :other_identifier
}

test "an identifier may have a sign, hexadecimal digits or a full stop" {
  (start, end) = each(("-9", ""), ("+9", ""), ("0xFa", ""), ("-0Xf", "."), ("9", "."))
  (a, b) = ("{start}00000000000000000001{end}", "{start}00000000000000000002{end}")
  expect differ(a, b) == :equal_with_other_digits and differ(a, b).passes(a, b, Tolerance {})
  expect differ(a, b, is_marked: true) == :other_identifier
}

test "one whole number is enough to make a marked pair an identifier" {
  (a, b) = each(("7", "7.0"), ("7.0", "7"), ("7", "7"))
  expect differ(a, b, is_marked: true).passes(a, b, Tolerance { abs: 1.0 }) == (a == b)
}

test "a mark leaves fractions to their tolerance" {
  expect differ("1.0", "1.1", is_marked: true).passes("1.0", "1.1", Tolerance { abs: 0.1 })
}

// Also checks that the order makes no difference.
fn is_within(a: Str, b: Str, percent: Str) -> Bool {
  tolerance = Tolerance.parse("percent={percent}")
  passes = differ(a, b).passes(a, b, tolerance)
  expect differ(b, a).passes(b, a, tolerance) == passes
  passes
}

test "a gap passes at its percent, and fails just under it, however it's spelled" {
  zeros = "0".repeat(60)
  (a, b, at_limit, under) = each<(Text, Text, Text, Text)>(
    ("100.0", "107.0", "7", "6.999999999999999"),
    ("1.0", "1.1", "10", "9.999999999999998"),
    ("1000", "1003", "0.3", "0.29999999999999993"),
    ("3", "4", "33.333333333333336", "33.33333333333333"),
    ("-2.0", "4.0", "300", "299.99999999999994"),
    ("1.0D+02", "0.107d3", "7", "6.999999999999999"),
    ("0.10-100", "0.11-100", "10", "9.999999999999998"),
    ("1.{zeros}", "1.1{zeros}", "10", "9.999999999999998"),
    ("0x64", "107", "7", "6.999999999999999"),
    ("0x1.4p-3", "0X1.6000P-3", "10", "9.999999999999998"),
    ("-1e308", "1e308", "200", "199.99999999999997"),
    ("3e-324", "9e-324", "200", "199.99999999999997"),
  )

  expect is_within(a, b, at_limit) and not is_within(a, b, under)
}

test "a gap that's over its percent by less than a double can show still fails" {
  expect not is_within("100.0", "107.{"0".repeat(each(0..60))}1", "7")
  expect not is_within("99.{"9".repeat(each(1..60))}", "107", "7")
  expect not is_within("0x64", "0x6b.00000000000000000000000000000000000001", "7")
}

test "no percent lets a number leave zero, or reach it" {
  zero = each("0", "-0.0", "0x0p99999999", "0e2000000000", "1e-999", "1e-2000000000")
  expect not is_within(zero, each("5e-324", "-1", "0x1p0"), "1e308")
}

test "numbers whose digits don't fit still pass, if they're clear of the limit" {
  expect is_within("100.{"3".repeat(60)}", "107.3", "7")
  expect is_within("0x1.5555555555555p-900", "0x1.5555555555556p-900", "1e-13")
  expect is_within("1e-30", "1e30", "1.1e62") and not is_within("1e-30", "1e30", "0.9e62")
}

type Power = Int where -300 <= it <= 250
type Places = Int where 0 <= it <= 45

// The gap is `amount / 10^places` percent, and then `nudge` more in its last digit.
test "a percent agrees with whole-number arithmetic, at its limit and to either side" (
  start: u64,
  amount: u32,
  places: Places,
  exponent: Power,
  sign: Sign,
) {
  size = Integer.from_i128(i128(start) + 1)
  base = size.mul(Integer.from_int(10).pow(places + 2))
  gap = size.mul_int(Int(amount) + 1)
  for nudge in [-1, 0, 1] {
    (a, b) = (base.decimal(), base.add(gap).add_int(nudge).decimal())
    (x, y) = ("{sign.text}{a}e{exponent - 20}", "{sign.text}{b}e{exponent - 20}")

    // Numbers that read as one double are equal, with or without a tolerance.
    if differ(x, y) is :equal { continue }
    passes = is_within(x, y, "{Int(amount) + 1}e-{places}")
    if nudge > 0 { expect not passes } else if b.size <= 38 { expect passes }
  }
}

type Digit = Int where 0 <= it <= 9
type LongExponent = Int where 100 <= it <= 999

table Sign | text: Str {
  unsigned | ""
  plus     | "+"
  minus    | "-"
}

data Fortran { sign: Sign, unit: Digit?, fraction: u32, is_small: Bool, exponent: LongExponent }

fn Fortran.text(self, letter: Str) -> Text {
  unit = @unit.map(digit => "{digit}") else ""
  exponent_sign = if @is_small { "-" } else { "+" }
  "{@sign.text}{unit}.{Int(@fraction).zero_pad(2)}{letter}{exponent_sign}{@exponent}"
}

test "a number whose exponent has lost its E is found whole, and judged as if it had one" (
  a: Fortran,
  other: Fortran,
) {
  for b in [other, Fortran { ..a, fraction: other.fraction }] {
    text = "x = {a.text("")} {b.text("")}, done"
    line = lines.split(text)[0]
    found = List.filled_by(line.number_count(), index => line.number(index).utf8_lossy())
    expect found == [a.text(""), b.text("")]
    expect differ(found[0], found[1]) == differ(a.text("E"), b.text("E"))
  }
}
