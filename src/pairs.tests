import ./samples { Sign }

pub fn differ(a: Str, b: Str, is_marked: Bool = false) -> Difference {
  values = doubles.read_all([a.bytes, b.bytes])
  difference(
    Number { text: a, double: values[0] },
    Number { text: b, double: values[1] },
    is_marked,
  )
}

test "other spellings of one value are equal" {
  (a, b) =
    each(("1", "1.00"), ("0.0", "-0.0"), ("nan", "-NaN"), ("inf", "+Infinity"), ("-inf", "-INF"))
  expect differ(a, b) == :equal
}

test "what isn't finite is never near anything" {
  (a, b) =
    each(("1", "nan"), ("1e308", "inf"), ("inf", "-inf"), ("1e999", "2e999"), ("1e999", "inf"))
  expect differ(a, b) == :not_finite
}

test "identifiers that share a double still differ" {
  expect differ("9007199254740992", "9007199254740993") == :equal_with_other_digits
  expect differ("9007199254740992", "9007199254740993", is_marked: true) == :other_identifier
  long = "7".repeat(100_000)
  expect differ(long + "1", long + "2", is_marked: true) == :other_identifier
  expect differ("7", each("007", "7.0", "-7"), is_marked: true) == :other_identifier
}

test "an identifier may have a sign, hexadecimal digits or a full stop" {
  (start, end) = each(("-9", ""), ("+9", ""), ("0xFa", ""), ("-0Xf", "."), ("9", "."))
  (a, b) = ("{start}00000000000000000001{end}", "{start}00000000000000000002{end}")
  expect differ(a, b) == :equal_with_other_digits and differ(a, b).passes(a, b, Tolerance {})
  expect differ(a, b, is_marked: true) == :other_identifier
}

test "one whole number is enough to make a marked pair an identifier" {
  (a, b) = each(("7", "7.0"), ("7.0", "7"), ("7", "7"))
  expect differ(a, b, is_marked: true).passes(a, b, Tolerance { abs: 1.0 }) == (a == b)
}

test "a mark leaves fractions to their tolerance" {
  expect differ("1.0", "1.1", is_marked: true).passes("1.0", "1.1", Tolerance { abs: 0.1 })
}

type Digit = Int where 0 <= it <= 9
type LongExponent = Int where 100 <= it <= 999

data Fortran { sign: Sign, unit: Digit?, fraction: u32, is_small: Bool, exponent: LongExponent }

fn Fortran.text(self, letter: Str) -> Text {
  unit = @unit.map(digit => "{digit}") else ""
  exponent_sign = if @is_small { "-" } else { "+" }
  "{@sign.text}{unit}.{Int(@fraction).zero_pad(2)}{letter}{exponent_sign}{@exponent}"
}

test "a number whose exponent has lost its E is found whole, and judged as if it had one" (
  a: Fortran,
  other: Fortran,
) {
  for b in [other, Fortran { ..a, fraction: other.fraction }] {
    text = "x = {a.text("")} {b.text("")}, done"
    line = lines.split(text)[0]
    found = List.filled_by(line.number_count(), index => line.number(index).utf8_lossy())
    expect found == [a.text(""), b.text("")]
    expect differ(found[0], found[1]) == differ(a.text("E"), b.text("E"))
  }
}
