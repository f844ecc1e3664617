import server/scenarios
import ./commands { expect_differences }

pub fn differ(a: Str, b: Str, is_marked: Bool = false) -> Difference {
  values = doubles.read_all([a.bytes, b.bytes])
  difference(
    Number { text: a, double: values[0] },
    Number { text: b, double: values[1] },
    is_marked,
  )
}

test "other spellings of one value are equal" {
  (a, b) =
    each(("1", "1.00"), ("0.0", "-0.0"), ("nan", "-NaN"), ("inf", "+Infinity"), ("-inf", "-INF"))
  expect differ(a, b) == :equal
}

test "what isn't finite is never near anything" {
  (a, b) =
    each(("1", "nan"), ("1e308", "inf"), ("inf", "-inf"), ("1e999", "2e999"), ("1e999", "inf"))
  expect differ(a, b) == :not_finite
}

test "a number may change its spelling, but an infinity may not change its sign" with scenarios {
  before = "a = 0x1.8p1\nb = 1.5D+03\nc = nan\nd = -0.0\ne = inf\n"
  after = "a = 3.0\nb = 1500.0\nc = -NaN\nd = 1e-999\ne = -inf\n"
  stdout = """
    Numbers that differ, worst first:
    lines  rel         abs  number
    5:5    not finite  -    e@1: inf -> -inf

    To pass, a group needs its tolerance with any one limit raised to:
    group  failures  tolerance  abs  rel  digits  ulps
    e@1    1         none       -    -    -       -

    DIFFER: 5 numbers compared, 0 tolerated, 1 failed, 0 lines unpaired

    """
  expect_differences(before, after, "", stdout)
}

test "identifiers that share a double still differ" {
  expect differ("9007199254740992", "9007199254740993") == :equal_with_other_digits
  expect differ("9007199254740992", "9007199254740993", is_marked: true) == :other_identifier
  long = "7".repeat(100_000)
  expect differ(long + "1", long + "2", is_marked: true) == :other_identifier
  expect differ("7", each("007", "7.0", "-7"), is_marked: true) == :other_identifier
}

test "an identifier may have a sign, hexadecimal digits or a full stop" {
  (start, end) = each(("-9", ""), ("+9", ""), ("0xFa", ""), ("-0Xf", "."), ("9", "."))
  (a, b) = ("{start}00000000000000000001{end}", "{start}00000000000000000002{end}")
  expect differ(a, b) == :equal_with_other_digits and differ(a, b).passes(a, b, Tolerance {})
  expect differ(a, b, is_marked: true) == :other_identifier
}

test "one whole number is enough to make a marked pair an identifier" {
  (a, b) = each(("7", "7.0"), ("7.0", "7"), ("7", "7"))
  expect differ(a, b, is_marked: true).passes(a, b, Tolerance { abs: 1.0 }) == (a == b)
}

test "a mark leaves fractions to their tolerance" {
  expect differ("1.0", "1.1", is_marked: true).passes("1.0", "1.1", Tolerance { abs: 0.1 })
}
