import server/scenarios { run_command }
import ./commands { expect_differences, with_reports }
import ./doubles

fn distance(low_text: Str, high_text: Str) -> Distance {
  [:finite(low), :finite(high)] = doubles.read_all([low_text.bytes, high_text.bytes]) else {
    panic("a number isn't finite")
  }

  between(low_text, low, high_text, high)
}

test "a gap is what it looks like on the page" {
  expect distance("1.0", "1.1").abs == 0.1
  expect distance("0.7", "1.0").rel == 0.3
  expect distance("-4", "-3").rel == 0.25
  expect distance("-1", "1").rel == 2.0
  expect distance("0", "1e-300").rel == 1.0
}

test "last digits are counted in the number that's printed more finely" {
  expect distance("1.234", "1.236").digits == 2.0
  expect distance("9.999E+02", "1.000D+03").digits == 1.0
  expect distance("1.4999999", "1.5").digits == 1.0
  expect distance("1", "1.875").digits == 875.0
  expect distance("0.10000000000000001", "0.10000000000000002").digits == 1.0
  expect distance("9.999999999999999778e-01", "1.000000000000000222e+00").digits == 2442.0
}

const from_one_to_two = Distance {
  abs: 1.0,
  rel: 0.5,
  digits: F64.infinity(),
  ulps: 1 << 52,
  percent: percents.upper_bound(1.0, 2.0),
}

test "two whole numbers have no last digit, but have the other measures" {
  expect distance("1", each("2", "2.")) == from_one_to_two
  expect distance("1", "9".repeat(50)).digits == F64.infinity()
}

test "a last digit's tolerance doesn't hide a changed count" with scenarios {
  stdout = """
    Numbers that differ, worst first:
    lines  rel  abs  number
    1:1    1    1    errors@1: 0 -> 1

    To pass, a group needs its tolerance with any one limit raised to:
    group     failures  tolerance  abs  rel  digits  ulps
    errors@1  1         digits=1   1    1    -       4607182418800017408

    DIFFER: 2 numbers compared, 1 tolerated, 1 failed, 0 lines unpaired

    """
  expect_differences("errors 0\nmass 2.00\n", "errors 1\nmass 2.01\n", "--tol digits=1", stdout)
}

test "a last digit's tolerance doesn't hide a million" with scenarios {
  with_reports("1,234,567.89", "2,234,567.89", () => {
    expect run_command("old new --tol digits=1").exit_code == 1
  })
}

type Whole = Int where -100_000 <= it <= 100_000
type Step = Int where 1 <= it <= 100_000
type Exponent = Int where -200 <= it <= 200
type Zeros = Int where 0 <= it <= 45

fn is_near(found: F64, exact: F64) -> Bool { (found - exact).abs() <= exact * 1e-9 }

// Zeros after the point change no value. Enough of them overflow the printed digits, and leave the
// gap to doubles.
test "a gap agrees with whole-number arithmetic, however it's spelled" (
  low: Whole,
  step: Step,
  exponent: Exponent,
  zeros: Zeros,
) {
  high = low + step
  for letter in ["e", "E", "d", "D"] {
    for padding in [zeros, 45] {
      gap = distance("{low}.{letter}{exponent}", "{high}.{"0".repeat(padding)}{letter}{exponent}")
      expect is_near(gap.abs, F64.from_decimal(step, exponent))
      expect is_near(gap.rel, F64(step) / F64(max(low.abs(), high.abs())))
      expect is_near(gap.digits, F64.from_decimal(step, padding))
    }
  }
}

test "steps are counted across zero" { expect distance("-5e-324", "5e-324").ulps == 2 }

test "ulps counts the steps from one double to its neighbor" with scenarios {
  before = "x = 1.0\ny = 1.0\n"
  after = "x = 1.0000000000000004\ny = 1.0000000000000007\n"
  stdout = """
    Numbers that differ, worst first:
    lines  rel    abs    number
    2:2    7e-16  7e-16  y@1: 1.0 -> 1.0000000000000007

    To pass, a group needs its tolerance with any one limit raised to:
    group  failures  tolerance  abs    rel    digits  ulps
    y@1    1         ulps=2     7e-16  7e-16  7       3

    DIFFER: 2 numbers compared, 1 tolerated, 1 failed, 0 lines unpaired

    """
  expect_differences(before, after, "--tol ulps=2", stdout)
}

test "a hexadecimal number has no last digit" {
  expect distance(each("0x1p0", "0X1P0", "0X1"), "2") == from_one_to_two
}

test "extreme numbers are measured" {
  widest = distance("-1.7976931348623157e308", "0x1.fffffffffffffp1023")
  expect widest.abs == F64.infinity() and widest.rel == 2.0 and widest.ulps == 0xffdf_ffff_ffff_fffe
  expect distance("1e-300", "1e300").abs == 1e300
  expect distance("1." + "0".repeat(60), "1.5").abs == 0.5
  expect distance(each("0e2000000000", "1e-2000000000", "0e99999999999999999999"), "1").abs == 1.0
  expect distance("2.4703282292062327e-324", "2.4703282292062328e-324").abs > 0.0
}
