import big { Integer }
import server/scenarios { CommandResult, run_command, write_file }
import ./commands { expect_differences, with_reports }
import ./pairs { differ }
import ./samples { Sign }
import ./tolerances { Tolerance }

test "the bound is just over the gap, in percent of the number that's nearer to zero" {
  (low, high, exact) = each(
    (100.0, 107.0, 7.0),
    (-107.0, -100.0, 7.0),
    (-2.0, 4.0, 300.0),
    (-F64.max_value(), F64.max_value(), 200.0),
  )

  expect exact < upper_bound(low, high) < exact + 1e-11
}

test "zero leaves no room" {
  (low, high) = each((0.0, 5e-324), (-0.0, 1.0), (-1.0, 0.0))
  expect upper_bound(low, high) == F64.infinity()
}

// Judging one pair of numbers.

// Also checks that the order makes no difference.
fn is_within(a: Str, b: Str, percent: Str) -> Bool {
  tolerance = Tolerance.parse("percent={percent}")
  passes = differ(a, b).passes(a, b, tolerance)
  expect differ(b, a).passes(b, a, tolerance) == passes
  passes
}

test "a gap passes at its percent, and fails just under it, however it's spelled" {
  zeros = "0".repeat(60)
  (a, b, at_limit, under) = each<(Text, Text, Text, Text)>(
    ("100.0", "107.0", "7", "6.999999999999999"),
    ("1.0", "1.1", "10", "9.999999999999998"),
    ("1000", "1003", "0.3", "0.29999999999999993"),
    ("3", "4", "33.333333333333336", "33.33333333333333"),
    ("-2.0", "4.0", "300", "299.99999999999994"),
    ("1.0D+02", "0.107d3", "7", "6.999999999999999"),
    ("0.10-100", "0.11-100", "10", "9.999999999999998"),
    ("1.{zeros}", "1.1{zeros}", "10", "9.999999999999998"),
    ("0x64", "107", "7", "6.999999999999999"),
    ("0x1.4p-3", "0X1.6000P-3", "10", "9.999999999999998"),
    ("-1e308", "1e308", "200", "199.99999999999997"),
    ("3e-324", "9e-324", "200", "199.99999999999997"),
  )

  expect is_within(a, b, at_limit) and not is_within(a, b, under)
}

test "a gap that's over its percent by less than a double can show still fails" {
  expect not is_within("100.0", "107.{"0".repeat(each(0..60))}1", "7")
  expect not is_within("99.{"9".repeat(each(1..60))}", "107", "7")
  expect not is_within("0x64", "0x6b.00000000000000000000000000000000000001", "7")
}

test "no percent lets a number leave zero, or reach it" {
  zero = each("0", "-0.0", "0x0p99999999", "0e2000000000", "1e-999", "1e-2000000000")
  expect not is_within(zero, each("5e-324", "-1", "0x1p0"), "1e308")
}

test "numbers whose digits don't fit still pass, if they're clear of the limit" {
  expect is_within("100.{"3".repeat(60)}", "107.3", "7")
  expect is_within("0x1.5555555555555p-900", "0x1.5555555555556p-900", "1e-13")
  expect is_within("1e-30", "1e30", "1.1e62") and not is_within("1e-30", "1e30", "0.9e62")
}

type Power = Int where -300 <= it <= 250
type Places = Int where 0 <= it <= 45

// The gap is `amount / 10^places` percent, and then `nudge` more in its last digit.
test "a percent agrees with whole-number arithmetic, at its limit and to either side" (
  start: u64,
  amount: u32,
  places: Places,
  exponent: Power,
  sign: Sign,
) {
  size = Integer.from_i128(i128(start) + 1)
  base = size.mul(Integer.from_int(10).pow(places + 2))
  gap = size.mul_int(Int(amount) + 1)
  for nudge in [-1, 0, 1] {
    (a, b) = (base.decimal(), base.add(gap).add_int(nudge).decimal())
    (x, y) = ("{sign.text}{a}e{exponent - 20}", "{sign.text}{b}e{exponent - 20}")

    // Numbers that read as one double are equal, with or without a tolerance.
    if differ(x, y) is :equal { continue }
    passes = is_within(x, y, "{Int(amount) + 1}e-{places}")
    if nudge > 0 { expect not passes } else if b.size <= 38 { expect passes }
  }
}

// The whole command.

test "a gap that's exactly at its percent passes" with scenarios {
  before = "flux = 100.0\nshift = -2.00\ndose = 1.5E-08\n"
  after = "flux = 107.0\nshift = -1.95\ndose = 1.6E-08\n"
  with_reports(before, after, () => {
    expect run_command("{each("old new", "new old")} --tol percent=7") == CommandResult {
      stdout: "MATCH: 3 numbers compared, 3 tolerated, 0 failed, 0 lines unpaired\n",
    }
  })
}

test "a gap that's within the percent of only one number fails in either order" with scenarios {
  with_reports("flux = 100.0", "flux = 93.1", () => {
    files = each("old new", "new old")
    expect run_command("{files} --tol percent=7").exit_code == 1
    expect run_command("{files} --tol percent=7.5").exit_code == 0
  })
}

test "a percent applies to a number however it's spelled" with scenarios {
  before = "a = 0x1.9p6\nb = 1.0D+02\nc = 1.{"0".repeat(50)}\nd = 8.0\n"
  after = "a = 125.0\nb = 0.125d3\nc = 1.25\nd = 6.0\n"
  stdout = """
    Numbers that differ, worst first:
    lines  rel   abs  number
    4:4    0.25  2    d@1: 8.0 -> 6.0

    To pass, a group needs its tolerance with any one limit raised to:
    group  failures  tolerance   abs  rel   digits  ulps
    d@1    1         percent=25  2    0.25  20      2251799813685248

    DIFFER: 4 numbers compared, 3 tolerated, 1 failed, 0 lines unpaired

    """
  expect_differences(before, after, "--tol percent=25", stdout)
}

test "a failing group shows its percent, and the tables gain no column" with scenarios {
  stdout = """
    Numbers that differ, worst first:
    lines  rel    abs  number
    1:1    0.048  10   flux@1: 200.0 -> 210.0

    To pass, a group needs its tolerance with any one limit raised to:
    group   failures  tolerance  abs  rel    digits  ulps
    flux@1  1         percent=2  10   0.048  100     351843720888320

    DIFFER: 2 numbers compared, 1 tolerated, 1 failed, 0 lines unpaired

    """
  (before, after) = ("flux = 200.0\nmass = 4.00\n", "flux = 210.0\nmass = 4.04\n")
  expect_differences(before, after, "--tol percent=2", stdout)
}

test "an old value of zero needs abs beside percent" with scenarios {
  before = "drift = 0.0\nleak = 0.0\nmass = 4.0\n"
  after = "drift = 3.0e-15\nleak = 0.5\nmass = 4.1\n"
  stdout = """
    Numbers that differ, worst first:
    lines  rel  abs  number
    2:2    1    0.5  leak@1: 0.0 -> 0.5

    To pass, a group needs its tolerance with any one limit raised to:
    group   failures  tolerance            abs  rel  digits  ulps
    leak@1  1         abs=1e-12,percent=5  0.5  1    5       4602678819172646912

    DIFFER: 3 numbers compared, 2 tolerated, 1 failed, 0 lines unpaired

    """
  expect_differences(before, after, "--tol percent=5,abs=1e-12", stdout)
}

test "a percent over 100 allows a change of sign, but no infinity" with scenarios {
  before = "tilt = 2.0\ngain = 1.0\nflux = 2.0\n"
  after = "tilt = -2.0\ngain = 3.0\nflux = inf\n"
  stdout = """
    Numbers that differ, worst first:
    lines  rel         abs  number
    3:3    not finite  -    flux@1: 2.0 -> inf

    To pass, a group needs its tolerance with any one limit raised to:
    group   failures  tolerance    abs  rel  digits  ulps
    flux@1  1         percent=250  -    -    -       -

    DIFFER: 3 numbers compared, 2 tolerated, 1 failed, 0 lines unpaired

    """
  expect_differences(before, after, "--tol percent=250", stdout)
}

test "a whole number that passes by percent gets a warning" with scenarios {
  with_reports("atoms = 4000\n", "atoms = 4001\n", () => {
    expect run_command("old new --tol percent=1") == CommandResult {
      stdout: "MATCH: 1 number compared, 1 tolerated, 0 failed, 0 lines unpaired\n",
      stderr: "numcmp: warning: changed whole numbers passed: 1, first atoms@1 at 1:1\n",
    }
  })
}

test "a rules file can give a percent, which excuses no identifier" with scenarios {
  stdout = """
    Numbers that differ, worst first:
    lines  rel         abs  number
    2:2    identifier  -    job@1: 1000 -> 1001
    2:2    0.2         0.5  dose@3: 2.0 -> 2.5

    To pass, a group needs its tolerance with any one limit raised to:
    group   failures  tolerance    abs  rel  digits  ulps
    job@1   1         percent=30   -    -    -       -
    dose@3  1         percent=0.5  0.5  0.2  5       1125899906842624

    DIFFER: 3 numbers compared, 1 tolerated, 2 failed, 0 lines unpaired

    """
  with_reports("job flux dose\n1000 50.0 2.0\n", "job flux dose\n1001 50.2 2.5\n", () => {
    write_file("accept.rules", "id job\ntol percent=30\ntol dose:percent=0.5\n")
    expect run_command("old new --rules accept.rules") == CommandResult { exit_code: 1, stdout }
  })
}

test "a percent sign in a rules file is refused" with scenarios {
  with_reports("flux = 2.0\n", "flux = 2.0\n", () => {
    write_file("accept.rules", "tol percent=1\ntol flux:percent=2%\n")
    expect run_command("old new --rules accept.rules") == CommandResult {
      exit_code: 2,
      stderr: "numcmp: accept.rules:2: --tol flux:percent=2%: "
        + "a limit has to be a finite number, 0 or more\n",
    }
  })
}

test "the help and the message for an unknown limit name percent" with scenarios {
  with_reports("", "", () => {
    expect run_command("--help").stdout.contains("percent=X")
    expect run_command("old new --tol pct=2").stderr.contains("percent=2")
  })
}
