import ./lines
import ./percents

test "failures come worst first, and a group needs its widest gap by each measure" {
  before = lines.split("a 1.000e3\na 1.0\nb 5\na 7.00\nc 2")
  after = lines.split("a 1010\na 2.0\nb nan\na 7.01\nc 4")
  compared = Comparison.of(before, after, [])
  verdict = judge(compared, [Rule.parse("abs=0.01")])
  expect not verdict.is_match
  expect verdict.failures.map(failure => failure.before.line_number) == [3, 5, 2, 1]

  failing = failing_groups(verdict.failures)
  expect failing.map(entry => entry.failure_count) == [1, 1, 2]
  expect failing[0].widest is none
  expect failing[2].widest == Distance {
    abs: 10.0,
    rel: 0.5,
    digits: 10.0,
    ulps: 1 << 52,
    percent: percents.upper_bound(1.0, 2.0),
  }
}

test "no tolerance excuses an unpaired line" {
  (before, after) = (lines.split("a 1"), lines.split(each("b 1", "", "a 1\na 1")))
  expect not judge(Comparison.of(before, after, []), [Rule.parse("rel=2")]).is_match
}
