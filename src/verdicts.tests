import server/scenarios { CommandResult, run_command }
import ./commands { failing_lines, table_rows, with_reports }
import ./lines
import ./percents

test "failures come worst first, and a group needs its widest gap by each measure" {
  before = lines.split("a 1.000e3\na 1.0\nb 5\na 7.00\nc 2")
  after = lines.split("a 1010\na 2.0\nb nan\na 7.01\nc 4")
  compared = Comparison.of(before, after, [])
  verdict = judge(compared, [Rule.parse("abs=0.01")])
  expect not verdict.is_match
  expect verdict.failures.map(failure => failure.before.line_number) == [3, 5, 2, 1]

  failing = failing_groups(verdict.failures)
  expect failing.map(entry => entry.failure_count) == [1, 1, 2]
  expect failing[0].widest is none
  expect failing[2].widest == Distance {
    abs: 10.0,
    rel: 0.5,
    digits: 10.0,
    ulps: 1 << 52,
    percent: percents.upper_bound(1.0, 2.0),
  }
}

test "no tolerance excuses an unpaired line" {
  (before, after) = (lines.split("a 1"), lines.split(each("b 1", "", "a 1\na 1")))
  expect not judge(Comparison.of(before, after, []), [Rule.parse("rel=2")]).is_match
}

// Which numbers fail, and what each group needs.

type Name = energy | mass | job
type Hundredths = Int where -300 <= it <= 300
type Drift = Int where -4 <= it <= 4
type Slack = Int where 0 <= it <= 4

// A line that's in both reports, with a number that moves by `drift` hundredths.
data Row { name: Name, amount: Hundredths, drift: Drift }

// `abs` and `rel` are in hundredths.
data Limits { abs: Slack, rel: Slack, digits: Slack, percent: Slack }

fn Limits.text(self) -> Text {
  "abs={@abs}e-2,rel={@rel}e-2,digits={@digits},percent={@percent}"
}

fn row_text(name: Name, amount: Int) -> Text {
  if name is :job { return "job {"9".repeat(30)}{amount + 1000}\n" }
  sign = if amount < 0 { "-" } else { " " }
  "{name.name} ={sign}{amount.abs() / 100}.{(amount.abs() % 100).zero_pad(2)}\n"
}

fn with_rows(rows: [Row], scene: fn()) {
  before = rows.map(row => row_text(row.name, row.amount)).join("")
  after = rows.map(row => row_text(row.name, row.amount + row.drift)).join("")
  with_reports(before, after, scene)
}

// The model uses only whole numbers, so it has no rounding to share with the program.
fn model_passes(row: Row, limits: Limits) -> Bool {
  gap = row.drift.abs()
  if row.name is :job { return gap == 0 }
  size = max(row.amount.abs(), (row.amount + row.drift).abs())

  // The percent has to hold whichever report is the old one.
  is_within_percent = [row.amount, row.amount + row.drift].all(
    old_amount => gap * 100 <= limits.percent * old_amount.abs()
  )
  gap <= limits.abs or gap <= limits.digits or gap * 100 <= limits.rel * size or is_within_percent
}

test "the same numbers fail as in a plain model, in either order" (
  rows: List<Row>,
  usual: Limits,
  for_mass: Limits,
) with scenarios {
  var expected = List<Text>()
  for index, row in rows {
    limits = if row.name is :mass { for_mass } else { usual }
    if not model_passes(row, limits) { expected.push("{index + 1}:{index + 1}") }
  }

  // If one job takes the number that another gave up, the rows may be lined up by that.
  renumbered = rows.filter(row => row.name is :job and row.drift != 0)
  has_moved_job = renumbered.any(a => renumbered.any(b => a.amount + a.drift == b.amount))
  with_rows(rows, () => {
    for files in ["old new", "new old"] {
      ran = run_command("{files} -t mass:{for_mass.text()} -t {usual.text()} -i job")
      if not has_moved_job or ran.stdout.ends_with(" 0 lines unpaired\n") {
        expect failing_lines(ran.stdout) == expected.sorted()
      }

      expect ran.exit_code == if expected.is_empty() { 0 } else { 1 }
    }
  })
}

test "giving each group what it's said to need makes it pass" (rows: List<Row>) with scenarios {
  with_rows(rows, () => {
    needs = table_rows(run_command("old new -t abs=0.01").stdout, "To pass")

    // Only the jobs are whole, so only they are offered no digits, and take abs in its place.
    expect needs.all(row => (row[5] == "-") == (row[0] == "job@1"))
    for at, limit in ["abs", "abs=0.01,rel", "abs=0.01,digits", "abs=0.01,ulps"] {
      advice = needs
        .map(row => {
          if row[0] == "job@1" and at == 2 { return " -t job@1:abs={row[3]}" }
          " -t {row[0]}:{limit}={row[3 + at]}"
        })
        .join("")

      expect run_command("old new -t abs=0.01{advice}").exit_code == 0
    }
  })
}

test "one group's advice can't undo another's, whatever bytes their labels have" with scenarios {
  endings: List<[u8]> = [[0xe1], [0xe2], [0x1b], "y", "\u{fffd}", "\u{200e}"]
  (first, second) = (endings[each(0..6)], endings[each(0..6)])
  before = concat(["x", first, " 1\nx", second, " 1"])
  after = concat(["x", first, " 9\nx", second, " 2"])
  with_reports(before, after, () => {
    needs = table_rows(run_command("old new").stdout, "To pass")
    advice = needs.map(row => " -t {row[0]}:abs={row[3]}").join("")
    expect run_command("old new{advice}").exit_code == 0
  })
}

// The warning of changed whole numbers.

test "a changed job in a row that has lost its names gets a warning" with scenarios {
  top = "name job energy\nann 1 2.0\nwarning: slow\nbob"
  with_reports("{top} 90071992547409920001 2.0\n", "{top} 90071992547409920002 2.0\n", () => {
    expect run_command("old new{each(" --id job", "")}") == CommandResult {
      stdout: "MATCH: 4 numbers compared, 0 tolerated, 0 failed, 0 lines unpaired\n",
      stderr: "numcmp: warning: changed whole numbers passed: 1, first bob@1 at 4:4\n",
    }
  })
}

// `is_recount` says whether both numbers are whole, and have other digits or another value.
table Edit     | before: Str            | after: Str             | is_recount: Bool | gap_in_doubles: Int {
  same         | "7"                    | "7"                    | false            | 0
  by_one       | "7"                    | "8"                    | true             | 1
  by_many      | "7"                    | "70"                   | true             | 63
  negated      | "1"                    | "-1"                   | true             | 2
  long         | "90071992547409920001" | "90071992547409920002" | true             | 0
  long_hex     | "0xf0000000000000000a" | "0xf0000000000000000b" | true             | 0
  zero_padded  | "7"                    | "007"                  | true             | 0
  signed       | "7"                    | "+7"                   | false            | 0
  stopped      | "7"                    | "7."                   | false            | 0
  upper_case   | "0xff"                 | "0XFF"                 | false            | 0
  one_fraction | "7"                    | "8.0"                  | false            | 1
  fractions    | "7.5"                  | "8.5"                  | false            | 1
}

test "each changed whole number that passes is counted, unless a selector gave its tolerance" (
  edits: List<(Name, Edit)>,
  usual: Slack?,
  for_mass: Slack?,
  for_column: Slack?,
  marks_jobs: Bool,
) with scenarios {
  var options = if marks_jobs { " -i job" } else { "" }
  for (selector, slack) in [("mass:", for_mass), ("@1:", for_column), ("", usual)] {
    if slack is some(limit) { options.add(" -t {selector}abs={limit}") }
  }

  // Each selector has a number to select, and the blank line sets the line numbers apart.
  var before = "mass 0\njob 0\n", after = "\nmass 0\njob 0\n", passed = List<Text>()
  for at, (name, change) in edits {
    before.add("{name.name} {change.before}\n")
    after.add("{name.name} {change.after}\n")
    is_chosen = for_column is not none or (name is :mass and for_mass is not none)
    if is_chosen or (name is :job and marks_jobs) { continue }
    if change.is_recount and change.gap_in_doubles <= (usual else 0) {
      passed.push("{name.name}@1 at {at + 3}:{at + 4}")
    }
  }

  expected = passed.first().map(first => {
    "numcmp: warning: changed whole numbers passed: {passed.size}, first {first}\n"
  })

  with_reports(before, after, () => {
    expect run_command("old new{options}").stderr == (expected else "")
  })
}
