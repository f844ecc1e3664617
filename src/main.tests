// Tests the command's frame. A rule's tests are beside its module, even those that run main.
import server/scenarios { CommandResult, run_command, write_file }
import ./commands { failing_lines, table_rows, with_reports }

const demo_old: [u8] = embed "../demo/old.txt"
const demo_new: [u8] = embed "../demo/new.txt"
const demo_output: [u8] = embed "../demo/output.txt"

test "the README's example" with scenarios {
  with_reports(demo_old, demo_new, () => {
    expect run_command("old new --tol digits=1 --tol drift:abs=1e-12 --id job")
      == CommandResult { exit_code: 1, stdout: demo_output.utf8_lossy() }
  })
}

test "a match prints one line, and a selector that selects nothing gets a warning" with scenarios {
  with_reports("x = 1.0", "x = 1.1", () => {
    expect run_command("old new -t @1:abs=0.1 -t y:abs=0 -i z") == CommandResult {
      stdout: "MATCH: 1 number compared, 1 tolerated, 0 failed, 0 lines unpaired\n",
      stderr: "numcmp: warning: --tol y:abs=0 selects no number\n"
        + "numcmp: warning: --id z selects no number\n",
    }
  })
}

test "--top shortens the lists, but not the verdict or what a group needs" with scenarios {
  with_reports("a\u{1b}\nb\nx 100\nx 1", "x 110\nx 2", () => {
    stdout = """
      Lines only in the old report:
      1: a\u{fffd}
      ... and 1 more

      Numbers that differ, worst first:
      lines  rel  abs  number
      4:2    0.5  1    x@1: 1 -> 2
      ... and 1 more

      To pass, a group needs its tolerance with any one limit raised to:
      group  failures  tolerance  abs  rel  digits  ulps
      x@1    2         none       10   0.5  -       4503599627370496

      DIFFER: 2 numbers compared, 0 tolerated, 2 failed, 2 lines unpaired

      """
    expect run_command("old new --top 1") == CommandResult { exit_code: 1, stdout }
    expect run_command("old new --top 0").stdout.starts_with("To pass")
  })
}

test "trouble exits with 2, and gives no verdict" with scenarios {
  (arguments, message) = each(
    ("old gone", `"gone": no such file or folder`),
    ("old new -t abs=-1", "--tol abs=-1: a limit has to be a finite number, 0 or more"),
    ("old new -t :abs=1", "--tol :abs=1: expected LABEL"),
    ("old new -i @0", "--id @0: expected LABEL"),
    ("old new --ignore @0", "--ignore @0: expected LABEL"),
    ("old new --skip ''", "--skip '': a pattern can't be empty"),
    ("old new --skip-block 'a => '", "--skip-block 'a => ': a pattern can't be empty"),
    ("old new --rules gone", `"gone": no such file or folder`),
    ("old", "too few arguments"),
  )

  with_reports("", "", () => {
    ran = run_command(arguments)
    expect ran.exit_code == 2 and ran.stdout == "" and ran.stderr.contains(message)
  })
}

test "a changed job in a row that has lost its names gets a warning" with scenarios {
  top = "name job energy\nann 1 2.0\nwarning: slow\nbob"
  with_reports("{top} 90071992547409920001 2.0\n", "{top} 90071992547409920002 2.0\n", () => {
    expect run_command("old new{each(" --id job", "")}") == CommandResult {
      stdout: "MATCH: 4 numbers compared, 0 tolerated, 0 failed, 0 lines unpaired\n",
      stderr: "numcmp: warning: changed whole numbers passed: 1, first bob@1 at 4:4\n",
    }
  })
}

type Name = energy | mass | job
type Hundredths = Int where -300 <= it <= 300
type Drift = Int where -4 <= it <= 4
type Slack = Int where 0 <= it <= 4

// A line that's in both reports, with a number that moves by `drift` hundredths.
data Row { name: Name, amount: Hundredths, drift: Drift }

// `abs` and `rel` are in hundredths.
data Limits { abs: Slack, rel: Slack, digits: Slack, percent: Slack }

fn Limits.text(self) -> Text {
  "abs={@abs}e-2,rel={@rel}e-2,digits={@digits},percent={@percent}"
}

fn row_text(name: Name, amount: Int) -> Text {
  if name is :job { return "job {"9".repeat(30)}{amount + 1000}\n" }
  sign = if amount < 0 { "-" } else { " " }
  "{name.name} ={sign}{amount.abs() / 100}.{(amount.abs() % 100).zero_pad(2)}\n"
}

fn with_rows(rows: [Row], scene: fn()) {
  before = rows.map(row => row_text(row.name, row.amount)).join("")
  after = rows.map(row => row_text(row.name, row.amount + row.drift)).join("")
  with_reports(before, after, scene)
}

// The model uses only whole numbers, so it has no rounding to share with the program.
fn model_passes(row: Row, limits: Limits) -> Bool {
  gap = row.drift.abs()
  if row.name is :job { return gap == 0 }
  size = max(row.amount.abs(), (row.amount + row.drift).abs())

  // The percent has to hold whichever report is the old one.
  is_within_percent = [row.amount, row.amount + row.drift].all(
    old_amount => gap * 100 <= limits.percent * old_amount.abs()
  )
  gap <= limits.abs or gap <= limits.digits or gap * 100 <= limits.rel * size or is_within_percent
}

test "the same numbers fail as in a plain model, in either order" (
  rows: List<Row>,
  usual: Limits,
  for_mass: Limits,
) with scenarios {
  var expected = List<Text>()
  for index, row in rows {
    limits = if row.name is :mass { for_mass } else { usual }
    if not model_passes(row, limits) { expected.push("{index + 1}:{index + 1}") }
  }

  // If one job takes the number that another gave up, the rows may be lined up by that.
  renumbered = rows.filter(row => row.name is :job and row.drift != 0)
  has_moved_job = renumbered.any(a => renumbered.any(b => a.amount + a.drift == b.amount))
  with_rows(rows, () => {
    for files in ["old new", "new old"] {
      ran = run_command("{files} -t mass:{for_mass.text()} -t {usual.text()} -i job")
      if not has_moved_job or ran.stdout.ends_with(" 0 lines unpaired\n") {
        expect failing_lines(ran.stdout) == expected.sorted()
      }

      expect ran.exit_code == if expected.is_empty() { 0 } else { 1 }
    }
  })
}

test "giving each group what it's said to need makes it pass" (rows: List<Row>) with scenarios {
  with_rows(rows, () => {
    needs = table_rows(run_command("old new -t abs=0.01").stdout, "To pass")

    // Only the jobs are whole, so only they are offered no digits, and take abs in its place.
    expect needs.all(row => (row[5] == "-") == (row[0] == "job@1"))
    for at, limit in ["abs", "abs=0.01,rel", "abs=0.01,digits", "abs=0.01,ulps"] {
      advice = needs
        .map(row => {
          if row[0] == "job@1" and at == 2 { return " -t job@1:abs={row[3]}" }
          " -t {row[0]}:{limit}={row[3 + at]}"
        })
        .join("")

      expect run_command("old new -t abs=0.01{advice}").exit_code == 0
    }
  })
}

test "one group's advice can't undo another's, whatever bytes their labels have" with scenarios {
  endings: List<[u8]> = [[0xe1], [0xe2], [0x1b], "y", "\u{fffd}", "\u{200e}"]
  (first, second) = (endings[each(0..6)], endings[each(0..6)])
  before = concat(["x", first, " 1\nx", second, " 1"])
  after = concat(["x", first, " 9\nx", second, " 2"])
  with_reports(before, after, () => {
    needs = table_rows(run_command("old new").stdout, "To pass")
    advice = needs.map(row => " -t {row[0]}:abs={row[3]}").join("")
    expect run_command("old new{advice}").exit_code == 0
  })
}

fn odd_report(picks: [u8]) -> List<u8> {
  pieces = [
    "\n", " ", "  ", "id", "x", "0", "1", "99", ".", "-", "e", "e308", "0x", "nan", "inf", ",",
  ]
  var report = List<u8>()
  for pick in picks {
    if pick < 240 { report.extend(pieces[Int(pick) % pieces.size]) } else { report.push(pick) }
  }

  report
}

test "any file matches itself, and neither swapping nor loosening creates a failure" (
  picks: List<u8>,
  edits: List<(u8, u8)>,
) with scenarios {
  var edited = picks + [0]
  for (at, pick) in edits.first_items(2) { edited[Int(at) % edited.size] = pick }
  with_reports(odd_report(picks), odd_report(edited), () => {
    expect run_command("old old -i id").exit_code == 0
    tight = run_command("old new -i id -t digits=1")
    swapped = run_command("new old -i id -t digits=1")
    loose = run_command("old new -i id -t digits=9,rel=0.99")
    expect tight.exit_code <= 1 and swapped.exit_code == tight.exit_code
    expect swapped.stdout.lines().last() == tight.stdout.lines().last()
    expect loose.exit_code <= tight.exit_code
    expect failing_lines(loose.stdout).all(line => failing_lines(tight.stdout).has(line))
  })
}

// `is_recount` says whether both numbers are whole, and have other digits or another value.
table Edit     | before: Str            | after: Str             | is_recount: Bool | gap_in_doubles: Int {
  same         | "7"                    | "7"                    | false            | 0
  by_one       | "7"                    | "8"                    | true             | 1
  by_many      | "7"                    | "70"                   | true             | 63
  negated      | "1"                    | "-1"                   | true             | 2
  long         | "90071992547409920001" | "90071992547409920002" | true             | 0
  long_hex     | "0xf0000000000000000a" | "0xf0000000000000000b" | true             | 0
  zero_padded  | "7"                    | "007"                  | true             | 0
  signed       | "7"                    | "+7"                   | false            | 0
  stopped      | "7"                    | "7."                   | false            | 0
  upper_case   | "0xff"                 | "0XFF"                 | false            | 0
  one_fraction | "7"                    | "8.0"                  | false            | 1
  fractions    | "7.5"                  | "8.5"                  | false            | 1
}

test "each changed whole number that passes is counted, unless a selector gave its tolerance" (
  edits: List<(Name, Edit)>,
  usual: Slack?,
  for_mass: Slack?,
  for_column: Slack?,
  marks_jobs: Bool,
) with scenarios {
  var options = if marks_jobs { " -i job" } else { "" }
  for (selector, slack) in [("mass:", for_mass), ("@1:", for_column), ("", usual)] {
    if slack is some(limit) { options.add(" -t {selector}abs={limit}") }
  }

  // Each selector has a number to select, and the blank line sets the line numbers apart.
  var before = "mass 0\njob 0\n", after = "\nmass 0\njob 0\n", passed = List<Text>()
  for at, (name, change) in edits {
    before.add("{name.name} {change.before}\n")
    after.add("{name.name} {change.after}\n")
    is_chosen = for_column is not none or (name is :mass and for_mass is not none)
    if is_chosen or (name is :job and marks_jobs) { continue }
    if change.is_recount and change.gap_in_doubles <= (usual else 0) {
      passed.push("{name.name}@1 at {at + 3}:{at + 4}")
    }
  }

  expected = passed.first().map(first => {
    "numcmp: warning: changed whole numbers passed: {passed.size}, first {first}\n"
  })

  with_reports(before, after, () => {
    expect run_command("old new{options}").stderr == (expected else "")
  })
}

table Choice   | option: Str  | value: Str {
  skip_x       | "skip"       | "x*"
  skip_commas  | "skip"       | "*,*"
  paragraph    | "skip-block" | "*nan*"
  block        | "skip-block" | "*1* => *9*"
  ignore_first | "ignore"     | "@1"
  ignore_all   | "ignore"     | "*"
  mark         | "id"         | "id"
  mark_second  | "id"         | "@2"
  general      | "tol"        | "rel=0.5"
  aimed        | "tol"        | "*@1:abs=1"
  in_percent   | "tol"        | "percent=100"
}

type Choices = List<Choice> where it.size <= 5

test "whatever the options, a file matches itself, and a rules file or swapping changes nothing" (
  picks: List<u8>,
  edits: List<(u8, u8)>,
  choices: Choices,
) with scenarios {
  var edited = picks + [0]
  for (at, pick) in edits.first_items(2) { edited[Int(at) % edited.size] = pick }
  options = choices.map(choice => " --{choice.option} '{choice.value}'").join("")
  with_reports(odd_report(picks), odd_report(edited), () => {
    write_file("rules", choices.map(choice => "{choice.option} {choice.value}\n").join(""))
    ran = run_command("old new{options}")
    expect ran.exit_code <= 1 and run_command("old new --rules rules") == ran
    expect run_command("old old{options}").exit_code == 0
    expect run_command("new old{options}").stdout.lines().last() == ran.stdout.lines().last()

    // This outranks every tolerance, so it leaves just the changed identifiers.
    ignoring = run_command("old new{options} --ignore '*' --ignore '*@1'")
    expect table_rows(ignoring.stdout, "Numbers")
      == table_rows(ran.stdout, "Numbers").filter(row => row[1] == "identifier")
  })
}
