import server/scenarios { CommandResult, run_command }
import ./commands { expect_differences, with_reports }
import ./normal_form

// Each rule in these tests is known by its ulps.
fn chosen(texts: [Str], label: Str, column: Column) -> u64 {
  tolerance_for(texts.map(text => Rule.parse(text)), Group { label: label.bytes, column }).ulps
}

test "a selector has a label, a column or both" {
  expect Selector.parse(" free  energy ") == Selector { pattern: "free energy" }
  expect Selector.parse("@2") == Selector { column: 2 }
  expect Selector.parse("loss@top@2") == Selector { pattern: "loss@top", column: 2 }
  expect Rule.parse("scf: energy:abs=1").selector == Selector { pattern: "scf: energy" }
  expect Selector.parse(each("", "@", "@0", "@-1", "a@b")) fails BadSelector {}
}

test "the most specific rule wins, in any order" {
  texts: List<Str> = ["ulps=1", "@2:ulps=2", "force:ulps=3", "force@3:ulps=4"]
  given = each(texts, texts.reversed())
  expect chosen(given, "mass", 1) == 1
  expect chosen(given, "mass", 2) == 2
  expect chosen(given, "force", 2) == 3
  expect chosen(given, "force", 3) == 4
}

test "the most specific tolerance applies, and a label's case matters" with scenarios {
  before = "free energy = 2.0 4.0\nmass = 2.0 4.0\n"
  after = "free energy = 2.5 5.0\nmass = 2.5 5.0\n"
  options = "--tol '*energy@2:abs=1' --tol '*energy:abs=0.1' --tol @1:abs=0.5"
    + " --tol abs=0.2 --tol Mass:abs=9 --top 0"
  stdout = """
    To pass, a group needs its tolerance with any one limit raised to:
    group          failures  tolerance  abs  rel  digits  ulps
    mass@2         1         abs=0.2    1    0.2  10      1125899906842624
    free energy@1  1         abs=0.1    0.5  0.2  5       1125899906842624

    DIFFER: 4 numbers compared, 2 tolerated, 2 failed, 0 lines unpaired

    """
  stderr = "numcmp: warning: --tol Mass:abs=9 selects no number\n"
  with_reports(before, after, () => {
    expect run_command("old new {options}") == CommandResult { exit_code: 1, stdout, stderr }
  })
}

test "among equally specific rules, the last wins" {
  expect chosen(["*energy:ulps=9", "free energy:ulps=2"], "free energy", 1) == 2
}

test "a label that can't be printed is selected by its own text, a wildcard or its printed name" {
  group = Group { label: normal_form.of(concat(["x\u{200e}", [0xe9]])), column: 1 }
  expect Selector.parse(each("x\u{200e}?", "x??", "x\u{fffd}\u{fffd}")).selects(group)
}

test "a pattern has to match the whole label" {
  expect chosen(["energy:ulps=1"], "free energy", 1) == 0
  expect chosen(["*energy:ulps=1"], "free energy", 1) == 1
}

// Ignoring numbers.

test "an identifier or a more specific tolerance outranks an --ignore" with scenarios {
  top = "job energy seconds\n"
  (before, after) = ("{top}7 2.0 12.5\npid = 4100\n", "{top}8 2.5 9.5\npid = 977\n")
  options = "--ignore @1 --ignore @2 --ignore seconds"
    + " --tol energy:abs=0.1 --tol seconds:abs=0.1 --id job"
  stdout = """
    Numbers that differ, worst first:
    lines  rel         abs  number
    2:2    identifier  -    job@1: 7 -> 8
    2:2    0.2         0.5  energy@2: 2.0 -> 2.5

    To pass, a group needs its tolerance with any one limit raised to:
    group     failures  tolerance  abs  rel  digits  ulps
    job@1     1         none       -    -    -       -
    energy@2  1         abs=0.1    0.5  0.2  5       1125899906842624

    DIFFER: 2 numbers compared, 0 tolerated, 2 failed, 0 lines unpaired, 2 numbers ignored

    """
  expect_differences(before, after, options, stdout)
}

test "an ignored number's line has to pair, and an unused --ignore gets a warning" with scenarios {
  with_reports("wall 3\nwall 4", "wall 5", () => {
    expect run_command("old new --ignore wall --ignore cpu") == CommandResult {
      exit_code: 1,
      stdout: "Lines only in the old report:\n2: wall 4\n\n"
        + "DIFFER: 0 numbers compared, 0 tolerated, 0 failed, 1 line unpaired, 1 number ignored\n",
      stderr: "numcmp: warning: --ignore cpu selects no number\n",
    }
  })
}

// From the least specific to the most.
table Aim | selector: Str | rank: Int {
  column  | "@1"          | 1
  label   | "job"         | 2
  both    | "job@1"       | 3
}

// What becomes of each pair under `abs=1`, if it's neither marked nor ignored.
table Outcome   | before: Str | after: Str | has_whole: Bool | passes: Bool {
  same_whole    | "7"         | "7"        | true            | true
  same_fraction | "0.5"       | "0.5"      | false           | true
  recounted     | "1"         | "2"        | true            | true
  half_whole    | "3.5"       | "4"        | true            | true
  near          | "0.5"       | "0.6"      | false           | true
  far           | "0.5"       | "9.5"      | false           | false
  not_finite    | "0.5"       | "nan"      | false           | false
}

type FewAims = List<Aim> where it.size <= 2

test "the same pairs are ignored, and counted, as in a plain model, in either order" (
  outcomes: List<Outcome>,
  ignores: FewAims,
  aimed: Aim?,
  is_marked: Bool,
) with scenarios {
  var options = ignores.map(aim => " --ignore {aim.selector}").join("") + " -t abs=1"
  if aimed is some(aim) { options.add(" -t {aim.selector}:abs=1") }
  if is_marked { options.add(" -i job") }

  is_ignored = ignores.any(aim => aim.rank >= (aimed?.rank else 0))
  judged = outcomes.filter(pair => not is_ignored or (is_marked and pair.has_whole))
  changed = judged.filter(pair => pair.before != pair.after)
  failed = changed.count(pair => not pair.passes or (is_marked and pair.has_whole))
  var counts = ": {judged.size.with_noun("number")} compared, {changed.size - failed} tolerated"
    + ", {failed} failed, 0 lines unpaired"
  ignored = outcomes.size - judged.size
  if ignored > 0 { counts.add(", {ignored.with_noun("number")} ignored") }
  is_warned = judged.has(:recounted) and aimed is none and not is_marked

  before = outcomes.map(pair => "job {pair.before}\n").join("")
  after = outcomes.map(pair => "job {pair.after}\n").join("")
  with_reports(before, after, () => {
    for files in ["old new", "new old"] {
      ran = run_command("{files}{options}")
      expect ran.exit_code == min(failed, 1) and ran.stdout.ends_with("{counts}\n")
      expect ran.stderr.contains("changed whole numbers") == is_warned
    }
  })
}
