import server/scenarios
import ./commands { expect_differences }
import ./comparison { Comparison }
import ./findings { found }
import ./rules { Selector }
import ./samples { Holder, Sample }

test "a warning in the middle of a table doesn't relabel it" {
  expect found("x y\n1 2\n3 4", "x y\n1 2\nslow step\n3 5") == ["+3", "y@2 4 5"]
}

test "two headings that differ label nothing" {
  expect found("x y\n1 2", "p q\n1 3") == ["-1", "+1", "unlabeled@2 2 3"]
}

test "a heading's padding labels the same way in either order" {
  (a, b) = ("x  y z\n1 2", "x y  z\n1 3")
  expect found(a, b) == ["y z@2 2 3"] and found(b, a) == ["y z@2 3 2"]
}

test "a table that both reports have labels its rows, even if its heading is unpaired" {
  expect found("x y\n1 2\nnote: slow\n3 4", "# x y\n1 2\nnote: slow\n3 5")
    == ["-1", "+1", "y@2 4 5"]
}

test "a note right below a new heading in one report doesn't keep the earlier table's names" {
  (a, b) = ("a b\n1 2\nx y\n3 4", "a b\n1 2\nx y\nwarning: too slow\n3 5")
  expect found(a, b) == ["+4", "y@2 4 5"] and found(b, a) == ["-4", "y@2 5 4"]
}

test "a table that only one report closes still marks identifiers, whichever report sorts first" {
  (old_job, new_job) = ("90071992547409920001", "90071992547409920002")
  top = "job x\n1 2\n"
  a = "{top}note: too slow\nwarning: step halved\n{old_job} 2"
  b = "{top}{each("A:", "z:")}\nwarning: step halved\n{new_job} 2"
  expect found(a, b, ["job"]) == ["-3", "+3", "job@1 {old_job} {new_job}"]
  expect found(b, a, ["job"]) == ["-3", "+3", "job@1 {new_job} {old_job}"]
}

test "a table that only one report closes still names an identifier" with scenarios {
  before = "job x\n1 2\nnote: too slow\nwarning: step halved\n90071992547409920001 2\n"
  after = "job x\n1 2\nRestart:\nwarning: step halved\n90071992547409920002 2\n"
  stdout = """
    Lines only in the old report:
    3: note: too slow

    Lines only in the new report:
    3: Restart:

    Numbers that differ, worst first:
    lines  rel         abs  number
    5:5    identifier  -    job@1: 90071992547409920001 -> 90071992547409920002

    To pass, a group needs its tolerance with any one limit raised to:
    group  failures  tolerance  abs  rel  digits  ulps
    job@1  1         none       -    -    -       -

    DIFFER: 4 numbers compared, 0 tolerated, 1 failed, 2 lines unpaired

    """
  expect_differences(before, after, "--id job", stdout)
}

test "swapping reports with tables and notes only swaps what's found" (
  edits: List<(Sample, Holder)>,
) {
  var before = "", after = ""
  for (sample, holder) in edits {
    if holder is not :new_report { before.add("{sample.text.replace("#", "1")}\n") }
    if holder is not :old_report { after.add("{sample.text.replace("#", "2")}\n") }
  }

  (old_lines, new_lines) = (lines.split(before), lines.split(after))
  identifiers = [Selector.parse("c")]
  forward = Comparison.of(old_lines, new_lines, identifiers)
  backward = Comparison.of(new_lines, old_lines, identifiers)
  expect backward.groups == forward.groups
  expect backward.changes.map(change => (change.group, change.difference))
    == forward.changes.map(change => (change.group, change.difference))
}
