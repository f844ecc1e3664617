import server/scenarios { run_command }
import ./commands { expect_differences, with_reports }
import ./findings { found }

// Lining up by identifiers.

test "marked identifiers line up a table's rows" {
  expect found("id mass\n1 0.5\n2 0.6\n3 0.7", "id mass\n1 0.5\n3 0.8", ["id"])
    == ["-3", "mass@2 0.7 0.8"]
}

test "a marked fraction doesn't line up rows" {
  expect found("t\n0.1\n0.2\n0.3", "t\n0.2\n0.3", ["t"]) == ["-4", "t@1 0.1 0.2", "t@1 0.2 0.3"]
}

test "two identifiers in a row don't run together" {
  expect found("a b\n1 23\n12 3", "a b\n12 3", ["*"]) == ["-2"]
}

test "a missing row is found below a note that only one report has" with scenarios {
  top = "step energy temp\n1 2.0 300.0\n"
  before = "{top}2 3.0 301.0\n3 4.0 302.0\n4 5.0 303.0\n5 6.0 304.0\n"
  after = "{top}warning: step was halved\n2 3.0 301.0\n4 5.0 303.0\n5 6.0 304.0\n"
  stdout = """
    Lines only in the old report:
    4: 3 4.0 302.0

    Lines only in the new report:
    3: warning: step was halved

    DIFFER: 12 numbers compared, 0 tolerated, 0 failed, 2 lines unpaired

    """
  expect_differences(before, after, "--id step", stdout)
}

test "a lost row and an added one don't shift the rows between them" with scenarios {
  top = "step energy\n1 2.0\n"
  (before, after) = ("{top}2 3.0\n3 4.0\n4 5.0\n", "{top}3 4.0\n4 5.0\n5 6.0\n")
  stdout = """
    Lines only in the old report:
    3: 2 3.0

    Lines only in the new report:
    5: 5 6.0

    DIFFER: 6 numbers compared, 0 tolerated, 0 failed, 2 lines unpaired

    """
  expect_differences(before, after, "--id step", stdout)
}

fn job_lines(job: Int) -> Text {
  "job {job}\n" + ["energy", "temp", "pressure", "volume"].map(name => "{name} {job}.5\n").join("")
}

test "a lost job and a new one don't shift the jobs between them" {
  (before, after) = ([1, 2, 3].map(job_lines).join(""), [2, 3, 4].map(job_lines).join(""))
  expect found(before, "{after}done", ["job"])
    == ["-1", "-2", "-3", "-4", "-5", "+11", "+12", "+13", "+14", "+15", "+16"]
}

test "identifiers don't pull apart matching reports whose padding marks other columns"
    with scenarios {
  rows = "1 2\n2 3\n3 4\n"
  with_reports("id  x id\n{rows}", "id x  id\n{rows}", () => {
    expect run_command("{each("old new", "new old")} --id id").exit_code == 0
  })
}

// Lining up by layouts.

test "a row that's lost from a table of tabs is found by its layout" with scenarios {
  before = "job\tpassed\tfailed\n1\t12\t\n2\t\t3\n3\t14\t\n4\t\t5\n"
  after = "job\tpassed\tfailed\n1\t12\t\n3\t14\t\n4\t\t5\n"
  stdout = """
    Lines only in the old report:
    3: 2  3

    DIFFER: 6 numbers compared, 0 tolerated, 0 failed, 1 line unpaired

    """
  expect_differences(before, after, "", stdout)
}

// The cells after a row's first, each filled or empty.
type Sparse = [Bool; 3]

fn sparse_table(rows: [Sparse], separator: Str) -> Text {
  body = rows.map(row => "7" + row.map(is_filled => if is_filled { "/1" } else { "/" }).join(""))
  "a/b/c/d\n{body.join("\n")}".replace("/", separator)
}

test "rows that are added to a table of tabs leave the others paired, as with commas" (
  top: List<Sparse>,
  added: List<Sparse>,
  bottom: List<Sparse>,
) {
  for separator in [",", "\t"] {
    before = sparse_table(top + bottom, separator)
    after = sparse_table(top + added + bottom, separator)
    expect found(before, after).size == added.size
    expect found(after, before).size == added.size
  }
}
