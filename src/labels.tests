import server/scenarios { run_command }
import ./commands { expect_differences, with_reports }
import ./findings { labels_with_tables, labels_without_tables }
import ./samples { Cell, Style, Width }

test "a number is labeled by the words before it" {
  expect labels_without_tables("** total   energy = 1.5 eV, time (s): 2") == "total energy/time (s)"
  expect labels_without_tables("λ = 1 ± 2") == "λ/λ"
}

test "numbers without words of their own share a label" {
  expect labels_without_tables("force: [1, 2] mass 3") == "force/force/mass"
  expect labels_without_tables("12 tests passed") == "tests passed"
}

test "a byte order mark doesn't hide the first column's identifiers" with scenarios {
  top = "\u{feff}" + each("job,energy\n", "\"job\",\"energy\"\n", "# job energy\n", "job ")
  with_reports("{top}90071992547409920001,2.0", "{top}90071992547409920002,2.0", () => {
    ran = run_command("old new --id job")
    expect ran.exit_code == 1 and ran.stderr == ""
    expect ran.stdout.contains("job@1: 90071992547409920001 -> 90071992547409920002")
  })
}

test "a heading that doesn't name each column labels them all" {
  expect labels_without_tables("Stress:\n1 2") == "Stress/Stress"
  expect labels_without_tables("block 7\n1 2") == "block/block/block"
  expect labels_without_tables("1 nan") == "unlabeled/unlabeled"
}

test "a title with a colon, a number or just one name labels the rows that it doesn't name" {
  title = each("Forces, in eV:", "Step: forces, in eV", "| in eV |", "in eV,,", "in\teV")
  expect labels_without_tables("{title}\n1 2 3 4 5 6") == "in eV/in eV/in eV/in eV/in eV/in eV"
  expect labels_without_tables("block 7, forces\n1 2 3") == "block/block/block/block"
}

// A row that has lost its names mustn't take the last column's.

test "ignoring the last column doesn't ignore a short row" with scenarios {
  top = "step,energy,seconds\n"
  (before, after) = ("{top}1,2.0\n2,2.5,3.5\n", "{top}9,nan\n2,2.5,3.9\n")
  stdout = """
    Numbers that differ, worst first:
    lines  rel         abs  number
    2:2    not finite  -    unlabeled@2: 2.0 -> nan
    2:2    0.89        8    unlabeled@1: 1 -> 9

    To pass, a group needs its tolerance with any one limit raised to:
    group        failures  tolerance  abs  rel   digits  ulps
    unlabeled@2  1         none       -    -     -       -
    unlabeled@1  1         none       8    0.89  -       14073748835532800

    DIFFER: 4 numbers compared, 0 tolerated, 2 failed, 0 lines unpaired, 1 number ignored

    """
  expect_differences(before, after, "--id step --ignore seconds", stdout)
}

test "a row with ± doesn't take the last name, but a title still labels its rows" with scenarios {
  (top, title) = ("step;energy;seconds\n", "Forces, in eV:\n")
  before = "{top}1;2.0;3.1\n2;2.0 ± 0.1;3.5\n3;4.0\n{title}1.0 2.0 3.0 4.0\n"
  after = "{top}1;2.0;3.9\n2;2.5 ± 0.1;3.5\n3;nan\n{title}1.0 2.0 3.1 4.0\n"
  stdout = """
    Numbers that differ, worst first:
    lines  rel         abs  number
    4:4    not finite  -    unlabeled@2: 4.0 -> nan
    3:3    0.2         0.5  unlabeled@2: 2.0 -> 2.5

    To pass, a group needs its tolerance with any one limit raised to:
    group        failures  tolerance  abs  rel  digits  ulps
    unlabeled@2  2         none       -    -    -       -

    DIFFER: 12 numbers compared, 1 tolerated, 2 failed, 0 lines unpaired, 1 number ignored

    """
  expect_differences(before, after, "--ignore seconds --tol 'in eV:abs=0.1'", stdout)
}

// A cell with no words, marks or dates, so that only its numbers could count as cells.
type NumericCell = Cell where it is :number | :empty or it.loses_names
type RowShape = List<NumericCell> where 1 <= it.size <= 7

test "in rows of any shape, a number has its own column's name or none" (
  width: Width,
  is_first_named: Bool,
  rows: List<RowShape>,
) {
  for style in [Style.commas, :semicolons, :boxed] {
    // Only commas part a heading that has just one real name.
    first = if is_first_named or (width == 2 and style is not :commas) { "c0" } else { "" }
    names = List.filled_by(width, at => if at == 0 { first } else { "c{at}" })
    var report = style.line(names), above = List<Text>()
    for row in rows {
      cells = row.map(cell => "{cell.text}")

      // A row with a number for each name takes the names in order, wherever its separators are.
      if cells.sum(cell => cell.count("#")) == names.count(name => name != "") { continue }
      report.add(style.line(cells))
      for at, cell in cells {
        above.append(List.filled(cell.count("#"), names.get(at) else ""))
      }
    }

    labeled = labels_with_tables(report)
    expect labeled.size == above.size
    for at, label in labeled { expect label == above[at] or label == "unlabeled" }
  }
}
