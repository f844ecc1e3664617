import server/scenarios { run_command }
import ./commands { expect_differences, expect_job_to_fail, with_reports }
import ./findings { found, labels_with_tables, labels_without_tables }
import ./samples { Cell, NamedCell, Note, Style, TextRow, Width }

// Rows whose words and numbers are their cells.

test "a table's numbers are labeled by its heading" {
  heading = each("# step energy", "step,energy", "| step | energy |\n|---|---|")
  expect labels_without_tables("{heading}\n1 2.5\n2, 3.5") == "step/energy/step/energy"
  expect labels_without_tables("time (s)  free energy\n1 2") == "time (s)/free energy"
}

test "a table may have columns of words" {
  expect labels_without_tables("id name mass\n7 H 1.008\n8 H2O 18.0") == "id/mass/id/mass"
  expect labels_without_tables("name,x,y\nann,1,2") == "x/y"
}

test "a dash is a cell only where the row needs one, and starts with no words" {
  expect labels_without_tables("low high\n1 - 2") == "low/high"
  expect labels_without_tables("Summary of the run\nrange 1 - 2") == "range/range"
}

test "a title isn't taken for the heading of a line with its own labels" {
  expect labels_without_tables("Final results\nenergy 1.5") == "energy"
  expect labels_without_tables("Results of the run\nx 1 y 2") == "x/y"
  expect labels_without_tables("The final results\nforce: 1 2") == "force/force"
}

test "a line with a colon or an equals sign isn't a row" {
  expect labels_without_tables("a b c\nx {each(":", "=")} 1 2") == "x/x"
}

// Cells between separators.

test "each separator ends a name, even with no space beside it" {
  separator = each(",", ";", "|", "\t")
  expect labels_without_tables("job id{separator}mass\n1 2") == "job id/mass"
  if separator != "\t" {
    expect labels_without_tables("done{separator}job 1") == "job"
  }
}

test "commas line up a row's cells with the heading's, including empty ones" {
  expect labels_without_tables(",x,y\n0,,2\n,1,") == "unlabeled/y/x"
  expect labels_without_tables("id,city,mass\n7,New York,2.5 kg\n8,,3") == "id/mass/id/mass"
}

test "commas don't decide if their counts differ, or a cell has two numbers" {
  expect labels_without_tables("a,b,c\n1,2,3,\n1,2 3,") == "a/b/c/a/b/c"
  expect labels_without_tables("a,b,c\n1,2") == "unlabeled/unlabeled"
}

test "a separator that's only there for looks doesn't decide" {
  expect labels_without_tables("job\t\tenergy\ttemp\n1\t2\t\t3") == "job/energy/temp"
  expect labels_without_tables("step status | energy\n1 ok | 2") == "step/energy"
  expect labels_without_tables("\tstep energy\n\t1 ok") == "ok"
  expect labels_without_tables("step pos(x,y) energy\n1 (2,3) 4") == "step/pos(x/y)/energy"
  expect labels_without_tables("i x, y\n1: 2, 3") == "i/x/y"
}

test "a comma in a name and a cell doesn't outrank the separator that leaves a number alone" {
  report = "job/name, first/energy\n#/Smith, J/#".replace("/", each(";", "\t", "|"))
  expect labels_with_tables(report) == ["job", "energy"]
}

test "bars part a row whose words fit the heading only by chance" {
  expect labels_with_tables("job | last error | mass | temp\n# | too slow | # kg |")
    == ["job", "mass"]
}

// One column of a comma-separated table, with its cell in each of two rows.
data Field { has_name: Bool, is_padded: Bool, is_filled: (Bool, Bool) }

test "a number takes the name above its cell, whichever cells and names are empty" (
  others: List<Field>,
  named: Field,
  position: u8,
  note: Note?,
) {
  // A heading has at least one name, and a row has at least one number.
  var fields = copy others
  fields.insert(Int(position) % (others.size + 1), Field {
    ..named,
    has_name: true,
    is_filled: (true, true),
  })

  names = List.filled_by(fields.size, at => if fields[at].has_name { "field c{at}" } else { "" })
  var report = names.join(",") + "\n", expected = List<Text>()
  for is_first in [true, false] {
    var cells = List<Text>(), column = 0
    for at, field in fields {
      is_filled = if is_first { field.is_filled.0 } else { field.is_filled.1 }
      cells.push("{if field.is_padded { " " } else { "" }}{if is_filled { "#" } else { "" }}")
      if not is_filled { continue }
      column += 1
      expected.push("{if field.has_name { names[at] } else { "unlabeled" }}@{column} 1 2")
    }

    report.add(cells.join(",") + "\n")

    // With one column, a note that has no colon would be a heading.
    if note is some(between) { report.add("note: {between.text}\n") }
  }

  expect found(report.replace("#", "1"), report.replace("#", "2")) == expected
}

test "a number takes the name above its cell, whatever parts the cells and whatever they hold" (
  columns: List<(NamedCell, NamedCell)>,
  starts_empty: Bool,
  has_note: Bool,
) {
  // Two numbers make each line a row.
  lead: List<Cell> = if starts_empty { [:empty, :number, :number] } else { [:number, :number] }
  rows = [lead + columns.map(pair => pair.0), lead + columns.map(pair => pair.1)]
  for style in Style.all {
    var report = style.line(List.filled_by(rows[0].size, at => "c{at}")), expected = List<Text>()
    for row in rows {
      // Spaces can't part a cell that's empty or has a space in it.
      cells =
        row.map(cell => if style is :spaces and not cell.is_one_word { Cell.dash } else { cell })
      report.add(style.line(cells.map(cell => "{cell.text}")))
      if has_note { report.add("note: too slow\n") }
      for at, cell in cells { expected.append(List.filled(cell.text.count("#"), "c{at}")) }
    }

    expect labels_with_tables(report) == expected
  }
}

test "an identifier beside an empty cell is still compared digit for digit" with scenarios {
  top = "job,energy,temp\n1,2.0,300.0\n"
  (before, after) = ("{top}90071992547409920002,,301.0\n", "{top}90071992547409920003,,301.0\n")
  stdout = """
    Numbers that differ, worst first:
    lines  rel         abs  number
    3:3    identifier  -    job@1: 90071992547409920002 -> 90071992547409920003

    To pass, a group needs its tolerance with any one limit raised to:
    group  failures  tolerance  abs  rel  digits  ulps
    job@1  1         none       -    -    -       -

    DIFFER: 5 numbers compared, 0 tolerated, 1 failed, 0 lines unpaired

    """
  expect_differences(before, after, "--id job", stdout)
}

test "an empty cell counts for a number's label, but not for its column" with scenarios {
  (before, after) = ("job,energy,temp\n1,2.0,\n2,,4.0\n", "job,energy,temp\n1,2.1,\n2,,5.0\n")
  stdout = """
    Numbers that differ, worst first:
    lines  rel  abs  number
    3:3    0.2  1    temp@2: 4.0 -> 5.0

    To pass, a group needs its tolerance with any one limit raised to:
    group   failures  tolerance  abs  rel  digits  ulps
    temp@2  1         none       1    0.2  10      1125899906842624

    DIFFER: 4 numbers compared, 1 tolerated, 1 failed, 0 lines unpaired

    """
  expect_differences(before, after, "--tol energy:abs=1", stdout)
}

test "a boxed table names the number beside an empty cell, and a dash fills a cell below a title"
    with scenarios {
  (top, middle) = ("| job | energy | temp |\n|---|---|---|\n", "Stress:\natom charge mass\n")
  before = "{top}| 1 | 2.0 | 300.0 |\n| 2 | | 4.0 |\n{middle}1 - 2.0\n"
  after = "{top}| 1 | 2.1 | 300.0 |\n| 2 | | 5.0 |\n{middle}1 - 2.5\n"
  stdout = """
    Numbers that differ, worst first:
    lines  rel  abs  number
    4:4    0.2  1    temp@2: 4.0 -> 5.0

    To pass, a group needs its tolerance with any one limit raised to:
    group   failures  tolerance  abs  rel  digits  ulps
    temp@2  1         none       1    0.2  10      1125899906842624

    DIFFER: 7 numbers compared, 2 tolerated, 1 failed, 0 lines unpaired

    """
  expect_differences(before, after, "--tol energy:abs=1 --tol mass:abs=0.5", stdout)
}

test "an identifier keeps its name, whatever is in the cells beside it" with scenarios {
  expect_job_to_fail(
    each(
      "job\tenergy\ttemp\n1\t2.0\t300.0\n$\t\t301.0",
      "job\tenergy\ttemp\n1\t2.0\t300.0\n$\t2.0\t",
      "job\tcity\ttemp\n1\tRome\t300.0\n$\tNew York\t301.0",
      "job;energy;temp\n1;2.0;300.0\n$;;301.0",
      "job | energy | temp\n1 | 2.0 | 300.0\n$ | | 301.0",
      "| job | energy | temp |\n|---|---|---|\n| 1 | 2.0 | 300.0 |\n| $ | | 301.0 |",
      "job,name,temp\n1,ann,300.0\n$,\"Smith, J\",301.0",
      "job,ended,temp\n1,,300.0\n$,2027-01-06 12:30:01,301.0",
      "job change temp\n$ - 300.0\n2 0.5 301.0",
      "job energy temp\n1 2.0 300.0\n$******** 301.0",
    )
  )
}

test "a date doesn't give every column the last one's tolerance" with scenarios {
  top = "date,temp,energy\n2027-01-06"
  with_reports("{top},300.0,2.0", "{top},340.0,2.0", () => {
    ran = run_command("old new --tol energy:abs=50")
    expect ran.exit_code == 1 and ran.stdout.contains("temp@4: 300.0 -> 340.0")
  })
}

// Rows with text.

test "a row with a number alone in a cell takes the names above it, whatever text it has" (
  width: Width,
  rows: List<TextRow>,
) {
  for style in Style.all {
    if style is :spaces { continue }
    names = List.filled_by(width, at => "c{at}")
    var report = style.line(names), expected = List<Text>()
    for row in rows {
      cells = row.cells(width)
      report.add(style.line(cells))
      if row.note_below is some(note) { report.add("note: {note.text}\n") }
      for at, cell in cells { expected.append(List.filled(cell.count("#"), names[at])) }
    }

    expect labels_with_tables(report) == expected
  }
}

test "a line with a colon is a note, unless a number is alone and none follows words or a space" {
  top = "a,b,c\n1,2,3\n"
  expect labels_with_tables("{top}position: #, #, #") == ["position", "position", "position"]
  expect labels_with_tables("{top}sizes:, # kg, # kg") == ["sizes", "kg"]
  expect labels_with_tables("{top}#,error: # #,#") == ["error", "error", "error", "error"]
}

test "an identifier in a row with words and a colon is compared digit for digit" with scenarios {
  top = "name,job,status,energy\nann,1,ok,2.0\nwarning: slow\nbob,2,,\n"
  before = "{top}cy,90071992547409920001,error: diverged,3.0\n"
  after = "{top}cy,90071992547409920002,error: diverged,3.0\n"
  stdout = """
    Numbers that differ, worst first:
    lines  rel         abs  number
    5:5    identifier  -    job@1: 90071992547409920001 -> 90071992547409920002

    To pass, a group needs its tolerance with any one limit raised to:
    group  failures  tolerance  abs  rel  digits  ulps
    job@1  1         none       -    -    -       -

    DIFFER: 5 numbers compared, 0 tolerated, 1 failed, 0 lines unpaired

    """
  expect_differences(before, after, "--id job", stdout)
}

test "a row with one number, or a time, keeps its identifier" with scenarios {
  expect_job_to_fail(each("job,name,energy\n$,ann,", "time,job,energy\n2027-01-06T12:30:01,$,2.0"))
}
