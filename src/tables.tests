import server/scenarios { CommandResult, run_command }
import ./commands { expect_differences, expect_job_to_fail, with_reports }
import ./findings { found, labels_with_tables }
import ./labels { Labeler }
import ./samples { Holder, Note, Sample, Style, TextRow, Width }

// A table stays open below a note.

test "an identifier below a note is still compared digit for digit" with scenarios {
  top = "job energy temp\n90071992547409920001 2.0 300.0\nwarning: step was halved\n"
  before = "{top}90071992547409920002 3.0 301.0\n"
  after = "{top}90071992547409920003 3.0 301.0\n"
  stdout = """
    Numbers that differ, worst first:
    lines  rel         abs  number
    4:4    identifier  -    job@1: 90071992547409920002 -> 90071992547409920003

    To pass, a group needs its tolerance with any one limit raised to:
    group  failures  tolerance  abs  rel  digits  ulps
    job@1  1         none       -    -    -       -

    DIFFER: 6 numbers compared, 0 tolerated, 1 failed, 0 lines unpaired

    """
  expect_differences(before, after, "--id job", stdout)
}

test "a column's tolerance still applies below a note" with scenarios {
  top = "step energy temp\n1 2.000 300.0\ncheckpoint 1 written\n"
  (before, after) = ("{top}2 3.000 301.0\n", "{top}2 3.020 301.1\n")
  stdout = """
    Numbers that differ, worst first:
    lines  rel     abs   number
    4:4    0.0067  0.02  energy@2: 3.000 -> 3.020

    To pass, a group needs its tolerance with any one limit raised to:
    group     failures  tolerance  abs   rel     digits  ulps
    energy@2  1         abs=0.001  0.02  0.0067  20      45035996273705

    DIFFER: 7 numbers compared, 1 tolerated, 1 failed, 0 lines unpaired

    """
  expect_differences(before, after, "--tol rel=0.01 --tol energy:abs=0.001", stdout)
}

test "a note's own numbers keep their labels" with scenarios {
  top = "step energy temp\n1 2.0 300.0\nwarning: step halved\n"
  with_reports("{top}residual = 0.5\n2 3.0 301.0\n", "{top}residual = 0.7\n2 3.5 301.0\n", () => {
    expect run_command("old new --tol energy:abs=0.5 --tol residual:abs=0.2") == CommandResult {
      stdout: "MATCH: 7 numbers compared, 2 tolerated, 0 failed, 0 lines unpaired\n",
    }
  })
}

// A row is the same in both reports, has a new energy, or is lost or renumbered.
type Step = same_row | moved_row | odd_row | note(Note, Holder)

test "no note changes a row's label, its identifier mark or its partner" (
  steps: List<Step>,
  loses_rows: Bool,
  pairs_first_row: Bool,
) {
  top: List<Text> = ["job energy temp", "0 2.0 300"]
  var before = copy top, after = copy top
  var removed = List<Text>(), added = List<Text>(), changes = List<Text>()
  if not pairs_first_row {
    before[1].add(" <")
    after[1].add(" >")
    removed.push("-2")
    added.push("+2")
  }

  for at, step in steps {
    // All of these are the same double, so only an identifier's mark tells them apart.
    job = "{"9".repeat(30)}{at + 1000}"
    if step is not :note(_, _) { before.push("{job} 2.0 300") }
    match step {
      :same_row => after.push("{job} 2.0 300")
      :moved_row => {
        after.push("{job} 2.5 300")
        changes.push("energy@2 2.0 2.5")
      }
      :odd_row if loses_rows => removed.push("-{before.size}")
      :odd_row => {
        other = "{"9".repeat(30)}0000"
        after.push("{other} 2.0 300")
        changes.push("job@1 {job} {other}")
      }
      // The marks give each kind of holder its own wording, so it's plain which notes should pair.
      :note(note, :old_report) => {
        before.push("< {note.text}")
        removed.push("-{before.size}")
      }
      :note(note, :new_report) => {
        after.push("> {note.text}")
        added.push("+{after.size}")
      }
      :note(note, :both) => {
        before.push(note.text)
        after.push(note.text)
      }
    }
  }

  expect found(before.join("\n"), after.join("\n"), ["job"]) == removed + added + changes
}

test "a heading that has named rows of two widths keeps both below a note" {
  top = "step  total energy\n1 2\n1 2 3\nnote: too slow by far"
  expect found("{top}\n1 2\n1 2 3", "{top}\n1 4\n1 2 4") == ["total energy@2 2 4", "energy@3 3 4"]
}

test "a row with an exponent doesn't come between a heading and its table" {
  top = "x y\n1e0\n1 2\nnote: too slow"
  expect found("{top}\n3 4", "{top}\n3 5") == ["y@2 4 5"]
}

test "a row with a time opens a table, and a note with as many cells stays a note" with scenarios {
  top = "time,job,energy\n2027-01-06T12:30:01,7,"
  (before, after) = ("{top}2.0\nposition: 1.0, 2.0, 3.0\n", "{top}2.1\nposition: 1.0, 2.5, 3.0\n")
  stdout = """
    Numbers that differ, worst first:
    lines  rel  abs  number
    3:3    0.2  0.5  position@2: 2.0 -> 2.5

    To pass, a group needs its tolerance with any one limit raised to:
    group       failures  tolerance  abs  rel  digits  ulps
    position@2  1         none       0.5  0.2  5       1125899906842624

    DIFFER: 10 numbers compared, 1 tolerated, 1 failed, 0 lines unpaired

    """
  expect_differences(before, after, "--tol energy:abs=1", stdout)
}

// A note that could be taken for a heading.

test "a note that's indented or boxed like the rows isn't a heading" {
  (start, end) = each(("\t", ""), ("| ", " |"))
  top = ["x y", "1 2", "the step was halved"].map(text => "{start}{text}{end}\n").join("")
  expect found("{top}{start}3 4{end}", "{top}{start}3 5{end}") == ["y@2 4 5"]
  expect found("x\ty\n1\t2\n\tit was halved\n3\t4", "x\ty\n1\t2\n\tit was halved\n3\t5")
    == ["y@2 4 5"]
}

test "a line with too few names is a note, even between the table's own separators" {
  report = "a/b/c\n1/2/3{each("", "/")}\nx/y\n#/#/\n#/#/#"
  expect labels_with_tables(report.replace("/", each(",", ";", "|"))) == ["a", "b", "a", "b", "c"]
}

test "an empty cell below a note doesn't end a table" with scenarios {
  top = "step,energy,temp\n1,2.0,300.0\nsolver restarted\n2,2.5,\n"
  (before, after) = ("{top}3,2.6,302.0\n", "{top}3,2.8,302.0\n")
  stdout = """
    Numbers that differ, worst first:
    lines  rel    abs  number
    5:5    0.072  0.2  energy@2: 2.6 -> 2.8

    To pass, a group needs its tolerance with any one limit raised to:
    group     failures  tolerance  abs  rel    digits  ulps
    energy@2  1         rel=1e-9   0.2  0.072  2       450359962737049

    DIFFER: 8 numbers compared, 0 tolerated, 1 failed, 0 lines unpaired

    """
  expect_differences(before, after, "--tol rel=0.1 --tol energy:rel=1e-9", stdout)
}

test "a cell of two words below a note doesn't end a table" with scenarios {
  top = "name,job,energy\nbob,6,2.0\nsolver restarted from checkpoint\nann lee,7,2.5\n"
  (before, after) = ("{top}cy,1000,2.6\n", "{top}cy,1001,2.7\n")
  stdout = """
    Numbers that differ, worst first:
    lines  rel         abs  number
    5:5    identifier  -    job@1: 1000 -> 1001

    To pass, a group needs its tolerance with any one limit raised to:
    group  failures  tolerance  abs  rel  digits  ulps
    job@1  1         rel=0.1    -    -    -       -

    DIFFER: 6 numbers compared, 1 tolerated, 1 failed, 0 lines unpaired

    """
  expect_differences(before, after, "--id job --tol rel=0.1", stdout)
}

test "a note without a word for each cell changes no label, whatever the row below it holds" (
  width: Width,
  rows: List<(TextRow, Bool)>,
) {
  for style in [Style.commas, :tabs, :semicolons, :boxed] {
    names = List.filled_by(width, at => "c{at}")
    full_row = style.line(List.filled(width, "#"))
    for (row, is_uncertain) in rows.first_items(3) {
      // A row with ± has no names, so its own numbers are left the same.
      cells = row.cells(width).map(cell => {
        if is_uncertain { cell.replace("#", "7 ± 7") } else { cell }
      })

      var expected = copy names
      for at, cell in cells { expected.append(List.filled(cell.count("#"), names[at])) }
      expected.extend(names)

      // The borders of a boxed row are two more cells.
      cell_count = if style is :boxed { width + 2 } else { width }
      for word_count in 1..=12 {
        if word_count == cell_count { continue }
        note = "word ".repeat(word_count)
        expect labels_with_tables(
          "{style.line(names)}{full_row}{note}\n{style.line(cells)}{full_row}"
        ) == expected
      }
    }
  }
}

test "a note that a spreadsheet has padded with commas doesn't hide identifiers" with scenarios {
  expect_job_to_fail("job,energy,temp\n1,2.0,300.0\n{each("restart,,", ",lost,")}\n$,2.0,301.0")
}

test "a note with empty cells keeps a table open, and a list of names labels no whole row"
    with scenarios {
  before = "job,energy,temp\n1,2.0,300.0\nrestart,,\n1000,2.0,301.0\nTimes:\n,seconds\n1 2.0\n"
  after = "job,energy,temp\n1,2.0,300.0\nrestart,,\n1001,2.0,301.0\nTimes:\n,seconds\n1 2.5\n"
  stdout = """
    Numbers that differ, worst first:
    lines  rel         abs  number
    4:4    identifier  -    job@1: 1000 -> 1001
    7:7    0.2         0.5  unlabeled@2: 2.0 -> 2.5

    To pass, a group needs its tolerance with any one limit raised to:
    group        failures  tolerance  abs  rel  digits  ulps
    job@1        1         rel=0.1    -    -    -       -
    unlabeled@2  1         rel=0.1    0.5  0.2  5       1125899906842624

    DIFFER: 8 numbers compared, 0 tolerated, 2 failed, 0 lines unpaired

    """
  stderr = "numcmp: warning: --ignore seconds selects no number\n"
  with_reports(before, after, () => {
    expect run_command("old new --id job --tol rel=0.1 --ignore seconds")
      == CommandResult { exit_code: 1, stdout, stderr }
  })
}

// A line with one filled cell, at a position that isn't the last.
data Padded { text: Note, position: u8 }

test "a line with one name and empty cells after it changes no row's labels" (
  width: Width,
  notes: List<Padded>,
) {
  names = List.filled_by(width, at => "c{at}")
  row = List.filled(width, "#").join(",")
  var report = "{names.join(",")}\n{row}\n"
  for note in notes {
    filled = Int(note.position) % (width - 1)
    cells = List.filled_by(width, at => if at == filled { note.text.text } else { "" })
    report.add("{cells.join(",")}\n{row}\n")
  }

  each_row = List.filled_by(width, at => "{names[at]}@{at + 1} 1 2")
  expect found(report.replace("#", "1"), report.replace("#", "2"))
    == List.filled(notes.size + 1, each_row).flat_map(changes => changes)
}

// What closes a table.

test "a new heading or a line that ends in a colon closes a table" with scenarios {
  top = "step energy\n1 2.0\natom charge\n-----\n"
  (before, after) = ("{top}1 0.5\nStress:\n4.0 8.0\n", "{top}1 1.0\nStress:\n5.0 8.0\n")
  stdout = """
    Numbers that differ, worst first:
    lines  rel  abs  number
    5:5    0.5  0.5  charge@2: 0.5 -> 1.0
    7:7    0.2  1    Stress@1: 4.0 -> 5.0

    To pass, a group needs its tolerance with any one limit raised to:
    group     failures  tolerance  abs  rel  digits  ulps
    charge@2  1         none       0.5  0.5  5       4503599627370496
    Stress@1  1         none       1    0.2  10      1125899906842624

    DIFFER: 6 numbers compared, 0 tolerated, 2 failed, 0 lines unpaired

    """
  expect_differences(before, after, "--tol energy:abs=9 --tol atom:abs=9", stdout)
}

test "a row that ends in a colon is the last of its table" {
  top = "x y\n1 2\nnote: too slow"
  expect found("{top}\n1 2:\n1 2:", "{top}\n1 3:\n1 4:") == ["y@2 2 3", "note: too slow@2 2 4"]
}

test "a row with text that ends in a colon is the last of its table" {
  expect labels_with_tables("job,status\n#,failed:\n#,#") == ["job", "failed", "failed"]
}

test "a heading with an empty name still closes a table" {
  expect found("a,b\n1,2\n,y\n1,2", "a,b\n1,2\n,y\n1,3") == ["y@2 2 3"]
  expect found("a,b,c\n1,2,3\nx,y,\n1,2,", "a,b,c\n1,2,3\nx,y,\n1,3,") == ["y@2 2 3"]
  expect found("a b\n1 2\nx y,\n1 2", "a b\n1 2\nx y,\n1 3") == ["y@2 2 3"]
  expect found("x,\n1,\ny,\n2,", "x,\n1,\ny,\n3,") == ["y@1 2 3"]
}

test "a heading with one name and an empty cell ends a table that has one name" with scenarios {
  top = "mass\n4.1\njob,\n1,2\nwarning: slow\n"
  stdout = """
    Numbers that differ, worst first:
    lines  rel         abs  number
    6:6    identifier  -    job@1: 1000 -> 1001

    To pass, a group needs its tolerance with any one limit raised to:
    group  failures  tolerance  abs  rel  digits  ulps
    job@1  1         rel=0.1    -    -    -       -

    DIFFER: 5 numbers compared, 0 tolerated, 1 failed, 0 lines unpaired

    """
  expect_differences("{top}1000,3\n", "{top}1001,3\n", "--id job --tol rel=0.1", stdout)
}

test "a heading between tabs closes a table whose own tabs may be padding" {
  top = "mass\t\tcharge\n4\t\t2\n"
  expect labels_with_tables("{top}velocity\tforce\n#\t\t#") == ["velocity", "force"]
  expect labels_with_tables("{top}solver restarted\n#\t\t#") == ["mass", "charge"]
}

// A table's heading and a row. `is_lone` marks a single name with empty cells after it.
table Top    | heading: Str | row: Str  | has_several_names: Bool | is_lone: Bool {
  one_name   | "mass"       | "#"       | false                   | false
  long_name  | "total mass" | "#"       | false                   | false
  boxed_name | "| mass |"   | "| # |"   | false                   | false
  lone_name  | "job,"       | "#,#"     | false                   | true
  wider_lone | ",job,"      | "#,#,#"   | false                   | true
  last_name  | ",energy"    | "#,#"     | true                    | false
  spaces     | "a b"        | "# #"     | true                    | false
  commas     | "c,d"        | "#,#"     | true                    | false
  sparse     | "e,f,g"      | "#,,#"    | true                    | false
  tabs       | "h\ti"       | "#\t#"    | true                    | false
  padded     | "j\t\tk"     | "#\t#"    | true                    | false
  pads_rows  | "l\tm"       | "#\t\t#"  | true                    | false
  semicolons | "n;o"        | "#;#"     | true                    | false
  ruled_off  | "p q | r"    | "# # | #" | true                    | false
  one_bar    | "s | t"      | "# | #"   | true                    | false
}

test "a table's labels don't depend on the table above, unless its heading looks like a note" {
  (upper, lower) = (each(Top.all), each(Top.all))
  if lower.is_lone and upper.has_several_names { return }

  // The note shows whether the lower table has opened.
  alone = "{lower.heading}\n{lower.row}\nnote: much too slow by far\n{lower.row}"
  expect labels_with_tables("{upper.heading}\n{upper.row.replace("#", "7")}\n{alone}")
    == labels_with_tables(alone)
}

// Returns the labels that the rule of open tables gives to each line that it covers.
fn model_labels(samples: [Sample]) -> List<List<Text>?> {
  var labeled = List<List<Text>?>(), open = List<Text>()
  var nearest = Sample.ruler, previous = Sample.ruler
  for sample in samples {
    names = nearest.names.words().map(name => "{name}")
    is_named = sample.cells > 0 and sample.cells == names.size
    is_new_heading = previous == nearest and not nearest.text.has(':')
    if is_named and (open.is_empty() or is_new_heading) { open = names }

    labeled.push(match sample {
      :narrow_row | :wide_row if sample.cells == open.size => open
      :worded_row if sample.cells == open.size => [open[0], open[2]]
      else => none
    })

    if sample.text.ends_with(":") { open = [] }
    if sample is not :ruler { previous = sample }
    if not is_named and sample is not :ruler | :narrow_row | :wide_row { nearest = sample }
  }

  labeled
}

test "tables open and close as in a plain model, and other lines go by the nearest words" (
  sections: List<(Sample, Sample)>,
) {
  // Rows are made common, so that many tables open.
  samples = sections.flat_map(((first, second)) => {
    List<Sample>() + [first, if second.cells > 0 { second } else { :wide_row }, second]
  })

  report = samples.map(sample => sample.text).join("\n")

  // The letter in an exponent mustn't count as a word.
  (before, after) = (report.replace("#", "1e0"), report.replace("#", "2"))
  report_lines = lines.split(before)
  var labeler = Labeler.new(), expected = List<Text>()
  for at, in_table in model_labels(samples) {
    nearby = labeler.labels_of(report_lines[at]).map(label => label.utf8_lossy())
    for index, label in in_table else nearby { expected.push("{label}@{index + 1} 1e0 2") }
  }

  expect found(before, after) == expected
}

// Ragged rows.

test "a row with too few or too many cells doesn't get the last column's tolerance" with scenarios {
  top = "job,energy,temp\n1,2.0,300.0\n"
  (before, after) = ("{top}7,2.0\n8,3.0,301.0,0.5\n", "{top}7,2.5\n8,3.0,301.5,1.0\n")
  stdout = """
    Numbers that differ, worst first:
    lines  rel  abs  number
    4:4    0.5  0.5  unlabeled@4: 0.5 -> 1.0
    3:3    0.2  0.5  energy@2: 2.0 -> 2.5

    To pass, a group needs its tolerance with any one limit raised to:
    group        failures  tolerance  abs  rel  digits  ulps
    unlabeled@4  1         none       0.5  0.5  5       4503599627370496
    energy@2     1         none       0.5  0.2  5       1125899906842624

    DIFFER: 9 numbers compared, 1 tolerated, 2 failed, 0 lines unpaired

    """
  expect_differences(before, after, "--tol temp:abs=1", stdout)
}

test "a ragged row opens no table, and needs an open one that's comma-separated" {
  expect labels_with_tables("a,b,c\n#,#\n#,#") == List.filled(4, "unlabeled")
  expect labels_with_tables("a,b,c\n1,2,3\nend:\n#,#") == ["end", "end"]
  expect labels_with_tables("{each("a b c\n1 2 3", "a;b, x;c, y\n1;2;3")}\nnote: slow\n#,#,#,#")
    == List.filled(4, "note: slow")
  expect labels_with_tables("a,b,c\n1,2,3,\n#,#") == ["a", "b"]
}

test "a ragged row has a comma, no words and at most one number in a cell" {
  top = "a,b,c,d\n1,2,3,4\nnote: much too slow\n"
  expect labels_with_tables("{top}{each("#", "# 1", "#-1,1", "# 1,1")}") == ["note: much too slow"]
  expect labels_with_tables("{top}#,ok") == ["ok"]
}

data RaggedRow { width: Width, is_filled: [Bool; 6], has_note_above: Bool }

test "a comma-separated row of any width takes an open table's names from the left" (
  width: Width,
  has_long_name: Bool,
  rows: List<RaggedRow>,
) {
  names = List.filled_by(width, at => if has_long_name and at == 0 { "job id" } else { "c{at}" })
  var report = "{names.join(",")}\n{List.filled(width, "1").join(",")}\n", expected = List<Text>()
  for row in rows {
    is_filled = row.is_filled[..row.width]
    if row.has_note_above { report.add("note: too slow\n") }
    report.add(is_filled.map(has_number => if has_number { "#" } else { "" }).join(",") + "\n")

    // A row with a number for each name fits the table, wherever its empty cells are.
    if is_filled.count(has_number => has_number) == width {
      expected.extend(names)
      continue
    }

    for at, has_number in is_filled {
      if has_number {
        expected.push(if at < width { names[at] } else { "unlabeled" })
      }
    }
  }

  expect labels_with_tables(report) == expected
}
