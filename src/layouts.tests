import server/scenarios { run_command }
import ./commands { expect_differences, with_reports }
import ./findings { found }
import ./samples { Cell }

// A number can't move to another column.

test "a number that moves between tabs is a difference, but padding isn't" with scenarios {
  (top, totals) = ("job\tpassed\tfailed\n6\t1\t2\n", "Totals:\nmass\t\tcharge\n")
  before = "{top}7\t12\t\n{totals}4.0\t\t2.0\n"
  after = "{top}7\t\t12\n{totals}4.00000000\t2.0\n"
  stdout = """
    Lines only in the old report:
    3: 7 12

    Lines only in the new report:
    3: 7  12

    DIFFER: 5 numbers compared, 0 tolerated, 0 failed, 2 lines unpaired

    """
  expect_differences(before, after, "", stdout)
}

test "an identifier can't vanish into an ignored column between tabs" with scenarios {
  top = "job\tpid\telapsed\n1\t2\t3\n"
  with_reports("{top}7\t300\t", "{top}7\t\t3.2", () => {
    expect run_command("{each("old new", "new old")} --id pid --ignore elapsed").exit_code == 1
  })
}

test "a row with no number is unpaired if a word moves to an empty cell between tabs" {
  top = "name\tpassed\tfailed\nann\t1\t2\n"
  expect found("{top}bob\tall\t", "{top}bob\t\tall") == ["-3", "+3"]
}

test "a row's columns go by its own report's heading, however that's padded" {
  (plain, padded) = ("job\tpassed\tfailed\n", "job\t\tpassed\tfailed\n")
  expect found("{plain}7\t12\t", "{padded}7\t\t12\t").is_empty()
  expect found("{plain}7\t12\t", "{padded}7\t\t\t12") == ["-2", "+2"]
}

// What comes above a row of three cells. Each / stands for the separator.
table Above     | text: Str {
  heading       | "a/b/c"
  full_row      | "a/b/c\n1/2/3"
  note          | "a/b/c\n1/2/3\nsolver restarted"
  false_heading | "a/b/c\n1/2/3\nsolver was restarted\n1/2/3"
  parted_note   | "a/b/c\n1/2/3\nwarning:/slow"
  early_note    | "a/b/c\nwarning: slow"
  empty_name    | "/b/c\n1/2/3"
  numbered      | "job/run 1/run 2\n1/2/3\nwarning:/slow"
  second_table  | "x y\n1 2\na/b/c"
}

test "two rows with their heading's cells match only if no number moves and no cell is emptied" {
  (above, separator) = (each(Above.all), each("\t", ","))

  // These have the same word and the same number, which can pass from one cell to the next.
  kinds: List<Cell> = [:empty, :number, :word, :with_unit, :prefixed, :uncertain]
  rows = kinds.flat_map(a => kinds.flat_map(b => kinds.map(c => [a, b, c])))
  texts = rows.map(row => row.map(cell => cell.text.replace("#", "7")).join("/"))
  reports = texts.map(text => "{above.text}\n{text}".replace("/", separator))
  spaced = texts.map(text => text.replace("/", " ").words().list().join(" "))
  filled = rows.map(row => row.map(cell => (cell is :empty, cell.text.count("#"))))
  for i, before in reports {
    for j, after in reports {
      // Rows with other words or numbers never match, so only the rest are tried.
      if spaced[i] != spaced[j] { continue }

      // A word that moves past a comma changes the wording, but one that moves past a tab doesn't.
      is_same = if separator == "," { i == j } else { filled[i] == filled[j] }
      expect found(before, after).is_empty() == is_same
    }
  }
}

// Tabs that are padding.

test "tabs are padding in a row that has too few, or has no heading between tabs" {
  top = "job\tpassed\tfailed\n6\t1\t2\n"
  expect found("{top}7\t12", "{top}7\t\t12").is_empty()
  above = each("", "job passed failed\n", "{top}Totals:\n", "{top}x y\n1 2\n", "mass\t1.5\tkg\n")
  expect found("{above}7\t12\t", "{above}7\t\t12").is_empty()
}

test "tabs that pad the cells between commas make no difference" {
  expect found("a,\t\tb,\tc\n1,\t\t2,\t3", "a,\t\tb,\tc\n1,\t2,\t\t3").is_empty()
}

type TabCount = Int where 1 <= it <= 3

// The last gap is at the row's end, where there may be no tab.
fn padded_row(gaps: [TabCount]) -> Text {
  "1{"\t".repeat(gaps[0])}2{"\t".repeat(gaps[1])}3{"\t".repeat(gaps[2] - 1)}\n"
}

test "tabs that pad a table's columns make no difference" (
  heading: (TabCount, TabCount),
  rows: List<([TabCount; 3], [TabCount; 3])>,
) {
  top = "a{"\t".repeat(heading.0)}b{"\t".repeat(heading.1)}c\n"
  var before = copy top, after = copy top
  for (old_gaps, new_gaps) in rows {
    before.add(padded_row(old_gaps))
    after.add(padded_row(new_gaps))
  }

  expect found(before, after).is_empty()
}
