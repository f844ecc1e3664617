import ./findings { found }
import ./samples { Cell }

test "padding, blank lines and a number's spelling aren't changes" {
  expect found("a  = 1.0\n\nb = nan\n", "a =1.000\r\nb = -nan").is_empty()
}

test "unpaired lines and changed numbers are found" {
  expect found("gone\nforce 1.5 2.5", "force 1.5 2.6\nnew") == ["-1", "+2", "force@2 2.5 2.6"]
}

test "marked identifiers line up a table's rows" {
  expect found("id mass\n1 0.5\n2 0.6\n3 0.7", "id mass\n1 0.5\n3 0.8", ["id"])
    == ["-3", "mass@2 0.7 0.8"]
}

test "a marked fraction doesn't line up rows" {
  expect found("t\n0.1\n0.2\n0.3", "t\n0.2\n0.3", ["t"]) == ["-4", "t@1 0.1 0.2", "t@1 0.2 0.3"]
}

test "two identifiers in a row don't run together" {
  expect found("a b\n1 23\n12 3", "a b\n12 3", ["*"]) == ["-2"]
}

fn job_lines(job: Int) -> Text {
  "job {job}\n" + ["energy", "temp", "pressure", "volume"].map(name => "{name} {job}.5\n").join("")
}

test "a lost job and a new one don't shift the jobs between them" {
  (before, after) = ([1, 2, 3].map(job_lines).join(""), [2, 3, 4].map(job_lines).join(""))
  expect found(before, "{after}done", ["job"])
    == ["-1", "-2", "-3", "-4", "-5", "+11", "+12", "+13", "+14", "+15", "+16"]
}

// What comes above a row of three cells. Each / stands for the separator.
table Above     | text: Str {
  heading       | "a/b/c"
  full_row      | "a/b/c\n1/2/3"
  note          | "a/b/c\n1/2/3\nsolver restarted"
  false_heading | "a/b/c\n1/2/3\nsolver was restarted\n1/2/3"
  parted_note   | "a/b/c\n1/2/3\nwarning:/slow"
  early_note    | "a/b/c\nwarning: slow"
  empty_name    | "/b/c\n1/2/3"
  numbered      | "job/run 1/run 2\n1/2/3\nwarning:/slow"
  second_table  | "x y\n1 2\na/b/c"
}

test "two rows with their heading's cells match only if no number moves and no cell is emptied" {
  (above, separator) = (each(Above.all), each("\t", ","))

  // These have the same word and the same number, which can pass from one cell to the next.
  kinds: List<Cell> = [:empty, :number, :word, :with_unit, :prefixed, :uncertain]
  rows = kinds.flat_map(a => kinds.flat_map(b => kinds.map(c => [a, b, c])))
  texts = rows.map(row => row.map(cell => cell.text.replace("#", "7")).join("/"))
  reports = texts.map(text => "{above.text}\n{text}".replace("/", separator))
  spaced = texts.map(text => text.replace("/", " ").words().list().join(" "))
  filled = rows.map(row => row.map(cell => (cell is :empty, cell.text.count("#"))))
  for i, before in reports {
    for j, after in reports {
      // Rows with other words or numbers never match, so only the rest are tried.
      if spaced[i] != spaced[j] { continue }

      // A word that moves past a comma changes the wording, but one that moves past a tab doesn't.
      is_same = if separator == "," { i == j } else { filled[i] == filled[j] }
      expect found(before, after).is_empty() == is_same
    }
  }
}

// The cells after a row's first, each filled or empty.
type Sparse = [Bool; 3]

fn sparse_table(rows: [Sparse], separator: Str) -> Text {
  body = rows.map(row => "7" + row.map(is_filled => if is_filled { "/1" } else { "/" }).join(""))
  "a/b/c/d\n{body.join("\n")}".replace("/", separator)
}

test "rows that are added to a table of tabs leave the others paired, as with commas" (
  top: List<Sparse>,
  added: List<Sparse>,
  bottom: List<Sparse>,
) {
  for separator in [",", "\t"] {
    before = sparse_table(top + bottom, separator)
    after = sparse_table(top + added + bottom, separator)
    expect found(before, after).size == added.size
    expect found(after, before).size == added.size
  }
}

type TabCount = Int where 1 <= it <= 3

test "tabs that pad a table's columns make no difference" (
  heading: (TabCount, TabCount),
  rows: List<([TabCount; 3], [TabCount; 3])>,
) {
  top = "a{"\t".repeat(heading.0)}b{"\t".repeat(heading.1)}c\n"
  var before = copy top, after = copy top
  for (old_gaps, new_gaps) in rows {
    before.add(padded_row(old_gaps))
    after.add(padded_row(new_gaps))
  }

  expect found(before, after).is_empty()
}

// The last gap is at the row's end, where there may be no tab.
fn padded_row(gaps: [TabCount]) -> Text {
  "1{"\t".repeat(gaps[0])}2{"\t".repeat(gaps[1])}3{"\t".repeat(gaps[2] - 1)}\n"
}

test "a row with no number is unpaired if a word moves to an empty cell between tabs" {
  top = "name\tpassed\tfailed\nann\t1\t2\n"
  expect found("{top}bob\tall\t", "{top}bob\t\tall") == ["-3", "+3"]
}

test "a row's columns go by its own report's heading, however that's padded" {
  (plain, padded) = ("job\tpassed\tfailed\n", "job\t\tpassed\tfailed\n")
  expect found("{plain}7\t12\t", "{padded}7\t\t12\t").is_empty()
  expect found("{plain}7\t12\t", "{padded}7\t\t\t12") == ["-2", "+2"]
}

test "tabs are padding in a row that has too few, or has no heading between tabs" {
  top = "job\tpassed\tfailed\n6\t1\t2\n"
  expect found("{top}7\t12", "{top}7\t\t12").is_empty()
  above = each("", "job passed failed\n", "{top}Totals:\n", "{top}x y\n1 2\n", "mass\t1.5\tkg\n")
  expect found("{above}7\t12\t", "{above}7\t\t12").is_empty()
}

test "tabs that pad the cells between commas make no difference" {
  expect found("a,\t\tb,\tc\n1,\t\t2,\t3", "a,\t\tb,\tc\n1,\t2,\t\t3").is_empty()
}
