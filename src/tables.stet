// Finds a report's tables. A table stays open through notes, so that its rows keep their names.
import ./labels { Heading }
import ./lines { Line }

// A heading at this position in the report, and the widths of the rows that it has named. There may
// be several, since "step  total energy" can name rows of two cells and rows of three.
data Table { at: Int, heading: Heading, widths: List<Size>, has_lone_name: Bool }

// `covering` has an item for each line. If a table covers the line, it's a position in `found`.
pub type Tables { report: [Line], found: List<Table>, covering: List<Int?> }

pub fn Tables.of(report: [Line]) -> Tables {
  var finder = Finder {}, covering = List<Int?>()
  for at, line in report { covering.push(finder.read_line(at, line)) }
  Tables { report, found: take finder.found, covering }
}

// Returns the position of the heading of the table that covers a line.
pub fn Tables.heading_of(self, at: Int) -> Int? { @found[try @covering[at]].at }

// Returns a label for each of a line's numbers, if a table covers it.
pub fn Tables.labels_of(self, at: Int) -> List<[u8]>? {
  heading = @found[try @covering[at]].heading
  naming = heading.naming(@report[at]) else panic("a table names the rows that it covers")
  naming.labels
}

type Finder {
  found: List<Table> = [],
  is_open: Bool = false,  // Whether the last table is open.
  // The nearest line with words and its position, if it may name the next row's columns.
  nearest: (Int, Heading)? = none,
  may_close: Bool = false,  // Whether that line has no colon, and no row has followed it yet.
}

// Returns the position of the table that covers the line.
fn Finder.read_line(edit self, at: Int, take line: read Line) -> Int? {
  has_words = labels.has_words(line)
  var is_covered = false
  if line.number_count() > 0 {
    // Most rows fit the open table and can't change it.
    if not has_words and not @may_close { is_covered = @covers(line) }
    if not is_covered {
      is_named = @name_columns(line)
      if (has_words and not is_named) or labels.is_title(line) { @nearest = none }
      is_covered = @covers(line)
    }

    @may_close = false
  } else if has_words {
    @nearest = Heading.of(line).map(heading => (at, heading))
    @may_close = not line.text.has(':')
  }

  if line.text.ends_with(":") { @is_open = false }
  if is_covered { @found.size - 1 } else { none }
}

// Returns whether the nearest line with words names each of the row's columns. If so, it opens a
// table, unless it's only a note in one that's open.
fn Finder.name_columns(edit self, row: Line) -> Bool {
  (at, heading) = @nearest else return false
  labels.Naming { width, has_lone_name, .. } = heading.naming(row) else return false
  if @is_open and edit @found.last() is some(open) {
    if open.at == at { open.widths.push_unique(width) }
    is_padded_note = has_lone_name and not open.has_lone_name
    if is_padded_note or not @may_close { return true }
  }

  @found.push(Table { at, heading, widths: [width], has_lone_name })
  @is_open = true
  true
}

fn Finder.covers(self, row: Line) -> Bool {
  @is_open
    and @found.last() is some(open)
    and open.heading.naming(row) is some(naming)
    and (naming.is_delimited
      or (open.widths.has(naming.width) and not labels.has_letter(row.text_before(0))))
}
