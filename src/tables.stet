// Finds a report's tables. A table stays open through notes, so that its rows keep their names.
import ./labels { Heading }
import ./lines { Line }

// The names that a heading, at this position in the report, gave to the cells of a row.
data Columns { at: Int, heading: Heading, names: List<[u8]> }

// `covering` has an item for each line. If a table covers the line, it's a position in `columns`.
pub type Tables { report: [Line], columns: List<Columns>, covering: List<Int?> }

pub fn Tables.of(report: [Line]) -> Tables {
  var finder = Finder { report }, covering = List<Int?>()
  for at, line in report {
    is_repeat = at > 0 and repeats(report[at - 1], line)
    covering.push(if is_repeat { covering[at - 1] } else { finder.read_line(at) })
  }

  Tables { report, columns: take finder.columns, covering }
}

// A line that only changes the numbers of the one above is in the same table, unless that one
// closed it. Skipping such lines keeps a long block of rows quick.
fn repeats(above: Line, line: Line) -> Bool {
  line.number_count() > 0
    and line.number_count() == above.number_count()
    and not above.text.ends_with(":")
    and every index in 0..=line.number_count() {
      line.text_before(index).trim() == above.text_before(index).trim()
    }
}

// Returns the position of the heading of the table that covers a line.
pub fn Tables.heading_of(self, at: Int) -> Int? { @columns[try @covering[at]].at }

// Returns a label for each of a line's numbers, if a table covers it.
pub fn Tables.labels_of(self, at: Int) -> List<[u8]>? {
  columns = @columns[try @covering[at]]
  labels.by_column(columns.heading, columns.names, @report[at])
}

type Finder {
  report: [Line],
  columns: List<Columns> = [],
  // The open table has the columns from here on. It may have several, since a heading such as
  // "step  total energy" can name rows of two cells and rows of three.
  open: Int = 0,
  // The nearest line with words, which may name the next row's columns, and its position.
  nearest: (Int, Heading)? = none,
  may_close: Bool = false,  // Whether that line has no colon, and no row has followed it yet.
}

// Returns the position of the columns that cover the line.
fn Finder.read_line(edit self, at: Int) -> Int? {
  line = @report[at]
  has_words = labels.has_words(line)
  var covering: Int? = none
  if labels.is_row(line) {
    // Most rows fit the open table and can't change it, which saves splitting a heading again.
    if not has_words and not @may_close { covering = @find_open(line) }
    if covering is none {
      if not @name_columns(line) and has_words { @nearest = none }
      covering = @find_open(line)
    }

    @may_close = false
  } else if has_words {
    @nearest = Heading.of(line).map(heading => (at, heading))
    @may_close = not line.text.has(':')
  }

  if line.text.ends_with(":") { @open = @columns.size }
  covering
}

// Returns whether the nearest line with words names each of the row's columns. If so, it opens a
// table, unless it's only a note in one that's open.
fn Finder.name_columns(edit self, row: Line) -> Bool {
  (at, heading) = @nearest else return false
  names = labels.column_names(heading, row) else return false
  is_padded_note = labels.has_lone_name(names)
    and @columns[@open..].any(known => not labels.has_lone_name(known.names))
  if @may_close and not is_padded_note { @open = @columns.size }
  if @columns[@open..].all(known => known.at == at and known.names != names) {
    @columns.push(Columns { at, heading, names })
  }

  true
}

fn Finder.find_open(self, row: Line) -> Int? {
  if labels.has_letter(row.text_before(0)) { return none }
  @open + try @columns[@open..].find_where(known => {
    known.names.size == labels.cell_count(known.heading, row)
  })
}
