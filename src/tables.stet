// Finds a report's tables. A table stays open through notes, so that its rows keep their names.
import ./cells { Separator }
import ./headings { Heading, Naming }
import ./lines { Line }
import ./words

// A heading at this position in the report, and the widths of the rows that it has named. There may
// be several, since "step  total energy" can name rows of two cells and rows of three.
data Table {
  at: Int,
  heading: Heading,
  widths: List<Size> = [],
  separators: List<Separator> = [],
  has_several_names: Bool = false,
}

// How a table covers a row, with the table's position among those that were found.
type Cover = fitted(Int) | ragged(Int)

// `covering` has an item for each line.
pub type Tables { report: [Line], found: List<Table>, covering: List<Cover?> }

pub fn Tables.of(report: [Line]) -> Tables {
  var finder = Finder {}, covering = List<Cover?>()
  for at, line in report { covering.push(finder.read_line(at, line)) }
  Tables { report, found: take finder.found, covering }
}

// Returns the position of the heading of the table that covers a line.
pub fn Tables.heading_of(self, at: Int) -> Int? {
  match try @covering[at] {
    :fitted(index) | :ragged(index) => @found[index].at
  }
}

// Returns a label for each of a line's numbers, if a table covers it.
pub fn Tables.labels_of(self, at: Int) -> List<[u8]>? {
  named = match try @covering[at] {
    :fitted(index) => @found[index].heading.naming(@report[at])?.labels
    :ragged(index) => @found[index].heading.ragged_labels(@report[at])
  }

  named else panic("a table names the rows that it covers")
}

type Finder {
  found: List<Table> = [],
  is_open: Bool = false,  // Whether the last table is open.
  // The nearest line with words and its position, if it may name the next row's columns.
  nearest: (Int, Heading)? = none,
  may_close: Bool = false,  // Whether that line has no colon, and no row has followed it yet.
}

fn Finder.read_line(edit self, at: Int, take line: read Line) -> Cover? {
  has_words = words.has_words(line)
  var cover: Cover? = none
  if line.number_count() > 0 {
    // Most rows fit the open table and can't change it. Nor may a ragged one, though it might have
    // a cell for each word in the heading.
    if not has_words and not @may_close { cover = @cover(line) }
    if cover is none {
      is_named = @name_columns(line)
      if has_words and headings.replaces_heading(line, is_named) { @nearest = none }
      cover = @cover(line)
    }

    @may_close = false
  } else if has_words {
    @nearest = Heading.of(line).map(heading => (at, heading))
    @may_close = not line.text.has(':')
  }

  if headings.ends_table(line) { @is_open = false }
  cover
}

// Returns whether the nearest line with words names each of the row's columns. If so, it opens a
// table, unless it's only a note in one that's open.
fn Finder.name_columns(edit self, row: Line) -> Bool {
  (at, heading) = @nearest else return false
  naming = heading.naming(row) else return false
  if @is_open and edit @found.last() is some(open) {
    if open.at == at { open.add_shape(naming) }
    if not @may_close or open.takes_as_note(heading, naming, row) { return true }
  }

  var opened = Table { at, heading }
  opened.add_shape(naming)
  @found.push(opened)
  @is_open = true
  true
}

fn Finder.cover(edit self, row: Line) -> Cover? {
  if not @is_open { return none }
  index = @found.size - 1
  edit open = @found[index]
  if open.heading.naming(row) is some(naming) and open.fits(row, naming) {
    open.add_shape(naming)
    return :fitted(index)
  }

  is_ragged = open.separators.has(:comma) and open.heading.ragged_labels(row) is not none
  if is_ragged { :ragged(index) } else { none }
}

// Whether a line is only a note in this table, though it names each column of the row below it.
fn Table.takes_as_note(self, line: Heading, naming: Naming, row: Line) -> Bool {
  (naming.plurality is :lone and @has_several_names)
    or @separators.any(separator => @heading.outranks(line, naming.width, row, separator))
}

fn Table.fits(self, row: Line, naming: Naming) -> Bool {
  naming.is_delimited or (@widths.has(naming.width) and not words.has_letter(row.text_before(0)))
}

// Records the shape of a row that the heading has named.
fn Table.add_shape(edit self, naming: Naming) {
  @widths.push_unique(naming.width)
  if @heading.separator_in(naming) is some(separator) { @separators.push_unique(separator) }
  if naming.plurality is :several { @has_several_names = true }
}
