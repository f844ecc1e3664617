// Splits a heading and a row into cells, and gives each number the name above its own.
import ./cells { Separator }
import ./lines { Line }
import ./words { unlabeled }

const placeholder_marks = ascii_set("-*")

// The names that a line has for columns, by where it's split. It's split just once, since a long
// line may have any number of rows below it.
pub type Heading {
  at_separators: List<Split>,
  at_wide_gaps: List<[u8]> = [],
  at_spaces: List<[u8]> = [],
}

// Returns none for a line with a number in it, which names no columns.
pub fn Heading.of(line: Line) -> Heading? {
  if line.number_count() > 0 { return none }
  Heading {
    at_separators: Separator.all.filter_map(separator => Split.of(line, separator)),
    at_wide_gaps: words.names_in(line.text, "  "),
    at_spaces: words.names_in(line.text, " "),
  }
}

// Returns none unless tabs part the line into several names. These may have numbers in them, as
// "run 1" does, so such a heading only shows where the columns are.
pub fn Heading.between_tabs(line: Line) -> Heading? {
  if not line.text.has('\t') or not words.has_words(line) { return none }
  split = try Split.of(line, :tab)
  if line.number_count() == 0 { return Heading.of(line) }
  is_row = split.fit(line) is some(fit) and fit.naming.is_delimited
  if is_row or split.may_be_for_looks { return none }
  Heading { at_separators: [split] }
}

// Whether a heading has several names. A lone name has empty cells after it, as when a spreadsheet
// saves a note. It splits the rows below it, which a single name doesn't.
pub type Plurality = single | lone | several

// What a heading has after the last comma that parts it.
type Ending = no_comma | empty_name | real_name

// `name_count` leaves out the empty names. Only commas make those stand for columns, since a note
// that's indented by a tab, or boxed in bars, has empty cells too.
table plurality_of(name_count: Size, ending: Ending) -> Plurality {
  0..=1 | :no_comma   => :single
  1     | :empty_name => :lone
  _     | _           => :several
}

// Whether a line's last phrase is just one of several names. Unlike a Split, this counts wherever
// a phrase ends: at any mix of commas, semicolons and bars, even in quotes, and not at tabs.
pub fn is_list_of_names(line: Line) -> Bool {
  if line.number_count() > 0 or line.text.has(':') { return false }
  ending: Ending = match line.text.cut_last(',').1 {
    none => :no_comma
    some(last) => if words.has_letter(last) { :real_name } else { :empty_name }
  }

  plurality_of(line.text.split_in(words.separators).count(words.has_letter), ending) is :several
}

// A heading's names, where a separator parts them.
pub data Split {
  separator: Separator,
  names: List<[u8]>,
  name_count: Size,  // This leaves out the empty names.
  plurality: Plurality,
  may_be_for_looks: Bool,  // Whether the separator may not be what parts the columns.
}

// Returns none if the separator leaves the heading a single name.
fn Split.of(heading: Line, separator: Separator) -> Split? {
  from heading

  names = cells.split(heading, separator).map(cell => words.label_in(cell) else unlabeled.bytes)
  name_count = names.count(name => name != unlabeled.bytes)
  ending: Ending = match (separator, names[..]) {
    (:comma, [_, .., last]) => if last == unlabeled.bytes { :empty_name } else { :real_name }
    else => :no_comma
  }

  plurality = plurality_of(name_count, ending)
  if plurality is :single { return none }

  may_be_for_looks = match separator {
    :comma | :semicolon => false
    :tab => heading.text.contains("\t\t")      // Tabs may pad the columns.
    :bar => not heading.text.starts_with("|")  // A bar may rule off several columns.
  }

  Split { separator, names, name_count, plurality, may_be_for_looks }
}

pub fn Split.is_named(self, cell: Int) -> Bool { @names[cell] != unlabeled.bytes }

// A label for each of a row's numbers, and how many cells the row has.
pub data Naming {
  labels: List<[u8]>,
  width: Size,
  plurality: Plurality,  // This is of the names that were used.
  // Whether the heading's separators show that the line is a row, whatever words it has.
  is_delimited: Bool = false,
  separator: Separator? = none,  // This is none if each word and each number is a cell.
}

// Returns none unless the line is a row, and the heading has a name for each of its cells. The
// surest way to find the cells is tried first.
pub fn Heading.naming(self, line: Line) -> Naming? {
  from self

  Fit { naming: separated, is_trusted } = @by_separator(line) else {
    if not looks_like_row(line) { return none }
    return @by_words(line, words.word_count) else @by_placeholders(line)
  }

  if separated.is_delimited and is_trusted { return separated }
  if not looks_like_row(line) {
    return if separated.is_delimited { separated } else { none }
  }

  if not is_trusted and @by_words(line, words.word_count) is some(worded) {
    return Naming { ..worded, is_delimited: separated.is_delimited }
  }

  separated
}

// How one separator names a row. Unless `is_trusted`, the row's words and numbers are tried first.
data Fit { naming: Naming, is_trusted: Bool }

// A separator that shows the line to be a row comes first, and then one that's trusted.
fn Fit.rank(self) -> (Bool, Bool) { (@naming.is_delimited, @is_trusted) }

fn Heading.by_separator(self, line: Line) -> Fit? {
  from self

  var best: Fit? = none
  for split in @at_separators {
    fit = split.fit(line) else continue
    if best is some(other) and other.rank() >= fit.rank() { continue }
    best = fit
  }

  best
}

fn Split.fit(self, line: Line) -> Fit? {
  from self

  row_cells = cells.split(line, @separator)
  if row_cells.size != @names.size { return none }
  found = try cells.of_numbers(line, row_cells)
  is_delimited = (any index, cell in found {
    cells.contents(row_cells[cell]) == line.number(index)
  }) and not words.has_letter(cells.lead_in(line, row_cells[..found[0]]))

  naming = Naming {
    labels: found.map(cell => @names[cell]),
    width: row_cells.size,
    plurality: @plurality,
    is_delimited,
    separator: @separator,
  }

  is_trusted = not @may_be_for_looks or (is_delimited and not @is_contradicted_by(row_cells, found))
  Fit { naming, is_trusted }
}

// Whether a row suggests that the separator is only there for looks. Tabs that pad the columns
// leave a filled cell under an empty name. A separator that rules off several columns leaves a
// number with other words, under several names.
fn Split.is_contradicted_by(self, row_cells: [[u8]], take numbered: List<Int>) -> Bool {
  is_padding = @separator is :tab
    and any at, cell in row_cells { not @is_named(at) and not cell.trim().is_empty() }

  numbered.dedup()
  is_padding or numbered.any(at => @names[at].has(' ') and row_cells[at].trim().has(' '))
}

// Each number is a cell, and `cells_in` counts those in the text around the numbers.
fn Heading.by_words(self, row: Line, cells_in: fn([u8]) -> Size) -> Naming? {
  from self

  var found = List<Int>(), width = 0
  for index in 0..row.number_count() {
    width += cells_in(row.text_before(index))
    found.push(width)
    width += 1
  }

  width += cells_in(row.text_before(row.number_count()))

  // Wide gaps are tried first, since a name such as "time (s)" has a space in it.
  names = if @at_wide_gaps.size == width { @at_wide_gaps[..] } else { @at_spaces[..] }
  if names.size != width { return none }
  Naming {
    labels: found.map(cell => names[cell]),
    width,
    plurality: plurality_of(width, :no_comma),
  }
}

// Dashes or stars may stand for a missing number, but not in a line such as "range 1 - 2".
fn Heading.by_placeholders(self, row: Line) -> Naming? {
  from self

  if words.has_letter(row.text_before(0)) { return none }
  @by_words(row, gap => {
    words.word_count(gap)
      + gap.words().list().count(word => word.all(byte => placeholder_marks.has(byte)))
  })
}

// Returns what parts the columns in one of the heading's namings. Tabs that didn't split the row
// are padding.
pub fn Heading.separator_in(self, naming: Naming) -> Separator? {
  if naming.separator is some(separator) { return separator }
  fitted = try @at_separators.first_where(split => {
    split.separator is not :tab and split.name_count == naming.width
  })

  fitted.separator
}

// Whether the separator splits a row into this heading's number of cells, while the line above the
// row, which gives it `width` names, doesn't name that many.
pub fn Heading.outranks(
  self,
  above: Heading,
  width: Size,
  row: Line,
  separator: Separator,
) -> Bool {
  split = @split_at(separator) else return false
  size = split.names.size
  if width == size or cells.split(row, separator).size != size { return false }
  other = above.split_at(separator) else return true

  // Tabs that may be padding don't show how many columns there are.
  may_be_padding = separator is :tab and split.may_be_for_looks
  other.plurality is :lone or (other.names.size != size and not may_be_padding)
}

// Gives the names from the left to a comma-separated row of bare numbers, at most one to a cell.
pub fn Heading.ragged_labels(self, row: Line) -> List<[u8]>? {
  from self

  if not row.text.has(',') or words.has_words(row) { return none }
  split = try @split_at(:comma)
  found = try cells.of_numbers(row, cells.split(row, :comma))
  if any at in 1..found.size { found[at - 1] == found[at] } { return none }
  found.map(cell => split.names.get(cell) else unlabeled.bytes)
}

pub fn Heading.split_at(self, separator: Separator) -> read Split? {
  @at_separators.first_where(split => split.separator == separator)
}

// A final colon leads into what's below it, so no table or layout lasts past it.
pub fn ends_table(line: Line) -> Bool { line.text.ends_with(":") }

// Whether a line with words takes the place of the heading above it. A row that the heading names
// doesn't, unless it ends the table.
pub fn replaces_heading(line: Line, is_named: Bool) -> Bool { not is_named or ends_table(line) }

// Tells a row, which may have words in it as "7 H 1.008" does, from a line such as "x 1 y 2", with
// no heading to go by.
fn looks_like_row(line: Line) -> Bool {
  if not words.has_words(line) { return line.number_count() > 0 }
  line.number_count() >= 2
    and line.text.find_in(ascii_set(":=")) is none
    and any index in 0..line.number_count() { not words.has_letter(line.text_before(index)) }
}
