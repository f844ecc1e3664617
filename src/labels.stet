// Names each number after the words that a reader would know it by.
import unicode
import ./lines { Line }

const unlabeled = "unlabeled"

// Spreadsheets put this before the first name in a file.
const byte_order_mark = "\u{feff}"

const replacement: Char = '\u{fffd}'

const separators = ascii_set(",;|")
const leading_marks = ascii_set_where(c => c is not 'a'..='z' | 'A'..='Z' | '0'..='9' | '_')
const trailing_marks = leading_marks.without(")]%")

// A line with words, which may label the rows below it. It's split just once, since a long line may
// have any number of rows below it.
pub type Heading {
  title: [u8],
  // The names that it has for columns, by where it's split. A line with a number in it has none.
  at_commas: List<[u8]> = [],
  at_wide_gaps: List<[u8]> = [],
  at_spaces: List<[u8]> = [],
}

// Returns none if the line has no words.
pub fn Heading.of(line: Line) -> Heading? {
  title = try first_label(line)
  if line.number_count() > 0 { return Heading { title } }
  Heading {
    title,
    at_commas: line.text.split(',').map(cell => label_in(cell) else unlabeled.bytes),
    at_wide_gaps: names_in(line.text, "  "),
    at_spaces: names_in(line.text, " "),
  }
}

// Labels a report's lines, which it has to be given in order.
pub type Labeler { heading: Heading? = none }

pub fn Labeler.new() -> Labeler { Labeler {} }

// Returns a label for each of the line's numbers. If an open table covers the line, `in_table` has
// its labels, which outrank the words nearby.
pub fn Labeler.labels_of(
  edit self,
  take line: read Line,
  take in_table: List<[u8]>? = none,
) -> List<[u8]> {
  labels = in_table else return @nearby_labels(line)

  // A line with words may still label the rows below it that the table doesn't cover.
  if has_words(line) { _ = @nearby_labels(line) }
  labels
}

fn Labeler.nearby_labels(edit self, take line: read Line) -> List<[u8]> {
  if @heading is some(heading) and is_row(line) and column_names(heading, line) is some(names) {
    return by_column(heading, names, line)
  }

  if Heading.of(line) is some(heading) {
    @heading = heading
    return own_labels(line, heading.title)
  }

  List.filled(line.number_count(), @heading?.title else unlabeled.bytes)
}

// Tells a row, which may have words in it as "7 H 1.008" does, from a line such as "x 1 y 2".
pub fn is_row(line: Line) -> Bool {
  if not has_words(line) { return line.number_count() > 0 }
  line.number_count() >= 2
    and line.text.find_in(ascii_set(":=")) is none
    and any index in 0..line.number_count() { not has_letter(line.text_before(index)) }
}

// A number with no words before it shares the previous number's label, or else the line's first.
fn own_labels(line: Line, first: [u8]) -> List<[u8]> {
  var labels = List<[u8]>(), label = first
  for index in 0..line.number_count() {
    label = label_in(line.text_before(index)) else label
    labels.push(label)
  }

  labels
}

// Returns whether a row's cells are the stretches between its commas, including empty ones.
// Otherwise, each word and each number is a cell.
fn splits_at_commas(heading: Heading, row: Line) -> Bool {
  heading.at_commas.size > 1
    and comma_count(row.text) + 1 == heading.at_commas.size
    and every index in 1..row.number_count() { row.text_before(index).has(',') }
}

fn comma_count(text: [u8]) -> Int { text.count(byte => byte == ',') }

pub fn cell_count(heading: Heading, row: Line) -> Int {
  if splits_at_commas(heading, row) { return comma_count(row.text) + 1 }
  var count = row.number_count()
  for index in 0..=row.number_count() { count += word_count(row.text_before(index)) }
  count
}

// Gives each of the row's numbers the name of its cell.
pub fn by_column(heading: Heading, names: [[u8]], row: Line) -> List<[u8]> {
  from names

  at_commas = splits_at_commas(heading, row)
  var labels = List<[u8]>(), cell = 0
  for index in 0..row.number_count() {
    gap = row.text_before(index)
    cell += if at_commas { comma_count(gap) } else { word_count(gap) }
    labels.push(names[cell])
    if not at_commas { cell += 1 }
  }

  labels
}

// Returns the heading's names, if it has one for each of the row's cells.
pub fn column_names(heading: Heading, row: Line) -> List<[u8]>? {
  from heading

  if splits_at_commas(heading, row) { return heading.at_commas }
  count = cell_count(heading, row)

  // Wide gaps are tried first, since a name such as "time (s)" has a space in it.
  if heading.at_wide_gaps.size == count { return heading.at_wide_gaps }
  if heading.at_spaces.size == count { heading.at_spaces } else { none }
}

// Returns whether there's just one name, with empty cells after it. That's how a spreadsheet saves
// a note.
pub fn has_lone_name(names: [[u8]]) -> Bool {
  names.last() == unlabeled.bytes and names.count(name => name != unlabeled.bytes) == 1
}

fn names_in(text: [u8], gap: Str) -> List<[u8]> {
  from text

  text.split_in(ascii_set(",;|\t")).flat_map(cell => cell.split_bytes(gap)).filter_map(label_in)
}

fn word_count(text: [u8]) -> Size {
  if has_letter(text) { names_in(text, " ").size } else { 0 }
}

pub fn has_words(line: Line) -> Bool {
  any index in 0..=line.number_count() { has_letter(line.text_before(index)) }
}

fn first_label(line: Line) -> [u8]? {
  for index in 0..=line.number_count() {
    if label_in(line.text_before(index)) is some(label) { return label }
  }

  none
}

// Returns the last phrase in `text`, without the punctuation around it.
fn label_in(text: [u8]) -> [u8]? {
  if not has_letter(text) { return none }
  phrase = try text.split_in(separators).last_where(has_letter)
  unmarked = phrase.strip_prefix(byte_order_mark) else phrase
  unmarked.trim_start_chars(leading_marks).trim_end_chars(trailing_marks)
}

pub fn has_letter(text: [u8]) -> Bool {
  text.any(byte => byte.is_letter())
    or (not text.is_ascii() and text.utf8_lossy().chars.any(c => unicode.is_letter(c)))
}

// Returns a label with one space between its words. That's how rules see it, so that the padding
// in one file can't change which rule applies. U+FFFD stands for whatever can't be printed, so that
// each group has a name that selects no other.
pub fn normalized(label: [u8]) -> List<u8> {
  spaced = label.words().list().join(" ")
  if spaced.all(byte => byte is ' '..='~') { return spaced }
  var printable = "", at = 0
  while at < spaced.size {
    (c, size) = spaced.decode_char(at) else (replacement, 1)
    printable.push_char(if c.is_unsafe_to_print() { replacement } else { c })
    at += size
  }

  printable.into_bytes()
}
