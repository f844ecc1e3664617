// Names each number after the words that a reader would know it by.
import unicode
import ./lines { Line }

const unlabeled = "unlabeled"

const separators = ascii_set(",;|")
const leading_marks = ascii_set_where(c => c is not 'a'..='z' | 'A'..='Z' | '0'..='9' | '_')
const trailing_marks = leading_marks.without(")]%")

// Labels a report's lines, which it has to be given in order.
pub type Labeler { heading: read Line? = none }

pub fn Labeler.new() -> Labeler { Labeler {} }

// Returns a label for each of the line's numbers.
pub fn Labeler.labels_of(edit self, take line: read Line) -> List<[u8]> {
  first = first_label(line)
  if @heading is some(heading) and (first is none or looks_like_row(line)) {
    if column_labels(heading, line) is some(labels) { return labels }
  }

  if first is some(label) {
    @heading = line
    return own_labels(line, label)
  }

  heading = @heading else return List.filled(line.number_count(), unlabeled.bytes)
  List.filled(line.number_count(), first_label(heading) else panic("a heading has words"))
}

// Tells a row that has words in it, such as "7 H 1.008", from a line such as "x 1 y 2".
fn looks_like_row(line: Line) -> Bool {
  line.number_count() >= 2
    and line.text.find_in(ascii_set(":=")) is none
    and any index in 0..line.number_count() { not has_letter(line.text_before(index)) }
}

// A number with no words before it shares the previous number's label, or else the line's first.
fn own_labels(line: Line, first: [u8]) -> List<[u8]> {
  var labels = List<[u8]>(), label = first
  for index in 0..line.number_count() {
    label = label_in(line.text_before(index)) else label
    labels.push(label)
  }

  labels
}

// Labels a row by the heading's column names, if it has one for each of the row's words and
// numbers.
fn column_labels(heading: Line, row: Line) -> List<[u8]>? {
  from heading

  if heading.number_count() > 0 { return none }
  var number_cells = List<Int>(), cell_count = word_count(row.text_before(0))
  for index in 0..row.number_count() {
    number_cells.push(cell_count)
    cell_count += 1 + word_count(row.text_before(index + 1))
  }

  // Wide gaps are tried first, since a name such as "time (s)" has a space in it.
  for gap in ["  ", " "] {
    names = names_in(heading.text, gap)
    if names.size == cell_count { return number_cells.map(cell => names[cell]) }
  }

  none
}

fn names_in(text: [u8], gap: Str) -> List<[u8]> {
  from text

  text.split_in(ascii_set(",;|\t")).flat_map(cell => cell.split_bytes(gap)).filter_map(label_in)
}

fn word_count(text: [u8]) -> Size {
  if has_letter(text) { names_in(text, " ").size } else { 0 }
}

fn first_label(line: Line) -> [u8]? {
  for index in 0..=line.number_count() {
    if label_in(line.text_before(index)) is some(label) { return label }
  }

  none
}

// Returns the last phrase in `text`, without the punctuation around it.
fn label_in(text: [u8]) -> [u8]? {
  if not has_letter(text) { return none }
  phrase = try text.split_in(separators).last_where(has_letter)
  phrase.trim_start_chars(leading_marks).trim_end_chars(trailing_marks)
}

fn has_letter(text: [u8]) -> Bool {
  text.any(byte => byte.is_letter())
    or (not text.is_ascii() and text.utf8_lossy().chars.any(c => unicode.is_letter(c)))
}

// Returns a label with one space between its words. That's how rules see it, so that the padding
// in one file can't change which rule applies.
pub fn normalized(label: [u8]) -> List<u8> { label.words().list().join(" ") }
