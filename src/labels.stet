// Names each number after the words that a reader would know it by.
import unicode
import ./lines { Line }

const unlabeled = "unlabeled"

const separators = ascii_set(",;|")
const leading_marks = ascii_set_where(c => c is not 'a'..='z' | 'A'..='Z' | '0'..='9' | '_')
const trailing_marks = leading_marks.without(")]%")

// Labels a report's lines, which it has to be given in order.
pub type Labeler { heading: read Line? = none }

pub fn Labeler.new() -> Labeler { Labeler {} }

// Returns a label for each of the line's numbers.
pub fn Labeler.labels_of(edit self, take line: read Line) -> List<[u8]> {
  if first_label(line) is some(first) {
    @heading = line
    return own_labels(line, first)
  }

  heading = @heading else return List.filled(line.number_count(), unlabeled.bytes)
  labels_under(heading, line.number_count())
}

// A number with no words before it shares the previous number's label, or else the line's first.
fn own_labels(line: Line, first: [u8]) -> List<[u8]> {
  var labels = List<[u8]>(), label = first
  for index in 0..line.number_count() {
    label = label_in(line.text_before(index)) else label
    labels.push(label)
  }

  labels
}

// Labels a row of bare numbers by the heading's column names, if it has one for each.
fn labels_under(heading: Line, count: Size) -> List<[u8]> {
  if heading.number_count() == 0 {
    // Wide gaps are tried first, since a name such as "time (s)" has a space in it.
    for gap in ["  ", " "] {
      cells = heading.text.split_in(ascii_set(",;|\t")).flat_map(cell => cell.split_bytes(gap))
      names = cells.filter_map(label_in)
      if names.size == count { return names }
    }
  }

  List.filled(count, first_label(heading) else panic("a heading has words"))
}

fn first_label(line: Line) -> [u8]? {
  for index in 0..=line.number_count() {
    if label_in(line.text_before(index)) is some(label) { return label }
  }

  none
}

// Returns the last phrase in `text`, without the punctuation around it.
fn label_in(text: [u8]) -> [u8]? {
  if not has_letter(text) { return none }
  phrase = try text.split_in(separators).last_where(has_letter)
  phrase.trim_start_chars(leading_marks).trim_end_chars(trailing_marks)
}

fn has_letter(text: [u8]) -> Bool {
  text.any(byte => byte.is_letter())
    or (not text.is_ascii() and text.utf8_lossy().chars.any(c => unicode.is_letter(c)))
}

// Returns a label with one space between its words. That's how rules see it, so that the padding
// in one file can't change which rule applies.
pub fn normalized(label: [u8]) -> List<u8> { label.words().list().join(" ") }
