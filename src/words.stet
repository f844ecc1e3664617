// Finds the words in a line that a label or a column's name can be made of.
import unicode
import ./lines { Line }

pub const unlabeled = "unlabeled"

pub const separators = ascii_set(",;|")

const leading_marks = ascii_set_where(c => c is not 'a'..='z' | 'A'..='Z' | '0'..='9' | '_')
const trailing_marks = leading_marks.without(")]%")

// Returns the names that separators, tabs or `gap` part.
pub fn names_in(text: [u8], gap: Str) -> List<[u8]> {
  from text

  text.split_in(ascii_set(",;|\t")).flat_map(cell => cell.split_bytes(gap)).filter_map(label_in)
}

pub fn word_count(text: [u8]) -> Size {
  if has_letter(text) { names_in(text, " ").size } else { 0 }
}

pub fn has_words(line: Line) -> Bool {
  any index in 0..=line.number_count() { has_letter(line.text_before(index)) }
}

pub fn first_label(line: Line) -> [u8]? {
  for index in 0..=line.number_count() {
    if label_in(line.text_before(index)) is some(label) { return label }
  }

  none
}

// Returns the last phrase in `text`, without the punctuation around it.
pub fn label_in(text: [u8]) -> [u8]? {
  if not has_letter(text) { return none }
  phrase = try text.split_in(separators).last_where(has_letter)
  unmarked = lines.without_byte_order_mark(phrase)
  unmarked.trim_start_chars(leading_marks).trim_end_chars(trailing_marks)
}

pub fn has_letter(text: [u8]) -> Bool {
  text.any(byte => byte.is_letter())
    or (not text.is_ascii() and text.utf8_lossy().chars.any(c => unicode.is_letter(c)))
}
