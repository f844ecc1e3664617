// Splits a report into lines, and each line into its wording and its numbers.
part proofs/wording

import unicode

// Stands for a number in a line's wording. No line can contain this byte.
const number_mark: u8 = '\n'

const max_ascii: u8 = 0x7f

const digits = ascii_set("0123456789")
const hex_digits = ascii_set("0123456789abcdefABCDEF")
const digits_and_points = ascii_set("0123456789.")
const name_bytes = ascii_set_where(c => c is 'a'..='z' | 'A'..='Z' | '0'..='9' | '_')

// Where a number is in its line.
data Span { start: Size, end: Size }

pub type Line {
  pub readonly line_number: Int,
  pub readonly text: [u8],
  spans: List<Span>,
  pub readonly padded: [u8],  // The text with the spaces around it, where a tab may part a cell.
}
  // So every byte of the line is either in one number or in the text around them.
  claim are_in_order(@spans, @text.size)

Span is Ordered
pub Line is Ordered

spec fn are_in_order(spans: [Span], size: Int) -> Bool {
  (every span in spans { span.start <= span.end <= size })
    and every at in 1..spans.size { spans[at - 1].end <= spans[at].start }
}

// Returns the lines that aren't blank, without the spaces around them.
pub fn split(report: [u8]) -> List<Line> {
  claim result.map(line => line.text)
    == report.line_list().map(line => line.trim()).filter(text => text.size > 0)

  read_each(report.lines())
}

// The same, for a report that has been cut at its line endings.
pub fn read_each(take texts: List<[u8]>) -> List<Line> {
  claim result.map(line => line.text)
    == texts.map(line => line.trim()).filter(text => text.size > 0)

  var lines = List<Line>()
  for index, padded in texts {
    text = padded.trim()
    if text.is_empty() { continue }
    lines.push(Line { line_number: index + 1, text, spans: find_numbers(text), padded })
  }

  lines
}

// Spreadsheets and some editors put one at the start of a file.
pub fn without_byte_order_mark(text: [u8]) -> [u8] { text.strip_prefix("\u{feff}") else text }

pub fn Line.number_count(self) -> Size { @spans.size }

pub fn Line.number(self, index: Int) -> [u8] {
  require 0 <= index < @number_count()

  @text[@spans[index].start..@spans[index].end]
}

// Returns the text between a number and the one before it. With `number_count()` as the index,
// that's the text after the last number.
pub fn Line.text_before(self, index: Int) -> [u8] {
  require 0 <= index <= @number_count()

  start = if index == 0 { 0 } else { @spans[index - 1].end }
  end = if index == @spans.size { @text.size } else { @spans[index].start }
  @text[start..end]
}

// Returns the line with a mark in place of each number. Padding changes with a number's width and
// sign, so spaces beside a number are dropped, and any other run of spaces counts as one.
pub fn Line.wording(self) -> List<u8> {
  claim result == wording_of_line(self)

  var wording = List<u8>()
  for index in 0..@spans.size + 1 {
    invariant wording == phrases_of(self)[..index].join([number_mark])

    if index > 0 { wording.push(number_mark) }
    add_words(edit wording, @text_before(index))
  }

  wording
}

fn add_words(edit wording: List<u8>, text: [u8]) {
  claim wording == old wording + text.word_list().join(" ")

  start = wording.size
  spec var done: [[u8]] = []
  for word in text.words() {
    invariant done + _rest.remaining() == text.word_list()
    invariant wording == old wording + done.join(" ") and (wording.size > start) == (done.size > 0)

    if wording.size > start { wording.push(' ') }
    wording.extend(word)
    spec done = done + [word]
  }
}

// Whether two lines have as many numbers, and the same words before, between and after them.
pub spec fn has_same_words(a: Line, b: Line) -> Bool {
  a.number_count() == b.number_count() and every index in 0..=a.number_count() {
    a.text_before(index).word_list() == b.text_before(index).word_list()
  }
}

// Whether the reports differ only in their numbers and their padding.
pub spec fn has_same_lines(before: [Line], after: [Line]) -> Bool {
  before.size == after.size and every at, line in before { has_same_words(line, after[at]) }
}

pub spec fn wording_of_line(line: Line) -> [u8] { phrases_of(line).join([number_mark]) }

spec fn phrases_of(line: Line) -> [[u8]] {
  range_list(0, line.number_count() + 1).map(index => line.text_before(index).word_list().join(" "))
}

// Returns whether a number is written with no fraction and no exponent. A point at its end may be
// a sentence's full stop.
pub fn is_whole(number: [u8]) -> Bool {
  claim if spells_whole_number(number) { result }
  claim if any at in 1..number.size { number[at - 1] == '.' and number[at].is_digit() } {
    not result
  }

  unsigned = bare(number)
  end = if has_hex_prefix(unsigned) {
    unsigned.skip(2, hex_digits)
  } else {
    unsigned.skip(0, digits)
  }

  end == unsigned.size
}

// Whether the text is decimal or hexadecimal digits, perhaps with a sign before them and a full
// stop after them.
pub spec fn spells_whole_number(text: [u8]) -> Bool {
  start = if text is ['+' | '-', ..] { 1 } else { 0 }
  end = if text is [.., '.'] { text.size - 1 } else { text.size }
  is_hex = start + 2 < end and text[start] == '0' and text[start + 1] is 'x' | 'X'
  if is_hex {
    every at in start + 2..end { text[at] is '0'..='9' | 'a'..='f' | 'A'..='F' }
  } else {
    start < end and every at in start..end { text[at] is '0'..='9' }
  }
}

// Returns whether both numbers are whole, and differ in more than a sign, a full stop or the case
// of their letters.
pub fn have_other_digits(a: [u8], b: [u8]) -> Bool {
  claim if spell_other_digits(a, b) { result }

  is_whole(a) and is_whole(b) and not bare(a).equals_no_case_ascii(bare(b))
}

pub spec fn spell_other_digits(a: [u8], b: [u8]) -> Bool {
  spells_whole_number(a) and spells_whole_number(b) and digits_in(a) != digits_in(b)
}

spec fn digits_in(whole: [u8]) -> [u8] {
  unsigned = if whole is ['+' | '-', ..] { whole[1..] } else { whole }
  unstopped = if unsigned is [.., '.'] { unsigned[..unsigned.size - 1] } else { unsigned }
  unstopped.map(byte => byte.lower_ascii())
}

fn bare(number: [u8]) -> [u8] { number[skip_sign(number, 0)..].trim_end_chars(".") }

pub fn is_hex(number: [u8]) -> Bool { has_hex_prefix(number[skip_sign(number, 0)..]) }

// Splits a decimal number into its mantissa and its exponent, without any letter between them.
pub fn cut_exponent(number: [u8]) -> ([u8], [u8]?) {
  for at, byte in number {
    if byte is 'e' | 'E' | 'd' | 'D' { return (number[..at], number[at + 1..]) }
    if byte is '+' | '-' and at > 0 { return (number[..at], number[at..]) }
  }

  (number, none)
}

fn find_numbers(text: [u8]) -> List<Span> {
  claim are_in_order(result, text.size)

  var spans = List<Span>(), at = 0, name_end = 0
  while at < text.size {
    rest = text[at..]
    is_attached = at > 0 and is_punctuation(text[at - 1], rest[0], at == name_end)
    size = if is_attached { none } else { number_size(rest) }
    match size {
      none => if word_size(rest) is some(n) {
        at += n
        name_end = at
      } else {
        at += 1
      }
      // A second point makes it a version or an address, such as 1.2.3.
      some(n) if starts_fraction(rest[n..]) => at += rest.skip(n, digits_and_points)
      // In UTF-16, each digit has a zero byte beside it. A tolerance mustn't apply to them one by
      // one.
      some(1) if text.get(at - 1) is some(0) or text.get(at + 1) is some(0) => at += 1
      some(n) => {
        spans.push(Span { start: at, end: at + n })
        at += n
      }
    }
  }

  spans
}

// Returns whether a sign or a point belongs to the text before it, as in "node-5", "No.5" and
// "total....5". After a digit, a sign starts a number, since full columns touch: "1.5-2.5".
fn is_punctuation(previous: u8, byte: u8, is_after_name: Bool) -> Bool {
  is_after_letter = previous.is_letter() or (is_after_name and previous > max_ascii)
  byte is '+' | '-' | '.' and (is_after_letter or previous == byte)
}

// Returns the size of the name that `text` starts with, such as H2O, χ2 or v1.2.
fn word_size(text: [u8]) -> Int? {
  end = name_size(text)
  if end == 0 { return none }
  is_version = text[end - 1].is_digit() and starts_fraction(text[end..])
  if is_version { text.skip(end, digits_and_points) } else { end }
}

fn name_size(text: [u8]) -> Int {
  var end = text.skip(0, name_bytes)
  while end < text.size and text[end] > max_ascii {
    (c, size) = text.decode_char(end) else break

    // An accent may be written after its letter, but a symbol can have such a mark too.
    is_accent = end > 0 and unicode.category(c) is :nonspacing_mark
    if not is_accent and not is_name_letter(c) { break }
    end = text.skip(end + size, name_bytes)
  }

  end
}

// The letters of Chinese and Japanese have no case, or are wide. No space parts them from a number.
// The common script has µ and the letters for mathematics.
fn is_name_letter(c: Char) -> Bool {
  unicode.category(c) is :uppercase_letter | :lowercase_letter | :titlecase_letter
    and unicode.script(c) is :latin | :greek | :cyrillic | :common
    and unicode.char_width(c) == 1
}

// Returns the size of the number that `text` starts with.
fn number_size(text: [u8]) -> Int? {
  sign_size = skip_sign(text, 0)
  unsigned = text[sign_size..]
  sign_size + try (hex_size(unsigned) else decimal_size(unsigned) else non_finite_size(unsigned))
}

fn hex_size(text: [u8]) -> Int? {
  if not has_hex_prefix(text) { return none }
  end = try skip_mantissa(text, 2, hex_digits)
  skip_exponent(text, end, "pP")
}

fn decimal_size(text: [u8]) -> Int? {
  end = try skip_mantissa(text, 0, digits)
  if has_bare_exponent(text[..end], text[end..]) { return end + "-100".size }

  // Fortran writes 1.5D+03, always with a point. Without one, it's a word, as in 1d12h.
  skip_exponent(text, end, if text[..end].has('.') { "eEdD" } else { "eE" })
}

// Fortran drops the E to fit a third digit in an exponent, as in 0.1234567-100.
fn has_bare_exponent(mantissa: [u8], rest: [u8]) -> Bool {
  if rest is not ['+' | '-', '1'..='9', '0'..='9', '0'..='9', ..] { return false }
  (units, some(fraction)) = mantissa.cut('.') else return false
  goes_on = rest.decode_char("-100".size) is some((next, _))
    and (next is '0'..='9' | '.' or unicode.is_letter(next))
  units.size <= 1 and fraction.size >= 2 and not goes_on
}

fn non_finite_size(text: [u8]) -> Int? {
  word = text[..name_size(text)]
  if ["nan", "inf", "infinity"].any(name => word.equals_no_case_ascii(name)) {
    word.size
  } else {
    none
  }
}

fn skip_sign(text: [u8], at: Int) -> Int {
  if text.get(at) is some('+' | '-') { at + 1 } else { at }
}

// Skips digits with at most one point among them. Returns none if there's no digit.
fn skip_mantissa(text: [u8], start: Int, allowed: AsciiSet) -> Int? {
  point = text.skip(start, allowed)
  end = if text.get(point) is some('.') { text.skip(point + 1, allowed) } else { point }
  if point > start or end > point + 1 { end } else { none }
}

// Skips an exponent that starts with one of `letters`, if there is one.
fn skip_exponent(text: [u8], start: Int, letters: Str) -> Int {
  if start == text.size or not letters.bytes.has(text[start]) { return start }
  first_digit = skip_sign(text, start + 1)
  end = text.skip(first_digit, digits)
  if end > first_digit { end } else { start }
}

fn has_hex_prefix(text: [u8]) -> Bool { text is ['0', 'x' | 'X', ..] }

fn starts_fraction(text: [u8]) -> Bool { text is ['.', '0'..='9', ..] }
