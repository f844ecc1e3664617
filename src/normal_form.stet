// Cleans text into the form in which selectors and skip patterns are matched.
const replacement: Char = '\u{fffd}'

// Returns the text with one space between its words, so that the padding in one file can't change
// which rule applies. U+FFFD stands for whatever can't be printed, so that each group has a name
// that selects no other.
pub fn of(text: [u8]) -> List<u8> {
  spaced = text.words().list().join(" ")
  if spaced.all(byte => byte is ' '..='~') { return spaced }
  var printable = "", at = 0
  while at < spaced.size {
    (c, size) = spaced.decode_char(at) else (replacement, 1)
    printable.push_char(if c.is_unsafe_to_print() { replacement } else { c })
    at += size
  }

  printable.into_bytes()
}
