// Leaves out the lines of a report that aren't to be compared. It sees one report at a time.
import glob
import ./labels
import ./lines { Line }

type Pattern { text: Text }

pub type Skip =
  | line(Pattern)
  | paragraph(start: Pattern)  // It runs up to the next blank line, or the report's end.
  | block(start: Pattern, end: Pattern)

pub data EmptyPattern {}

pub fn Skip.parse_line(text: Str) -> Skip { :line(Pattern.parse(text)) }

// Reads START => END, or just START.
pub fn Skip.parse_block(text: Str) -> Skip {
  (start, some(end)) = text.cut_text(" => ") else return :paragraph(Pattern.parse(text))
  :block(Pattern.parse(start), Pattern.parse(end))
}

fn Pattern.parse(text: Str) -> Pattern {
  plain = plain_text(text)
  if plain.is_empty() { fail EmptyPattern {} }
  Pattern { text: plain.utf8_lossy() }
}

fn Pattern.match_each(self, plain: [List<u8>]) -> List<Bool> {
  plain.map(text => glob.matches_wildcard(@text, text))
}

// Returns a line or a pattern in the form that they're matched in.
fn plain_text(text: [u8]) -> List<u8> { labels.normalized(lines.without_byte_order_mark(text)) }

// What's left of a report.
pub data Remainder {
  lines: List<Line>,
  skipped_count: Size = 0,  // This leaves out the lines that were blank anyway.
  unended: Int? = none,     // The number of the earliest line that starts a block with no end.
}

pub fn Remainder.of(report: [u8], skips: [Skip]) -> Remainder {
  from report

  if skips.is_empty() { return Remainder { lines: lines.split(report) } }

  var texts = report.lines(), skipped_count = 0
  found = find_all(texts.map(plain_text), skips)
  for at, is_skipped in found.is_skipped {
    if not is_skipped { continue }
    if not texts[at].trim().is_empty() { skipped_count += 1 }
    texts[at] = []
  }

  Remainder {
    lines: lines.read_each(texts),
    skipped_count,
    unended: found.unended.min().map(at => at + 1),
  }
}

// Whether each line is skipped, and the positions of those that start a block with no end.
data Found { is_skipped: List<Bool>, unended: List<Size> = [] }

fn find_all(plain: [List<u8>], skips: [Skip]) -> Found {
  var is_skipped = List.filled(plain.size, false), unended = List<Size>()
  for skip in skips {
    found = skip.find(plain)
    is_skipped = List.filled_by(plain.size, at => is_skipped[at] or found.is_skipped[at])
    unended.extend(found.unended)
  }

  Found { is_skipped, unended }
}

fn Skip.find(self, plain: [List<u8>]) -> Found {
  match self {
    :line(pattern) => Found { is_skipped: pattern.match_each(plain) }
    :paragraph(start) =>
      find_paragraphs(start.match_each(plain), plain.map(text => text.is_empty()))
    :block(start, end) => find_blocks(start.match_each(plain), end.match_each(plain))
  }
}

fn find_paragraphs(is_start: [Bool], is_blank: [Bool]) -> Found {
  var is_skipped = List<Bool>(), is_open = false
  for at in 0..is_start.size {
    is_open = is_start[at] or (is_open and not is_blank[at])
    is_skipped.push(is_open)
  }

  Found { is_skipped }
}

// No line is skipped until its block's end is seen, so that a crashed run can't vanish.
fn find_blocks(is_start: [Bool], is_end: [Bool]) -> Found {
  var is_skipped = List.filled(is_start.size, false), unended = List<Size>()
  var open: Size? = none
  for at in 0..is_start.size {
    if open is some(first) and is_end[at] {
      is_skipped[first..at + 1].fill(true)
      open = none
    } else if is_start[at] {
      if open is some(first) { unended.push(first) }
      open = at
    }
  }

  if open is some(first) { unended.push(first) }
  Found { is_skipped, unended }
}
