// Leaves out the lines of a report that aren't to be compared. It sees one report at a time.
import glob
import ./labels
import ./lines { Line }
import ./normal_form

type Pattern { text: Text }

pub type Skip =
  | line(Pattern)
  | paragraph(start: Pattern)  // It runs up to the next blank line, or the report's end.
  | block(start: Pattern, end: Pattern)

pub data EmptyPattern {}

pub fn Skip.parse_line(text: Str) -> Skip { :line(Pattern.parse(text)) }

// Reads START => END, or just START.
pub fn Skip.parse_block(text: Str) -> Skip {
  (start, some(end)) = text.cut_text(" => ") else return :paragraph(Pattern.parse(text))
  :block(Pattern.parse(start), Pattern.parse(end))
}

fn Pattern.parse(text: Str) -> Pattern {
  plain = plain_text(text)
  if plain.is_empty() { fail EmptyPattern {} }
  Pattern { text: plain.utf8_lossy() }
}

fn Pattern.match_each(self, plain: [List<u8>]) -> List<Bool> {
  plain.map(text => glob.matches_wildcard(@text, text))
}

// Returns a line or a pattern in the form that they're matched in.
fn plain_text(text: [u8]) -> List<u8> { normal_form.of(lines.without_byte_order_mark(text)) }

// What's left of a report.
pub data Remainder {
  lines: List<Line>,
  skipped_count: Size = 0,  // This leaves out the lines that were blank anyway.
  unended: Int? = none,     // The number of the earliest line that starts a block with no end.
}

pub fn Remainder.of(report: [u8], skips: [Skip]) -> Remainder {
  from report

  // What's left is what any report would give that has just those lines blank.
  claim if plain_lines(report) returns plain {
    every blanked: List<u8> {
      if is_blanked(blanked.line_list(), report.line_list(), plain, skips)
          and lines.split(blanked) returns expected {
        result.lines == expected
      }
    }
  }

  // Each line that isn't blank is either left or counted.
  claim result.lines.size + result.skipped_count
    == report.line_list().count(text => text.trim().size > 0)

  if skips.is_empty() { return Remainder { lines: lines.split(report) } }

  var texts = report.lines(), skipped_count = 0
  found = find_all(plain_lines(report), skips)
  for at, is_skipped in found.is_skipped {
    invariant texts.size == found.is_skipped.size and every line, text in texts {
      text == if line < at and found.is_skipped[line] { [] } else { report.line_list()[line] }
    }

    invariant skipped_count + texts.count(text => text.trim().size > 0)
      == report.line_list().count(text => text.trim().size > 0)

    if not is_skipped { continue }
    if not texts[at].trim().is_empty() { skipped_count += 1 }
    texts[at] = []
  }

  Remainder {
    lines: lines.read_each(texts),
    skipped_count,
    unended: found.unended.min().map(at => at + 1),
  }
}

fn plain_lines(report: [u8]) -> List<List<u8>> { report.lines().map(plain_text) }

// Whether `left` is `texts` with each line blank that a skip covers, and the rest as they were.
spec fn is_blanked(left: [[u8]], texts: [[u8]], plain: [List<u8>], skips: [Skip]) -> Bool {
  require plain.size == texts.size

  left.size == texts.size and every at, text in texts {
    left[at] == if any skip in skips { skip.covers(plain, at) } { [] } else { text }
  }
}

spec fn Skip.covers(self, plain: [List<u8>], at: Int) -> Bool {
  opaque

  require 0 <= at < plain.size

  match self {
    :line(pattern) => pattern.matching(plain)[at]
    :paragraph(start) =>
      is_in_paragraph(start.matching(plain), plain.map(text => text.is_empty()), at)
    :block(start, end) => is_in_block(start.matching(plain), end.matching(plain), at, plain.size)
  }
}

spec fn Pattern.matching(self, plain: [List<u8>]) -> [Bool] {
  plain.map(text => glob.matches_wildcard(@text, text))
}

// Whether each line is skipped, and the positions of those that start a block with no end.
data Found { is_skipped: List<Bool>, unended: List<Size> = [] }

fn find_all(plain: [List<u8>], skips: [Skip]) -> Found {
  claim result.is_skipped.size == plain.size and every at, is_skipped in result.is_skipped {
    is_skipped == any skip in skips { skip.covers(plain, at) }
  }

  var is_skipped = List.filled(plain.size, false), unended = List<Size>()
  for skip in skips {
    found = skip.find(plain)
    is_skipped = List.filled_by(plain.size, at => is_skipped[at] or found.is_skipped[at])
    unended.extend(found.unended)
  }

  Found { is_skipped, unended }
}

fn Skip.find(self, plain: [List<u8>]) -> Found {
  claim result.is_skipped.size == plain.size
    and every at, is_skipped in result.is_skipped { is_skipped == @covers(plain, at) }

  match self {
    :line(pattern) => Found { is_skipped: pattern.match_each(plain) }
    :paragraph(start) =>
      find_paragraphs(start.match_each(plain), plain.map(text => text.is_empty()))
    :block(start, end) => find_blocks(start.match_each(plain), end.match_each(plain))
  }
}

fn find_paragraphs(is_start: [Bool], is_blank: [Bool]) -> Found {
  require is_blank.size == is_start.size

  claim result.is_skipped.size == is_start.size and every at, is_skipped in result.is_skipped {
    is_skipped == is_in_paragraph(is_start, is_blank, at)
  }

  var is_skipped = List<Bool>(), is_open = false
  for at in 0..is_start.size {
    is_open = is_start[at] or (is_open and not is_blank[at])
    is_skipped.push(is_open)
  }

  Found { is_skipped }
}

spec fn is_in_paragraph(is_start: [Bool], is_blank: [Bool], at: Int) -> Bool {
  require 0 <= at < is_start.size, is_blank.size == is_start.size

  any first in 0..=at {
    is_start[first] and every later in first + 1..=at { not is_blank[later] }
  }
}

// No line is skipped until its block's end is seen, so that a crashed run can't vanish.
fn find_blocks(is_start: [Bool], is_end: [Bool]) -> Found {
  require is_end.size == is_start.size

  claim result.is_skipped.size == is_start.size and every at, is_skipped in result.is_skipped {
    is_skipped == is_in_block(is_start, is_end, at, is_start.size)
  }

  var is_skipped = List.filled(is_start.size, false), unended = List<Size>()
  var open: Size? = none
  for at in 0..is_start.size {
    invariant every first: Int { is_open_at(is_start, is_end, first, at) == (open == first) }

    // Only the blocks that have ended so far are skipped.
    invariant is_skipped.size == is_start.size
      and every line, flag in is_skipped { flag == is_in_block(is_start, is_end, line, at) }

    if open is some(first) and is_end[at] {
      prove is_open_at(is_start, is_end, first, at)
      prove not is_open_at(is_start, is_end, at, at + 1)
      is_skipped[first..at + 1].fill(true)
      open = none
    } else if is_start[at] {
      if open is some(first) { unended.push(first) }
      open = at
    }
  }

  if open is some(first) { unended.push(first) }
  Found { is_skipped, unended }
}

// Whether a line is in a block whose END comes before `limit`.
spec fn is_in_block(is_start: [Bool], is_end: [Bool], at: Int, limit: Int) -> Bool {
  require limit <= is_start.size, is_end.size == is_start.size, 0 <= at

  any last in at..limit {
    is_end[last] and any first in 0..=at { is_open_at(is_start, is_end, first, last) }
  }
}

// Whether `first` is a START, and not another block's END, with no START or END from there to `at`.
spec fn is_open_at(is_start: [Bool], is_end: [Bool], first: Int, at: Int) -> Bool {
  require at <= is_start.size, is_end.size == is_start.size
  decreases at

  0 <= first < at
    and is_start[first]
    and (every between in first + 1..at { not is_start[between] and not is_end[between] })
    and not (is_end[first]
      and any earlier in 0..first { is_open_at(is_start, is_end, earlier, first) })
}
