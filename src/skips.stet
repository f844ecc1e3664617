// Leaves out the lines of a report that aren't to be compared. It sees one report at a time.
import glob
import ./labels
import ./lines { Line }

type Pattern { text: Text }

pub type Skip = | line(Pattern)

pub data EmptyPattern {}

pub fn Skip.parse_line(text: Str) -> Skip { :line(Pattern.parse(text)) }

fn Pattern.parse(text: Str) -> Pattern {
  plain = plain_text(text)
  if plain.is_empty() { fail EmptyPattern {} }
  Pattern { text: plain.utf8_lossy() }
}

fn Pattern.matches(self, plain: [u8]) -> Bool { glob.matches_wildcard(@text, plain) }

// Returns a line or a pattern in the form that they're matched in.
fn plain_text(text: [u8]) -> List<u8> { labels.normalized(lines.without_byte_order_mark(text)) }

// What's left of a report. `skipped_count` leaves out the lines that were blank anyway.
pub data Remainder { lines: List<Line>, skipped_count: Size = 0 }

pub fn Remainder.of(report: [u8], skips: [Skip]) -> Remainder {
  from report

  if skips.is_empty() { return Remainder { lines: lines.split(report) } }

  var texts = report.lines(), skipped_count = 0
  for at, is_skipped in find_skipped(texts.map(plain_text), skips) {
    if not is_skipped { continue }
    if not texts[at].trim().is_empty() { skipped_count += 1 }
    texts[at] = []
  }

  Remainder { lines: lines.read_each(texts), skipped_count }
}

// Returns whether each line is skipped.
fn find_skipped(plain: [List<u8>], skips: [Skip]) -> List<Bool> {
  plain.map(text => skips.any(skip => match skip {
    :line(pattern) => pattern.matches(text)
  }))
}
