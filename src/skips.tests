fn is_skipped_by(pattern: Str, line: [u8]) -> Bool {
  Remainder.of(line, [Skip.parse_line(pattern)]).lines.is_empty()
}

test "a pattern has to match the whole line, in the same case" {
  expect is_skipped_by(each("Host ann", "Host *", "*ann", "Host a?n", "*"), "Host ann")
  expect not is_skipped_by(each("Host", "ann", "host *", "Host ?", "Hostann"), "Host ann")
}

test "a backslash makes a wildcard literal, and brackets always are" {
  expect is_skipped_by(`\*\* [ok] C:\\*`, `** [ok] C:\tmp`)
  expect not is_skipped_by(each(`\*`, `\?`, "[a]"), "a")
}

test "padding and a byte order mark count for nothing, in a line or in a pattern" {
  spellings = ["wall 3 s", "\t wall \t3  s ", "\u{feff}wall 3 s", "\u{feff}  wall\t3 s\r\n"]
  expect is_skipped_by(spellings[each(0..4)], spellings[each(0..4)])
}

test "a line that can't be printed is matched by a wildcard or by its printed text" {
  line = concat(["\u{1b}[1mDur", [0xe9], "e 3"])
  expect is_skipped_by(each("*Dur?e *", "\u{1b}[1m*", "\u{fffd}[1mDur\u{fffd}e 3"), line)
}

test "a pattern can't be empty" {
  expect Skip.parse_line(each("", " \t", "\u{feff}")) fails EmptyPattern {}
}

test "a skipped line counts once, unless it's blank, and the others keep their numbers" {
  left = Remainder.of("ab\n\nc\nb", [Skip.parse_line("a*"), Skip.parse_line("*b")])
  expect left.lines.map(line => line.line_number) == [3] and left.skipped_count == 2
  expect Remainder.of("a\n \n\nb", [Skip.parse_line("*")]).skipped_count == 2
}

test "a block is split at its first arrow that has a space on each side" {
  expect Skip.parse_block("a  => b => c")
    == :block(Pattern { text: "a" }, Pattern { text: "b => c" })
  expect Skip.parse_block("a=> b") == :paragraph(Pattern { text: "a=> b" })
  expect Skip.parse_block(each("", " => b", "a =>  ", " => ")) fails EmptyPattern {}
}

// The pattern `*a*` matches the samples that have an a, and so on.
table Sample | text: Str {
  blank      | " "
  a          | "a"
  b          | "b"
  both       | "a b"
  other      | "c 1"
}

type Letter = a | b | c
type ModelSkip = line(Letter) | paragraph(Letter) | block(Letter, Letter)

fn ModelSkip.parsed(self) -> Skip {
  match self {
    :line(letter) => Skip.parse_line("*{letter.name}*")
    :paragraph(start) => Skip.parse_block("*{start.name}*")
    :block(start, end) => Skip.parse_block("*{start.name}* => *{end.name}*")
  }
}

fn Sample.has(self, letter: Letter) -> Bool { @text.contains(letter.name) }

// Returns how many lines are skipped from the top, or none if a block with no end starts there.
fn ModelSkip.reach(self, samples: [Sample]) -> Int? {
  (top, below) = (samples[0], samples[1..])
  match self {
    :line(letter) if top.has(letter) => 1
    :paragraph(start) if top.has(start) => samples.find(:blank) else samples.size
    :block(start, end) if top.has(start) => {
      next = try below.find_where(sample => sample.has(start) or sample.has(end))
      if below[next].has(end) { next + 2 } else { none }
    }
    else => 0
  }
}

type FewSkips = List<ModelSkip> where it.size <= 3

test "what's left is the report with a plain model's lines blank, in either order of skips" (
  samples: List<Sample>,
  given: FewSkips,
) {
  var blanked = copy samples, unended = List<Int>()
  for skip in given {
    var at = 0
    while at < samples.size {
      reach = skip.reach(samples[at..])
      if reach is some(count) { blanked[at..at + count].fill(:blank) } else { unended.push(at + 1) }
      at += max(reach else 0, 1)
    }
  }

  report = samples.map(sample => sample.text).join("\n")
  blanked_report = blanked.map(sample => sample.text).join("\n")
  for order in [given, given.reversed()] {
    expect Remainder.of(report, order.map(skip => skip.parsed())) == Remainder {
      lines: lines.split(blanked_report),
      skipped_count: blanked.count(line => line is :blank) - samples.count(line => line is :blank),
      unended: unended.min(),
    }
  }
}
