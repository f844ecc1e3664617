fn is_skipped_by(pattern: Str, line: [u8]) -> Bool {
  Remainder.of(line, [Skip.parse_line(pattern)]).lines.is_empty()
}

test "a pattern has to match the whole line, in the same case" {
  expect is_skipped_by(each("Host ann", "Host *", "*ann", "Host a?n", "*"), "Host ann")
  expect not is_skipped_by(each("Host", "ann", "host *", "Host ?", "Hostann"), "Host ann")
}

test "a backslash makes a wildcard literal, and brackets always are" {
  expect is_skipped_by(`\*\* [ok] C:\\*`, `** [ok] C:\tmp`)
  expect not is_skipped_by(each(`\*`, `\?`, "[a]"), "a")
}

test "padding and a byte order mark count for nothing, in a line or in a pattern" {
  spellings = ["wall 3 s", "\t wall \t3  s ", "\u{feff}wall 3 s", "\u{feff}  wall\t3 s\r\n"]
  expect is_skipped_by(spellings[each(0..4)], spellings[each(0..4)])
}

test "a line that can't be printed is matched by a wildcard or by its printed text" {
  line = concat(["\u{1b}[1mDur", [0xe9], "e 3"])
  expect is_skipped_by(each("*Dur?e *", "\u{1b}[1m*", "\u{fffd}[1mDur\u{fffd}e 3"), line)
}

test "a pattern can't be empty" {
  expect Skip.parse_line(each("", " \t", "\u{feff}")) fails EmptyPattern {}
}

test "a skipped line counts once, unless it's blank, and the others keep their numbers" {
  left = Remainder.of("ab\n\nc\nb", [Skip.parse_line("a*"), Skip.parse_line("*b")])
  expect left.lines.map(line => line.line_number) == [3] and left.skipped_count == 2
  expect Remainder.of("a\n \n\nb", [Skip.parse_line("*")]).skipped_count == 2
}
