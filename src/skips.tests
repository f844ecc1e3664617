import server/scenarios { CommandResult, run_command }
import ./commands { expect_differences, with_reports }

fn is_skipped_by(pattern: Str, line: [u8]) -> Bool {
  Remainder.of(line, [Skip.parse_line(pattern)]).lines.is_empty()
}

test "a pattern has to match the whole line, in the same case" {
  expect is_skipped_by(each("Host ann", "Host *", "*ann", "Host a?n", "*"), "Host ann")
  expect not is_skipped_by(each("Host", "ann", "host *", "Host ?", "Hostann"), "Host ann")
}

test "a backslash makes a wildcard literal, and brackets always are" {
  expect is_skipped_by(`\*\* [ok] C:\\*`, `** [ok] C:\tmp`)
  expect not is_skipped_by(each(`\*`, `\?`, "[a]"), "a")
}

test "padding and a byte order mark count for nothing, in a line or in a pattern" {
  spellings = ["wall 3 s", "\t wall \t3  s ", "\u{feff}wall 3 s", "\u{feff}  wall\t3 s\r\n"]
  expect is_skipped_by(spellings[each(0..4)], spellings[each(0..4)])
}

test "a line that can't be printed is matched by a wildcard or by its printed text" {
  line = concat(["\u{1b}[1mDur", [0xe9], "e 3"])
  expect is_skipped_by(each("*Dur?e *", "\u{1b}[1m*", "\u{fffd}[1mDur\u{fffd}e 3"), line)
}

test "a pattern can't be empty" {
  expect Skip.parse_line(each("", " \t", "\u{feff}")) fails EmptyPattern {}
}

test "a skipped line counts once, unless it's blank, and the others keep their numbers" {
  left = Remainder.of("ab\n\nc\nb", [Skip.parse_line("a*"), Skip.parse_line("*b")])
  expect left.lines.map(line => line.line_number) == [3] and left.skipped_count == 2
  expect Remainder.of("a\n \n\nb", [Skip.parse_line("*")]).skipped_count == 2
}

test "a block is split at its first arrow that has a space on each side" {
  expect Skip.parse_block("a  => b => c")
    == :block(Pattern { text: "a" }, Pattern { text: "b => c" })
  expect Skip.parse_block("a=> b") == :paragraph(Pattern { text: "a=> b" })
  expect Skip.parse_block(each("", " => b", "a =>  ", " => ")) fails EmptyPattern {}
}

// The pattern `*a*` matches the samples that have an a, and so on.
table Sample | text: Str {
  blank      | " "
  a          | "a"
  b          | "b"
  both       | "a b"
  other      | "c 1"
}

type Letter = a | b | c
type ModelSkip = line(Letter) | paragraph(Letter) | block(Letter, Letter)

fn ModelSkip.parsed(self) -> Skip {
  match self {
    :line(letter) => Skip.parse_line("*{letter.name}*")
    :paragraph(start) => Skip.parse_block("*{start.name}*")
    :block(start, end) => Skip.parse_block("*{start.name}* => *{end.name}*")
  }
}

fn Sample.has(self, letter: Letter) -> Bool { @text.contains(letter.name) }

// Returns how many lines are skipped from the top, or none if a block with no end starts there.
fn ModelSkip.reach(self, samples: [Sample]) -> Int? {
  (top, below) = (samples[0], samples[1..])
  match self {
    :line(letter) if top.has(letter) => 1
    :paragraph(start) if top.has(start) => samples.find(:blank) else samples.size
    :block(start, end) if top.has(start) => {
      next = try below.find_where(sample => sample.has(start) or sample.has(end))
      if below[next].has(end) { next + 2 } else { none }
    }
    else => 0
  }
}

type FewSkips = List<ModelSkip> where it.size <= 3

test "what's left is the report with a plain model's lines blank, in either order of skips" (
  samples: List<Sample>,
  given: FewSkips,
) {
  var blanked = copy samples, unended = List<Int>()
  for skip in given {
    var at = 0
    while at < samples.size {
      reach = skip.reach(samples[at..])
      if reach is some(count) { blanked[at..at + count].fill(:blank) } else { unended.push(at + 1) }
      at += max(reach else 0, 1)
    }
  }

  report = samples.map(sample => sample.text).join("\n")
  blanked_report = blanked.map(sample => sample.text).join("\n")
  for order in [given, given.reversed()] {
    expect Remainder.of(report, order.map(skip => skip.parsed())) == Remainder {
      lines: lines.split(blanked_report),
      skipped_count: blanked.count(line => line is :blank) - samples.count(line => line is :blank),
      unended: unended.min(),
    }
  }
}

// The whole command.

test "a skipped note isn't taken for a heading, and other lines keep their numbers" with scenarios {
  before = "job energy\n1 2.0\nstep halved\n90071992547409920001 3.0\n"
  after = "job energy\n1 2.0\n90071992547409920002 3.0\nstep halved twice\n"
  stdout = """
    Lines only in the new report:
    4: step halved twice

    Numbers that differ, worst first:
    lines  rel         abs  number
    4:3    identifier  -    job@1: 90071992547409920001 -> 90071992547409920002

    To pass, a group needs its tolerance with any one limit raised to:
    group  failures  tolerance  abs  rel  digits  ulps
    job@1  1         none       -    -    -       -

    DIFFER: 4 numbers compared, 0 tolerated, 1 failed, 1 line unpaired, 1 line skipped

    """
  expect_differences(before, after, "--skip 'step halved' --id job", stdout)
}

test "a pattern may start with a dash, and one that matches nothing gets no warning"
    with scenarios {
  with_reports("--- 3 s\n".repeat(1000), "--- 4 s", () => {
    expect run_command("old new --skip '---*' --skip other") == CommandResult {
      stdout: "MATCH: 0 numbers compared, 0 tolerated, 0 failed, 0 lines unpaired"
        + ", 1,001 lines skipped\n",
    }
  })
}

test "a ruler that ends a block doesn't start another, and each line counts once" with scenarios {
  before = "=====\npair 0.51\n\nneigh 0.20\n=====\nenergy = 2.0\n=====\ncomm 0.1\n=====\n"
  after = "=======\nsync 0.7\n=======\nenergy = 2.5\n"
  stdout = """
    Numbers that differ, worst first:
    lines  rel  abs  number
    6:4    0.2  0.5  energy@1: 2.0 -> 2.5

    To pass, a group needs its tolerance with any one limit raised to:
    group     failures  tolerance  abs  rel  digits  ulps
    energy@1  1         none       0.5  0.2  5       1125899906842624

    DIFFER: 1 number compared, 0 tolerated, 1 failed, 0 lines unpaired, 10 lines skipped

    """
  expect_differences(before, after, "--skip-block '===* => ===*' --skip '===*'", stdout)
}

test "a crashed run doesn't vanish into a block" with scenarios {
  before = "mass = 4.0\nTiming:\npair 0.51\nEnd of timing\n"
  after = "mass = 4.0\nTiming:\nsolver crashed\nTiming:\npair 0.32\nEnd of timing\n"
    + "Timing:\nout of memory\n"
  stdout = """
    Lines only in the new report:
    2: Timing:
    3: solver crashed
    7: Timing:
    8: out of memory

    DIFFER: 1 number compared, 0 tolerated, 0 failed, 4 lines unpaired, 6 lines skipped

    """
  stderr = "numcmp: warning: block has no end, new line 2\n"
  with_reports(before, after, () => {
    expect run_command("old new --skip-block 'Timing: => End of timing'")
      == CommandResult { exit_code: 1, stdout, stderr }
  })
}

test "each report gets one warning of a block with no end, and may still match" with scenarios {
  with_reports("a\nb", "\na\nb", () => {
    expect run_command("old new --skip-block 'b => z' --skip-block 'a => z'") == CommandResult {
      stdout: "MATCH: 0 numbers compared, 0 tolerated, 0 failed, 0 lines unpaired\n",
      stderr: "numcmp: warning: block has no end, old line 1\n"
        + "numcmp: warning: block has no end, new line 2\n",
    }
  })
}

test "a block with no END runs up to a blank line or the report's end" with scenarios {
  before = "Timing breakdown:\npair 0.51\nneigh 0.20\n\nmass = 4.0\nTiming totals:\nall 0.71\n"
  after = "Timing breakdown:\npair 0.32\nsync 0.10\ncomm 0.05\n\nmass = 4.0\n"
  options = each("--skip-block 'Timing*' --skip 'pair *'", "--skip 'pair *' --skip-block 'Timing*'")
  with_reports(before, after, () => {
    expect run_command("old new {options}") == CommandResult {
      stdout: "MATCH: 1 number compared, 0 tolerated, 0 failed, 0 lines unpaired, 9 lines skipped\n",
    }
  })
}

test "a log matches once its dates are skipped and its timings ignored" with scenarios {
  before = "Run started Mon Nov 30 12:30:01 2026\nenergy = 2.000  wall = 12.3 s\n"
  after = "  Run  started Wed Jan  6 09:02:44 2027\nNote: underflow is signalling\n"
    + "energy = 2.001  wall = inf s\n"
  options = "--skip 'Run started *' --skip 'Note: *' --ignore wall --tol digits=1"
  with_reports(before, after, () => {
    expect run_command("old new {options}") == CommandResult {
      stdout: "MATCH: 1 number compared, 1 tolerated, 0 failed, 0 lines unpaired"
        + ", 3 lines skipped, 1 number ignored\n",
    }
  })
}
