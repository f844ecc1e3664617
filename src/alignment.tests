import server/scenarios
import ./commands { expect_differences }

// Each word stands for a line. Its first letter is the wording, and the rest is an identifier.
fn signatures(text: Str) -> List<Signature> {
  text.bytes.words().map(word => Signature { wording: word[..1], identifiers: word[1..] })
}

fn paired(before: Str, after: Str) -> List<(Int, Int)> {
  pair_up(signatures(before), signatures(after))
}

test "an added or reworded line doesn't shift the rest" {
  expect paired("a b c", "a x b y") == [(0, 0), (1, 2)]
  expect paired("", "a").is_empty()
}

test "extra iterations are the last ones" {
  expect paired("x a b a b z", "y a b z") == [(1, 1), (2, 2), (5, 3)]
}

test "identifiers show which row is missing" {
  expect paired("r1 r2 r3", "r1 r3") == [(0, 0), (2, 1)]
}

test "a row whose identifier changed is still paired" {
  expect paired("r1 r2 r3", "r1 r9 r3") == [(0, 0), (1, 1), (2, 2)]
  expect paired("r1 r2 r3", "r1 r9 r3 r4") == [(0, 0), (1, 1), (2, 2)]
}

test "reports with the same wording pair line for line, unless more identifiers pair otherwise" {
  expect paired("r6 r10", "r10 r10") == [(0, 0), (1, 1)]
  expect paired("r1 r2 r3", "r3 r2 r1") == [(0, 0), (1, 1), (2, 2)]
  expect paired("r1 r2 r3 r4 r5", "r2 r9 r4 r5 r6") == [(1, 0), (2, 1), (3, 2), (4, 3)]
}

type Sample = a | b | r1 | r2 | r3

test "pairs are in order, share their wording, and don't depend on which file is first" (
  first: List<Sample>,
  second: List<Sample>,
) {
  before = signatures(first.map(line => line.name).join(" "))
  after = signatures(second.map(line => line.name).join(" "))
  pairs = pair_up(before, after)
  for at, (i, j) in pairs {
    expect before[i].wording == after[j].wording
    if at > 0 { expect pairs[at - 1].0 < i and pairs[at - 1].1 < j }
  }

  expect pair_up(after, before) == pairs.map(((i, j)) => (j, i))
}

type Fate = kept | lost | added
type BodySize = Int where 0 <= it <= 8

test "a line whose identifier is in each report once is paired, and so are the lines below it" (
  jobs: List<Fate>,
  body_size: BodySize,
  is_worded_alike: Bool,
) {
  // The reports have the same wording throughout if they start alike, and gain as many as they
  // lose.
  surplus = jobs.count(fate => fate is :added) - jobs.count(fate => fate is :lost)
  balance = List.filled(surplus.abs(), if surplus > 0 { Fate.lost } else { Fate.added })
  var before: List<Text> = ["a"], after: List<Text> = [if is_worded_alike { "a" } else { "b" }]
  var expected = List<(Int, Int)>()
  fates = if is_worded_alike { jobs + balance } else { jobs }
  for job, fate in fates {
    block = "j{job}{" x".repeat(body_size)}".words().map(word => "{word}")
    if fate is :kept {
      expected.append(List.filled_by(block.size, at => (before.size + at, after.size + at)))
    }

    if fate is not :added { before.extend(block) }
    if fate is not :lost { after.extend(block) }
  }

  pairs = paired(before.join(" "), after.join(" "))
  expect expected.all(pair => pairs.has(pair))
}

test "a step number that happens to be unique doesn't pair one section with another" {
  pairs = paired("a i1 i2 i3 b i1 i2 c i1 i2", "a i1 i2 b i1 i2 c i1 i2 i3")
  expect pairs == [(0, 0), (1, 1), (2, 2), (4, 3), (5, 4), (6, 5), (7, 6), (8, 7), (9, 8)]
}

test "600 extra lines don't bury the real difference" with scenarios {
  var before = "", after = ""
  for step in 1..=60 {
    before.add("step {step}\nenergy 1.5\n")
    after.add("step {step}\nenergy {if step == 50 { "9.5" } else { "1.5" }}\n")
    if step == 10 {
      after.add(List.filled_by(600, at => "{at} 0.5 0.25\n").join(""))
    }

    if step == 30 { before.add("warning: slow\n") }
  }

  stdout = """
    Lines only in the old report:
    61: warning: slow

    Lines only in the new report:
    21: 0 0.5 0.25
    ... and 599 more

    Numbers that differ, worst first:
    lines    rel   abs  number
    101:700  0.85  8    energy@1: 1.5 -> 9.5

    To pass, a group needs its tolerance with any one limit raised to:
    group     failures  tolerance  abs  rel   digits  ulps
    energy@1  1         none       8    0.85  80      12103423998558208

    DIFFER: 126 numbers compared, 0 tolerated, 1 failed, 601 lines unpaired

    """
  expect_differences("{before}1 2 3\n4 5 6\n", "{after}1 2 3\n4 5 6\n", "--top 1", stdout)
}

// The most lines that any alignment can pair, by the textbook table.
fn most_pairs(before: [u8], after: [u8]) -> Int {
  var above = List.filled(after.size + 1, 0)
  for line in before {
    var row: List<Int> = [0]
    for j, other in after {
      row.push(if line == other { above[j] + 1 } else { max(above[j + 1], row[j]) })
    }

    above = row
  }

  above[after.size]
}

type Wording = u8 where 'a' <= it <= 'f'
type Cycle = List<Wording> where 1 <= it.size <= 4
type RunSize = Int where 480 <= it <= 900
type Edit = insert(u8, Wording) | remove(u8)
type FewEdits = List<Edit> where it.size <= 6

fn repeated(cycle: Cycle, size: Size) -> List<u8> {
  List.filled_by(size, at => cycle[at % cycle.size])
}

fn line_with(wording: u8) -> Signature { Signature { wording: [wording], identifiers: [] } }

test "a long run of extra lines, and a few other changes, leave as many lines paired as can be" (
  log: Cycle,
  ending: Cycle,
  extra: Cycle,
  run_size: RunSize,
  run_start: u8,
  edits: FewEdits,
) {
  var before = repeated(log, 256) + repeated(ending, 8)
  after = before[..run_start] + repeated(extra, run_size) + before[run_start..]
  for change in edits {
    match change {
      :insert(at, wording) => before.insert(at, wording)
      :remove(at) => _ = before.remove(at)
    }
  }

  (short, long) = (before.map(line_with), after.map(line_with))
  expect pair_up(short, long).size == most_pairs(before, after)
  expect pair_up(long, short).size == most_pairs(before, after)
}
