// Each word stands for a line. Its first letter is the wording, and the rest is an identifier.
fn signatures(text: Str) -> List<Signature> {
  text.bytes.words().map(word => Signature { wording: word[..1], identifiers: word[1..] })
}

fn paired(before: Str, after: Str) -> List<(Int, Int)> {
  pair_up(signatures(before), signatures(after))
}

test "an added or reworded line doesn't shift the rest" {
  expect paired("a b c", "a x b y") == [(0, 0), (1, 2)]
  expect paired("", "a").is_empty()
}

test "extra iterations are the last ones" {
  expect paired("x a b a b z", "y a b z") == [(1, 1), (2, 2), (5, 3)]
}

test "identifiers show which row is missing" {
  expect paired("r1 r2 r3", "r1 r3") == [(0, 0), (2, 1)]
}

test "a row whose identifier changed is still paired" {
  expect paired("r1 r2 r3", "r1 r9 r3") == [(0, 0), (1, 1), (2, 2)]
  expect paired("r1 r2 r3", "r1 r9 r3 r4") == [(0, 0), (1, 1), (2, 2)]
}

test "reports with the same wording pair line for line, unless more identifiers pair otherwise" {
  expect paired("r6 r10", "r10 r10") == [(0, 0), (1, 1)]
  expect paired("r1 r2 r3", "r3 r2 r1") == [(0, 0), (1, 1), (2, 2)]
  expect paired("r1 r2 r3 r4 r5", "r2 r9 r4 r5 r6") == [(1, 0), (2, 1), (3, 2), (4, 3)]
}

type Sample = a | b | r1 | r2 | r3

test "pairs are in order, share their wording, and don't depend on which file is first" (
  first: List<Sample>,
  second: List<Sample>,
) {
  before = signatures(first.map(line => line.name).join(" "))
  after = signatures(second.map(line => line.name).join(" "))
  pairs = pair_up(before, after)
  for at, (i, j) in pairs {
    expect before[i].wording == after[j].wording
    if at > 0 { expect pairs[at - 1].0 < i and pairs[at - 1].1 < j }
  }

  expect pair_up(after, before) == pairs.map(((i, j)) => (j, i))
}

type Fate = kept | lost | added
type BodySize = Int where 0 <= it <= 8

test "a line whose identifier is in each report once is paired, and so are the lines below it" (
  jobs: List<Fate>,
  body_size: BodySize,
  is_worded_alike: Bool,
) {
  // The reports have the same wording throughout if they start alike, and gain as many as they
  // lose.
  surplus = jobs.count(fate => fate is :added) - jobs.count(fate => fate is :lost)
  balance = List.filled(surplus.abs(), if surplus > 0 { Fate.lost } else { Fate.added })
  var before: List<Text> = ["a"], after: List<Text> = [if is_worded_alike { "a" } else { "b" }]
  var expected = List<(Int, Int)>()
  fates = if is_worded_alike { jobs + balance } else { jobs }
  for job, fate in fates {
    block = "j{job}{" x".repeat(body_size)}".words().map(word => "{word}")
    if fate is :kept {
      expected.append(List.filled_by(block.size, at => (before.size + at, after.size + at)))
    }

    if fate is not :added { before.extend(block) }
    if fate is not :lost { after.extend(block) }
  }

  pairs = paired(before.join(" "), after.join(" "))
  expect expected.all(pair => pairs.has(pair))
}

test "a step number that happens to be unique doesn't pair one section with another" {
  pairs = paired("a i1 i2 i3 b i1 i2 c i1 i2", "a i1 i2 b i1 i2 c i1 i2 i3")
  expect pairs == [(0, 0), (1, 1), (2, 2), (4, 3), (5, 4), (6, 5), (7, 6), (8, 7), (9, 8)]
}
