// Decides which lines of two reports go together, by their wording, identifiers and layouts.
import ./alignment
import ./layouts { Layout }
import ./lines
import ./outlines { Outline }
import ./rules { Selector }
import ./signatures { Signer }

// `pairs` has the positions of the lines that go together, even if tabs lay them out differently.
pub data Lineup { pairs: List<(Int, Int)>, has_same_wording: Bool }

pub fn Lineup.of(
  before: Outline,
  after: Outline,
  identifiers: [Selector],
  uses_layouts: Bool = false,
) -> Lineup {
  claim are_partners(result.pairs, before, after)
  claim result.has_same_wording == lines.has_same_lines(before.lines, after.lines)

  var signer = Signer.new(identifiers, uses_layouts)
  a = signer.sign(before)
  b = signer.sign(after)
  pairs = alignment.pair_up(a, b)
  prove every (i, j) in pairs { lines.has_same_words(before.lines[i], after.lines[j]) } by {
    lines.wording_is_the_words(before.lines[i], after.lines[j])
  }

  prove every at in 0..min(a.size, b.size) {
    (a[at].wording == b[at].wording) == lines.has_same_words(before.lines[at], after.lines[at])
  }

  Lineup { pairs, has_same_wording: alignment.has_same_wording(a, b) }
}

// Whether each pair is two lines with the same words, and no line is used twice or out of order.
pub spec fn are_partners(paired: [(Int, Int)], before: Outline, after: Outline) -> Bool {
  alignment.is_rising(paired) and every (i, j) in paired {
    0 <= i < before.lines.size
      and 0 <= j < after.lines.size
      and lines.has_same_words(before.lines[i], after.lines[j])
  }
}

// Leaves out the pairs of rows that tabs lay out differently.
pub fn in_same_columns(
  paired: [(Int, Int)],
  before: [Layout?],
  after: [Layout?],
) -> List<(Int, Int)> {
  proved require alignment.is_rising(paired)
  proved require every (i, j) in paired { 0 <= i < before.size and 0 <= j < after.size }

  claim alignment.is_rising(result)
  claim every (i, j) in result { paired.has((i, j)) and layouts.agree(before[i], after[j]) }
  claim result.size <= paired.size
  claim (result.size == paired.size)
    == every (i, j) in paired { layouts.agree(before[i], after[j]) }

  paired.filter(((i, j)) => layouts.agree(before[i], after[j]))
}

// The same, but if rows fall out, it tries lining up by layouts too. An added or a lost row may
// have shifted them, and their layouts show which.
pub fn most_in_same_columns(
  paired: [(Int, Int)],
  before: Outline,
  after: Outline,
  identifiers: [Selector],
) -> List<(Int, Int)> {
  proved require are_partners(paired, before, after)

  claim are_partners(result, before, after)
  claim every (i, j) in result { layouts.agree(before.layouts[i], after.layouts[j]) }

  kept = in_same_columns(paired, before.layouts, after.layouts)
  if kept.size == paired.size { return kept }
  by_layouts = Lineup.of(before, after, identifiers, uses_layouts: true)
  relaid = in_same_columns(by_layouts.pairs, before.layouts, after.layouts)
  if relaid.size > kept.size { relaid } else { kept }
}
