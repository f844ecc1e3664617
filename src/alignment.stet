// Decides which line of one report goes with which line of the other. No tolerance has a say.
import ./subsequences

// The `layout_id` of a line that has no layout to go by.
pub const no_layout = 0

// What a line is recognized by.
pub data Signature { wording: List<u8>, identifiers: List<u8>, layout_id: Size = no_layout }

pub Signature is Ordered

// Returns the indexes of the lines that go together, in order. Such lines have the same wording.
pub fn pair_up(before: List<Signature>, after: List<Signature>) -> List<(Int, Int)> {
  claim is_alignment(result, before, after)
  claim if has_same_wording(before, after) and not has_moved_line(before, after) {
    result.size == before.size and every at, pair in result { pair == (at, at) }
  }

  if not has_same_wording(before, after) { return search_either_way(before, after) }

  // An identifier that changed in place stays paired, even if it became its neighbor's.
  in_place = line_for_line(before.size)
  if not has_moved_line(before, after) { return in_place }
  moved = search_either_way(before, after)
  is_better = identified_count(moved, before, after) > identified_count(in_place, before, after)
  if is_better { moved } else { in_place }
}

pub fn line_for_line(size: Size) -> List<(Int, Int)> { List.filled_by(size, at => (at, at)) }

// Whether a line's identifiers have left one place and turned up in another. If not, no search can
// pair more of them than line for line does.
fn has_moved_line(before: [Signature], after: [Signature]) -> Bool {
  var replaced = Set<Signature>()
  for at, line in before {
    if line != after[at] { replaced.add(line) }
  }

  any at, line in after { line != before[at] and replaced.has(line) }
}

// A diff breaks ties in favor of one side, so the sides are put in a fixed order first.
fn search_either_way(before: List<Signature>, after: List<Signature>) -> List<(Int, Int)> {
  claim is_alignment(result, before, after)

  if before < after {
    best_of(before, after)
  } else {
    best_of(after, before).map(((j, i)) => (i, j))
  }
}

// Whether each pair is two lines with the same wording, and no line is used twice or out of order.
pub spec fn is_alignment(pairs: [(Int, Int)], before: [Signature], after: [Signature]) -> Bool {
  is_rising(pairs) and every (i, j) in pairs {
    0 <= i < before.size and 0 <= j < after.size and before[i].wording == after[j].wording
  }
}

pub spec fn is_rising(pairs: [(Int, Int)]) -> Bool {
  every at in 1..pairs.size {
    pairs[at - 1].0 < pairs[at].0 and pairs[at - 1].1 < pairs[at].1
  }
}

pub fn has_same_wording(before: [Signature], after: [Signature]) -> Bool {
  before.size == after.size and every at, line in before { line.wording == after[at].wording }
}

// A diff counts all lines alike, so it would give up a job's line to pair two lines that have no
// identifier. Starting from unique identifiers prevents that. But one can be unique by chance, as
// the last step of the longest loop is, so that start has to pair more identifiers to be chosen.
fn best_of(left: [Signature], right: [Signature]) -> List<(Int, Int)> {
  claim is_alignment(result, left, right)

  plain = search(left, right, :signatures)
  paired = identified_count(plain, left, right)
  if paired == min(left.count(is_identified), right.count(is_identified)) { return plain }
  anchored = search(left, right, :unique_identifiers)
  if identified_count(anchored, left, right) > paired { anchored } else { plain }
}

fn is_identified(line: Signature) -> Bool { not line.identifiers.is_empty() }

fn identified_count(pairs: [(Int, Int)], left: [Signature], right: [Signature]) -> Size {
  pairs.count(((i, j)) => is_identified(left[i]) and left[i] == right[j])
}

// Rows of a table all have the same wording. Matching identifiers first keeps one missing row from
// shifting all that follow it.
type Clue = unique_identifiers | signatures | wording

// Pairs lines by one clue, and what's left between those by the weaker ones.
fn search(left: [Signature], right: [Signature], clue: Clue) -> List<(Int, Int)> {
  claim is_alignment(result, left, right)

  (found, weaker) = match clue {
    :unique_identifiers => (uniquely_identified(left, right), Clue.signatures)
    :signatures => (in_common(left, right), Clue.wording)
    :wording => return in_common(left.map(line => line.wording), right.map(line => line.wording))
  }

  var pairs = List<(Int, Int)>(), left_start = 0, right_start = 0
  anchors = found + [(left.size, right.size)]
  for at, (left_end, right_end) in anchors {
    invariant (left_start, right_start)
      == if at == 0 { (0, 0) } else { (anchors[at - 1].0 + 1, anchors[at - 1].1 + 1) }
    invariant if pairs.last() is some((i, j)) { i < left_start and j < right_start }

    if left_start < left_end and right_start < right_end {
      between = search(left[left_start..left_end], right[right_start..right_end], weaker)
      pairs.append(between.map(((i, j)) => (left_start + i, right_start + j)))
    }

    if left_end < left.size { pairs.push((left_end, right_end)) }
    left_start = left_end + 1
    right_start = right_end + 1
  }

  pairs
}

// Pairs lines that have identifiers, and are each the only such line in their report.
fn uniquely_identified(left: [Signature], right: [Signature]) -> List<(Int, Int)> {
  claim is_alignment(result, left, right)

  (in_left, in_right) = (unique_positions(left), unique_positions(right))
  partners = right.map(line => {
    if in_right.get(line) is some(some(_)) { in_left.get(line) else none } else { none }
  })

  in_common(List.filled_by(left.size, at => some(at)), partners)
}

// Returns the position of each line that has identifiers, or none for one that recurs.
fn unique_positions(report: [Signature]) -> Map<Signature, Int?> {
  claim every line, position in result {
    if position is some(at) { 0 <= at < report.size and report[at] == line }
  }

  var positions = Map<Signature, Int?>()
  for at, line in report {
    if is_identified(line) {
      positions[line] = if positions.has(line) { none } else { at }
    }
  }

  positions
}

// Pairs the items that are in common, each as early as it can be. So if one log ran for more
// iterations, it's the last ones that are left over.
fn in_common<T: Key>(left: [T], right: [T]) -> List<(Int, Int)> {
  claim is_rising(result)
  claim every (i, j) in result {
    0 <= i < left.size and 0 <= j < right.size and left[i] == right[j]
  }

  var pairs = List<(Int, Int)>(), i = 0, j = 0
  for kept in subsequences.common(left, right) {
    while left[i] != left[kept] { i += 1 }
    while right[j] != left[kept] { j += 1 }
    pairs.push((i, j))
    i += 1
    j += 1
  }

  pairs
}
