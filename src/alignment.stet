// Decides which line of one report goes with which line of the other. No tolerance has a say.
import diff

// What a line is recognized by.
pub data Signature { wording: List<u8>, identifiers: List<u8> }

pub Signature is Ordered

// Returns the indexes of the lines that go together, in order. Such lines have the same wording.
pub fn pair_up(before: List<Signature>, after: List<Signature>) -> List<(Int, Int)> {
  claim is_alignment(result, before, after)
  claim if has_same_wording(before, after) {
    result.size == before.size and every at, pair in result { pair == (at, at) }
  }

  // Only such reports can match, so a verdict never depends on the search.
  if has_same_wording(before, after) { return List.filled_by(before.size, index => (index, index)) }

  // A diff breaks ties in favor of one side, so the sides are put in a fixed order first.
  if before < after { search(before, after) } else { search(after, before).map(((j, i)) => (i, j)) }
}

// Whether each pair is two lines with the same wording, and no line is used twice or out of order.
pub spec fn is_alignment(pairs: [(Int, Int)], before: [Signature], after: [Signature]) -> Bool {
  is_rising(pairs) and every (i, j) in pairs {
    0 <= i < before.size and 0 <= j < after.size and before[i].wording == after[j].wording
  }
}

spec fn is_rising(pairs: [(Int, Int)]) -> Bool {
  every at in 1..pairs.size {
    pairs[at - 1].0 < pairs[at].0 and pairs[at - 1].1 < pairs[at].1
  }
}

pub fn has_same_wording(before: [Signature], after: [Signature]) -> Bool {
  before.size == after.size and every at, line in before { line.wording == after[at].wording }
}

// Rows of a table all have the same wording. Matching identifiers first keeps one missing row from
// shifting all that follow it. What's left between those matches is paired by wording alone.
fn search(left: [Signature], right: [Signature]) -> List<(Int, Int)> {
  claim is_alignment(result, left, right)

  var pairs = List<(Int, Int)>(), left_start = 0, right_start = 0
  anchors = in_common(left, right) + [(left.size, right.size)]
  for at, (left_end, right_end) in anchors {
    invariant (left_start, right_start)
      == if at == 0 { (0, 0) } else { (anchors[at - 1].0 + 1, anchors[at - 1].1 + 1) }
    invariant if pairs.last() is some((i, j)) { i < left_start and j < right_start }

    if left_start < left_end and right_start < right_end {
      left_gap = left[left_start..left_end].map(line => line.wording)
      right_gap = right[right_start..right_end].map(line => line.wording)
      between = in_common(left_gap, right_gap)
      pairs.append(between.map(((i, j)) => (left_start + i, right_start + j)))
    }

    if left_end < left.size { pairs.push((left_end, right_end)) }
    left_start = left_end + 1
    right_start = right_end + 1
  }

  pairs
}

// Pairs the items that a diff keeps, each as early as it can be. So if one log ran for more
// iterations, it's the last ones that are left over.
fn in_common<T: Key>(left: [T], right: [T]) -> List<(Int, Int)> {
  claim is_rising(result)
  claim every (i, j) in result {
    0 <= i < left.size and 0 <= j < right.size and left[i] == right[j]
  }

  var pairs = List<(Int, Int)>(), i = 0, j = 0
  for change in diff.items(left, right) {
    :same(kept, _) = change else continue
    while left[i] != left[kept] { i += 1 }
    while right[j] != left[kept] { j += 1 }
    pairs.push((i, j))
    i += 1
    j += 1
  }

  pairs
}
