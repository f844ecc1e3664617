// Finds the items that two lists have in the same order, even if one has a long run of others.
import bitset { BitSet }
import diff

// With more changes than this, the library's diff may keep far fewer items than it could.
const max_exact_changes = 500

// Each item that the shorter list leaves over costs a pass over both lists.
const max_left_over = 250

// Returns a position in `left` for each common item, where that item or an equal one is. They're as
// many as can be, if either list leaves at most `max_left_over` of the items that both have.
pub fn common<T: Key>(left: [T], right: [T]) -> List<Size> {
  kept = diff.items(left, right).filter_map(change => {
    if change is :same(at, _) { at } else { none }
  })

  is_exact = left.size + right.size - 2 * kept.size <= max_exact_changes
  if is_exact or kept.size == min(left.size, right.size) { return kept }

  (a, b) = shared_items(left, right)
  (short, long) = if a.size <= b.size { (a[..], b[..]) } else { (b[..], a[..]) }

  // Only an answer that keeps more than the diff did is worth looking for.
  fit_into(short, long, min(max_left_over, short.size - kept.size - 1)) else kept
}

// Returns each list without the items that the other lacks. An item is its first position in
// `left`.
fn shared_items<T: Key>(left: [T], right: [T]) -> (List<Size>, List<Size>) {
  var firsts = Map<[T], Size>(), in_left = List<Size>(), in_right = List<Size>()
  for at in 0..left.size { in_left.push(firsts.get_or_insert(left[at..at + 1], at)) }
  for at in 0..right.size {
    if firsts.get(right[at..at + 1]) is some(first) { in_right.push(first) }
  }

  shared = BitSet.of(in_right)
  in_left.retain(first => shared.has(first))
  (in_left, in_right)
}

// Drops as few items from `short` as it takes for `long` to have the rest in order, and returns the
// rest. Returns none if that takes more than `max_drops`.
fn fit_into(short: [Size], long: [Size], max_drops: Int) -> List<Size>? {
  // Each pass may drop one more item than the last. `ends[at]` is the least of `long` that holds
  // `short[..at]`, for as far as the pass got.
  var last_ends = List<Size>(), passes = List<BitSet>()
  for _ in 0..max_drops + 1 {
    var ends: List<Size> = [0], dropped = BitSet.new(), end = 0
    for at, item in short {
      // Look only as far as dropping the item would reach, or as leaves room for the rest.
      limit = last_ends.get(at) else long.size - max(short.size - at - 1 - max_drops, 0)
      while end < limit and long[end] != item { end += 1 }
      if end < limit { end += 1 } else if at < last_ends.size { dropped.add(at) } else { break }

      ends.push(end)
    }

    passes.push(dropped)
    if ends.size > short.size { return without_dropped(short, passes) }
    last_ends = ends
  }

  none
}

// Goes back from the last pass. An item that a pass dropped leads to the pass before it.
fn without_dropped(items: [Size], passes: [BitSet]) -> List<Size> {
  var kept = List<Size>(), pass = passes.size - 1
  for at, item in reverse items {
    if passes[pass].has(at) { pass -= 1 } else { kept.push(item) }
  }

  kept.reverse()
  kept
}
