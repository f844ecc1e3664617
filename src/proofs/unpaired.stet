// Proves when a pairing leaves no line over.
part of pairing

// If no line is left over, then the reports have the same words throughout.
pub proof fn full_pairing_is_line_for_line(paired: Pairing, before: [Line], after: [Line]) {
  require paired.fits(before, after)

  spec (old_side, new_side) =
    (paired.pairs.map(pair => pair.before), paired.pairs.map(pair => pair.after))
  claim paired.is_complete(before, after)
    == ((every at in 0..before.size { old_side.has(at) })
      and every at in 0..after.size { new_side.has(at) })

  rising_list_covers_range(old_side, before.size)
  rising_list_covers_range(new_side, after.size)
}

proof fn rising_list_covers_range(indexes: [Int], size: Int) {
  require size >= 0, every index in indexes { 0 <= index < size }
  require every at in 1..indexes.size { indexes[at - 1] < indexes[at] }

  claim (every index in 0..size { indexes.has(index) }) == (indexes == range_list(0, size))

  if indexes.last() is some(last) { rising_list_covers_range(indexes[..indexes.size - 1], last) }
}

proof fn pairs_are_no_more_than_lines(paired: [(Int, Int)], size: Int) {
  require size >= 0, alignment.is_rising(paired), every (i, _) in paired { 0 <= i < size }

  claim paired.size <= size

  if paired.last() is some((last, _)) {
    pairs_are_no_more_than_lines(paired[..paired.size - 1], last)
  }
}
