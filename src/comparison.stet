// Finds everything that differs between two reports. It never sees a tolerance, so no tolerance can
// change how lines are paired or numbers are grouped.
import ./doubles { Double, Readings }
import ./lines { Line }
import ./pairing { Pair, Pairing }
import ./pairs { Difference, Number }
import ./rules { Group, Selector }

// A number or a whole line, as one of the reports has it.
pub data Excerpt { line_number: Int, text: [u8] }

// Two numbers that aren't equal, or whole numbers with other digits. `group` is a position in the
// comparison's `groups`.
pub data Change { group: Size, before: Excerpt, after: Excerpt, difference: Difference }

pub data Comparison {
  removed: List<Excerpt>,
  added: List<Excerpt>,
  changes: List<Change>,
  groups: List<Group>,
  pair_count: Int,
  ignorable_counts: List<Int>,  // How many of each group's pairs aren't identifiers.
} where every change in changes { change.group < groups.size }

pub fn Comparison.of(before: [Line], after: [Line], identifiers: [Selector]) -> Comparison {
  from before, after

  // A line is listed as unpaired exactly when the pairing isn't complete. That comes of a changed
  // word, a missing line, a moved row, or two rows that tabs lay out differently.
  claim if Pairing.of(before, after, identifiers) returns paired {
    (result.removed.size == 0 and result.added.size == 0) == paired.is_complete(before, after)
  }

  // No pair of numbers is skipped, and each is judged with its own group's identifier mark.
  claim if Pairing.of(before, after, identifiers) returns paired {
    result.groups == paired.groups and every readings: Readings {
      if doubles.agrees_with(readings) {
        identical(result.changes, paired.pairs.flat_map(pair => {
          expected_changes(before, after, pair, paired.groups, identifiers, readings)
        }))
      }
    }
  }

  paired = Pairing.of(before, after, identifiers)
  var changes = List<Change>()
  for pair in paired.pairs {
    changes.append(changes_in(before, after, pair, paired.groups, identifiers))
  }

  removed = unpaired(before, paired.pairs.map(pair => pair.before))
  added = unpaired(after, paired.pairs.map(pair => pair.after))
  proof pairing.full_pairing_is_line_for_line(paired, before, after)
  Comparison {
    removed,
    added,
    changes,
    groups: paired.groups,
    pair_count: paired.pairs.sum(pair => pair.group_ids.size),
    ignorable_counts: count_ignorable(before, after, paired, identifiers),
  }
}

// Takes out the pairs of each group that `is_ignored`, apart from identifiers, and counts them.
pub fn Comparison.ignore(edit self, is_ignored: [Bool]) -> Int {
  require is_ignored.size == @groups.size

  claim identical(@changes, (old @changes).filter(change => {
    not is_ignored[change.group] or change.difference is :other_identifier
  }))

  claim @groups == old @groups and @removed == old @removed and @added == old @added
  claim @pair_count + result == old @pair_count

  @changes.retain(change => not is_ignored[change.group] or change.difference is :other_identifier)
  var count = 0
  for group in 0..@groups.size {
    if is_ignored[group] { count += replace(edit @ignorable_counts[group], 0) }
  }

  @pair_count -= count
  count
}

fn count_ignorable(
  before: [Line],
  after: [Line],
  paired: Pairing,
  identifiers: [Selector],
) -> List<Int> {
  is_marked = paired.groups.map(group => rules.is_marked(group, identifiers))
  var counts = List.filled(paired.groups.size, 0)
  for pair in paired.pairs {
    for index, group in pair.group_ids {
      (x, y) = (before[pair.before].number(index), after[pair.after].number(index))
      if not pairs.are_identifiers(x, y, is_marked[group]) { counts[group] += 1 }
    }
  }

  counts
}

// A change for each of a pair of lines' numbers that aren't equal.
pub spec fn expected_changes(
  before: [Line],
  after: [Line],
  pair: Pair,
  groups: [Group],
  identifiers: [Selector],
  readings: Readings,
) -> [Change] {
  require pair.fits(before, after, groups)

  first_changes(before, after, pair, pair.group_ids.size, groups, identifiers, readings)
}

// The same, for the first `count` numbers.
pub spec fn first_changes(
  before: [Line],
  after: [Line],
  pair: Pair,
  count: Int,
  groups: [Group],
  identifiers: [Selector],
  readings: Readings,
) -> [Change] {
  require pair.fits(before, after, groups), 0 <= count <= pair.group_ids.size
  decreases count

  if count == 0 { return [] }
  earlier = first_changes(before, after, pair, count - 1, groups, identifiers, readings)
  (a, b, group) = (before[pair.before], after[pair.after], pair.group_ids[count - 1])
  (x, y) = (a.number(count - 1), b.number(count - 1))
  difference = difference_of(x, y, rules.is_marked(groups[group], identifiers), readings)
  if difference is :equal { return earlier }
  earlier + [
    Change {
      group,
      before: Excerpt { line_number: a.line_number, text: x },
      after: Excerpt { line_number: b.line_number, text: y },
      difference,
    },
  ]
}

pub spec fn difference_of(x: [u8], y: [u8], is_marked: Bool, readings: Readings) -> Difference {
  require x.size <= 1 << 48, y.size <= 1 << 48

  pairs.difference(
    Number { text: x, double: readings.double_of(x) },
    Number { text: y, double: readings.double_of(y) },
    is_marked,
  )
}

fn changes_in(
  before: [Line],
  after: [Line],
  pair: Pair,
  groups: [Group],
  identifiers: [Selector],
) -> List<Change> {
  from before, after
  proved require pair.fits(before, after, groups)

  claim every readings: Readings {
    if doubles.agrees_with(readings) {
      identical(result, expected_changes(before, after, pair, groups, identifiers, readings))
    }
  }

  a = before[pair.before]
  b = after[pair.after]
  var changes = List<Change>()
  for index, respelled in read_respelled(a, b) {
    invariant every readings: Readings {
      if doubles.agrees_with(readings) {
        identical(changes, first_changes(before, after, pair, index, groups, identifiers, readings))
      }
    }

    (x, y) = respelled else continue
    group = pair.group_ids[index]
    difference = pairs.difference(x, y, rules.is_marked(groups[group], identifiers))
    if difference is :equal { continue }
    changes.push(Change {
      group,
      before: Excerpt { line_number: a.line_number, text: x.text },
      after: Excerpt { line_number: b.line_number, text: y.text },
      difference,
    })
  }

  changes
}

// Reads each pair of numbers in two lines, or gives none for a pair that's printed the same.
fn read_respelled(a: Line, b: Line) -> List<(Number, Number)?> {
  proved require a.number_count() == b.number_count()

  claim result.size == a.number_count() and every index, found in result {
    match found {
      none => a.number(index) == b.number(index)
      some((x, y)) => x.text == a.number(index) and y.text == b.number(index)
    }
  }

  claim every readings: Readings {
    if doubles.agrees_with(readings) {
      every found in result {
        if found is some((x, y)) {
          identical(x.double, readings.double_of(x.text))
            and identical(y.double, readings.double_of(y.text))
        }
      }
    }
  }

  var starts = List<Int?>(), texts = List<[u8]>()
  for index in 0..a.number_count() {
    invariant starts.size == index and every done, start in starts {
      match start {
        none => a.number(done) == b.number(done)
        some(at) => 0 <= at < texts.size - 1
          and texts[at] == a.number(done)
          and texts[at + 1] == b.number(done)
      }
    }

    if a.number(index) == b.number(index) {
      starts.push(none)
    } else {
      starts.push(texts.size)
      texts.extend([a.number(index), b.number(index)])
    }
  }

  values = if texts.is_empty() { List<Double>() } else { doubles.read_all(texts) }
  starts.map(start => start.map(at => {
    (
      Number { text: texts[at], double: values[at] },
      Number { text: texts[at + 1], double: values[at + 1] },
    )
  }))
}

fn unpaired(report: [Line], paired_indexes: [Int]) -> List<Excerpt> {
  from report

  claim (result.size == 0) == every index in 0..report.size { paired_indexes.has(index) }

  var is_paired = List.filled(report.size, false), left = List<Excerpt>()
  for at, index in paired_indexes {
    invariant is_paired.size == report.size
      and every i, flag in is_paired { flag == paired_indexes[..at].has(i) }

    is_paired[index] = true
  }

  for index, line in report {
    if not is_paired[index] {
      left.push(Excerpt { line_number: line.line_number, text: line.text })
    }
  }

  left
}
