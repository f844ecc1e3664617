// Finds everything that differs between two reports. It never sees a tolerance, so no tolerance can
// change how lines are paired or numbers are grouped.
import ./doubles
import ./lines { Line }
import ./pairing { Pairing }
import ./pairs { Difference, Number }
import ./rules { Group, Selector }

// A number or a whole line, as one of the reports has it.
pub data Excerpt { line_number: Int, text: [u8] }

// Two numbers that aren't equal. `group` is a position in the comparison's `groups`.
pub data Change { group: Size, before: Excerpt, after: Excerpt, difference: Difference }

pub data Comparison {
  removed: List<Excerpt>,
  added: List<Excerpt>,
  changes: List<Change>,
  groups: List<Group>,
  pair_count: Int,
} where every change in changes { change.group < groups.size }

pub fn Comparison.of(before: [Line], after: [Line], identifiers: [Selector]) -> Comparison {
  from before, after

  paired = Pairing.of(before, after, identifiers)
  marks = paired.groups.map(group => rules.is_marked(group, identifiers))
  var changes = List<Change>()
  for pair in paired.pairs {
    changes.append(changes_in(before[pair.before], after[pair.after], pair.group_ids, marks))
  }

  Comparison {
    removed: unpaired(before, paired.pairs.map(pair => pair.before)),
    added: unpaired(after, paired.pairs.map(pair => pair.after)),
    changes,
    groups: paired.groups,
    pair_count: paired.pairs.sum(pair => pair.group_ids.size),
  }
}

// `marks` says, for each group, whether its whole numbers are identifiers.
fn changes_in(a: Line, b: Line, group_ids: [Size], marks: [Bool]) -> List<Change> {
  from a, b

  var changes = List<Change>()
  for (index, x, y) in respelled_numbers(a, b) {
    difference = pairs.difference(x, y, marks[group_ids[index]])
    if difference is :equal { continue }
    changes.push(Change {
      group: group_ids[index],
      before: Excerpt { line_number: a.line_number, text: x.text },
      after: Excerpt { line_number: b.line_number, text: y.text },
      difference,
    })
  }

  changes
}

// Reads the numbers that two lines with the same wording print differently, with each pair's index.
fn respelled_numbers(a: Line, b: Line) -> List<(Int, Number, Number)> {
  var indexes = List<Int>(), texts = List<[u8]>()
  for index in 0..a.number_count() {
    if a.number(index) == b.number(index) { continue }
    indexes.push(index)
    texts.extend([a.number(index), b.number(index)])
  }

  if texts.is_empty() { return [] }
  values = doubles.read_all(texts)
  numbers = List.filled_by(texts.size, at => Number { text: texts[at], double: values[at] })
  List.filled_by(indexes.size, at => (indexes[at], numbers[2 * at], numbers[2 * at + 1]))
}

fn unpaired(report: [Line], paired_indexes: [Int]) -> List<Excerpt> {
  from report

  var is_paired = List.filled(report.size, false), left = List<Excerpt>()
  for index in paired_indexes { is_paired[index] = true }
  for index, line in report {
    if not is_paired[index] {
      left.push(Excerpt { line_number: line.line_number, text: line.text })
    }
  }

  left
}
