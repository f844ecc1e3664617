// Finds everything that differs between two reports. It never sees a tolerance, so no tolerance can
// change how lines are paired or numbers are grouped.
import ./alignment { Signature }
import ./doubles
import ./labels { Labeler }
import ./lines { Line }
import ./pairs { Difference, Number }
import ./rules { Group, Selector }
import ./tables { Tables }

// A number or a whole line, as one of the reports has it.
pub data Excerpt { line_number: Int, text: [u8] }

// Two numbers that aren't equal. `group` is a position in the comparison's `groups`.
pub data Change { group: Size, before: Excerpt, after: Excerpt, difference: Difference }

pub data Comparison {
  removed: List<Excerpt>,
  added: List<Excerpt>,
  changes: List<Change>,
  groups: List<Group>,
  pair_count: Int,
} where every change in changes { change.group < groups.size }

pub fn Comparison.of(before: [Line], after: [Line], identifiers: [Selector]) -> Comparison {
  from before, after

  (old_tables, new_tables) = (Tables.of(before), Tables.of(after))
  paired = alignment.pair_up(
    signatures(before, old_tables, identifiers),
    signatures(after, new_tables, identifiers),
  )

  var labeler = Labeler.new(), groups = Map<Group, Size>(), changes = List<Change>()
  for (i, j) in paired {
    a = before[i]
    b = after[j]
    in_table = table_labels(old_tables, i, new_tables, j, paired)

    // Only paired lines are labeled, so that a warning in one report can't become a heading. The
    // two may be padded differently, so the choice between them mustn't depend on their order.
    line_groups = groups_of(labeler.labels_of(if a.text < b.text { a } else { b }, in_table))
    ids = line_groups.map(group => groups.get_or_insert(group, groups.size))
    for (index, x, y) in respelled_numbers(a, b) {
      difference = pairs.difference(x, y, is_marked(line_groups[index], identifiers))
      if difference is :equal { continue }
      changes.push(Change {
        group: ids[index],
        before: Excerpt { line_number: a.line_number, text: x.text },
        after: Excerpt { line_number: b.line_number, text: y.text },
        difference,
      })
    }
  }

  Comparison {
    removed: unpaired(before, paired.map(pair => pair.0)),
    added: unpaired(after, paired.map(pair => pair.1)),
    changes,
    groups: groups.keys(),
    pair_count: paired.sum(pair => before[pair.0].number_count()),
  }
}

// Returns the labels that an open table gives to a pair of lines. The reports can disagree, when
// one has a line that closes a table or keeps it from opening. Then a heading counts only if it's
// paired, and the nearer one wins.
fn table_labels(
  before: Tables,
  i: Int,
  after: Tables,
  j: Int,
  paired: [(Int, Int)],
) -> List<[u8]>? {
  from before, after

  (a, b) = (before.labels_of(i), after.labels_of(j))
  if a == b { return a }
  old_heading = find_pair(paired, pair => pair.0, before.heading_of(i))
  new_heading = find_pair(paired, pair => pair.1, after.heading_of(j))
  match (old_heading, new_heading) {
    (none, none) => none
    (some(x), some(y)) if x == y => if try a < try b { a } else { b }
    (some(x), some(y)) if x < y => b
    (some(_), _) => a
    (none, some(_)) => b
  }
}

// Returns the position of the pair that has the line at `index` on one side.
fn find_pair(paired: [(Int, Int)], side: fn((Int, Int)) -> Int, index: Int?) -> Int? {
  wanted = try index
  at = paired.partition_point(pair => side(pair) < wanted)
  if side(try paired.get(at)) == wanted { at } else { none }
}

fn groups_of(line_labels: [[u8]]) -> List<Group> {
  List.filled_by(line_labels.size, at => Group {
    label: labels.normalized(line_labels[at]),
    column: at + 1,
  })
}

fn is_marked(group: Group, identifiers: [Selector]) -> Bool {
  identifiers.any(selector => selector.selects(group))
}

fn signatures(report: [Line], its_tables: Tables, identifiers: [Selector]) -> List<Signature> {
  var labeler = Labeler.new(), found = List<Signature>()
  for at, line in report {
    var marked = List<u8>()
    if not identifiers.is_empty() {
      for index, group in groups_of(labeler.labels_of(line, its_tables.labels_of(at))) {
        number = line.number(index)
        if lines.is_whole(number) and is_marked(group, identifiers) {
          marked += concat([number, " "])
        }
      }
    }

    found.push(Signature { wording: line.wording(), identifiers: marked })
  }

  found
}

// Reads the numbers that two lines with the same wording print differently, with each pair's index.
fn respelled_numbers(a: Line, b: Line) -> List<(Int, Number, Number)> {
  var indexes = List<Int>(), texts = List<[u8]>()
  for index in 0..a.number_count() {
    if a.number(index) == b.number(index) { continue }
    indexes.push(index)
    texts.extend([a.number(index), b.number(index)])
  }

  if texts.is_empty() { return [] }
  values = doubles.read_all(texts)
  numbers = List.filled_by(texts.size, at => Number { text: texts[at], double: values[at] })
  List.filled_by(indexes.size, at => (indexes[at], numbers[2 * at], numbers[2 * at + 1]))
}

fn unpaired(report: [Line], paired_indexes: [Int]) -> List<Excerpt> {
  from report

  var is_paired = List.filled(report.size, false), left = List<Excerpt>()
  for index in paired_indexes { is_paired[index] = true }
  for index, line in report {
    if not is_paired[index] {
      left.push(Excerpt { line_number: line.line_number, text: line.text })
    }
  }

  left
}
