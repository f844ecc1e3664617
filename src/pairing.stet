// Pairs the lines of two reports, and puts each pair of numbers in a group. It never calls C, so
// claims can compare one call with another.
import ./alignment { Signature }
import ./labels { Labeler }
import ./lines { Line }
import ./rules { Group, Selector }
import ./tables { Tables }

// The positions of two lines that go together, and of each of their numbers' group in `groups`.
pub data Pair { before: Int, after: Int, group_ids: List<Size> }

pub data Pairing { pairs: List<Pair>, groups: List<Group> }

pub fn Pairing.of(before: [Line], after: [Line], identifiers: [Selector]) -> Pairing {
  (old_tables, new_tables) = (Tables.of(before), Tables.of(after))
  paired = alignment.pair_up(
    signatures(before, old_tables, identifiers),
    signatures(after, new_tables, identifiers),
  )

  var labeler = Labeler.new(), groups = Map<Group, Size>(), pairs = List<Pair>()
  for (i, j) in paired {
    in_table = table_labels(old_tables, i, new_tables, j, paired)

    // Only paired lines are labeled, so that a warning in one report can't become a heading. The
    // two may be padded differently, so the choice between them mustn't depend on their order.
    line = if before[i].text < after[j].text { before[i] } else { after[j] }
    line_groups = groups_of(line, labeler.labels_of(line, in_table))
    group_ids = line_groups.map(group => groups.get_or_insert(group, groups.size))
    pairs.push(Pair { before: i, after: j, group_ids })
  }

  Pairing { pairs, groups: groups.keys() }
}

// Returns the labels that an open table gives to a pair of lines. The reports can disagree, when
// one has a line that closes a table or keeps it from opening. Then a heading counts only if it's
// paired, and the nearer one wins.
fn table_labels(
  before: Tables,
  i: Int,
  after: Tables,
  j: Int,
  paired: [(Int, Int)],
) -> List<[u8]>? {
  from before, after

  (a, b) = (before.labels_of(i), after.labels_of(j))
  if a == b { return a }
  old_heading = find_pair(paired, pair => pair.0, before.heading_of(i))
  new_heading = find_pair(paired, pair => pair.1, after.heading_of(j))
  match (old_heading, new_heading) {
    (none, none) => none
    (some(x), some(y)) if x == y => if try a < try b { a } else { b }
    (some(x), some(y)) if x < y => b
    (some(_), _) => a
    (none, some(_)) => b
  }
}

// Returns the position of the pair that has the line at `index` on one side.
fn find_pair(paired: [(Int, Int)], side: fn((Int, Int)) -> Int, index: Int?) -> Int? {
  wanted = try index
  at = paired.partition_point(pair => side(pair) < wanted)
  if side(try paired.get(at)) == wanted { at } else { none }
}

fn groups_of(line: Line, line_labels: [[u8]]) -> List<Group> {
  List.filled_by(line.number_count(), at => Group {
    label: labels.normalized(line_labels[at]),
    column: at + 1,
  })
}

fn signatures(report: [Line], its_tables: Tables, identifiers: [Selector]) -> List<Signature> {
  var labeler = Labeler.new(), found = List<Signature>()
  for at, line in report {
    var marked = List<u8>()
    if not identifiers.is_empty() {
      for index, group in groups_of(line, labeler.labels_of(line, its_tables.labels_of(at))) {
        number = line.number(index)
        if lines.is_whole(number) and rules.is_marked(group, identifiers) {
          marked += concat([number, " "])
        }
      }
    }

    found.push(Signature { wording: line.wording(), identifiers: marked })
  }

  found
}
