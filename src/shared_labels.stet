// Chooses between the labels that two reports give to a pair of lines.
import ./lines { Line }
import ./tables { Tables }

// Returns the line whose words label both. The two may be padded differently, and only their own
// text decides which one is read.
pub fn line_to_read(a: Line, b: Line) -> read Line {
  if a.text < b.text { a } else { b }
}

// Returns the labels that an open table gives to a pair of lines. The reports can disagree, when
// one has a line that closes a table or keeps it from opening. Then a heading counts only if it's
// paired, and the nearer one wins.
pub fn in_table(
  before: Tables,
  i: Int,
  after: Tables,
  j: Int,
  paired: [(Int, Int)],
) -> List<[u8]>? {
  from before, after

  (a, b) = (before.labels_of(i), after.labels_of(j))
  if a == b { return a }
  old_heading = find_pair(paired, pair => pair.0, before.heading_of(i))
  new_heading = find_pair(paired, pair => pair.1, after.heading_of(j))
  match (old_heading, new_heading) {
    (none, none) => none
    (some(x), some(y)) if x == y => if try a < try b { a } else { b }
    (some(x), some(y)) if x < y => b
    (some(_), _) => a
    (none, some(_)) => b
  }
}

// Returns the position of the pair that has the line at `index` on one side.
fn find_pair(paired: [(Int, Int)], side: fn((Int, Int)) -> Int, index: Int?) -> Int? {
  wanted = try index
  at = paired.partition_point(pair => side(pair) < wanted)
  if side(try paired.get(at)) == wanted { at } else { none }
}
