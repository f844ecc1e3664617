// Pairs the lines of two reports, and puts each pair of numbers in a group. It never calls C, so
// claims can compare one call with another.
part proofs/unpaired

import ./alignment
import ./groups { Grouper }
import ./labels { Labeler }
import ./layouts
import ./lines { Line }
import ./lineups { Lineup }
import ./outlines { Outline }
import ./rules { Group, Selector }
import ./shared_labels

// The positions of two lines that go together, and of each of their numbers' group in `groups`.
pub data Pair { before: Int, after: Int, group_ids: List<Size> }

pub data Pairing { pairs: List<Pair>, groups: List<Group> }

pub fn Pairing.of(before: [Line], after: [Line], identifiers: [Selector]) -> Pairing {
  claim result.fits(before, after) and has_no_repeats(result.groups)
  claim result.keeps_columns(before, after)

  // With the reports in a fixed order, no rule for labels can favor one of them.
  if after < before {
    pair_and_group(after, before, identifiers).swapped()
  } else {
    pair_and_group(before, after, identifiers)
  }
}

// Whether only lines with the same words are paired, each once and in order, and each of their
// numbers has a group for its column. A report is paired with itself line for line.
pub spec fn Pairing.fits(self, before: [Line], after: [Line]) -> Bool {
  (every pair in @pairs { pair.fits(before, after, @groups) })
    and (every at in 1..@pairs.size {
      @pairs[at - 1].before < @pairs[at].before and @pairs[at - 1].after < @pairs[at].after
    })
    and (if before == after { @is_line_for_line(before.size) })
}

pub spec fn Pair.fits(self, before: [Line], after: [Line], groups: [Group]) -> Bool {
  0 <= @before < before.size
    and 0 <= @after < after.size
    and lines.has_same_words(before[@before], after[@after])
    and @group_ids.size == before[@before].number_count()
    and every index, id in @group_ids { id < groups.size and groups[id].column == index + 1 }
}

// Whether no two rows are paired that tabs lay out differently.
pub spec fn Pairing.keeps_columns(self, before: [Line], after: [Line]) -> Bool {
  if Outline.of(before) returns a and Outline.of(after) returns b {
    every pair in @pairs {
      0 <= pair.before < a.layouts.size
        and 0 <= pair.after < b.layouts.size
        and layouts.agree(a.layouts[pair.before], b.layouts[pair.after])
    }
  }
}

pub spec fn Pairing.is_line_for_line(self, size: Int) -> Bool {
  @pairs.size == size and every at, pair in @pairs { pair.before == at and pair.after == at }
}

// Whether no line is left over, in reports that have the same words throughout.
pub spec fn Pairing.is_complete(self, before: [Line], after: [Line]) -> Bool {
  lines.has_same_lines(before, after) and @is_line_for_line(before.size)
}

// The group of a number, by its pair of lines and its position on them.
pub spec fn Pairing.group_at(self, at: Int, index: Int) -> Group {
  require 0 <= at < @pairs.size, 0 <= index < @pairs[at].group_ids.size
  require @pairs[at].group_ids[index] < @groups.size

  @groups[@pairs[at].group_ids[index]]
}

pub spec fn has_no_repeats(groups: [Group]) -> Bool {
  every at, group in groups {
    every earlier in 0..at { groups[earlier] != group }
  }
}

pub proof fn swapping_keeps_the_groups(before: [Line], after: [Line], identifiers: [Selector]) {
  require lines.has_same_lines(before, after)

  claim if Pairing.of(before, after, identifiers) returns forward
      and Pairing.of(after, before, identifiers) returns backward {
    if forward.is_line_for_line(before.size) or backward.is_line_for_line(before.size) {
      forward == backward
    }
  }

  // So both calls put the reports in the same order.
  prove before == after or (before < after) != (after < before)
}

fn Pairing.swapped(take self) -> Pairing {
  claim result.groups == @groups
    and result.pairs == @pairs.map(pair => Pair { ..pair, before: pair.after, after: pair.before })
  claim if every pair in @pairs { pair.before == pair.after } { result == self }

  var pairing = self
  for edit pair in pairing.pairs { swap(edit pair.before, edit pair.after) }
  pairing
}

fn pair_and_group(before: [Line], after: [Line], identifiers: [Selector]) -> Pairing {
  claim result.fits(before, after) and has_no_repeats(result.groups)
  claim result.keeps_columns(before, after)

  // Reports with the same words are paired in place, unless a column or an identifier fails there.
  claim if lines.has_same_lines(before, after)
      and Pairing.in_place(Outline.of(before), Outline.of(after)) returns in_place {
    result == in_place
      or (result.pairs.size != before.size
        and (not in_place.keeps_columns(before, after)
          or in_place.has_changed_identifier(before, after, identifiers)))
  }

  (a, b) = (Outline.of(before), Outline.of(after))
  lineup = Lineup.of(a, b, identifiers)
  if not lineup.has_same_wording {
    return grouped(a, b, lineups.most_in_same_columns(lineup.pairs, a, b, identifiers))
  }

  if pair_unmoved(a, b, lineup, identifiers) is some(unmoved) { return unmoved }
  proof pairs_are_no_more_than_lines(lineup.pairs, before.size)
  grouped(a, b, lineups.in_same_columns(lineup.pairs, a.layouts, b.layouts))
}

// Pairs reports with the same wording where their lines stand. Returns none if the lineup has moved
// a row, and an identifier fails in place. The first alone isn't enough, since each report marks
// its own lines' identifiers, and padding can make two that would match disagree.
fn pair_unmoved(
  before: Outline,
  after: Outline,
  lineup: Lineup,
  identifiers: [Selector],
) -> Pairing? {
  proved require lines.has_same_lines(before.lines, after.lines)

  size = before.lines.size
  in_place = Pairing.in_place(before, after)
  if lineup.pairs.size != size
      and in_place.has_changed_identifier(before.lines, after.lines, identifiers) {
    return none
  }

  kept = lineups.in_same_columns(alignment.line_for_line(size), before.layouts, after.layouts)
  if kept.size == size { in_place } else { grouped(before, after, kept) }
}

pub fn Pairing.in_place(before: Outline, after: Outline) -> Pairing {
  proved require lines.has_same_lines(before.lines, after.lines)

  claim result.fits(before.lines, after.lines) and has_no_repeats(result.groups)
  claim result.is_line_for_line(before.lines.size)

  grouped(before, after, alignment.line_for_line(before.lines.size))
}

pub fn Pairing.has_changed_identifier(
  self,
  before: [Line],
  after: [Line],
  identifiers: [Selector],
) -> Bool {
  proved require @fits(before, after) and @is_complete(before, after)

  claim if result { before != after }

  is_marked = @groups.map(group => rules.is_marked(group, identifiers))
  any at, line in before {
    any index in 0..line.number_count() {
      (a, b) = (line.number(index), after[at].number(index))
      is_marked[@pairs[at].group_ids[index]] and a != b and (lines.is_whole(a) or lines.is_whole(b))
    }
  }
}

fn grouped(before: Outline, after: Outline, paired: [(Int, Int)]) -> Pairing {
  proved require every (i, j) in paired {
    0 <= i < before.lines.size
      and 0 <= j < after.lines.size
      and lines.has_same_words(before.lines[i], after.lines[j])
  }

  claim has_no_repeats(result.groups)
  claim result.pairs.size == paired.size and every at, pair in result.pairs {
    (pair.before, pair.after) == paired[at] and pair.fits(before.lines, after.lines, result.groups)
  }

  var labeler = Labeler.new(), grouper = Grouper.new(), pairs = List<Pair>()
  for at, (i, j) in paired {
    invariant pairs.size == at and every k, pair in pairs {
      (pair.before, pair.after) == paired[k]
        and pair.fits(before.lines, after.lines, grouper.ids.keys())
    }

    // Only paired lines are labeled, so that a warning in one report can't become a heading.
    line = shared_labels.line_to_read(before.lines[i], after.lines[j])
    in_table = shared_labels.in_table(before.tables, i, after.tables, j, paired)
    group_ids = grouper.ids_of(line, labeler.labels_of(line, in_table))
    pairs.push(Pair { before: i, after: j, group_ids })
  }

  Pairing { pairs, groups: grouper.ids.keys() }
}
