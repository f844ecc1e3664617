// Says when two whole reports match, and proves the rules that always hold of that. main.stet
// claims that this is the verdict that the command gives.
part proofs/changes, proofs/in_place, proofs/suspects

import ./comparison { Change, Comparison }
import ./doubles { Readings }
import ./lines { Line }
import ./outlines { Outline }
import ./pairing { Pair, Pairing }
import ./pairs { Difference }
import ./rules { Group }
import ./settings { Settings }
import ./verdicts

// Whether the reports have the same words and no line left over, and each pair of numbers is
// ignored or passes by its group's mark and tolerance.
pub spec fn matches(
  before: [Line],
  after: [Line],
  paired: Pairing,
  settings: Settings,
  readings: Readings,
) -> Bool {
  require paired.fits(before, after)

  paired.is_complete(before, after) and every at, line in before {
    every index in 0..line.number_count() {
      number_passes(line, after[at], index, paired.group_at(at, index), settings, readings)
    }
  }
}

pub spec fn number_passes(
  a: Line,
  b: Line,
  index: Int,
  group: Group,
  settings: Settings,
  readings: Readings,
) -> Bool {
  opaque

  require 0 <= index < a.number_count(), index < b.number_count()

  is_marked = rules.is_marked(group, settings.identifiers)
  (x, y) = (a.number(index), b.number(index))
  is_accepted(comparison.difference_of(x, y, is_marked, readings), x, y, group, settings)
}

spec fn is_accepted(
  difference: Difference,
  x: [u8],
  y: [u8],
  group: Group,
  settings: Settings,
) -> Bool {
  require x.size <= 1 << 48, y.size <= 1 << 48

  difference.passes(x, y, rules.tolerance_for(settings.tolerances, group))
    or (settings.should_ignore(group) and difference is not :other_identifier)
}

// The changes that are left to judge, once the ignored ones are taken out.
pub spec fn judged(changes: [Change], groups: [Group], settings: Settings) -> [Change] {
  changes.filter(change => {
    change.difference is :other_identifier
      or not (groups.get(change.group) is some(group) and settings.should_ignore(group))
  })
}

// Whether two whole numbers whose digits differ pass, in a group that isn't ignored and that no
// `--tol` has a selector for.
pub spec fn needs_warning(
  before: [Line],
  after: [Line],
  paired: Pairing,
  settings: Settings,
  readings: Readings,
) -> Bool {
  require paired.fits(before, after)

  any pair in paired.pairs {
    slips_through(before, after, pair, pair.group_ids.size, paired.groups, settings, readings)
  }
}

// The same, for the first `count` numbers on a pair of lines.
spec fn slips_through(
  before: [Line],
  after: [Line],
  pair: Pair,
  count: Int,
  groups: [Group],
  settings: Settings,
  readings: Readings,
) -> Bool {
  require pair.fits(before, after, groups), 0 <= count <= pair.group_ids.size

  (a, b) = (before[pair.before], after[pair.after])
  any index in 0..count {
    group = groups[pair.group_ids[index]]
    lines.spell_other_digits(a.number(index), b.number(index))
      and number_passes(a, b, index, group, settings, readings)
      and not rules.has_selector_for(settings.tolerances, group)
      and not settings.should_ignore(group)
  }
}

pub proof fn a_report_matches_itself(report: [Line], settings: Settings, readings: Readings) {
  claim if Pairing.of(report, report, settings.identifiers) returns paired {
    matches(report, report, paired, settings, readings)
  }
}

pub proof fn swapping_keeps_the_verdict(
  before: [Line],
  after: [Line],
  settings: Settings,
  readings: Readings,
) {
  claim if Pairing.of(before, after, settings.identifiers) returns forward
      and Pairing.of(after, before, settings.identifiers) returns backward {
    matches(before, after, forward, settings, readings)
      == matches(after, before, backward, settings, readings)
  }

  prove lines.has_same_lines(before, after) == lines.has_same_lines(after, before)

  if lines.has_same_lines(before, after) {
    pairing.swapping_keeps_the_groups(before, after, settings.identifiers)
    if Pairing.of(before, after, settings.identifiers) returns forward
        and forward.is_line_for_line(before.size) {
      matching_is_mutual(before, after, forward, settings, readings)
    }
  }
}

// Reports with the same words get the verdict that they would line for line, however identifiers
// line them up, and differ if tabs lay out two of those lines differently. Since swapping keeps the
// verdict, it's enough to show that for one order.
pub proof fn lining_up_keeps_the_verdict(
  before: [Line],
  after: [Line],
  settings: Settings,
  readings: Readings,
) {
  require lines.has_same_lines(before, after), not (after < before)

  claim if Pairing.of(before, after, settings.identifiers) returns paired
      and Pairing.in_place(Outline.of(before), Outline.of(after)) returns in_place {
    matches(before, after, paired, settings, readings)
      == (in_place.keeps_columns(before, after)
        and matches(before, after, in_place, settings, readings))
  }

  if Pairing.in_place(Outline.of(before), Outline.of(after)) returns in_place {
    a_changed_identifier_fails(before, after, in_place, settings, readings)
  }
}

pub proof fn loosening_keeps_the_match(
  before: [Line],
  after: [Line],
  paired: Pairing,
  tight: Settings,
  loose: Settings,
  readings: Readings,
) {
  require paired.fits(before, after), rules.is_loosened(tight.tolerances, loose.tolerances)
  require loose.identifiers == tight.identifiers, loose.ignores == tight.ignores

  claim if matches(before, after, paired, tight, readings) {
    matches(before, after, paired, loose, readings)
  }

  prove every group: Group { loose.should_ignore(group) == tight.should_ignore(group) }
}

// More `--ignore` options, wherever they're put, fail no pair that passed.
pub proof fn ignoring_creates_no_failure(
  before: [Line],
  after: [Line],
  paired: Pairing,
  fewer: Settings,
  more: Settings,
  readings: Readings,
) {
  require paired.fits(before, after), every ignore in fewer.ignores { more.ignores.has(ignore) }
  require more.identifiers == fewer.identifiers, identical(more.tolerances, fewer.tolerances)

  claim every difference: Difference, x: List<u8>, y: List<u8>, group: Group {
    if is_accepted(difference, x, y, group, fewer) { is_accepted(difference, x, y, group, more) }
  }

  claim if matches(before, after, paired, fewer, readings) {
    matches(before, after, paired, more, readings)
  }
}

// What a user can count on when reports match, whatever was tolerated or ignored.
pub proof fn a_match_hides_nothing(
  before: [Line],
  after: [Line],
  paired: Pairing,
  settings: Settings,
  readings: Readings,
) {
  require paired.fits(before, after), matches(before, after, paired, settings, readings)

  // No line is missing, and no word has changed.
  claim before.size == after.size
    and every at, line in before { lines.has_same_words(line, after[at]) }

  // No number has become NaN or infinite, or has stopped being so, unless an `--ignore` selects it.
  claim every at, line in before {
    every index in 0..line.number_count() {
      (readings.double_of(line.number(index)) is :finite(_))
          == (readings.double_of(after[at].number(index)) is :finite(_))
        or any ignore in settings.ignores { ignore.selects(paired.group_at(at, index)) }
    }
  }

  // No whole number has changed in a group that an `--id` selects.
  claim every at, line in before {
    every index in 0..line.number_count() {
      (x, y) = (line.number(index), after[at].number(index))
      if rules.is_marked(paired.group_at(at, index), settings.identifiers) returns true
          and (lines.spells_whole_number(x) or lines.spells_whole_number(y)) {
        x == y
      }
    }
  }
}
