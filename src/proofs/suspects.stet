// Proves that the changes that a comparison lists include each one that needs a warning.
part of reports

pub proof fn no_suspect_is_lost(
  before: [Line],
  after: [Line],
  pairs: [Pair],
  groups: [Group],
  settings: Settings,
  readings: Readings,
) {
  require every pair in pairs { pair.fits(before, after, groups) }
  require every group in groups { rules.tolerance_for(settings.tolerances, group) returns _ }

  spec changes = pairs.flat_map(
    pair => comparison.expected_changes(before, after, pair, groups, settings.identifiers, readings)
  )
  claim verdicts.has_suspect(judged(changes, groups, settings), groups, settings.tolerances)
    or every pair in pairs {
      not slips_through(before, after, pair, pair.group_ids.size, groups, settings, readings)
    }

  if pairs.last() is some(last) {
    no_suspect_is_lost(before, after, pairs[..pairs.size - 1], groups, settings, readings)
    none_is_lost_on_a_line(before, after, last, last.group_ids.size, groups, settings, readings)
  }
}

proof fn none_is_lost_on_a_line(
  before: [Line],
  after: [Line],
  pair: Pair,
  count: Int,
  groups: [Group],
  settings: Settings,
  readings: Readings,
) {
  require pair.fits(before, after, groups), 0 <= count <= pair.group_ids.size
  require every group in groups { rules.tolerance_for(settings.tolerances, group) returns _ }

  spec changes =
    comparison.first_changes(before, after, pair, count, groups, settings.identifiers, readings)
  claim if slips_through(before, after, pair, count, groups, settings, readings) {
    verdicts.has_suspect(judged(changes, groups, settings), groups, settings.tolerances)
  }

  if count > 0 {
    none_is_lost_on_a_line(before, after, pair, count - 1, groups, settings, readings)
    earlier = comparison.first_changes(
      before,
      after,
      pair,
      count - 1,
      groups,
      settings.identifiers,
      readings,
    )
    prove identical(changes, earlier + changes[earlier.size..])

    // If only the last number slips through, then the last change is a suspect that's judged.
    prove if slips_through(before, after, pair, count, groups, settings, readings)
        and not slips_through(before, after, pair, count - 1, groups, settings, readings) {
      changes.size == earlier.size + 1
        and not settings.should_ignore(groups[changes[earlier.size].group])
        and verdicts.has_suspect([changes[earlier.size]], groups, settings.tolerances)
    }
  }
}
