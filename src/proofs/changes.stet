// Ties the changes that a comparison lists, and that a verdict goes by, to the reports' numbers.
part of reports

pub proof fn the_changes_decide(
  compared: Comparison,
  before: [Line],
  after: [Line],
  paired: Pairing,
  settings: Settings,
  readings: Readings,
) {
  require paired.fits(before, after), compared.groups == paired.groups
  require every group in paired.groups { rules.tolerance_for(settings.tolerances, group) returns _ }
  require (compared.removed.size == 0 and compared.added.size == 0)
    == paired.is_complete(before, after)

  spec changes = paired.pairs.flat_map(pair => {
    comparison.expected_changes(before, after, pair, paired.groups, settings.identifiers, readings)
  })

  require identical(compared.changes, judged(changes, paired.groups, settings))

  claim verdicts.should_match(compared, settings.tolerances)
    == matches(before, after, paired, settings, readings)

  lines_decide(before, after, paired.pairs, paired.groups, settings, readings)

  prove every change in changes {
    if paired.groups.get(change.group) is some(group) {
      is_accepted(change.difference, change.before.text, change.after.text, group, settings)
        == (verdicts.passes(change, rules.tolerance_for(settings.tolerances, group))
          or (settings.should_ignore(group) and change.difference is not :other_identifier))
    }
  }

  // A verdict has two parts: the words, and the changes, which the lemma ties to the numbers.
  prove verdicts.should_match(compared, settings.tolerances)
    == (paired.is_complete(before, after) and all_pass(changes, paired.groups, settings))
}

proof fn lines_decide(
  before: [Line],
  after: [Line],
  pairs: [Pair],
  groups: [Group],
  settings: Settings,
  readings: Readings,
) {
  require every pair in pairs { pair.fits(before, after, groups) }
  require every group in groups { rules.tolerance_for(settings.tolerances, group) returns _ }

  spec changes = pairs.flat_map(
    pair => comparison.expected_changes(before, after, pair, groups, settings.identifiers, readings)
  )
  claim all_pass(changes, groups, settings) == every pair in pairs {
    numbers_pass(before, after, pair, pair.group_ids.size, groups, settings, readings)
  }

  if pairs.last() is some(last) {
    rest = pairs[..pairs.size - 1]
    lines_decide(before, after, rest, groups, settings, readings)
    numbers_decide(before, after, last, last.group_ids.size, groups, settings, readings)
  }
}

proof fn numbers_decide(
  before: [Line],
  after: [Line],
  pair: Pair,
  count: Int,
  groups: [Group],
  settings: Settings,
  readings: Readings,
) {
  require pair.fits(before, after, groups), 0 <= count <= pair.group_ids.size
  require every group in groups { rules.tolerance_for(settings.tolerances, group) returns _ }

  claim all_pass(
    comparison.first_changes(before, after, pair, count, groups, settings.identifiers, readings),
    groups,
    settings,
  ) == numbers_pass(before, after, pair, count, groups, settings, readings)

  if count > 0 {
    numbers_decide(before, after, pair, count - 1, groups, settings, readings)
  }
}

spec fn all_pass(changes: [Change], groups: [Group], settings: Settings) -> Bool {
  every change in changes {
    groups.get(change.group) is some(group)
      and is_accepted(change.difference, change.before.text, change.after.text, group, settings)
  }
}

// Whether the first `count` numbers on a pair of lines pass.
spec fn numbers_pass(
  before: [Line],
  after: [Line],
  pair: Pair,
  count: Int,
  groups: [Group],
  settings: Settings,
  readings: Readings,
) -> Bool {
  require pair.fits(before, after, groups), 0 <= count <= pair.group_ids.size

  every index in 0..count {
    number_passes(
      before[pair.before],
      after[pair.after],
      index,
      groups[pair.group_ids[index]],
      settings,
      readings,
    )
  }
}
