// Applies tolerances to a comparison, to find the real differences.
import ./comparison { Change, Comparison }
import ./distances { Distance }
import ./lines
import ./pairs { Difference }
import ./rules { Group, Rule }
import ./tolerances { Tolerance }

pub data Verdict { is_match: Bool, failures: List<Change> }

// `group` is a position in the comparison's `groups`. `widest` is none if no tolerance would let
// the group pass.
pub data FailingGroup { group: Size, failure_count: Size, widest: Distance? }

pub fn passes(change: Change, tolerance: Tolerance) -> Bool {
  change.difference.passes(change.before.text, change.after.text, tolerance)
}

// The failures come worst first.
pub fn judge(compared: Comparison, given: [Rule]) -> Verdict {
  from compared

  claim result.is_match == should_match(compared, given)
  claim every group in compared.groups { rules.tolerance_for(given, group) returns _ }
  claim is_permutation(result.failures, compared.changes.filter(change => {
    not passes(change, rules.tolerance_for(given, compared.groups[change.group]))
  }))

  limits = compared.groups.map(group => rules.tolerance_for(given, group))
  var failures = compared.changes.filter(change => not passes(change, limits[change.group]))
  is_match = failures.is_empty() and compared.removed.is_empty() and compared.added.is_empty()
  failures.sort_by(change => worst_first(change.difference))
  Verdict { is_match, failures }
}

pub spec fn should_match(compared: Comparison, given: [Rule]) -> Bool {
  compared.removed.size == 0 and compared.added.size == 0 and every change in compared.changes {
    compared.groups.get(change.group) is some(group)
      and passes(change, rules.tolerance_for(given, group))
  }
}

// This is about `judge` itself, and holds of any Comparison, whatever C read.
// `reports.loosening_keeps_the_match` is about `matches`, which the verdict equals only if C always
// reads a text the same way.
pub proof fn loosening_keeps_any_judged_match(compared: Comparison, tight: [Rule], loose: [Rule]) {
  require rules.is_loosened(tight, loose)

  claim if judge(compared, tight).is_match { judge(compared, loose).is_match }
}

// The changed whole numbers that passed with no rule aimed at them. Any of them may be an
// identifier whose row has lost its names.
pub data Suspects { count: Size, first: Change }

pub fn suspects(compared: Comparison, given: [Rule]) -> Suspects? {
  from compared

  claim if has_suspect(compared.changes, compared.groups, given) { result is not none }

  limits = compared.groups.map(group => rules.general_tolerance_for(given, group))
  first = try compared.changes.first_where(change => is_suspect(change, limits[change.group]))
  count = compared.changes.count(change => is_suspect(change, limits[change.group]))
  Suspects { count, first }
}

pub spec fn has_suspect(changes: [Change], groups: [Group], given: [Rule]) -> Bool {
  any change in changes {
    groups.get(change.group) is some(group)
      and lines.spell_other_digits(change.before.text, change.after.text)
      and passes(change, rules.tolerance_for(given, group))
      and not rules.has_selector_for(given, group)
  }
}

// Marked whole numbers don't pass, so these are all unmarked.
fn is_suspect(change: Change, general: Tolerance?) -> Bool {
  general is some(tolerance)
    and passes(change, tolerance)
    and lines.is_whole(change.before.text)
    and lines.is_whole(change.after.text)
}

// The relative gap leads, since it's the one that can be compared between quantities.
fn worst_first(difference: Difference) -> (F64, F64) {
  if difference is :apart(gap) { (-gap.rel, -gap.abs) } else { (-F64.infinity(), 0.0) }
}

// The groups come in the order of their first failures.
pub fn failing_groups(failures: [Change]) -> List<FailingGroup> {
  claim every failure in failures {
    any entry in result { entry.group == failure.group }
  }

  claim every entry in result {
    differences = differences_in(failures, entry.group)
    entry.failure_count == differences.size and is_enough(entry.widest, differences)
  }

  var by_group = Map<Size, List<Difference>>()
  for at, failure in failures {
    invariant every id: Size {
      identical(by_group.get(id) else [], differences_in(failures[..at], id))
    }

    invariant every done in failures[..at] { by_group.has(done.group) }

    by_group.get_or_insert(failure.group, []).push(failure.difference)
  }

  by_group.map((id, differences) => {
    FailingGroup { group: id, failure_count: differences.size, widest: widest(differences) }
  })
}

spec fn differences_in(changes: [Change], group: Size) -> [Difference] {
  changes.filter(change => change.group == group).map(change => change.difference)
}

spec fn is_enough(gap: Distance?, differences: [Difference]) -> Bool {
  if gap is some(needed) {
    every tolerance: Tolerance {
      if tolerance.surely_allows(needed) {
        every found in differences {
          found is :equal | :equal_with_other_digits
            or (found is :apart(distance) and tolerance.surely_allows(distance))
        }
      }
    }
  }
}

// Loosening a group's tolerance until it allows the widest gap lets the whole group pass, including
// the numbers that passed before.
pub proof fn a_group_passes_with_what_it_needs(
  compared: Comparison,
  given: [Rule],
  raised: Tolerance,
) {
  claim if judge(compared, given) returns verdict
      and failing_groups(verdict.failures) returns failing {
    every entry in failing {
      every change in compared.changes {
        if change.group == entry.group
            and entry.widest is some(needed)
            and raised.surely_allows(needed)
            and raised.is_as_loose_as(rules.tolerance_for(given, compared.groups[change.group])) {
          passes(change, raised)
        }
      }
    }
  }
}

// Returns the largest gap by each measure, or none if some difference has no measure.
fn widest(differences: [Difference]) -> Distance? {
  claim is_enough(result, differences)
  claim (result is none) == any found in differences { found is :other_identifier | :not_finite }

  var needed = Distance { abs: 0.0, rel: 0.0, digits: 0.0, ulps: 0, percent: 0.0 }
  for difference in differences {
    if difference is :equal | :equal_with_other_digits { continue }
    :apart(gap) = difference else return none
    needed = Distance {
      abs: max(needed.abs, gap.abs),
      rel: max(needed.rel, gap.rel),
      digits: max(needed.digits, gap.digits),
      ulps: max(needed.ulps, gap.ulps),
      percent: max(needed.percent, gap.percent),
    }
  }

  needed
}
