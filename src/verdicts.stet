// Applies tolerances to a comparison, to find the real differences.
import ./comparison { Change, Comparison }
import ./distances { Distance }
import ./pairs { Difference }
import ./rules { Group, Rule }
import ./tolerances { Tolerance }

pub data Verdict { is_match: Bool, failures: List<Change> }

// `widest` is none if no tolerance would let the group pass.
pub data FailingGroup { group: Group, failure_count: Size, widest: Distance? }

// The failures come worst first.
pub fn judge(compared: Comparison, given: [Rule]) -> Verdict {
  from compared

  claim result.is_match == should_match(compared, given)
  claim every group in compared.groups { rules.tolerance_for(given, group) returns _ }

  limits = compared.groups.map(group => rules.tolerance_for(given, group))
  var failures =
    compared.changes.filter(change => not change.difference.passes(limits[change.group]))
  is_match = failures.is_empty() and compared.removed.is_empty() and compared.added.is_empty()
  failures.sort_by(change => worst_first(change.difference))
  Verdict { is_match, failures }
}

pub spec fn should_match(compared: Comparison, given: [Rule]) -> Bool {
  compared.removed.size == 0 and compared.added.size == 0 and every change in compared.changes {
    compared.groups.get(change.group) is some(group)
      and change.difference.passes(rules.tolerance_for(given, group))
  }
}

pub proof fn loosening_keeps_a_match(compared: Comparison, tight: [Rule], loose: [Rule]) {
  require rules.is_loosened(tight, loose)

  claim if judge(compared, tight).is_match { judge(compared, loose).is_match }
}

// The relative gap leads, since it's the one that can be compared between quantities.
fn worst_first(difference: Difference) -> (F64, F64) {
  if difference is :apart(gap) { (-gap.rel, -gap.abs) } else { (-F64.infinity(), 0.0) }
}

// The groups come in the order of their first failures.
pub fn failing_groups(groups: [Group], failures: [Change]) -> List<FailingGroup> {
  var by_group = Map<Size, List<Difference>>()
  for failure in failures {
    by_group.get_or_insert(failure.group, []).push(failure.difference)
  }

  by_group.map((id, differences) => {
    FailingGroup { group: groups[id], failure_count: differences.size, widest: widest(differences) }
  })
}

// Returns the largest gap by each measure, or none if some difference has no measure.
fn widest(differences: [Difference]) -> Distance? {
  claim if result is some(needed) {
    every tolerance: Tolerance {
      if tolerance.allows(needed) {
        every found in differences { found.passes(tolerance) }
      }
    }
  }

  var needed = Distance { abs: 0.0, rel: 0.0, digits: 0.0, ulps: 0 }
  for difference in differences {
    if difference is :equal { continue }
    :apart(gap) = difference else return none
    needed = Distance {
      abs: max(needed.abs, gap.abs),
      rel: max(needed.rel, gap.rel),
      digits: max(needed.digits, gap.digits),
      ulps: max(needed.ulps, gap.ulps),
    }
  }

  needed
}
