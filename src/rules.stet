// Chooses the tolerance for a number, and whether it's an identifier or ignored, by its label and
// column.
import glob
import ./labels
import ./tolerances { Tolerance }
import ./normal_form

// A number's position among the numbers on its line.
pub type Column = Int where it >= 1

// The numbers that share a label and a column. No rule can tell them apart.
pub data Group { label: List<u8>, column: Column }

pub data Selector { pattern: Text? = none, column: Column? = none }
pub data Rule { selector: Selector, tolerance: Tolerance }

pub data BadSelector {}

// Reads LABEL, @COLUMN or LABEL@COLUMN.
pub fn Selector.parse(text: Str) -> Selector {
  (label, column_text) = text.trim().cut_last('@')
  pattern: Text? = if label.is_blank() { none } else { normal_form.of(label).utf8_lossy() }
  digits = column_text else {
    if pattern is none { fail BadSelector {} }
    return Selector { pattern }
  }

  number = digits.parse_digits(10) else fail BadSelector {}
  column = Column.of(number) else fail BadSelector {}
  Selector { pattern, column }
}

// Reads SELECTOR:LIMITS, or just LIMITS for a rule that covers every number.
pub fn Rule.parse(text: Str) -> Rule {
  (selector, some(limits)) = text.cut_last(':')
    else return Rule { selector: Selector {}, tolerance: Tolerance.parse(text) }

  Rule { selector: Selector.parse(selector), tolerance: Tolerance.parse(limits) }
}

pub fn Selector.selects(self, group: Group) -> Bool {
  claim if @has_no_wildcard() { result == @names(group) }

  proof if @pattern is some(pattern) { plain_pattern_matches_itself(pattern, group.label) }
  if @column is some(column) and column != group.column { return false }
  if @pattern is some(pattern) { glob.matches_wildcard(pattern, group.label) } else { true }
}

pub fn is_marked(group: Group, identifiers: [Selector]) -> Bool {
  claim result == any selector in identifiers { selector.selects(group) }
  claim if is_named(group, identifiers) { result }

  identifiers.any(selector => selector.selects(group))
}

// Whether a selector with no wildcard gives the group's label, its column or both.
pub spec fn is_named(group: Group, selectors: [Selector]) -> Bool {
  any selector in selectors { selector.has_no_wildcard() and selector.names(group) }
}

spec fn Selector.names(self, group: Group) -> Bool {
  (@column is none or @column == group.column)
    and (if @pattern is some(label) { label == group.label })
}

spec fn Selector.has_no_wildcard(self) -> Bool {
  if @pattern is some(pattern) { is_plain(pattern) }
}

spec fn is_plain(pattern: [u8]) -> Bool {
  every byte in pattern { byte is not '*' | '?' | '\\' }
}

proof fn plain_pattern_matches_itself(pattern: [u8], label: [u8]) {
  claim if is_plain(pattern) { glob.matches_bytewise(pattern, label) == (pattern == label) }

  if pattern.size > 0 and label.size > 0 { plain_pattern_matches_itself(pattern[1..], label[1..]) }
}

// A label counts for more than a column.
fn Selector.specificity(self) -> (Bool, Bool) { (@pattern is not none, @column is not none) }

// Returns the position of the most specific selector for the group. Among equals, the last wins.
fn find_winner(selectors: [Selector], group: Group) -> Int? {
  claim match result {
    none => every selector in selectors { not selector.selects(group) }
    some(winner) => wins(selectors, winner, group)
  }

  var winner: Int? = none
  for at, selector in selectors {
    if not selector.selects(group) { continue }
    if winner is some(best) and selector.specificity() < selectors[best].specificity() { continue }
    winner = at
  }

  winner
}

spec fn wins(selectors: [Selector], winner: Int, group: Group) -> Bool {
  0 <= winner < selectors.size
    and selectors[winner].selects(group)
    and every at, other in selectors {
      if other.selects(group) { (rank_of(other), at) <= (rank_of(selectors[winner]), winner) }
    }
}

// From the top: a label and a column, a label, a column, and neither.
spec fn rank_of(selector: Selector) -> Int {
  match (selector.pattern, selector.column) {
    (some(_), some(_)) => 3
    (some(_), none) => 2
    (none, some(_)) => 1
    (none, none) => 0
  }
}

// With no rule, numbers have to be equal.
pub fn tolerance_for(rules: [Rule], group: Group) -> Tolerance {
  winner = find_winner(rules.map(rule => rule.selector), group) else return Tolerance {}
  rules[winner].tolerance
}

// Returns the group's tolerance, unless the rule that gives it has a selector.
pub fn general_tolerance_for(rules: [Rule], group: Group) -> Tolerance? {
  claim (result is none) == has_selector_for(rules, group)
  claim if result is some(general) { identical(general, tolerance_for(rules, group)) }

  winner = find_winner(rules.map(rule => rule.selector), group) else return Tolerance {}
  if rules[winner].selector == Selector {} { rules[winner].tolerance } else { none }
}

pub spec fn has_selector_for(rules: [Rule], group: Group) -> Bool {
  any rule in rules {
    rule.selector != Selector {} and rule.selector.selects(group)
  }
}

// Returns whether the group is left unjudged, apart from its identifiers.
pub fn is_ignored(group: Group, ignores: [Selector], rules: [Rule]) -> Bool {
  claim result == should_ignore(group, ignores, rules)

  // The ignores go last, so that they win a tie.
  selectors = rules.map(rule => rule.selector) + ignores
  find_winner(selectors, group) is some(winner) and winner >= rules.size
}

// Only a more specific tolerance outranks an `--ignore`.
pub spec fn should_ignore(group: Group, ignores: [Selector], rules: [Rule]) -> Bool {
  any ignore in ignores {
    ignore.selects(group) and every rule in rules {
      if rule.selector.selects(group) { rank_of(rule.selector) <= rank_of(ignore) }
    }
  }
}

// Whether `loose` is `tight` with any of its limits raised.
pub spec fn is_loosened(tight: [Rule], loose: [Rule]) -> Bool {
  loose.map(rule => rule.selector) == tight.map(rule => rule.selector)
    and every at, rule in tight { loose[at].tolerance.is_as_loose_as(rule.tolerance) }
}

// Raising a limit in one rule can't hand a group to a stricter rule.
pub proof fn loosening_tightens_no_group(tight: [Rule], loose: [Rule], group: Group) {
  require is_loosened(tight, loose)

  claim tolerance_for(loose, group).is_as_loose_as(tolerance_for(tight, group))
}

// A rule that gives a group's label and column outranks all the rules before it.
pub proof fn a_group_takes_its_own_rule(given: [Rule], group: Group) {
  require given.last() is some(last)
    and last.selector.pattern is not none
    and last.selector.column is not none
    and last.selector.selects(group)

  claim identical(tolerance_for(given, group), given[given.size - 1].tolerance)
}
