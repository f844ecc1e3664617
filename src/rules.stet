// Chooses the tolerance for a number, and whether it's an identifier, by its label and column.
import glob
import ./tolerances { Tolerance }

// A number's position among the numbers on its line.
pub type Column = Int where it >= 1

// The numbers that share a label and a column. No rule can tell them apart.
pub data Group { label: List<u8>, column: Column }

pub data Selector { pattern: Text? = none, column: Column? = none }
pub data Rule { selector: Selector, tolerance: Tolerance }

pub data BadSelector {}

// Reads LABEL, @COLUMN or LABEL@COLUMN.
pub fn Selector.parse(text: Str) -> Selector {
  (label, column_text) = text.trim().cut_last('@')
  pattern: Text? = if label.is_blank() { none } else { label.words().list().join(" ") }
  digits = column_text else {
    if pattern is none { fail BadSelector {} }
    return Selector { pattern }
  }

  number = digits.parse_digits(10) else fail BadSelector {}
  column = Column.of(number) else fail BadSelector {}
  Selector { pattern, column }
}

// Reads SELECTOR:LIMITS, or just LIMITS for a rule that covers every number.
pub fn Rule.parse(text: Str) -> Rule {
  (selector, some(limits)) = text.cut_last(':')
    else return Rule { selector: Selector {}, tolerance: Tolerance.parse(text) }

  Rule { selector: Selector.parse(selector), tolerance: Tolerance.parse(limits) }
}

pub fn Selector.selects(self, group: Group) -> Bool {
  if @column is some(column) and column != group.column { return false }
  if @pattern is some(pattern) { glob.matches_wildcard(pattern, group.label) } else { true }
}

pub fn is_marked(group: Group, identifiers: [Selector]) -> Bool {
  identifiers.any(selector => selector.selects(group))
}

// A label counts for more than a column.
fn Selector.specificity(self) -> (Bool, Bool) { (@pattern is not none, @column is not none) }

// Returns the position of the most specific selector for the group. Among equals, the last wins.
fn find_winner(selectors: [Selector], group: Group) -> Int? {
  var winner: Int? = none
  for at, selector in selectors {
    if not selector.selects(group) { continue }
    if winner is some(best) and selector.specificity() < selectors[best].specificity() { continue }
    winner = at
  }

  winner
}

// With no rule, numbers have to be equal.
pub fn tolerance_for(rules: [Rule], group: Group) -> Tolerance {
  winner = find_winner(rules.map(rule => rule.selector), group) else return Tolerance {}
  rules[winner].tolerance
}

// Whether `loose` is `tight` with any of its limits raised.
pub spec fn is_loosened(tight: [Rule], loose: [Rule]) -> Bool {
  loose.map(rule => rule.selector) == tight.map(rule => rule.selector)
    and every at, rule in tight { loose[at].tolerance.is_as_loose_as(rule.tolerance) }
}

// Raising a limit in one rule can't hand a group to a stricter rule.
pub proof fn loosening_tightens_no_group(tight: [Rule], loose: [Rule], group: Group) {
  require is_loosened(tight, loose)

  claim tolerance_for(loose, group).is_as_loose_as(tolerance_for(tight, group))
}
