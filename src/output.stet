// Words a verdict for a person.
import printf
import unicode
import ./comparison { Change, Comparison, Excerpt }
import ./distances { Distance }
import ./rules { Group, Rule }
import ./tolerances { Tolerance }
import ./verdicts { FailingGroup, Suspects, Verdict }

// How many lines were skipped in the two reports, and how many pairs of numbers were ignored.
pub data LeftOut { line_count: Int, pair_count: Int }

// `top` limits how many lines and numbers are listed. The groups and the counts cover them all.
pub fn describe(
  compared: Comparison,
  given: [Rule],
  verdict: Verdict,
  left_out: LeftOut,
  top: Size?,
) -> Text {
  var sections = List<Text>()
  if top != 0 {
    for (side, unpaired) in [("old", compared.removed[..]), ("new", compared.added[..])] {
      if not unpaired.is_empty() { sections.push(line_section(side, unpaired, top)) }
    }

    if not verdict.failures.is_empty() {
      sections.push(number_section(compared.groups, verdict.failures, top))
    }
  }

  failing = verdicts.failing_groups(verdict.failures)
  if not failing.is_empty() {
    sections.push(group_section(compared.groups, failing, given))
  }

  sections.push(summary(compared, verdict, left_out))
  sections.join("\n")
}

pub fn describe_suspects(groups: [Group], suspects: Suspects) -> Text {
  first = suspects.first
  "changed whole numbers passed: {suspects.count}, first {group_name(groups[first.group])}"
    + " at {first.before.line_number}:{first.after.line_number}"
}

fn line_section(side: Str, unpaired: [Excerpt], top: Size?) -> Text {
  listed = unpaired.first_items(top else unpaired.size)
  var text = "Lines only in the {side} report:\n"
  for line in listed {
    shown = printf.replace_control_chars(line.text.replace("\t", " ").utf8_lossy())
    text.add("{line.line_number}: {shown}\n")
  }

  text + and_more(unpaired.size - listed.size)
}

fn number_section(groups: [Group], failures: [Change], top: Size?) -> Text {
  listed = failures.first_items(top else failures.size)
  var rows: List<List<Text>> = [["lines", "rel", "abs", "number"]]
  for failure in listed {
    (rel, abs): (Text, Text) = match failure.difference {
      :apart(gap) => (rounded_up(gap.rel), rounded_up(gap.abs))
      :other_identifier => ("identifier", "-")
      :not_finite => ("not finite", "-")
      :equal | :equal_with_other_digits => panic("equal numbers never fail")
    }

    // This goes last, so that one very long identifier doesn't widen every row.
    change = concat([
      group_name(groups[failure.group]),
      ": ",
      failure.before.text,
      " -> ",
      failure.after.text,
    ])
    rows.push([
      "{failure.before.line_number}:{failure.after.line_number}",
      rel,
      abs,
      change.utf8_lossy(),
    ])
  }

  "Numbers that differ, worst first:\n"
    + unicode.format_table(rows, [])
    + and_more(failures.size - listed.size)
}

fn and_more(count: Int) -> Text {
  if count == 0 { "" } else { "... and {count} more\n" }
}

fn group_section(groups: [Group], failing: [FailingGroup], given: [Rule]) -> Text {
  var rows: List<List<Text>> = [["group", "failures", "tolerance", "abs", "rel", "digits", "ulps"]]
  for entry in failing {
    group = groups[entry.group]
    current = tolerance_text(rules.tolerance_for(given, group))
    var row: List<Text> = [group_name(group), "{entry.failure_count}", current]
    row.append(match entry.widest {
      some(gap) => needed_limits(gap)
      none => ["-", "-", "-", "-"]
    })

    rows.push(row)
  }

  "To pass, a group needs its tolerance with any one limit raised to:\n"
    + unicode.format_table(rows, [])
}

// Returns the cells for abs, rel, digits and ulps.
fn needed_limits(gap: Distance) -> List<Text> {
  claim result.size == 4 and result[3].to_u64() == gap.ulps

  // Any one of the others is enough too, once it's read back as `--tol` reads it.
  claim every tolerance: Tolerance {
    if is_at_least(tolerance.abs, result[0])
        or is_at_least(tolerance.rel, result[1])
        or is_at_least(tolerance.digits, result[2]) {
      tolerance.surely_allows(gap)
    }
  }

  [limit_for(gap.abs), limit_for(gap.rel), limit_for(gap.digits), "{gap.ulps}"]
}

spec fn is_at_least(limit: F64, text: Str) -> Bool {
  text != "-" and tolerances.parse_limit(text) returns printed and printed <= limit
}

// Nothing is proved of how std prints a double, so the text is read back to check it.
fn limit_for(gap: F64) -> Text {
  claim if gap.is_finite() {
    tolerances.parse_limit(result) returns limit and gap <= limit
  } else {
    result == "-"
  }

  if not gap.is_finite() { return "-" }
  text = rounded_up(gap)
  limit = tolerances.parse_limit(text) catch _ { panic("a printed gap can be read as a limit") }
  if limit < gap { panic("a printed gap is never rounded down") }
  text
}

fn summary(compared: Comparison, verdict: Verdict, left_out: LeftOut) -> Text {
  word = if verdict.is_match { "MATCH" } else { "DIFFER" }
  numbers = compared.pair_count.with_noun("number", "numbers")
  unequal = compared.changes.count(change => change.difference is not :equal_with_other_digits)
  tolerated = (unequal - verdict.failures.size).with_commas()
  failed = verdict.failures.size.with_commas()
  unpaired = (compared.removed.size + compared.added.size).with_noun("line", "lines")
  "{word}: {numbers} compared, {tolerated} tolerated, {failed} failed, {unpaired} unpaired"
    + count_if_any(left_out.line_count, "line", "skipped")
    + count_if_any(left_out.pair_count, "number", "ignored")
    + "\n"
}

fn count_if_any(count: Int, noun: Str, outcome: Str) -> Text {
  if count == 0 { "" } else { ", {count.with_noun(noun)} {outcome}" }
}

// Returns a selector for the group, which can be pasted into a rule.
fn group_name(group: Group) -> Text {
  var name = ""
  for c in group.label.utf8_lossy().chars {
    if c is '*' | '?' | '\\' { name.push('\\') }
    name.push_char(c)
  }

  "{name}@{group.column}"
}

fn tolerance_text(tolerance: Tolerance) -> Text {
  var limits = List<Text>()
  if tolerance.abs > 0.0 { limits.push("abs={tolerance.abs}") }
  if tolerance.rel > 0.0 { limits.push("rel={tolerance.rel}") }
  if tolerance.digits > 0.0 { limits.push("digits={tolerance.digits}") }
  if tolerance.ulps > 0 { limits.push("ulps={tolerance.ulps}") }
  if tolerance.percent > 0.0 { limits.push("percent={tolerance.percent}") }
  if limits.is_empty() { "none" } else { limits.join(",") }
}

// Prints a gap to two significant digits. It's rounded up, so that it's enough as a limit.
fn rounded_up(gap: F64) -> Text {
  (all_digits, last_place) = gap.decimal_digits() else return "-"
  (digits, dropped) = first_two_digits(all_digits)
  rounded = F64.from_decimal(digits, last_place + dropped)
  if rounded.is_finite() { printf.format_double(rounded, 'g', 6) } else { "{gap}" }
}

// Rounds a number up to two digits, and returns them with how many digits were dropped.
fn first_two_digits(number: Int) -> (Int, Size) {
  claim result.0 < 100 and (result.1 == 0 or result.0 >= 10)
  claim (result.0 - 1) * 10.power(result.1) < number <= result.0 * 10.power(result.1)

  var digits = number, dropped = 0
  while digits >= 100 {
    // Rounding up a digit at a time comes to the same as rounding up once.
    invariant (digits - 1) * 10.power(dropped) < number <= digits * 10.power(dropped)

    digits = digits.ceil_div(10)
    dropped += 1
  }

  (digits, dropped)
}
