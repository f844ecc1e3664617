// numcmp [--tol RULE]... [--id SELECTOR]... [--top N] OLD NEW
//
// Exits with 0 if the reports match, 1 if they differ, and 2 if they couldn't be compared.
import cli
import io
import system
import ./comparison { Comparison }
import ./lines
import ./output
import ./rules { Group, Rule, Selector }
import ./tolerances
import ./verdicts

// Compares two numerical reports, allowing their numbers to differ by a tolerance.
data Options {
  before: cli.File,
  after: cli.File,
  tolerances: List<Text>,  // allow any one of abs=X,rel=X,digits=N,ulps=N, as in energy:rel=1e-9
  // compare whole numbers digit for digit at LABEL, @COLUMN or LABEL@COLUMN
  identifiers: List<Text>,
  top: Size?,  // list at most N differences of each kind
}

Options is cli.Cli {
  before as "OLD",
  after as "NEW",
  tolerances as "-t --tol [SELECTOR:]LIMITS",
  identifiers as "-i --id SELECTOR",
  top as "-n --top N"
}

type Trouble { message: Text }

const selector_hint = "expected LABEL, @COLUMN or LABEL@COLUMN, with columns counted from 1"

fn parse_rule(text: Str) -> Rule {
  Rule.parse(text) catch e {
    reason = match e {
      rules.BadSelector(_) => selector_hint
      tolerances.Problem(problem) => problem.message
    }

    fail Trouble { message: "--tol {text}: {reason}" }
  }
}

fn parse_identifier(text: Str) -> Selector {
  Selector.parse(text) catch rules.BadSelector(_) {
    fail Trouble { message: "--id {text}: {selector_hint}" }
  }
}

fn read_report(path: Path) -> List<u8> {
  io.read(path) catch e { fail Trouble { message: "{e}" } }
}

// A mistyped selector would leave its numbers to a looser rule, and nobody would notice.
fn warn_if_unused(option: Str, selector: Selector, groups: [Group]) {
  if selector == Selector {} or groups.any(group => selector.selects(group)) { return }
  io.print_error("numcmp: warning: {option} selects no number")
}

// Returns whether the reports match.
fn run(options: Options) -> Bool {
  given = options.tolerances.map(text => parse_rule(text))
  identifiers = options.identifiers.map(text => parse_identifier(text))
  before = read_report(options.before.path())
  after = read_report(options.after.path())
  before_lines = lines.split(before)
  after_lines = lines.split(after)
  compared = Comparison.of(before_lines, after_lines, identifiers)
  for at, rule in given {
    warn_if_unused("--tol {options.tolerances[at]}", rule.selector, compared.groups)
  }

  for at, selector in identifiers {
    warn_if_unused("--id {options.identifiers[at]}", selector, compared.groups)
  }

  verdict = verdicts.judge(compared, given)
  io.write_stdout(output.describe(compared, given, verdict, options.top)) catch e {
    // A reader such as `head` has seen all that it wants.
    if e.reason is not :closed { fail Trouble { message: "the output is incomplete: {e}" } }
  }

  verdict.is_match
}

fn main() -> u8 {
  options = cli.read<Options>("numcmp") catch e { return cli.report(e) }
  is_match = run(options) catch trouble {
    return io.report(2, "numcmp: {system.unquoted_line(trouble.message)}")
  }

  if is_match { 0 } else { 1 }
}
