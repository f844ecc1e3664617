// numcmp [OPTION]... OLD NEW
//
// Exits with 0 if the reports match, 1 if they differ, and 2 if they couldn't be compared.
import cli
import io
import system
import ./comparison { Comparison }
import ./doubles { Readings }
import ./output
import ./pairing { Pairing }
import ./reports
import ./rule_files
import ./rules { Group, Selector }
import ./settings { Settings, Written }
import ./skips { Remainder }
import ./verdicts { Suspects }

// Compares two numerical reports, allowing their numbers to differ by a tolerance.
data Options {
  before: cli.File,
  after: cli.File,
  // allow any one of abs=X,rel=X,digits=N,ulps=N,percent=X, as in energy:rel=1e-9
  tolerances: List<Text>,
  // compare whole numbers digit for digit at LABEL, @COLUMN or LABEL@COLUMN
  identifiers: List<Text>,
  ignores: List<Text>,       // leave the selected numbers unjudged, unless they're identifiers
  skips: List<cli.AnyText>,  // skip each line that matches, with * and ? as wildcards
  // skip the lines from 'START => END', or from START up to a blank line
  blocks: List<cli.AnyText>,
  rule_files: List<cli.File>,  // read the options above from a file, one to a line, as in: id job
  top: Size?,                  // list at most N differences of each kind
}

Options is cli.Cli {
  before as "OLD",
  after as "NEW",
  tolerances as "-t --tol [SELECTOR:]LIMITS",
  identifiers as "-i --id SELECTOR",
  ignores as "--ignore SELECTOR",
  skips as "--skip PATTERN",
  blocks as "--skip-block BLOCK",
  rule_files as "--rules FILE",
  top as "-n --top N"
}

fn Options.written(self) -> Written {
  claim result.tolerances == @tolerances and result.identifiers == @identifiers
  claim result.ignores == @ignores
  claim result.skips == @skips.map(pattern => pattern.text())
  claim result.blocks == @blocks.map(block => block.text())

  Written {
    tolerances: @tolerances,
    identifiers: @identifiers,
    ignores: @ignores,
    skips: @skips.map(pattern => pattern.text()),
    blocks: @blocks.map(block => block.text()),
  }
}

type Trouble { message: Text }

fn read_input(path: Path) -> List<u8> {
  io.read(path) catch e { fail Trouble { message: "{e}" } }
}

fn read_rules(file: cli.File) -> Written {
  contents = read_input(file.path())
  rule_files.parse(contents) catch e {
    fail Trouble { message: "{file.text()}:{e.line_number}: {e.message}" }
  }
}

// The command line's own options go last, so that they win among equals.
fn gather_options(options: Options) -> Written {
  claim if succeeds {
    result.ends_with(options.written())
      and (if options.rule_files.size == 0 { result == options.written() })
  }

  var written = Written {}
  for file in options.rule_files { written.extend(read_rules(file)) }
  written.extend(options.written())
  written
}

// A mistyped selector would leave its numbers to a looser rule, and nobody would notice.
fn warn_of_unused_selectors(settings: Settings, written: Written, groups: [Group]) {
  for at, rule in settings.tolerances {
    warn_if_unused("--tol {written.tolerances[at]}", rule.selector, groups)
  }

  for at, selector in settings.identifiers {
    warn_if_unused("--id {written.identifiers[at]}", selector, groups)
  }

  for at, selector in settings.ignores {
    warn_if_unused("--ignore {written.ignores[at]}", selector, groups)
  }
}

fn warn_if_unused(option: Str, selector: Selector, groups: [Group]) {
  if selector == Selector {} or groups.any(group => selector.selects(group)) { return }
  io.print_error("numcmp: warning: {option} selects no number")
}

fn warn_if_unended(side: Str, report: Remainder) {
  line_number = report.unended else return
  io.print_error("numcmp: warning: block has no end, {side} line {line_number}")
}

fn warn_of_suspects(groups: [Group], suspects: Suspects) {
  claim io.print_error called

  io.print_error("numcmp: warning: {output.describe_suspects(groups, suspects)}")
}

// Returns whether the reports match.
fn run(options: Options) -> Bool {
  // The verdict is about the files and the options that were named.
  claim if succeeds {
    any compare(before, after, settings, written, _) returned is_match {
      result == is_match
        and was_read(options.before.path(), before)
        and was_read(options.after.path(), after)
        and settings.are_read_from(written)
        and written.ends_with(options.written())
        and (if options.rule_files.size == 0 { written == options.written() })
    }
  }

  written = gather_options(options)
  settings = Settings.parse(written) catch e { fail Trouble { message: e.message } }
  before = read_input(options.before.path())
  after = read_input(options.after.path())
  compare(before, after, settings, written, options.top)
}

spec fn was_read(path: Path, report: [u8]) -> Bool {
  any io.read(from, _) returned contents { from == path and contents == report }
}

// Returns how many pairs of numbers were ignored.
fn leave_out_ignored(edit compared: Comparison, settings: Settings) -> Int {
  claim identical(compared.changes, reports.judged(old compared.changes, compared.groups, settings))
  claim compared.groups == old compared.groups
  claim compared.removed == old compared.removed and compared.added == old compared.added

  // No changed identifier is hidden, even in reports that differ anyway.
  claim every change in old compared.changes {
    if change.difference is :other_identifier {
      any kept in compared.changes { identical(kept, change) }
    }
  }

  compared.ignore(compared.groups.map(group => settings.is_ignored(group)))
}

// Prints the differences, and returns whether the reports match.
fn compare(before: [u8], after: [u8], settings: Settings, written: Written, top: Size?) -> Bool {
  claim if succeeds
      and Remainder.of(before, settings.skips) returns a
      and Remainder.of(after, settings.skips) returns b
      and Pairing.of(a.lines, b.lines, settings.identifiers) returns paired {
    every readings: Readings {
      if doubles.agrees_with(readings) {
        result == reports.matches(a.lines, b.lines, paired, settings, readings)
      }
    }
  }

  // No changed whole number passes in silence, unless a selector gave its tolerance.
  claim if succeeds
      and Remainder.of(before, settings.skips) returns a
      and Remainder.of(after, settings.skips) returns b
      and Pairing.of(a.lines, b.lines, settings.identifiers) returns paired {
    warn_of_suspects called or every readings: Readings {
      if doubles.agrees_with(readings) {
        not reports.needs_warning(a.lines, b.lines, paired, settings, readings)
      }
    }
  }

  old_report = Remainder.of(before, settings.skips)
  new_report = Remainder.of(after, settings.skips)
  warn_if_unended("old", old_report)
  warn_if_unended("new", new_report)

  before_lines = old_report.lines
  after_lines = new_report.lines
  var compared = Comparison.of(before_lines, after_lines, settings.identifiers)
  ignored_count = leave_out_ignored(edit compared, settings)
  warn_of_unused_selectors(settings, written, compared.groups)

  suspects = verdicts.suspects(compared, settings.tolerances)
  if suspects is some(found) { warn_of_suspects(compared.groups, found) }

  verdict = verdicts.judge(compared, settings.tolerances)
  spec paired = Pairing.of(before_lines, after_lines, settings.identifiers)
  prove every readings: Readings {
    if doubles.agrees_with(readings) {
      verdict.is_match == reports.matches(before_lines, after_lines, paired, settings, readings)
    }
  } by {
    reports.the_changes_decide(compared, before_lines, after_lines, paired, settings, readings)
  }

  prove every readings: Readings {
    if doubles.agrees_with(readings) and suspects is none {
      not reports.needs_warning(before_lines, after_lines, paired, settings, readings)
    }
  } by {
    reports.no_suspect_is_lost(
      before_lines, after_lines, paired.pairs, paired.groups, settings, readings,
    )
  }

  left_out = output.LeftOut {
    line_count: old_report.skipped_count + new_report.skipped_count,
    pair_count: ignored_count,
  }

  io.write_stdout(output.describe(compared, settings.tolerances, verdict, left_out, top)) catch e {
    // A reader such as `head` has seen all that it wants.
    if e.reason is not :closed { fail Trouble { message: "the output is incomplete: {e}" } }
  }

  verdict.is_match
}

fn main() -> u8 {
  // Apart from --help and the like, nothing but a match exits with 0.
  claim if result == 0 { run returned true or cli.read<Options> failed _ }
  claim if run returned true { result == 0 }
  claim (result == 1) == (run returned false)
  claim if run failed _ { result == 2 }

  options = cli.read<Options>("numcmp") catch e { return cli.report(e) }
  is_match = run(options) catch trouble {
    return io.report(2, "numcmp: {system.unquoted_line(trouble.message)}")
  }

  if is_match { 0 } else { 1 }
}
