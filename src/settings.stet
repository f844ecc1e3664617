// Reads the options that say how to compare two reports.
import ./rules { Group, Rule, Selector }
import ./skips { Skip }
import ./tolerances

// Each option's values, in order, as the user wrote them.
pub data Written {
  tolerances: List<Text> = [],
  identifiers: List<Text> = [],
  ignores: List<Text> = [],
  skips: List<Text> = [],
  blocks: List<Text> = [],
}

pub fn Written.extend(edit self, later: Written) {
  @tolerances.extend(later.tolerances)
  @identifiers.extend(later.identifiers)
  @ignores.extend(later.ignores)
  @skips.extend(later.skips)
  @blocks.extend(later.blocks)
}

pub spec fn Written.ends_with(self, last: Written) -> Bool {
  @tolerances.ends_with(last.tolerances)
    and @identifiers.ends_with(last.identifiers)
    and @ignores.ends_with(last.ignores)
    and @skips.ends_with(last.skips)
    and @blocks.ends_with(last.blocks)
}

pub data Settings {
  tolerances: List<Rule> = [],
  identifiers: List<Selector> = [],
  ignores: List<Selector> = [],
  skips: List<Skip> = [],
}

pub data BadOption { message: Text }

const selector_hint = "expected LABEL, @COLUMN or LABEL@COLUMN, with columns counted from 1"
const pattern_hint = "a pattern can't be empty"

pub fn Settings.parse(written: Written) -> Settings {
  claim if succeeds { result.are_read_from(written) }

  Settings {
    tolerances: written.tolerances.map(text => parse_rule(text)),
    identifiers: written.identifiers.map(text => parse_selector("--id", text)),
    ignores: written.ignores.map(text => parse_selector("--ignore", text)),
    skips: written.skips.map(text => parse_skip(text))
      + written.blocks.map(text => parse_block(text)),
  }
}

pub fn Settings.is_ignored(self, group: Group) -> Bool {
  claim result == @should_ignore(group)

  rules.is_ignored(group, @ignores, @tolerances)
}

pub spec fn Settings.should_ignore(self, group: Group) -> Bool {
  opaque

  rules.should_ignore(group, @ignores, @tolerances)
}

// Whether each value has become a setting of its own kind, in the same order.
pub spec fn Settings.are_read_from(self, written: Written) -> Bool {
  @tolerances.size == written.tolerances.size
    and (every at, text in written.tolerances {
      if Rule.parse(text) returns parsed { identical(parsed, @tolerances[at]) }
    })
    and are_selectors_in(@identifiers, written.identifiers)
    and are_selectors_in(@ignores, written.ignores)
    and @skips.size == written.skips.size + written.blocks.size
    and (every at, text in written.skips {
      if Skip.parse_line(text) returns parsed { parsed == @skips[at] }
    })
    and every at, text in written.blocks {
      if Skip.parse_block(text) returns parsed { parsed == @skips[written.skips.size + at] }
    }
}

spec fn are_selectors_in(selectors: [Selector], texts: [Text]) -> Bool {
  selectors.size == texts.size and every at, text in texts {
    if Selector.parse(text) returns parsed { parsed == selectors[at] }
  }
}

fn parse_rule(text: Str) -> Rule {
  Rule.parse(text) catch e {
    reason = match e {
      rules.BadSelector(_) => selector_hint
      tolerances.Problem(problem) => problem.message
    }

    fail BadOption { message: "--tol {text}: {reason}" }
  }
}

fn parse_selector(option: Str, text: Str) -> Selector {
  Selector.parse(text) catch rules.BadSelector(_) {
    fail BadOption { message: "{option} {text}: {selector_hint}" }
  }
}

fn parse_skip(text: Str) -> Skip {
  Skip.parse_line(text) catch skips.EmptyPattern(_) {
    fail BadOption { message: "--skip '{text}': {pattern_hint}" }
  }
}

fn parse_block(text: Str) -> Skip {
  Skip.parse_block(text) catch skips.EmptyPattern(_) {
    fail BadOption { message: "--skip-block '{text}': {pattern_hint}" }
  }
}
