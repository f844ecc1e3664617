// Tests of any module use these to see what's found in reports, with no command to run.
import ./comparison { Comparison }
import ./labels { Labeler }
import ./lines
import ./normal_form
import ./rules { Selector }

// Describes each unpaired line and each change.
pub fn found(before: Str, after: Str, identifiers: [Str] = []) -> List<Text> {
  (old_lines, new_lines) = (lines.split(before), lines.split(after))
  compared = Comparison.of(old_lines, new_lines, identifiers.map(text => Selector.parse(text)))
  changes = compared.changes.map(change => {
    group = compared.groups[change.group]
    concat([group.label, "@{group.column} ", change.before.text, " ", change.after.text])
      .utf8_lossy()
  })

  compared.removed.map(line => "-{line.line_number}")
    + compared.added.map(line => "+{line.line_number}")
    + changes
}

// Returns the label of each number that a # stands for, as a comparison gives it.
pub fn labels_with_tables(report: Str) -> List<Text> {
  found(report.replace("#", "1"), report.replace("#", "2")).map(change => "{change.cut('@').0}")
}

// Returns the labels of all the report's numbers, with slashes between them. Only a Labeler gives
// them, so no table stays open below a note.
pub fn labels_without_tables(report: Str) -> List<u8> {
  var labeler = Labeler.new(), labeled = List<List<u8>>()
  report_lines = lines.split(report)
  for line in report_lines { labeled.append(labeler.labels_of(line).map(normal_form.of)) }

  labeled.join("/")
}
