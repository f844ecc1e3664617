// Describes each unpaired line and each change.
fn found(before: Str, after: Str, identifiers: [Str] = []) -> List<Text> {
  (old_lines, new_lines) = (lines.split(before), lines.split(after))
  compared = Comparison.of(old_lines, new_lines, identifiers.map(text => Selector.parse(text)))
  changes = compared.changes.map(change => {
    group = compared.groups[change.group]
    concat([group.label, "@{group.column} ", change.before.text, " ", change.after.text])
      .utf8_lossy()
  })

  compared.removed.map(line => "-{line.line_number}")
    + compared.added.map(line => "+{line.line_number}")
    + changes
}

test "padding, blank lines and a number's spelling aren't changes" {
  expect found("a  = 1.0\n\nb = nan\n", "a =1.000\r\nb = -nan").is_empty()
}

test "unpaired lines and changed numbers are found" {
  expect found("gone\nforce 1.5 2.5", "force 1.5 2.6\nnew") == ["-1", "+2", "force@2 2.5 2.6"]
}

test "a warning in the middle of a table doesn't relabel it" {
  expect found("x y\n1 2\n3 4", "x y\n1 2\nslow step\n3 5") == ["+3", "y@2 4 5"]
}

test "marked identifiers line up a table's rows" {
  expect found("id mass\n1 0.5\n2 0.6\n3 0.7", "id mass\n1 0.5\n3 0.8", ["id"])
    == ["-3", "mass@2 0.7 0.8"]
}

test "a heading's padding labels the same way in either order" {
  (a, b) = ("x  y z\n1 2", "x y  z\n1 3")
  expect found(a, b) == ["y z@2 2 3"] and found(b, a) == ["y z@2 3 2"]
}
