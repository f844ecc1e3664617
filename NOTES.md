# Notes

## Open questions
- Is a "last-digit" tolerance counted in the last printed digit, or in neighboring doubles? The spec
  suggests both, so there are both: `digits` and `ulps`.
- Does a line that only one file has fail the comparison? It does here, whatever the tolerances.
- Should a note between a heading and its first row be passed over? No table is open yet, so it
  isn't. If only one report has such a note, `--id` can't line up that table's rows.
- Should `7,ann,` be a row? It has words and just one number, so it isn't, and `--id` misses the 7.

## Rules that must always hold
1. A file always matches itself.
2. Swapping the two files never changes the verdict.
3. Loosening a tolerance never creates a failure.
4. Whole numbers marked as identifiers are compared digit for digit, however long they are.
5. No tolerance hides a changed word, a missing line, or a number that became NaN or infinite.
6. If I give a group the tolerance that it's said to need, the group passes.
7. Putting a note between two rows of a table never changes the label, the tolerance or the
   identifier mark of a row that the open table covers.
8. In a comma-separated row of bare numbers with at most one in each cell, under a heading with as
   many cells, emptying a cell never changes the label of another number.

## Other rules
- Blank lines, spaces beside a number and the width of other gaps are ignored. Case matters. Reports
  needn't be UTF-8. A lone digit beside a zero byte is wording, so UTF-16 and UTF-32 reports have no
  numbers, and no tolerance applies to them.
- A number is decimal or hexadecimal as in C, or nan, inf or infinity, or has Fortran's D exponent.
  A comma always separates numbers.
- Digits in a name (H2O, v1.2) and dotted versions (1.2.3) are wording. Letters straight after a
  number are its unit, and a sign or a point straight after a letter is punctuation (node-5).
- Unmarked numbers that read as the same double are equal, as 0, -0.0 and 1e-999 are. So are long
  whole numbers that round to the same double, and any two NaNs.
- A number that's too large for a double matches only the same text.
- Tolerances apply to unmarked whole numbers too, so `digits=1` lets a count be off by one.
- `digits` doesn't apply to hexadecimal numbers.
- Gaps are worked out from the printed digits where they fit (38 digits, and 18 for the gap), so 1.0
  and 1.1 meet `abs=0.1`. Otherwise they're worked out in doubles.
- Where `--id` applies and either number is whole, the texts have to be the same, so 7 isn't 007, +7
  or 7.0. Two fractions there are left to their tolerance.
- Reports with the same wording throughout pair line for line, whatever their identifiers. Otherwise
  lines with the same identifiers pair first, and repeated lines pair from the top. Identifiers that
  recur get no more weight than a line that has none.
- A number with no words before it shares the previous number's label, or else the line's first.
- A byte order mark is no part of a label. It's still wording, so it fails if only one report has it.
- In a label or a selector, a control character or a byte that isn't UTF-8 counts as U+FFFD. Labels
  that differ only in those share a group.
- A row is a line of bare numbers. A line with words in it is a row only if it has two or more
  numbers, one of them with no words before it, and no `:` or `=`.
- A row that no open table covers goes by the nearest paired line above that has words. If that
  doesn't name each column, it labels all of a row of bare numbers. With no such line, the label is
  `unlabeled`.
- A name with no letter in it, such as `#`, counts as empty. A heading may have empty names, as
  `,energy,temp` does. Unless commas part it, it needs two real ones to be split at its separators.
- If a heading has two tabs together, or has bars but doesn't start with one, they may be there for
  looks. So they part a row's cells only if its words and numbers don't fit the heading.
- A line with a colon in it can open a table if none is open. A row that ends in a colon still takes
  its table's names, and then closes it.
- Each report's tables are found from its own lines. If they give a pair of rows different labels, a
  heading counts only if it's paired, and the nearer one wins.
- Worst first means unpaired lines, then identifiers and what isn't finite, then the largest
  relative gap. Printed gaps are rounded up to two digits, and `-` means that no limit would do.
- A selector that selects no paired number gets a warning, which doesn't change the verdict.
