# Notes

## Rules that must always hold
1. A file always matches itself, whatever the options.
2. Swapping the two files never changes the verdict, whatever the options.
3. Loosening a tolerance never creates a failure.
4. Whole numbers marked as identifiers are compared digit for digit, however long they are.
5. No tolerance hides a changed word, a missing line, or a number that became NaN or infinite.
6. If I give a group the tolerance that it's said to need, the group passes.
7. Putting a note between two rows of a table never changes the label, the tolerance or the
   identifier mark of a row that the open table covers.
8. In a comma-separated row of bare numbers with at most one in each cell, under a heading with as
   many cells, emptying a cell never changes the label of another number.
9. In a row with text or a ragged row that a table covers, a number takes the name above its own
   cell.
10. A pair of whole numbers whose digits differ never passes without a warning, unless the `--tol`
    that applies has a selector, or the pair is ignored.
11. Reports compare exactly as they would with their skipped lines left blank, and the last line
    counts all that was left out.
12. Adding an `--ignore` never creates a failure or hides a changed identifier.
13. `percent=X` never lets a number through that has moved by more than X percent of its old value,
    or of its new one.
14. Under a heading of several names, with no number or colon, ignoring the last column never
    ignores the other columns of a row that has no words and that the heading doesn't name.
15. In two rows that separators split into their heading's cells, a number never matches one from
    another column.

## Other rules
- Blank lines, spaces beside a number and the width of other gaps are ignored, apart from rule 15.
  But a gap isn't the same as none, so `1,,2` doesn't pair with `1, ,2`.
- Case matters. Reports needn't be UTF-8. A lone digit beside a zero byte is wording, so UTF-16 and
  UTF-32 reports have no numbers, and no tolerance applies to them.
- A number is decimal or hexadecimal as in C, or nan, inf or infinity, or has Fortran's D exponent.
  A comma always separates numbers.
- Digits in a name (H2O, v1.2) and dotted versions (1.2.3) are wording. Letters straight after a
  number are its unit, and a sign or a point straight after a letter is punctuation (node-5).
- µ, ℓ and the letters for mathematics count in a name, as does a combining accent. Letters that
  have no case, such as º, and full-width ones don't.
- Unmarked numbers that read as the same double are equal, as 0, -0.0 and 1e-999 are. So are long
  whole numbers that round to the same double, and any two NaNs.
- A line that only one report has fails the comparison, whatever the tolerances.
- A number that's too large for a double matches only the same text.
- A whole number has no fraction and no exponent, so `7` and `7.` are whole, and `7.0` isn't.
- `digits` doesn't apply to hexadecimal numbers.
- Gaps are worked out from the printed digits where they fit (38 digits, and 18 for the gap), so 1.0
  and 1.1 meet `abs=0.1`. Otherwise they're worked out in doubles.
- For `percent`, the gap may have 38 digits too, zeros at the end of a fraction needn't fit, and a
  hexadecimal number counts as its decimal digits. What still doesn't fit is rounded against the
  pair by a few steps of a double, and an X of more than 15 digits may be rounded down. So there a
  gap at the limit may fail, to keep rule 13.
- Where `--id` applies and either number is whole, the texts have to be the same, so 7 isn't 007, +7
  or 7.0. Two fractions there are left to their tolerance.
- Lines with the same identifiers pair first, and repeated lines pair from the top. Identifiers that
  recur get no more weight than a line that has none.
- Reports with the same wording throughout pair line for line, unless an identifier fails that way
  and lining them up pairs more identifiers. Two rows that tabs lay out differently are then left
  unpaired where they stand. In other reports, layouts line up the rows if that pairs more of them.
- A number with no words before it shares the previous number's label, or else the line's first.
- A byte order mark is no part of a label. It's still wording, so it fails if only one report has
  it.
- In a label or a selector, a control character or a byte that isn't UTF-8 counts as U+FFFD. Labels
  that differ only in those share a group.
- A row is a line of bare numbers. A line with words in it is a row if it has two or more numbers,
  one of them with no words before it, and no `:` or `=`, or else by README.md's rule for rows with
  text.
- A row that no open table covers goes by the nearest paired line above that has words. If that
  doesn't name each column, it labels all of a row of bare numbers. With no such line, or one that
  lists several names as README.md describes, the label is `unlabeled`.
- A heading has several names if two are real, or if commas part it and its last name is real, as in
  `,seconds`. Quotes don't keep `"time, total"` from counting as two when it would label a whole
  row.
- A name with no letter in it, such as `#`, counts as empty. A heading may have empty names, as
  `,energy,temp` does. Unless commas part it, it needs two real ones to be split at its separators.
- If a heading has two tabs together, or has bars but doesn't start with one, they may be there for
  looks. So a row whose words and numbers fit the heading goes by those, if it's a row without the
  rule for rows with text, and it fails that rule, has a filled cell under an empty name between
  tabs, or has a number in a cell of several words under a name of several words. There each word
  and each number counts as a cell, for rule 9 too.
- For rule 15, a line with tabs goes by the open table's heading, or else by the first line since
  that table opened that has as many cells and several names between tabs. A line that ends in a
  colon ends those headings. So does a new table, apart from one that its first row still fits.
  Under a heading with two tabs together, tabs are also padding in a line with no number, and in a
  row that another separator parts.
- If several separators fit a row, one that meets the rule for rows with text comes first. Among
  equals, the order is commas, tabs, semicolons and bars.
- A table has a separator once that has split its heading and a row alike. Commas, semicolons and
  bars also count once a row's words and numbers have fitted the names between them. A table already
  covers a ragged row only if the row's numbers fit a width that the table has had.
- A line names as many cells as an open table has if it gives the row below it that many names, or
  the table's separator splits it into that many, and it isn't a single name with empty cells after
  it. The borders of `| a | b |` count as two cells. If the table's heading has two tabs together,
  any line that tabs part into several names will do.
- A heading with no commas closes a comma-separated table too. So below the note `step halved`, the
  ragged row `7,2.0` takes the note's words for its names.
- A line with a colon in it can open a table if none is open. A row that ends in a colon still takes
  its table's names, and then closes it.
- Each report's tables are found from its own lines. If they give a pair of rows different labels, a
  heading counts only if it's paired, and the nearer one wins.
- Worst first means unpaired lines, then identifiers and what isn't finite, then the largest
  relative gap. Printed gaps are rounded up to two digits, and `-` means that no limit would do.
- A selector that selects no paired number gets a warning, which doesn't change the verdict.
- For the warning of changed whole numbers, 7 has changed if it becomes 007, 0x7 or -7, but not +7,
  `7.` or 7.0, and the case of hexadecimal digits doesn't matter. The warning comes after those
  about selectors, whatever the verdict, and its count has no commas.
- A skip pattern sees a line as a selector sees a label: a form feed or a carriage return counts as
  a space, and another control character or a byte that isn't UTF-8 as U+FFFD. A byte order mark is
  passed over at the start of any line or pattern.
- A pattern may start with a dash, so `--skip` and `--skip-block` always take the next argument. A
  pattern of only spaces is empty, and `*` matches a blank line too.
- A START with no end gets its warning even if another option skips that line. Those warnings come
  first, the old report's before the new one's.
- A selector still selects a pair that's ignored, or that a `--tol` or an `--id` keeps from being
  ignored, so it gets no warning. It doesn't select a number on a skipped line.
- An option from a rules file is named in a warning as it would be on the command line. Only the
  first bad line is reported. A comment may be indented, and a rules file needn't be UTF-8.
- A rules file's line loses its outer spaces first, so `skip-block Timing: =>` has no ` => `, and is
  one START pattern. On the command line, `'Timing: => '` exits with 2.
