# Notes

## Rules that must always hold
1. A file always matches itself, whatever the options.
2. Swapping the two files never changes the verdict, whatever the options.
3. Neither loosening a tolerance nor adding an `--ignore` ever creates a failure.
4. Whole numbers marked as identifiers are compared digit for digit, however long they are, and
   whatever is ignored.
5. No tolerance hides a changed word, a missing line, or a number that became NaN or infinite.
6. If I give a group the tolerance that it's said to need, the group passes.
7. `percent=X` never lets a number through that has moved by more than X percent of its old value,
   or of its new one.
8. A pair of whole numbers whose digits differ never passes without a warning, unless the `--tol`
   that applies has a selector, or the pair is ignored.
9. Reports compare exactly as they would with their skipped lines left blank, and the last line
   counts all that was left out.
10. Putting a note between two rows of a table never changes the label, the tolerance or the
    identifier mark of a row that the open table covers.
11. A number takes the name above its own cell, whichever other cells are empty. That holds in a
    comma-separated row of bare numbers, at most one to a cell, under a heading with as many cells,
    and in a row with text or a ragged row that a table covers.
12. Under a heading of several names, with no number or colon, ignoring the last column never
    ignores the other columns of a row that has no words and that the heading doesn't name.
13. In two rows that separators split into their heading's cells, a number never matches one from
    another column.

## Other rules

### Numbers and wording
- Blank lines, spaces beside a number and the width of other gaps are ignored, apart from rule 13.
  But a gap isn't the same as none, so `1,,2` doesn't pair with `1, ,2`. Case matters.
- Reports and rules files needn't be UTF-8. A lone digit beside a zero byte is wording, so UTF-16
  and UTF-32 reports have no numbers, and no tolerance applies to them.
- A number is decimal or hexadecimal as in C, or nan, inf or infinity, or has a Fortran exponent.
  The form with no E is an optional sign, at most one digit, a point, two or more digits, a sign,
  and 100 to 999, with no digit, point or letter straight after. So `1.50-100.0` is two numbers.
- Digits in a name (H2O, χ2, v1.2) and dotted versions (1.2.3) are wording. So is a sign or a point
  straight after a letter, so `node-0.5` and `Δ-0.5` hold 0.5. Letters straight after a number are
  its unit.
- A name's letters are Latin, Greek and Cyrillic ones in UTF-8, with any accents, even combining
  ones, and µ, ℓ and the letters for mathematics. A number straight after anything else stays a
  number: a symbol such as `±`, Chinese or Japanese text, another script, a full-width letter, one
  with no case such as º, or an accented letter in Latin-1.
- A whole number has no fraction and no exponent, so `7` and `7.` are whole, and `7.0` isn't.

### Judging
- -0.0 equals 0, and any two NaNs are equal. A number that's too large for a double matches only the
  same text.
- `digits` doesn't apply to hexadecimal numbers.
- Gaps are worked out from the printed digits where they fit (38 digits, and 18 for the gap), so 1.0
  and 1.1 meet `abs=0.1`. Otherwise they're worked out in doubles.
- For `percent`, the gap may have 38 digits too, zeros at the end of a fraction needn't fit, and a
  hexadecimal number counts as its decimal digits. What still doesn't fit is rounded against the
  pair by a few steps of a double, and an X of more than 15 digits may be rounded down. So there a
  gap at the limit may fail, to keep rule 7.
- Where `--id` applies and either number is whole, the texts have to be the same, so 7 isn't 007, +7
  or 7.0. Two fractions there are left to their tolerance.

### Lining up
- Lines with the same identifiers pair first. Identifiers that recur get no more weight than a line
  that has none.
- Reports with the same wording throughout pair line for line, unless an identifier fails that way
  and lining them up pairs more identifiers.
- Where tabs split two rows into as many cells as their heading, the rows are unpaired if a cell is
  empty in just one of them, or a number is in another cell, even if they've lost their names. In
  reports with the same wording, they're left unpaired where they stand. In others, those layouts
  line up the rows if that pairs more of them.
- For that, a line with tabs goes by the open table's heading, or else by the first line since that
  table opened that has as many cells and several names between tabs. A line that ends in a colon
  ends those headings. So does a new table, apart from one that its first row still fits. Under a
  heading with two tabs together, tabs are also padding in a line with no number, and in a row that
  another separator parts.

### Labels
- A number with no words before it shares the previous number's label, or else the line's first.
- A row that no open table covers goes by the nearest paired line above that has words. If that
  doesn't name each column, it labels all of a row of bare numbers. With no such line, or below a
  list of names, the label is `unlabeled`.
- A name with no letter in it, such as `#`, counts as empty. A line has several names if two are
  real, or if commas part it and its last name is real, as in `,seconds`. One name with commas and
  empty cells after it, as in `restart,,`, is a lone name.
- A list of names is a line with no number or colon that commas, semicolons or bars part into
  several names. Quotes don't keep `"time, total"` from counting as two there.
- Each report's tables are found from its own lines. If they give a pair of rows different labels, a
  heading counts only if it's paired, and the nearer one wins.
- In a label, a selector, a skip pattern and the line that it's matched with, outer spaces are
  dropped, and a run of spaces, tabs, form feeds or carriage returns is one space. Another control
  character or a byte that isn't UTF-8 counts as U+FFFD, so labels that differ only in those share a
  group.
- A byte order mark is no part of a label, and is passed over at the start of a pattern or any line
  that's matched with one. It's still wording, so it fails if only one report has it.

### Rows and cells
- A row is a line of bare numbers. A line with words in it is a row if it has two or more numbers,
  one of them with no words before it, and no `:` or `=`, or else if it's a row with text.
- Commas, tabs, semicolons or bars part the cells if they split a heading and a row into the same
  number, counting the empty ones. The heading needs several names or a lone one. No space may part
  two numbers in a cell, other than a date and a time.
- A line that's split that way is a row with text, whatever words or colons it has, if some cell
  holds just one number, quoted or not, and its first number has no words before it in its own cell.
  So `position: 1.0, 2.0, 3.0` is a note.
- If several separators fit a row, one that makes it a row with text comes first. Among equals, the
  order is commas, tabs, semicolons and bars.
- Elsewhere each word and each number is a cell. So are dashes or stars that stand for a missing
  number, if the row has no words before its first number.
- If a heading has two tabs together, or has bars but doesn't start with one, they may be there for
  looks. So a row whose words and numbers fit the heading goes by those, if it's a row without the
  rule for rows with text, and it fails that rule, has a filled cell under an empty name between
  tabs, or has a number in a cell of several words under a name of several words. There each word
  and each number counts as a cell, for rule 11 too.

### Opening and closing tables
- An open table covers any row with text, and any other row that has as many cells and no words
  before its first number. A row that ends in a colon still takes its table's names, and then closes
  it.
- An open comma-separated table also covers a ragged row: one of bare numbers, at most one to a
  cell, that has a comma but too few or too many cells. Unless its numbers fit a width that the
  table has had, it takes the names from the left, and numbers past the last name are `unlabeled`.
  It opens no table.
- A table has a separator once that has split its heading and a row alike. Commas, semicolons and
  bars also count once a row's words and numbers have fitted the names between them.
- A new heading is a line with no number and no colon that names each column of the row right after
  it, by words, wide gaps or separators. It needn't have the open table's separator, so below the
  note `step halved`, the ragged row `7,2.0` takes the note's words for its names. A line with a
  colon in it can open a table only if none is open.
- A lone name doesn't close a table that has several names.
- If the open table's separator splits the next row into the table's number of cells, a new heading
  has to name that many. So under `step,energy,temp`, `solver restarted` is a note above `2,2.5,`.
  It names that many if it gives the row that many names, or the separator splits it into that many
  and it isn't a lone name. The borders of `| a | b |` count as two cells. If the table's heading
  has two tabs together, any line that tabs part into several names will do.

### Skips and rules files
- Each `--skip` and `--skip-block` looks at the report as it was written, so their order doesn't
  matter. One that matches nothing gets no warning.
- A block is split at its first ` => `. Within a block, a line that matches both patterns is its
  END.
- A pattern may start with a dash, so `--skip` and `--skip-block` always take the next argument. One
  that's empty or only spaces exits with 2, and `*` matches a blank line too.
- A rules file's line loses its outer spaces first. So a comment may be indented, and
  `skip-block Timing: =>` has no ` => `, and is one START pattern. On the command line,
  `'Timing: => '` exits with 2. Only a file's first bad line is reported.

### Output and warnings
- Worst first means unpaired lines, then identifiers and what isn't finite, then the largest
  relative gap. Printed gaps are rounded up to two digits, and `-` means that no limit would do.
- No warning changes the verdict. Those of blocks with no end come first, the old report's before
  the new one's, then those about selectors, and then the one of changed whole numbers.
- A START with no end gets its warning even if another option skips that line.
- A selector gets a warning if it selects no paired number, and so if it selects only numbers on
  skipped lines. A pair that's ignored, or that a `--tol` or an `--id` keeps from being ignored,
  still counts as selected. An option from a rules file is named as it would be on the command line.
- For the warning of changed whole numbers, 7 has changed if it becomes 007, 0x7 or -7, but not +7,
  `7.` or 7.0, and the case of hexadecimal digits doesn't matter. Its count has no commas.
