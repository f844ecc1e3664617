# numcmp

Compares two numerical reports. It lines up their lines by wording, judges each pair of numbers by
a tolerance, and prints the real differences, worst first, with the tolerance that each failing
group would need. It exits with 0 if the reports match, 1 if they differ, and 2 on trouble.

Build it with `stet build`, which needs a C compiler. Keep tmp/main.foreign beside tmp/main: it's
the sandboxed C code that calls the C library's `strtod` and `nextafter`.

    $ tmp/main demo/old.txt demo/new.txt --tol digits=1 --tol drift:abs=1e-12 --id job
    Lines only in the new report:
    7: warning: step was halved

    Numbers that differ, worst first:
    lines  rel         abs      number
    1:1    identifier  -        job@1: 90071992547409920001 -> 90071992547409920002
    8:9    0.24        3.2e-09  residual@3: 9.99E-09 -> 1.31E-08
    7:8    0.0006      0.06     pressure@2: 101.410 -> 101.470

    To pass, a group needs its tolerance with any one limit raised to:
    group       failures  tolerance  abs      rel     digits  ulps
    job@1       1         digits=1   -        -       -       -
    residual@3  1         digits=1   3.2e-09  0.24    320     1879879649500748
    pressure@2  1         digits=1   0.06     0.0006  60      4222124650660

    DIFFER: 12 numbers compared, 3 tolerated, 3 failed, 1 line unpaired

## Options

`--tol [SELECTOR:]LIMITS` sets a tolerance, as in `--tol 'total energy:abs=1e-12,rel=1e-9'`. A pair
passes if it meets any one of the limits. With no tolerance, the two have to be the same double.

| Limit | The gap may be at most |
|-|-|
| `abs=X` | X |
| `rel=X` | X times the number that's farther from zero |
| `digits=N` | N in the last printed digit of the number that's printed more finely, unless both are whole |
| `ulps=N` | N steps from one double to its neighbor |
| `percent=X` | X percent of the old number, and of the new one too, leaving aside their signs |

`percent` has to hold for both numbers, so that swapping the files can't change the verdict. Under
`percent=7`, 100.0 may rise to 107.0, but fall only to about 93.46, since 100.0 is 7 percent more
than that. A zero leaves no room, so noise near zero needs `abs`. X may be over 100.

`--id SELECTOR` marks whole numbers as identifiers, which are compared digit for digit. They also
help to line up the reports, so mark a table's key or a log's step counter if rows may be missing.

`--top N` lists at most N lines from each report and N numbers. The groups still cover them all.

A selector is `LABEL`, `@COLUMN` or `LABEL@COLUMN`, which is also how groups are named.
- A number's label is the words before it, or in a table the heading of its column. The whole label
  has to match, and `*` and `?` are wildcards.
- Its column is its position among the numbers on its line, from 1.
- Every option but `--top` can be repeated. Only the most specific `--tol` applies to a number: one
  with both label and column, then a label, then a column, then neither. Among equals, the last
  wins.

An identifier that no `--id` reaches can change and still pass, by a tolerance or because both
numbers are the same double. So if any whole numbers pass though their digits differ, one line on
standard error counts them and names the earliest. It leaves out those that are ignored or whose
`--tol` has a selector, and doesn't change the verdict.

    numcmp: warning: changed whole numbers passed: 1, first bob@1 at 4:4

Fortran drops the E from a three-digit exponent, so `0.1234567-100` is one number. The form is an
optional sign, at most one digit, a point, two or more digits, a sign, and 100 to 999, with no
digit, point or letter straight after. So `1.50-100.0` is two numbers, but a range such as
`0.25-100` is read as one number. A D exponent needs a point before it, so `1D-8` is the numbers 1
and 8.

Digits in a name, as in `H2O` or `χ2`, are wording, and so is a sign or a point straight after a
letter. So `Δ-0.5` holds 0.5, as `node-0.5` does. The letters are Latin, Greek and Cyrillic ones,
with or without accents, in UTF-8. A number straight after anything else stays a number: a symbol
such as `±` or `≈`, Chinese or Japanese text, another script, or an accented letter in Latin-1.

NOTES.md has the finer rules.

## Extra and missing lines

One run of extra or missing lines, however long, leaves the rest paired, also when other lines
differ elsewhere. Without `--id`, only the wording lines up the reports, so there are limits:
- As many lines are paired as can be, if one of the reports then has at most 250 left over. Lines
  whose wording isn't in the other report at all don't count toward those. Past that, as when each
  report has a long run of its own, lines that both have may be listed as unpaired, and others may
  pair wrongly. The verdict is DIFFER either way.
- Lines with the same wording pair from the top. So if whole steps are cut from a log, or rows from
  a table, it's the last ones that are left over, and those between are judged against the wrong
  partners. Mark the step with `--id` to prevent that.

## Leaving out dates and timings

`--skip PATTERN` skips each line that the pattern matches, in either report, as in
`--skip 'Run started *'`. The whole line has to match, in the same case. `*` and `?` are wildcards,
and a backslash makes the next character literal. In both line and pattern, outer spaces are
dropped, and a run of spaces or tabs counts as one space. A skipped line counts as blank, and the
other lines keep their numbers.

`--skip-block 'START => END'` is split at the first ` => ` into two such patterns. It skips from
each line that matches START through the next later line that matches END. Within a block, a line
that matches both is its END. With no ` => `, a block runs from START up to the next blank line or
the report's end.

If another START or the report's end comes before END, the earlier START skips nothing, so a crashed
run can't vanish into a block. Standard error names the earliest such line in each report, which
doesn't change the verdict.

    numcmp: warning: block has no end, new line 4

Each `--skip` and `--skip-block` looks at the report as it was written, so their order doesn't
matter. One that matches nothing gets no warning, and an empty pattern exits with 2.

`--ignore SELECTOR` leaves the selected pairs of numbers unjudged, even NaN or infinite ones. Their
lines still have to pair, and they don't count as compared or tolerated. A pair is still judged:
- If its `--tol` is more specific than every `--ignore` that selects it. On a tie, it's ignored.
- If an `--id` selects it and either number is whole.

The last line counts both reports' skipped lines that weren't blank, and the ignored pairs, if there
are any.

    MATCH: 1 number compared, 1 tolerated, 0 failed, 0 lines unpaired, 3 lines skipped, 1 number ignored

## Rules files

`--rules FILE` reads options from a file, one to a line:

    # Melt test
    skip Run started *
    tol total energy:rel=1e-9

A line is `tol`, `id`, `ignore`, `skip` or `skip-block`, then spaces or tabs, then the value, with
no quoting. Outer spaces are dropped, and blank lines and lines that start with `#` are passed over.
The options act as if they came before the command line's own, file by file, so the command line
wins among equals. An unreadable file exits with 2. So does any other line or a bad value, with
`FILE:LINE` in the message.

## Tables

Once a heading has named each column of a row, its table is open. Any later row that has as many
cells, and no words before its first number, takes those names, whatever notes lie between. That
holds for tolerances, for identifiers and for lining up rows. A note that only one report has is
still listed as unpaired, and fails the comparison.

Two things close a table, and any other line is a note:
- A line that ends in a colon.
- A new heading, which is a line with no number and no colon that names each column of the row right
  after it. Rulers such as `-----` are passed over. If the open table's commas, tabs, semicolons or
  bars split that row into the table's number of cells, counting the empty ones, the line has to
  name that many cells. So under `step,energy,temp`, `solver restarted` is a note above `2,2.5,`.

A note can't always be told from a title, so the rule has limits:
- A note with one word for each column and no colon is taken for a heading. So is one that
  separators or wide gaps split into one cell for each column. But a single name with empty cells
  after it, as in `restart,,`, doesn't close a table that has several names.
- A title with no colon doesn't close a table, so rows of the same width below it keep the table's
  names. Nor does a heading whose first row is ragged, or one with fewer names whose first row fits
  the open table, as `x,y` above `1,2,` does below `a,b,c`.

Where commas, tabs, semicolons or bars split a heading and a row into the same number of cells,
counting the empty ones, each number takes the name above its own cell. A cell may be quoted or hold
a date and a time, but otherwise no space may part two numbers in it. A number under an empty name
is `unlabeled`. Its column is still its position among the line's numbers, so under
`job,energy,temp`, the 301.0 in `2,,301.0` is `temp@2`.

**Empty cells between tabs.** Where tabs split two rows into as many cells as their heading, the
rows are unpaired if a cell is empty in just one of them, or a number is in another cell. So
`7\t12\t` doesn't match `7\t\t12`. That holds even for rows that have lost their names. But tabs are
padding, and a number can move across them unnoticed:
- If either row has more or fewer cells than its heading, as when an editor drops a final tab.
- With no heading that tabs part into several names, or below a line that ends in a colon. A line
  with a number alone in a cell, as in `job\t2026\t2027`, is a row and not a heading.
- Under a heading with two tabs together, if the heading has a number in it, or a row's words and
  numbers fit its names as NOTES.md describes. That includes a row such as `bob\t\tfailed` that's
  taken for a heading.

**Rows with text.** A line that's split that way is a row, whatever words or colons it has, if some
cell holds just one number, quoted or not, and its first number has no words before it in its own
cell. So `cy,7,error: diverged` is a row, and `position: 1.0, 2.0, 3.0` is a note. Such a row can
open a table, and an open table covers it below any notes, even if it starts with a word.

**Ragged rows.** An open comma-separated table also covers a row of bare numbers, at most one to a
cell, that has a comma but too few or too many cells. Unless it has a number for each column, it
takes the names from the left, and numbers past the last name are `unlabeled`. It opens no table.

Elsewhere each word and each number is a cell. So are dashes or stars that stand for a missing
number, if the row has no words before its first number.

**Rows that still lose their names** also lose any `--id` or `--tol` that goes by those names.
`--id @N` doesn't depend on names. These are such rows:
- With spaces between cells: a row with too few or too many, as in `7 2.0 converged`, and one with
  words that has a `:` or `=`, just one number, or words before each number.
- With separators: the same kinds of row with words, if no cell holds just one number, as in
  `ann,7 kg`, or the first number has words before it in its cell, as in `run 1,7,error: diverged`.
- A row with words before its first number below a note, as in `bob 7 2.0` or `run 1,7,2.0`, unless
  the rule for rows with text covers it.
- A row with a space between two numbers in a cell, as in `7,2.0 ± 0.1,300`.
- A ragged row that has words, a date or no comma, as in `7,ann` or `7`, that's in a table of tabs,
  semicolons or bars, or that comes before its table's first full row.
- Rows below a note that comes between a heading and its first row, or below a line that ends in a
  colon, even a row such as `7,error:`.
- Rows below a line that's taken for a heading, as a row with no number is: `bob,,failed`.
- Rows under a heading that has a number in it, or that starts with a byte order mark and then a
  quoted name with a comma in it.

Such a row takes its own words, or else those of the nearest line above. But if that line has no
number and no colon, and commas, semicolons or bars part it into several names, the row's numbers
are `unlabeled`. Three ways remain for a number to get the last column's name, and so its `--tol` or
`--ignore`:
- A row with words goes by those, even if one is also a column's name. So under `step energy time`,
  all of `7 -1.52 time=3.2` is `time`.
- A line with a colon, or with just one name as `# | seconds` has, is a title. Its last phrase
  labels a whole row that it doesn't name.
- A row that has as many words and numbers as the heading has names takes them in order, wherever
  its separators are. So under `step,energy,seconds`, the 0.1 in `2,2.5 ± 0.1` is `seconds`.

## Time and memory

Two reports of a million rows (74 MB each) take about 7 seconds and 800 MB. Two things cost more:
- Time grows with the number of rules times the number of groups. It's 4 seconds for 5,000 of each,
  and 15 seconds for 10,000.
- A long title above a wide row takes memory by its length times the row's numbers. That's 790 MB
  for 20,000 bytes and 20,000 numbers.

## What's proved

The proofs cover every run that reaches a verdict, from the two files that are read to the exit
code. Of the C code that reads numbers, they assume only that the same text always reads as the same
double.

They don't say that a number gets the right label. A group is the numbers that were given one label
and column, and each rule below goes by the label that was given. So a number with the wrong label
can miss your `--id` and fall under another label's `--tol` or `--ignore`. If it's ignored that way,
any change to it passes with no warning, even a new identifier or a NaN. "Tables" lists the rows
that lose their names.

Given which lines each pattern matches, just the lines that `--skip` and `--skip-block` call for are
skipped. So with `START => END`, a START whose END is missing skips nothing. A block with no ` => `
has no such guard, and may run to the report's end. Skipped lines are treated as blank, and each one
that wasn't blank is counted once.

The reports match exactly when what's left has the same words, line for line, no two of those lines
were found to be laid out differently between tabs, and each pair of numbers is ignored or passes by
its group's identifier mark and tolerance. From that, for whole files and whatever the options
(src/reports.stet):
- A file matches itself, and swapping the two never changes the verdict.
- Raising limits in any of the rules never makes a pair fail, or turns a match into a failure. Nor
  does adding an `--ignore`.
- No tolerance or `--ignore` hides a changed word or a missing line, among the lines that aren't
  blank or skipped.
- No tolerance lets a number that C reads as finite match one that it doesn't. Only an `--ignore`
  that selects it can.
- In a group that an `--id` selects, a whole number matches only the same text, even if the group is
  ignored. It may be decimal or hexadecimal, of any length, with a sign or a full stop, and in
  either report.
- Reports with the same words throughout get the verdict that they would line for line, however
  identifiers line them up.

Whatever the verdict, a warning is printed if two whole numbers whose digits differ pass in a group
that isn't ignored, and that no `--tol` has a selector for.

On the way there:
- Only lines with the same words are paired, each once and in order, and never two rows whose
  layouts were found to differ. Finding a row's layout is only tested.
- Each pair of numbers is in one group, which has its column. A selector with no wildcard or
  backslash selects just the groups that it names. So `--id @2` reaches every line's second number,
  and `--id job` every number that was labeled `job`.
- The most specific `--tol` applies, and among equals the last. The command line's options come
  after any from rules files.
- A group is ignored exactly when an `--ignore` selects it, and no more specific `--tol` does. Its
  changed identifiers are still failures, even in reports that differ anyway.
- One step of `percent` is proved: dividing the printed digits never makes a gap look smaller. That
  the limit as a whole holds is only tested.
- No `digits` limit lets two whole numbers pass that would fail without it.
- In a pair that isn't ignored, NaN matches only NaN, and an infinity only one with the same sign.

For the advice to a failing group:
- The failures are just the changes that don't pass, and each is counted in its group.
- Loosening the group's tolerance until it allows the widest gap lets the whole group pass, unless
  one of its failures is an identifier or isn't finite. No limit is offered for those.
- A last `--tol` that selects the group by label and column is the one that applies.
- Shortening a gap to two digits rounds it up, by as little as it can.
- Each limit that's offered, read as `--tol` reads one, allows the widest gap. For `abs`, `rel` and
  `digits` that's checked on every call, and the program would stop rather than print too low a one.

## What's only tested

- Which parts of a line are numbers, and so which are words.
- Finding tables and labels, including that neither a note nor an empty cell relabels a table's
  numbers, and that rows with text and ragged rows take the names above them. So that a number gets
  the label that you'd expect is only tested.
- Which rows tabs split into cells, and which of those are filled. So that a number never matches
  one from another column is only tested.
- Reading numbers in C, measuring the `abs`, `rel` and `digits` gaps, and that a gap over all of
  its limits fails.
- That `percent=X` passes a gap exactly at the limit, and never one of more than X percent of either
  number. Numbers that read as the same double are equal before any limit is looked at.
- That a group's advice is no looser than its widest gap needs.
- Reading the options and rules files, which labels a wildcard selects, and which lines a pattern
  matches.
- The warning of a block with no end, the count of ignored pairs, and printing the last line's
  counts.
- Which lines are paired when the reports' words or identifiers differ, including that a long run
  of extra lines leaves the rest paired. They fail however they're paired.
- The count and the place in the warning of changed whole numbers, and that it's never needless.
- Ordering the failures and laying out the output, including each group's name and which cell has
  which limit. So pasting the printed advice back in is tested, on generated reports.

Judging one pair of numbers is proved not to panic. Elsewhere, indexes and arithmetic that the
compiler can't prove safe are checked at run time.
