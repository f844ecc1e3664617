# numcmp

After a compiler upgrade, a program's saved output may differ in thousands of final digits. numcmp
finds the differences that matter. It lines up two reports by their wording, judges each pair of
numbers by a tolerance that you choose, and prints the ones that fail, worst first.

It exits with 0 if the reports match, 1 if they differ, and 2 if it couldn't compare them. Before
you rely on a match, read [When a MATCH can be wrong](#when-a-match-can-be-wrong). NOTES.md has the
finer rules.

## Comparing two reports

Build it with `stet build`, which needs a C compiler. Keep tmp/main.foreign beside tmp/main: it's
the sandboxed C code that calls the C library's `strtod` and `nextafter`.

The report demo/old.txt looks like this, and demo/new.txt is from a later run:

    job 90071992547409920001
    total energy = -76.0267603 Ha
    drift = 1.0e-17

    step  pressure  residual
       1   101.325  1.25E-03
       2   101.410  4.10E-06
       3   101.412  9.99E-09

This command lets each number move by 1 in its last digit, lets `drift` move by 1e-12, and requires
the job number to stay the same:

    $ tmp/main demo/old.txt demo/new.txt --tol digits=1 --tol drift:abs=1e-12 --id job
    Lines only in the new report:
    7: warning: step was halved

    Numbers that differ, worst first:
    lines  rel         abs      number
    1:1    identifier  -        job@1: 90071992547409920001 -> 90071992547409920002
    8:9    0.24        3.2e-09  residual@3: 9.99E-09 -> 1.31E-08
    7:8    0.0006      0.06     pressure@2: 101.410 -> 101.470

    To pass, a group needs its tolerance with any one limit raised to:
    group       failures  tolerance  abs      rel     digits  ulps
    job@1       1         digits=1   -        -       -       -
    residual@3  1         digits=1   3.2e-09  0.24    320     1879879649500748
    pressure@2  1         digits=1   0.06     0.0006  60      4222124650660

    DIFFER: 12 numbers compared, 3 tolerated, 3 failed, 1 line unpaired

A line that only one report has always fails the comparison. `8:9` means line 8 of the old report
and line 9 of the new one. The last table says what each group of numbers would need, so adding
`--tol pressure@2:abs=0.06` would let the pressures pass.

`--top N` lists at most N lines from each report and N numbers. The groups still cover them all.
Every other option can be repeated.

## Tolerances

`--tol [SELECTOR:]LIMITS` sets a tolerance, as in `--tol 'total energy:abs=1e-12,rel=1e-9'`. A pair
passes if it meets any one of the limits. With no tolerance, the two have to be the same double.

| Limit | The gap may be at most |
|-|-|
| `abs=X` | X |
| `rel=X` | X times the number that's farther from zero |
| `digits=N` | N in the last printed digit of the number that's printed more finely, unless both are whole |
| `ulps=N` | N steps from one double to its neighbor |
| `percent=X` | X percent of the old number, and of the new one too, leaving aside their signs |

`percent` has to hold for both numbers, so that swapping the files can't change the verdict. Under
`percent=7`, 100.0 may rise to 107.0, but fall only to about 93.46, since 100.0 is 7 percent more
than that. A zero leaves no room, so noise near zero needs `abs`. X may be over 100.

A selector is `LABEL`, `@COLUMN` or `LABEL@COLUMN`, which is also how groups are named.
- A number's label is the words before it, or in a table the heading of its column. The whole label
  has to match, and `*` and `?` are wildcards.
- Its column is its position among the numbers on its line, from 1.

Only the most specific `--tol` applies to a number: one with both label and column, then a label,
then a column, then neither. Among equals, the last wins.

## Identifiers

`--id SELECTOR` marks whole numbers as identifiers, which are compared digit for digit, however long
they are.

An identifier that no `--id` reaches can change and still pass, by a tolerance or because both
numbers are the same double. So if any whole numbers pass though their digits differ, one line on
standard error counts them and names the earliest. It leaves out those that are ignored or whose
`--tol` has a selector, even `*`, and doesn't change the verdict.

    numcmp: warning: changed whole numbers passed: 1, first bob@1 at 4:4

Identifiers also help to line up the reports, so mark a table's key or a log's step counter if rows
may be missing. Otherwise, lines with the same wording pair from the top. It's then the last rows
that are left over, and those between are judged against the wrong partners.

One run of extra or missing lines, however long, leaves the rest paired, also when other lines
differ elsewhere. Without `--id`, as many lines are paired as can be, if one of the reports then has
at most 250 left over. Lines whose wording isn't in the other report at all don't count toward
those. Past that, lines that both reports have may be listed as unpaired, and others may pair
wrongly. The verdict is DIFFER either way.

## Tables

In a table, each number takes the name above it as its label. Spaces, commas, tabs, semicolons or
bars may part the cells. Here are demo/old.csv and demo/new.csv:

    step,energy,seconds     step,energy,seconds
    1,-76.0210,3.1          1,-76.0211,2.2
    2,,2.9                  2,,2.0
    solver restarted        solver restarted
    3,-76.0268,3.4          3,-76.0291,2.5

    $ tmp/main demo/old.csv demo/new.csv --id step --tol energy:abs=0.001 --ignore seconds
    Numbers that differ, worst first:
    lines  rel      abs     number
    5:5    3.1e-05  0.0023  energy@2: -76.0268 -> -76.0291

    To pass, a group needs its tolerance with any one limit raised to:
    group     failures  tolerance  abs     rel      digits  ulps
    energy@2  1         abs=0.001  0.0023  3.1e-05  23      161848111609

    DIFFER: 5 numbers compared, 1 tolerated, 1 failed, 0 lines unpaired, 3 numbers ignored

- A table opens once its heading has named each column of a row. Later rows with as many cells keep
  those names below any notes, such as `solver restarted`.
- A new heading closes a table, and so does a line that ends in a colon. Rulers such as `-----` are
  passed over.
- Between separators, a cell may be empty or quoted, or hold text or a date and a time. So
  `cy,7,error: diverged` is a row.
- An empty cell counts for a number's label, but not for its column. So the 2.9 above is
  `seconds@2`, and the 3.1 is `seconds@3`. A number under an empty name is `unlabeled`.
- Two rows don't pair if a number has moved to another cell. So under a heading of three names
  between tabs, `7\t12\t` doesn't match `7\t\t12`.

Some rows lose their names, and some tabs count as padding.
[When a MATCH can be wrong](#when-a-match-can-be-wrong) lists those.

## Leaving out dates and timings

`--skip PATTERN` skips each line that the pattern matches, in either report, as in
`--skip 'Run started *'`. The whole line has to match, in the same case. `*` and `?` are wildcards,
and a backslash makes the next character literal. A skipped line counts as blank, and the other
lines keep their numbers.

`--skip-block 'START => END'` takes two such patterns, and skips from each line that matches START
through the next later line that matches END. With no ` => `, a block runs from START up to the next
blank line or the report's end.

If another START or the report's end comes before END, the earlier START skips nothing, so a crashed
run can't vanish into a block. Standard error names the earliest such line in each report, which
doesn't change the verdict.

    numcmp: warning: block has no end, new line 4

`--ignore SELECTOR` leaves the selected pairs of numbers unjudged, even NaN or infinite ones. Their
lines still have to pair, and they don't count as compared or tolerated. A pair is still judged:
- If its `--tol` is more specific than every `--ignore` that selects it. On a tie, it's ignored.
- If an `--id` selects it and either number is whole.

The last line counts both reports' skipped lines that weren't blank, and the ignored pairs, if there
are any.

    MATCH: 1 number compared, 1 tolerated, 0 failed, 0 lines unpaired, 3 lines skipped, 1 number ignored

## Rules files

`--rules FILE` reads options from a file, one to a line:

    # Melt test
    skip Run started *
    tol total energy:rel=1e-9

A line is `tol`, `id`, `ignore`, `skip` or `skip-block`, then spaces or tabs, then the value, with
no quoting. Outer spaces are dropped, and blank lines and lines that start with `#` are passed over.
The options act as if they came before the command line's own, file by file, so the command line
wins among equals. An unreadable file exits with 2. So does any other line or a bad value, with
`FILE:LINE` in the message.

## When a MATCH can be wrong

Most of these limits come of a number getting a label that you didn't expect. It then misses the
`--id` and the `--tol` that you meant for it, and may fall under another label's `--tol` or
`--ignore`. If it's ignored that way, any change to it passes with no warning, even a new identifier
or a NaN. A selector such as `--id @1` doesn't depend on labels.

### A row can lose its names

Such a row takes its own words for labels, or else those of the nearest line above. If that line is
a list of names, the row's numbers are `unlabeled`. These rows lose their names:
- With spaces between cells: a row with too few or too many, as in `7 2.0 converged`, and one with
  words that has a `:` or `=`, just one number, or words before each number.
- With separators: the same kinds of row with words, if no cell holds just one number, as in
  `ann,7 kg`, or the first number has words before it in its cell, as in `run 1,7,error: diverged`.
- A row with words before its first number below a note, as in `bob 7 2.0` or `run 1,7,2.0`. But
  `bob,7,2.0` keeps them, since its first number has no words before it in its own cell.
- A row with a space between two numbers in a cell, as in `7,2.0 ± 0.1,300`.
- A row with too few or too many cells that has words, a date or no comma, as in `7,ann` or `7`,
  that's in a table of tabs, semicolons or bars, or that comes before its table's first full row.
- Rows below a note that comes between a heading and its first row, or below a line that ends in a
  colon, even a row such as `7,error:`.
- Rows below a line that's taken for a heading. That happens to a note with no colon or number that
  has a word or a cell for each column, and to a row with no number, such as `bob,,failed`.
- Rows under a heading that has a number in it, or that starts with a byte order mark and then a
  quoted name with a comma in it.

### A number can take another's name

There are three ways to get the last column's name:
- A row with words goes by those, even if one is also a column's name. So under `step energy time`,
  all of `7 -1.52 time=3.2` is `time`.
- A line with a colon, or with just one name as `# | seconds` has, is a title. Its last phrase
  labels a whole row that it doesn't name.
- A row that has as many words and numbers as the heading has names takes them in order, wherever
  its separators are. So under `step,energy,seconds`, the 0.1 in `2,2.5 ± 0.1` is `seconds`.

A name can also reach too far:
- A title with no colon doesn't close a table, so rows of the same width below it keep the table's
  names. Nor does a heading whose first row has too few or too many cells, or one with fewer names
  whose first row fits the open table, as `x,y` above `1,2,` does below `a,b,c`.
- Any line that fits an open table's separators may be a row. So far below `step\tseconds`, the
  number in `Total energy:\t-1.5` is still `seconds`.
- Bare numbers outside a table take the label above them, so `--ignore Elapsed` also ignores a
  matrix below `Elapsed: 3.2`.
- A label is a last phrase without the punctuation around it. So `E+` and `<E>` are both `E`, and
  `"time, total"` is `total`.

### A number can move across tabs that count as padding

Tabs are only spaces, and don't hold a number to its column:
- If either row has more or fewer cells than its heading, as when an editor drops a final tab.
- With no heading that tabs part into several names, or below a line that ends in a colon. A line
  with a number alone in a cell, as in `job\t2026\t2027`, is a row and not a heading.
- Under a heading with two tabs together, if the heading has a number in it, or a row's words and
  numbers fit its names as NOTES.md describes. That includes a row such as `bob\t\tfailed` that's
  taken for a heading.

### A number can be read in a way that you didn't mean

- Fortran drops the E from a three-digit exponent, so `0.1234567-100` is one number. A range such as
  `0.25-100` is therefore read as one tiny number too.
- A D exponent needs a point before it, so `1D-8` is the numbers 1 and 8.
- A comma always separates numbers, so with decimal commas `1,05` matches `1,5`.
- Numbers that read as the same double are equal, as `1e-400` and `0` are. `--id` changes that only
  for whole numbers, so it lets `version 3.10` match `version 3.1`.
- `abs` and `rel` are compared as doubles, so a gap that's over in about its 16th digit may pass.

### A skip can hide more than you meant

- A block with no ` => ` may run to the report's end, and take a crash message with it.
- A carriage return alone doesn't end a line, so a skipped progress line takes along whatever was
  printed over it.

## Time and memory

Two reports of a million rows (74 MB each) take about 7 seconds and 800 MB. Two things cost more:
- Time grows with the number of rules times the number of groups. It's 4 seconds for 5,000 of each,
  and 15 seconds for 10,000.
- A long title above a wide row takes memory by its length times the row's numbers. That's 790 MB
  for 20,000 bytes and 20,000 numbers.

## What's proved

The proofs cover every run that reaches a verdict, from the two files that are read to the exit
code. Of the C code that reads numbers, they assume only that the same text always reads as the same
double.

They don't say that a number gets the right label. A group is the numbers that were given one label
and column, and each rule below goes by the label that was given.
[When a MATCH can be wrong](#when-a-match-can-be-wrong) says what that leaves open.

Given which lines each pattern matches, just the lines that `--skip` and `--skip-block` call for are
skipped. So with `START => END`, a START whose END is missing skips nothing. A block with no ` => `
has no such guard, and may run to the report's end. Skipped lines are treated as blank, and each one
that wasn't blank is counted once.

The reports match exactly when what's left has the same words, line for line, no two of those lines
were found to be laid out differently between tabs, and each pair of numbers is ignored or passes by
its group's identifier mark and tolerance. These rules follow from that, for whole files and
whatever the options (src/reports.stet):
- A file matches itself, and swapping the two never changes the verdict.
- Raising limits in any of the rules never makes a pair fail, or turns a match into a failure. Nor
  does adding an `--ignore`.
- No tolerance or `--ignore` hides a changed word or a missing line, among the lines that aren't
  blank or skipped.
- No tolerance lets a number that C reads as finite match one that it doesn't. Only an `--ignore`
  that selects it can.
- In a group that an `--id` selects, a whole number matches only the same text, even if the group is
  ignored. It may be decimal or hexadecimal, of any length, with a sign or a full stop, and in
  either report.
- Reports with the same words throughout get the verdict that they would line for line, however
  identifiers line them up.

Whatever the verdict, a warning is printed if two whole numbers whose digits differ pass in a group
that isn't ignored, and that no `--tol` has a selector for.

These steps on the way are proved too:
- Only lines with the same words are paired, each once and in order, and never two rows whose
  layouts were found to differ. Finding a row's layout is only tested.
- Each pair of numbers is in one group, which has its column. A selector with no wildcard or
  backslash selects just the groups that it names. So `--id @2` reaches every line's second number,
  and `--id job` every number that was labeled `job`.
- The most specific `--tol` applies, and among equals the last. The command line's options come
  after any from rules files.
- A group is ignored exactly when an `--ignore` selects it, and no more specific `--tol` does. Its
  changed identifiers are still failures, even in reports that differ anyway.
- One step of `percent` is proved: dividing the printed digits never makes a gap look smaller. That
  the limit as a whole holds is only tested.
- No `digits` limit lets two whole numbers pass that would fail without it.
- In a pair that isn't ignored, NaN matches only NaN, and an infinity only one with the same sign.

This is proved of the advice to a failing group:
- The failures are just the changes that don't pass, and each is counted in its group.
- Loosening the group's tolerance until it allows the widest gap lets the whole group pass, unless
  one of its failures is an identifier or isn't finite. No limit is offered for those.
- A last `--tol` that selects the group by label and column is the one that applies.
- Shortening a gap to two digits rounds it up, by as little as it can.
- Each limit that's offered, read as `--tol` reads one, allows the widest gap. For `abs`, `rel` and
  `digits` that's checked on every call, and the program would stop rather than print too low a one.

## What's only tested

Tests cover the following, and no proof does:
- Which parts of a line are numbers, and so which are words.
- Finding tables and labels, including that neither a note nor an empty cell relabels a table's
  numbers, and that rows with text, or with too few or too many cells, take the names above them. So
  that a number gets the label that you'd expect is only tested.
- Which rows tabs split into cells, and which of those are filled. So that a number never matches
  one from another column is only tested.
- Reading numbers in C, measuring the `abs`, `rel` and `digits` gaps, and that a gap over all of
  its limits fails.
- That `percent=X` passes a gap exactly at the limit, and never one of more than X percent of either
  number. Numbers that read as the same double are equal before any limit is looked at.
- That a group's advice is no looser than its widest gap needs.
- Reading the options and rules files, which labels a wildcard selects, and which lines a pattern
  matches.
- The warning of a block with no end, the count of ignored pairs, and printing the last line's
  counts.
- Which lines are paired when the reports' words or identifiers differ, including that a long run
  of extra lines leaves the rest paired. They fail however they're paired.
- The count and the place in the warning of changed whole numbers, and that it's never needless.
- Ordering the failures and laying out the output, including each group's name and which cell has
  which limit. So pasting the printed advice back in is tested, on generated reports.

Judging one pair of numbers is proved not to panic. Elsewhere, indexes and arithmetic that the
compiler can't prove safe are checked at run time.
