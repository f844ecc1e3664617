# numcmp

Compares two numerical reports. It lines up their lines by wording, judges each pair of numbers by
a tolerance, and prints the real differences, worst first, with the tolerance that each failing
group would need. It exits with 0 if the reports match, 1 if they differ, and 2 on trouble.

Build it with `stet build`, which needs a C compiler. Keep tmp/main.foreign beside tmp/main: it's
the sandboxed C code that calls the C library's `strtod` and `nextafter`.

    $ tmp/main demo/old.txt demo/new.txt --tol digits=1 --tol drift:abs=1e-12 --id job
    Lines only in the new report:
    7: warning: step was halved

    Numbers that differ, worst first:
    lines  rel         abs      number
    1:1    identifier  -        job@1: 90071992547409920001 -> 90071992547409920002
    8:9    0.24        3.2e-09  residual@3: 9.99E-09 -> 1.31E-08
    7:8    0.0006      0.06     pressure@2: 101.410 -> 101.470

    To pass, a group needs its tolerance with any one limit raised to:
    group       failures  tolerance  abs      rel     digits  ulps
    job@1       1         digits=1   -        -       -       -
    residual@3  1         digits=1   3.2e-09  0.24    320     1879879649500748
    pressure@2  1         digits=1   0.06     0.0006  60      4222124650660

    DIFFER: 12 numbers compared, 3 tolerated, 3 failed, 1 line unpaired

## Options

`--tol [SELECTOR:]LIMITS` sets a tolerance, as in `--tol 'total energy:abs=1e-12,rel=1e-9'`. A pair
passes if it meets any one of the limits. With no tolerance, the two have to be the same double.

| Limit | The gap may be at most |
|-|-|
| `abs=X` | X |
| `rel=X` | X times the number that's farther from zero |
| `digits=N` | N in the last printed digit of the number that's printed more finely |
| `ulps=N` | N steps from one double to its neighbor |

`--id SELECTOR` marks whole numbers as identifiers, which are compared digit for digit. They also
help to line up the reports, so mark a table's key or a log's step counter if rows may be missing.

`--top N` lists at most N lines from each report and N numbers. The groups still cover them all.

A selector is `LABEL`, `@COLUMN` or `LABEL@COLUMN`, which is also how groups are named.
- A number's label is the words before it, or in a table the heading of its column. The whole label
  has to match, and `*` and `?` are wildcards.
- Its column is its position among the numbers on its line, from 1.
- `--tol` and `--id` can be repeated. Only the most specific `--tol` applies to a number: one with
  both label and column, then a label, then a column, then neither. Among equals, the last wins.

NOTES.md has the finer rules. Two reports of a million rows (74 MB each) take about 7 seconds and
700 MB.

## Tables

Once a heading has named each column of a row, its table is open. Any later row that has as many
cells, and no words before its first number, takes those names, whatever notes lie between. That
holds for tolerances, for identifiers and for lining up rows. A note that only one report has is
still listed as unpaired, and fails the comparison.

Two things close a table, and any other line is a note:
- A line that ends in a colon.
- A new heading, which is a line with no number and no colon that names each column of the row right
  after it. Rulers such as `-----` are passed over.

A note can't always be told from a title, so the rule has limits:
- A note with one word for each column and no colon is taken for a heading. So is one that commas or
  wide gaps split into one cell for each column, as in `restart,,`.
- A title with no colon doesn't close a table, so rows of the same width below it keep the table's
  names.

Where a heading and a row have the same number of comma-separated cells, counting the empty ones,
and no cell has two numbers, each number takes the name above its own cell. A number under an empty
name is `unlabeled`. Its column is still its position among the line's numbers, so under
`job,energy,temp`, the 301.0 in `2,,301.0` is `temp@2`.

## What's proved

For one pair of numbers, given the doubles that the C code read:
- A number matches the same text, and swapping the two doesn't change whether they pass.
- A marked identifier that's written in plain decimal digits matches only the same digits.
- No tolerance lets a finite number match a NaN or an infinity.

For the differences that were found between two reports:
- The reports match exactly when no line is unpaired and each pair passes its group's tolerance.
- Raising limits in any of the rules never makes a pair fail, or turns a match into a failure.
- Reports with the same wording throughout are paired line for line.
- A tolerance that allows the widest gap worked out for some failures lets all of them pass.

## What's only tested

- Finding the numbers, wording, tables and labels, reading numbers in C, and measuring the gaps.
- Choosing the rule for a number, lining up reports whose wording differs, and collecting the
  differences.
- Grouping and ordering the failures, rounding up the limits that they need, and the rest of the output.

So for whole files, matching oneself and swapping are tested, on generated reports. So is pasting
the printed limits back in, and that neither a note nor an empty cell relabels a table's numbers.
Indexes and arithmetic that the compiler can't prove safe are checked at run time.
