# Reviews

## 2027-01-07, at 7d53c42
A `/` below parts a report's lines.

### Bugs, worst first
**1. Adding an `--ignore` hides a changed identifier and a NaN in other columns.**

    printf 'step,energy,seconds\n1,2.0\n2,2.5,3.5\n' > old
    printf 'step,energy,seconds\n9,nan\n2,2.5,3.5\n' > new
    tmp/main old new --id step --ignore seconds

- Right: DIFFER and exit 1, which is what it gives without `--ignore seconds`. The step went from 1
  to 9 and the energy became NaN, in a row that has no timing at all. NOTES.md's rule 12 says that
  adding an `--ignore` never hides a changed identifier.
- Seen: `MATCH: 2 numbers compared, 0 tolerated, 0 failed, 0 lines unpaired, 3 numbers ignored`,
  exit 0, and no warning.
- The same happens below a full first row, for `2,2.5 ± 0.1,3.5` -> `9,nan ± 0.1,3.5`, and for
  `2;2.5` -> `9;nan` in a table of semicolons. README.md says that such rows may get the last name's
  tolerance, and there a NaN still fails. It doesn't say that the whole row goes unjudged.

**2. A rules file made from the program's own advice takes minutes on a large report.**

    awk 'BEGIN { for (i = 1; i <= 30000; i++) { print "v" i " = 1.5" > "old"; print "v" i " = 1.6" > "new" } }'
    tmp/main old new --top 0 | awk '/^v/ { print "tol " $1 ":abs=" $4 }' > rules
    tmp/main old new --rules rules

- Right: MATCH in seconds. The reports are under 400 KB, each rule names one group with no wildcard,
  and `--tol abs=0.1` gives the same answer in 0.2 s.
- Seen: MATCH after 264 s. It takes 5.6 s for 5,000 groups, 22 s for 10,000 and 95 s for 20,000,
  and as long to compare a report with itself.

### For the owner to decide
README.md or NOTES.md allows each of these, but each could hurt. All but the last two exit with 0
and give no warning.
- **A second table can take the first one's names, and so its `--ignore`.** Below
  `step energy seconds / 1 2.0 3.5` and a blank line, take
  `step temp pressure / (-) (K) (atm) / 1 300.0 5.0`. With `--ignore seconds`, the pressure may
  become `nan`. So it may under the heading `step 1/T pressure`, or the title `Final forces`.
- **`--ignore` reaches numbers that only borrow its label.** `--ignore Elapsed` ignores the whole
  matrix in `Elapsed: 3.2 / 1.0 2.0 / 3.0 4.0`, and `--ignore time` passes `7 -1.52 time=3.2` ->
  `8 nan time=3.3`, even below the heading `step energy`.
- **A crash can vanish into a block that has no ` => `.** `--skip-block Timing:` passes
  `Timing: / pair 0.2 / energy 1.0` -> `Timing: / pair 0.3 / Segmentation fault`.
- **A carriage return doesn't end a line.** `--skip 'Progress *'` hides the energy in
  `Progress 50%\renergy 1.0`, and `--skip 'Run started *'` skips all of a report whose lines end
  that way. That's a MATCH of 0 numbers, as two empty reports are.
- **`--id` misses identifiers that don't look whole.** With `--id commit` and no tolerance, the hash
  `0e12345` matches `0e54321`. With `--id job --tol rel=1e-3`, job `4711.0` matches `4712.0`.
- **A range can be read as a tiny number.** `0.25-100` matches `0.75-900` under `abs=1e-12`.
- **Numbers too small for a double are all equal.** `1e-400` matches `9e-350`, and `0.0` matches
  `1e-400`, under `percent=2`, despite rule 13.
- **`--tol '*:rel=0.1'` counts as having a selector,** so job 1000 -> 1001 passes with no warning.
- **`percent=2` fails 100.0 -> 98.02,** which the ticket's criteria allow (NOTES.md's open
  question). The output shows `rel` 0.02 beside `percent=2`, and nothing there says why it failed.
- **`abs` and `rel` aren't exact at the limit, as `percent` is.** `abs=13.36` fails `1.87527e-10` ->
  `13.360000000187527000`, and `abs=0.07` passes `4e-16` -> `0.07000000000000041`. It's only ever
  been seen in about the 16th digit.

### What else I tried, and found sound
- 80,000 pairs at or beside a limit, against exact fractions. About half used `percent`, which
  agreed with README.md on all of them.
- 5,600 random pairs of reports, with mixed separators, quotes, control characters and bytes that
  aren't UTF-8, under mixed options. None panicked, swapping kept the last line, and the advice
  worked when pasted into a rules file.
- The largest and smallest doubles, exponents in the billions, hexadecimal numbers, odd spellings
  of X, Latin-1 rules files, pipes, a folder for a report, and bad options.
- 200,000 rows reversed, shuffled or with recurring identifiers, 500,000 numbers on a line, and a
  table of 50,000 columns. Each took about 2 s or less.
