# Reviews

## 2027-01-07, at 7d53c42
A `/` below parts a report's lines.

### Bugs, worst first
**1. Adding an `--ignore` hides a changed identifier and a NaN in other columns.**

    printf 'step,energy,seconds\n1,2.0\n2,2.5,3.5\n' > old
    printf 'step,energy,seconds\n9,nan\n2,2.5,3.5\n' > new
    tmp/main old new --id step --ignore seconds

- Right: DIFFER and exit 1, which is what it gives without `--ignore seconds`. The step went from 1
  to 9 and the energy became NaN, in a row that has no timing at all. NOTES.md's rule 12 says that
  adding an `--ignore` never hides a changed identifier.
- Seen: `MATCH: 2 numbers compared, 0 tolerated, 0 failed, 0 lines unpaired, 3 numbers ignored`,
  exit 0, and no warning.
- The same happens below a full first row, for `2,2.5 ± 0.1,3.5` -> `9,nan ± 0.1,3.5`, and for
  `2;2.5` -> `9;nan` in a table of semicolons. README.md says that such rows may get the last name's
  tolerance, and there a NaN still fails. It doesn't say that the whole row goes unjudged.

**2. A rules file made from the program's own advice takes minutes on a large report.**

    awk 'BEGIN { for (i = 1; i <= 30000; i++) { print "v" i " = 1.5" > "old"; print "v" i " = 1.6" > "new" } }'
    tmp/main old new --top 0 | awk '/^v/ { print "tol " $1 ":abs=" $4 }' > rules
    tmp/main old new --rules rules

- Right: MATCH in seconds. The reports are under 400 KB, each rule names one group with no wildcard,
  and `--tol abs=0.1` gives the same answer in 0.2 s.
- Seen: MATCH after 264 s. It takes 5.6 s for 5,000 groups, 22 s for 10,000 and 95 s for 20,000,
  and as long to compare a report with itself.

### For the owner to decide
README.md or NOTES.md allows each of these, but each could hurt. All but the last two exit with 0
and give no warning.
- **A second table can take the first one's names, and so its `--ignore`.** Below
  `step energy seconds / 1 2.0 3.5` and a blank line, take
  `step temp pressure / (-) (K) (atm) / 1 300.0 5.0`. With `--ignore seconds`, the pressure may
  become `nan`. So it may under the heading `step 1/T pressure`, or the title `Final forces`.
- **`--ignore` reaches numbers that only borrow its label.** `--ignore Elapsed` ignores the whole
  matrix in `Elapsed: 3.2 / 1.0 2.0 / 3.0 4.0`, and `--ignore time` passes `7 -1.52 time=3.2` ->
  `8 nan time=3.3`, even below the heading `step energy`.
- **A crash can vanish into a block that has no ` => `.** `--skip-block Timing:` passes
  `Timing: / pair 0.2 / energy 1.0` -> `Timing: / pair 0.3 / Segmentation fault`.
- **A carriage return doesn't end a line.** `--skip 'Progress *'` hides the energy in
  `Progress 50%\renergy 1.0`, and `--skip 'Run started *'` skips all of a report whose lines end
  that way. That's a MATCH of 0 numbers, as two empty reports are.
- **`--id` misses identifiers that don't look whole.** With `--id commit` and no tolerance, the hash
  `0e12345` matches `0e54321`. With `--id job --tol rel=1e-3`, job `4711.0` matches `4712.0`.
- **A range can be read as a tiny number.** `0.25-100` matches `0.75-900` under `abs=1e-12`.
- **Numbers too small for a double are all equal.** `1e-400` matches `9e-350`, and `0.0` matches
  `1e-400`, under `percent=2`, despite rule 13.
- **`--tol '*:rel=0.1'` counts as having a selector,** so job 1000 -> 1001 passes with no warning.
- **`percent=2` fails 100.0 -> 98.02,** which the ticket's criteria allow (NOTES.md's open
  question). The output shows `rel` 0.02 beside `percent=2`, and nothing there says why it failed.
- **`abs` and `rel` aren't exact at the limit, as `percent` is.** `abs=13.36` fails `1.87527e-10` ->
  `13.360000000187527000`, and `abs=0.07` passes `4e-16` -> `0.07000000000000041`. It's only ever
  been seen in about the 16th digit.

### What else I tried, and found sound
- 80,000 pairs at or beside a limit, against exact fractions. About half used `percent`, which
  agreed with README.md on all of them.
- 5,600 random pairs of reports, with mixed separators, quotes, control characters and bytes that
  aren't UTF-8, under mixed options. None panicked, swapping kept the last line, and the advice
  worked when pasted into a rules file.
- The largest and smallest doubles, exponents in the billions, hexadecimal numbers, odd spellings
  of X, Latin-1 rules files, pipes, a folder for a report, and bad options.
- 200,000 rows reversed, shuffled or with recurring identifiers, 500,000 numbers on a line, and a
  table of 50,000 columns. Each took about 2 s or less.

## 2027-01-07, second review, at cd04771
The code hasn't changed since the review above, so its bugs are still open, and aren't repeated.

### Bugs, worst first
**1. In a table of tabs, a number can move to another column and still match.**

    printf 'job\tpassed\tfailed\n6\t1\t2\n7\t12\t\n' > old
    printf 'job\tpassed\tfailed\n6\t1\t2\n7\t\t12\n' > new
    tmp/main old new

- Right: DIFFER, as it is for the same table with commas. Job 7 went from 12 passed to 12 failed.
  NOTES.md ignores spaces beside a number, but README.md says that these tabs part cells, "counting
  the empty ones", and that each number takes the name above its own cell.
- Seen: `MATCH: 5 numbers compared, 0 tolerated, 0 failed, 0 lines unpaired`, exit 0, no warning.
- An identifier can vanish this way. Below `job\tpid\telapsed / 1\t2\t3`, the row `7\t300\t` matches
  `7\t\t3.2` under `--id pid --ignore elapsed`, also with no warning.

**2. An empty cell after a note strips the names from the rest of a table.**

    rows='step,energy,temp\n1,2.0,300.0\nsolver restarted\n2,2.5,\n'
    printf "${rows}3,2.6,302.0\n" > old
    printf "${rows}3,2.8,302.0\n" > new
    tmp/main old new --tol rel=0.1 --tol energy:rel=1e-9

- Right: DIFFER, since the energy moved by 7 percent. That's the answer without the note, or with
  the empty cell filled, and NOTES.md's rules 7 and 8 say that neither may change a label. No row is
  ragged, and the note has two words for three columns, so README.md's limits don't apply.
- Seen: `MATCH: 8 numbers compared, 1 tolerated, 0 failed, 0 lines unpaired`, exit 0, no warning.
  The last row's label has become `solver restarted`.
- So it goes with the note `the solver was restarted` above `2,,`, and in tables of tabs, semicolons
  and bars. It needs no empty cell in a row with text: below `name,job,energy / bob,6,2.0`, take
  `solver restarted from checkpoint / ann lee,7,2.5 / cy,8,2.6`. README.md says that an open table
  covers such rows "below any notes".

**3. A byte order mark before a quoted name with a comma in it mislabels every column.**

    printf '\357\273\277"energy, eV",job,seconds\n1.5,7,2.0\n' > old
    printf '\357\273\277"energy, eV",job,seconds\n1.9,7,2.0\n' > new
    tmp/main old new --tol seconds:rel=0.5

- Right: DIFFER, as it is without the mark. This is how a spreadsheet saves CSV in UTF-8, and
  README.md allows quoted cells.
- Seen: `MATCH: 3 numbers compared, 1 tolerated, 0 failed, 0 lines unpaired`, exit 0, no warning.
  All three numbers are labeled `seconds`, so with `--ignore seconds` the energy may become `nan`.

**4. A digit after a letter that isn't ASCII is read as a number.**

    printf 'step,χ2,energy\n1,0.5,2.0\n' > old
    printf 'step,χ2,energy\n1,0.5,2.1\n' > new
    tmp/main old new --tol rel=0.1 --tol energy:rel=1e-9

- Right: DIFFER, as it is with `chi2`. NOTES.md says that digits in a name are wording.
- Seen: MATCH and exit 0, with the warning that `--tol energy:rel=1e-9 selects no number`. Every
  column is labeled `χ`.
- Against rule 5, `λ1 = 2.0` matches `λ2 = 2.0` under `--tol rel=0.5`, with just the warning of
  changed whole numbers. `L1` and `L2` differ. And `--tol λ1:rel=0.5` selects nothing.

**5. After 600 extra lines, the rest of a log isn't compared, and its real difference is buried.**

    log() { awk -v extra=$1 -v changed=$2 'BEGIN {
      for (s = 1; s <= 1000; s++) {
        print "step", s; print "energy", (s == changed ? 9.5 : 1.5)
        if (s == 100) for (i = 0; i < extra; i++) print i, 0.5, 0.25
      }
      print "1 2 3"; print "4 5 6" }'; }
    log 0 0 > old; log 600 900 > new
    tmp/main old new

- Right: 600 lines only in the new report, and the one failure `energy@1: 1.5 -> 9.5`. It gives that
  with `--id step`, and the like with 490 extra lines. SPEC.md asks for the real differences.
- Seen: `DIFFER: 206 numbers compared, 0 tolerated, 6 failed, 4,200 lines unpaired`. The verdict is
  right, but 1,799 lines that both reports have are listed as only in each. All six failures are
  false, the advice is for those, and the 9.5 shows only among the unpaired lines.
- Likewise, cutting 2,000 lines in one piece from a log of 20,000 left 9,812 lines unpaired.

**6. A long title above a wide row takes gigabytes.**

    awk 'BEGIN { for (i = 0; i < 12500; i++) printf "ACGT"; print ""
      for (i = 0; i < 50000; i++) printf "0.5 "; print "" }' > old
    tmp/main old old

- Right: MATCH in a few megabytes. It's a 250 KB file, a sequence with a score for each base. With
  the title `scores` it takes 16 MB and 0.04 s.
- Seen: MATCH after 5.2 GB and 6.6 s. It's 0.2 GB for 10,000 bases and 1.9 GB for 30,000. I didn't
  go past 50,000.

### For the owner to decide
README.md or NOTES.md allows each of these, but each could hurt. All but the last exit with 0.
- **A labeled result far below a table can take a column's name.** Below `step\tseconds / 1\t3.2`
  and a blank line, `Total energy:\t-1.5` is a row with text. So with `--ignore seconds` the total
  may become `nan`, with no warning.
- **Decimal commas give a wrong match.** Under `energy;temp`, `1,05;300,5` matches `1,5;300,5`. With
  no options there's the warning of changed whole numbers, and with `--tol energy:rel=1e-9` none.
- **`--id version` passes `version 3.10` -> `version 3.1`,** with no warning.
- **Punctuation is no part of a label,** so `--ignore E` also ignores `E+`, `E-` and `<E>`. The
  quoted headings `"energy, total"` and `"time, total"` are both just `total`.
- **Without `--id`, loops of unequal length pair across steps.** Two logs of 100 steps, which
  differed only in how many iterations each step took, gave 935 false failures. `--id step` gave 0.

### What else I tried, and found sound
- 6,000 generated tables with known names, mixing all five separators, quotes, empty cells, text,
  notes and CRLF. Every one with a wrong label had a note with no colon or number, as in bug 2.
- Logs of up to 300,000 lines with scattered warnings or dropped rows, and logs that were cut short.
  Each left just the expected number of lines unpaired, in under 3 s.
- Five million changed numbers on a line, an identifier of 50 million digits, 200,000 tables, runs
  of a million points or quotes, and a pattern with nine stars. None took over 7 s.
- A full or closed standard output, a missing tmp/main.foreign, `-` for a file, and a `--top` or a
  column out of range all exit with 2.
- Starting it through a link or the PATH, a file name that isn't UTF-8, `?` for a letter that isn't
  ASCII, and labels that start with a no-break space.
