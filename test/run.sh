#!/bin/sh
# Runs the built program, $PROGRAM, on large reports and on pipes.
set -e

# Checks the exit code and the last line of a run, and leaves what it printed in the file out.
# None of these runs should take more than a second or two.
check() {
  expected="$1 $2"
  shift 2
  code=0
  timeout 30 "$PROGRAM" "$@" > out || code=$?
  actual="$code $(tail -n 1 out)"
  if [ "$actual" != "$expected" ]; then
    echo "$*: expected '$expected', but got '$actual'"
    exit 1
  fi
}

# Every energy moves in its final digit. One really changes, and one row in each hundred is lost.
awk 'BEGIN {
  print "step energy" > "old"
  print "step energy" > "new"
  for (i = 1; i <= 50000; i++) {
    printf "%d %d.0000001\n", i, i > "old"
    if (i % 100) printf "%d %d.%s\n", i, i, (i == 777 ? "5000001" : "0000002") > "new"
  }
}'
summary='DIFFER: 99,000 numbers compared, 49,499 tolerated, 1 failed, 500 lines unpaired'
check 1 "$summary" new old --id step --tol digits=1
check 1 "$summary" old new --id step --tol digits=1
grep -qF 'energy@2: 777.0000001 -> 777.5000001' out

cat old | check 0 'MATCH: 100,000 numbers compared, 0 tolerated, 0 failed, 0 lines unpaired' old /dev/stdin

# Ten rows are lost, and the new report has 11 warnings between its rows.
awk 'BEGIN {
  print "step energy temp pressure" > "old"
  print "step energy temp pressure" > "new"
  for (i = 1; i <= 10000; i++) {
    row = sprintf("%d %d.5 %d.25 %d.125", i, i, i, i)
    print row > "old"
    if (i % 1000 != 500) print row > "new"
    if (i % 900 == 0) print "warning: step was halved" > "new"
  }
}'
summary='DIFFER: 39,960 numbers compared, 0 tolerated, 0 failed, 21 lines unpaired'
check 1 "$summary" old new --id step
check 1 "$summary" new old --id step

# The first row is lost and a last one is added, so the wording is the same throughout.
awk 'BEGIN {
  print "name,step,status,energy" > "old"
  print "name,step,status,energy" > "new"
  for (i = 1; i <= 50000; i++) {
    printf "ann,%d,error: diverged,%d.5\n", i, i > "old"
    printf "ann,%d,error: diverged,%d.5\n", i + 1, i + 1 > "new"
  }
}'
summary='DIFFER: 99,998 numbers compared, 0 tolerated, 0 failed, 2 lines unpaired'
check 1 "$summary" old new --id step
check 1 "$summary" new old --id step

# The new log has 100,000 lines of debugging output and a changed energy. The old one has 250 rows
# of its own, which is as many as may be left over, and warnings that don't count toward those.
awk 'BEGIN {
  for (s = 1; s <= 30000; s++) {
    printf "step %d\nenergy 1.5\n", s > "old"
    printf "step %d\nenergy %s\n", s, (s == 29000 ? "9.5" : "1.5") > "new"
    if (s == 110) for (i = 0; i < 100000; i++) print i, 0.5, 0.25 > "new"
    if (s % 120 == 115) print "7 8 9" > "old"
    if (s % 30 == 0) print "warning: slow" > "old"
  }
  print "1 2 3" > "old"
  print "1 2 3" > "new"
}'
summary='DIFFER: 60,003 numbers compared, 0 tolerated, 1 failed, 101,250 lines unpaired'
check 1 "$summary" new old
check 1 "$summary" old new
grep -qF 'energy@1: 1.5 -> 9.5' out

# In a sparse table of tabs, one row is lost and one job moves to the next column. Neither is like
# the row below it, which would pair in its place without --id.
awk 'BEGIN {
  print "job\tpassed\tfailed" > "old"
  print "job\tpassed\tfailed" > "new"
  for (i = 1; i <= 50000; i++) {
    row = i (i % 3 ? "\t12\t" : "\t\t12")
    print row > "old"
    if (i != 300) print (i == 40001 ? "\t" i "\t12" : row) > "new"
  }
}'
summary='DIFFER: 99,996 numbers compared, 0 tolerated, 0 failed, 3 lines unpaired'
check 1 "$summary" old new --id job
check 1 "$summary" old new

# Each row has a timing and a date, and each hundredth has a block. The rules come through a pipe.
for run in 1 2; do
  awk -v run="$run" 'BEGIN {
    print "step energy seconds"
    for (i = 1; i <= 50000; i++) {
      printf "%d %d.5 %d.25\nsaved on day %d\n", i, i, run, run
      if (i % 100 == 0) printf "Timing:\npair 0.%d\nEnd\n", run
    }
  }' > "log$run"
done
summary='MATCH: 100,000 numbers compared, 0 tolerated, 0 failed, 0 lines unpaired'
printf 'id step\nignore seconds\nskip saved *\nskip-block Timing: => End\n' |
  check 0 "$summary, 103,000 lines skipped, 50,000 numbers ignored" log1 log2 --rules /dev/stdin

# A START mustn't cost anything for each line below it, whether or not its block has an end.
awk 'BEGIN { for (i = 1; i <= 200000; i++) print "Timing:" }' > old
summary='MATCH: 0 numbers compared, 0 tolerated, 0 failed, 0 lines unpaired'
check 0 "$summary, 400,000 lines skipped" old old --skip-block 'T* => End' --skip-block 'T*' 2> err
grep -q 'block has no end, new line 1$' err

# A line of 5,000 names is followed by a long column of numbers.
awk 'BEGIN {
  for (i = 1; i < 5000; i++) printf "gene%d,", i
  print "total"
  for (i = 1; i <= 200000; i++) print i ".5"
}' > old
check 0 'MATCH: 200,000 numbers compared, 0 tolerated, 0 failed, 0 lines unpaired' old old

# A heading's empty names mustn't cost anything for each row.
awk 'BEGIN {
  printf "step,energy"
  for (i = 1; i <= 200000; i++) printf ","
  print ""
  for (i = 1; i <= 200000; i++) print i ",2.5"
}' > old
check 0 'MATCH: 400,000 numbers compared, 0 tolerated, 0 failed, 0 lines unpaired' old old

# One long line mustn't cost anything for each row below it, whether it's a list of names, a title
# or a note in an open table, and whether or not the rows are alike.
for top in '' 'step energy\n1 2.0\nnote: '; do
  for separator in ',' ' ' '\t'; do
    for odd_row in '7.5 8.5' '7.5,8.5,9.5'; do
      awk -v top="$top" -v separator="$separator" -v odd_row="$odd_row" 'BEGIN {
        printf "%s", top
        for (i = 1; i < 5000; i++) printf "gene%d%s", i, separator
        print "total"
        for (i = 1; i <= 50000; i++) print i " 2.5\n" odd_row
      }' > old
      timeout 30 "$PROGRAM" old old --id @1 > out || {
        echo "too slow, or no match, with '$top', '$separator' and '$odd_row'"
        exit 1
      }
    done
  done
done

# Each number is exactly at its percent, except one that's over by less than a double can show.
awk 'BEGIN {
  for (i = 1; i <= 50000; i++) {
    printf "flux %d.0\n", i > "old"
    printf "flux %d%se-2\n", i * 107, (i == 777 ? ".00000000000000000001" : "") > "new"
  }
}'
summary='DIFFER: 50,000 numbers compared, 49,999 tolerated, 1 failed, 0 lines unpaired'
check 1 "$summary" old new --tol percent=7
check 1 "$summary" new old --tol percent=7

# So is a number with a million zeros after its point.
printf 'flux 1.%01000000d\n' 0 > old
echo 'flux 1.07' > new
check 0 'MATCH: 1 number compared, 1 tolerated, 0 failed, 0 lines unpaired' old new --tol percent=7

# Two identifiers of a million digits differ only in the last.
printf 'job 1%0999999d\n' 1 > old
printf 'job 1%0999999d\n' 2 > new
check 1 'DIFFER: 1 number compared, 0 tolerated, 1 failed, 0 lines unpaired' old new --id job --tol rel=2
grep -q '^1:1 *identifier' out

# Output that was lost mustn't look like a verdict.
code=0
"$PROGRAM" old old > /dev/full 2> err || code=$?
test "$code" = 2
grep -q 'the output is incomplete' err
