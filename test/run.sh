#!/bin/sh
# Runs the built program, $PROGRAM, on more traffic than the other tests can afford.
set -eu

# Runs the program, which exits with 1 if its audit fails, and checks that the ledgers end up with
# exactly this many stays and nothing unmatched, parked, waiting or still to arrive.
expect_stays() {
  stays=$1
  shift
  "$PROGRAM" run --quiet --missed 0 --visits "$stays" "$@" > out
  totals=$(awk '$1 ~ /^G[0-9]+$/ { stays += $3; loose += $4 + $5 + $7 + $8 + $9 }
    END { print stays, loose }' out)
  [ "$totals" = "$stays 0" ] || { echo "run $*: expected $stays stays, but got:"; cat out; exit 1; }
}

# A busy week, and then many garages.
expect_stays 100000 --hours 168 --garages 10 --gates 4 --crashes 50 --cuts 50
expect_stays 5000 --hours 2 --garages 100 --reconcilers 7

for seed in $(seq 1 40); do
  expect_stays 300 --seed "$seed" --hours 4 --loss 40 --repeat 40 --max-delay 5m --late 20 --crashes 80
done

# Every plate is misread, and then some are, in a storm.
expect_stays 50000 --hours 48 --misread 100 --crashes 20 --cuts 50
for seed in $(seq 1 20); do
  expect_stays 300 --seed "$seed" --hours 4 --loss 40 --repeat 40 --max-delay 5m --late 20 \
    --crashes 80 --misread 30
done

# Many events of one second, which become final together with an amendment of each.
awk 'BEGIN {
  print "garage g on r has a"
  for (i = 0; i < 100000; i++) print "1:00 a entry x" i "\n1:00 a amend entry x" i " at 1:00 to y" i
}' | "$PROGRAM" play - > out
[ "$(grep -c '^  g  Y[0-9]*  in 01:00:00 a (amended)$' out)" = 100000 ]

# As many again, each amended to the next car's plate. That's free only for the last.
awk 'BEGIN {
  print "garage g on r has a"
  for (i = 0; i < 100000; i++) print "1:00 a entry x" i "\n1:00 a amend entry x" i " at 1:00 to x" i + 1
}' | "$PROGRAM" play - > out
[ "$(grep -c 'has that event already$' out)" = 99999 ]
[ "$(grep -c '^  g  X[0-9]*  in 01:00:00 a' out)" = 100000 ]

# Many cars that are each read twice on the way in, and one that's read every second for a day.
awk 'BEGIN {
  print "garage g on r has a"
  for (i = 0; i < 100000; i++) print "1:00 a entry x" i "\n1:01 a entry x" i "\n2:00 a exit x" i
  for (t = 0; t < 86400; t++) printf "%d:%02d:%02d a exit stuck\n", t / 3600, t / 60 % 60, t % 60
}' | "$PROGRAM" play - --double-reads 60 > out
[ "$(grep -c '^01:01:00  gate a ignores a double of X[0-9]* in 01:00:00$' out)" = 100000 ]
[ "$(grep -c 'stay      X[0-9]*  in 01:00:00 a, out 02:00:00 a$' out)" = 100000 ]
[ "$(grep -c 'ignores a double of STUCK' out)" = $((86400 - 1417)) ]  # One in 61 is kept.

# The longest run that's allowed, by --until and then by a script.
expect_stays 200 --garages 1 --gates 1 --until 10000:00:00
printf 'garage g on r has a\n1:00 a entry x\n9998:56 a exit x\n' | "$PROGRAM" play - > out
grep -q 'g #1  stay      X  in 01:00:00 a, out 9998:56:00 a' out
grep -q '^At 10000:00:00$' out

# A script on standard input, and one that's missing.
printf 'garage g on r has a\n1:00 a entry x\n2:00 a exit x\n' | "$PROGRAM" play - > out
grep -q 'g #1  stay      X  in 01:00:00 a, out 02:00:00 a' out
code=0
"$PROGRAM" play missing 2> err || code=$?
[ "$code" = 2 ]
grep -q 'no such file' err

# Output that can't be written.
if [ -w /dev/full ]; then
  code=0
  "$PROGRAM" run --visits 5 > /dev/full 2> err || code=$?
  [ "$code" = 3 ]
  grep -q 'output was lost' err
fi

# A reader that leaves early, while the timeline is being printed.
{ code=0; "$PROGRAM" run --visits 20000 2> err || code=$?; echo "$code" > code; } | head -n 1 > out
[ "$(cat code)" = 3 ]
grep -q 'output was lost' err
