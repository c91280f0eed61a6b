#!/bin/sh
# Fits, applies and checks a table at a realistic size. The margins for apply come from awk.
set -eu

# Every weight and feature is a multiple of 1/64, so awk's margins are exactly those of C.
awk -v rows=300000 -v features=20 'BEGIN {
  srand(1)
  print "bias 0.25" > "weights.txt"
  for (i = 0; i < features; i++) {
    weight[i] = int(rand() * 128 - 64) / 64
    print weight[i] > "weights.txt"
  }
  for (row = 0; row < rows; row++) {
    margin = 0.25
    line = ""
    for (i = 0; i < features; i++) {
      value = int(rand() * 128 - 64) / 64
      margin += weight[i] * value
      line = line "," value
    }
    label = rand() < 1 / (1 + exp(-margin))
    print label line > "sample.csv"
    print label > "labels"
    printf "%.17g\n", margin > "margins"
  }
}'

"$PROGRAM" fit --weights weights.txt --out table.csv sample.csv
"$PROGRAM" apply --table table.csv margins > probabilities
[ "$(wc -l < probabilities)" -eq 300000 ]

awk -F, 'NR > 1 {
  if ($2 < 0 || $2 > 1 || (NR > 2 && ($1 <= margin || $2 < probability))) {
    print "line " NR " of the table is out of order or out of range"
    exit 1
  }
  margin = $1
  probability = $2
}' table.csv

# The table has no calibration error on its own sample, and the order of the rows doesn't matter.
"$PROGRAM" check --weights weights.txt --table table.csv --max-error 0 sample.csv > report
grep -qx 'calibration_error,0.000000' report
sort sample.csv | "$PROGRAM" check --weights weights.txt --table table.csv /dev/stdin | diff report -

# A floor of 0 changes nothing. Another keeps every answer within it, and leaves the middle alone.
"$PROGRAM" fit --weights weights.txt --floor 0 sample.csv | cmp table.csv -
"$PROGRAM" fit --weights weights.txt --floor 0.05 --out floored.csv sample.csv
"$PROGRAM" apply --table floored.csv margins > floored_probabilities
awk '$1 < 0.05 || $1 > 0.95 { print $1 " is beyond the floor"; exit 1 }' floored_probabilities
sed '1,3d' floored.csv | sed '$d' | sed '$d' > middle
[ "$(wc -l < middle)" -ge 50 ]
sed -n "/^$(head -n 1 middle)\$/,/^$(tail -n 1 middle)\$/p" table.csv | diff middle -
"$PROGRAM" check --weights weights.txt --table floored.csv --max-error 0 sample.csv > report

# A surprise at either end makes the log loss infinite, but only without the floor.
awk 'NR > 1 { row = row "," $1 * 100 } END { print 0 row }' weights.txt > surprise.csv
awk 'NR > 1 { row = row "," $1 * -100 } END { print 1 row }' weights.txt >> surprise.csv
"$PROGRAM" check --weights weights.txt --table table.csv surprise.csv > report
grep -qx 'certain_and_wrong,2' report
"$PROGRAM" check --weights weights.txt --table floored.csv surprise.csv > report
grep -qx 'log_loss,2\.[0-9]*' report

# A table that takes many reads is accepted whole, and refused without its last byte.
awk 'BEGIN { print "margin,probability"; for (i = 0; i < 500000; i++) print i "," (i > 0) }' > long.csv
[ "$(echo 0.25 | "$PROGRAM" apply --table long.csv)" = 0.25 ]
printf %s "$(cat long.csv)" > cut.csv
echo 0.25 | "$PROGRAM" apply --table cut.csv 2>&1 | grep -q 'line 500001: .* cut short'

# Of the examples that get a probability, just that share are positive.
paste probabilities labels | awk '{ count[$1]++; positives[$1] += $2 } END {
  for (probability in count) {
    blocks++
    if (positives[probability] / count[probability] != probability + 0) {
      print probability " is not the share of positives among the examples that get it"
      exit 1
    }
  }
  if (blocks < 50) { print "only " blocks " blocks"; exit 1 }
}'
