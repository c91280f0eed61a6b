#!/bin/sh
# Traces the built program, to see which files the kernel is told to open to the C scorer.
set -eu

if ! strace -o trace -e trace=landlock_add_rule true; then
  echo "this needs strace, on Linux" > "$SKIP_FILE"
  exit 0
fi

printf '%s\n' 'bias 0' 1 > weights.txt
printf '%s\n' 0,1 1,2 > sample.csv
printf '%s\n' margin,probability 0,0.5 > table.csv
echo 1 > margins

for command in 'fit --weights weights.txt --out table.csv sample.csv' \
  'check --weights weights.txt --table table.csv sample.csv' 'apply --table table.csv margins'; do
  strace -f -y -o trace -e trace=landlock_add_rule "$PROGRAM" $command > out

  # The trace has to show the sandbox being made, or it would say nothing.
  grep -q old_scorer trace || { echo "$command: no sandbox was seen"; exit 1; }
  if grep -F "<$(pwd -P)" trace; then
    echo "$command: the scorer can read one of the user's files"
    exit 1
  fi
done
