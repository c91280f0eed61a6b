#!/bin/sh
# Tests the output and exit codes of the built program, $PROGRAM. It runs in an empty folder.
set -eu

# Runs a command, saves what it prints in the files out and err, and checks its exit code.
expect_exit() {
  expected_code=$1
  shift
  code=0
  "$@" > out 2> err || code=$?
  if [ "$code" != "$expected_code" ]; then
    echo "$*: expected exit code $expected_code, but got $code: $(cat err)"
    exit 1
  fi
}

expect_text() {
  grep -qF -- "$2" "$1" || { echo "expected '$2' in $1, but got: $(cat "$1")"; exit 1; }
}

printf '%s\n' 'bias 0.5' 2 -1 > weights.txt
printf '%s\n' 1,2,1.5 0,0,1.5 0,0.25,0 1,1,2.5 > sample.csv
expect_exit 0 "$PROGRAM" fit --weights weights.txt --out table.csv sample.csv
printf '%s\n' margin,probability -1,0 0,0.5 1,0.5 3,1 | diff - table.csv

printf '%s\n' -7 -0.5 2 9 > margins
expect_exit 0 "$PROGRAM" apply --table table.csv margins
printf '%s\n' 0 0.25 0.75 1 | diff - out

# The built scorer rounds as the tested one does. In another order, or with a fused multiply and
# add, the first two margins wouldn't both be 0. The third needs every digit of a double.
printf '%s\n' 'bias -1' 0.1 1 1 > inexact.txt
printf '%s\n' 0,10,0,0 0,13,1e16,-1e16 1,0,1.1,0 > inexact.csv
expect_exit 0 "$PROGRAM" fit --weights inexact.txt inexact.csv
printf '%s\n' margin,probability 0,0 0.10000000000000009,1 | diff - out

ln -s weights.txt link
expect_exit 1 "$PROGRAM" fit --weights weights.txt --out link sample.csv
expect_text err 'weights.txt: the output would overwrite this input'
expect_text weights.txt 'bias 0.5'

# The sample is safe under any of its names.
cp sample.csv original.csv
ln sample.csv hard_link
expect_exit 1 "$PROGRAM" fit --weights weights.txt --out hard_link sample.csv
expect_text err 'sample.csv: the output would overwrite this input'
expect_exit 1 "$PROGRAM" fit --weights weights.txt --out sample.csv /dev/stdin < sample.csv
expect_text err '/dev/stdin: the output would overwrite this input'
diff original.csv sample.csv

# Runs the command $2 with its standard output sent to $1, which is one of its inputs.
expect_input_kept() {
  for redirect in '>>' '1<>'; do
    cp "$1" before
    code=0
    sh -c "\"\$PROGRAM\" $2 $redirect $1" 2> err || code=$?
    cmp before "$1" || { echo "$2 $redirect $1: the input was changed"; exit 1; }
    [ "$code" = 1 ] || { echo "$2 $redirect $1: expected exit code 1, but got $code"; exit 1; }
    expect_text err 'the output would overwrite this input'
  done
}

expect_input_kept sample.csv 'fit --weights weights.txt sample.csv'
expect_input_kept hard_link 'fit --weights weights.txt sample.csv'
expect_input_kept weights.txt 'fit --weights weights.txt sample.csv'
expect_input_kept table.csv 'apply --table table.csv margins'
expect_input_kept margins 'apply --table table.csv margins'
expect_input_kept margins 'apply --table table.csv < margins'
for input in weights.txt table.csv sample.csv; do
  expect_input_kept "$input" 'check --weights weights.txt --table table.csv sample.csv'
done

# With `>`, the shell has already emptied the input. That's reported, and not taken for no margins.
cp margins emptied
expect_exit 1 sh -c '"$PROGRAM" apply --table table.csv emptied > emptied'
expect_text err 'emptied: the output would overwrite this input'

# A terminal may be both the input and the output. /dev/null is the same kind of device.
expect_exit 0 sh -c '"$PROGRAM" apply --table table.csv < /dev/null > /dev/null'

# Every input but the weights may be a pipe.
cat sample.csv | "$PROGRAM" fit --weights weights.txt /dev/stdin |
  "$PROGRAM" apply --table /dev/stdin margins > out
printf '%s\n' 0 0.25 0.75 1 | diff - out
cat margins | "$PROGRAM" apply --table table.csv > out
printf '%s\n' 0 0.25 0.75 1 | diff - out

# One pipe or file can't give both the table and the margins, under any of its names.
mkfifo fifo
ln table.csv table_link
for inputs in /dev/stdin /dev/fd/0 '/dev/stdin /dev/stdin' '/dev/fd/3 3<&0' 'fifo fifo' \
  '/dev/stdin < table.csv' 'table.csv < table.csv' 'table.csv table_link'; do
  cat table.csv | expect_exit 1 timeout 60 sh -c "\"\$PROGRAM\" apply --table $inputs"
  expect_text err "${inputs%% *}: one input can't be both the table and the margins"
  diff /dev/null out
done

# Nor can it give both the table and the sample.
for inputs in '/dev/stdin /dev/stdin' '/dev/fd/0 /dev/stdin' 'fifo fifo' 'table.csv table_link'; do
  cat table.csv |
    expect_exit 1 timeout 60 sh -c "\"\$PROGRAM\" check --weights weights.txt --table $inputs"
  expect_text err "${inputs%% *}: one input can't be both the table and the sample"
  diff /dev/null out
done

# Either one may be a pipe, or they may be two pipes.
"$PROGRAM" check --weights weights.txt --table table.csv sample.csv > report
expect_text report 'log_loss,0.346574'
cat table.csv | "$PROGRAM" check --weights weights.txt --table /dev/stdin sample.csv | diff report -
cat sample.csv | "$PROGRAM" check --weights weights.txt --table table.csv /dev/stdin | diff report -
cat table.csv | {
  cat sample.csv | "$PROGRAM" check --weights weights.txt --table /dev/fd/3 /dev/stdin
} 3<&0 | diff report -

# In a job's log, the alarm comes after the report. A report that's lost isn't taken for drift.
echo 0,9,0 > drifted.csv
alarm='"$PROGRAM" check --weights weights.txt --table table.csv --max-error 0.5 drifted.csv'
expect_exit 3 sh -c "$alarm 2>&1"
tail -n 1 out | grep -q 'above the limit'
expect_exit 1 sh -c "$alarm > /dev/full"
expect_text err 'the disk is full'

# A message is left out if it would go into an input, or into the table at --out.
expect_silent() {
  cp "$2" before
  expect_exit "$1" sh -c "\"\$PROGRAM\" $3"
  cmp before "$2" || { echo "$3: $2 was changed"; exit 1; }
}

expect_silent 1 sample.csv 'fit --weights weights.txt sample.csv >> sample.csv 2>&1'
expect_silent 1 table.csv 'fit --weights weights.txt --out table.csv margins 2>> table.csv'
expect_silent 3 table.csv \
  'check --weights weights.txt --table table.csv --max-error 0 drifted.csv 2>> table.csv'
expect_text out 'calibration_error,1.000000'

# A flat table's warning comes after it in a pipe or a log, but stays out of the table's own file.
flat='"$PROGRAM" fit --weights weights.txt drifted.csv'
printf '%s\n' margin,probability 18.5,0 > flat.csv
expect_exit 0 sh -c "$flat"
diff flat.csv out
expect_text err 'the table is flat'
cat flat.csv err > both
sh -c "$flat 2>&1" | diff both -
expect_exit 0 sh -c "echo started; $flat 2>&1"
sed 1d out | diff both -
for redirect in '2>&1' '2> out'; do
  expect_exit 0 sh -c "$flat $redirect"
  diff flat.csv out
done

# A separate list of margins may be empty.
: > no_margins
cat table.csv | expect_exit 0 "$PROGRAM" apply --table /dev/stdin no_margins
diff /dev/null out

# A line of a table may arrive in pieces, and a pipe that stops partway through one is refused.
{ printf '\357'; sleep 0.2; printf '\273\277margin,probability\n0,0.'; sleep 0.2; echo 5; } |
  "$PROGRAM" apply --table /dev/stdin margins > out
printf '%s\n' 0.5 0.5 0.5 0.5 | diff - out
head -c 28 table.csv | expect_exit 1 "$PROGRAM" apply --table /dev/stdin margins
expect_text err '/dev/stdin: line 3: the table may have been cut short'
diff /dev/null out

# Runs fit and check with the weights $1, and expects each to refuse them with the message $2.
expect_weights_refused() {
  for command in fit 'check --table table.csv'; do
    expect_exit 1 timeout 20 "$PROGRAM" $command --weights "$1" sample.csv
    expect_text err "$2"
    diff /dev/null out
  done
}

not_ordinary='the weights must be an ordinary file'
cat weights.txt | expect_weights_refused /dev/stdin "/dev/stdin: $not_ordinary"
cat weights.txt | expect_weights_refused /dev/fd/3 "/dev/fd/3: $not_ordinary" 3<&0
expect_weights_refused fifo "fifo: $not_ordinary"
ln -s fifo fifo_link
expect_weights_refused fifo_link "fifo_link: $not_ordinary"
expect_weights_refused /dev/null "/dev/null: $not_ordinary"
expect_weights_refused "$(printf 'caf\351')" 'No such file or directory'
expect_weights_refused . '.: Is a directory'
expect_weights_refused weights.txt/x 'weights.txt/x: Not a directory'
expect_weights_refused no_margins 'no_margins: there are no weights'

expect_exit 1 "$PROGRAM" fit --weights missing sample.csv
expect_text err 'missing: No such file or directory'

expect_exit 1 "$PROGRAM" apply --table missing margins
expect_text err 'no such file or folder'

expect_exit 0 "$PROGRAM" --help
expect_text out usage
