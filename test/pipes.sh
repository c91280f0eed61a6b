#!/bin/sh
# Gives the program its inputs through pipes, and one pipe or file for two inputs.
. "$(dirname "$0")/harness.sh"
write_example

# Every input but the weights may be a pipe.
cat sample.csv | "$PROGRAM" fit --weights weights.txt /dev/stdin |
  "$PROGRAM" apply --table /dev/stdin margins > out
diff answers out
cat margins | "$PROGRAM" apply --table table.csv > out
diff answers out

# Either of check's table and sample may be a pipe, or they may be two pipes.
"$PROGRAM" check --weights weights.txt --table table.csv sample.csv > report
expect_text report 'log_loss,0.346574'
cat table.csv | "$PROGRAM" check --weights weights.txt --table /dev/stdin sample.csv | diff report -
cat sample.csv | "$PROGRAM" check --weights weights.txt --table table.csv /dev/stdin | diff report -
cat table.csv | {
  cat sample.csv | "$PROGRAM" check --weights weights.txt --table /dev/fd/3 /dev/stdin
} 3<&0 | diff report -

# A separate list of margins may be empty.
: > no_margins
cat table.csv | expect_exit 0 "$PROGRAM" apply --table /dev/stdin no_margins
diff /dev/null out

# A line of a table may arrive in pieces, and a pipe that stops partway through one is refused.
{ printf '\357'; sleep 0.2; printf '\273\277margin,probability\n0,0.'; sleep 0.2; echo 5; } |
  "$PROGRAM" apply --table /dev/stdin margins > out
printf '%s\n' 0.5 0.5 0.5 0.5 | diff - out
head -c 28 table.csv | expect_exit 1 "$PROGRAM" apply --table /dev/stdin margins
expect_text err '/dev/stdin: line 3: the table may have been cut short'
diff /dev/null out

# One pipe or file can't give both the table and the margins, under any of its names.
mkfifo fifo
ln table.csv table_link
for inputs in /dev/stdin /dev/fd/0 '/dev/stdin /dev/stdin' '/dev/fd/3 3<&0' 'fifo fifo' \
  '/dev/stdin < table.csv' 'table.csv < table.csv' 'table.csv table_link'; do
  cat table.csv | expect_exit 1 timeout 60 sh -c "\"\$PROGRAM\" apply --table $inputs"
  expect_text err "${inputs%% *}: one input can't be both the table and the margins"
  diff /dev/null out
done

# Nor can it give both the table and the sample.
for inputs in '/dev/stdin /dev/stdin' '/dev/fd/0 /dev/stdin' 'fifo fifo' 'table.csv table_link'; do
  cat table.csv |
    expect_exit 1 timeout 60 sh -c "\"\$PROGRAM\" check --weights weights.txt --table $inputs"
  expect_text err "${inputs%% *}: one input can't be both the table and the sample"
  diff /dev/null out
done
