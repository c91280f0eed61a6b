#!/bin/sh
# Sends a run's output into one of its inputs, by --out and by the shell.
. "$(dirname "$0")/harness.sh"
write_example

ln -s weights.txt link
expect_exit 1 "$PROGRAM" fit --weights weights.txt --out link sample.csv
expect_text err 'weights.txt: the output would overwrite this input'
expect_text weights.txt 'bias 0.5'

# The sample is safe under any of its names.
cp sample.csv original.csv
ln sample.csv hard_link
expect_exit 1 "$PROGRAM" fit --weights weights.txt --out hard_link sample.csv
expect_text err 'sample.csv: the output would overwrite this input'
expect_exit 1 "$PROGRAM" fit --weights weights.txt --out sample.csv /dev/stdin < sample.csv
expect_text err '/dev/stdin: the output would overwrite this input'
diff original.csv sample.csv

# Runs the command $2 with its standard output sent to $1, which is one of its inputs.
expect_input_kept() {
  for redirect in '>>' '1<>'; do
    cp "$1" before
    code=0
    sh -c "\"\$PROGRAM\" $2 $redirect $1" 2> err || code=$?
    cmp before "$1" || { echo "$2 $redirect $1: the input was changed"; exit 1; }
    [ "$code" = 1 ] || { echo "$2 $redirect $1: expected exit code 1, but got $code"; exit 1; }
    expect_text err 'the output would overwrite this input'
  done
}

expect_input_kept sample.csv 'fit --weights weights.txt sample.csv'
expect_input_kept hard_link 'fit --weights weights.txt sample.csv'
expect_input_kept weights.txt 'fit --weights weights.txt sample.csv'
expect_input_kept table.csv 'apply --table table.csv margins'
expect_input_kept margins 'apply --table table.csv margins'
expect_input_kept margins 'apply --table table.csv < margins'
for input in weights.txt table.csv sample.csv; do
  expect_input_kept "$input" 'check --weights weights.txt --table table.csv sample.csv'
done

# With `>`, the shell has already emptied the input. That's reported, and not taken for no margins.
cp margins emptied
expect_exit 1 sh -c '"$PROGRAM" apply --table table.csv emptied > emptied'
expect_text err 'emptied: the output would overwrite this input'

# A terminal may be both the input and the output. /dev/null is the same kind of device.
expect_exit 0 sh -c '"$PROGRAM" apply --table table.csv < /dev/null > /dev/null'

# A name that can't be looked up may be an input's, so the run is refused before it reads anything.
ln -s loop loop
echo x > bad_weights.txt
expect_exit 1 "$PROGRAM" fit --weights bad_weights.txt --out loop sample.csv
expect_text err 'loop: the path or the operation is invalid'
