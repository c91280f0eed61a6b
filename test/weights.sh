#!/bin/sh
# Gives fit and check their weights in each way that a user can name an ordinary file, and then as
# each thing that they refuse.
. "$(dirname "$0")/harness.sh"
write_example

"$PROGRAM" check --weights weights.txt --table table.csv sample.csv > report

# Expects the weights $1 to give what weights.txt does.
expect_works() {
  "$PROGRAM" fit --weights "$1" sample.csv | diff table.csv -
  "$PROGRAM" check --weights "$1" --table table.csv sample.csv | diff report -
}

# Expects a copy of the weights, under the name $1, to work.
expect_copy_works() {
  cp weights.txt "$1"
  expect_works "$1"
}

expect_works /dev/stdin < weights.txt
ln -s /dev/stdin stdin_link
expect_works stdin_link < weights.txt
expect_works /dev/fd/7 7< weights.txt
expect_copy_works "$(printf 'private_use_\364\217\272\200')"  # U+10FE80

# Some shells pass a here-document as a file that they've already removed.
cp weights.txt removed
{ rm removed; expect_works /dev/stdin; } < removed

latin1=$(printf 'caf\351')
expect_copy_works "$latin1"
ln -s "$latin1" café
expect_works café
mkdir "$latin1.d"
expect_copy_works "$latin1.d/café"
(cd "$latin1.d" && "$PROGRAM" fit --weights café ../sample.csv) | diff table.csv -

if [ -w /dev/shm ]; then
  in_memory=$(mktemp /dev/shm/weights.XXXXXX)
  trap 'rm "$in_memory"' EXIT
  expect_copy_works "$in_memory"
fi

# Root can read another user's private file.
cp weights.txt private
chmod 600 private
chown 1234:1234 private 2> /dev/null || true
expect_works private

# Runs fit and check with the weights $1, and expects each to refuse them with the message $2.
expect_refused() {
  for command in fit 'check --table table.csv'; do
    expect_exit 1 timeout 20 "$PROGRAM" $command --weights "$1" sample.csv
    expect_text err "$2"
    diff /dev/null out
  done
}

not_ordinary='the weights must be an ordinary file'
cat weights.txt | expect_refused /dev/stdin "/dev/stdin: $not_ordinary"
cat weights.txt | expect_refused /dev/fd/3 "/dev/fd/3: $not_ordinary" 3<&0
mkfifo fifo
expect_refused fifo "fifo: $not_ordinary"
ln -s fifo fifo_link
expect_refused fifo_link "fifo_link: $not_ordinary"
expect_refused /dev/null "/dev/null: $not_ordinary"
expect_refused missing 'missing: No such file or directory'
expect_refused "$(printf 'missing_caf\351')" 'No such file or directory'
expect_refused . '.: Is a directory'
expect_refused weights.txt/x 'weights.txt/x: Not a directory'
: > empty
expect_refused empty 'empty: there are no weights'
