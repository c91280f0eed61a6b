# What the shell scripts share. Each starts in an empty folder, with the built program in $PROGRAM.
set -eu

# Writes README.md's example. Its table is the sample's, and `answers` are those for the margins.
write_example() {
  printf '%s\n' 'bias 0.5' 2 -1 > weights.txt
  printf '%s\n' 1,2,1.5 0,0,1.5 0,0.25,0 1,1,2.5 > sample.csv
  printf '%s\n' margin,probability -1,0 0,0.5 1,0.5 3,1 > table.csv
  printf '%s\n' -7 -0.5 2 9 > margins
  printf '%s\n' 0 0.25 0.75 1 > answers
}

# Runs a command, saves what it prints in the files out and err, and checks its exit code.
expect_exit() {
  expected_code=$1
  shift
  code=0
  "$@" > out 2> err || code=$?
  if [ "$code" != "$expected_code" ]; then
    echo "$*: expected exit code $expected_code, but got $code: $(cat err)"
    exit 1
  fi
}

expect_text() {
  grep -qF -- "$2" "$1" || { echo "expected '$2' in $1, but got: $(cat "$1")"; exit 1; }
}
