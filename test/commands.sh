#!/bin/sh
# Tries the main job of the built program, and its help.
. "$(dirname "$0")/harness.sh"
write_example

expect_exit 0 "$PROGRAM" fit --weights weights.txt --out fitted.csv sample.csv
diff table.csv fitted.csv
expect_exit 0 "$PROGRAM" apply --table fitted.csv margins
diff answers out

# The built scorer rounds as the tested one does. In another order, or with a fused multiply and
# add, the first two margins wouldn't both be 0. The third needs every digit of a double.
printf '%s\n' 'bias -1' 0.1 1 1 > inexact.txt
printf '%s\n' 0,10,0,0 0,13,1e16,-1e16 1,0,1.1,0 > inexact.csv
expect_exit 0 "$PROGRAM" fit --weights inexact.txt inexact.csv
printf '%s\n' margin,probability 0,0 0.10000000000000009,1 | diff - out

expect_exit 1 "$PROGRAM" apply --table missing margins
expect_text err 'no such file or folder'

expect_exit 0 "$PROGRAM" --help
expect_text out usage
