#!/usr/bin/env python3
# Types a table and then another input at one terminal, which the simulated machine can't do.
import os
import pty

from harness import output_of, write_files

END_OF_INPUT = b"\x04"  # Ctrl-D


def run_at_terminal(command, second_input):
    keyboard, terminal = pty.openpty()
    table = b"margin,probability\n-1,0\n1,1\n"
    os.write(keyboard, table + END_OF_INPUT + second_input + END_OF_INPUT)
    return output_of(command, stdin=terminal)


answers = run_at_terminal("apply --table /dev/stdin", b"0\n9\n")
assert answers == b"0.5\n1\n", answers

# One Ctrl-D ends the margins, even if there are none.
assert run_at_terminal("apply --table /dev/stdin", b"") == b""

write_files({"weights": b"bias 0\n1\n"})
report = run_at_terminal("check --weights weights --table /dev/stdin /dev/stdin", b"1,0\n")
assert report.endswith(b"\n0.500000,0.500000,1,1,0.500000,1.000000\n"), report
