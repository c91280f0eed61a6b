#!/usr/bin/env python3
# Types a table and then its margins at one terminal, which the simulated machine can't do.
import os
import pty
import subprocess

keyboard, terminal = pty.openpty()
end_of_input = b"\x04"  # Ctrl-D
os.write(keyboard, b"margin,probability\n-1,0\n1,1\n" + end_of_input + b"0\n9\n" + end_of_input)

run = subprocess.run(
    [os.environ["PROGRAM"], "apply", "--table", "/dev/stdin"],
    stdin=terminal,
    capture_output=True,
    timeout=60,
)
assert (run.returncode, run.stdout, run.stderr) == (0, b"0.5\n1\n", b""), run
