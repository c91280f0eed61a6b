#!/usr/bin/env python3
# Tests where messages go, and where they're left out. The simulated machine can't redirect
# standard error.
import os
import pty
import socket
from pathlib import Path
from subprocess import DEVNULL

from harness import run, write_files

FILES = {
    "weights": b"bias 0\n1\n",
    "sample": b"0,1\n1,2\n",
    "backwards": b"1,1\n0,2\n",
    "table": b"margin,probability\n1,0\n2,1\n",
    "margins": b"1.5\n",
    "bad": b"x\n",
}

# Each of these has a message. Standard input comes from the file `bad`.
RUNS = [
    (0, "fit --weights weights backwards"),
    (0, "fit --weights weights --out table backwards"),
    (1, "fit --weights bad --out table sample"),
    (1, "fit --weights weights --out table bad"),
    (1, "fit --weights weights --out table missing"),
    (1, "fit --weights loop --out table sample"),
    (1, "fit --weights weights --out sample sample"),
    (1, "fit --weights weights --out missing/table sample"),
    (1, "fit --weights weights /dev/stdin"),
    (1, "apply --table bad margins"),
    (1, "apply --table loop margins"),
    (1, "apply --table table bad"),
    (1, "apply --table table table"),
    (1, "apply --table table"),
    (1, "check --weights missing --table table sample"),
    (1, "check --weights weights --table bad sample"),
    (1, "check --weights weights --table table bad"),
    (3, "check --weights weights --table table --max-error 0 backwards"),
]


# Returns how the run ended, what the files then hold, and what's in the one that got standard
# error, which is still the old table if a new one was saved.
def run_into(command, target, mode):
    write_files({**FILES, "log": b""})
    os.link(target, "second_name")
    with open("second_name", mode) as stderr, open(target, "rb") as written, open("bad") as stdin:
        # A development build has a note of its own about saving a file that has two names.
        os.unlink("second_name")
        outcome = run(command, stdin=stdin, stderr=stderr)
        return outcome, {name: Path(name).read_bytes() for name in FILES}, written.read()


# Standard error goes into each of the files, for each way that a run can end.
os.symlink("loop", "loop")  # The system can't say which file this is.
for code, command in RUNS:
    outcome, files, message = run_into(command, "log", "ab")
    assert outcome.code == code and message.startswith(b"calibrate: "), (command, outcome, message)

    reads_stdin = command.endswith(("/dev/stdin", "--table table"))
    for name in FILES:
        if name in command.split() or (name == "bad" and reads_stdin):
            for mode in ["ab", "r+b"]:
                seen = run_into(command, name, mode)
                assert seen == (outcome, files, FILES[name]), (command, name, mode, seen)
        else:
            assert run_into(command, name, "ab")[2] == FILES[name] + message, (command, name)

# A terminal or a socket still gets the message when it's the input too.
for keyboard, stream in [pty.openpty(), [end.detach() for end in socket.socketpair()]]:
    os.write(keyboard, b"x\n")
    assert run("apply --table table", stdin=stream, stderr=stream) == (1, b"", None)
    os.write(stream, b"end")
    shown = b""
    while not shown.endswith(b"end"):
        shown += os.read(keyboard, 1000)
    assert b"calibrate: standard input: line 1" in shown, shown

# A pipe doesn't, since its next reader would take the message for data.
os.mkfifo("fifo")
fifo = os.open("fifo", os.O_RDWR)
os.write(fifo, b"x\n")
assert run("apply --table table fifo", stdin=DEVNULL, stderr=fifo) == (1, b"", None)
os.write(fifo, b"end")
assert os.read(fifo, 1000) == b"end"

# The message is left out too if the output goes into the input with it.
write_files(FILES)
assert run("fit --weights weights sample >> sample 2>&1").code == 1
assert Path("sample").read_bytes() == FILES["sample"]

# In a job's log, the alarm comes after the report. A report that's lost isn't taken for drift.
alarm = "check --weights weights --table table --max-error 0.5 backwards"
code, report, message = run(alarm)
assert code == 3 and b"calibration_error,1.000000" in report and b"above the limit" in message
assert run(f"{alarm} 2>&1") == (3, report + message, b"")
assert run(f"{alarm} 2>> table") == (3, report, b"")
assert Path("table").read_bytes() == FILES["table"]
lost = run(f"{alarm} > /dev/full")
assert lost.code == 1 and b"the disk is full" in lost.message, lost

# A flat table's warning comes after it in a pipe or a log, but stays out of the table's own file.
flat = "fit --weights weights backwards"
code, table, warning = run(flat)
assert (code, table) == (0, b"margin,probability\n1,0.5\n2,0.5\n")
assert b"the table is flat" in warning
assert run(f"{flat} 2>&1") == (0, table + warning, b"")

with open("log", "wb", buffering=0) as log:
    log.write(b"started\n")
    assert run(f"{flat} 2>&1", stdout=log).code == 0
assert Path("log").read_bytes() == b"started\n" + table + warning

for redirect, shown in [("", warning), ("2> other", b""), ("2>&1", b""), ("2> printed", b"")]:
    assert run(f"{flat} > printed {redirect}") == (0, b"", shown), redirect
    assert Path("printed").read_bytes() == table, redirect
assert Path("other").read_bytes() == warning
