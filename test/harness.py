# How the Python scripts run the built program. Each script starts in an empty folder.
import subprocess
from collections import namedtuple
from pathlib import Path

# The output and the message are None if they were sent elsewhere.
Result = namedtuple("Result", "code output message")


# The command goes through the shell, so it may have redirections.
def run(command, stdin=None, stdout=subprocess.PIPE, stderr=subprocess.PIPE, timeout=60):
    line = f'exec "$PROGRAM" {command}'
    done = subprocess.run(
        line, shell=True, stdin=stdin, stdout=stdout, stderr=stderr, timeout=timeout
    )
    return Result(done.returncode, done.stdout, done.stderr)


# Expects the command to succeed with no message, and returns what it printed.
def output_of(command, **options):
    result = run(command, **options)
    assert (result.code, result.message) == (0, b""), (command, result.code, result.message)
    return result.output


def write_files(files):
    for name, contents in files.items():
        Path(name).write_bytes(contents)
