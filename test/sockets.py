#!/usr/bin/env python3
# A socket may be both an input and the output, as a terminal may. But it can't give two inputs.
import socket

from harness import run, write_files

TABLE = b"margin,probability\n-1,0\n1,1\n"


# Returns the exit code, what came back through the socket, and the message.
def run_on_socket(command, sent):
    ours, theirs = socket.socketpair()
    ours.sendall(sent)
    ours.shutdown(socket.SHUT_WR)
    result = run(command, stdin=theirs, stdout=theirs)
    theirs.shutdown(socket.SHUT_WR)
    return result.code, ours.makefile("rb").read(), result.message


write_files({"table": TABLE})
assert run_on_socket("apply --table table", b"0\n9\n") == (0, b"0.5\n1\n", b"")

refusal = b"calibrate: /dev/stdin: one input can't be both the table and the margins\n"
assert run_on_socket("apply --table /dev/stdin", TABLE) == (1, b"", refusal)
