#!/usr/bin/env python3
# Puts a byte-order mark at every position in each input of the built program.
import itertools

from harness import run, write_files

MARK = b"\xef\xbb\xbf"
FILES = {
    "weights": b"bias 0.5\n# a comment\n0x1p1\n-1\n",
    "sample": b"1,2,1.5\n0,0,1.5\n0,0.25,0\n1,1,2.5\n",
    "table": b"margin,probability\n-1,0\n0,0.5\n1,0.5\n3,1\n",
    "margins": b"-0.5\n2\n",
}


def run_with(name, contents):
    write_files({**FILES, name: contents})
    is_fit = name in ("weights", "sample")
    command = "fit --weights weights sample" if is_fit else "apply --table table margins"
    return run(command)


def expect_same(name, contents, plain):
    result = run_with(name, contents)
    assert result == run_with(name, plain), (name, contents, result)


def expect_refused(name, contents, line_number):
    code, output, message = run_with(name, contents)
    assert (code, output) == (1, b""), (name, contents, code, output)
    start = f"calibrate: {name}: line {line_number}: "
    assert message.decode().startswith(start), (contents, message)


for name, text in FILES.items():
    assert run_with(name, text).code == 0, name

    # At the very start it changes nothing, whatever follows, and even if that's refused.
    for first, ending in itertools.product([b"", b" ", b"\n", b"# x\n", b"x\n"], [b"\n", b"\r\n"]):
        plain = (first + text).replace(b"\n", ending)
        expect_same(name, MARK + plain, plain)

    # That holds however little follows it.
    for plain in [b"\n", b"\r", b"\r\n", b" ", *(text[:size] for size in range(len(text)))]:
        expect_same(name, MARK + plain, plain)

    # Anywhere else it's refused, unless it's inside a comment. So is a second mark, or part of one.
    for at in range(1, len(text) + 1):
        marked = text[:at] + MARK + text[at:]
        lines_so_far = text[:at].split(b"\n")
        if lines_so_far[-1].startswith(b"#"):
            expect_same(name, marked, text)
        else:
            expect_refused(name, marked, len(lines_so_far))
    for start in [MARK + MARK, b" " + MARK, MARK[:1], MARK[:2]]:
        expect_refused(name, start + text, 1)
