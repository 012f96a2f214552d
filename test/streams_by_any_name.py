#!/usr/bin/env python3
# Tries every two names of each sort of pipe and of a terminal, in every two places of the command
# line. Those that should be refused start out silent, so a run that waits for them times out.
import itertools
import os
import subprocess

TABLE = """\
Basin   Index  Current mm  Median mm  Counted  Left out
Animas    82%         410        500  A        -
"""
MEDIAN = b"A median 04-01 500 mm\n"
VALUE = b"A current 2027-04-01 410 mm\n"
END_OF_TYPING = b"\x04"


def run(files, stdin=subprocess.DEVNULL, own_terminal=None):
    def take_terminal():
        if own_terminal:
            os.close(os.open(own_terminal, os.O_RDWR))  # From now on, /dev/tty leads to it.

    done = subprocess.run(
        [os.environ["PROGRAM"], "--date", "2027-04-01", "--basins", *files],
        stdin=stdin,
        start_new_session=True,
        preexec_fn=take_terminal,
        capture_output=True,
        text=True,
        timeout=30,
    )
    return done.returncode, done.stdout, done.stderr


def expect_refusals(names, **how):
    for first, second in itertools.product(names, repeat=2):
        refusal = (2, "", f"snowpack: {second}: a pipe or a terminal can only be named once\n")
        for files in [
            [first, second],
            [first, "records", second],
            ["basins", first, second],
            ["basins", "records", first, second],
            ["basins", first, "records", second],
            ["basins", first, "records", second, first],
            ["silent", first, second],
        ]:
            result = run(files, **how)
            assert result == refusal, (files, result)


def expect_table(files, **how):
    result = run(files, **how)
    assert result == (0, TABLE, ""), (files, result)


with open("basins", "w") as file:
    file.write("Animas = A\n")
with open("records", "wb") as file:
    file.write(MEDIAN + VALUE)
os.mkfifo("silent")
os.mkfifo("fifo")
os.symlink("fifo", "symbolic")
os.link("fifo", "hard")

expect_refusals(["fifo", "./fifo", os.path.abspath("fifo"), "symbolic", "hard"])

# A pipe is refused while it's empty, once it has a line, and after its writer has finished.
pipe, writer = os.pipe()
expect_refusals(["/dev/stdin", "/dev/fd/0"], stdin=pipe)
os.write(writer, VALUE)
expect_refusals(["/dev/stdin", "/dev/fd/0"], stdin=pipe)
os.close(writer)
expect_refusals(["/dev/stdin", "/dev/fd/0"], stdin=pipe)

keyboard, terminal = os.openpty()
name = os.ttyname(terminal)
expect_refusals(["/dev/stdin", "/dev/fd/0", name, "/dev/tty"], stdin=terminal, own_terminal=name)

# Different terminals may each be named once.
other_keyboard, other_terminal = os.openpty()
os.write(keyboard, MEDIAN + END_OF_TYPING)
os.write(other_keyboard, VALUE + END_OF_TYPING)
expect_table(["basins", name, os.ttyname(other_terminal)])
os.write(keyboard, MEDIAN + END_OF_TYPING)
os.write(other_keyboard, VALUE + END_OF_TYPING)
expect_table(["basins", "/dev/tty", os.ttyname(other_terminal)], own_terminal=name)

# What isn't a pipe or a terminal may be named again, though it's a device or standard input.
os.write(keyboard, MEDIAN + VALUE + END_OF_TYPING)
expect_table(["basins", "/dev/null", "/dev/tty", "/dev/null"], own_terminal=name)
with open("records") as file:
    expect_table(["basins", "/dev/stdin", "records", "/dev/stdin"], stdin=file)
