#!/usr/bin/env python3
# Runs the built program, $PROGRAM, with each kind of standard input, and each way to name it. It
# runs in an empty folder. There's only a verdict if SCHEMA and FILE come from different places.
import fcntl
import os
import pty
import select
import termios

from harness import ACCEPTED, FILE, SCHEMA, run, trouble
from streams import KINDS, STDIN, file, named_pipe, open_stream, pipe, removed_file, socket_pair

REFUSED = trouble("SCHEMA and FILE are the same file or stream")


# Returns a new standard input that holds this file's bytes.
def fill(kind, source):
    stream = open_stream(kind, STDIN)
    os.write(stream.writer, source.read_bytes())
    return stream


# The writer stays open, so a run that began to read a stream would never end.
for kind in KINDS:
    reader, writer, names = fill(kind, SCHEMA)
    for schema_name in names:
        for file_name in ["-", *names]:
            result = run(schema_name, file_name, "-o", "work/out", stdin=reader, pass_fds=[reader])
            assert result == REFUSED, (kind.__name__, schema_name, file_name, result)
    assert not os.path.exists("work/out")
    assert select.select([reader], [], [], 20)[0] and os.read(reader, 4096) == SCHEMA.read_bytes()
    os.close(reader)
    os.close(writer)


def expect_accepted(kind, source, *arguments):
    reader, writer, _ = fill(kind, source)
    os.close(writer)
    result = run(*arguments, stdin=reader, pass_fds=[reader])
    assert result == ACCEPTED, (kind.__name__, arguments, result)
    os.close(reader)


# Either one alone may come from standard input.
for kind in [file, removed_file, pipe, named_pipe, socket_pair]:
    expect_accepted(kind, FILE, SCHEMA, "-")
for kind in [file, removed_file, pipe]:
    expect_accepted(kind, SCHEMA, "/dev/stdin", FILE)

# Two pipes aren't the same stream.
reader, writer, _ = fill(pipe, SCHEMA)
os.close(writer)
result = run(f"/dev/fd/{reader}", "-", input=FILE.read_bytes(), pass_fds=[reader])
assert result == ACCEPTED, result

# /dev/tty is a file of its own, but leads to the terminal that the program was started from.
person, device = pty.openpty()
from_terminal = {
    "start_new_session": True,
    "preexec_fn": lambda: fcntl.ioctl(device, termios.TIOCSCTTY, 0),
}
for arguments in [("/dev/tty", "-"), ("/dev/stdin", "/dev/tty"), ("/dev/tty", os.ttyname(device))]:
    assert run(*arguments, stdin=device, **from_terminal) == REFUSED, arguments
with open(FILE) as redirected:
    os.write(person, SCHEMA.read_bytes() + b"\x04")  # Ctrl-D ends the schema.
    assert run("/dev/tty", "-", stdin=redirected, **from_terminal) == ACCEPTED
