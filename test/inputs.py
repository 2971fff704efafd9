#!/usr/bin/env python3
# Runs the built program, $PROGRAM, with each kind of standard input, and each way to name it. It
# runs in an empty folder. There's only a verdict if SCHEMA and FILE come from different places.
import fcntl
import os
import pty
import select
import shutil
import socket
import subprocess
import termios
import tty
from pathlib import Path

SAMPLES = Path(__file__).resolve().parent.parent / "samples"
SCHEMA, FILE = SAMPLES / "folders.schema", SAMPLES / "shared.obuf"
ACCEPTED = (0, b"accepted: depth 4, expanded size 142 bytes, 6 objects\n", b"")
REFUSED = (2, b"", b"obuf: SCHEMA and FILE are the same file or stream\n")


# Each of these returns an end to read, an end to write, and its paths.
def file():
    writer = os.open("work/input", os.O_WRONLY | os.O_CREAT)
    os.link("work/input", "work/hard")
    return os.open("work/input", os.O_RDONLY), writer, ["work/input", "work/hard"]


def removed_file():
    reader, writer, paths = file()
    for path in paths:
        os.remove(path)
    return reader, writer, []


def pipe():
    return *os.pipe(), []


def named_pipe():
    os.mkfifo("work/input")
    reader = os.open("work/input", os.O_RDONLY | os.O_NONBLOCK)
    os.set_blocking(reader, True)
    return reader, os.open("work/input", os.O_WRONLY), ["work/input"]


def socket_pair():
    return *(end.detach() for end in socket.socketpair()), []


def terminal():
    writer, reader = pty.openpty()
    tty.setraw(reader)
    return reader, writer, [os.ttyname(reader)]


# Returns both ends of a new standard input that holds this file's bytes, and all of its names.
def fill(open_stdin, source):
    shutil.rmtree("work", ignore_errors=True)
    os.mkdir("work")
    reader, writer, paths = open_stdin()
    os.write(writer, source.read_bytes())
    os.symlink(os.path.abspath(paths[0] if paths else "/dev/stdin"), "work/link")
    return reader, writer, ["/dev/stdin", "/dev/fd/0", f"/dev/fd/{reader}", "work/link", *paths]


def run(reader, *arguments):
    command = [os.environ["PROGRAM"], *arguments]
    done = subprocess.run(command, stdin=reader, pass_fds=[reader], capture_output=True, timeout=20)
    return done.returncode, done.stdout, done.stderr


# The writer stays open, so a run that began to read a stream would never end.
for open_stdin in [file, removed_file, pipe, named_pipe, socket_pair, terminal]:
    reader, writer, names = fill(open_stdin, SCHEMA)
    for schema_name in names:
        for file_name in ["-", *names]:
            result = run(reader, schema_name, file_name, "-o", "work/out")
            assert result == REFUSED, (open_stdin.__name__, schema_name, file_name, result)
    assert not os.path.exists("work/out")
    assert select.select([reader], [], [], 20)[0] and os.read(reader, 4096) == SCHEMA.read_bytes()
    os.close(reader)
    os.close(writer)


def expect_accepted(open_stdin, source, *arguments):
    reader, writer, _ = fill(open_stdin, source)
    os.close(writer)
    result = run(reader, *arguments)
    assert result == ACCEPTED, (open_stdin.__name__, arguments, result)
    os.close(reader)


# Either one alone may come from standard input.
for open_stdin in [file, removed_file, pipe, named_pipe, socket_pair]:
    expect_accepted(open_stdin, FILE, SCHEMA, "-")
for open_stdin in [file, removed_file, pipe]:
    expect_accepted(open_stdin, SCHEMA, "/dev/stdin", FILE)

# Two pipes aren't the same stream.
reader, writer, _ = fill(pipe, SCHEMA)
os.close(writer)
command = [os.environ["PROGRAM"], f"/dev/fd/{reader}", "-"]
done = subprocess.run(command, input=FILE.read_bytes(), pass_fds=[reader], capture_output=True)
assert (done.returncode, done.stdout, done.stderr) == ACCEPTED, done


# /dev/tty is a file of its own, but leads to the terminal that the program was started from.
def run_from_terminal(reader, stdin, *arguments):
    done = subprocess.run(
        [os.environ["PROGRAM"], *arguments],
        stdin=stdin,
        start_new_session=True,
        preexec_fn=lambda: fcntl.ioctl(reader, termios.TIOCSCTTY, 0),
        capture_output=True,
        timeout=20,
    )
    return done.returncode, done.stdout, done.stderr


writer, reader = pty.openpty()
name = os.ttyname(reader)
for arguments in [("/dev/tty", "-"), ("/dev/stdin", "/dev/tty"), ("/dev/tty", name)]:
    assert run_from_terminal(reader, reader, *arguments) == REFUSED, arguments
with open(FILE) as redirected:
    os.write(writer, SCHEMA.read_bytes() + b"\x04")  # Ctrl-D ends the schema.
    assert run_from_terminal(reader, redirected, "/dev/tty", "-") == ACCEPTED
