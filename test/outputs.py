#!/usr/bin/env python3
# Runs the built program, $PROGRAM, with each kind of standard output, and each way to name OUT. It
# runs in an empty folder. The verdict and the file each arrive whole and alone, or neither does.
import os
import pty
import shutil
import socket
import subprocess
import tty
from pathlib import Path

SAMPLES = Path(__file__).resolve().parent.parent / "samples"
COMMAND = [os.environ["PROGRAM"], SAMPLES / "folders.schema", SAMPLES / "shared.obuf", "-o"]
VERDICT = b"accepted: depth 4, expanded size 142 bytes, 6 objects\n"


# Each of these returns an end to read, an end to write, and a path to it if there is one.
def file():
    writer = os.open("work/printed", os.O_WRONLY | os.O_CREAT)
    return os.open("work/printed", os.O_RDONLY), writer, "work/printed"


def removed_file():
    reader, writer, path = file()
    os.remove(path)
    return reader, writer, None


def pipe():
    return *os.pipe(), None


def socket_pair():
    return *(end.detach() for end in socket.socketpair()), None


def terminal():
    reader, writer = pty.openpty()
    tty.setraw(writer)
    return reader, writer, os.ttyname(writer)


# Each of these returns a name for standard output, or none if it can't have such a name.
def symbolic_link(writer, path):
    os.symlink(os.path.abspath(path or "/dev/stdout"), "work/link")
    return "work/link"


def hard_link(writer, path):
    if path != "work/printed":
        return None
    os.link(path, "work/link")
    return "work/link"


NAMES = [
    lambda writer, path: "/dev/stdout",
    lambda writer, path: "/dev/stderr",  # `run` sends both to one place.
    lambda writer, path: "/dev/fd/1",
    lambda writer, path: f"/dev/fd/{writer}",
    lambda writer, path: path,
    symbolic_link,
    hard_link,
]


def old_file(writer, path):
    Path("work/out").write_text("old")
    return "work/out"


# Returns OUT, the exit code, and all that arrived on standard output and standard error.
def run(open_stdout, name_out):
    shutil.rmtree("work", ignore_errors=True)
    os.mkdir("work")
    reader, writer, path = open_stdout()
    out = name_out(writer, path)
    if out is None:
        return None
    streams = {"stdout": writer, "stderr": writer, "pass_fds": [writer]}
    code = subprocess.run([*COMMAND, out], timeout=60, **streams).returncode
    os.write(writer, b"<end>")
    printed = b""
    while not printed.endswith(b"<end>"):
        piece = os.read(reader, 4096)
        assert piece, printed
        printed += piece
    os.close(reader)
    os.close(writer)
    return out, code, printed.removesuffix(b"<end>")


subprocess.run([*COMMAND, "standard"], check=True, stdout=subprocess.DEVNULL)
standard = Path("standard").read_bytes()

wrong = []
for open_stdout in [file, removed_file, pipe, socket_pair, terminal]:
    for name_out in NAMES:
        result = run(open_stdout, name_out)
        if result and result[1:] != (2, b"obuf: --out is standard output\n"):
            out, code, printed = result
            wrong.append(f"{open_stdout.__name__}, -o {out}: exit {code}, {printed[:40]}")
    for name_out in [old_file, lambda writer, path: "work/out"]:
        assert run(open_stdout, name_out) == ("work/out", 0, VERDICT), open_stdout.__name__
        assert Path("work/out").read_bytes() == standard, open_stdout.__name__
assert not wrong, "\n".join(wrong)

# Someone who discards both only wants the exit code.
subprocess.run([*COMMAND, "/dev/null"], check=True, stdout=subprocess.DEVNULL)
