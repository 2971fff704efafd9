#!/usr/bin/env python3
# Runs the built program, $PROGRAM, with each kind of thing as OUT. It runs in an empty folder.
# An ordinary file is replaced whole, /dev/null is left alone, and all else is refused at once.
import os
import pty
import re
import socket
import tempfile
from pathlib import Path

from harness import ACCEPTED, FILE, SCHEMA, run, trouble

REFUSED = trouble("--out has to be an ordinary file or /dev/null")

os.mkdir("folder")
Path("log").write_text("kept")
Path("folder/log").write_text("kept")
os.mkfifo("pipe")
socket.socket(socket.AF_UNIX).bind("socket")
os.symlink("/dev/fd", "descriptors")
os.symlink("folder", "to_folder")

terminal = pty.openpty()[1]
folder = os.open("folder", os.O_RDONLY)
descriptors = [
    os.open("log", os.O_WRONLY | os.O_APPEND),
    os.open("log", os.O_RDONLY),
    os.open("empty", os.O_WRONLY | os.O_CREAT),
    os.open("/dev/null", os.O_WRONLY),
    os.pipe()[1],
    terminal,
    folder,
]
endless = os.pipe()[0]  # Its writer stays open, so a run that began to read it would never end.


def save(file, out):
    result = run(SCHEMA, file, "-o", out, stdin=endless, pass_fds=descriptors)

    # Stet adds a line of its own when it won't look through a link to a folder above.
    if os.path.islink(out) and os.readlink(out) in [".", "..", "/"]:
        return result._replace(stderr=re.sub(r"(?m)^Limits: denied a read .*\n", "", result.stderr))
    return result


def everything():
    stats = {path: path.lstat() for path in Path().rglob("*")}
    return {path: (stat.st_ino, stat.st_size, stat.st_mtime_ns) for path, stat in stats.items()}


others = ["pipe", "socket", "folder", "folder/", "to_folder", "to_folder/", ".", "..", "/"]
others += ["missing/", "missing/.", "log/", "/dev/null/", "/dev/shm", f"/dev/fd/{folder}/log"]
others += ["/dev/zero", "/dev/full", "/dev/tty", os.ttyname(terminal), "/dev/stderr"]
others += ["/proc/self/comm", "/proc/version", "/sys/kernel/uevent_seqnum"]
for place in ["/dev/fd", "/proc/self/fd", "descriptors", "/dev/shm/../fd"]:
    others += [f"{place}/{number}" for number in [*descriptors, 99]]  # 99 isn't open.
for number, target in enumerate([*others, "log", "log/below", "missing", "/dev/null"]):
    os.symlink(target, f"link{number}")
    others.append(f"link{number}")
os.symlink("loop", "loop")
others.append("loop")

before = everything()
for out in others:
    for file in [FILE, "-"]:
        result = save(file, out)
        assert result == REFUSED and everything() == before, (file, out, result)

for out in ["/dev/null", "/dev/./null", "/dev/shm/../null"]:
    assert save(FILE, out) == ACCEPTED and everything() == before, out

# Someone who has the old file open still reads all of it, so it wasn't written in place.
assert save(FILE, "standard") == ACCEPTED
standard = Path("standard").read_bytes()
with tempfile.TemporaryDirectory(dir="/dev/shm") as memory:
    os.symlink(memory, "to_memory")
    for place in [".", "folder", "to_folder", "to_folder/..", memory, "to_memory"]:
        for name in ["new", "null", "n" * 255, os.fsdecode(b"\xff\n")]:
            out = Path(place, name)
            assert save(FILE, out) == ACCEPTED, out
            assert out.read_bytes() == standard, out
            out.write_text("old")
            out.chmod(0o640)
            with open(out) as reader:
                assert save(FILE, out) == ACCEPTED, out
                assert reader.read() == "old" and out.read_bytes() == standard, out
            assert out.stat().st_mode & 0o777 == 0o640, out
            out.unlink()
