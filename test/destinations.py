#!/usr/bin/env python3
# Runs the built program, $PROGRAM, with each kind of thing as OUT. It runs in an empty folder.
# An ordinary file is replaced whole, /dev/null is left alone, and all else is refused at once.
import os
import pty
import re
import socket
import subprocess
import tempfile
from pathlib import Path

SAMPLES = Path(__file__).resolve().parent.parent / "samples"
COMMAND = [os.environ["PROGRAM"], SAMPLES / "folders.schema"]
ACCEPTED = (0, b"accepted: depth 4, expanded size 142 bytes, 6 objects\n", b"")
REFUSED = (2, b"", b"obuf: --out has to be an ordinary file or /dev/null\n")

os.mkdir("folder")
Path("log").write_text("kept")
Path("folder/log").write_text("kept")
os.mkfifo("pipe")
socket.socket(socket.AF_UNIX).bind("socket")
os.symlink("/dev/fd", "descriptors")
os.symlink("folder", "to_folder")

terminal = pty.openpty()[1]
folder = os.open("folder", os.O_RDONLY)
descriptors = [
    os.open("log", os.O_WRONLY | os.O_APPEND),
    os.open("log", os.O_RDONLY),
    os.open("empty", os.O_WRONLY | os.O_CREAT),
    os.open("/dev/null", os.O_WRONLY),
    os.pipe()[1],
    terminal,
    folder,
]
endless = os.pipe()[0]  # Its writer stays open, so a run that began to read it would never end.


def run(file, out):
    streams = {"stdin": endless, "pass_fds": descriptors, "capture_output": True}
    try:
        done = subprocess.run([*COMMAND, file, "-o", out], timeout=20, **streams)
    except subprocess.TimeoutExpired:
        return "it waited for FILE"

    # Stet adds a line of its own when it won't look through a link to a folder above.
    if os.path.islink(out) and os.readlink(out) in [".", "..", "/"]:
        done.stderr = re.sub(rb"(?m)^Limits: denied a read .*\n", b"", done.stderr)
    return done.returncode, done.stdout, done.stderr


def everything():
    stats = {path: path.lstat() for path in Path().rglob("*")}
    return {path: (stat.st_ino, stat.st_size, stat.st_mtime_ns) for path, stat in stats.items()}


others = ["pipe", "socket", "folder", "folder/", "to_folder", "to_folder/", ".", "..", "/"]
others += ["missing/", "missing/.", "log/", "/dev/null/", "/dev/shm", f"/dev/fd/{folder}/log"]
others += ["/dev/zero", "/dev/full", "/dev/tty", os.ttyname(terminal), "/dev/stderr"]
others += ["/proc/self/comm", "/proc/version", "/sys/kernel/uevent_seqnum"]
for place in ["/dev/fd", "/proc/self/fd", "descriptors", "/dev/shm/../fd"]:
    others += [f"{place}/{number}" for number in [*descriptors, 99]]  # 99 isn't open.
for number, target in enumerate([*others, "log", "log/below", "missing", "/dev/null"]):
    os.symlink(target, f"link{number}")
    others.append(f"link{number}")
os.symlink("loop", "loop")
others.append("loop")

before = everything()
for out in others:
    for file in [SAMPLES / "shared.obuf", "-"]:
        result = run(file, out)
        assert result == REFUSED and everything() == before, (file, out, result)

for out in ["/dev/null", "/dev/./null", "/dev/shm/../null"]:
    assert run(SAMPLES / "shared.obuf", out) == ACCEPTED and everything() == before, out

# Someone who has the old file open still reads all of it, so it wasn't written in place.
assert run(SAMPLES / "shared.obuf", "standard") == ACCEPTED
standard = Path("standard").read_bytes()
with tempfile.TemporaryDirectory(dir="/dev/shm") as memory:
    os.symlink(memory, "to_memory")
    for place in [".", "folder", "to_folder", "to_folder/..", memory, "to_memory"]:
        for name in ["new", "null", "n" * 255, os.fsdecode(b"\xff\n")]:
            out = Path(place, name)
            assert run(SAMPLES / "shared.obuf", out) == ACCEPTED, out
            assert out.read_bytes() == standard, out
            out.write_text("old")
            out.chmod(0o640)
            with open(out) as reader:
                assert run(SAMPLES / "shared.obuf", out) == ACCEPTED, out
                assert reader.read() == "old" and out.read_bytes() == standard, out
            assert out.stat().st_mode & 0o777 == 0o640, out
            out.unlink()
