#!/usr/bin/env python3
# Runs the built program, $PROGRAM, with each kind of standard output, and each way to name OUT. It
# runs in an empty folder. The verdict and the file each arrive whole and alone, or neither does.
import os
import subprocess
from pathlib import Path

from harness import ACCEPTED, FILE, SCHEMA, run, trouble
from streams import KINDS, STDOUT, open_stream

REFUSED = trouble("--out is standard output")


# Sends both standard output and standard error to the stream, and returns the exit code and all
# that arrived.
def run_into(stream, out):
    reader, writer, _ = stream
    code = run(SCHEMA, FILE, "-o", out, stdout=writer, stderr=writer, pass_fds=[writer]).code
    os.write(writer, b"<end>")
    printed = b""
    while not printed.endswith(b"<end>"):
        piece = os.read(reader, 4096)
        assert piece, printed
        printed += piece
    return code, os.fsdecode(printed.removesuffix(b"<end>"))


assert run(SCHEMA, FILE, "-o", "standard") == ACCEPTED
standard = Path("standard").read_bytes()

for kind in KINDS:
    stream = open_stream(kind, STDOUT)
    for out in [*stream.names, "/dev/stderr"]:
        result = run_into(stream, out)
        assert result == (REFUSED.code, REFUSED.stderr), (kind.__name__, out, result)

    Path("work/old").write_text("old")
    for out in ["work/old", "work/new"]:
        result = run_into(stream, out)
        assert result == (ACCEPTED.code, ACCEPTED.stdout), (kind.__name__, out, result)
        assert Path(out).read_bytes() == standard, (kind.__name__, out)
    os.close(stream.reader)
    os.close(stream.writer)

# Someone who discards both only wants the exit code.
assert run(SCHEMA, FILE, "-o", "/dev/null", stdout=subprocess.DEVNULL).code == 0
