# What the scripts share: a way to run the built program, $PROGRAM, and the results to expect of it.
import os
import subprocess
from collections import namedtuple
from pathlib import Path

Result = namedtuple("Result", "code stdout stderr", defaults=["", ""])


# The options are subprocess.run's. A stream that they send elsewhere counts as empty in the result.
def run(*arguments, timeout=20, **options):
    streams = {"stdout": subprocess.PIPE, "stderr": subprocess.PIPE}
    if "input" not in options:
        streams["stdin"] = subprocess.DEVNULL
    command = [os.environ["PROGRAM"], *arguments]
    done = subprocess.run(command, timeout=timeout, **(streams | options))
    return Result(done.returncode, os.fsdecode(done.stdout or b""), os.fsdecode(done.stderr or b""))


def accepted(depth, size, objects):
    return Result(0, f"accepted: depth {depth}, expanded size {size} bytes, {objects} objects\n")


def rejected(reason):
    return Result(1, f"rejected: {reason}\n")


def trouble(message):
    return Result(2, stderr=f"obuf: {message}\n")


# A sample schema, a file of it, and the verdict on them.
SAMPLES = Path(__file__).resolve().parent.parent / "samples"
SCHEMA, FILE = SAMPLES / "folders.schema", SAMPLES / "shared.obuf"
ACCEPTED = accepted(4, 142, 6)
