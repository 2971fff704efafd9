#!/usr/bin/env python3
# Runs the built program, $PROGRAM, on a file of the format's full 4 GiB, and on one a byte larger.
# It needs about 8 GiB of memory, and 4 GiB of disk in the working folder.
import filecmp
import os
import struct
import subprocess

LARGEST = 2**32


def expect(verdict, *options):
    command = [os.environ["PROGRAM"], "schema", "input", "-o", "output", "--max-size", str(LARGEST)]
    run = subprocess.run([*command, *options], capture_output=True, text=True, timeout=600)
    assert run.stdout == verdict + "\n", (run.stdout, run.stderr)


with open("schema", "w") as file:
    file.write("table Note = 1 { text: string } root Note")

# One string of zeros fills the file, apart from the root in its last 12 bytes.
root_at = LARGEST - 12
with open("input", "wb") as file:
    file.write(b"OBUF" + struct.pack("<IHHI", root_at, ord("S"), 0, root_at - 16))
    file.seek(root_at)
    file.write(struct.pack("<HHII", ord("T"), 1, 4, 8))

expect(f"accepted: depth 2, expanded size {LARGEST} bytes, 2 objects")
assert filecmp.cmp("input", "output", shallow=False)

lower = LARGEST - 1
expect(f"rejected: Note: the file is larger than the limit of {lower} bytes", f"--max-file-size={lower}")

os.truncate("input", LARGEST + 1)
for options in [[], [f"--max-file-size={LARGEST}"], [f"--max-file-size={2**63 - 1}"]]:
    expect("rejected: Note: the file is larger than the 4 GiB that the format allows", *options)
for name in ["schema", "input", "output"]:
    os.remove(name)
