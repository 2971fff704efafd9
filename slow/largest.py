#!/usr/bin/env python3
# Runs the built program, $PROGRAM, on a file of the format's full 4 GiB, and on one a byte larger,
# and on small files whose missing fields take OUT to those two sizes.
# It needs about 8 GiB of memory, and 8 GiB of disk in the working folder.
import filecmp
import os
import re
import struct
import subprocess

LARGEST = 2**32


def expect(verdict, *options):
    command = [os.environ["PROGRAM"], "schema", "input", "-o", "output", "--max-size", str(LARGEST)]
    run = subprocess.run([*command, *options], capture_output=True, text=True, timeout=600)
    assert run.stdout == verdict + "\n", (run.stdout, run.stderr)


with open("schema", "w") as file:
    file.write("table Note = 1 { text: string } root Note")

# One string of zeros fills the file, apart from the root in its last 12 bytes.
root_at = LARGEST - 12
with open("input", "wb") as file:
    file.write(b"OBUF" + struct.pack("<IHHI", root_at, ord("S"), 0, root_at - 16))
    file.seek(root_at)
    file.write(struct.pack("<HHII", ord("T"), 1, 4, 8))

expect(f"accepted: depth 2, expanded size {LARGEST} bytes, 2 objects")
assert filecmp.cmp("input", "output", shallow=False)

lower = LARGEST - 1
expect(f"rejected: Note: the file is larger than the limit of {lower} bytes", f"--max-file-size={lower}")

os.truncate("input", LARGEST + 1)
for options in [[], [f"--max-file-size={LARGEST}"], [f"--max-file-size={2**63 - 1}"]]:
    expect("rejected: Note: the file is larger than the 4 GiB that the format allows", *options)


# The tables leave out 64 KiB each, and a string makes up the rest of the size.
def write_short_tables(full_size):
    count = 65000
    text_size = full_size - (8 + count * (8 + 65536 + 4) + 8 + 8 + 16)
    list_at = 8 + 8 * count
    text_at = list_at + 8 + 4 * count
    with open("input", "wb") as file:
        file.write(b"OBUF" + struct.pack("<I", text_at + 8 + text_size))
        file.write(struct.pack("<HHI", ord("T"), 2, 0) * count)
        file.write(struct.pack(f"<HHI{count}I", ord("L"), 0, 4 * count, *range(8, list_at, 8)))
        file.write(struct.pack("<HHI", ord("S"), 0, text_size) + bytes(text_size))
        file.write(struct.pack("<HHIII", ord("T"), 1, 8, list_at, text_at))


# Every other field has a default.
fields = " ".join(f"+f{i}: u64 = {i}" if i % 2 else f"+f{i}: u64" for i in range(8192))
grown = f"table Note = 1 {{ all: [Wide], text: string }} table Wide = 2 {{ {fields} }} root Note"
with open("schema", "w") as file:
    file.write(grown)

os.remove("output")
write_short_tables(LARGEST + 1)
command = [os.environ["PROGRAM"], "schema", "input", "-o", "output", "--max-size", str(2 * LARGEST)]
run = subprocess.run(command, capture_output=True, text=True, timeout=600)
assert (run.returncode, run.stdout) == (2, "") and "4 GiB" in run.stderr, run
assert not os.path.exists("output")

verdict = f"accepted: depth 3, expanded size {LARGEST} bytes, 65003 objects"
write_short_tables(LARGEST)
expect(verdict)
assert os.path.getsize("output") == LARGEST
wide = struct.pack("<HHI8192Q", ord("T"), 2, 65536, *(i if i % 2 else 0 for i in range(8192)))
with open("output", "rb") as file:
    file.seek(8)
    assert all(file.read(len(wide)) == wide for _ in range(65000))

os.replace("output", "input")
with open("schema", "w") as file:
    file.write(re.sub(r"\+|(?<=u64) = \d+", "", grown))
expect(verdict)
assert filecmp.cmp("input", "output", shallow=False)
for name in ["schema", "input", "output"]:
    os.remove(name)
