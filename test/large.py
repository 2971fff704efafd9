#!/usr/bin/env python3
# Runs the built program, $PROGRAM, on large and hostile files. It runs in an empty folder.
# A checker that examined a shared object twice, or looked for overlaps last, would time out.
import os
import struct
import subprocess
import time

SCHEMA = "table Node = 1 { next: Node?, names: [string]? } root Node"
HIGHEST_LIMIT = ["--max-size", str(2**63 - 1)]


def header(kind, detail, body_size):
    return struct.pack("<HHI", ord(kind), detail, body_size)


def node(next_at, names_at):
    return header("T", 1, 8) + struct.pack("<II", next_at, names_at)


def file_of(objects, root_at):
    return b"OBUF" + struct.pack("<I", root_at) + objects


def file_of_names(strings, offsets):
    names = header("L", 0, 4 * len(offsets)) + struct.pack(f"<{len(offsets)}I", *offsets)
    names_at = 8 + len(strings)
    return file_of(strings + names + node(0, names_at), names_at + len(names))


# The accepted files here are already in the standard order.
def expect(title, contents, verdict, options=()):
    with open("input", "wb") as file:
        file.write(contents)
    start = time.monotonic()
    command = [os.environ["PROGRAM"], "schema", "input", "-o", "output", *options]
    run = subprocess.run(command, capture_output=True, text=True, timeout=120)
    print(f"{title}: {len(contents)} bytes in {time.monotonic() - start:.2f} s")
    assert run.stdout == verdict + "\n", (run.stdout[-200:], run.stderr)
    assert run.returncode == (0 if verdict.startswith("accepted") else 1)
    if run.returncode == 0:
        with open("output", "rb") as file:
            assert file.read() == contents


def accepted(depth, size, objects):
    return f"accepted: depth {depth}, expanded size {size} bytes, {objects} objects"


with open("schema", "w") as file:
    file.write(SCHEMA)

count = 2_000_000
chain = b"".join(node(16 * i - 8, 0) for i in range(1, count))
last = 16 * count - 8
expect("a long chain", file_of(node(0, 0) + chain, last), accepted(count, 8 + 16 * count, count))

cycle = file_of(node(last, 0) + chain, last)
problem = f"the object at byte {last} contains itself, since it's also Node"
ends = ".next" * 20
expect("a long cycle", cycle, f"rejected: Node{ends}({count - 40} steps omitted){ends}: {problem}")
expect("its full path", cycle, f"rejected: Node{'.next' * count}: {problem}", ["--full-path"])

wide = file_of_names(header("S", 0, 0) * count, range(8, 8 + 8 * count, 8))
expect("many objects", wide, accepted(3, len(wide), count + 2))

size = 64 << 20
expect(
    "one large string, shared",
    file_of_names(header("S", 0, size) + b"a" * size, [8] * count),
    accepted(3, 8 + 16 + 8 + count * (4 + 8 + size), 3),
    HIGHEST_LIMIT,
)

# Each of these strings is valid, and begins inside the one before it.
size = 16 << 20
expect(
    "large strings that overlap",
    file_of_names(header("S", 0, size) * count + b"a" * size, range(8, 8 + 8 * count, 8)),
    "rejected: Node.names[1]: the object at byte 16 overlaps the one at byte 8",
    HIGHEST_LIMIT,
)


def expect_oversized(name, limit, stdin=None):
    command = [os.environ["PROGRAM"], "schema", name, "--max-file-size", str(limit)]
    run = subprocess.run(command, stdin=stdin, capture_output=True, text=True, timeout=20)
    verdict = f"rejected: Node: the file is larger than the limit of {limit} bytes\n"
    assert (run.returncode, run.stdout) == (1, verdict), run


# None of these could be read whole. The pipe stays open, with just one byte too many in it.
os.truncate("input", 5 << 30)
reader, writer = os.pipe()
for limit in [0, 100]:
    expect_oversized("input", limit)
    expect_oversized("/dev/zero", limit)
    for name in ["-", "/dev/stdin"]:
        os.write(writer, bytes(limit + 1))
        expect_oversized(name, limit, stdin=reader)
        for path in ["input", "/dev/zero"]:
            with open(path, "rb") as file:
                expect_oversized(name, limit, stdin=file)


def file_of_tables(count, body_size):
    size = 8 + body_size
    table = header("T", 2, body_size) + bytes(body_size)
    return file_of_names(table * count, range(8, 8 + size * count, size))


def run_on(contents, *arguments):
    with open("input", "wb") as file:
        file.write(contents)
    command = [os.environ["PROGRAM"], *arguments]
    run = subprocess.run(command, capture_output=True, text=True, timeout=60)
    return run.returncode, run.stdout, run.stderr


# Each of these tables leaves out 800 KB. A checker that went through missing fields would time out.
fields = " ".join(f"+f{i}: u64" for i in range(100_000))
with open("schema", "w") as file:
    file.write("table Node = 1 { next: Node?, all: [Wide] } root Node\n")
    file.write(f"table Wide = 2 {{ {fields} }}")
os.remove("output")
empty = file_of_tables(count, 0)
verdict = accepted(3, len(empty) + 800_000 * count, count + 2) + "\n"
assert run_on(empty, "schema", "input", *HIGHEST_LIMIT) == (0, verdict, "")
refusal = "obuf: OUT would be larger than the 4 GiB that the format allows\n"
assert run_on(empty, "schema", "input", "-o", "output", *HIGHEST_LIMIT) == (2, "", refusal)
assert not os.path.exists("output")

whole = file_of_tables(100, 800_000)
verdict = accepted(3, len(whole), 102) + "\n"
assert run_on(file_of_tables(100, 16), "schema", "input", "-o", "output") == (0, verdict, "")
with open("output", "rb") as file:
    assert file.read() == whole

assert run_on(b"", "--compare", "schema", "schema") == (0, "compatible\n", "")

# Now each of those fields has a default of its own, and the first two are stored as zeros.
defaults = [2**64 - 1 - i for i in range(100_000)]
fields = " ".join(f"+f{i}: u64 = {default}" for i, default in enumerate(defaults))
with open("with_defaults", "w") as file:
    file.write("table Node = 1 { next: Node?, all: [Wide] } root Node\n")
    file.write(f"table Wide = 2 {{ {fields} }}")
assert run_on(file_of_tables(100, 16), "with_defaults", "input", "-o", "output") == (0, verdict, "")
table = header("T", 2, 800_000) + struct.pack("<100000Q", 0, 0, *defaults[2:])
with open("output", "rb") as file:
    assert file.read() == file_of_names(table * 100, range(8, 100 * len(table), len(table)))

verdict = accepted(3, len(empty) + 800_000 * count, count + 2) + "\n"
assert run_on(empty, "with_defaults", "input", *HIGHEST_LIMIT) == (0, verdict, "")
assert run_on(b"", "--compare", "with_defaults", "with_defaults") == (0, "compatible\n", "")
line = "incompatible: Wide.f0: default changed\n"
assert run_on(b"", "--compare", "schema", "with_defaults") == (1, line, "")

# These schemas use every table number.
tables = (f"table T{i} = {i} {{ next: [T{(i + 1) % 65536}], n: u8 }}" for i in range(65536))
older = "root T0 " + " ".join(tables)
newer = older.replace("u8", "u16").encode()
with open("schema", "w") as file:
    file.write(older)
lines = "".join(f"incompatible: T{i}.n: type changed\n" for i in range(65536))
assert run_on(newer, "--compare", "schema", "input") == (1, lines, "")
