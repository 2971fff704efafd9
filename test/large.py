#!/usr/bin/env python3
# Runs the built program, $PROGRAM, on large and hostile files. It runs in an empty folder.
# A checker that examined a shared object twice, or looked for overlaps last, would time out.
import os
import time
from pathlib import Path

from harness import Result, accepted, rejected, run, trouble
from packing import file_header, list_of, object_header, string, table, table_of_u64s, words

COUNT = 2_000_000
HIGHEST_LIMIT = ["--max-size", str(2**63 - 1)]
COMPATIBLE = Result(0, "compatible\n")


def write_schema(name, text):
    Path(name).write_text(text)
    return name


def write_wide_schema(name, fields):
    root = "table Node = 1 { next: Node?, all: [Wide] } root Node"
    return write_schema(name, f"{root} table Wide = 2 {{ {' '.join(fields)} }}")


# Each schema has a file of its own, which never changes.
NODES = write_schema("nodes", "table Node = 1 { next: Node?, names: [string]? } root Node")

# In these two, a table may leave out 800 KB. In the second, each field has a default of its own.
WIDE_SIZE = 800_000
DEFAULTS = [2**64 - 1 - i for i in range(WIDE_SIZE // 8)]
WIDE = write_wide_schema("wide", (f"+f{i}: u64" for i in range(WIDE_SIZE // 8)))
WITH_DEFAULTS = write_wide_schema("defaults", (f"+f{i}: u64 = {n}" for i, n in enumerate(DEFAULTS)))


def node(next_at, list_at):
    return table(1, words([next_at, list_at]))


# The objects come first, then a list of these offsets, and then the root, which holds the list.
def file_listing(objects, offsets):
    items, list_at = list_of(offsets), 8 + len(objects)
    return file_header(list_at + len(items)) + objects + items + node(0, list_at)


def file_of_copies(item, count):
    return file_listing(item * count, range(8, 8 + len(item) * count, len(item)))


def expect(expected, *arguments, timeout=60, **options):
    result = run(*arguments, timeout=timeout, **options)
    assert result == expected, (arguments, result.code, result.stdout[-200:], result.stderr)


# Checks the verdict on a file, and what's written to "output", if anything.
def expect_verdict(expected, schema, contents, *options, written=None):
    Path("input").write_bytes(contents)
    output = Path("output")
    output.unlink(missing_ok=True)
    expect(expected, schema, "input", *options)
    assert (output.read_bytes() if output.exists() else None) == written


# The file is already in the standard order, so it's written as it is if it's accepted.
def expect_of_nodes(expected, contents, *options):
    written = contents if expected.code == 0 else None
    expect_verdict(expected, NODES, contents, "-o", "output", *options, written=written)


def a_long_chain_and_a_long_cycle():
    chain = b"".join(node(16 * i - 8, 0) for i in range(1, COUNT))
    last = 16 * COUNT - 8
    expect_of_nodes(accepted(COUNT, 8 + 16 * COUNT, COUNT), file_header(last) + node(0, 0) + chain)

    cycle = file_header(last) + node(last, 0) + chain
    problem = f"the object at byte {last} contains itself, since it's also Node"
    ends = ".next" * 20
    expect_of_nodes(rejected(f"Node{ends}({COUNT - 40} steps omitted){ends}: {problem}"), cycle)
    expect_of_nodes(rejected(f"Node{'.next' * COUNT}: {problem}"), cycle, "--full-path")


def many_objects():
    file = file_of_copies(string(b""), COUNT)
    expect_of_nodes(accepted(3, len(file), COUNT + 2), file)


def one_large_string_that_is_shared():
    size = 64 << 20
    file = file_listing(string(b"a" * size), [8] * COUNT)
    expect_of_nodes(accepted(3, 8 + 16 + 8 + COUNT * (4 + 8 + size), 3), file, *HIGHEST_LIMIT)


# Each of these strings is valid, and begins inside the one before it.
def large_strings_that_overlap():
    size = 16 << 20
    strings = object_header("S", 0, size) * COUNT + b"a" * size
    file = file_listing(strings, range(8, 8 + 8 * COUNT, 8))
    overlap = rejected("Node.names[1]: the object at byte 16 overlaps the one at byte 8")
    expect_of_nodes(overlap, file, *HIGHEST_LIMIT)


def expect_past_limit(name, limit, **options):
    expected = rejected(f"Node: the file is larger than the limit of {limit} bytes")
    expect(expected, NODES, name, "--max-file-size", str(limit), timeout=20, **options)


# None of these could be read whole. The pipe stays open, with just one byte too many in it.
def files_past_the_size_limit():
    Path("huge").write_bytes(file_header(8) + node(0, 0))
    os.truncate("huge", 5 << 30)
    reader, writer = os.pipe()
    for limit in [0, 100]:
        for path in ["huge", "/dev/zero"]:
            expect_past_limit(path, limit)
        for name in ["-", "/dev/stdin"]:
            os.write(writer, bytes(limit + 1))
            expect_past_limit(name, limit, stdin=reader)
            for path in ["huge", "/dev/zero"]:
                with open(path, "rb") as file:
                    expect_past_limit(name, limit, stdin=file)


# A checker that went through missing fields would time out.
def many_tables_with_every_field_missing():
    file = file_of_copies(table(2, b""), COUNT)
    verdict = accepted(3, len(file) + WIDE_SIZE * COUNT, COUNT + 2)
    for schema in [WIDE, WITH_DEFAULTS]:
        expect_verdict(verdict, schema, file, *HIGHEST_LIMIT)

    refusal = trouble("OUT would be larger than the 4 GiB that the format allows")
    expect_verdict(refusal, WIDE, file, "-o", "output", *HIGHEST_LIMIT)


# The first two fields are stored as zeros, and the rest are missing.
def wide_tables_that_are_written_in_full():
    file = file_of_copies(table_of_u64s(2, [0, 0]), 100)
    for schema, defaults in [(WIDE, [0] * len(DEFAULTS)), (WITH_DEFAULTS, DEFAULTS)]:
        whole = file_of_copies(table_of_u64s(2, [0, 0, *defaults[2:]]), 100)
        expect_verdict(accepted(3, len(whole), 102), schema, file, "-o", "output", written=whole)


def comparing_wide_tables():
    for schema in [WIDE, WITH_DEFAULTS]:
        expect(COMPATIBLE, "--compare", schema, schema)
    expect(Result(1, "incompatible: Wide.f0: default changed\n"), "--compare", WIDE, WITH_DEFAULTS)


def comparing_schemas_that_use_every_table_number():
    tables = (f"table T{i} = {i} {{ next: [T{(i + 1) % 65536}], n: u8 }}" for i in range(65536))
    text = "root T0 " + " ".join(tables)
    older, newer = write_schema("older", text), write_schema("newer", text.replace("u8", "u16"))
    lines = "".join(f"incompatible: T{i}.n: type changed\n" for i in range(65536))
    expect(Result(1, lines), "--compare", older, newer)


for check in [
    a_long_chain_and_a_long_cycle,
    many_objects,
    one_large_string_that_is_shared,
    large_strings_that_overlap,
    files_past_the_size_limit,
    many_tables_with_every_field_missing,
    wide_tables_that_are_written_in_full,
    comparing_wide_tables,
    comparing_schemas_that_use_every_table_number,
]:
    start = time.monotonic()
    check()
    print(f"{check.__name__}: {time.monotonic() - start:.2f} s")
