#!/usr/bin/env python3
# Runs the built program, $PROGRAM, on a file of the format's full 4 GiB, and on one a byte larger,
# and on small files whose missing fields take OUT to those two sizes.
# It needs about 8 GiB of memory, and 8 GiB of disk in the working folder.
import filecmp
import os
import re
import sys
from pathlib import Path

sys.path.insert(0, str(Path(__file__).resolve().parent.parent / "test"))
from harness import accepted, rejected, run, trouble
from packing import file_header, list_of, object_header, string, table, table_of_u64s, words

LARGEST = 2**32
TABLE_COUNT, WIDE_SIZE = 65000, 65536


def expect(expected, schema, *options, max_size=LARGEST):
    Path("schema").write_text(schema)
    result = run("schema", "input", "-o", "output", f"--max-size={max_size}", *options, timeout=600)
    assert result == expected, result


def the_largest_file():
    schema = "table Note = 1 { text: string } root Note"

    # One string of zeros fills the file, apart from the root in its last 12 bytes.
    root_at = LARGEST - 12
    with open("input", "wb") as file:
        file.write(file_header(root_at) + object_header("S", 0, root_at - 16))
        file.seek(root_at)
        file.write(table(1, words([8])))

    expect(accepted(2, LARGEST, 2), schema)
    assert filecmp.cmp("input", "output", shallow=False)

    past_option = rejected(f"Note: the file is larger than the limit of {LARGEST - 1} bytes")
    expect(past_option, schema, f"--max-file-size={LARGEST - 1}")

    os.truncate("input", LARGEST + 1)
    past_format = rejected("Note: the file is larger than the 4 GiB that the format allows")
    for options in [[], [f"--max-file-size={LARGEST}"], [f"--max-file-size={2**63 - 1}"]]:
        expect(past_format, schema, *options)


# The tables leave out all of their fields, and a string makes up the rest of the size.
def write_short_tables(out_size):
    tables = table(2, b"") * TABLE_COUNT
    list_at = 8 + len(tables)
    items = list_of(range(8, list_at, 8))
    text_at = list_at + len(items)
    root = table(1, words([list_at, text_at]))
    text = string(bytes(out_size - TABLE_COUNT * WIDE_SIZE - text_at - 8 - len(root)))
    Path("input").write_bytes(file_header(text_at + len(text)) + tables + items + text + root)


def the_largest_out():
    # Every other field has a default.
    defaults = [i if i % 2 else 0 for i in range(WIDE_SIZE // 8)]
    fields = " ".join(f"+f{i}: u64 = {n}" if n else f"+f{i}: u64" for i, n in enumerate(defaults))
    root = "table Note = 1 { all: [Wide], text: string } root Note"
    grown = f"table Wide = 2 {{ {fields} }} {root}"

    write_short_tables(LARGEST + 1)
    refusal = trouble("OUT would be larger than the 4 GiB that the format allows")
    expect(refusal, grown, max_size=2 * LARGEST)
    assert not os.path.exists("output")

    verdict = accepted(3, LARGEST, TABLE_COUNT + 3)
    write_short_tables(LARGEST)
    expect(verdict, grown)
    assert os.path.getsize("output") == LARGEST
    wide = table_of_u64s(2, defaults)
    with open("output", "rb") as file:
        file.seek(8)
        assert all(file.read(len(wide)) == wide for _ in range(TABLE_COUNT))

    # OUT needs no + or default.
    os.replace("output", "input")
    expect(verdict, re.sub(r"\+|(?<=u64) = \d+", "", grown))
    assert filecmp.cmp("input", "output", shallow=False)


for check in [the_largest_file, the_largest_out]:
    check()
    for name in ["schema", "input", "output"]:
        os.remove(name)
