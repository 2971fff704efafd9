# Packs the parts of a file, in the format that README.md gives.
import struct


def words(numbers):
    return struct.pack(f"<{len(numbers)}I", *numbers)


def file_header(root_at):
    return b"OBUF" + words([root_at])


def object_header(kind, detail, body_size):
    return struct.pack("<HHI", ord(kind), detail, body_size)


def string(text):
    return object_header("S", 0, len(text)) + text


def list_of(offsets):
    return object_header("L", 0, 4 * len(offsets)) + words(offsets)


def table(number, body):
    return object_header("T", number, len(body)) + body


def table_of_u64s(number, values):
    return table(number, struct.pack(f"<{len(values)}Q", *values))
