# obuf
Checks that an untrusted binary file of linked tables, lists and strings is safe to read in place,
and calculates how large it would be if it were unpacked, without unpacking it.

Build it with `stet build -o tmp/obuf`, and try the samples:

    $ tmp/obuf samples/folders.schema samples/shared.obuf -o tmp/standard.obuf
    accepted: depth 4, expanded size 142 bytes, 6 objects
    $ tmp/obuf samples/folders.schema samples/cycle.obuf
    rejected: Folder.folders[0]: the object at byte 29 contains itself, since it's also Folder
    $ tmp/obuf samples/folders.schema samples/bomb.obuf
    rejected: Folder.folders[0].folders[2]: the object at byte 493 takes the expanded size past the limit of 1073741824 bytes
    $ tmp/obuf samples/folders.schema samples/bomb.obuf --max-size 40000000000
    accepted: depth 20, expanded size 37555555555 bytes, 20 objects

The command is `obuf SCHEMA FILE`, where FILE may be `-` for standard input.

| Option | Meaning |
|-|-|
| `--max-size N` | The largest expanded size to accept, in bytes, up to 2^63 - 1. The default is 1 GiB. |
| `--max-depth N` | The greatest depth to accept. By default there's no limit. |
| `-o OUT` | Writes FILE to OUT in the standard order, if it's accepted. OUT can't be an input. |

The verdict is one line on standard output. The exit code is 0 for an accepted file and 1 for a
rejected one. It's 2, with a message on standard error, for a bad option, a bad schema, or a failure
to read or write.

## What's checked
A file is accepted if every object that can be reached from its root lies inside the file and has
the type that's claimed for it, no object leads back to itself, no two objects share a byte, and the
limits are met. Any number of offsets may lead to one object. Bytes that can't be reached are
ignored.

- The **depth** is the number of objects on the longest path, counting the root.
- The **expanded size** is the size that the file would have if every offset led to a copy of its
  own, with no gaps. For a file that shares and wastes nothing, that's the file's size.
- The **standard order** goes depth first from the root, through fields and items in order, and
  writes each object once, after all that it leads to. Sharing is kept, and there are no gaps.

## Schemas
    table Folder = 1 {     # The number goes in each Folder's tag. No two tables may have the same one.
      name: string
      folders: [Folder]?   # A string, a list or a table can be optional.
      sizes: [[u64]], is_hidden: bool
    }
    root Folder

A type is a scalar, `string`, a table's name, or `[T]` for a list of T. Declarations may come in any
order, and commas between fields are optional.

| Scalar | bool | u8 | i8 | u16 | i16 | u32 | i32 | u64 | i64 | f32 | f64 |
|-|-|-|-|-|-|-|-|-|-|-|-|
| Code | 1 | 2 | 3 | 4 | 5 | 6 | 7 | 8 | 9 | 10 | 11 |
| Bytes | 1 | 1 | 1 | 2 | 2 | 4 | 4 | 8 | 8 | 4 | 8 |

## The file format
Numbers are little-endian, and nothing is aligned or padded. A file has at most 4 GiB. It begins
with `OBUF` and the offset of the root table. An offset is a u32, counted from the start of the file,
and an optional one is 0 if it's absent.

An object has a tag (a u16 kind and a u16 detail), the u32 size of its body, and the body.

| Object | Kind | Detail | Body |
|-|-|-|-|
| String | 0x53 (`S`) | 0 | UTF-8 |
| List | 0x4C (`L`) | Its scalar's code, or 0 for offsets | A whole number of items |
| Table | 0x54 (`T`) | Its number, from 0 to 65535 | Exactly its fields, in the schema's order |

A scalar is stored in place, and a bool is 0 or 1. Any other field or item is an offset.

## What's proved
src/safety.stet defines a safe file, apart from the checker's code. For every file, every parsed
schema and any limits:
- The checker accepts every safe file, and no other.
- An accepted file's depth and expanded size are exact, so no overflow can let a file pass.
- The checker ends and doesn't panic, unless memory runs out. It never examines an object twice as
  the same type.
- The fields and items on a rejection's path lead to the object that it names.
- OUT is only written, and a verdict only exits with 0, after the checker has accepted a file.

These are only tested:
- Parsing the schema, and the scalars' codes and sizes, which the proofs take as given.
- Passing the options to the checker, the count of objects, and the verdict's words, including which
  problem it names.
- That the output has the input's data, in the standard order. Generated files are compared with a
  model that really unpacks them. That each offset has a new place to lead to is checked at run time.
- That OUT is replaced whole or not at all, even if the power fails.

## Time and memory
Both grow with the file's size and the number of types claimed for each object, and neither grows
with the expanded size. The file is read whole. Checking and writing 4 GiB that's one string took
22 s and 8 GiB of memory. Tiny objects cost the most: a chain of 12-byte tables takes ten times its
size in memory, and took 4 s at 96 MB and 54 s at 1 GiB. So limit the size of uploads, or lower
`--max-size`, which also limits how many objects are examined.
