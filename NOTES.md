# Notes

There's no open question about the spec. SPEC.md is a brief, so README.md defines the file format,
the schema language and the command line.

## Rules that must always hold
1. In an accepted file, every object that I can reach lies inside the file, and is of the type that
   the schema promises me. There's no cycle, and no two objects overlap.
2. The depth and the expanded size that I'm told are exact. A file is never accepted if it's larger
   than `--max-file-size` or would expand past `--max-size`, however large its numbers get and
   whatever fields it leaves out.
3. A harmless file is accepted, however much it shares.
4. No file can crash or hang the checker. An object is examined once for each type claimed for it,
   however many paths lead to it.
5. A rejection gives me the field path at which the problem was found. Without `--full-path`, no
   file can make the verdict longer than a bound that depends on the schema alone. In a shortened
   path, every step that's shown is true, and so is the count of those omitted.
6. A missing field is never read from the file. Its value is its default, and a default never
   changes the verdict on a file.
7. Only an accepted file is written. OUT has FILE's data, sharing, depth and expanded size, and is
   never larger than that size. Every missing field holds its default there, and every stored number
   or bool holds what FILE stored. Its bytes don't depend on where FILE kept its objects, or on
   whether a field was missing or stored as its default.
8. OUT is replaced whole or not at all. A run never writes through a link at OUT, and never changes
   or removes the file that SCHEMA or FILE names.
9. Exit code 0 means that FILE was checked and accepted, unless my only argument asked for help, or
   my first was `--compare` and the schemas are compatible.
10. If I'm told `compatible`, NEW accepts every file that OLD accepts, given a large enough
    `--max-size`, with the same depth and the same values in OLD's fields.
11. No line break in a schema hides a field from the checker.

## Other rules

### Files
- One object may be claimed as two types, if it passes as each of them. An empty list can be both a
  `[File]` and a `[Folder]`, but a list of files can't be a `[Folder]`. Every object has a tag, so a
  table or a string never passes as anything else.
- Every bit pattern of a number is accepted and written unchanged, including a float's NaNs.
- The standard order doesn't merge equal objects, so what was separate stays separate.
- A rejection for a limit names the place where unpacking, depth first, would pass the limit. If
  that's inside a shared object that was already measured, the path stops at that object.
- An object with several problems is rejected for the first of these: a fault in its own bytes, a
  cycle, an overlap, the size limit, the depth limit.
- A table's length is checked before its bools. One that's too short for the fields that have no `+`
  gets the words "at least", even if it ends inside one of them.

### Schemas
- A schema is UTF-8 with no byte-order mark.
- A bad line break in a comment is reported ahead of any other mistake in the schema.
- A default may have leading zeros, and `-0` is 0, even for an unsigned type. `= 0` or `= false`
  is refused wherever any other default would be.

### The command line
- If an option is given twice, the last one counts.
- After `--`, `--compare` is a file's name, as `-h` is.
- The paths are checked first, then the schema is read, and then FILE. So a bad schema exits with 2
  even if FILE is larger than `--max-file-size`.
- When SCHEMA and FILE are compared, /dev/tty counts as standard input if that's a terminal.
  Otherwise, and as OUT, it counts as a file of its own.
- OLD and NEW may be the same file. Like SCHEMA, neither can be `-`. OLD is read first.
- `--max-size` stops at 2^63 - 1, so a file that a compatible NEW expands past that is rejected.

### OUT
- Standard input counts as an input that OUT can't be, if /dev/stdin leads to that file. Nothing
  says where a pipe's bytes came from, so `cat in | obuf SCHEMA - -o in` replaces `in` with its
  standard form.
- A file on standard input whose name can't be found isn't refused. So if it was opened by a name
  that has since been removed, a hard link to it with the name of OUT's temporary file is removed.
- OUT can't be standard output by any other name, as in `-o /dev/stdout` or `-o out > out`.
  `-o /dev/null > /dev/null` is fine, but `-o /dev/stdout > /dev/null` is refused as a descriptor.
- Nothing in /proc, /sys or /dev counts as an ordinary file, except in /dev/shm. Nor does a name
  that ends in a slash, or one in a folder that's given by its descriptor, as in `/dev/fd/5/out`,
  which Stet can't replace whole.
- A missing folder above OUT is only noticed once FILE has been accepted.
