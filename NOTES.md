# Notes

## Open questions about the spec
- Should `-o` refuse a file on standard input whose name can't be found? If it was opened by a name
  that has since been removed, and a hard link to it has the name of OUT's temporary file, that link
  is removed unnoticed. Refusing would also stop harmless runs, such as one in a sandbox that can't
  see the upload's folder, so it isn't refused.

SPEC.md is a brief, so the file format, the schema language and the command line are ours, and
README.md defines them.

## Rules that must always hold
1. In an accepted file, every object that I can reach lies inside the file, and is of the type that
   the schema promises me.
2. An accepted file has no cycle, and no two of its objects overlap.
3. The depth and the expanded size that I'm told are exact, and a file that would expand past the
   limit is never accepted, however large its numbers get and whatever fields it leaves out.
4. A harmless file is accepted, however much it shares.
5. No file can crash or hang the checker. An object is examined once for each type claimed for it,
   however many paths lead to it.
6. A rejection gives me the field path at which the problem was found. If it's shortened, every step
   that's shown is true, and so is the count of those omitted.
7. Only an accepted file is written. OUT has FILE's data, sharing, depth and expanded size, and is
   never larger than that size. Its bytes don't depend on where FILE kept its objects, or on whether
   a field was missing or stored as its default.
8. Exit code 0 means that FILE was checked and accepted, unless my only argument asked for help, or
   my first was `--compare` and the schemas are compatible.
9. Without `--full-path`, no file can make the verdict longer than a bound that depends on the schema
   alone.
10. A file that's larger than `--max-file-size` is never accepted or written.
11. A missing field is never read from the file.
12. If I'm told `compatible`, NEW accepts every file that OLD accepts, given a large enough
    `--max-size`, with the same depth and the same values in OLD's fields. A missing field's value
    is its default.
13. In OUT, every missing field holds its default, and every stored number or bool holds what FILE
    stored.
14. A default never changes the verdict on a file.
15. A run never writes through a link at OUT, and never changes or removes the file that SCHEMA or
    FILE names.
16. OUT is replaced whole or not at all.
17. No line break in a schema hides a field from the checker.

## Other rules
The owner has decided these:
- One object may be claimed as two types, if it passes as each of them. An empty list can be both a
  `[File]` and a `[Folder]`, but a list of files can't be a `[Folder]`. Every object has a tag, so a
  table or a string never passes as anything else.
- The limit on the expanded size is 1 GiB if it isn't given. A file whose expanded size is exactly
  the limit is accepted.
- The standard order doesn't merge equal objects. What was shared stays shared, and what was
  separate stays separate.
- With a pipe for FILE, OUT may be an existing file. Nothing says where a pipe's bytes came from, so
  `cat in | obuf SCHEMA - -o in` replaces `in` with its standard form.
- There's no option for memory. A service bounds it with `--max-file-size` and `--max-size`.
- A changed default is incompatible, even from none to `= 3`.
- `compatible` doesn't cover `--max-size`.
- If the verdict can't be printed, the exit code is 2, though OUT may already have been written.

These are our own choices:
- A file with several problems is rejected for the first one that's met, going depth first through
  fields and items in order.
- A rejection for a limit names the place where unpacking in that order would pass the limit. If
  that's inside a shared object that was already measured, the path stops at that object.
- An object with several problems is rejected for the first of these: a fault in its own bytes, a
  cycle, an overlap, the size limit, the depth limit.
- Every bit pattern of a number is accepted and written unchanged, including a float's NaNs.
- Standard input counts as an input that OUT can't be, if /dev/stdin leads to that file.
- When SCHEMA and FILE are compared, /dev/tty counts as standard input if that's a terminal.
  Otherwise, and as OUT, it counts as a file of its own.
- OUT can't be standard output by any other name, as in `-o /dev/stdout` or `-o out > out`.
  `-o /dev/null > /dev/null` is fine, but `-o /dev/stdout > /dev/null` is refused as a descriptor.
- Nothing in /proc, /sys or /dev counts as an ordinary file, except in /dev/shm. Nor does a name that
  ends in a slash, or one in a folder that's given by its descriptor, as in `/dev/fd/5/out`, which
  Stet can't replace whole.
- A missing folder above OUT is only noticed once FILE has been accepted.
- A bad schema exits with 2 even if FILE is larger than `--max-file-size`, since it's read first.
- A schema is UTF-8 with no byte-order mark.
- A bad line break in a comment is reported ahead of any other mistake in the schema.
- A default may have leading zeros, and `-0` is 0, even for an unsigned type. `= 0` or `= false`
  means the same as no default, but is refused wherever any other default would be.
- A table's length is checked before its bools. One that's too short for the fields that have no `+`
  gets the words "at least", even if it ends inside one of them.
- After `--`, `--compare` is a file's name, as `-h` is.
- `--max-size` stops at 2^63 - 1, so a file that a compatible NEW expands past that is rejected.
- OLD and NEW may be the same file. Like SCHEMA, neither can be `-`. OLD is read first.
- If an option is given twice, the last one counts.
