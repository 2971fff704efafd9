# Notes

## Open questions about the spec
SPEC.md is a brief, so the file format, the schema language and the command line are ours, and
README.md defines them. These are the places where the brief can be read in more than one way.

- **May one object be claimed as two types?** We say yes, if it passes as each of them. An empty
  list can be both a `[File]` and a `[Folder]`, but a list of files can't be a `[Folder]`. Every
  object has a tag, so a table or a string never passes as anything else.
- **What is "the limit"?** It's an option, and 1 GiB if it isn't given. A file whose expanded size
  is exactly the limit is accepted.
- **Does the standard order merge equal objects?** We say no. It moves objects and drops unreachable
  bytes, but what was shared stays shared, and what was separate stays separate.

These are for the owner to decide, since each could hurt a service that checks uploads.

- **Should `--help` exit with 0?** It does, as in other tools, and so `obuf SCHEMA "$name"` exits
  with 0 unchecked if an upload is called `-h`. README.md warns of it. Exiting with 2 would end that.
- **Should a long path be shortened?** We say no, so the verdict on a deep file can be several times
  the file's size: 288 MB for a cycle in a 96 MB file. `--max-depth` limits it, but has no default.
- **Should there be a limit on memory, or on the file's own size?** There's none but the format's
  4 GiB. A larger file is read that far before it's refused, and README.md shows what a small one
  can cost. `--max-size` can't stand in for the file's size, since unreachable bytes don't count.
- **Should OUT have to be a new file when FILE is a pipe?** We say no. Nothing says where a pipe's
  bytes came from, so `cat in | obuf SCHEMA - -o in` replaces `in` with its standard form.

## Rules that must always hold
1. In an accepted file, every object that I can reach lies inside the file, and is of the type that
   the schema promises me.
2. An accepted file has no cycle, and no two of its objects overlap.
3. The depth and the expanded size that I'm told are exact, and a file that would expand past the
   limit is never accepted, however large its numbers get.
4. A harmless file is accepted, however much it shares.
5. No file can crash or hang the checker. An object is examined once for each type claimed for it,
   however many paths lead to it.
6. A rejection gives me the field path at which the problem was found.
7. Only an accepted file is written. It holds the same data as the input, and its bytes don't depend
   on where the input kept its objects.

## Other rules
- A file with several problems is rejected for the first one that's met, going depth first through
  fields and items in order.
- A rejection for a limit names the place where unpacking in that order would pass the limit. If
  that's inside a shared object that was already measured, the path stops at that object.
- An object with several problems is rejected for the first of these: a fault in its own bytes, a
  cycle, an overlap, the size limit, the depth limit.
- Every bit pattern of a number is accepted and written unchanged, including a float's NaNs.
- Standard input counts as an input that OUT can't be, if /dev/stdin leads to that file.
- OUT can't be standard output by any name, as in `-o /dev/stdout` or `-o out > out`, unless both
  are /dev/null.
- OUT can't be a named pipe or `>(command)`. A path in /dev is written directly, and not replaced.
- A run that's killed as it writes may leave a hidden file beside OUT, which the next run removes.
- A schema is UTF-8 with no byte-order mark.
- If an option is given twice, the last one counts.
- If the verdict can't be printed, the exit code is 2, though OUT may already have been written.
