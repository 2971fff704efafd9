# Notes

## Open questions about the spec
SPEC.md is a brief, so the file format, the schema language and the command line are ours, and
README.md defines them. These are the places where the brief can be read in more than one way.

- **May one object be claimed as two types?** We say yes, if it passes as each of them. An empty
  list can be both a `[File]` and a `[Folder]`, but a list of files can't be a `[Folder]`. Every
  object has a tag, so a table or a string never passes as anything else.
- **What is "the limit"?** It's an option, and 1 GiB if it isn't given. A file whose expanded size
  is exactly the limit is accepted.
- **Does the standard order merge equal objects?** We say no. It moves objects and drops unreachable
  bytes, but what was shared stays shared, and what was separate stays separate.

## Rules that must always hold
1. In an accepted file, every object that I can reach lies inside the file, and is of the type that
   the schema promises me.
2. An accepted file has no cycle, and no two of its objects overlap.
3. The depth and the expanded size that I'm told are exact, and a file that would expand past the
   limit is never accepted, however large its numbers get.
4. A harmless file is accepted, however much it shares.
5. No file can crash or hang the checker. An object is examined once for each type claimed for it,
   however many paths lead to it.
6. A rejection gives me the field path at which the problem was found.
7. Only an accepted file is written. It holds the same data as the input, and its bytes don't depend
   on where the input kept its objects.

## Other rules
- A file with several problems is rejected for the first one that's met, going depth first through
  fields and items in order.
- A rejection for a limit names the place where unpacking in that order would pass the limit. If
  that's inside a shared object that was already measured, the path stops at that object.
- An object with several problems is rejected for the first of these: a fault in its own bytes, a
  cycle, an overlap, the size limit, the depth limit.
- A path is never shortened, so the verdict on a very deep file can be megabytes long.
- Every bit pattern of a number is accepted and written unchanged, including a float's NaNs.
- Standard input counts as an input that OUT can't be, if /dev/stdin leads to that file. Nothing
  says where a pipe's bytes came from, so `cat in | obuf SCHEMA - -o in` does replace `in`.
- OUT can't be standard output by any name, as in `-o /dev/stdout` or `-o out > out`, unless both
  are /dev/null.
- If the verdict can't be printed, the exit code is 2, though OUT may already have been written.
