# Reviews

## 2027-01-09, at b22ce7c: no bug found
All of this was run through the built program.
- 10,000 random schemas and files, with added fields, defaults, sharing and damage, against a model
  written for this review. Verdicts, paths, OUT's bytes and `--compare`'s lines all agreed. Each
  accepted file was also tried at and just under each limit, and its OUT with no `+` or default.
- About 80 odd schemas: defaults at and past the 64-bit edges, signs, other digits, comments, CRLF,
  and keywords as names. Strings with bad UTF-8. About 50 odd command lines.
- A file cut short, doubled, replaced during the run, piped or reached through a link. OUT as a
  link, a folder or a descriptor, a write that fails, and 30 runs writing one OUT at once.
- A FILE of 4 GiB and of one byte more, 4 million objects, a chain of 2 million, 65,536 tables, a
  million fields, a million nested lists, and 800 GB of missing fields. The slowest took 11 s.
  Memory stayed within README.md's factors where both limits were set.

### Gaps for the owner to decide
None breaks a stated rule, but each could hurt a user.
1. **The ticket's own story is `incompatible`.** `--compare` from `+retries: u8` to
   `+retries: u8 = 3` prints `default changed` and exits with 1 (NOTES.md's open question). And a
   job that `-o` already wrote with 0 retries keeps its 0, so it needs writing from the original.
2. **Exit code 2 doesn't mean that OUT is untouched.** `obuf s f -o out > /dev/full` exits with 2,
   and `out` has been replaced.
3. **An OUT in /dev can be left half written.** With `-o /dev/fd/5 5>> out`, and a limit on file
   size that stopped the write at 1,024 bytes, it exited with 2 and left those bytes. With `-o out`
   the old file was kept.
4. **A link at OUT is followed, and is compared with the inputs only at the start.** When OUT was
   made a link to SCHEMA while FILE was still arriving on a named pipe, the schema was overwritten
   and the exit code was 0. That matters only if someone else can write in OUT's folder.
5. **`compatible` doesn't cover the size limit.** After 100 `u64` fields were added to an empty
   table, a 17 MB file of 1.4 million of them went from accepted to rejected at the default 1 GiB.
   README.md says so, but `--compare` gives no hint of it.
