# Reviews

## 2027-01-09, at b22ce7c: no bug found
All of this was run through the built program.
- 10,000 random schemas and files, with added fields, defaults, sharing and damage, against a model
  written for this review. Verdicts, paths, OUT's bytes and `--compare`'s lines all agreed. Each
  accepted file was also tried at and just under each limit, and its OUT with no `+` or default.
- About 80 odd schemas: defaults at and past the 64-bit edges, signs, other digits, comments, CRLF,
  and keywords as names. Strings with bad UTF-8. About 50 odd command lines.
- A file cut short, doubled, replaced during the run, piped or reached through a link. OUT as a
  link, a folder or a descriptor, a write that fails, and 30 runs writing one OUT at once.
- A FILE of 4 GiB and of one byte more, 4 million objects, a chain of 2 million, 65,536 tables, a
  million fields, a million nested lists, and 800 GB of missing fields. The slowest took 11 s.
  Memory stayed within README.md's factors where both limits were set.

### Gaps for the owner to decide
None breaks a stated rule, but each could hurt a user.
1. **The ticket's own story is `incompatible`.** `--compare` from `+retries: u8` to
   `+retries: u8 = 3` prints `default changed` and exits with 1 (NOTES.md's open question). And a
   job that `-o` already wrote with 0 retries keeps its 0, so it needs writing from the original.
2. **Exit code 2 doesn't mean that OUT is untouched.** `obuf s f -o out > /dev/full` exits with 2,
   and `out` has been replaced.
3. **An OUT in /dev can be left half written.** With `-o /dev/fd/5 5>> out`, and a limit on file
   size that stopped the write at 1,024 bytes, it exited with 2 and left those bytes. With `-o out`
   the old file was kept.
4. **A link at OUT is followed, and is compared with the inputs only at the start.** When OUT was
   made a link to SCHEMA while FILE was still arriving on a named pipe, the schema was overwritten
   and the exit code was 0. That matters only if someone else can write in OUT's folder.
5. **`compatible` doesn't cover the size limit.** After 100 `u64` fields were added to an empty
   table, a 17 MB file of 1.4 million of them went from accepted to rejected at the default 1 GiB.
   README.md says so, but `--compare` gives no hint of it.

## 2027-01-09, at 89d1da5: no bug found
This looked where the review above didn't. The first two were run on both `stet build`'s program and
`stet release`'s, with the same results.
- 40,000 schemas with random slips in their text, against a parser written from README.md. The two
  always agreed on which were bad. For 4,356 valid ones, OUT's bytes and the expanded size agreed too.
- Odd names for each file (not UTF-8, newlines, 255 bytes, `link/..`), other ways to write and repeat
  options, and standard input that's closed, partly read, slow or non-blocking. OUT keeps its mode.
- 120 runs that were sent INT, TERM, HUP or KILL around the time that they wrote 100 MB. OUT was
  always the old file or the whole new one, and no hidden file remained after the next full run.
  Also low limits on memory, stack and open files, and a long verdict into a full non-blocking pipe.
- Layouts that might be slow: the root first, offsets at even strides in three orders, and
  `--compare` on 100,000 links to one wide table. None took 2 s. Memory was at most three quarters
  of README.md's allowance, on chains and cycles of sizes just past powers of two, and on pipes.

### More gaps for the owner to decide
6. **At the default `--max-size`, a small upload can take 5 GiB.** With a schema of 400 types of
   nested list, a 2.7 MB file was accepted after 39 s and 5 GiB, under `--max-file-size 3000000`.
   README.md warns of this, and setting a lower `--max-size` prevents it. With 2 GB of address
   space, the run printed a stack trace and exited with 102, a code that README.md doesn't list.
7. **`-o /dev/fd/5 5>> log` erases what `log` held,** though it was opened for appending, and exits
   with 0. `-o /dev/stderr` with standard error sent to a file isn't refused either.
8. **A file with the name of OUT's hidden file is deleted, even if it's FILE.** The name is the same
   on every run: for `-o t/out` it was `t/.out.19f79b1921bbcfff.saving~`. Given as FILE, that was
   accepted, written to OUT and removed. It matters only if uploaders choose names in OUT's folder.
9. **`+wait: u32 = 1,000` is refused without the word "default".** It exits with 2 and `expected a
   name`, as do `1 000`, `60 * 60` and `1+2`. The ticket wants "default" for a value of the wrong
   kind, but these can fairly be read as a good default and then a bad field.
10. **A carriage return alone doesn't end a comment.** In `+a: u8 # c`, CR, `+b: u8 = 7`, LF, the
    field `b` is dropped without a warning, and OUT lacks it. Some editors show that as two lines.
