#!/usr/bin/env python3
# Runs the built program, $PROGRAM, in an empty folder, and watches which temporary names it uses to
# write OUT. An input that has one of those names has to survive, however it's given.
import ctypes
import os
from pathlib import Path

from harness import ACCEPTED, FILE, SCHEMA, run, trouble

REFUSED = trouble("an input is named like the temporary files that writing --out may remove")
IN_CREATE = 0x100
libc = ctypes.CDLL(None)


def temporary_name(out):
    watch = libc.inotify_init()
    assert libc.inotify_add_watch(watch, b".", IN_CREATE) >= 0
    assert run(SCHEMA, FILE, "-o", out) == ACCEPTED
    name = os.read(watch, 4096)[16:].partition(b"\0")[0]
    os.close(watch)
    os.remove(out)
    return Path(os.fsdecode(name))


# Runs with `path` as each input in turn, and by each of its names.
def expect_kept(path, expected, *options):
    os.symlink(path, "link")
    os.symlink("link", "link_to_link")
    names = [path, path.absolute(), "link", "link_to_link", "/dev/stdin", "/dev/fd/0"]
    cases = [(SCHEMA, [name, FILE]) for name in names]
    cases += [(FILE, [SCHEMA, name]) for name in [*names, "-"]]
    for source, inputs in cases:
        path.write_bytes(source.read_bytes())
        with open(path) as stdin:
            result = run(*inputs, *options, stdin=stdin)
        assert path.exists() and path.read_bytes() == source.read_bytes(), (path, inputs, "lost")
        assert result == expected, (path, inputs, result)
    for name in [path, "link", "link_to_link"]:
        os.remove(name)


for out in ["out", "a.b-2", "n" * 255, os.fsdecode(b"\xff\n")]:
    for _ in range(3):
        temporary = temporary_name(out)
        expect_kept(temporary, REFUSED, "-o", out)
        assert not os.path.exists(out)
        expect_kept(temporary, ACCEPTED)

        # One that isn't an input is still cleared away.
        temporary.write_text("left by a run that was killed")
        assert run(SCHEMA, FILE, "-o", out) == ACCEPTED and not temporary.exists()
        os.remove(out)
        temporary.mkdir()  # The next run has to choose another name, as it would beside this one.

for name in ["a.saving~", ".out.saving~", ".out.19f79b1921bbcfff", ".partial-tree-of-out"]:
    expect_kept(Path(name), ACCEPTED, "-o", "out")
