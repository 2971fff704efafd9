# obuf
obuf is a command that checks whether an untrusted binary file is safe to read. It's for services
that read uploads in place, by following the offsets that link their tables, lists and strings. A
tiny file of that kind can point outside itself, disguise one type as another, or share its objects
so heavily that copying it would exhaust memory.

You give obuf a schema and a file. It accepts the file and says how large it would be if it were
unpacked, without unpacking it, or else it rejects the file and says which field is wrong. It can
also rewrite an accepted file in one standard order, and tell you whether a new version of a schema
still accepts your old files.

## A first run
Build the program from the top of the project, and look at the sample schema:

    $ stet build -o tmp/obuf
    $ cat samples/folders.schema
    # A tree of folders, in which a file or a folder may be in more than one place.
    table Folder = 1 {
      name: string
      files: [File]?
      folders: [Folder]?
    }

    table File = 2 {
      name: string
      is_hidden: bool
      contents: [u8]
    }

    root Folder

The first sample is a folder that lists one file twice. It takes 103 bytes, and would take 142 if
it were unpacked. obuf accepts it, and `-o` writes it in the standard order:

    $ tmp/obuf samples/folders.schema samples/shared.obuf -o tmp/standard.obuf
    accepted: depth 4, expanded size 142 bytes, 6 objects

The second is a folder that contains itself, so a reader would never finish with it:

    $ tmp/obuf samples/folders.schema samples/cycle.obuf
    rejected: Folder.folders[0]: the object at byte 29 contains itself, since it's also Folder

The third takes 649 bytes, but would unpack to over 37 GB. It's only accepted if you allow that
much:

    $ tmp/obuf samples/folders.schema samples/bomb.obuf
    rejected: Folder.folders[0].folders[2]: the object at byte 493 takes the expanded size past the limit of 1073741824 bytes
    $ tmp/obuf samples/folders.schema samples/bomb.obuf --max-size 40000000000
    accepted: depth 20, expanded size 37555555555 bytes, 20 objects

## What's checked
A file is accepted if every object that can be reached from its root lies inside the file and has
the type that's claimed for it, no object leads back to itself, no two objects share a byte, and the
limits are met. An object is a table, a list or a string. Any number of offsets may lead to one
object, and bytes that can't be reached are ignored. A table may leave out the fields that its
schema marks as added, and those are called missing.

- The **depth** is the number of objects on the longest path, counting the root.
- The **expanded size** is the size that the file would have if every offset led to a copy of its
  own, with no gaps and no field missing. For a file that shares, wastes and leaves out nothing,
  that's the file's size.
- The **standard order** goes depth first from the root, through fields and items in order, and
  writes each object once, after all that it leads to. Sharing is kept, and there are no gaps.
  Missing fields are written as their defaults, so OUT may be larger than FILE.

## The command
The command is `obuf SCHEMA FILE`, where FILE may be `-` for standard input. SCHEMA may be
`/dev/stdin`, but the two can't be the same file or stream. `obuf --compare OLD NEW` compares two
schemas instead, as described below.

| Option | Meaning |
|-|-|
| `--max-size N` | The largest expanded size to accept, in bytes, up to 2^63 - 1. The default is 1 GiB. |
| `--max-depth N` | The greatest depth to accept. By default there's no limit. |
| `--max-file-size N` | The largest FILE to accept, in bytes, up to 2^63 - 1. Reading stops once it's passed, so a larger file is rejected whatever it holds. The format's 4 GiB always applies. It doesn't limit OUT. |
| `--full-path` | Prints a rejection's paths whole, however long they are. |
| `-o OUT` | Writes FILE to OUT in the standard order and with no field missing, if it's accepted. See Writing OUT, below. |

The verdict is one line on standard output. The exit code is 0 for an accepted file and 1 for a
rejected one. It's 2, with a message on standard error, for a bad option, a bad schema, a failure to
read or write, or an OUT that would pass 4 GiB. Such an OUT isn't written, and there's no verdict.
If memory runs out, the program can exit with 102 (see Time and memory, below).

A path is the root's name, and then a step for each `.field` or `[index]`, including the last one to
a bad bool. One of more than 40 steps is printed as the root's name, its first 20 steps,
`(N steps omitted)` and its last 20. A cycle's two paths are each shortened in that way.

`-h` or `--help` prints the help and exits with 0 if it's the only argument, and is a bad option
otherwise. If someone else chose FILE's name, put its folder in front, as in `./NAME`, to keep it
from being taken for an option or for `-`.

## Writing OUT
OUT has to be `/dev/null` itself, or an ordinary file, which is created or replaced whole. That
file's folder has to be readable as well as writable.

OUT can't be an input or standard output, a symbolic link (even a dangling one), a descriptor such
as `/dev/fd/5` or `/dev/stderr`, any other device, a pipe or a folder. Those are refused before FILE
is read, with exit code 2, no verdict and no file changed. A link that appears at OUT during the run
is refused or is itself replaced, and is never followed. Links among OUT's folders are followed.

OUT is first written to a temporary file beside it, named `.NAME.HEX.saving~` or
`.NAME.HEX-N.saving~`. NAME is OUT's name, cut short if it's long, HEX is 16 hexadecimal digits and
N is a number. A run that's killed may leave one behind, so **other files with such names in OUT's
folder may be removed.** An input that has a name of that form, in any folder, is refused before
FILE is read, even if it's given through a link or on standard input. Without `-o`, or with
`-o /dev/null`, the name is like any other.

## Schemas
A schema declares tables, and names the one that's at the root of a file:

    table Folder = 1 {     # The number goes in each Folder's tag. No two tables may have the same one.
      name: string
      folders: [Folder]?   # A string, a list or a table can be optional.
      sizes: [[u64]], is_hidden: bool
    }
    root Folder

A type is a scalar, `string`, a table's name, or `[T]` for a list of T. Declarations may come in any
order, and commas between fields are optional.

A comment runs from `#` to a line feed, a carriage return and line feed together, or the end of the
schema. One that holds any other line break makes the schema bad: a lone carriage return, a vertical
tab, a form feed, U+0085, U+2028 or U+2029.

| Scalar | bool | u8 | i8 | u16 | i16 | u32 | i32 | u64 | i64 | f32 | f64 |
|-|-|-|-|-|-|-|-|-|-|-|-|
| Code | 1 | 2 | 3 | 4 | 5 | 6 | 7 | 8 | 9 | 10 | 11 |
| Bytes | 1 | 1 | 1 | 2 | 2 | 4 | 4 | 8 | 8 | 4 | 8 |

### Added fields
    table File = 2 { name: string, +is_hidden: bool, +owner: string? }

A `+` marks a field as added. Every field after an added one has to be added too, and an added
string, list or table has to be optional. A table's body may end just before any added field, and
each table in a file may have its own length. The fields from there on are missing, and stand for
their defaults. Whatever follows the body is no part of it.

### Defaults
    table Job = 1 { name: string, +retries: u8 = 3, +is_on: bool = true, +nice: i16 = -5 }

An added bool or whole number may have `=` and a default after its type, and no other field may. A
bool's is `true` or `false`. A number's is any value that its type holds, in decimal digits, with a
`-` directly in front if it's negative. If none is given, the default is 0, false or absent.
It's a single value, so `1,000`, `60 * 60` and `10 s` are bad defaults.

`-o` writes a missing field as its default, and a stored one as it is, even if it's zero. A default
doesn't change a field's type or size, or the verdict on any file.

### Comparing
`obuf --compare OLD NEW` takes exactly those three arguments, in that order. It prints `compatible`
and exits with 0 if NEW follows the rules below. Then NEW accepts every file that OLD does, given a
large enough `--max-size`, with the same depth and the same values in OLD's fields. Otherwise it
prints what breaks, and exits with 1. An unreadable or bad schema exits with 2.

If the roots' numbers differ, the only line is `incompatible: root changed`. Otherwise each table
that OLD's root can lead to, itself included, is matched with NEW's table of that number, whatever
its name. By ascending number, each that breaks gets one line, with OLD's name for it. That's
`incompatible: File: removed` if it has no match, or else its first problem, such as
`incompatible: File.owner: moved`, going through OLD's fields and then NEW's further ones. The
reason is the first that applies:

| Reason | Meaning |
|-|-|
| `removed` | NEW's table has no field of that name. |
| `moved` | It has a different number of fields before it. |
| `type changed` | Its type differs, comparing tables by number. It may gain a `?` at any level, but not lose one. |
| `needs +` | It was added in OLD, or is new, and has no `+` in NEW. |
| `default changed` | It was added in OLD, and has another default in NEW, so a file that leaves it out would change its value. Giving no default is the same as giving 0 or `false`. |

## The file format
Numbers are little-endian, and nothing is aligned or padded. A file has at most 4 GiB. It begins
with `OBUF` and the offset of the root table. An offset is a u32, counted from the start of the
file, and an optional one is 0 if it's absent.

An object has a tag (a u16 kind and a u16 detail), the u32 size of its body, and the body.

| Object | Kind | Detail | Body |
|-|-|-|-|
| String | 0x53 (`S`) | 0 | UTF-8 |
| List | 0x4C (`L`) | Its scalar's code, or 0 for offsets | A whole number of items |
| Table | 0x54 (`T`) | Its number, from 0 to 65535 | Its fields in the schema's order: all of them, or those before an added one |

A scalar is stored in place, and a bool is 0 or 1. Any other field or item is an offset.

## What's proved and what's only tested
In short, it's proved that the checker accepts just the files that meet the rules under What's
checked, that the depth and the expanded size that it calculates are exact, and that the problem it
finds in a rejected file is really there. It's also proved that OUT is safe and has FILE's data, and
that a compatible schema accepts every older file, given a large enough `--max-size`.

Reading a schema's text, wording the messages, deciding which OUT to refuse, replacing OUT whole and
the program's speed are only tested.

To check the proofs, run `stet prove --thorough`. To run the tests, run
`stet test --thorough --scripts`.

### Proved
A file is **safe** if it meets the rules under What's checked. The following is proved for every
file, every schema and any limits. A schema here is what the parser made of its text, and the parser
is mostly only tested, as the last list says.

**The checker**
- It accepts every safe file, and no other.
- An accepted file's depth and expanded size are exact, so no overflow can let a file pass. The
  size counts missing fields, so leaving them out can't either.
- A missing field is never followed or tested, whatever bytes come after its table.
- It ends, and never examines an object twice as the same type.
- A rejection's path leads to the object that it names, and that object really has the problem, with
  the numbers that are given. A cycle's other path leads to the same object, and an overlap's other
  object was met earlier and shares a byte with it.
- No object that's met earlier, going depth first, has a problem, and no limit is passed earlier.
  The path never goes around a cycle, whatever types are claimed along it.
- A default never changes whether a file is accepted, or its depth or expanded size. A reason for
  rejecting it that's true with one default is true with any other.

**The verdict on a file**
- Without `--full-path`, it has at most 250 bytes plus 82 times the length of the schema's longest
  name, taking that as at least 20.
- A shortened path keeps its first 20 steps and its last 20, and rightly counts those between them.
  A path of up to 40 steps loses none, and nor does any with `--full-path`. Putting the steps into
  words is only tested.

**The writer**
- The output has one copy of each reachable object, changed only in its offsets, which lead to the
  copies, and in storing its missing fields. They're in the standard order with nothing else. It's
  never larger than the expanded size, nor than the input if no field was missing.
- In the output, every missing field holds its default, and every stored number or bool holds what
  the input stored.
- It gives no output only if that would pass 4 GiB.
- The output is safe, and has the input's depth and expanded size. So a service needn't check OUT
  again under the same schema, or under that schema with every `+` and default taken out. OUT may
  be larger than `--max-file-size`, though.
- Two accepted files give the same output if they differ only in where they keep their objects, in
  bytes that can't be reached, or in whether fields are missing or stored as their defaults.

**The comparer**
- It finds nothing if and only if the schemas follow the rules under Comparing.
- Then every file that's safe under OLD is safe under NEW, apart from its expanded size, and has the
  same depth. Each of OLD's fields is read from the same bytes as the same type of value, or is
  missing and has the same default. Each new field is missing.

**The command** exits with 0 only if it has checked and accepted FILE, its only argument asked for
help, or its first was `--compare` and the schemas are compatible. No file or schema makes it panic,
unless memory runs out.

With `--compare`, if it exits with 0 or 1, it has saved nothing, and has printed the comparer's
verdict on OLD and NEW. That's `compatible` just when the code is 0.

Without `--compare`, once its options have been read:
- It exits with 0 only if the bytes that it read from FILE are safe under the schema that it read
  from SCHEMA and the limits in the options, and any OUT but `/dev/null` was saved.
- A file that's larger than `--max-file-size` is never accepted or written.
- It exits with 1 only if the bytes aren't safe, or there were more than `--max-file-size` or 4 GiB,
  and then it saves nothing.
- If it exits with 0 or 1, all that it prints on standard output is the verdict from that check.
- Otherwise it exits with 2, and only if it found two paths to be the same file, OUT or the schema
  is refused, OUT would pass 4 GiB, or a read or a write failed. If it's the verdict that couldn't
  be printed, OUT may already have been saved.
- If OUT would pass 4 GiB, it exits with 2, saves nothing and prints no verdict.
- It saves no file but OUT, and only ever the writer's output for a FILE that's safe. It changes
  files only by the library's save in an open folder, which follows no link, never writes in place,
  and may remove a temporary file.

**In a parsed schema,** the root is a table, no two tables have the same number, and each table's
fields are packed and share no byte. An added string, list or table is optional, and each default
is a value that its field's type holds.

The proofs stop at Stet's library. They take its word for what the options are, what a read returns,
whether a read passed its limit, which folder and name a path has, and what a save does.

The proofs' terms are defined in src/, separately from the code that they judge: safety.stet (a safe
file), rejections.stet (a true rejection), order.stet (the standard order), copies.stet (the same
data), layout.stet (schemas with the same fields), strict.stet (a schema without its `+` marks),
defaults.stet (a schema with other defaults), compatibility.stet (a compatible schema) and
main_terms.stet (what the command read, printed and saved).

### Only tested
The following are tested and not proved:
- That a valid schema is parsed into the types, `+` marks and defaults that its text gives, and that
  the scalars have the codes and sizes above. Files of generated schemas are compared with a model
  that really unpacks them.
- That a bad schema is refused, and with what message. That includes a bad default, a field with no
  `+` after an added one, and a line break in a comment that would hide a field.
- That the verdict's line says what the checker found: its words, its numbers and the names in a
  path. The count of objects is only tested too.
- Which problem is named, if one object has several. Neither that nor the words depend on a default.
- Which lines `--compare` prints for incompatible schemas, and their order. Random edits of
  generated schemas are compared with a model.
- The options' names and defaults, that a bad one exits with 2, and that the help is printed.
- Telling whether SCHEMA and FILE are the same, whether OUT is `/dev/null`, and which OUT is
  refused, and when.
- That no other file changes, whenever a link appears at OUT or among its folders, and that an input
  is never removed as a temporary file.
- That OUT is replaced whole or not at all, even if the power fails.
- How long a large or hostile file takes, and that an endless stream is rejected promptly.

## Time and memory
Time and memory both grow with the file's size and the number of types claimed for each object, and
neither grows with the expanded size, except that OUT holds the missing fields. The file is read
whole, and OUT is built whole before it's saved. Checking and writing 4 GiB that's one string took
22 s and 8 GiB of memory. Tiny objects cost the most: a chain of 12-byte tables takes ten times its
size in memory, and took 4 s at 96 MB and 54 s at 1 GiB. A schema with many types of nested list can
cost far more: a 24 MB file whose empty lists were each claimed as dozens of types took 30 s and
5 GiB.

There's no option for memory. A service bounds it by setting both size limits:
- `--max-file-size` bounds the bytes that are held: the file, and a few bits for each of its bytes.
  It doesn't bound OUT: a file of 120 KB that left out large tables took 800 MB to write. Allow 3
  times this limit.
- `--max-size` bounds what's kept about objects, since each type that's claimed for an object adds
  to the expanded size. It also bounds OUT, which is never larger than the expanded size or 4 GiB.
  Allow 15 times this limit, which includes OUT.

So `--max-file-size 10000000 --max-size 20000000` needs at most about 330 MB of resident memory.
Neither limit is enough alone: unreachable bytes don't count toward `--max-size`, and a small file
can claim many types or leave out many fields. These factors are measured, with some room to spare,
and not proved. They leave out the schema, and `--full-path`, whose verdict can be many times the
file's size.
