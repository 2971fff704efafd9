// Tests `obuf --compare OLD NEW`.
import server/scenarios { CommandResult, run_command, write_file }
import ./main { chain, rejected, trouble, with_tool }

test "a compatible schema exits with 0" with scenarios {
  with_tool(() => {
    write_file(
      "old",
      `
        table Folder = 1 { files: [File] }
        table File = 2 { name: string, +is_hidden: bool }
        table Unused = 3 { n: u8 }
        root Folder
        `,
    )
    write_file(
      "new",
      `
        table Entry = 2 { name: string?, +is_hidden: bool, +owner: User? }
        table User = 3 { name: string }
        table Dir = 1 { files: [Entry?], +quota: u64 }
        root Dir
        `,
    )
    expect run_command("--compare old {each("new", "old")}")
      == CommandResult { stdout: "compatible\n" }
    expect run_command("--compare new old") == CommandResult {
      exit_code: 1,
      stdout: "incompatible: Dir.files: type changed\nincompatible: Entry.name: type changed\nincompatible: User.name: removed\n",
    }
  })
}

test "an incompatible schema exits with 1, and gets a line for each table that breaks"
    with scenarios {
  with_tool(() => {
    write_file(
      "old",
      `
        table Top = 9 { a: A, b: [B], c: C?, d: D, e: E, g: G }
        table A = 5 { width: u32, height: u32 }
        table B = 4 { tags: [string?], n: u8 }
        table C = 3 { n: u8, +m: u8 }
        table D = 2 { n: u8, m: u8 }
        table E = 10 { n: u8 }
        table G = 1 { n: u8 }
        root Top
        `,
    )
    write_file(
      "new",
      `
        table Top = 9 { a: A, b: [B], c: C?, d: D, e: E, g: G }
        table A = 5 { height: u32, width: u32 }
        table B = 4 { tags: [string], n: u16 }
        table C = 3 { n: u8, m: u8 }
        table D = 2 { m: u8 }
        table E = 10 { n: u8, extra: u8 }
        table G = 7 { n: u8 }
        root Top
        `,
    )
    lines = """
      incompatible: G: removed
      incompatible: D.n: removed
      incompatible: C.m: needs +
      incompatible: B.tags: type changed
      incompatible: A.width: moved
      incompatible: Top.g: type changed
      incompatible: E.extra: needs +
      """
    expect run_command("--compare old new") == CommandResult { exit_code: 1, stdout: "{lines}\n" }
  })
}

test "adding a field with a default is compatible, but changing that default isn't" with scenarios {
  with_tool(() => {
    new = `table Job = 1 { name: string, +retries: u8 = 3, +is_on: bool = true } root Job`
    write_file("old", `table Job = 1 { name: string } root Job`)
    write_file("new", new)
    write_file("newer", new.replace("= 3", "= 5"))
    expect run_command("--compare old new") == CommandResult { stdout: "compatible\n" }
    expect run_command("--compare new newer")
      == CommandResult { exit_code: 1, stdout: "incompatible: Job.retries: default changed\n" }
  })
}

test "giving a default to an added field that had none is incompatible" with scenarios {
  with_tool(() => {
    write_file("old", `table Job = 1 { +retries: u8 } root Job`)
    write_file("new", `table Job = 1 { +retries: u8 = 3 } root Job`)
    expect run_command("--compare old new")
      == CommandResult { exit_code: 1, stdout: "incompatible: Job.retries: default changed\n" }
  })
}

test "--compare comes first, and takes just two schemas that can be read" with scenarios {
  with_tool(() => {
    write_file("typo", "root A")
    expect run_command(each("--compare nodes typo", "--compare typo x"))
      == trouble("typo:1:6: there is no type called A")
    expect run_command("--compare nodes x") == trouble("\"x\": no such file or folder")
    for arguments in [
      "--compare",
      "--compare nodes",
      "--compare nodes nodes nodes",
      "--compare -- nodes nodes",
      "--compare -- nodes",
      "--compare nodes -",
      "--compare nodes --compare",
      "--compare -h",
      "--compare nodes -h",
      "--compare --help nodes",
      "--compare nodes nodes -o out",
      "--compare nodes nodes --full-path",
      "--compare=nodes nodes",
      "nodes --compare nodes",
      "nodes nodes --compare",
      "nodes --compare",
      "schema shared --compare",
      "--full-path --compare nodes nodes",
    ] {
      result = run_command(arguments)
      expect result.exit_code == 2 and result.stdout == "" and result.stderr.starts_with("obuf: ")
    }

    expect run_command("nodes nodes --compare")
      == trouble("--compare has to come first, followed by just OLD and NEW")
  })
}

test "an upload called --compare is checked like any other, if it's marked as a file"
    with scenarios {
  with_tool(() => {
    write_file("--compare", chain(1, last_next: 8))
    expect run_command(each("nodes -- --compare", "nodes ./--compare"))
      == rejected("Node.next: the object at byte 8 contains itself, since it's also Node")
  })
}
