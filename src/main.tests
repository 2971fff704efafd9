// Runs the real main on a simulated machine, and tests its verdicts. The other main_*.tests files
// use the samples and helpers here.
import server/scenarios { CommandResult, run_command, start_command, write_file }
import ./builder { Builder, words }

pub const folders: [u8] = embed "../samples/folders.schema"
pub const shared_file: [u8] = embed "../samples/shared.obuf"
const bomb: [u8] = embed "../samples/bomb.obuf"
const cycle: [u8] = embed "../samples/cycle.obuf"

pub const shared_verdict = "accepted: depth 4, expanded size 142 bytes, 6 objects\n"

pub const nodes = "table Node = 1 \{ next: Node? }\nroot Node\n"

// Each Node leads to the one after it, and has `rest` for its other fields. There are gaps, so that
// every byte is ASCII.
pub fn chain(count: Int, last_next: u32, rest: [u8] = []) -> List<u8> {
  var built = Builder {}
  for number in 1..=count {
    end = built.next() + 12 + u32(rest.size)
    next = if end % 256 < 128 { end } else { (end / 256 + 1) * 256 }
    _ = built.object('T', 1, concat([
      words([if number == count { last_next } else { next }]),
      rest,
    ]))
    if number < count { built.bytes.grow_to(next, '.') }
  }

  built.with_root(8)
}

// Runs a scene on a machine that has the samples as files.
pub fn with_tool(scene: fn()) {
  scenarios.run(main, autostart: false, () => {
    write_file("schema", folders)
    write_file("shared", shared_file)
    write_file("bomb", bomb)
    write_file("cycle", cycle)
    write_file("nodes", nodes)
    scene()
  })
}

pub fn rejected(reason: Str) -> CommandResult {
  CommandResult { exit_code: 1, stdout: "rejected: {reason}\n" }
}

pub fn trouble(message: Str) -> CommandResult {
  CommandResult { exit_code: 2, stderr: "obuf: {message}\n" }
}

test "a file is read by name or from standard input" with scenarios {
  with_tool(() => {
    expect run_command("schema shared") == CommandResult { stdout: shared_verdict }
    expect run_command("schema -", input: shared_file) == CommandResult { stdout: shared_verdict }
  })
}

test "a rejected file exits with 1" with scenarios {
  with_tool(() => {
    expect run_command("schema -") == rejected("Folder: the file is too short to have a header")
    expect run_command("schema cycle") == rejected(
      "Folder.folders[0]: the object at byte 29 contains itself, since it's also Folder"
    )
  })
}

test "objects that overlap are rejected, and so is a list that's claimed as the wrong type"
    with scenarios {
  with_tool(() => {
    var nested = Builder {}
    outer = nested.string(concat(["S", [0, 0, 0, 1, 0, 0, 0], "x"]))
    write_file("strings", `table A = 1 { a: string, b: string } root A`)
    expect run_command("strings -", input: nested.with_root(nested.table(1, [outer, outer + 8])))
      == rejected("A.b: the object at byte 16 overlaps the one at byte 8")

    var disguised = Builder {}
    list = disguised.list([disguised.table(2, [])])
    write_file("lists", `table A = 1 { a: [B], b: [C] } table B = 2 {} table C = 3 {} root A`)
    expect run_command("lists -", input: disguised.with_root(disguised.table(1, [list, list])))
      == rejected("A.b[0]: expected table C at byte 8, but found table B")
  })
}

test "a verdict that can't be delivered isn't reported as a success" with scenarios {
  with_tool(() => {
    process = start_command(each("schema shared", "--compare schema schema"))
    process.close_output()
    expect process.wait_for_exit(1m) == 2
  })
}
