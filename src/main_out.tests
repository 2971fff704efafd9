// Tests what the command writes to OUT, which OUT it refuses, and that no other file is harmed.
import file_details
import io
import sim
import server/scenarios {
  CommandResult, check_all_or_nothing, main_host, read_file, read_file_bytes, run_command,
  start_command, write_file,
}
import ./builder { Builder }
import ./main { folders, nodes, shared_file, shared_verdict, trouble, with_tool }

const not_ordinary = "--out has to be an ordinary file or /dev/null"
const removable_input = "an input is named like the temporary files that writing --out may remove"

const most_file_operations = 80

// Replaces whatever has that name.
fn make_link(target: Path, at: Path) {
  main_host().run_function(() => {
    io.remove(at) catch e { panic("{e}") }
    file_details.make_symlink(target, at) catch e { panic("{e}") }
  })
}

// Runs the command, and calls `meddle` just before one of its file operations, trying each in turn.
fn run_with_meddler(arguments: Str, meddle: concurrent fn()) -> CommandResult {
  operation = each(1..=most_file_operations)
  (result, meddled) =
    sim.pause_at_file_operation(operation, 1m, () => run_command(arguments), _ => meddle())

  if operation == most_file_operations { expect meddled is none }  // So none was left out.
  result
}

fn expect_others_unchanged() {
  expect read_file_bytes("schema") == folders and read_file_bytes("shared") == shared_file
  expect read_file("nodes") == nodes and read_file("missing") is none
}

test "an accepted file is written in the standard order, and writing that changes nothing"
    with scenarios {
  with_tool(() => {
    expect run_command("schema shared -o once") == CommandResult { stdout: shared_verdict }
    expect run_command("schema once -o twice") == CommandResult { stdout: shared_verdict }
    expect run_command("schema - -o piped", input: shared_file).stdout == shared_verdict
    once = read_file_bytes("once") else panic("nothing was written")
    expect once.size == shared_file.size - "junk".size and read_file_bytes("twice") == once
    expect read_file_bytes("piped") == once
  })
}

test "a rejected file isn't written" with scenarios {
  with_tool(() => {
    write_file("old", "kept")
    expect run_command("schema bomb -o old").exit_code == 1 and read_file("old") == "kept"
    expect run_command("schema cycle -o new").exit_code == 1 and read_file("new") is none
  })
}

test "an output that can't be written gives no verdict" with scenarios {
  with_tool(() => {
    expect run_command("schema shared -o ./shared") == trouble("--out is one of the inputs")
    expect run_command("schema shared -o schema") == trouble("--out is one of the inputs")
    expect run_command("schema shared -o no/out") == trouble("\"no/out\": no such file or folder")
  })
}

test "an output that would pass 4 GiB isn't written, and gives no verdict" with scenarios {
  with_tool(() => {
    fields = List.filled_by(1 << 14, i => "+f{i}: u64").join(" ")
    write_file("wide", "table All = 1 \{ all: [Wide] } table Wide = 2 \{ {fields} } root All")
    var built = Builder {}, tables = List<u32>()
    for _ in 0..1 << 15 { tables.push(built.table(2, [])) }
    write_file("empty", built.with_root(built.table(1, [built.list(tables)])))
    write_file("old", "kept")
    expect run_command("wide empty --max-size 5000000000").stdout
      == "accepted: depth 3, expanded size 4295360540 bytes, 32770 objects\n"
    expect run_command("wide empty --max-size 5000000000 -o old")
      == trouble("OUT would be larger than the 4 GiB that the format allows")
    expect run_command("wide empty -o old").exit_code == 1 and read_file("old") == "kept"
  })
}

test "whatever fails, the output is the old file or the whole new one" with scenarios {
  with_tool(() => {
    write_file("out", "old")
    check_all_or_nothing("schema shared -o out")
  })
}

test "a link at OUT is refused before FILE is read" with scenarios {
  with_tool(() => {
    targets: List<Path> = ["nodes", "missing", "out", ".", "/dev/null"]
    make_link(targets[each(0..targets.size)], at: "out")
    process = start_command("schema - -o out")
    expect process.wait_for_exit(1m) == 2 and process.stdout() == ""
    expect process.stderr() == trouble(not_ordinary).stderr
    expect read_file("nodes") == nodes and read_file("missing") is none
  })
}

test "a link that's put at OUT while FILE arrives doesn't overwrite the schema" with scenarios {
  with_tool(() => {
    process = start_command("schema - -o out")
    expect process.wait_for_exit(1m) is none
    make_link("schema", at: "out")
    process.type_bytes(shared_file)
    process.close_input()
    expect process.wait_for_exit(1m) == 2 and process.stdout() == ""
    expect process.stderr() == trouble(not_ordinary).stderr
    expect read_file_bytes("schema") == folders
  })
}

test "however late a link is put at OUT, no other file changes" with scenarios {
  with_tool(() => {
    if each(false, true) { write_file("out", "old") }
    targets: List<Path> = ["schema", "shared", "nodes", "missing"]
    target = each(0..targets.size)
    result = run_with_meddler("schema shared -o out", () => make_link(targets[target], at: "out"))
    expect_others_unchanged()
    expect result == CommandResult { stdout: shared_verdict }
      or result == trouble(not_ordinary)
      or (target < 2 and result == trouble("--out is one of the inputs"))
  })
}

test "however late OUT's folder is made a link to the inputs', they don't change" with scenarios {
  with_tool(() => {
    write_file("elsewhere/other", "")
    make_link("elsewhere", at: "folder")
    arguments = "schema shared -o folder/{each("schema", "shared")}"
    result = run_with_meddler(arguments, () => make_link(".", at: "folder"))
    expect_others_unchanged()
    expect result == CommandResult { stdout: shared_verdict }
      or result == trouble("--out is one of the inputs")
  })
}

test "an input isn't mistaken for a temporary file of OUT's, and removed" with scenarios {
  with_tool(() => {
    name = ".out.19f79b1921bbcfff.saving~"
    (contents, inputs) = each((shared_file, "schema {name}"), (folders, "{name} shared"))
    write_file(name, contents)
    result = run_command("{inputs} -o out")
    expect read_file_bytes(name) == contents and read_file("out") is none
    expect result == trouble(removable_input)
    expect run_command(inputs) == CommandResult { stdout: shared_verdict }
  })
}

test "of several reasons to refuse a run, the first one wins" with scenarios {
  with_tool(() => {
    temporary = ".out.19f79b1921bbcfff.saving~"
    write_file(temporary, shared_file)
    write_file("typo", "root Job\n")
    make_link("shared", at: "link")
    make_link("loop", at: "loop")
    for (arguments, message) in [
      ("shared shared -o link", "SCHEMA and FILE are the same file or stream"),
      ("{temporary} shared -o link", "--out is one of the inputs"),
      ("{temporary} nodes -o link", not_ordinary),
      ("{temporary} nodes -o loop", not_ordinary),
      ("loop shared -o link", not_ordinary),
      ("{temporary} loop -o out", removable_input),
      ("typo {temporary} -o out", removable_input),
      ("typo shared -o .", not_ordinary),
      ("typo missing -o no/out", "typo:1:6: there is no type called Job"),
    ] {
      expect run_command(arguments) == trouble(message)
    }
  })
}
