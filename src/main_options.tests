// Tests the command's options, its help, and the mistakes that can be made in its arguments.
import server/scenarios { CommandResult, read_file, run_command, write_file }
import ./builder { doubling_pairs, pair_schema }
import ./main { chain, rejected, shared_verdict, trouble, with_tool }

fn nexts(count: Size) -> Text { ".next".repeat(count) }

test "the limits can be set, and the size limit is 1 GiB if it isn't" with scenarios {
  with_tool(() => {
    expect run_command("schema bomb") == rejected(
      "Folder.folders[0].folders[2]: the object at byte 493 takes the expanded size past the limit of 1073741824 bytes"
    )
    expect run_command("schema bomb --max-size 9223372036854775807").stdout
      == "accepted: depth 20, expanded size 37555555555 bytes, 20 objects\n"
    expect run_command("schema shared --max-size 142 --max-depth 4").stdout == shared_verdict
    expect run_command("schema shared --max-size 141").exit_code == 1
    expect run_command("schema shared --max-depth 3").exit_code == 1
  })
}

test "a file that shares at every level is accepted at exactly its limits" with scenarios {
  with_tool(() => {
    write_file("pairs", pair_schema)
    write_file("doubling", doubling_pairs(8))
    expect run_command("pairs doubling --max-size 4088 --max-depth 8 -o /dev/null")
      == CommandResult { stdout: "accepted: depth 8, expanded size 4088 bytes, 8 objects\n" }
    expect run_command("pairs doubling --max-depth 7") == rejected(
      "Pair{".left".repeat(7)}: the object at byte 8 takes the depth past the limit of 7"
    )
  })
}

test "the file's own size can be limited, and unreachable bytes count" with scenarios {
  with_tool(() => {
    (good, looped) = (concat([chain(1, 0), "spare"]), concat([chain(1, 8), "spare"]))
    write_file("good", good)
    write_file("looped", looped)
    for limit in [25, 26, (1 << 32) - 1, 1 << 32, Int.max_value()] {
      expect run_command("nodes good --max-file-size {limit}")
        == CommandResult { stdout: "accepted: depth 1, expanded size 20 bytes, 1 object\n" }
      expect run_command("nodes - --max-file-size {limit}", input: looped)
        == rejected("Node.next: the object at byte 8 contains itself, since it's also Node")
    }

    for (limit, amount) in [(24, "24 bytes"), (1, "1 byte"), (0, "0 bytes")] {
      for (name, input) in [("good", good), ("looped", good), ("-", good), ("-", looped)] {
        expect run_command("nodes {name} --max-file-size {limit} -o out", input)
          == rejected("Node: the file is larger than the limit of {amount}")
      }
    }

    expect read_file("out") is none
    expect run_command("nodes - --max-file-size 0")
      == rejected("Node: the file is too short to have a header")
  })
}

test "a long path is shortened, unless it's asked for whole" with scenarios {
  with_tool(() => {
    write_file("long", chain(45, last_next: 864))
    cycle_text = "the object at byte 864 contains itself, since it's also Node{nexts(40)}"
    expect run_command("nodes long")
      == rejected("Node{nexts(20)}(5 steps omitted){nexts(20)}: {cycle_text}")
    expect run_command("nodes long --full-path") == rejected("Node{nexts(45)}: {cycle_text}")

    write_file("switches", "table Node = 1 \{ next: Node?, on: bool }\nroot Node\n")
    var switches = chain(41, last_next: 0, rest: [1])
    switches[switches.size - 1] = 2
    write_file("bad_bool", switches)
    expect run_command("switches bad_bool") == rejected(
      "Node{nexts(20)}(1 step omitted){nexts(19)}.on: expected 0 or 1 in the object at byte 1024, but found 2"
    )
  })
}

test "a mistake of the operator's exits with 2, and gives no verdict" with scenarios {
  with_tool(() => {
    write_file("typo", "table A = 1 \{\n  name: strong\n}\nroot A\n")
    expect run_command("typo shared") == trouble("typo:2:9: there is no type called strong")
    expect run_command("schema x") == trouble("\"x\": no such file or folder")
    expect run_command("x shared") == trouble("\"x\": no such file or folder")
    for arguments in [
      "schema",
      "schema shared --max-size=-1",
      "schema shared --max-size 9223372036854775808",
      "schema shared --max-file-size=-1",
      "schema shared --max-file-size 9223372036854775808",
      "schema shared --max-file-size 1K",
    ] {
      result = run_command(arguments)
      expect result.exit_code == 2 and result.stdout == ""
    }
  })
}

test "an upload called -h is a bad option, unless it's marked as a file" with scenarios {
  with_tool(() => {
    write_file("-h", chain(1, last_next: 8))
    expect run_command("nodes -h")
      == trouble("-h or --help has to be the only argument (see --help)")
    expect run_command(each("nodes -- -h", "nodes ./-h"))
      == rejected("Node.next: the object at byte 8 contains itself, since it's also Node")
  })
}

test "help is only printed for the sole argument" with scenarios {
  with_tool(() => {
    help = each("-h", "--help")
    alone = run_command(help)
    expect alone.exit_code == 0 and alone.stdout.starts_with("usage: obuf") and alone.stderr == ""

    for others in ["-h", "''", "schema", "--max-size 9", "schema shared -o out"] {
      for arguments in ["{help} {others}", "{others} {help}"] {
        result = run_command(arguments)
        expect result.exit_code == 2 and result.stdout == "" and result.stderr.contains("--help")
      }
    }

    expect read_file("out") is none
  })
}

test "the schema can't be the file too" with scenarios {
  with_tool(() => {
    expect run_command(each("schema schema", "schema ./schema -o schema", "shared shared"))
      == trouble("SCHEMA and FILE are the same file or stream")
  })
}
