// Tests the command on schemas with added fields, defaults and comments.
import server/scenarios { CommandResult, read_file_bytes, run_command, write_file }
import ./builder { Builder, file_with_body, words }
import ./main { folders, rejected, trouble, with_tool }

const grown_folders = """
  table Folder = 1 \{ files: [File], +quota: u64 }
  table File = 2 \{ name: string, +is_hidden: bool, +owner: string? }
  root Folder
  """

// A Folder with no quota, and Files of all three lengths. The shortest is listed twice.
fn older_folder() -> List<u8> {
  var built = Builder {}
  root = built.table(1, [20])
  _ = built.list([44, 56, 69, 44])
  _ = built.table(2, [86])
  _ = built.object('T', 2, concat([words([86]), [1]]))
  _ = built.object('T', 2, concat([words([86]), [0], words([86])]))
  _ = built.string("a")
  built.with_root(root)
}

fn write_job(fields: Str, body: [u8]) {
  write_file("jobs", "table Job = 1 \{ {fields} }\nroot Job\n")
  write_file("job", file_with_body(body))
}

fn accepted_job(size: Int) -> CommandResult {
  CommandResult { stdout: "accepted: depth 1, expanded size {size} bytes, 1 object\n" }
}

test "an older file is brought up to date, and may grow past --max-file-size" with scenarios {
  with_tool(() => {
    write_file("grown", grown_folders)
    write_file("strict", grown_folders.replace("+", ""))
    write_file("older", older_folder())
    accepted = CommandResult { stdout: "accepted: depth 4, expanded size 165 bytes, 6 objects\n" }
    expect run_command("grown older -o out --max-size 165 --max-file-size 95") == accepted
    expect run_command("strict out --max-size 165 --max-file-size 112") == accepted
    expect read_file_bytes("out")?.size == 112
    expect run_command("grown older --max-size 164") == rejected(
      "Folder.files[3]: the object at byte 44 takes the expanded size past the limit of 164 bytes"
    )
  })
}

test "the shared sample is still accepted when File gains a field" with scenarios {
  with_tool(() => {
    write_file("grown", folders.replace("contents: [u8]", "contents: [u8], +owner: string?"))
    expect run_command("grown shared").stdout
      == "accepted: depth 4, expanded size 150 bytes, 6 objects\n"

    write_file("wrong", "table File = 2 \{ name: string, +owner: string }\nroot File\n")
    expect run_command("wrong shared")
      == trouble("wrong:1:33: owner has a +, so it has to be optional")
  })
}

test "OUT stores the defaults, so a schema without them finds them there" with scenarios {
  with_tool(() => {
    write_file("as_bools", `table Job = 1 { a: bool, b: bool, c: bool } root Job`)
    for (fields, body, problem) in [
      ("+is_on: bool = true, +tries: u8, +retries: u8 = 3", "", 3),
      ("+retries: u8 = 3, +nice: i16 = -512", "\0", 254),
    ] {
      write_job(fields, body)
      expect run_command("jobs job -o out") == accepted_job(19)
      expect run_command("as_bools out")
        == rejected("Job.c: expected 0 or 1 in the object at byte 8, but found {problem}")
    }

    write_job(
      "+most: u64 = 18446744073709551615, +least: i64 = -9223372036854775808, +is_on: bool = false",
      [],
    )
    write_file("strict", `table Job = 1 { most: u64, least: i64, is_on: bool } root Job`)
    expect run_command("jobs job -o out") == accepted_job(33)
    expect run_command("strict out") == accepted_job(33)
  })
}

test "a bad default exits with 2" with scenarios {
  with_tool(() => {
    write_job("+retries: u8 = 256", [])
    expect run_command("jobs job") == trouble("jobs:1:32: expected a default from 0 to 255")
    write_job("retries: u8 = 3", [1])
    expect run_command("jobs job")
      == trouble("jobs:1:17: retries has no +, so it can't have a default")
    write_job("+a: u8, b: u8 = 3", [])
    expect run_command("jobs job") == trouble(
      "jobs:1:25: b follows an added field, so it needs a + too, and can't have a default without one"
    )
  })
}

test "a comment that hides a line is a bad schema, with --compare too" with scenarios {
  with_tool(() => {
    write_job("+a: u8 # c{each("\r", "\u{2028}")}+b: u8 = 7\n", [])
    expect run_command(each("jobs job", "--compare nodes jobs", "--compare jobs nodes"))
      == trouble("jobs:1:27: a comment can't hold a line break other than LF or CR LF")
  })
}

test "a comment that hides a line is reported ahead of an earlier mistake" with scenarios {
  with_tool(() => {
    write_file("jobs", "table Job = 1 \{ +a: u8 = 256 }\nroot Job # c\rd\n")
    expect run_command("jobs shared")
      == trouble("jobs:2:13: a comment can't hold a line break other than LF or CR LF")
  })
}
