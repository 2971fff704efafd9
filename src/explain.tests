import random { Rng }
import ./builder { Builder, file_with_body, grown_schema, schema_of, words }
import ./checker { Amount, Limits }
import ./checking { verdict_on }

const folders = """
  table Folder = 1 \{ name: string, files: [File]?, next: Folder? }
  table File = 2 \{ is_hidden: bool, marks: [bool]? }
  root Folder
  """

const roomy = Limits { max_size: 1000, max_depth: 10 }

fn verdict(file: [u8], limits: Limits = roomy) -> Text {
  verdict_on(schema_of(folders), file, limits)
}

// The name is at byte 8, the marks at 17, the File at 27, the list at 40 and the root at 56.
fn sample() -> List<u8> {
  var built = Builder {}
  name = built.string("a")
  marks = built.object('L', 1, [1, 0])
  file = built.object('T', 2, concat([[0], words([marks])]))
  built.with_root(built.table(1, [name, built.list([file, file]), 0]))
}

fn verdict_with(position: Size, byte: u8) -> Text {
  var file = sample()
  file[position] = byte
  verdict(file)
}

test "an accepted file" {
  expect verdict(sample()) == "accepted: depth 4, expanded size 99 bytes, 5 objects"
}

test "a count of one is singular" {
  expect verdict_on(schema_of(`table A = 1 {} root A`), file_with_body([]), roomy)
    == "accepted: depth 1, expanded size 16 bytes, 1 object"
  expect verdict(sample(), Limits { ..roomy, max_size: 1 }).ends_with("past the limit of 1 byte")
}

test "a bad header" {
  expect verdict([]) == "rejected: Folder: the file is too short to have a header"
  expect verdict_with(0, 'X') == "rejected: Folder: the file doesn't begin with OBUF"
  expect rejection(schema_of(folders), :bad_header(:past_format_limit), :shortened)
    == "rejected: Folder: the file is larger than the 4 GiB that the format allows"
}

test "a bad offset" {
  expect verdict_with(4, 0) == "rejected: Folder: expected table Folder, but the offset is 0"
  expect verdict_with(64, 4) == "rejected: Folder.name: the offset 4 points into the file's header"
  expect verdict_with(52, 69)
    == "rejected: Folder.files[1]: the offset 69 leaves no room for an object before the end of the file"
  expect verdict_with(12, 61)
    == "rejected: Folder.name: the object at byte 8 runs to byte 77, past the end of the file"
}

test "a disguised object" {
  expect verdict_with(72, 27)
    == "rejected: Folder.next: expected table Folder at byte 27, but found table File"
  expect verdict_with(68, 17)
    == "rejected: Folder.files: expected a list of offsets at byte 17, but found a list of bool"
  expect verdict_with(29, 9)
    == "rejected: Folder.files[0]: expected table File at byte 27, but found table number 9"
  expect verdict_with(64, 9)
    == "rejected: Folder.name: expected a string at byte 9, but found no known tag"
}

test "a bad body" {
  expect verdict_with(16, 0xff) == "rejected: Folder.name: the string at byte 8 isn't UTF-8"
  expect verdict_with(31, 4)
    == "rejected: Folder.files[0]: the table at byte 27 has a body of 4 bytes, but its fields take 5"
  expect verdict_with(44, 7)
    == "rejected: Folder.files: the list at byte 40 has a body of 7 bytes, but each item takes 4"
  expect verdict_with(35, 2)
    == "rejected: Folder.files[0].is_hidden: expected 0 or 1 in the object at byte 27, but found 2"
  expect verdict_with(26, 3)
    == "rejected: Folder.files[0].marks[1]: expected 0 or 1 in the object at byte 17, but found 3"
}

// The table is at byte 8, and its name comes straight after it.
fn verdict_on_length(body_size: Size) -> Text {
  var built = Builder {}
  body = concat([words([u32(16 + body_size)]), List.filled(body_size, u8(0))])
  root = built.object('T', 2, body[..body_size])
  _ = built.string("a")
  verdict_on(schema_of(grown_schema), built.with_root(root), roomy)
}

test "a table with added fields may only end just before one, or after the last" {
  for size in [4, 5, 9] {
    expect verdict_on_length(size) == "accepted: depth 2, expanded size 34 bytes, 2 objects"
  }

  for (size, ending) in [
    (0, "0 bytes, but its fields take at least 4"),
    (1, "1 byte, but its fields take at least 4"),
    (3, "3 bytes, but its fields take at least 4"),
    (6, "6 bytes, which ends inside owner"),
    (8, "8 bytes, which ends inside owner"),
    (10, "10 bytes, but its fields take 9"),
  ] {
    expect verdict_on_length(size) == "rejected: File: the table at byte 8 has a body of {ending}"
  }
}

test "a cycle and an overlap" {
  expect verdict_with(72, 56)
    == "rejected: Folder.next: the object at byte 56 contains itself, since it's also Folder"
  expect verdict_with(12, 2)
    == "rejected: Folder.files[0].marks: the object at byte 17 overlaps the one at byte 8"
}

test "the limits" {
  expect verdict(sample(), Limits { ..roomy, max_size: 98 })
    == "rejected: Folder.files[1]: the object at byte 27 takes the expanded size past the limit of 98 bytes"
  expect verdict(sample(), Limits { ..roomy, max_depth: 3 })
    == "rejected: Folder.files[0].marks: the object at byte 17 takes the depth past the limit of 3"
}

test "every file that's one byte away from the sample gets a verdict of one line" {
  for position in 0..sample().size {
    expect verdict(sample()[..position]).starts_with("rejected: Folder")
    for byte in 0..256 { expect not verdict_with(position, u8(byte)).has('\n') }
  }
}

const turns = `table Node = 1 { left: Node?, right: Node?, more: [Node?]?, on: bool } root Node`

// The steps of a path that takes random turns, and each Node on it with the number of steps there.
data Trail { built: Builder = Builder {}, steps: List<Text> = [], nodes: List<(u32, Int)> = [] }

fn Trail.add_node(edit self, offsets: [u32], on: u8) {
  at = @built.object('T', 1, concat([words(offsets), [on]]))
  @nodes.push((at, @steps.size))
}

// The trail leads to whatever Node is added next.
fn draw_trail(edit rng: Rng, length: Int) -> Trail {
  var trail = Trail {}
  while trail.steps.size < length {
    next = trail.built.next() + 21
    turn = rng.below(if trail.steps.size + 1 < length { 3 } else { 2 })
    trail.add_node(List.filled_by(3, i => if i == turn { next } else { 0 }), 0)
    trail.steps.push([".left", ".right", ".more"][turn])
    if turn == 2 {
      index = rng.below(12)
      _ = trail.built.list(List.filled(index, u32(0)) + [next + u32(12 + 4 * index)])
      trail.steps.push("[{index}]")
    }
  }

  trail
}

// This follows README.md.
fn expected_path(steps: [Text], style: PathStyle) -> Text {
  if style is :full or steps.size <= 40 { return "Node" + steps.join("") }
  gap = if steps.size == 41 { "(1 step omitted)" } else { "({steps.size - 40} steps omitted)" }
  "Node" + steps[..20].join("") + gap + steps[steps.size - 20..].join("")
}

fn Trail.verdict(self, style: PathStyle, max_depth: Amount = 9999) -> Text {
  verdict_on(schema_of(turns), @built.with_root(8), Limits { max_size: 1 << 30, max_depth }, style)
}

test "a path of any length is shortened by the rule, and a bad bool's last step counts" {
  (length, style) = (each(each(0..60), 1040), each(PathStyle.all))
  var rng = random.new(u64(length))
  var trail = draw_trail(edit rng, length)
  at = trail.built.next()
  trail.add_node([0, 0, 0], 2)
  expect trail.verdict(style)
    == "rejected: {expected_path(trail.steps + [".on"], style)}: expected 0 or 1 in the object at byte {at}, but found 2"

  trail.built.bytes[Int(at) + 20] = 1
  expect trail.verdict(style, max_depth: length)
    == "rejected: {expected_path(trail.steps, style)}: the object at byte {at} takes the depth past the limit of {length}"
}

test "a cycle's two paths are each shortened" (seed: u64, style: PathStyle) {
  var rng = random.new(seed)
  var trail = draw_trail(edit rng, rng.between(1, 90))
  (at, steps_there) = trail.nodes[rng.below(trail.nodes.size)]
  trail.add_node([at, 0, 0], 0)
  around = expected_path(trail.steps + [".left"], style)
  direct = expected_path(trail.steps[..steps_there], style)
  expect trail.verdict(style)
    == "rejected: {around}: the object at byte {at} contains itself, since it's also {direct}"
}
