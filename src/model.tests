// Compares the checker and the writer with a plain model, which really unpacks each file. The model
// follows README.md, has its schema written into it, and calls none of the program's code.
import codec
import random { Rng }
import ./builder { Builder, schema_of, words }
import ./checker { Limits, Problem }
import ./writer

const schema_text = """
  table Node = 1 \{
    name: string, next: Node?, nodes: [Node]?, maybe: [Node?]?, names: [string]?, numbers: [u16]?
    flag: bool
  }
  root Node
  """

table Type | kind: u8 | detail: u16 {
  node     | 'T'      | 1
  string   | 'S'      | 0
  nodes    | 'L'      | 0
  maybe    | 'L'      | 0
  names    | 'L'      | 0
  numbers  | 'L'      | 4
}

// The type of each offset at the start of a body, and whether it's optional.
fn offsets_in(type: Type, item_count: Size) -> List<(Type, Bool)> {
  match type {
    :node => [
      (:string, false),
      (:node, true),
      (:nodes, true),
      (:maybe, true),
      (:names, true),
      (:numbers, true),
    ]
    :nodes => List.filled(item_count, (Type.node, false))
    :maybe => List.filled(item_count, (Type.node, true))
    :names => List.filled(item_count, (Type.string, false))
    :string | :numbers => []
  }
}

// Everything that's met in unpacking a file. The contents leave out where each object was.
type Unpacked {
  size: Int = 8,
  depth: Int = 0,
  extents: Set<(Int, Int)> = Set(),
  contents: Text = "",
}

type Unsafe {}

fn Unpacked.add(edit self, file: [u8], at: Int, type: Type, ancestors: [Int]) fails Unsafe {
  body_size = file.le32(at + 4) else fail Unsafe {}
  body = file.slice(at + 8, at + 8 + body_size) else fail Unsafe {}
  is_valid = match type {
    :node => body.size == 25 and body[24] <= 1
    :string => body.utf8() is not none
    :nodes | :maybe | :names => body.size % 4 == 0
    :numbers => body.size % 2 == 0
  }

  has_tag = file.le16(at) == u16(type.kind) and file.le16(at + 2) == type.detail
  if at < 8 or not has_tag or not is_valid or ancestors.has(at) { fail Unsafe {} }

  @size += 8 + body.size
  @depth = max(@depth, ancestors.size + 1)
  offsets = offsets_in(type, body.size / 4)
  @contents.add("({type.name} {codec.hex(body[4 * offsets.size..])}")
  for i, (child_type, is_optional) in offsets {
    child = body.load_le32(4 * i)
    if child == 0 and is_optional {
      @contents.add(" none")
    } else {
      @add(file, child, child_type, ancestors + [at])
    }
  }

  @contents.add(")")
  @extents.add((at, at + 8 + body.size))  // So they're listed in the standard order.
}

fn unpack(file: [u8]) -> Unpacked? {
  if not file.starts_with("OBUF") { return none }
  var unpacked = Unpacked {}
  unpacked.add(file, try file.le32(4), :node, []) catch _ { return none }
  for a in unpacked.extents {
    if unpacked.extents.any(b => a != b and a.0 < b.1 and b.0 < a.1) { return none }
  }

  unpacked
}

// An object that hasn't been given a place. Its children are earlier Drafts, and the root is last.
data Draft { type: Type, children: List<Int?>, scalars: List<u8> }

fn draw(edit rng: Rng, edit drafts: List<Draft>, type: Type, levels: Int) -> Int {
  // A list of offsets may be shared under another type, if its items suit that.
  shareable = List.filled_by(drafts.size, i => i).filter(i => {
    draft = drafts[i]
    draft.type == type
      or (draft.type is :nodes and type is :maybe)
      or (draft.type.kind == 'L'
        and draft.type.detail == type.detail
        and type.kind == 'L'
        and draft.children.is_empty())
  })

  if rng.chance(0.4) and rng.choice(shareable) is some(index) { return index }

  var children = List<Int?>()
  for (child_type, is_optional) in offsets_in(type, if levels > 0 { rng.below(3) } else { 0 }) {
    is_absent = is_optional and (levels <= 0 or rng.chance(0.5))
    children.push(
      if is_absent { none } else { draw(edit rng, edit drafts, child_type, levels - 1) }
    )
  }

  scalars: List<u8> = match type {
    :node => [u8(rng.below(2))]
    :string => copy ["", "é", "abc"][rng.below(3)].bytes
    :numbers => rng.bytes(2 * rng.below(3))
    :nodes | :maybe | :names => []
  }

  drafts.push(Draft { type, children, scalars })
  drafts.size - 1
}

fn draw_file(edit rng: Rng) -> List<Draft> {
  var drafts = List<Draft>()
  _ = draw(edit rng, edit drafts, :node, 4)
  drafts
}

data Placed { file: List<u8>, starts: List<u32>, offset_positions: List<Int> }

// Lays the objects out in a random order, with random bytes between some of them.
fn place(edit rng: Rng, drafts: [Draft]) -> Placed {
  var order = List.filled_by(drafts.size, i => i)
  rng.shuffle(edit order)
  var built = Builder {}, starts = List.filled(drafts.size, u32(0))
  for index in order {
    draft = drafts[index]
    if rng.chance(0.2) { built.bytes.extend(rng.bytes(3)) }
    body = concat([words(draft.children.map(_ => u32(0))), draft.scalars])
    starts[index] = built.object(draft.type.kind, draft.type.detail, body)
  }

  var file = built.with_root(starts[drafts.size - 1]), offset_positions: List<Int> = [4]
  for index, draft in drafts {
    for i, child in draft.children {
      position = Int(starts[index]) + 8 + 4 * i
      offset_positions.push(position)
      if child is some(target) { file.store_le32(position, starts[target]) }
    }
  }

  Placed { file, starts, offset_positions }
}

fn damage(edit rng: Rng, placed: Placed) -> List<u8> {
  var file = copy placed.file
  for _ in 0..rng.below(3) {
    start = placed.starts[rng.below(placed.starts.size)]
    match rng.below(4) {
      0 | 1 =>
        file.store_le32(placed.offset_positions[rng.below(placed.offset_positions.size)], start)
      2 => file[start + 4] +%= u8(rng.between(1, 4))
      else => file[rng.below(file.size)] = u8(rng.below(256))
    }
  }

  file
}

// Returns the name of the verdict.
fn expect_agreement(file: [u8], limits: Limits) -> Text {
  schema = schema_of(schema_text)
  unpacked = unpack(file)
  is_safe = unpacked is some(it) and it.size <= limits.max_size and it.depth <= limits.max_depth
  accepted = checker.check(schema, file, limits) catch rejection {
    expect not is_safe
    :bad_object(path, target, problem) = rejection else return "bad_header"

    // In this schema, an offset's slot is also its position in the body, in words.
    var at = file.load_le32(4)
    for step in path { at = file.load_le32(Int(at) + 8 + 4 * step.slot) }
    expect at == target.at
    return "{problem}".cut('(').0
  }

  expect is_safe
  model = unpacked else never
  expect accepted.expanded_size == model.size and accepted.depth == model.depth
  expect accepted.object_count == model.extents.size

  output = writer.in_standard_order(accepted)
  written = unpack(output) else panic("the output isn't safe")
  expect written.contents == model.contents and written.extents.size == model.extents.size
  expect written.extents.keys().is_sorted()
  expect output.size == 8 + model.extents.keys().sum(((start, end)) => end - start)
  "accepted"
}

const no_limits = Limits { max_size: Int.max_value(), max_depth: Int.max_value() }

fn try_damaged_file(seed: u64) -> Text {
  var rng = random.new(seed)
  placed = place(edit rng, draw_file(edit rng))
  whole = unpack(placed.file) else panic("a file is safe until it's damaged")
  limits = if rng.chance(0.7) {
    no_limits
  } else {
    Limits {
      max_size: whole.size + rng.between(-1, 1),
      max_depth: whole.depth + rng.between(-1, 1),
    }
  }

  expect_agreement(damage(edit rng, placed), limits)
}

test "the checker and the writer agree with the model" (seed: u64) { _ = try_damaged_file(seed) }

test "the damaged files meet every kind of verdict" {
  verdicts = Set.of(List.filled_by(1000, seed => try_damaged_file(u64(seed))))
  expect verdicts.keys().sorted()
    == ["accepted", "bad_header", "cycle", "defect", "overlap", "too_deep", "too_large"]
}

test "the output doesn't depend on where the input kept its objects" (seed: u64) {
  var rng = random.new(seed)
  schema = schema_of(schema_text)
  drafts = draw_file(edit rng)
  (first, second) = (place(edit rng, drafts).file, place(edit rng, drafts).file)
  output = writer.in_standard_order(checker.check(schema, first, no_limits))
  expect writer.in_standard_order(checker.check(schema, second, no_limits)) == output
  expect writer.in_standard_order(checker.check(schema, output, no_limits)) == output
}
