// Compares the checker and the writer with a plain model, which really unpacks each file. The model
// follows README.md, and calls none of the program's code.
import codec
import random { Rng }
import ./builder { Builder, schema_of }
import ./checker { Limits, Problem, Step }
import ./checking { no_limits, verdict_on }
import ./explain
import ./sketch { Sketch, Type, draw_sketch, one_table }
import ./writer

// Everything that's met in unpacking a file. The contents leave out where each object was.
type Unpacked {
  size: Int = 8,
  depth: Int = 0,
  extents: Set<(Int, Int)> = Set(),
  missing: Map<Int, Int> = Map(),  // how many bytes each object leaves out
  contents: Text = "",
}

type Unsafe {}

fn Unpacked.add(edit self, sketch: Sketch, file: [u8], at: Int, id: Int, ancestors: [Int])
    fails Unsafe {
  type = sketch.types[id]
  body_size = file.le32(at + 4) else fail Unsafe {}
  var body = copy (file.slice(at + 8, at + 8 + body_size) else fail Unsafe {})
  if type.lengths().has(body.size) { body.extend(type.default_body()[body_size..]) }
  slots = type.slots(body.size)
  is_valid = if type is :string {
    body.utf8() is not none
  } else {
    body.size == slots.sum(((_, slot)) => slot.width())
  }

  (kind, detail) = type.tag()
  has_tag = file.le16(at) == u16(kind) and file.le16(at + 2) == detail
  if at < 8 or not has_tag or not is_valid or ancestors.has(at) { fail Unsafe {} }

  @size += 8 + body.size
  @depth = max(@depth, ancestors.size + 1)
  @contents.add("({id}")
  if type is :string { @contents.add(" {codec.hex(body)}") }
  for (position, slot) in slots {
    match slot {
      :number(:bool) if body[position] > 1 => fail Unsafe {}
      :number(number) => @contents.add(" {codec.hex(body[position..position + number.width])}")
      :offset(_, true) if body.load_le32(position) == 0 => @contents.add(" none")
      :offset(child, _) => @add(sketch, file, body.load_le32(position), child, ancestors + [at])
    }
  }

  @contents.add(")")
  @missing[at] = body.size - body_size
  @extents.add((at, at + 8 + body_size))  // So they're listed in the standard order.
}

fn unpack(sketch: Sketch, file: [u8]) -> Unpacked? {
  if not file.starts_with("OBUF") { return none }
  var unpacked = Unpacked {}
  unpacked.add(sketch, file, try file.le32(4), 0, []) catch _ { return none }
  for a in unpacked.extents {
    if unpacked.extents.any(b => a != b and a.0 < b.1 and b.0 < a.1) { return none }
  }

  unpacked
}

// Returns a path's text, and the offset that it ends at.
fn follow(sketch: Sketch, file: [u8], path: [Step]) -> (Text, u32) {
  var text = "T0", at = file.load_le32(4), id = 0
  for step in path {
    type = sketch.types[id]
    text.add(if type is :list(_) { "[{step.slot}]" } else { ".f{step.slot}" })
    (position, :offset(child, _)) = type.slots(file.load_le32(Int(at) + 4))[step.slot] else {
      panic("a path only goes through offsets")
    }

    (at, id) = (file.load_le32(Int(at) + 8 + position), child)
  }

  (text, at)
}

// An object that hasn't been given a place. Its offsets are still 0, and `children` has the earlier
// Draft that each leads to, if any, by its position in the body. The root is last. A table's body
// may be cut to any of its lengths, since it only has defaults after those.
data Draft { tag: (u8, u16), body: List<u8>, children: Map<Int, Int?>, lengths: List<Int> }

// A list of offsets may be shared under another type, if its items suit that.
fn suits(sketch: Sketch, drafts: [Draft], index: Int, id: Int) -> Bool {
  (draft, type) = (drafts[index], sketch.types[id])
  draft.tag == type.tag() and type.slots(draft.body.size).all(((position, slot)) => {
    :offset(child_id, is_optional) = slot else return true
    child = draft.children[position] else return is_optional
    suits(sketch, drafts, child, child_id)
  })
}

fn draw(edit rng: Rng, sketch: Sketch, edit drafts: List<Draft>, id: Int, levels: Int) -> Int {
  if rng.chance(0.4) {
    shareable = List.filled_by(drafts.size, i => i).filter(i => suits(sketch, drafts, i, id))
    if rng.choice(shareable) is some(index) { return index }
  }

  type = sketch.types[id]
  var body = List<u8>(), children = Map<Int, Int?>()
  if type is :string { body.extend(["", "é", "abc"][rng.below(3)]) }
  list_size = if type is :list(item) and levels > 0 { item.width() * rng.below(3) } else { 0 }
  defaults_from = if type.lengths().size > 1 { rng.choice(type.lengths()) } else { none }
  for (position, slot) in type.slots(list_size) {
    is_default = defaults_from is some(start) and position >= start
    match slot {
      :number(number) if is_default =>
        body.extend(type.default_body()[position..position + number.width])
      :number(number) => body.extend(number.draw(edit rng))
      :offset(child, is_optional) => {
        body.put_le32(0)
        is_absent = is_optional and (is_default or levels <= 0 or rng.chance(0.5))
        children[position] = if is_absent {
          none
        } else {
          draw(edit rng, sketch, edit drafts, child, levels - 1)
        }
      }
    }
  }

  lengths = type.lengths().filter(length => length >= (defaults_from else 0))
  drafts.push(Draft { tag: type.tag(), body, children, lengths })
  drafts.size - 1
}

fn draw_file(edit rng: Rng, sketch: Sketch) -> List<Draft> {
  var drafts = List<Draft>()
  _ = draw(edit rng, sketch, edit drafts, 0, 4)
  drafts
}

data Placed { file: List<u8>, starts: List<u32>, offset_positions: List<Int> }

// Lays the objects out in a random order, with random bytes between some of them, and leaves out
// some of the fields that may be missing.
fn place(edit rng: Rng, drafts: [Draft]) -> Placed {
  var order = List.filled_by(drafts.size, i => i)
  rng.shuffle(edit order)
  var built = Builder {}, starts = List.filled(drafts.size, u32(0))
  for index in order {
    draft = drafts[index]
    if rng.chance(0.2) { built.bytes.extend(rng.bytes(3)) }
    length = rng.choice(draft.lengths) else draft.body.size
    starts[index] = built.object(draft.tag.0, draft.tag.1, draft.body[..length])
  }

  var file = built.with_root(starts[drafts.size - 1]), offset_positions: List<Int> = [4]
  for index, draft in drafts {
    for in_body, child in draft.children {
      if in_body >= file.load_le32(Int(starts[index]) + 4) { continue }
      position = Int(starts[index]) + 8 + in_body
      offset_positions.push(position)
      if child is some(target) { file.store_le32(position, starts[target]) }
    }
  }

  Placed { file, starts, offset_positions }
}

fn damage(edit rng: Rng, placed: Placed) -> List<u8> {
  var file = copy placed.file
  for _ in 0..rng.below(3) {
    start = placed.starts[rng.below(placed.starts.size)]
    match rng.below(4) {
      0 | 1 =>
        file.store_le32(placed.offset_positions[rng.below(placed.offset_positions.size)], start)
      2 => file[start + 4] +%= u8(rng.between(1, 4))
      else => file[rng.below(file.size)] = u8(rng.below(256))
    }
  }

  file
}

// Returns the name of the verdict.
fn expect_agreement(sketch: Sketch, file: [u8], limits: Limits) -> Text {
  schema = schema_of(sketch.source())
  plain_source = sketch.source(has_defaults: false)
  expect verdict_on(schema, file, limits, :full)
    == verdict_on(schema_of(plain_source), file, limits, :full)

  unpacked = unpack(sketch, file)
  is_safe = unpacked is some(it) and it.size <= limits.max_size and it.depth <= limits.max_depth
  accepted = checker.check(schema, file, limits) catch rejection {
    expect not is_safe
    :bad_object(path, target, problem) = rejection else return "bad_header"
    (path_text, at) = follow(sketch, file, path)
    expect at == target.at

    // A bad bool's path goes on to its field or item.
    ending = if problem is :defect(:not_bool(slot, _)) {
      if file[at] == 'L' { "[{slot}]" } else { ".f{slot}" }
    } else {
      ""
    }

    verdict = explain.rejection(schema, rejection, :full)
    expect verdict.starts_with("rejected: {path_text}{ending}: ")
    if problem is :cycle(steps) {
      (other_text, other_at) = follow(sketch, file, path[..steps])
      expect other_at == at and verdict.ends_with("it's also {other_text}")
    }

    return "{problem}".cut('(').0
  }

  expect is_safe
  model = unpacked else never
  expect accepted.expanded_size == model.size and accepted.depth == model.depth
  expect accepted.object_count == model.extents.size
  noun = if model.extents.size == 1 { "object" } else { "objects" }
  expect explain.acceptance(accepted)
    == "accepted: depth {model.depth}, expanded size {model.size} bytes, {model.extents.size} {noun}"

  output = writer.in_standard_order(accepted) else panic("the file is small")
  written = unpack(sketch, output) else panic("the output isn't safe")
  expect written.contents == model.contents and written.extents.size == model.extents.size
  expect written.extents.keys().is_sorted()
  expect output.size
    == 8 + model.extents.keys().sum(((start, end)) => end - start) + model.missing.values().sum()
  expect output.size <= model.size

  strict = schema_of(plain_source.replace("+", ""))
  expect explain.acceptance(checker.check(strict, output, limits)) == explain.acceptance(accepted)
  if accepted.examined.size > accepted.object_count { "accepted_as_two_types" } else { "accepted" }
}

type Schemas = fixed | drawn | grown

fn Schemas.sketch(self, edit rng: Rng) -> Sketch {
  if self is :fixed { one_table() } else { draw_sketch(edit rng, can_add: self is :grown) }
}

fn try_damaged_file(schemas: Schemas, seed: u64) -> Text {
  var rng = random.new(seed)
  sketch = schemas.sketch(edit rng)
  placed = place(edit rng, draw_file(edit rng, sketch))
  whole = unpack(sketch, placed.file) else panic("a file is safe until it's damaged")
  limits = if rng.chance(0.7) {
    no_limits
  } else {
    Limits {
      max_size: whole.size + rng.between(-1, 1),
      max_depth: whole.depth + rng.between(-1, 1),
    }
  }

  expect_agreement(sketch, damage(edit rng, placed), limits)
}

test "the checker and the writer agree with the model" (seed: u64) {
  for schemas in Schemas.all { _ = try_damaged_file(schemas, seed) }
}

test "the damaged files meet every kind of verdict" {
  schemas = each(Schemas.all)
  verdicts = Set.of(List.filled_by(1000, seed => try_damaged_file(schemas, u64(seed))))
  expect verdicts.keys().sorted() == [
    "accepted", "accepted_as_two_types", "bad_header", "cycle", "defect", "overlap", "too_deep",
    "too_large",
  ]
}

test "the output doesn't depend on where the input kept its objects, or on what it left out" (
  seed: u64,
) {
  var rng = random.new(seed)
  for schemas in Schemas.all {
    sketch = schemas.sketch(edit rng)
    schema = schema_of(sketch.source())
    drafts = draw_file(edit rng, sketch)
    (first, second) = (place(edit rng, drafts).file, place(edit rng, drafts).file)
    output = writer.in_standard_order(checker.check(schema, first, no_limits))
      else panic("the file is small")
    expect writer.in_standard_order(checker.check(schema, second, no_limits)) == output
    expect writer.in_standard_order(checker.check(schema, output, no_limits)) == output
  }
}
