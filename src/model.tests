// A plain model of the checker, which really unpacks each file. It follows README.md, and calls
// none of the program's code. agreement.tests compares the two.
import codec
import ./sketch { Sketch }

// Everything that's met in unpacking a file. The contents leave out where each object was.
pub data Unpacked {
  size: Int = 8,
  depth: Int = 0,
  extents: Set<(Int, Int)> = Set(),
  missing: Map<Int, Int> = Map(),  // how many bytes each object leaves out
  contents: Text = "",
}

type Unsafe {}

fn Unpacked.add(edit self, sketch: Sketch, file: [u8], at: Int, id: Int, ancestors: [Int])
    fails Unsafe {
  type = sketch.types[id]
  body_size = file.le32(at + 4) else fail Unsafe {}
  var body = copy (file.slice(at + 8, at + 8 + body_size) else fail Unsafe {})
  if type.lengths().has(body.size) { body.extend(type.default_body()[body_size..]) }
  slots = type.slots(body.size)
  is_valid = if type is :string {
    body.utf8() is not none
  } else {
    body.size == slots.sum(((_, slot)) => slot.width())
  }

  (kind, detail) = type.tag()
  has_tag = file.le16(at) == u16(kind) and file.le16(at + 2) == detail
  if at < 8 or not has_tag or not is_valid or ancestors.has(at) { fail Unsafe {} }

  @size += 8 + body.size
  @depth = max(@depth, ancestors.size + 1)
  @contents.add("({id}")
  if type is :string { @contents.add(" {codec.hex(body)}") }
  for (position, slot) in slots {
    match slot {
      :number(:bool) if body[position] > 1 => fail Unsafe {}
      :number(number) => @contents.add(" {codec.hex(body[position..position + number.width])}")
      :offset(_, true) if body.load_le32(position) == 0 => @contents.add(" none")
      :offset(child, _) => @add(sketch, file, body.load_le32(position), child, ancestors + [at])
    }
  }

  @contents.add(")")
  @missing[at] = body.size - body_size
  @extents.add((at, at + 8 + body_size))  // So they're listed in the standard order.
}

// Returns none if the file is unsafe under any limits.
pub fn unpack(sketch: Sketch, file: [u8]) -> Unpacked? {
  if not file.starts_with("OBUF") { return none }
  var unpacked = Unpacked {}
  unpacked.add(sketch, file, try file.le32(4), 0, []) catch _ { return none }
  for a in unpacked.extents {
    if unpacked.extents.any(b => a != b and a.0 < b.1 and b.0 < a.1) { return none }
  }

  unpacked
}

// Goes from the root through these fields or items. Returns the path's text, and where it ends.
pub fn follow(sketch: Sketch, file: [u8], slots: [Int]) -> (Text, u32) {
  var text = "T0", at = file.load_le32(4), id = 0
  for slot in slots {
    type = sketch.types[id]
    text.add(if type is :list(_) { "[{slot}]" } else { ".f{slot}" })
    (position, :offset(child, _)) = type.slots(file.load_le32(Int(at) + 4))[slot] else {
      panic("a path only goes through offsets")
    }

    (at, id) = (file.load_le32(Int(at) + 8 + position), child)
  }

  (text, at)
}
