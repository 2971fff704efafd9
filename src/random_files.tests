// Draws random files of a sketch, lays them out and damages them. It calls none of the program's
// code.
import random { Rng }
import ./builder { Builder }
import ./sketch { Sketch }

// An object that hasn't been given a place. Its offsets are still 0, and `children` has the earlier
// Draft that each leads to, if any, by its position in the body. The root is last. A table's body
// may be cut to any of its lengths, since it only has defaults after those.
pub data Draft { tag: (u8, u16), body: List<u8>, children: Map<Int, Int?>, lengths: List<Int> }

// A list of offsets may be shared under another type, if its items suit that.
fn suits(sketch: Sketch, drafts: [Draft], index: Int, id: Int) -> Bool {
  (draft, type) = (drafts[index], sketch.types[id])
  draft.tag == type.tag() and type.slots(draft.body.size).all(((position, slot)) => {
    :offset(child_id, is_optional) = slot else return true
    child = draft.children[position] else return is_optional
    suits(sketch, drafts, child, child_id)
  })
}

fn draw(edit rng: Rng, sketch: Sketch, edit drafts: List<Draft>, id: Int, levels: Int) -> Int {
  if rng.chance(0.4) {
    shareable = List.filled_by(drafts.size, i => i).filter(i => suits(sketch, drafts, i, id))
    if rng.choice(shareable) is some(index) { return index }
  }

  type = sketch.types[id]
  var body = List<u8>(), children = Map<Int, Int?>()
  if type is :string { body.extend(["", "é", "abc"][rng.below(3)]) }
  list_size = if type is :list(item) and levels > 0 { item.width() * rng.below(3) } else { 0 }
  defaults_from = if type.lengths().size > 1 { rng.choice(type.lengths()) } else { none }
  for (position, slot) in type.slots(list_size) {
    is_default = defaults_from is some(start) and position >= start
    match slot {
      :number(number) if is_default =>
        body.extend(type.default_body()[position..position + number.width])
      :number(number) => body.extend(number.draw(edit rng))
      :offset(child, is_optional) => {
        body.put_le32(0)
        is_absent = is_optional and (is_default or levels <= 0 or rng.chance(0.5))
        children[position] = if is_absent {
          none
        } else {
          draw(edit rng, sketch, edit drafts, child, levels - 1)
        }
      }
    }
  }

  lengths = type.lengths().filter(length => length >= (defaults_from else 0))
  drafts.push(Draft { tag: type.tag(), body, children, lengths })
  drafts.size - 1
}

// Returns the objects of a safe file.
pub fn draw_file(edit rng: Rng, sketch: Sketch) -> List<Draft> {
  var drafts = List<Draft>()
  _ = draw(edit rng, sketch, edit drafts, 0, 4)
  drafts
}

pub data Placed { file: List<u8>, starts: List<u32>, offset_positions: List<Int> }

// Lays the objects out in a random order, with random bytes between some of them, and leaves out
// some of the fields that may be missing.
pub fn place(edit rng: Rng, drafts: [Draft]) -> Placed {
  var order = List.filled_by(drafts.size, i => i)
  rng.shuffle(edit order)
  var built = Builder {}, starts = List.filled(drafts.size, u32(0))
  for index in order {
    draft = drafts[index]
    if rng.chance(0.2) { built.bytes.extend(rng.bytes(3)) }
    length = rng.choice(draft.lengths) else draft.body.size
    starts[index] = built.object(draft.tag.0, draft.tag.1, draft.body[..length])
  }

  var file = built.with_root(starts[drafts.size - 1]), offset_positions: List<Int> = [4]
  for index, draft in drafts {
    for in_body, child in draft.children {
      if in_body >= file.load_le32(Int(starts[index]) + 4) { continue }
      position = Int(starts[index]) + 8 + in_body
      offset_positions.push(position)
      if child is some(target) { file.store_le32(position, starts[target]) }
    }
  }

  Placed { file, starts, offset_positions }
}

// Changes up to two offsets, sizes or other bytes.
pub fn damage(edit rng: Rng, placed: Placed) -> List<u8> {
  var file = copy placed.file
  for _ in 0..rng.below(3) {
    start = placed.starts[rng.below(placed.starts.size)]
    match rng.below(4) {
      0 | 1 =>
        file.store_le32(placed.offset_positions[rng.below(placed.offset_positions.size)], start)
      2 => file[start + 4] +%= u8(rng.between(1, 4))
      else => file[rng.below(file.size)] = u8(rng.below(256))
    }
  }

  file
}
