// What it means for one file to hold the same data as another, and to be its standard form. The
// writer is proved against these definitions, so they call none of its code. They never run.
part copies_proof, copies_safety_proof, copies_unique_proof, copies_value_proof

import ./objects { Ref }
import ./order
import ./safety { byte_at, full_size_of, size_of, slots_in, u32_at }
import ./schema { Field, Schema, ShapeId, Slot }

// The place of each object in the second file, by its place in the first.
pub type Moves = Map<u32, u32>

// An offset of 0 leads to no object, and stays 0.
pub spec fn place(moves: Moves, at: Int) -> Int {
  claim 0 <= result < 1 << 32

  if 0 < at < 1 << 32 { moves.get(u32(at)) else 0 } else { 0 }
}

pub spec fn is_an_offset(schema: Schema, ref: Ref, slot: Int) -> Bool {
  match schema.shapes.get(ref.shape) {
    some(:table(table)) => table.fields.get(slot) is some(field) and field.slot is :link(_)
    some(:list(item)) => item is :link(_)
    else => false
  }
}

// Where a slot that's an offset is, in bytes from the start of its object.
pub spec fn position_of(schema: Schema, ref: Ref, slot: Int) -> Int {
  if schema.shapes.get(ref.shape) is some(:table(table)) and table.fields.get(slot) is some(field) {
    8 + field.position
  } else {
    8 + 4 * slot
  }
}

pub spec fn is_in_an_offset(schema: Schema, file: [u8], ref: Ref, byte: Int) -> Bool {
  any slot in 0..slots_in(schema, file, ref) {
    is_an_offset(schema, ref, slot) and 0 <= byte - position_of(schema, ref, slot) < 4
  }
}

// A byte of the object at this offset. A missing field stands for its default.
pub spec fn byte_in(schema: Schema, shape: ShapeId, file: [u8], at: Int, position: Int) -> Int {
  if position < size_of(file, at) { return byte_at(file, at + position) }
  some(:table(table)) = schema.shapes.get(shape) else return 0
  byte_at(table.default_body, position - 8)
}

pub spec fn offset_in(file: [u8], at: Int, position: Int) -> Int {
  if position < size_of(file, at) { u32_at(file, at + position) } else { 0 }
}

// Only a table's copy may have another size, by storing more or fewer of its added fields.
spec fn can_have_size(schema: Schema, file: [u8], ref: Ref, size: Int) -> Bool {
  some(:table(table)) = schema.shapes.get(ref.shape) else return size == size_of(file, ref.at)
  safety.can_end_at(table, size - 8)
}

// The other file has this object at `to`. Its tag and its body are the same byte for byte, except
// that its offsets follow the moves.
pub spec fn is_copied(
  schema: Schema,
  file: [u8],
  ref: Ref,
  other: [u8],
  to: Int,
  moves: Moves,
) -> Bool {
  8 <= to
    and to + size_of(other, to) <= other.size
    and can_have_size(schema, file, ref, size_of(other, to))
    and (every byte in 0..4 { byte_at(other, to + byte) == byte_at(file, ref.at + byte) })
    and (every byte in 8..full_size_of(schema, file, ref) {
      is_in_an_offset(schema, file, ref, byte)
        or byte_in(schema, ref.shape, other, to, byte)
          == byte_in(schema, ref.shape, file, ref.at, byte)
    })
    and every slot in 0..slots_in(schema, file, ref) {
      if is_an_offset(schema, ref, slot) {
        offset_in(other, to, position_of(schema, ref, slot))
          == place(moves, offset_in(file, ref.at, position_of(schema, ref, slot)))
      }
    }
}

pub spec fn are_placed_apart(other: [u8], moves: Moves, a: Int, b: Int) -> Bool {
  place(moves, a) + size_of(other, place(moves, a)) <= place(moves, b)
    or place(moves, b) + size_of(other, place(moves, b)) <= place(moves, a)
}

// The other file has one copy of each reachable object, and its root is the root's. So it has the
// same data, what was shared is still shared, and what was separate is still separate.
pub spec fn has_same_data(schema: Schema, file: [u8], other: [u8], moves: Moves) -> Bool {
  safety.has_header(other)
    and u32_at(other, 4) == place(moves, u32_at(file, 4))
    and every ref: Ref {
      if safety.is_reachable(schema, file, ref) {
        is_copied(schema, file, ref, other, place(moves, ref.at), moves) and every second: Ref {
          if safety.is_reachable(schema, file, second) and second.at != ref.at {
            are_placed_apart(other, moves, ref.at, second.at)
          }
        }
      }
    }
}

spec fn measure_alike(
  schema: Schema,
  file: [u8],
  ref: Ref,
  other: [u8],
  twin: Ref,
  levels: Int,
) -> Bool {
  safety.is_sound(schema, other, twin, levels) == safety.is_sound(schema, file, ref, levels)
    and safety.expanded_size(schema, other, twin, levels)
      == safety.expanded_size(schema, file, ref, levels)
}

// The two files have the same depth and the same expanded size.
pub spec fn has_same_measures(schema: Schema, file: [u8], other: [u8]) -> Bool {
  every levels: Int {
    measure_alike(
      schema,
      file,
      safety.root_of(schema, file),
      other,
      safety.root_of(schema, other),
      levels,
    )
  }
}

// The first few of these objects follow one another from the end of the file's header.
pub spec fn are_packed(
  schema: Schema,
  file: [u8],
  listed: [Ref],
  count: Int,
  moves: Moves,
) -> Bool {
  every i, ref in listed {
    if i < count and order.is_first(listed, i) {
      place(moves, ref.at) == order.packed_size(schema, file, listed, i)
    }
  }
}

pub spec fn is_standard_form_by(schema: Schema, file: [u8], other: [u8], moves: Moves) -> Bool {
  listed = order.standard(schema, file)
  has_same_data(schema, file, other, moves)
    and (every ref in listed {
      size_of(other, place(moves, ref.at)) == full_size_of(schema, file, ref)
    })
    and are_packed(schema, file, listed, listed.size, moves)
    and other.size == order.standard_size(schema, file)
}

// The other file has the same data, with every field, in the standard order, and nothing else.
pub spec fn is_standard_form(schema: Schema, file: [u8], other: [u8]) -> Bool {
  any moves: Moves { is_standard_form_by(schema, file, other, moves) }
}

// The rest is in terms of values, and not of bytes.

// What a field of the table at this offset stands for.
spec fn value_in(file: [u8], at: Int, field: Field) -> Int {
  if 8 + field.position >= size_of(file, at) { return field.default }
  safety.value_at(file, at + 8 + field.position, field.slot)
}

// If this is a table, the one at `to` stores each of its numbers and bools, missing or not.
spec fn stores_values_of(schema: Schema, file: [u8], ref: Ref, other: [u8], to: Int) -> Bool {
  some(:table(table)) = schema.shapes.get(ref.shape) else return true
  size_of(other, to) == 8 + table.body_size and every field in table.fields {
    if field.slot is :scalar(_) {
      safety.value_at(other, to + 8 + field.position, field.slot) == value_in(file, ref.at, field)
    }
  }
}

// In each table's copy, every missing field holds its default, and every stored number or bool
// holds what was stored.
pub spec fn stores_every_value(schema: Schema, file: [u8], other: [u8]) -> Bool {
  any moves: Moves {
    has_same_data(schema, file, other, moves) and every ref: Ref {
      if safety.is_reachable(schema, file, ref) {
        stores_values_of(schema, file, ref, other, place(moves, ref.at))
      }
    }
  }
}
