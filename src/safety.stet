// What it means for a file to be safe, as README.md says it. The checker is proved against these
// definitions, so they call none of its code. They never run, and their arithmetic is exact.
import ./objects { Ref }
import ./schema { Schema, Slot, Table }

pub spec fn byte_at(file: [u8], at: Int) -> Int {
  if 0 <= at < file.size { file[at] } else { 0 }
}

pub spec fn u16_at(file: [u8], at: Int) -> Int { byte_at(file, at) + 256 * byte_at(file, at + 1) }

pub spec fn u32_at(file: [u8], at: Int) -> Int {
  claim 0 <= result < 1 << 32

  u16_at(file, at) + 65536 * u16_at(file, at + 2)
}

spec fn u64_at(file: [u8], at: Int) -> Int { u32_at(file, at) + (1 << 32) * u32_at(file, at + 4) }

spec fn signed(bits: Int, top_bit: Int) -> Int {
  if bits < top_bit { bits } else { bits - 2 * top_bit }
}

// The value of a field that's stored here. A bool's is 0 or 1, and a float's is its bits.
pub spec fn value_at(file: [u8], at: Int, slot: Slot) -> Int {
  match slot {
    :scalar(:bool | :u8) => byte_at(file, at)
    :scalar(:u16) => u16_at(file, at)
    :scalar(:u32 | :f32) | :link(_) => u32_at(file, at)
    :scalar(:u64 | :f64) => u64_at(file, at)
    :scalar(:i8) => signed(byte_at(file, at), 1 << 7)
    :scalar(:i16) => signed(u16_at(file, at), 1 << 15)
    :scalar(:i32) => signed(u32_at(file, at), 1 << 31)
    :scalar(:i64) => signed(u64_at(file, at), 1 << 63)
  }
}

pub spec fn has_header(file: [u8]) -> Bool {
  8 <= file.size <= 1 << 32 and file[..4] == ['O', 'B', 'U', 'F']
}

pub spec fn root_of(schema: Schema, file: [u8]) -> Ref {
  Ref { at: u32(u32_at(file, 4)), shape: schema.root }
}

// The size of the object at this offset, with its header.
pub spec fn size_of(file: [u8], at: Int) -> Int {
  claim result >= 8

  8 + u32_at(file, at + 4)
}

// A table counts at its full size, with the fields that are missing.
pub spec fn full_size_of(schema: Schema, file: [u8], ref: Ref) -> Int {
  claim result >= 8

  some(:table(table)) = schema.shapes.get(ref.shape) else return size_of(file, ref.at)
  8 + table.body_size
}

// A table's body has every field, or ends just before an added one.
pub spec fn can_end_at(table: Table, body_size: Int) -> Bool {
  body_size == table.body_size or any slot, field in table.fields {
    slot >= table.original_count and field.position == body_size
  }
}

// The object lies inside the file, has the tag of its type, and has a body that suits that type.
pub spec fn is_well_formed(schema: Schema, file: [u8], ref: Ref) -> Bool {
  at = Int(ref.at)
  end = at + size_of(file, at)
  if at < 8 or end > file.size or ref.shape >= schema.shapes.size { return false }

  kind = u16_at(file, at)
  detail = u16_at(file, at + 2)
  body = file[at + 8..end]
  match schema.shapes[ref.shape] {
    :string => kind == 'S' and detail == 0 and is_utf8(body)
    :list(:link(_)) => kind == 'L' and detail == 0 and body.size % 4 == 0
    :list(:scalar(scalar)) => kind == 'L'
      and detail == scalar.code
      and body.size % scalar.width == 0
      and (scalar != :bool or every byte in body { byte <= 1 })
    :table(table) => kind == 'T'
      and detail == table.number
      and can_end_at(table, body.size)
      and every field in table.fields {
        if field.slot is :scalar(:bool) { byte_at(body, field.position) <= 1 }
      }
  }
}

// The number of fields or items that could hold an offset.
pub spec fn slots_in(schema: Schema, file: [u8], ref: Ref) -> Int {
  claim result >= 0

  match schema.shapes.get(ref.shape) {
    some(:table(table)) => table.fields.size
    some(:list(:link(_))) => (size_of(file, ref.at) - 8) / 4
    else => 0
  }
}

// It's one of those, and isn't a missing field.
pub spec fn is_stored(schema: Schema, file: [u8], ref: Ref, slot: Int) -> Bool {
  0 <= slot < slots_in(schema, file, ref)
    and if schema.shapes.get(ref.shape) is some(:table(table)) {
      8 + table.fields[slot].position < size_of(file, ref.at)
    }
}

// The first few slots are stored, and the rest are missing.
pub spec fn has_stored_slots(schema: Schema, file: [u8], ref: Ref, count: Int) -> Bool {
  0 <= count <= slots_in(schema, file, ref) and every slot in 0..slots_in(schema, file, ref) {
    is_stored(schema, file, ref, slot) == (slot < count)
  }
}

// Where a slot leads, if anywhere. An offset of 0 that isn't optional leads to byte 0, where no
// object is well formed.
pub spec fn child_of(schema: Schema, file: [u8], ref: Ref, slot: Int) -> Ref? {
  if not is_stored(schema, file, ref, slot) { return none }
  body = Int(ref.at) + 8
  match schema.shapes.get(ref.shape) {
    some(:table(table)) =>
      target_of(file, body + table.fields[slot].position, table.fields[slot].slot)
    some(:list(item)) => target_of(file, body + 4 * slot, item)
    else => none
  }
}

spec fn target_of(file: [u8], position: Int, slot: Slot) -> Ref? {
  :link(link) = slot else return none
  at = u32_at(file, position)
  if at == 0 and link.is_optional { none } else { Ref { at: u32(at), shape: link.shape } }
}

// Every path from this object meets only well-formed objects, and no more than `levels` of them. A
// cycle makes paths of every length, so an object that leads to one is never sound.
pub spec fn is_sound(schema: Schema, file: [u8], ref: Ref, levels: Int) -> Bool {
  decreases levels

  levels > 0
    and is_well_formed(schema, file, ref)
    and every slot in 0..slots_in(schema, file, ref) {
      if child_of(schema, file, ref, slot) is some(child) {
        is_sound(schema, file, child, levels - 1)
      }
    }
}

// The same, for all that an object's first few slots lead to.
pub spec fn are_slots_sound(schema: Schema, file: [u8], ref: Ref, slots: Int, levels: Int) -> Bool {
  every slot in 0..slots {
    if child_of(schema, file, ref, slot) is some(child) { is_sound(schema, file, child, levels) }
  }
}

// The size of this many levels from an object down, if each offset led to a copy of its own.
pub spec fn expanded_size(schema: Schema, file: [u8], ref: Ref, levels: Int) -> Int {
  decreases levels
  claim result >= 0

  if levels <= 0 { return 0 }
  full_size_of(schema, file, ref) + range_list(0, slots_in(schema, file, ref)).sum(slot => {
    if child_of(schema, file, ref, slot) is some(child) {
      expanded_size(schema, file, child, levels - 1)
    } else {
      0
    }
  })
}

// What one slot adds to an object's expanded size.
spec fn slot_size(schema: Schema, file: [u8], ref: Ref, slot: Int, levels: Int) -> Int {
  claim result >= 0

  child = child_of(schema, file, ref, slot) else return 0
  expanded_size(schema, file, child, levels)
}

// The expanded size of an object and its first few slots.
pub spec fn size_up_to(schema: Schema, file: [u8], ref: Ref, slots: Int, levels: Int) -> Int {
  decreases slots

  if slots <= 0 { return full_size_of(schema, file, ref) }
  size_up_to(schema, file, ref, slots - 1, levels) + slot_size(schema, file, ref, slots - 1, levels)
}

// This object is found by following no more than `steps` offsets from the root.
pub spec fn is_within(schema: Schema, file: [u8], ref: Ref, steps: Int) -> Bool {
  decreases steps

  if steps <= 0 { return ref == root_of(schema, file) }
  ref == root_of(schema, file) or any parent: Ref {
    is_within(schema, file, parent, steps - 1) and any slot in 0..slots_in(schema, file, parent) {
      child_of(schema, file, parent, slot) == ref
    }
  }
}

// A count with no upper limit, which a plain Int in an `any` would have.
pub spec data Steps { count: Int }

pub spec fn is_reachable(schema: Schema, file: [u8], ref: Ref) -> Bool {
  any steps: Steps {
    steps.count >= 0 and is_within(schema, file, ref, steps.count)
  }
}

// Each reachable object ends before any later one starts.
pub spec fn has_no_overlap(schema: Schema, file: [u8]) -> Bool {
  every a: Ref {
    every b: Ref {
      if is_reachable(schema, file, a) and is_reachable(schema, file, b) and a.at < b.at {
        a.at + size_of(file, a.at) <= b.at
      }
    }
  }
}

pub spec fn has_every_field(schema: Schema, file: [u8]) -> Bool {
  every ref: Ref {
    if is_reachable(schema, file, ref) { size_of(file, ref.at) == full_size_of(schema, file, ref) }
  }
}

pub spec fn is_safe(schema: Schema, file: [u8], max_size: Int, max_depth: Int) -> Bool {
  root = root_of(schema, file)
  has_header(file)
    and is_sound(schema, file, root, max_depth)
    and 8 + expanded_size(schema, file, root, max_depth) <= max_size
    and has_no_overlap(schema, file)
}

// A recursion over a file needs a limit, in case of a cycle. No accepted file is deeper than this.
pub const all_levels = Int.max_value()

// The file is safe, whatever size it would expand to.
pub spec fn is_readable(schema: Schema, file: [u8]) -> Bool {
  has_header(file)
    and is_sound(schema, file, root_of(schema, file), all_levels)
    and has_no_overlap(schema, file)
}

pub spec fn has_measures(schema: Schema, file: [u8], depth: Int, size: Int) -> Bool {
  root = root_of(schema, file)
  is_sound(schema, file, root, depth)
    and not is_sound(schema, file, root, depth - 1)
    and size == 8 + expanded_size(schema, file, root, all_levels)
}

pub proof fn within_is_reachable(schema: Schema, file: [u8], ref: Ref, count: Int) {
  require count >= 0, is_within(schema, file, ref, count)
  claim is_reachable(schema, file, ref)
}

pub proof fn a_child_is_reachable(schema: Schema, file: [u8], parent: Ref, slot: Int, child: Ref) {
  require is_reachable(schema, file, parent), child_of(schema, file, parent, slot) == child
  claim is_reachable(schema, file, child)

  prove every steps: Steps {
    if steps.count >= 0 and is_within(schema, file, parent, steps.count) {
      is_reachable(schema, file, child)
    }
  } by {
    within_is_reachable(schema, file, child, steps.count + 1)
  }
}

pub proof fn all_slots_make_the_size(schema: Schema, file: [u8], ref: Ref, levels: Int) {
  require levels >= 0
  claim size_up_to(schema, file, ref, slots_in(schema, file, ref), levels)
    == expanded_size(schema, file, ref, levels + 1)
}
