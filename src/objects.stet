// The file format, and the checks on one object by itself. Numbers are little-endian.
//
//   file     "OBUF", the u32 offset of the root table, and then objects in any order
//   object   a u16 kind, a u16 detail, the u32 size of its body, and the body
//
// An offset is counted in bytes from the start of the file.
import ./copies
import ./rejections
import ./safety
import ./schema { Link, Schema, Shape, ShapeId, Slot, Table }

pub const magic = "OBUF"
pub const root_position = 4
pub const file_header_size = 8
pub const body_size_position = 4
pub const object_header_size = 8

// The largest file that the format allows. Any of its objects can be moved anywhere in it, and its
// offset still fits in a u32.
pub const format_limit = 1 << 32

pub const string_kind: u16 = 'S'
pub const list_kind: u16 = 'L'
pub const table_kind: u16 = 'T'

// The detail of a list whose items are offsets. One of scalars has their code.
pub const offsets_code: u16 = 0

// What an object says that it is.
pub data Tag { kind: u16, detail: u16 }

// An offset, and the type that's claimed for the object there.
pub data Ref { at: u32, shape: ShapeId }

pub type BadHeader = too_short | wrong_magic | past_format_limit

pub type Defect =
  | zero_offset  // where the schema doesn't make it optional
  | inside_file_header
  | starts_outside
  | wrong_tag(found: Tag)
  | ends_outside(end: Int)
  | wrong_table_size(found: Size, expected: Size)
  | short_table(found: Size, least: Size)  // This and the next are for tables with added fields.
  | partial_field(body_size: Size, slot: Size)
  | partial_item(body_size: Size, item_size: Size)
  | not_utf8
  | not_bool(slot: Size, found: u8)

pub fn root(schema: Schema, file: [u8]) -> Ref fails BadHeader {
  claim succeeds == safety.has_header(file)
  claim if succeeds { result == safety.root_of(schema, file) }
  claim if fails problem { rejections.has_bad_header(file, problem) }

  at = file.le32(root_position) else fail :too_short
  if not file.starts_with(magic) { fail :wrong_magic }
  if file.size > format_limit { fail :past_format_limit }
  Ref { at, shape: schema.root }
}

pub fn tag_for(shape: Shape) -> Tag {
  match shape {
    :string => Tag { kind: string_kind, detail: 0 }
    :list(:scalar(scalar)) => Tag { kind: list_kind, detail: scalar.code }
    :list(:link(_)) => Tag { kind: list_kind, detail: offsets_code }
    :table(table) => Tag { kind: table_kind, detail: table.number }
  }
}

// Checks all of an object but what its offsets lead to, and returns its full size.
pub fn examine(schema: Schema, file: [u8], ref: Ref) -> Size fails Defect {
  require ref.shape < schema.shapes.size
  claim succeeds == safety.is_well_formed(schema, file, ref)
  claim if succeeds { result == safety.full_size_of(schema, file, ref) }
  claim if fails defect { rejections.has_defect(schema, file, ref, defect) }

  at = Int(ref.at)
  if at == 0 { fail :zero_offset }
  if at < file_header_size { fail :inside_file_header }
  if at + object_header_size > file.size { fail :starts_outside }

  shape = schema.shapes[ref.shape]
  tag = Tag { kind: file.load_le16(at), detail: file.load_le16(at + 2) }
  if tag != tag_for(shape) { fail :wrong_tag(tag) }

  size = size_at(file, ref.at)
  if at + size > file.size { fail :ends_outside(at + size) }
  check_body(shape, file[at + object_header_size..at + size])
  full_size(schema, file, ref)
}

fn check_body(shape: Shape, body: [u8]) fails Defect {
  match shape {
    :string => if body.utf8() is none { fail :not_utf8 }
    :list(item) => {
      if body.size % item.width() != 0 { fail :partial_item(body.size, item.width()) }
      if item is :scalar(:bool) and body.find_where(byte => byte > 1) is some(slot) {
        fail :not_bool(slot, body[slot])
      }
    }
    :table(table) => {
      check_length(table, body.size)
      for slot, field in table.fields[..stored_count(table, body.size)] {
        if field.slot is :scalar(:bool) and body[field.position] > 1 {
          fail :not_bool(slot, body[field.position])
        }
      }
    }
  }
}

// A table's body has all of its fields, or ends just before an added one.
fn check_length(table: Table, body_size: Size) fails Defect {
  if body_size == table.body_size { return }
  if body_size > table.body_size or table.original_count == table.fields.size {
    fail :wrong_table_size(body_size, table.body_size)
  }

  least = table.fields[table.original_count].position
  if body_size < least { fail :short_table(body_size, least) }
  slot = stored_count(table, body_size)
  if table.fields[slot].position != body_size { fail :partial_field(body_size, slot) }
}

// How many fields lie wholly inside a body of this size. Nothing loops over the rest, since a tiny
// table could then take as long to check as the largest in the schema.
fn stored_count(table: Table, body_size: Size) -> Size {
  if body_size == table.body_size { return table.fields.size }
  table.fields.find_where(field => field.position + field.slot.width() > body_size)
    else table.fields.size
}

// The functions below are for objects that have passed `examine`.

// Includes the object's header.
pub fn size_at(file: [u8], at: u32) -> Size {
  require Int(at) + object_header_size <= file.size
  claim result == safety.size_of(file, at)

  object_header_size + Int(file.load_le32(Int(at) + body_size_position))
}

// Includes the object's header, and any fields that are missing.
pub fn full_size(schema: Schema, file: [u8], ref: Ref) -> Size {
  proved require safety.is_well_formed(schema, file, ref)
  claim result == safety.full_size_of(schema, file, ref)

  :table(table) = schema.shapes[ref.shape] else return size_at(file, ref.at)
  object_header_size + table.body_size
}

// How many slots have to be searched for offsets: a table's fields that aren't missing, or a list's
// items if they're offsets.
pub fn slot_count(schema: Schema, file: [u8], ref: Ref) -> Size {
  proved require safety.is_well_formed(schema, file, ref)
  claim safety.has_stored_slots(schema, file, ref, result)

  match schema.shapes[ref.shape] {
    :string | :list(:scalar(_)) => 0
    :list(:link(_)) => (size_at(file, ref.at) - object_header_size) / 4
    :table(table) => stored_count(table, size_at(file, ref.at) - object_header_size)
  }
}

// An offset that an object holds, and where it is, in bytes from the start of that object.
pub data Child { position: Size, ref: Ref }

// Returns none if the slot holds a scalar, or an optional offset that's 0.
pub fn child(schema: Schema, file: [u8], ref: Ref, slot: Size) -> Child? {
  proved require safety.is_well_formed(schema, file, ref)

  // A missing field is never read.
  proved require safety.is_stored(schema, file, ref, slot)
  claim result?.ref == safety.child_of(schema, file, ref, slot)
  claim if result is some(found) {
    found.ref.shape < schema.shapes.size and found.position + 4 <= safety.size_of(file, ref.at)
  }

  claim if result is some(found) { found.position == copies.position_of(schema, ref, slot) }

  (in_body, contents) = match schema.shapes[ref.shape] {
    :string => return none
    :list(item) => (slot * item.width(), item)
    :table(table) => (table.fields[slot].position, table.fields[slot].slot)
  }

  :link(link) = contents else return none
  position = object_header_size + in_body
  at = file.load_le32(Int(ref.at) + position)
  if at == 0 and link.is_optional { return none }
  Child { position, ref: Ref { at, shape: link.shape } }
}
