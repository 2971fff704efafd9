// What it means for a rejection to be right. The checker is proved against these definitions, so
// they call none of its code. They never run.
import ./objects { BadHeader, Defect, Ref }
import ./safety { byte_at, size_of, u16_at }
import ./schema { Schema, Shape }

pub spec fn has_bad_header(file: [u8], problem: BadHeader) -> Bool {
  match problem {
    :too_short => file.size < 8
    :wrong_magic => file.size >= 8 and file[..4] != ['O', 'B', 'U', 'F']
    :too_long => file.size > 1 << 32
  }
}

spec fn is_tag_of(shape: Shape, kind: Int, detail: Int) -> Bool {
  match shape {
    :string => kind == 'S' and detail == 0
    :list(:link(_)) => kind == 'L' and detail == 0
    :list(:scalar(scalar)) => kind == 'L' and detail == scalar.code
    :table(table) => kind == 'T' and detail == table.number
  }
}

// The object has this defect, with the numbers that it gives, and none that comes before it.
pub spec fn has_defect(schema: Schema, file: [u8], ref: Ref, defect: Defect) -> Bool {
  shape = schema.shapes.get(ref.shape) else return false
  at = Int(ref.at)
  if at == 0 { return defect is :missing }
  if at < 8 { return defect is :inside_file_header }
  if at + 8 > file.size { return defect is :starts_outside }

  (kind, detail) = (u16_at(file, at), u16_at(file, at + 2))
  if not is_tag_of(shape, kind, detail) {
    return defect is :wrong_tag(found) and found.kind == kind and found.detail == detail
  }

  end = at + size_of(file, at)
  if end > file.size { return defect is :ends_outside(found) and found == end }
  has_bad_body(shape, file[at + 8..end], defect)
}

pub spec fn has_bad_body(shape: Shape, body: [u8], defect: Defect) -> Bool {
  match defect {
    :not_utf8 => shape is :string and not is_utf8(body)
    :wrong_table_size(found, expected) => shape is :table(table)
      and found == body.size
      and expected == table.body_size
      and found != expected
    :partial_item(body_size, item_size) => shape is :list(item)
      and body_size == body.size
      and item_size == item.width()
      and body_size % item.width() != 0
    :not_bool(slot, found) => (if shape is :table(table) { body.size == table.body_size })
      and found > 1
      and bool_in(shape, body, slot) == found
      and every earlier in 0..slot { bool_in(shape, body, earlier) <= 1 }
    else => false
  }
}

// The byte in this field or item if it's a bool, and otherwise 0.
spec fn bool_in(shape: Shape, body: [u8], slot: Int) -> Int {
  match shape {
    :list(:scalar(:bool)) => byte_at(body, slot)
    :table(table) if table.fields.get(slot) is some(field) and field.slot is :scalar(:bool) =>
      byte_at(body, field.position)
    else => 0
  }
}
