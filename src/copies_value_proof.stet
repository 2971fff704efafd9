// Why the same bytes mean the same values, and the same values mean the same bytes.
part of copies

proof fn a_value_has_one_form(a: [u8], in_a: Int, b: [u8], in_b: Int, slot: Slot) {
  claim (safety.value_at(a, in_a, slot) == safety.value_at(b, in_b, slot))
    == every byte in 0..slot.width() { byte_at(a, in_a + byte) == byte_at(b, in_b + byte) }
}

// So a field that's stored as its default is the same data as one that's missing.
pub proof fn values_match_as_bytes_do(
  schema: Schema,
  file: [u8],
  ref: Ref,
  other: [u8],
  to: Int,
  field: Field,
) {
  require schema.shapes.get(ref.shape) is some(:table(table)) and table.fields.has(field)
  require can_have_size(schema, file, ref, size_of(file, ref.at))
  require can_have_size(schema, file, ref, size_of(other, to))
  claim (value_in(other, to, field) == value_in(file, ref.at, field))
    == every byte in 8 + field.position..8 + field.position + field.slot.width() {
      byte_in(schema, ref.shape, other, to, byte) == byte_in(schema, ref.shape, file, ref.at, byte)
    }

  if schema.shapes[ref.shape] is :table(table) {
    spec start = 8 + field.position
    a_value_has_one_form(other, to + start, file, ref.at + start, field.slot)
    a_value_has_one_form(other, to + start, table.default_body, field.position, field.slot)
    a_value_has_one_form(table.default_body, field.position, file, ref.at + start, field.slot)
  }
}

proof fn a_copy_stores_every_value(
  schema: Schema,
  file: [u8],
  ref: Ref,
  other: [u8],
  moves: Moves,
) {
  spec to = place(moves, ref.at)

  require safety.is_well_formed(schema, file, ref), is_copied(schema, file, ref, other, to, moves)
  require size_of(other, to) == full_size_of(schema, file, ref)

  claim stores_values_of(schema, file, ref, other, to)

  if schema.shapes[ref.shape] is :table(table) {
    prove every field in table.fields {
      if field.slot is :scalar(_) { value_in(other, to, field) == value_in(file, ref.at, field) }
    } by {
      values_match_as_bytes_do(schema, file, ref, other, to, field)
    }
  }
}

pub proof fn a_standard_form_stores_every_value(
  schema: Schema,
  file: [u8],
  other: [u8],
  moves: Moves,
) {
  require safety.is_readable(schema, file), is_standard_form_by(schema, file, other, moves)
  claim stores_every_value(schema, file, other)

  order.lists_what_is_reachable(schema, file)
  prove every ref: Ref {
    if safety.is_reachable(schema, file, ref) {
      stores_values_of(schema, file, ref, other, place(moves, ref.at))
    }
  } by {
    a_copy_stores_every_value(schema, file, ref, other, moves)
  }
}
