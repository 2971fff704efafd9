// When one schema is compatible with another, as README.md says it, and what that promises. The
// comparer is proved against these definitions, so they call none of its code. They never run.
part compatibility_proof

import ./objects { Ref }
import ./order
import ./safety { Steps, child_of, root_of, slots_in }
import ./schema { Link, Schema, ShapeId, Slot, Table }

pub spec fn links_to(schema: Schema, from: ShapeId, to: ShapeId) -> Bool {
  match schema.shapes.get(from) {
    some(:list(item)) => item is :link(link) and link.shape == to
    some(:table(table)) => any field in table.fields {
      field.slot is :link(link) and link.shape == to
    }
    else => false
  }
}

spec fn is_within(schema: Schema, id: ShapeId, steps: Int) -> Bool {
  decreases steps

  if steps <= 0 { return id == schema.root }
  any from: ShapeId {
    is_within(schema, from, steps - 1) and links_to(schema, from, id)
  }
}

// The root can lead to this type, or is it.
pub spec fn is_in_use(schema: Schema, id: ShapeId) -> Bool {
  any steps: Steps { steps.count >= 0 and is_within(schema, id, steps.count) }
}

// The types are the same, comparing tables by number, except that the newer may have gained a ? at
// any level.
pub spec fn keeps_type(older: Schema, newer: Schema, before: Slot, after: Slot) -> Bool {
  decreases before.height()

  (:link(old_link), :link(new_link)) = (before, after) else return before == after
  if old_link.is_optional and not new_link.is_optional { return false }
  match (older.shapes.get(old_link.shape), newer.shapes.get(new_link.shape)) {
    (some(:string), some(:string)) => true
    (some(:table(old_table)), some(:table(new_table))) => old_table.number == new_table.number
    (some(:list(old_item)), some(:list(new_item))) => keeps_type(older, newer, old_item, new_item)
    else => false
  }
}

// No field is removed, moved or changed, none that's new or was added lacks a +, and none that was
// added has another default.
pub spec fn keeps_table(older: Schema, newer: Schema, before: Table, after: Table) -> Bool {
  before.fields.size <= after.fields.size
    and after.original_count <= before.original_count
    and every index, field in before.fields {
      after.fields[index].name == field.name
        and keeps_type(older, newer, field.slot, after.fields[index].slot)
        and (index < before.original_count or after.fields[index].default == field.default)
    }
}

pub spec fn has_successor(older: Schema, newer: Schema, before: Table) -> Bool {
  any shape in newer.shapes {
    shape is :table(after)
      and after.number == before.number
      and keeps_table(older, newer, before, after)
  }
}

pub spec fn is_compatible(older: Schema, newer: Schema) -> Bool {
  older.shapes[older.root].table_number() == newer.shapes[newer.root].table_number()
    and every id: ShapeId {
      if is_in_use(older, id) and older.shapes.get(id) is some(:table(before)) {
        has_successor(older, newer, before)
      }
    }
}

// The rest is the promise, in terms of files and not of the rules above.

// Both are the same scalar, or both are offsets.
spec fn are_stored_alike(before: Slot, after: Slot) -> Bool {
  before == after or (before is :link(_) and after is :link(_))
}

// Both schemas take the same bytes for the same string, items or fields, and a missing field for
// the same value. Any new field is missing.
spec fn is_read_alike(older: Schema, newer: Schema, file: [u8], ref: Ref, twin: Ref) -> Bool {
  ref.at == twin.at and match (older.shapes.get(ref.shape), newer.shapes.get(twin.shape)) {
    (some(:string), some(:string)) => true
    (some(:list(before)), some(:list(after))) => are_stored_alike(before, after)
    (some(:table(before)), some(:table(after))) => before.fields.size <= after.fields.size
      and every slot, field in after.fields {
        if before.fields.get(slot) is some(old_field) {
          field.name == old_field.name
            and field.position == old_field.position
            and are_stored_alike(old_field.slot, field.slot)
            and (safety.is_stored(older, file, ref, slot) or field.default == old_field.default)
        } else {
          not safety.is_stored(newer, file, twin, slot)
        }
      }
    else => false
  }
}

// So they do for this many levels from an object down, and find the same offsets absent.
spec fn has_same_values(
  older: Schema,
  newer: Schema,
  file: [u8],
  ref: Ref,
  twin: Ref,
  levels: Int,
) -> Bool {
  decreases levels

  if levels <= 0 { return true }
  is_read_alike(older, newer, file, ref, twin) and every slot in 0..slots_in(newer, file, twin) {
    match (child_of(older, file, ref, slot), child_of(newer, file, twin, slot)) {
      (some(child), some(other)) => has_same_values(older, newer, file, child, other, levels - 1)
      (none, none) => true
      else => false
    }
  }
}

// The newer schema accepts this file if the size limit allows, with the same depth and values.
pub spec fn keeps_file(older: Schema, newer: Schema, file: [u8]) -> Bool {
  (root, twin) = (root_of(older, file), root_of(newer, file))
  safety.is_readable(newer, file) and every levels: Int {
    safety.is_sound(newer, file, twin, levels) == safety.is_sound(older, file, root, levels)
      and has_same_values(older, newer, file, root, twin, levels)
  }
}

pub spec fn keeps_every_file(older: Schema, newer: Schema) -> Bool {
  every file: List<u8> {
    if safety.is_readable(older, file) { keeps_file(older, newer, file) }
  }
}
