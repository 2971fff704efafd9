// What two schemas agree on, if they put the same fields in the same places. This never runs.
import ./objects { Ref }
import ./safety { child_of, expanded_size, is_sound, is_well_formed, is_within, slots_in }
import ./schema { Schema, Table }

spec fn have_same_fields(table: Table, other: Table) -> Bool {
  other.number == table.number
    and other.fields.size == table.fields.size
    and every slot, field in table.fields {
      other.fields[slot].position == field.position and other.fields[slot].slot == field.slot
    }
}

// The schemas differ in nothing but their names, their + marks and their defaults.
pub spec fn is_same(schema: Schema, other: Schema) -> Bool {
  other.root == schema.root
    and other.shapes.size == schema.shapes.size
    and every id, shape in schema.shapes {
      if shape is :table(table) {
        other.shapes[id] is :table(twin) and have_same_fields(table, twin)
      } else {
        other.shapes[id] == shape
      }
    }
}

pub spec fn measure_alike(
  schema: Schema,
  other: Schema,
  file: [u8],
  ref: Ref,
  levels: Int,
) -> Bool {
  is_sound(other, file, ref, levels) == is_sound(schema, file, ref, levels)
    and expanded_size(other, file, ref, levels) == expanded_size(schema, file, ref, levels)
}

pub proof fn slots_are_alike(schema: Schema, other: Schema, file: [u8], ref: Ref) {
  require is_same(schema, other)
  claim safety.full_size_of(other, file, ref) == safety.full_size_of(schema, file, ref)
  claim slots_in(other, file, ref) == slots_in(schema, file, ref)
  claim every slot in 0..slots_in(schema, file, ref) {
    child_of(other, file, ref, slot) == child_of(schema, file, ref, slot)
  }
}

// Each object of a group is well formed under both schemas or neither, and only leads to others of
// that group.
pub spec fn agree_on(
  schema: Schema,
  other: Schema,
  file: [u8],
  is_in_group: fn(Ref) -> Bool,
) -> Bool {
  every ref: Ref {
    if is_in_group(ref) {
      is_well_formed(other, file, ref) == is_well_formed(schema, file, ref)
        and every slot in 0..slots_in(schema, file, ref) {
          if child_of(schema, file, ref, slot) is some(child) { is_in_group(child) }
        }
    }
  }
}

pub proof fn measures_are_alike(
  schema: Schema,
  other: Schema,
  file: [u8],
  ref: Ref,
  levels: Int,
  is_in_group: fn(Ref) -> Bool,
) {
  require is_same(schema, other), agree_on(schema, other, file, is_in_group), is_in_group(ref)
  decreases levels
  claim measure_alike(schema, other, file, ref, levels)

  if levels > 0 {
    slots_are_alike(schema, other, file, ref)
    prove every slot in 0..slots_in(schema, file, ref) {
      if child_of(schema, file, ref, slot) is some(child) {
        measure_alike(schema, other, file, child, levels - 1)
      }
    } by {
      if child_of(schema, file, ref, slot) is some(child) {
        measures_are_alike(schema, other, file, child, levels - 1, is_in_group)
      }
    }

    // The two halves are much quicker to prove apart.
    prove is_sound(other, file, ref, levels) == is_sound(schema, file, ref, levels)
    prove expanded_size(other, file, ref, levels) == expanded_size(schema, file, ref, levels)
  }
}

proof fn no_more_is_reached(schema: Schema, other: Schema, file: [u8], steps: Int) {
  require is_same(schema, other)
  decreases steps
  claim every ref: Ref {
    if is_within(other, file, ref, steps) { is_within(schema, file, ref, steps) }
  }

  if steps > 0 {
    no_more_is_reached(schema, other, file, steps - 1)
    prove every ref: Ref {
      slots_in(other, file, ref) == slots_in(schema, file, ref)
        and every slot in 0..slots_in(schema, file, ref) {
          child_of(other, file, ref, slot) == child_of(schema, file, ref, slot)
        }
    }
  }
}

pub proof fn nothing_overlaps(schema: Schema, other: Schema, file: [u8]) {
  require is_same(schema, other), safety.has_no_overlap(schema, file)
  claim safety.has_no_overlap(other, file)

  prove every steps: safety.Steps {
    every ref: Ref {
      if is_within(other, file, ref, steps.count) { is_within(schema, file, ref, steps.count) }
    }
  } by {
    no_more_is_reached(schema, other, file, steps.count)
  }
}
