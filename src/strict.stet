// Why a file with no missing field doesn't need its schema's + marks or defaults. This never runs.
import ./objects { Ref }
import ./order
import ./safety { child_of, expanded_size, is_reachable, is_sound, is_within, slots_in }
import ./schema { Schema, Table }

// The tables differ in nothing but their names, their + marks and their defaults.
spec fn have_same_fields(table: Table, other: Table) -> Bool {
  other.number == table.number
    and other.fields.size == table.fields.size
    and every slot, field in table.fields {
      other.fields[slot].position == field.position and other.fields[slot].slot == field.slot
    }
}

// The second schema is the first with every + and default taken out.
pub spec fn is_strict_form(schema: Schema, strict: Schema) -> Bool {
  strict.root == schema.root
    and strict.shapes.size == schema.shapes.size
    and every id, shape in schema.shapes {
      if shape is :table(table) {
        strict.shapes[id] is :table(other)
          and have_same_fields(table, other)
          and other.original_count == other.fields.size
      } else {
        strict.shapes[id] == shape
      }
    }
}

spec fn measure_alike(schema: Schema, strict: Schema, file: [u8], ref: Ref, levels: Int) -> Bool {
  is_sound(strict, file, ref, levels) == is_sound(schema, file, ref, levels)
    and expanded_size(strict, file, ref, levels) == expanded_size(schema, file, ref, levels)
}

// Without them, the file is still accepted, with the same depth and expanded size.
pub spec fn needs_no_marks(schema: Schema, file: [u8]) -> Bool {
  every strict: Schema {
    if is_strict_form(schema, strict) {
      safety.is_readable(strict, file) and every levels: Int {
        measure_alike(schema, strict, file, safety.root_of(schema, file), levels)
      }
    }
  }
}

spec fn is_whole(schema: Schema, file: [u8]) -> Bool {
  safety.is_readable(schema, file) and safety.has_every_field(schema, file)
}

proof fn slots_are_alike(schema: Schema, strict: Schema, file: [u8], ref: Ref) {
  require is_strict_form(schema, strict)
  claim safety.full_size_of(strict, file, ref) == safety.full_size_of(schema, file, ref)
  claim slots_in(strict, file, ref) == slots_in(schema, file, ref)
  claim every slot in 0..slots_in(schema, file, ref) {
    child_of(strict, file, ref, slot) == child_of(schema, file, ref, slot)
  }
}

proof fn measures_are_alike(schema: Schema, strict: Schema, file: [u8], ref: Ref, levels: Int) {
  require is_strict_form(schema, strict), is_whole(schema, file), is_reachable(schema, file, ref)
  decreases levels
  claim measure_alike(schema, strict, file, ref, levels)

  if levels > 0 {
    order.lists_what_is_reachable(schema, file)
    slots_are_alike(schema, strict, file, ref)
    prove safety.is_well_formed(schema, file, ref) and safety.is_well_formed(strict, file, ref)
    prove every slot in 0..slots_in(schema, file, ref) {
      if child_of(schema, file, ref, slot) is some(child) {
        measure_alike(schema, strict, file, child, levels - 1)
      }
    } by {
      if child_of(schema, file, ref, slot) is some(child) {
        safety.a_child_is_reachable(schema, file, ref, slot, child)
        measures_are_alike(schema, strict, file, child, levels - 1)
      }
    }
  }
}

proof fn no_more_is_reached(schema: Schema, strict: Schema, file: [u8], steps: Int) {
  require is_strict_form(schema, strict)
  decreases steps
  claim every ref: Ref {
    if is_within(strict, file, ref, steps) { is_within(schema, file, ref, steps) }
  }

  if steps > 0 {
    no_more_is_reached(schema, strict, file, steps - 1)
    prove every ref: Ref {
      slots_in(strict, file, ref) == slots_in(schema, file, ref)
        and every slot in 0..slots_in(schema, file, ref) {
          child_of(strict, file, ref, slot) == child_of(schema, file, ref, slot)
        }
    }
  }
}

proof fn nothing_overlaps(schema: Schema, strict: Schema, file: [u8]) {
  require is_strict_form(schema, strict), safety.has_no_overlap(schema, file)
  claim safety.has_no_overlap(strict, file)

  prove every steps: safety.Steps {
    every ref: Ref {
      if is_within(strict, file, ref, steps.count) { is_within(schema, file, ref, steps.count) }
    }
  } by {
    no_more_is_reached(schema, strict, file, steps.count)
  }
}

pub proof fn a_whole_file_needs_no_marks(schema: Schema, file: [u8]) {
  require safety.is_readable(schema, file), safety.has_every_field(schema, file)
  claim needs_no_marks(schema, file)

  spec root = safety.root_of(schema, file)
  safety.within_is_reachable(schema, file, root, 0)
  prove every strict: Schema {
    every levels: Int {
      if is_strict_form(schema, strict) {
        safety.has_no_overlap(strict, file) and measure_alike(schema, strict, file, root, levels)
      }
    }
  } by {
    nothing_overlaps(schema, strict, file)
    measures_are_alike(schema, strict, file, root, levels)
  }
}
