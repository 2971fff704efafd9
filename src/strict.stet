// Why a file with no missing field doesn't need its schema's + marks or defaults. This never runs.
import ./layout
import ./objects { Ref }
import ./order
import ./safety { child_of, is_reachable, slots_in }
import ./schema { Schema }

// The second schema is the first with every + and default taken out.
pub spec fn is_strict_form(schema: Schema, strict: Schema) -> Bool {
  layout.is_same(schema, strict) and every shape in strict.shapes {
    if shape is :table(table) { table.original_count == table.fields.size }
  }
}

// Without them, the file is still accepted, with the same depth and expanded size.
pub spec fn needs_no_marks(schema: Schema, file: [u8]) -> Bool {
  every strict: Schema {
    if is_strict_form(schema, strict) {
      safety.is_readable(strict, file) and every levels: Int {
        layout.measure_alike(schema, strict, file, safety.root_of(schema, file), levels)
      }
    }
  }
}

spec fn is_whole(schema: Schema, file: [u8]) -> Bool {
  safety.is_readable(schema, file) and safety.has_every_field(schema, file)
}

proof fn measures_are_alike(schema: Schema, strict: Schema, file: [u8], ref: Ref, levels: Int) {
  require is_strict_form(schema, strict), is_whole(schema, file), is_reachable(schema, file, ref)
  decreases levels
  claim layout.measure_alike(schema, strict, file, ref, levels)

  if levels > 0 {
    order.lists_what_is_reachable(schema, file)
    layout.slots_are_alike(schema, strict, file, ref)
    prove safety.is_well_formed(schema, file, ref) and safety.is_well_formed(strict, file, ref)
    prove every slot in 0..slots_in(schema, file, ref) {
      if child_of(schema, file, ref, slot) is some(child) {
        layout.measure_alike(schema, strict, file, child, levels - 1)
      }
    } by {
      if child_of(schema, file, ref, slot) is some(child) {
        safety.a_child_is_reachable(schema, file, ref, slot, child)
        measures_are_alike(schema, strict, file, child, levels - 1)
      }
    }
  }
}

pub proof fn a_whole_file_needs_no_marks(schema: Schema, file: [u8]) {
  require safety.is_readable(schema, file), safety.has_every_field(schema, file)
  claim needs_no_marks(schema, file)

  spec root = safety.root_of(schema, file)
  safety.within_is_reachable(schema, file, root, 0)
  prove every strict: Schema {
    every levels: Int {
      if is_strict_form(schema, strict) {
        safety.has_no_overlap(strict, file)
          and layout.measure_alike(schema, strict, file, root, levels)
      }
    }
  } by {
    layout.nothing_overlaps(schema, strict, file)
    measures_are_alike(schema, strict, file, root, levels)
  }
}
