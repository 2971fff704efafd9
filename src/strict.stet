// Why a file with no missing field doesn't need its schema's + marks or defaults. This never runs.
import ./layout
import ./objects { Ref }
import ./order
import ./safety { child_of, is_reachable, slots_in }
import ./schema { Schema }

// The second schema is the first with every + and default taken out.
pub spec fn is_strict_form(schema: Schema, strict: Schema) -> Bool {
  layout.is_same(schema, strict) and every shape in strict.shapes {
    if shape is :table(table) { table.original_count == table.fields.size }
  }
}

// Without them, the file is still accepted, with the same depth and expanded size.
pub spec fn needs_no_marks(schema: Schema, file: [u8]) -> Bool {
  every strict: Schema {
    if is_strict_form(schema, strict) {
      safety.is_readable(strict, file) and every levels: Int {
        layout.measure_alike(schema, strict, file, safety.root_of(schema, file), levels)
      }
    }
  }
}

spec fn is_whole(schema: Schema, file: [u8]) -> Bool {
  safety.is_readable(schema, file) and safety.has_every_field(schema, file)
}

proof fn reachable_objects_are_alike(schema: Schema, strict: Schema, file: [u8]) {
  require is_strict_form(schema, strict), is_whole(schema, file)
  claim layout.agree_on(schema, strict, file, ref => is_reachable(schema, file, ref))

  order.lists_what_is_reachable(schema, file)
  prove every ref: Ref {
    if is_reachable(schema, file, ref) {
      safety.is_well_formed(schema, file, ref) and safety.is_well_formed(strict, file, ref)
    }
  }

  prove every ref: Ref {
    every slot in 0..slots_in(schema, file, ref) {
      if is_reachable(schema, file, ref) and child_of(schema, file, ref, slot) is some(child) {
        is_reachable(schema, file, child)
      }
    }
  } by {
    if child_of(schema, file, ref, slot) is some(child) {
      safety.a_child_is_reachable(schema, file, ref, slot, child)
    }
  }
}

pub proof fn a_whole_file_needs_no_marks(schema: Schema, file: [u8]) {
  require safety.is_readable(schema, file), safety.has_every_field(schema, file)
  claim needs_no_marks(schema, file)

  spec root = safety.root_of(schema, file)
  safety.within_is_reachable(schema, file, root, 0)
  prove every strict: Schema {
    every levels: Int {
      if is_strict_form(schema, strict) {
        safety.has_no_overlap(strict, file)
          and layout.measure_alike(schema, strict, file, root, levels)
      }
    }
  } by {
    layout.nothing_overlaps(schema, strict, file)
    reachable_objects_are_alike(schema, strict, file)
    layout.measures_are_alike(
      schema,
      strict,
      file,
      root,
      levels,
      ref => is_reachable(schema, file, ref),
    )
  }
}
