// A default never changes the verdict on a file. The checker is proved against the definitions in
// safety.stet and rejections.stet, so this shows that they give the same answers. It never runs.
part defaults_proof

import ./checker { Limits, Rejection, Step }
import ./layout
import ./objects { Defect, Ref }
import ./order
import ./rejections { finished_before, object_at, size_before }
import ./safety { child_of, is_well_formed, size_up_to, slots_in }
import ./schema { Schema }

// The schemas have the same fields and the same + marks, and any defaults at all.
spec fn are_all_that_differs(schema: Schema, other: Schema) -> Bool {
  layout.is_same(schema, other) and every id, shape in schema.shapes {
    if (shape, other.shapes[id]) is (:table(table), :table(twin)) {
      twin.original_count == table.original_count
    }
  }
}

pub proof fn never_change_the_verdict(schema: Schema, other: Schema, file: [u8], limits: Limits) {
  require are_all_that_differs(schema, other)

  // Both accept the file, or neither does.
  claim safety.is_safe(other, file, limits.max_size, limits.max_depth)
    == safety.is_safe(schema, file, limits.max_size, limits.max_depth)

  // It has the same depth, the same expanded size and the same objects.
  claim every levels: Int {
    layout.measure_alike(schema, other, file, safety.root_of(schema, file), levels)
  }

  claim order.standard(other, file) == order.standard(schema, file)

  // The same rejections are right, with the same paths and numbers.
  claim every rejection: Rejection {
    rejections.is_right(other, file, limits, rejection)
      == rejections.is_right(schema, file, limits, rejection)
  } by {
    rejections_are_alike(schema, other, file, limits, rejection)
  }

  spec root = safety.root_of(schema, file)
  any_object_measures_alike(schema, other, file, root, limits.max_depth)

  // If nothing overlaps under one schema, nothing does under the other.
  if safety.has_no_overlap(schema, file) { layout.nothing_overlaps(schema, other, file) }
  if safety.has_no_overlap(other, file) { layout.nothing_overlaps(other, schema, file) }

  orders_are_alike(schema, other, file, [], root, slots_in(schema, file, root), safety.all_levels)
}
