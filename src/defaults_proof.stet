// Each term that a verdict is defined by has the same value under both schemas.
part of defaults

proof fn objects_are_alike(schema: Schema, other: Schema, file: [u8], ref: Ref) {
  require are_all_that_differs(schema, other)
  claim is_well_formed(other, file, ref) == is_well_formed(schema, file, ref)
}

proof fn defects_are_alike(schema: Schema, other: Schema, file: [u8], ref: Ref, defect: Defect) {
  require are_all_that_differs(schema, other)
  claim rejections.has_defect(other, file, ref, defect)
    == rejections.has_defect(schema, file, ref, defect)
}

proof fn any_object_measures_alike(
  schema: Schema,
  other: Schema,
  file: [u8],
  ref: Ref,
  levels: Int,
) {
  require are_all_that_differs(schema, other)
  claim layout.measure_alike(schema, other, file, ref, levels)

  prove every object: Ref {
    is_well_formed(other, file, object) == is_well_formed(schema, file, object)
  }

  layout.measures_are_alike(schema, other, file, ref, levels, _ => true)
}

proof fn first_slots_are_alike(
  schema: Schema,
  other: Schema,
  file: [u8],
  ref: Ref,
  slots: Int,
  levels: Int,
) {
  require are_all_that_differs(schema, other)
  decreases slots
  claim size_up_to(other, file, ref, slots, levels) == size_up_to(schema, file, ref, slots, levels)
  claim safety.are_slots_sound(other, file, ref, slots, levels)
    == safety.are_slots_sound(schema, file, ref, slots, levels)

  layout.slots_are_alike(schema, other, file, ref)
  if slots > 0 {
    first_slots_are_alike(schema, other, file, ref, slots - 1, levels)
    if child_of(schema, file, ref, slots - 1) is some(child) {
      any_object_measures_alike(schema, other, file, child, levels)
    }
  }
}

proof fn orders_are_alike(
  schema: Schema,
  other: Schema,
  file: [u8],
  listed: [Ref],
  ref: Ref,
  slots: Int,
  levels: Int,
) {
  require are_all_that_differs(schema, other)
  decreases (levels, slots)
  claim order.after_slots(other, file, listed, ref, slots, levels)
    == order.after_slots(schema, file, listed, ref, slots, levels)

  if levels > 0 and slots > 0 {
    orders_are_alike(schema, other, file, listed, ref, slots - 1, levels)
    if child_of(schema, file, ref, slots - 1) is some(child) {
      spec earlier = order.after_slots(schema, file, listed, ref, slots - 1, levels)
      spec count = slots_in(schema, file, child)
      orders_are_alike(schema, other, file, earlier, child, count, levels - 1)
    }
  }
}

proof fn paths_are_alike(
  schema: Schema,
  other: Schema,
  file: [u8],
  limits: Limits,
  path: [Step],
  steps: Int,
) {
  require are_all_that_differs(schema, other), 0 <= steps <= path.size
  decreases steps
  claim every level in 0..=steps {
    object_at(other, file, path, level) == object_at(schema, file, path, level)
  }

  claim finished_before(other, file, path, steps) == finished_before(schema, file, path, steps)
  claim size_before(other, file, limits, path, steps)
    == size_before(schema, file, limits, path, steps)

  if steps > 0 {
    paths_are_alike(schema, other, file, limits, path, steps - 1)
    if object_at(schema, file, path, steps - 1) is some(parent) {
      spec slot = path[steps - 1].slot
      spec earlier = finished_before(schema, file, path, steps - 1)
      first_slots_are_alike(schema, other, file, parent, slot, limits.max_depth)
      orders_are_alike(schema, other, file, earlier, parent, slot, safety.all_levels - (steps - 1))
    }
  }
}

proof fn a_path_is_as_clear(
  schema: Schema,
  other: Schema,
  file: [u8],
  limits: Limits,
  path: [Step],
) {
  require are_all_that_differs(schema, other)
  claim rejections.is_clear(other, file, limits, path)
    == rejections.is_clear(schema, file, limits, path)

  paths_are_alike(schema, other, file, limits, path, path.size)
  prove every level, step in path {
    if object_at(schema, file, path, level) is some(ref) {
      is_well_formed(other, file, ref) == is_well_formed(schema, file, ref)
        and safety.are_slots_sound(other, file, ref, step.slot, limits.max_depth - level - 1)
          == safety.are_slots_sound(schema, file, ref, step.slot, limits.max_depth - level - 1)
    }
  } by {
    if object_at(schema, file, path, level) is some(ref) {
      objects_are_alike(schema, other, file, ref)
      first_slots_are_alike(schema, other, file, ref, step.slot, limits.max_depth - level - 1)
    }
  }
}

proof fn rejections_are_alike(
  schema: Schema,
  other: Schema,
  file: [u8],
  limits: Limits,
  rejection: Rejection,
) {
  require are_all_that_differs(schema, other)
  claim rejections.is_right(other, file, limits, rejection)
    == rejections.is_right(schema, file, limits, rejection)

  if rejection is :bad_object(path, target, problem) {
    paths_are_alike(schema, other, file, limits, path, path.size)
    a_path_is_as_clear(schema, other, file, limits, path)
    objects_are_alike(schema, other, file, target)
    layout.slots_are_alike(schema, other, file, target)
    any_object_measures_alike(schema, other, file, target, limits.max_depth)
    any_object_measures_alike(schema, other, file, target, limits.max_depth - path.size)
    if problem is :defect(defect) { defects_are_alike(schema, other, file, target, defect) }
  }
}
