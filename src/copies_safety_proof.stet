// Why a file with the same data as a safe one is safe too, and measures the same.
part of copies

spec fn moved(moves: Moves, ref: Ref) -> Ref {
  Ref { at: u32(place(moves, ref.at)), shape: ref.shape }
}

spec fn is_a_move(schema: Schema, file: [u8], other: [u8], moves: Moves) -> Bool {
  safety.is_readable(schema, file) and has_same_data(schema, file, other, moves)
}

proof fn a_copy_is_well_formed(schema: Schema, file: [u8], ref: Ref, other: [u8], moves: Moves) {
  spec to = place(moves, ref.at)

  require safety.is_well_formed(schema, file, ref), is_copied(schema, file, ref, other, to, moves)

  claim full_size_of(schema, other, moved(moves, ref)) == full_size_of(schema, file, ref)
  claim safety.is_well_formed(schema, other, moved(moves, ref))
  claim slots_in(schema, other, moved(moves, ref)) == slots_in(schema, file, ref)

  // Fields don't overlap, so changing an offset can't spoil a bool.
  prove if schema.shapes[ref.shape] is :table(table) {
    every field in table.fields {
      if field.slot is :scalar(_) { not is_in_an_offset(schema, file, ref, 8 + field.position) }
    }
  }
}

// A reachable object's copy is well formed, and its slots lead to the copies of its children.
proof fn a_copy_is_alike(schema: Schema, file: [u8], other: [u8], moves: Moves, ref: Ref) {
  require is_a_move(schema, file, other, moves), safety.is_reachable(schema, file, ref)

  spec twin = moved(moves, ref)
  claim safety.is_well_formed(schema, file, ref) and safety.is_well_formed(schema, other, twin)
  claim full_size_of(schema, other, twin) == full_size_of(schema, file, ref)
  claim slots_in(schema, other, twin) == slots_in(schema, file, ref)
  claim every slot in 0..slots_in(schema, file, ref) {
    match safety.child_of(schema, file, ref, slot) {
      some(child) => safety.is_reachable(schema, file, child)
        and safety.child_of(schema, other, twin, slot) == moved(moves, child)
      none => safety.child_of(schema, other, twin, slot) is none
    }
  } by {
    an_offset_names_its_child(schema, file, ref, slot)
    an_offset_names_its_child(schema, other, twin, slot)
    if safety.child_of(schema, file, ref, slot) is some(child) {
      safety.a_child_is_reachable(schema, file, ref, slot, child)
    }
  }

  order.lists_what_is_reachable(schema, file)
  a_copy_is_well_formed(schema, file, ref, other, moves)
}

proof fn a_copy_measures_the_same(
  schema: Schema,
  file: [u8],
  other: [u8],
  moves: Moves,
  ref: Ref,
  levels: Int,
) {
  require is_a_move(schema, file, other, moves), safety.is_reachable(schema, file, ref)
  decreases levels
  claim measure_alike(schema, file, ref, other, moved(moves, ref), levels)

  if levels > 0 {
    a_copy_is_alike(schema, file, other, moves, ref)
    prove every slot in 0..slots_in(schema, file, ref) {
      if safety.child_of(schema, file, ref, slot) is some(child) {
        measure_alike(schema, file, child, other, moved(moves, child), levels - 1)
      }
    } by {
      if safety.child_of(schema, file, ref, slot) is some(child) {
        a_copy_measures_the_same(schema, file, other, moves, child, levels - 1)
      }
    }
  }
}

spec fn is_a_copy(schema: Schema, file: [u8], moves: Moves, twin: Ref) -> Bool {
  any ref: Ref {
    safety.is_reachable(schema, file, ref) and moved(moves, ref) == twin
  }
}

proof fn only_copies_are_reached(
  schema: Schema,
  file: [u8],
  other: [u8],
  moves: Moves,
  steps: Int,
) {
  require is_a_move(schema, file, other, moves)
  decreases steps
  claim every twin: Ref {
    if safety.is_within(schema, other, twin, steps) { is_a_copy(schema, file, moves, twin) }
  }

  if steps > 0 {
    only_copies_are_reached(schema, file, other, moves, steps - 1)
    prove every ref: Ref {
      if safety.is_reachable(schema, file, ref) {
        every slot in 0..slots_in(schema, other, moved(moves, ref)) {
          if safety.child_of(schema, other, moved(moves, ref), slot) is some(twin) {
            is_a_copy(schema, file, moves, twin)
          }
        }
      }
    } by {
      a_copy_is_alike(schema, file, other, moves, ref)
    }
  }
}

proof fn every_reachable_twin_is_a_copy(schema: Schema, file: [u8], other: [u8], moves: Moves) {
  require is_a_move(schema, file, other, moves)
  claim every twin: Ref {
    if safety.is_reachable(schema, other, twin) { is_a_copy(schema, file, moves, twin) }
  }

  prove every steps: safety.Steps {
    every twin: Ref {
      if safety.is_within(schema, other, twin, steps.count) { is_a_copy(schema, file, moves, twin) }
    }
  } by {
    only_copies_are_reached(schema, file, other, moves, steps.count)
  }
}

proof fn copies_do_not_overlap(schema: Schema, file: [u8], other: [u8], moves: Moves) {
  require is_a_move(schema, file, other, moves)
  claim safety.has_no_overlap(schema, other)

  every_reachable_twin_is_a_copy(schema, file, other, moves)
}

pub proof fn the_same_data_is_as_safe(schema: Schema, file: [u8], other: [u8], moves: Moves) {
  require safety.is_readable(schema, file), has_same_data(schema, file, other, moves)
  claim safety.is_readable(schema, other) and has_same_measures(schema, file, other)

  spec root = safety.root_of(schema, file)
  copies_do_not_overlap(schema, file, other, moves)
  prove every levels: Int {
    measure_alike(schema, file, root, other, safety.root_of(schema, other), levels)
  } by {
    a_copy_measures_the_same(schema, file, other, moves, root, levels)
  }
}

pub proof fn a_standard_form_has_every_field(
  schema: Schema,
  file: [u8],
  other: [u8],
  moves: Moves,
) {
  require safety.is_readable(schema, file), is_standard_form_by(schema, file, other, moves)
  claim safety.has_every_field(schema, other)

  order.lists_what_is_reachable(schema, file)
  every_reachable_twin_is_a_copy(schema, file, other, moves)

  prove every ref: Ref {
    if safety.is_reachable(schema, file, ref) {
      size_of(other, place(moves, ref.at)) == full_size_of(schema, other, moved(moves, ref))
    }
  }
}
