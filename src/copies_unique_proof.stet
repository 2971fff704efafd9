// Why files with the same data have the same standard form, byte for byte.
part of copies

// The second list has the copies of the first one's objects.
spec fn lists_copies(
  schema: Schema,
  file: [u8],
  moves: Moves,
  listed: [Ref],
  twins: [Ref],
) -> Bool {
  twins.size == listed.size and every i, ref in listed {
    safety.is_reachable(schema, file, ref) and twins[i] == moved(moves, ref)
  }
}

proof fn copies_are_listed_alike(
  schema: Schema,
  file: [u8],
  other: [u8],
  moves: Moves,
  listed: [Ref],
  twins: [Ref],
  ref: Ref,
  slots: Int,
  levels: Int,
) {
  require is_a_move(schema, file, other, moves), safety.is_reachable(schema, file, ref)
  require lists_copies(schema, file, moves, listed, twins), slots <= slots_in(schema, file, ref)
  decreases (levels, slots)
  claim lists_copies(
    schema,
    file,
    moves,
    order.after_slots(schema, file, listed, ref, slots, levels),
    order.after_slots(schema, other, twins, moved(moves, ref), slots, levels),
  )

  if levels > 0 and slots > 0 {
    a_copy_is_alike(schema, file, other, moves, ref)
    copies_are_listed_alike(schema, file, other, moves, listed, twins, ref, slots - 1, levels)
    spec earlier = order.after_slots(schema, file, listed, ref, slots - 1, levels)
    spec earlier_twins =
      order.after_slots(schema, other, twins, moved(moves, ref), slots - 1, levels)
    if safety.child_of(schema, file, ref, slots - 1) is some(child) {
      spec count = slots_in(schema, file, child)
      a_copy_is_alike(schema, file, other, moves, child)
      prove earlier_twins.has(moved(moves, child)) == earlier.has(child)
      copies_are_listed_alike(
        schema,
        file,
        other,
        moves,
        earlier,
        earlier_twins,
        child,
        count,
        levels - 1,
      )
    }
  }
}

proof fn the_orders_match(schema: Schema, file: [u8], other: [u8], moves: Moves) {
  require is_a_move(schema, file, other, moves)
  claim lists_copies(
    schema,
    file,
    moves,
    order.standard(schema, file),
    order.standard(schema, other),
  )

  spec root = safety.root_of(schema, file)
  copies_are_listed_alike(
    schema,
    file,
    other,
    moves,
    [],
    [],
    root,
    slots_in(schema, file, root),
    safety.all_levels,
  )
}

proof fn copies_pack_alike(
  schema: Schema,
  file: [u8],
  other: [u8],
  moves: Moves,
  listed: [Ref],
  twins: [Ref],
  count: Int,
) {
  require is_a_move(schema, file, other, moves), lists_copies(schema, file, moves, listed, twins)
  decreases count
  claim order.is_first(twins, count - 1) == order.is_first(listed, count - 1)
  claim order.packed_size(schema, other, twins, count)
    == order.packed_size(schema, file, listed, count)

  if listed.get(count - 1) is some(ref) {
    copies_pack_alike(schema, file, other, moves, listed, twins, count - 1)
    prove every i in 0..count {
      (twins[i].at == twins[count - 1].at) == (listed[i].at == ref.at)
    }
  }
}

pub proof fn the_same_data_has_one_size(schema: Schema, file: [u8], other: [u8], moves: Moves) {
  require safety.is_readable(schema, file), has_same_data(schema, file, other, moves)
  claim order.standard_size(schema, other) == order.standard_size(schema, file)

  spec listed = order.standard(schema, file)
  the_orders_match(schema, file, other, moves)
  copies_pack_alike(schema, file, other, moves, listed, order.standard(schema, other), listed.size)
}

// Two files with the same data, and a standard form of each.
spec data TwoForms {
  schema: Schema,
  file: List<u8>,
  other: List<u8>,
  moves: Moves,
  form: List<u8>,
  to_form: Moves,
  other_form: List<u8>,
  to_other_form: Moves,
}

spec fn TwoForms.are_valid(self) -> Bool {
  is_a_move(@schema, @file, @other, @moves)
    and is_standard_form_by(@schema, @file, @form, @to_form)
    and is_standard_form_by(@schema, @other, @other_form, @to_other_form)
}

spec fn TwoForms.agree_on(self, at: Int) -> Bool {
  place(@to_other_form, place(@moves, at)) == place(@to_form, at)
}

proof fn the_places_match(both: TwoForms, count: Int) {
  spec listed = order.standard(both.schema, both.file)

  require both.are_valid(), 0 <= count <= listed.size
  decreases count

  claim every i in 0..count { both.agree_on(listed[i].at) }

  if count > 0 {
    spec twins = order.standard(both.schema, both.other)
    the_places_match(both, count - 1)
    the_orders_match(both.schema, both.file, both.other, both.moves)
    copies_pack_alike(both.schema, both.file, both.other, both.moves, listed, twins, count)
    copies_pack_alike(both.schema, both.file, both.other, both.moves, listed, twins, count - 1)
  }
}

proof fn a_word_fixes_its_bytes(a: [u8], b: [u8], at: Int) {
  require u32_at(a, at) == u32_at(b, at)
  claim every byte in at..at + 4 { byte_at(a, byte) == byte_at(b, byte) }
}

proof fn the_objects_match(both: TwoForms, ref: Ref) {
  spec schema = both.schema
  spec to = place(both.to_form, ref.at)

  require both.are_valid(), safety.is_reachable(schema, both.file, ref)

  claim every byte in to..to + full_size_of(schema, both.file, ref) {
    byte_at(both.form, byte) == byte_at(both.other_form, byte)
  }

  spec twin = moved(both.moves, ref)
  order.lists_what_is_reachable(schema, both.file)
  the_same_data_is_as_safe(schema, both.file, both.other, both.moves)
  order.lists_what_is_reachable(schema, both.other)
  the_orders_match(schema, both.file, both.other, both.moves)
  the_places_match(both, order.standard(schema, both.file).size)
  a_copy_is_alike(schema, both.file, both.other, both.moves, ref)
  prove safety.is_reachable(schema, both.other, twin) and both.agree_on(ref.at)
  prove is_copied(schema, both.file, ref, both.form, to, both.to_form)
  prove is_copied(schema, both.file, ref, both.other, twin.at, both.moves)
  prove is_copied(schema, both.other, twin, both.other_form, to, both.to_other_form)
  prove size_of(both.form, to) == full_size_of(schema, both.file, ref)
  prove size_of(both.other_form, to) == full_size_of(schema, both.file, ref)
  a_word_fixes_its_bytes(both.form, both.other_form, to + 4)
  offsets_are_apart(schema, both.file, ref)
  prove every slot in 0..slots_in(schema, both.file, ref) {
    if is_an_offset(schema, ref, slot) {
      every byte in to + position_of(schema, ref, slot)..to + position_of(schema, ref, slot) + 4 {
        byte_at(both.form, byte) == byte_at(both.other_form, byte)
      }
    }
  } by {
    an_offset_names_its_child(schema, both.file, ref, slot)
    prove both.agree_on(offset_in(both.file, ref.at, position_of(schema, ref, slot)))
    a_word_fixes_its_bytes(both.form, both.other_form, to + position_of(schema, ref, slot))
  }
}

proof fn the_bytes_match(both: TwoForms, count: Int) {
  spec listed = order.standard(both.schema, both.file)

  require both.are_valid(), 0 <= count <= listed.size
  decreases count

  claim every byte in 0..order.packed_size(both.schema, both.file, listed, count) {
    byte_at(both.form, byte) == byte_at(both.other_form, byte)
  }

  if count > 0 {
    the_bytes_match(both, count - 1)
    the_objects_match(both, listed[count - 1])
  } else {
    the_places_match(both, listed.size)
  }
}

proof fn the_forms_match(both: TwoForms) {
  require both.are_valid()
  claim both.form == both.other_form

  spec listed = order.standard(both.schema, both.file)
  the_same_data_has_one_size(both.schema, both.file, both.other, both.moves)
  the_bytes_match(both, listed.size)
}

pub proof fn the_same_data_has_one_form(
  schema: Schema,
  file: [u8],
  other: [u8],
  moves: Moves,
  form: [u8],
  other_form: [u8],
) {
  require safety.is_readable(schema, file), has_same_data(schema, file, other, moves)
  require is_standard_form(schema, file, form), is_standard_form(schema, other, other_form)
  claim form == other_form

  prove every to_form: Moves {
    every to_other_form: Moves {
      if is_standard_form_by(schema, file, form, to_form)
          and is_standard_form_by(schema, other, other_form, to_other_form) {
        form == other_form
      }
    }
  } by {
    the_forms_match(TwoForms {
      schema,
      file,
      other,
      moves,
      form,
      to_form,
      other_form,
      to_other_form,
    })
  }
}
