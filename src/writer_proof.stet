// Why the writer's claims hold: what's true after each object, and the lemmas that it needs.
part of writer

// An object's offsets are 0, or lead to objects that have been moved.
spec fn has_known_offsets(schema: Schema, file: [u8], ref: Ref, moves: Moves) -> Bool {
  every slot in 0..safety.slots_in(schema, file, ref) {
    if safety.child_of(schema, file, ref, slot) is some(child) {
      moves.has(child.at) and child.at > 0
    }
  }
}

spec fn is_copied_in_full(
  schema: Schema,
  file: [u8],
  ref: Ref,
  output: [u8],
  to: Int,
  moves: Moves,
) -> Bool {
  safety.size_of(output, to) == safety.full_size_of(schema, file, ref)
    and copies.is_copied(schema, file, ref, output, to, moves)
}

// The output has an object at `to`, and the offsets in its first few slots follow the moves.
spec fn is_partly_copied(
  schema: Schema,
  file: [u8],
  ref: Ref,
  output: [u8],
  to: Int,
  moves: Moves,
  slots: Int,
) -> Bool {
  safety.size_of(output, to) == safety.full_size_of(schema, file, ref)
    and (every byte in 0..4 {
      safety.byte_at(output, to + byte) == safety.byte_at(file, ref.at + byte)
    })
    and (every byte in 8..safety.full_size_of(schema, file, ref) {
      copies.is_in_an_offset(schema, file, ref, byte)
        or safety.byte_at(output, to + byte)
          == copies.byte_in(schema, ref.shape, file, ref.at, byte)
    })
    and every slot in 0..safety.slots_in(schema, file, ref) {
      position = copies.position_of(schema, ref, slot)
      offset = copies.offset_in(file, ref.at, position)
      if copies.is_an_offset(schema, ref, slot) {
        safety.u32_at(output, to + position)
          == if slot < slots { place(moves, offset) } else { offset }
      }
    }
}

// The output has the first few of these objects.
spec fn is_written(
  schema: Schema,
  file: [u8],
  listed: [Ref],
  count: Int,
  output: [u8],
  moves: Moves,
) -> Bool {
  0 <= count <= listed.size
    and output.size == order.packed_size(schema, file, listed, count)
    and copies.are_packed(schema, file, listed, count, moves)
    and (every at, _ in moves {
      any i in 0..count { listed[i].at == at }
    })
    and every i in 0..count {
      moves.has(listed[i].at)
        and is_copied_in_full(schema, file, listed[i], output, place(moves, listed[i].at), moves)
        and every j in 0..count {
          listed[i].at == listed[j].at
            or copies.are_placed_apart(output, moves, listed[i].at, listed[j].at)
        }
    }
}

proof fn children_are_written(
  schema: Schema,
  file: [u8],
  listed: [Ref],
  count: Int,
  moves: Moves,
  index: Int,
) {
  require order.has_children_first(schema, file, listed), 0 <= index <= count <= listed.size
  require index < listed.size, every i in 0..count { moves.has(listed[i].at) }
  claim has_known_offsets(schema, file, listed[index], moves)
}

// A copy isn't spoiled by more objects after it, or by a change to the file's header.
proof fn a_copy_lasts(
  schema: Schema,
  file: [u8],
  ref: Ref,
  to: Int,
  output: [u8],
  moves: Moves,
  later_output: [u8],
  later_moves: Moves,
) {
  require safety.is_well_formed(schema, file, ref), has_known_offsets(schema, file, ref, moves)
  require is_copied_in_full(schema, file, ref, output, to, moves)
  require output.size <= later_output.size
  require every byte in 8..output.size { later_output[byte] == output[byte] }
  require every at, _ in moves { later_moves.get(at) == moves.get(at) }
  claim is_copied_in_full(schema, file, ref, later_output, to, later_moves)

  copies.offsets_are_apart(schema, file, ref)
  prove safety.size_of(later_output, to) == safety.size_of(output, to)
}

proof fn skipping_an_object(
  schema: Schema,
  file: [u8],
  listed: [Ref],
  count: Int,
  output: [u8],
  moves: Moves,
) {
  require order.has_children_first(schema, file, listed)
  require is_written(schema, file, listed, count, output, moves)
  require count < listed.size, moves.has(listed[count].at)
  claim is_written(schema, file, listed, count + 1, output, moves)

  spec ref = listed[count]
  prove every i in 0..count {
    if listed[i].at == ref.at {
      is_copied_in_full(schema, file, ref, output, place(moves, ref.at), moves)
    }
  } by {
    copies.the_tag_fixes_the_offsets(schema, file, listed[i], ref)
  }
}

proof fn adding_an_object(
  schema: Schema,
  file: [u8],
  listed: [Ref],
  count: Int,
  output: [u8],
  moves: Moves,
  later_output: [u8],
  later_moves: Moves,
) {
  require order.has_children_first(schema, file, listed)
  require is_written(schema, file, listed, count, output, moves)
  require count < listed.size, not moves.has(listed[count].at)
  require output.is_prefix_of(later_output)
  require later_output.size == output.size + safety.full_size_of(schema, file, listed[count])
  require is_copied_in_full(schema, file, listed[count], later_output, output.size, moves)
  require later_moves.get(listed[count].at) is some(to) and to == output.size
  require every at: u32 {
    at == listed[count].at or later_moves.get(at) == moves.get(at)
  }

  claim is_written(schema, file, listed, count + 1, later_output, later_moves)

  children_are_written(schema, file, listed, count, moves, count)
  a_copy_lasts(
    schema,
    file,
    listed[count],
    output.size,
    later_output,
    moves,
    later_output,
    later_moves,
  )
  prove every i in 0..count {
    is_copied_in_full(
      schema,
      file,
      listed[i],
      later_output,
      place(moves, listed[i].at),
      later_moves,
    )
  } by {
    children_are_written(schema, file, listed, count, moves, i)
    a_copy_lasts(
      schema,
      file,
      listed[i],
      place(moves, listed[i].at),
      output,
      moves,
      later_output,
      later_moves,
    )
  }

  prove order.is_first(listed, count)
  prove every i in 0..count {
    place(later_moves, listed[i].at) == place(moves, listed[i].at)
  }
}

proof fn setting_the_root(schema: Schema, file: [u8], output: [u8], moves: Moves, whole: [u8]) {
  spec listed = order.standard(schema, file)

  require safety.is_readable(schema, file)
  require is_written(schema, file, listed, listed.size, output, moves)
  require whole.size == output.size, every byte in 8..output.size { whole[byte] == output[byte] }
  require safety.has_header(whole), safety.u32_at(whole, 4) == place(moves, safety.u32_at(file, 4))

  claim copies.is_standard_form_by(schema, file, whole, moves)

  order.lists_what_is_reachable(schema, file)
  prove every i, ref in listed {
    is_copied_in_full(schema, file, ref, whole, place(moves, ref.at), moves)
  } by {
    children_are_written(schema, file, listed, listed.size, moves, i)
    a_copy_lasts(schema, file, ref, place(moves, ref.at), output, moves, whole, moves)
  }
}
