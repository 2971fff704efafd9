// Writes an accepted file in the standard order: depth first from the root, through fields and
// items in order, with each object just after the last new one that it leads to. So every offset
// points backward, and the root comes last. Each table is written at its full size.
part writer_proof

import bitset { BitSet }
import ./checker { Accepted, Limits }
import ./copies { Moves, place }
import ./objects { Ref }
import ./order
import ./safety
import ./schema { Schema }
import ./strict

must only panic explicitly

// Returns none if the missing fields would take the output past what the format allows.
pub fn in_standard_order(accepted: Accepted) -> List<u8>? {
  claim (result is none) == (order.standard_size(accepted.schema, accepted.file) > 1 << 32)

  // The output has the input's data, with every field, in the standard order, and nothing else.
  claim if result is some(written) {
    copies.is_standard_form(accepted.schema, accepted.file, written)
      and written.size <= accepted.expanded_size
  }

  // Every missing field holds its default, and every stored number or bool holds what was stored.
  claim if result is some(written) {
    copies.stores_every_value(accepted.schema, accepted.file, written)
  }

  claim if safety.has_every_field(accepted.schema, accepted.file) {
    result is some(written) and written.size <= accepted.file.size
  }

  // It has the same depth and expanded size, and is safe within any limits that the input is.
  claim if result is some(written) {
    copies.has_same_measures(accepted.schema, accepted.file, written) and every limits: Limits {
      safety.is_safe(accepted.schema, written, limits.max_size, limits.max_depth)
        == safety.is_safe(accepted.schema, accepted.file, limits.max_size, limits.max_depth)
    }
  }

  // That's still true with every + and default taken out of the schema.
  claim if result is some(written) { strict.needs_no_marks(accepted.schema, written) }

  claim terminates
  claim never panics

  (schema, file, listed) = (accepted.schema, accepted.file, accepted.examined)
  proof order.lists_what_is_reachable(schema, file)
  proof order.packing_is_no_larger_than_unpacking(schema, file)
  proof if safety.has_every_field(schema, file) {
    order.packing_never_grows(schema, file, listed, listed.size)
  }

  size = try output_size(accepted)
  var output = copy file[..objects.file_header_size]
  output.reserve(size - output.size)
  var moves = Moves()
  for done, ref in listed {
    invariant is_written(schema, file, listed, done, output, moves) and output[..4] == file[..4]

    // An object's tag fixes where its offsets are, so any type that it passed as will do.
    if moves.has(ref.at) {
      proof skipping_an_object(schema, file, listed, done, output, moves)
      continue
    }

    proof order.later_objects_only_add(schema, file, listed, done + 1)
    proof children_are_written(schema, file, listed, done, moves, done)
    spec before = (output, moves)
    start = u32(output.size)
    add_object(edit output, schema, file, ref, moves)
    moves[ref.at] = start
    proof adding_an_object(schema, file, listed, done, before.0, before.1, output, moves)
  }

  spec without_root = output
  output.store_le32(objects.root_position, moves[file.load_le32(objects.root_position)])
  proof setting_the_root(schema, file, without_root, moves, output)
  proof copies.the_same_data_is_as_safe(schema, file, output, moves)
  proof copies.a_standard_form_has_every_field(schema, file, output, moves)
  proof copies.a_standard_form_stores_every_value(schema, file, output, moves)
  proof strict.a_whole_file_needs_no_marks(schema, output)
  output
}

// A small file can leave out gigabytes, so they're added up before any is allocated.
fn output_size(accepted: Accepted) -> Size? {
  spec whole = order.standard_size(accepted.schema, accepted.file)
  claim if result is some(size) { size == whole and size <= 1 << 32 } else { whole > 1 << 32 }

  var size = objects.file_header_size, counted = BitSet.new()
  (schema, file, listed) = (accepted.schema, accepted.file, accepted.examined)
  for done, ref in listed {
    invariant size == order.packed_size(schema, file, listed, done) and size <= 1 << 32
    invariant every at: u32 {
      counted.has(at) == any i in 0..done { listed[i].at == at }
    }

    if counted.add(ref.at) { size += objects.full_size(schema, file, ref) }
    if size > objects.format_limit { return none }
  }

  size
}

// The output doesn't depend on where the input kept its objects, on what it can't reach, or on
// whether a field was missing or stored as its default. The output has the same data too, so
// writing it again changes nothing.
pub proof fn places_are_ignored(first: Accepted, second: Accepted, moves: Moves) {
  require identical(first.schema, second.schema)
  require copies.has_same_data(first.schema, first.file, second.file, moves)
  claim in_standard_order(first) == in_standard_order(second)

  copies.the_same_data_has_one_size(first.schema, first.file, second.file, moves)
  if (in_standard_order(first), in_standard_order(second)) is (some(form), some(other_form)) {
    copies.the_same_data_has_one_form(
      first.schema, first.file, second.file, moves, form, other_form,
    )
  }
}

fn add_object(edit output: List<u8>, schema: Schema, file: [u8], ref: Ref, moves: Moves) {
  proved require safety.is_well_formed(schema, file, ref)
  proved require has_known_offsets(schema, file, ref, moves)
  proved require 8 <= output.size <= (1 << 32) - safety.full_size_of(schema, file, ref)
  claim (old output).is_prefix_of(output)
  claim output.size == old output.size + safety.full_size_of(schema, file, ref)
  claim is_copied_in_full(schema, file, ref, output, old output.size, moves)

  proof copies.offsets_are_apart(schema, file, ref)
  start = output.size
  add_in_full(edit output, schema, file, ref)
  for slot in 0..objects.slot_count(schema, file, ref) {
    invariant output.size == start + safety.full_size_of(schema, file, ref)
    invariant (old output).is_prefix_of(output)
    invariant is_partly_copied(schema, file, ref, output, start, moves, slot)

    proof copies.an_offset_names_its_child(schema, file, ref, slot)
    child = objects.child(schema, file, ref, slot) else continue
    output.store_le32(start + child.position, moves[child.ref.at])
  }
}

// Adds an object as it is, but with the defaults for its missing fields.
fn add_in_full(edit output: List<u8>, schema: Schema, file: [u8], ref: Ref) {
  proved require safety.is_well_formed(schema, file, ref)
  proved require output.size + safety.full_size_of(schema, file, ref) <= 1 << 32
  claim (old output).is_prefix_of(output)
  claim output.size == old output.size + safety.full_size_of(schema, file, ref)
  claim safety.size_of(output, old output.size) == safety.full_size_of(schema, file, ref)
  claim every byte in 0..safety.full_size_of(schema, file, ref) {
    4 <= byte < 8
      or safety.byte_at(output, old output.size + byte)
        == copies.byte_in(schema, ref.shape, file, ref.at, byte)
  }

  (start, size) = (output.size, objects.full_size(schema, file, ref))
  stored_size = objects.size_at(file, ref.at)
  output.extend(file[ref.at..ref.at + stored_size])
  if stored_size == size { return }

  :table(table) = schema.shapes[ref.shape] else never
  output.extend(table.default_body[stored_size - objects.object_header_size..])
  output.store_le32(start + objects.body_size_position, u32(size - objects.object_header_size))
}
