// Lemmas about one object and its copy.
part of copies

// An object's offsets lie one after another, and each is wholly stored or wholly missing.
pub proof fn offsets_are_apart(schema: Schema, file: [u8], ref: Ref) {
  require safety.is_well_formed(schema, file, ref)
  claim size_of(file, ref.at) <= full_size_of(schema, file, ref)
  claim every slot in 0..slots_in(schema, file, ref) {
    if is_an_offset(schema, ref, slot) {
      8 <= position_of(schema, ref, slot) <= full_size_of(schema, file, ref) - 4
        and (if safety.is_stored(schema, file, ref, slot) {
          position_of(schema, ref, slot) + 4 <= size_of(file, ref.at)
        } else {
          position_of(schema, ref, slot) >= size_of(file, ref.at)
        })
        and every earlier in 0..slot {
          if is_an_offset(schema, ref, earlier) {
            position_of(schema, ref, earlier) + 4 <= position_of(schema, ref, slot)
          }
        }
    }
  }
}

pub proof fn an_offset_names_its_child(schema: Schema, file: [u8], ref: Ref, slot: Int) {
  require 0 <= slot < slots_in(schema, file, ref)

  spec offset = offset_in(file, ref.at, position_of(schema, ref, slot))
  claim match safety.child_of(schema, file, ref, slot) {
    some(child) => is_an_offset(schema, ref, slot) and child.at == offset
    none => not is_an_offset(schema, ref, slot) or offset == 0
  }
}

// This is why an object that passed as several types can be written as any one of them.
pub proof fn the_tag_fixes_the_offsets(schema: Schema, file: [u8], a: Ref, b: Ref) {
  require safety.is_well_formed(schema, file, a), safety.is_well_formed(schema, file, b)
  require a.at == b.at
  claim slots_in(schema, file, a) == slots_in(schema, file, b)
  claim full_size_of(schema, file, a) == full_size_of(schema, file, b)
  claim if schema.shapes[a.shape] is :table(_) { a == b }
  claim every slot in 0..slots_in(schema, file, a) {
    is_an_offset(schema, a, slot) == is_an_offset(schema, b, slot)
      and position_of(schema, a, slot) == position_of(schema, b, slot)
  }
}
