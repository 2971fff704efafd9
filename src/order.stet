// The standard order, as README.md says it: depth first from the root, through fields and items in
// order, with each object after all that it leads to. Like safety.stet, this never runs.
part order_proof

import ./objects { Ref }
import ./safety
import ./schema { Schema }

// Adds to a list all that an object's first few slots lead to, apart from what's listed already.
pub spec fn after_slots(
  schema: Schema,
  file: [u8],
  listed: [Ref],
  ref: Ref,
  slots: Int,
  levels: Int,
) -> [Ref] {
  decreases (levels, slots)

  if levels <= 0 or slots <= 0 { return listed }
  earlier = after_slots(schema, file, listed, ref, slots - 1, levels)
  child = safety.child_of(schema, file, ref, slots - 1) else return earlier
  if earlier.has(child) { return earlier }
  after_slots(schema, file, earlier, child, safety.slots_in(schema, file, child), levels - 1)
    + [child]
}

// An object is listed once for each type that's claimed for it.
pub spec fn standard(schema: Schema, file: [u8]) -> [Ref] {
  root = safety.root_of(schema, file)
  after_slots(schema, file, [], root, safety.slots_in(schema, file, root), safety.all_levels)
    + [root]
}

// An object that's listed under several types is only written the first time.
pub spec fn is_first(listed: [Ref], index: Int) -> Bool {
  listed.get(index) is some(ref) and every earlier in 0..index { listed[earlier].at != ref.at }
}

// The size of a file that has just the first few of these objects, in full and with no gaps.
pub spec fn packed_size(schema: Schema, file: [u8], listed: [Ref], count: Int) -> Int {
  decreases count
  claim result >= 8

  ref = listed.get(count - 1) else return 8
  packed_size(schema, file, listed, count - 1)
    + if is_first(listed, count - 1) { safety.full_size_of(schema, file, ref) } else { 0 }
}

pub spec fn standard_size(schema: Schema, file: [u8]) -> Int {
  listed = standard(schema, file)
  packed_size(schema, file, listed, listed.size)
}
