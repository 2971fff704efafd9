// The standard order, as README.md says it: depth first from the root, through fields and items in
// order, with each object after all that it leads to. Like safety.stet, this never runs.
import ./objects { Ref }
import ./safety
import ./schema { Schema }

// The recursion needs a limit, since a file may have a cycle. No accepted file is deeper than this.
pub const all_levels = Int.max_value()

// Adds to a list all that an object's first few slots lead to, apart from what's listed already.
pub spec fn after_slots(
  schema: Schema,
  file: [u8],
  listed: [Ref],
  ref: Ref,
  slots: Int,
  levels: Int,
) -> [Ref] {
  decreases (levels, slots)

  if levels <= 0 or slots <= 0 { return listed }
  earlier = after_slots(schema, file, listed, ref, slots - 1, levels)
  child = safety.child_of(schema, file, ref, slots - 1) else return earlier
  if earlier.has(child) { return earlier }
  after_slots(schema, file, earlier, child, safety.slots_in(schema, file, child), levels - 1)
    + [child]
}

// An object is listed once for each type that's claimed for it.
pub spec fn standard(schema: Schema, file: [u8]) -> [Ref] {
  root = safety.root_of(schema, file)
  after_slots(schema, file, [], root, safety.slots_in(schema, file, root), all_levels) + [root]
}
