// What the writer needs to know about the standard order of a readable file.
part of order

pub spec fn are_slots_listed(
  schema: Schema,
  file: [u8],
  listed: [Ref],
  ref: Ref,
  slots: Int,
) -> Bool {
  every slot in 0..slots {
    if safety.child_of(schema, file, ref, slot) is some(child) { listed.has(child) }
  }
}

// Each object is reachable and well formed, and comes after those that it leads to.
pub spec fn has_children_first(schema: Schema, file: [u8], listed: [Ref]) -> Bool {
  every i, ref in listed {
    safety.is_reachable(schema, file, ref)
      and safety.is_well_formed(schema, file, ref)
      and are_slots_listed(schema, file, listed[..i], ref, safety.slots_in(schema, file, ref))
  }
}

proof fn listing_a_parent(schema: Schema, file: [u8], listed: [Ref], ref: Ref) {
  require has_children_first(schema, file, listed)
  require safety.is_reachable(schema, file, ref), safety.is_well_formed(schema, file, ref)
  require are_slots_listed(schema, file, listed, ref, safety.slots_in(schema, file, ref))
  claim has_children_first(schema, file, listed + [ref])
}

proof fn listing_slots(
  schema: Schema,
  file: [u8],
  listed: [Ref],
  ref: Ref,
  slots: Int,
  levels: Int,
) {
  require has_children_first(schema, file, listed)
  require safety.is_reachable(schema, file, ref), safety.is_sound(schema, file, ref, levels)
  decreases (levels, slots)

  spec longer = after_slots(schema, file, listed, ref, slots, levels)
  claim has_children_first(schema, file, longer)
  claim every other in listed { longer.has(other) }
  claim are_slots_listed(schema, file, longer, ref, slots)

  if slots > 0 {
    listing_slots(schema, file, listed, ref, slots - 1, levels)
    spec earlier = after_slots(schema, file, listed, ref, slots - 1, levels)
    if safety.child_of(schema, file, ref, slots - 1) is some(child) and not earlier.has(child) {
      spec count = safety.slots_in(schema, file, child)
      safety.a_child_is_reachable(schema, file, ref, slots - 1, child)
      listing_slots(schema, file, earlier, child, count, levels - 1)
      listing_a_parent(
        schema,
        file,
        after_slots(schema, file, earlier, child, count, levels - 1),
        child,
      )
    }
  }
}

proof fn none_is_left_out(schema: Schema, file: [u8], listed: [Ref], steps: Int) {
  require has_children_first(schema, file, listed), listed.has(safety.root_of(schema, file))
  decreases steps
  claim every ref: Ref {
    if safety.is_within(schema, file, ref, steps) { listed.has(ref) }
  }

  if steps > 0 { none_is_left_out(schema, file, listed, steps - 1) }
}

pub proof fn lists_what_is_reachable(schema: Schema, file: [u8]) {
  require safety.is_readable(schema, file)
  claim has_children_first(schema, file, standard(schema, file))
  claim every ref: Ref {
    standard(schema, file).has(ref) == safety.is_reachable(schema, file, ref)
  }

  spec root = safety.root_of(schema, file)
  spec count = safety.slots_in(schema, file, root)
  listing_slots(schema, file, [], root, count, safety.all_levels)
  prove every steps: safety.Steps {
    every ref: Ref {
      if safety.is_within(schema, file, ref, steps.count) { standard(schema, file).has(ref) }
    }
  } by {
    none_is_left_out(schema, file, standard(schema, file), steps.count)
  }
}

// The size of those of the first few objects that start in this range.
spec fn size_between(file: [u8], listed: [Ref], count: Int, low: Int, high: Int) -> Int {
  decreases count

  ref = listed.get(count - 1) else return 0
  size_between(file, listed, count - 1, low, high)
    + if is_first(listed, count - 1) and low <= ref.at < high {
      safety.size_of(file, ref.at)
    } else {
      0
    }
}

spec fn are_apart(file: [u8], listed: [Ref]) -> Bool {
  every a in listed {
    every b in listed {
      if a.at < b.at { a.at + safety.size_of(file, a.at) <= b.at }
    }
  }
}

// The last object cuts the range in two, and the others each fit on one side of it.
proof fn a_range_has_room(file: [u8], listed: [Ref], count: Int, low: Int, high: Int) {
  require 0 <= count <= listed.size, low <= high, are_apart(file, listed)
  require every ref in listed {
    if low <= ref.at < high { ref.at + safety.size_of(file, ref.at) <= high }
  }

  decreases count
  claim size_between(file, listed, count, low, high) <= high - low

  if listed.get(count - 1) is some(ref) {
    a_range_has_room(file, listed, count - 1, low, high)
    if is_first(listed, count - 1) and low <= ref.at < high {
      spec end = ref.at + safety.size_of(file, ref.at)
      a_range_has_room(file, listed, count - 1, low, ref.at)
      a_range_has_room(file, listed, count - 1, end, high)
    }
  }
}

pub proof fn packing_never_grows(schema: Schema, file: [u8], listed: [Ref], count: Int) {
  require safety.is_readable(schema, file), has_children_first(schema, file, listed)
  require safety.has_every_field(schema, file), 0 <= count <= listed.size
  claim packed_size(schema, file, listed, count) <= file.size

  a_range_has_room(file, listed, count, 8, file.size)
}

pub proof fn later_objects_only_add(schema: Schema, file: [u8], listed: [Ref], count: Int) {
  require 0 <= count <= listed.size
  decreases listed.size - count
  claim packed_size(schema, file, listed, count) <= packed_size(schema, file, listed, listed.size)

  if count < listed.size { later_objects_only_add(schema, file, listed, count + 1) }
}

spec fn total_size(schema: Schema, file: [u8], listed: [Ref]) -> Int {
  listed.sum(ref => safety.full_size_of(schema, file, ref))
}

// Each object that's listed is unpacked at least once.
proof fn listing_is_no_larger_than_unpacking(
  schema: Schema,
  file: [u8],
  listed: [Ref],
  ref: Ref,
  slots: Int,
  levels: Int,
) {
  require safety.is_sound(schema, file, ref, levels)
  decreases (levels, slots)
  claim total_size(schema, file, after_slots(schema, file, listed, ref, slots, levels))
      + safety.full_size_of(schema, file, ref)
    <= total_size(schema, file, listed) + safety.size_up_to(schema, file, ref, slots, levels - 1)

  if slots > 0 {
    listing_is_no_larger_than_unpacking(schema, file, listed, ref, slots - 1, levels)
    spec earlier = after_slots(schema, file, listed, ref, slots - 1, levels)
    if safety.child_of(schema, file, ref, slots - 1) is some(child) {
      spec count = safety.slots_in(schema, file, child)
      listing_is_no_larger_than_unpacking(schema, file, earlier, child, count, levels - 1)
      safety.all_slots_make_the_size(schema, file, child, levels - 2)
    }
  }
}

proof fn packing_is_within_the_total(schema: Schema, file: [u8], listed: [Ref], count: Int) {
  require 0 <= count <= listed.size
  decreases count
  claim packed_size(schema, file, listed, count) <= 8 + total_size(schema, file, listed[..count])

  if count > 0 { packing_is_within_the_total(schema, file, listed, count - 1) }
}

pub proof fn packing_is_no_larger_than_unpacking(schema: Schema, file: [u8]) {
  spec root = safety.root_of(schema, file)

  require safety.is_readable(schema, file)

  claim standard_size(schema, file)
    <= 8 + safety.expanded_size(schema, file, root, safety.all_levels)

  spec count = safety.slots_in(schema, file, root)
  listing_is_no_larger_than_unpacking(schema, file, [], root, count, safety.all_levels)
  safety.all_slots_make_the_size(schema, file, root, safety.all_levels - 1)
  packing_is_within_the_total(schema, file, standard(schema, file), standard(schema, file).size)
}
