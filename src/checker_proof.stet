// Why the checker's claims hold: what's true at each step of the walk, and the lemmas that it
// needs.
part of checker

proof fn missing_slots_add_nothing(
  schema: Schema,
  file: [u8],
  visit: Visit,
  slots: Int,
  levels: Int,
) {
  require safety.has_stored_slots(schema, file, visit.ref, visit.slot_count),
    visit.slot_count <= slots
  decreases slots
  claim size_up_to(schema, file, visit.ref, slots, levels)
    == size_up_to(schema, file, visit.ref, visit.slot_count, levels)

  if slots > visit.slot_count {
    missing_slots_add_nothing(schema, file, visit, slots - 1, levels)
  }
}

// Once there are enough levels for an object, more of them change nothing.
proof fn spare_levels(schema: Schema, file: [u8], ref: Ref, levels: Int, more: Int) {
  require safety.is_sound(schema, file, ref, levels), levels <= more
  decreases levels
  claim safety.is_sound(schema, file, ref, more)
  claim safety.expanded_size(schema, file, ref, more)
    == safety.expanded_size(schema, file, ref, levels)

  prove every slot in 0..safety.slots_in(schema, file, ref) {
    if safety.child_of(schema, file, ref, slot) is some(child) {
      safety.is_sound(schema, file, child, more - 1)
        and safety.expanded_size(schema, file, child, more - 1)
          == safety.expanded_size(schema, file, child, levels - 1)
    }
  } by {
    if safety.child_of(schema, file, ref, slot) is some(child) {
      spare_levels(schema, file, child, levels - 1, more - 1)
    }
  }
}

spec fn is_measure_of(
  schema: Schema,
  file: [u8],
  limits: Limits,
  ref: Ref,
  measure: Measure,
) -> Bool {
  safety.is_sound(schema, file, ref, measure.depth)
    and not safety.is_sound(schema, file, ref, measure.depth - 1)
    and measure.size == safety.expanded_size(schema, file, ref, limits.max_depth)
}

// A visit has the measure of its object and of the slots that are done, and is within the limits.
spec fn is_measured(schema: Schema, file: [u8], limits: Limits, visit: Visit, level: Int) -> Bool {
  safety.is_well_formed(schema, file, visit.ref)
    and visit.slot <= visit.slot_count
    and safety.has_stored_slots(schema, file, visit.ref, visit.slot_count)
    and visit.so_far.size == size_up_to(schema, file, visit.ref, visit.slot, limits.max_depth)
    and visit.so_far.size <= visit.room
    and 1 <= visit.so_far.depth <= limits.max_depth - level
    and are_slots_sound(schema, file, visit.ref, visit.slot, visit.so_far.depth - 1)
    and not safety.is_sound(schema, file, visit.ref, visit.so_far.depth - 1)
}

proof fn adding_a_child(
  schema: Schema,
  file: [u8],
  ref: Ref,
  slot: Int,
  depth: Int,
  child: Ref,
  child_depth: Int,
) {
  require safety.child_of(schema, file, ref, slot) == child
  require are_slots_sound(schema, file, ref, slot, depth - 1)
  require safety.is_sound(schema, file, child, child_depth),
    not safety.is_sound(schema, file, child, child_depth - 1)
  claim are_slots_sound(schema, file, ref, slot + 1, max(depth - 1, child_depth))
  claim not safety.is_sound(schema, file, ref, child_depth)

  spec deepest = max(depth - 1, child_depth)
  spare_levels(schema, file, child, child_depth, deepest)
  prove every earlier in 0..slot {
    if safety.child_of(schema, file, ref, earlier) is some(other) {
      safety.is_sound(schema, file, other, deepest)
    }
  } by {
    if safety.child_of(schema, file, ref, earlier) is some(other) {
      spare_levels(schema, file, other, depth - 1, deepest)
    }
  }
}

proof fn finishing(schema: Schema, file: [u8], limits: Limits, visit: Visit, level: Int) {
  require is_measured(schema, file, limits, visit, level),
    visit.slot == visit.slot_count,
    level >= 0
  claim is_measure_of(schema, file, limits, visit.ref, visit.so_far)
  claim safety.is_sound(schema, file, visit.ref, limits.max_depth)

  spec slots = safety.slots_in(schema, file, visit.ref)
  missing_slots_add_nothing(schema, file, visit, slots, limits.max_depth)
  safety.all_slots_make_the_size(schema, file, visit.ref, limits.max_depth)
  spare_levels(schema, file, visit.ref, visit.so_far.depth, limits.max_depth)
  spare_levels(schema, file, visit.ref, visit.so_far.depth, limits.max_depth + 1)
}

spec fn Walk.has_true_measures(self) -> Bool {
  (every level, visit in @stack { is_measured(@schema, @file, @limits, visit, level) })
    and every ref, status in @statuses {
      if status is :finished(measure) { is_measure_of(@schema, @file, @limits, ref, measure) }
    }
}

spec fn Walk.slots_left(self) -> Int {
  visit = @stack.last() else return 0
  visit.slot_count - visit.slot
}

spec fn Walk.is_under_way(self) -> Bool {
  @stack.size > 0
    and @statuses.has(safety.root_of(@schema, @file))
    and @stack[0].ref == safety.root_of(@schema, @file)
    and @stack[0].room == @limits.max_size - 8
}

spec fn are_slots_seen(
  schema: Schema,
  file: [u8],
  statuses: Map<Ref, Status>,
  ref: Ref,
  slots: Int,
) -> Bool {
  every slot in 0..slots {
    if safety.child_of(schema, file, ref, slot) is some(child) { statuses.has(child) }
  }
}

// No slot has been skipped, and the open objects are those on the stack.
spec fn Walk.has_missed_nothing(self) -> Bool {
  (every visit in @stack {
    are_slots_seen(@schema, @file, @statuses, visit.ref, visit.slot) and @statuses.has(visit.ref)
  })
    and every ref, status in @statuses {
      match status {
        :open(level) => level < @stack.size and @stack[level].ref == ref
        :finished(_) =>
          are_slots_seen(@schema, @file, @statuses, ref, safety.slots_in(@schema, @file, ref))
      }
    }
}

spec fn Walk.has_true_footprint(self) -> Bool {
  @footprint.is_true_of(@file) and every ref, _ in @statuses { @footprint.has_object(ref.at) }
}

spec fn Walk.is_consistent(self) -> Bool {
  safety.has_header(@file)
    and @has_true_measures()
    and @has_missed_nothing()
    and @has_true_footprint()
    and @is_a_path()
    and (every ref in @examined { safety.is_well_formed(@schema, @file, ref) })
    and @has_only_reachable_objects()
    and (not @is_file_safe() or @has_room())
}

spec fn Walk.is_over(self) -> Bool {
  @has_missed_nothing() and @stack.size == 0 and @statuses.has(safety.root_of(@schema, @file))
}

proof fn everything_was_seen(walk: Walk, ref: Ref, steps: Int) {
  require walk.is_over(), safety.is_within(walk.schema, walk.file, ref, steps)
  decreases steps
  claim walk.statuses.has(ref)

  if steps > 0 {
    prove every parent: Ref {
      if safety.is_within(walk.schema, walk.file, parent, steps - 1) { walk.statuses.has(parent) }
    } by {
      everything_was_seen(walk, parent, steps - 1)
    }
  }
}

proof fn nothing_overlaps(walk: Walk) {
  require walk.is_over(), walk.has_true_footprint()
  claim safety.has_no_overlap(walk.schema, walk.file)

  prove every ref: Ref {
    every steps: safety.Steps {
      if safety.is_within(walk.schema, walk.file, ref, steps.count) { walk.statuses.has(ref) }
    }
  } by {
    everything_was_seen(walk, ref, steps.count)
  }
}

// This is where the stack's first `level` visits lead.
spec fn Walk.is_next(self, level: Int, ref: Ref) -> Bool {
  if level == 0 { return ref == safety.root_of(@schema, @file) }
  @stack.get(level - 1) is some(parent)
    and safety.child_of(@schema, @file, parent.ref, parent.slot) == ref
}

spec fn Walk.is_a_path(self) -> Bool {
  every level, visit in @stack { @is_next(level, visit.ref) }
}

// The rest shows that a safe file is never refused.

spec fn Walk.is_file_safe(self) -> Bool {
  safety.is_safe(@schema, @file, @limits.max_size, @limits.max_depth)
}

spec fn expanded_size(schema: Schema, file: [u8], limits: Limits, ref: Ref) -> Int {
  safety.expanded_size(schema, file, ref, limits.max_depth)
}

spec fn fits(schema: Schema, file: [u8], limits: Limits, ref: Ref, level: Int, room: Int) -> Bool {
  safety.is_sound(schema, file, ref, limits.max_depth - level)
    and expanded_size(schema, file, limits, ref) <= room
}

// In a safe file, each object on the stack fits where it is. It's also smaller than those that
// hold it, so it can't be one of them.
spec fn Walk.has_room(self) -> Bool {
  every level, visit in @stack {
    fits(@schema, @file, @limits, visit.ref, level, visit.room) and every above in 0..level {
      expanded_size(@schema, @file, @limits, visit.ref)
        < expanded_size(@schema, @file, @limits, @stack[above].ref)
    }
  }
}

spec fn Walk.has_only_reachable_objects(self) -> Bool {
  (every level, visit in @stack { safety.is_within(@schema, @file, visit.ref, level) })
    and every at: u32 {
      if @footprint.has_object(at) {
        any ref: Ref { ref.at == at and safety.is_reachable(@schema, @file, ref) }
      }
    }
}

proof fn later_slots_only_add(
  schema: Schema,
  file: [u8],
  ref: Ref,
  slots: Int,
  more: Int,
  levels: Int,
) {
  require 0 <= slots <= more
  decreases more
  claim size_up_to(schema, file, ref, slots, levels) <= size_up_to(schema, file, ref, more, levels)

  if slots < more {
    later_slots_only_add(schema, file, ref, slots, more - 1, levels)
  }
}

proof fn a_child_fits(
  schema: Schema,
  file: [u8],
  limits: Limits,
  visit: Visit,
  level: Int,
  child: Ref,
) {
  require level >= 0, is_measured(schema, file, limits, visit, level)
  require safety.child_of(schema, file, visit.ref, visit.slot) == child
  require fits(schema, file, limits, visit.ref, level, visit.room)
  claim fits(schema, file, limits, child, level + 1, visit.room - visit.so_far.size)
  claim expanded_size(schema, file, limits, child) < expanded_size(schema, file, limits, visit.ref)

  spec levels = limits.max_depth
  spec slots = safety.slots_in(schema, file, visit.ref)
  later_slots_only_add(schema, file, visit.ref, 0, visit.slot, levels)
  later_slots_only_add(schema, file, visit.ref, visit.slot + 1, slots, levels)
  safety.all_slots_make_the_size(schema, file, visit.ref, levels)
  spare_levels(schema, file, visit.ref, levels - level, levels)
  spare_levels(schema, file, visit.ref, levels - level, levels + 1)
}

// An object has the same expanded size as each type that it's sound as.
proof fn types_expand_alike(schema: Schema, file: [u8], a: Ref, b: Ref, levels: Int) {
  require a.at == b.at
  require safety.is_sound(schema, file, a, levels), safety.is_sound(schema, file, b, levels)
  decreases levels
  claim safety.expanded_size(schema, file, a, levels)
    == safety.expanded_size(schema, file, b, levels)

  copies.the_tag_fixes_the_offsets(schema, file, a, b)
  prove every slot in 0..safety.slots_in(schema, file, a) {
    match (safety.child_of(schema, file, a, slot), safety.child_of(schema, file, b, slot)) {
      (some(first), some(second)) => safety.expanded_size(schema, file, first, levels - 1)
        == safety.expanded_size(schema, file, second, levels - 1)
      (none, none) => true
      else => false
    }
  } by {
    if safety.child_of(schema, file, a, slot) is some(first) {
      if safety.child_of(schema, file, b, slot) is some(second) {
        types_expand_alike(schema, file, first, second, levels - 1)
      }
    }
  }
}

proof fn depth_is_the_least(schema: Schema, file: [u8], ref: Ref, depth: Int, levels: Int) {
  require not safety.is_sound(schema, file, ref, depth - 1)
  claim if safety.is_sound(schema, file, ref, levels) { depth <= levels }

  if safety.is_sound(schema, file, ref, levels) and levels < depth {
    spare_levels(schema, file, ref, levels, depth - 1)
  }
}
