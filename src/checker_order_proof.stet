// Why the walk finishes objects in the standard order.
part of checker

// What has been finished once the first few slots of the visit at this level are done.
spec fn listed_after(schema: Schema, file: [u8], visit: Visit, slots: Int, level: Int) -> [Ref] {
  order.after_slots(schema, file, visit.listed_before, visit.ref, slots, safety.all_levels - level)
}

// What had been finished when the walk came to this level.
spec fn listed_at(schema: Schema, file: [u8], stack: [Visit], level: Int) -> [Ref] {
  parent = stack.get(level - 1) else return []
  listed_after(schema, file, parent, parent.slot, level - 1)
}

spec fn is_stack_in_order(schema: Schema, file: [u8], stack: [Visit]) -> Bool {
  every level, visit in stack {
    visit.listed_before == listed_at(schema, file, stack, level)
      and not visit.listed_before.has(visit.ref)
  }
}

spec fn lists_the_finished(examined: [Ref], statuses: Map<Ref, Status>) -> Bool {
  every ref: Ref {
    examined.has(ref) == (statuses.get(ref) is some(:finished(_)))
  }
}

// The walk has just finished the object that the top visit's slot leads to.
spec fn Walk.has_just_returned(self) -> Bool {
  visit = @stack.last() else return false
  child = safety.child_of(@schema, @file, visit.ref, visit.slot) else return false
  @examined.has(child)
    and @examined == listed_after(@schema, @file, visit, visit.slot + 1, @stack.size - 1)
}

spec fn Walk.has_just_arrived(self) -> Bool {
  @examined == listed_at(@schema, @file, @stack, @stack.size)
}

spec fn Walk.is_in_order(self) -> Bool {
  is_stack_in_order(@schema, @file, @stack)
    and lists_the_finished(@examined, @statuses)
    and (@has_just_arrived() or @has_just_returned())
}

proof fn missing_slots_list_nothing(
  schema: Schema,
  file: [u8],
  visit: Visit,
  slots: Int,
  level: Int,
) {
  require safety.has_stored_slots(schema, file, visit.ref, visit.slot_count),
    visit.slot_count <= slots
  decreases slots
  claim listed_after(schema, file, visit, slots, level)
    == listed_after(schema, file, visit, visit.slot_count, level)

  if slots > visit.slot_count {
    missing_slots_list_nothing(schema, file, visit, slots - 1, level)
  }
}
