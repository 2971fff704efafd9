// Why a rejection is right: the stack is its path, and the walk's records are what came before it.
part of checker

// How much of the size limit was left when the walk came to this level.
spec fn Walk.room_at(self, level: Int) -> Int {
  parent = @stack.get(level - 1) else return @limits.max_size - 8
  parent.room - parent.so_far.size
}

// An object that has just been finished is still within the limits when it's added to its parent.
spec fn Walk.has_room_to_return(self) -> Bool {
  visit = @stack.last() else return false
  child = safety.child_of(@schema, @file, visit.ref, visit.slot) else return false
  @statuses.get(child) is some(:finished(measure)) and @has_room_for(measure)
}

spec fn Walk.has_room_for(self, measure: Measure) -> Bool {
  measure.size <= @room_at(@stack.size) and measure.depth <= @limits.max_depth - @stack.size
}

spec fn Walk.has_true_stack(self) -> Bool {
  every level, visit in @stack {
    visit.room == @room_at(level)
      and @statuses.get(visit.ref) is some(:open(open_at))
      and open_at == level
      and @on_stack.has(visit.ref.at)
      and every above in 0..level { @stack[above].ref.at != visit.ref.at }
  }
}

spec fn Walk.has_seen(self, at: u32) -> Bool {
  any ref: Ref { ref.at == at and @statuses.has(ref) }
}

spec fn Walk.can_explain(self) -> Bool {
  @has_true_stack()
    and (every at: u32 {
      if @footprint.has_object(at) { @has_seen(at) }
    })
    and (every at: u32 {
      if @on_stack.has(at) {
        any visit in @stack { visit.ref.at == at }
      }
    })
    and (@has_just_arrived() or @has_room_to_return())
}

// What a rejection relies on. The footprint may already have the target.
spec fn Walk.has_come_to(self, target: Ref) -> Bool {
  safety.has_header(@file)
    and @is_a_path()
    and @has_true_footprint()
    and @is_next(@stack.size, target)
    and @has_true_measures()
    and @has_missed_nothing()
    and @has_true_stack()
    and @is_in_order()
}

spec fn Walk.would_add(self, target: Ref, measure: Measure) -> Bool {
  match @statuses.get(target) {
    some(:finished(known)) => measure == known
    some(:open(_)) => false
    none => safety.is_well_formed(@schema, @file, target)
      and not @on_stack.has(target.at)
      and measure.size == safety.full_size_of(@schema, @file, target)
      and measure.depth == 1
  }
}

// Says what `rejections.is_there` does, in terms of the walk.
spec fn Walk.has_found(self, target: Ref, problem: Problem) -> Bool {
  match problem {
    :defect(defect) => rejections.has_defect(@schema, @file, target, defect)
    :cycle(level) => level < @stack.size and @stack[level].ref.at == target.at
    :overlap(other_at) => safety.is_well_formed(@schema, @file, target)
      and @has_seen(other_at)
      and rejections.share_a_byte(@file, target.at, other_at)
    :past_max_size(limit) => limit == @limits.max_size and any measure: Measure {
      @would_add(target, measure) and measure.size > @room_at(@stack.size)
    }
    :past_max_depth(limit) => limit == @limits.max_depth and any measure: Measure {
      @would_add(target, measure) and measure.depth > limit - @stack.size
    }
  }
}

spec fn Walk.is_spelled_by(self, path: [Step]) -> Bool {
  path.size == @stack.size and every level, step in path {
    step.shape == @stack[level].ref.shape and step.slot == @stack[level].slot
  }
}

spec fn Walk.agrees_at(self, path: [Step], level: Int) -> Bool {
  (rejections.object_at(@schema, @file, path, level) is some(ref) and @is_next(level, ref))
    and rejections.finished_before(@schema, @file, path, level)
      == listed_at(@schema, @file, @stack, level)
    and rejections.size_before(@schema, @file, @limits, path, level)
      == @limits.max_size - @room_at(level)
}

proof fn steps_follow_the_stack(walk: Walk, path: [Step], target: Ref, steps: Int) {
  require walk.has_come_to(target), walk.is_spelled_by(path), 0 <= steps <= path.size
  decreases steps
  claim every level in 0..=steps { walk.agrees_at(path, level) }

  if steps > 0 {
    steps_follow_the_stack(walk, path, target, steps - 1)
    prove rejections.object_at(walk.schema, walk.file, path, steps - 1) == walk.stack[steps - 1].ref
  }
}

proof fn the_seen_were_met(walk: Walk, path: [Step], target: Ref) {
  require walk.has_come_to(target), walk.has_just_arrived(), walk.is_spelled_by(path)
  claim every ref: Ref {
    walk.statuses.has(ref) == rejections.is_met_before(walk.schema, walk.file, path, ref)
  }

  steps_follow_the_stack(walk, path, target, path.size)
  prove every level, visit in walk.stack {
    rejections.object_at(walk.schema, walk.file, path, level) == visit.ref
  }
}

proof fn the_problem_is_there(walk: Walk, path: [Step], target: Ref, problem: Problem) {
  require walk.has_come_to(target), walk.has_just_arrived(), walk.is_spelled_by(path)
  require walk.has_found(target, problem)
  claim rejections.object_at(walk.schema, walk.file, path, path.size) == target
  claim rejections.is_there(walk.schema, walk.file, walk.limits, path, target, problem)

  steps_follow_the_stack(walk, path, target, path.size)
  prove walk.agrees_at(path, path.size)
  the_seen_were_met(walk, path, target)
  if problem is :cycle(level) { prove walk.agrees_at(path, level) }
  if walk.statuses.get(target) is some(:finished(measure)) {
    if measure.depth > walk.limits.max_depth - path.size {
      depth_is_the_least(
        walk.schema,
        walk.file,
        target,
        measure.depth,
        walk.limits.max_depth - path.size,
      )
    }
  }
}

proof fn more_levels_for_slots(
  schema: Schema,
  file: [u8],
  ref: Ref,
  slots: Int,
  levels: Int,
  more: Int,
) {
  require are_slots_sound(schema, file, ref, slots, levels), levels <= more
  claim are_slots_sound(schema, file, ref, slots, more)

  prove every slot in 0..slots {
    if safety.child_of(schema, file, ref, slot) is some(child) {
      safety.is_sound(schema, file, child, more)
    }
  } by {
    if safety.child_of(schema, file, ref, slot) is some(child) {
      spare_levels(schema, file, child, levels, more)
    }
  }
}

proof fn nothing_earlier_is_wrong(walk: Walk, path: [Step], target: Ref) {
  require walk.has_come_to(target), walk.has_just_arrived(), walk.is_spelled_by(path)
  claim rejections.is_clear(walk.schema, walk.file, walk.limits, path)

  steps_follow_the_stack(walk, path, target, path.size)
  prove walk.agrees_at(path, path.size)
  the_seen_were_met(walk, path, target)
  prove every level, visit in walk.stack {
    rejections.object_at(walk.schema, walk.file, path, level) == visit.ref
      and are_slots_sound(
        walk.schema,
        walk.file,
        visit.ref,
        visit.slot,
        walk.limits.max_depth - level - 1,
      )
  } by {
    more_levels_for_slots(
      walk.schema,
      walk.file,
      visit.ref,
      visit.slot,
      visit.so_far.depth - 1,
      walk.limits.max_depth - level - 1,
    )
  }
}
