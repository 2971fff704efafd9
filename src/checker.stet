// Checks every object that can be reached from a file's root, and measures the file.
//
// The walk goes depth first, and remembers each object's size and depth, so that a shared object
// is added up again but not examined again. It keeps its own stack, since the file sets the depth.
part checker_proof, checker_order_proof, checker_rejection_proof

import bitset { BitSet }
import ./copies
import ./footprint { Footprint }
import ./objects { BadHeader, Defect, Ref }
import ./order
import ./rejections
import ./safety { are_slots_sound, size_up_to }
import ./schema { Schema, ShapeId }

pub type Amount = Int where it >= 0

pub data Limits { max_size: Amount, max_depth: Amount }

// Only `check` can make one of these.
pub type Accepted {
  pub readonly schema: read Schema,
  pub readonly file: [u8],

  // The number of objects on the longest path from the root.
  pub readonly depth: Amount,

  // The size that the file would have if each offset led to a copy of its own, and no field were
  // missing.
  pub readonly expanded_size: Amount,

  // A shared object counts once.
  pub readonly object_count: Size,

  // Each object, after all that it leads to, and once for each type that's claimed for it.
  pub readonly examined: List<Ref>,
}
  claim safety.is_readable(@schema, @file)
  claim every ref in @examined { safety.is_well_formed(@schema, @file, ref) }
  claim safety.has_measures(@schema, @file, @depth, @expanded_size)
  claim @examined == order.standard(@schema, @file)

// One field or item on the way from the root.
pub data Step { shape: ShapeId, slot: Size }

pub type Problem =
  | defect(Defect)
  | cycle(ancestor_steps: Size)  // This many of the path's steps lead to the same object.
  | overlap(other_at: u32)
  | past_max_size(limit: Amount)
  | past_max_depth(limit: Amount)

pub type Rejection =
  // Reading stopped at the user's limit, so `check` never saw the file.
  | past_max_file_size(limit: Amount)
  | bad_header(BadHeader)
  | bad_object(path: List<Step>, target: Ref, problem: Problem)

data Measure { size: Amount, depth: Amount }

type Status = open(level: Size) | finished(Measure)

// An object on the path from the root to where the walk is.
type Visit {
  ref: Ref,
  slot_count: Size,  // without missing fields
  slot: Size,  // The slots before this one are done.
  so_far: Measure,  // of the object and those slots
  room: Amount,  // how much of the size limit was left when the walk came to it
  listed_before: ProofOnly<List<Ref>>,  // the objects that were finished by then
}

type Walk {
  schema: read Schema,
  file: [u8],
  limits: Limits,
  stack: List<Visit> = [],
  on_stack: BitSet = BitSet.new(),  // the offsets of those objects
  statuses: Map<Ref, Status> = Map(),
  examined: List<Ref> = [],
  footprint: Footprint = Footprint.new(),
}

pub fn check(schema: Schema, file: [u8], limits: Limits) -> Accepted fails Rejection {
  spec start = safety.root_of(schema, file)

  // Every safe file is accepted, and no other.
  claim succeeds == safety.is_safe(schema, file, limits.max_size, limits.max_depth)

  // The writer is given the schema and the file that were checked.
  claim if succeeds { identical(result.schema, schema) and result.file == file }

  // The depth is exact, and within the limit.
  claim if succeeds {
    safety.is_sound(schema, file, start, result.depth)
      and not safety.is_sound(schema, file, start, result.depth - 1)
      and result.depth <= limits.max_depth
  }

  // The expanded size is exact, and within the limit.
  claim if succeeds {
    result.expanded_size == 8 + safety.expanded_size(schema, file, start, limits.max_depth)
      and result.expanded_size <= limits.max_size
  }

  // A rejection's path leads to the object that it names, which really has that problem, and
  // nothing that's met before it has one.
  claim if fails rejection { rejections.is_right(schema, file, limits, rejection) }

  // The walk ends without a panic, and never examines an object twice as one type.
  claim terminates
  claim never panics
  claim before objects.examine(_, _, ref) { not objects.examine(ref: ref) called }

  root = objects.root(schema, file) catch e { fail :bad_header(e) }
  var walk = Walk { schema, file, limits }
  walk.enter(root, limits.max_size - objects.file_header_size)
  loop {
    invariant identical(walk.schema, schema) and walk.file == file and walk.limits == limits

    // The proof rests on these. This module's parts spell them out.
    invariant walk.is_under_way() and walk.is_consistent() and walk.is_in_order()
    invariant walk.can_explain()
    invariant every ref: Ref {
      if objects.examine(ref: ref) called { walk.statuses.has(ref) }
    }

    decreases ((1 << 32) - walk.statuses.size, walk.stack.size, walk.slots_left())

    visit = walk.stack[walk.stack.size - 1]
    if visit.slot < visit.slot_count {
      walk.follow_slot()
      continue
    }

    measure = walk.leave()
    if walk.stack.is_empty() {
      proof nothing_overlaps(walk)
      proof spare_levels(schema, file, start, limits.max_depth, safety.all_levels)
      return Accepted {
        schema,
        file,
        depth: measure.depth,
        expanded_size: objects.file_header_size + measure.size,
        object_count: walk.footprint.object_count(),
        examined: walk.examined,
      }
    }
  }
}

// If the slot leads to a new object, this enters that, and stays at the slot. The walk comes back
// to it once the object is finished.
fn Walk.follow_slot(edit self) fails Rejection {
  proved require @is_under_way() and @is_consistent() and @is_in_order() and @can_explain()
  proved require @stack[@stack.size - 1].slot < @stack[@stack.size - 1].slot_count
  claim if succeeds { @is_under_way() and @is_consistent() }
  claim if succeeds { @is_in_order() and @can_explain() }
  claim if fails rejection { rejections.is_right(@schema, @file, @limits, rejection) }
  claim if succeeds {
    @statuses.size > old @statuses.size
      or (@statuses.size == old @statuses.size
        and @stack.size == old @stack.size
        and @slots_left() < (old self).slots_left())
  }

  claim if (old self).is_file_safe() { succeeds }

  top = @stack.size - 1
  visit = @stack[top]
  child = objects.child(@schema, @file, visit.ref, visit.slot) else {
    @stack[top].slot += 1
    return
  }

  proof if @is_file_safe() { a_child_fits(@schema, @file, @limits, visit, top, child.ref) }
  prove safety.is_within(@schema, @file, child.ref, @stack.size)

  // Sizes are compared with what's left of the limit before they're added, so no sum can overflow.
  room = visit.room - visit.so_far.size
  status = @statuses.get(child.ref) else return @enter(child.ref, room)
  match status {
    :open(level) => fail @rejection(child.ref, :cycle(level))
    :finished(measure) => {
      proof depth_is_the_least(
        @schema,
        @file,
        child.ref,
        measure.depth,
        @limits.max_depth - @stack.size,
      )
      @check_limits(child.ref, measure, room)
      proof adding_a_child(
        @schema, @file, visit.ref, visit.slot, visit.so_far.depth, child.ref, measure.depth,
      )
      so_far = Measure {
        size: visit.so_far.size + measure.size,
        depth: max(visit.so_far.depth, measure.depth + 1),
      }

      @stack[top] = Visit { ..visit, slot: visit.slot + 1, so_far }
    }
  }
}

fn Walk.enter(edit self, ref: Ref, room: Int) fails Rejection {
  proved require @is_consistent() and not @statuses.has(ref) and ref.shape < @schema.shapes.size
  proved require safety.is_within(@schema, @file, ref, @stack.size) and @is_next(@stack.size, ref)
  proved require @is_in_order() and @can_explain() and @has_just_arrived()
  proved require room == @room_at(@stack.size)
  proved require if @is_file_safe() {
    fits(@schema, @file, @limits, ref, @stack.size, room) and every visit in @stack {
      expanded_size(@schema, @file, @limits, ref)
        < expanded_size(@schema, @file, @limits, visit.ref)
    }
  }

  claim if (old self).is_file_safe() { succeeds }
  claim if succeeds { @statuses.has(ref) and @statuses.size > old @statuses.size }
  claim every other, _ in old @statuses { @statuses.has(other) }
  claim if succeeds { @is_consistent() }
  claim if succeeds { @is_in_order() and @can_explain() }
  claim if fails rejection { rejections.is_right(@schema, @file, @limits, rejection) }
  claim if succeeds {
    @stack.size == old @stack.size + 1
      and @stack[..old @stack.size] == old @stack
      and @stack[old @stack.size].ref == ref
      and @stack[old @stack.size].room == room
  }

  proof safety.within_is_reachable(@schema, @file, ref, @stack.size)
  size = objects.examine(@schema, @file, ref) catch defect { fail @rejection(ref, :defect(defect)) }

  // A list of offsets can lead back to itself as another type, which has no status yet.
  if @on_stack.has(ref.at) {
    level = @stack.find_where(visit => visit.ref.at == ref.at) else never
    proof if @is_file_safe() {
      spare_levels(@schema, @file, ref, @limits.max_depth - @stack.size, @limits.max_depth)
      spare_levels(@schema, @file, @stack[level].ref, @limits.max_depth - level, @limits.max_depth)
      types_expand_alike(@schema, @file, ref, @stack[level].ref, @limits.max_depth)
    }

    fail @rejection(ref, :cycle(level))
  }

  // This can't wait until the end of the walk. Objects that overlap could each be nearly as large
  // as the file, and examining them all would take quadratic time.
  if @footprint.add(@file, ref.at) is some(other_at) { fail @rejection(ref, :overlap(other_at)) }

  so_far = Measure { size, depth: 1 }
  @check_limits(ref, so_far, room)

  @statuses[ref] = :open(@stack.size)
  @on_stack.add(ref.at)
  slot_count = objects.slot_count(@schema, @file, ref)
  @stack.push(Visit {
    ref,
    slot_count,
    slot: 0,
    so_far,
    room,
    listed_before: proof_only(@examined),
  })
}

fn Walk.leave(edit self) -> Measure {
  proved require @stack.size > 0 and @is_consistent() and @is_in_order() and @can_explain()
  proved require @stack[@stack.size - 1].slot == @stack[@stack.size - 1].slot_count
  claim @is_consistent() and @stack == (old @stack)[..old @stack.size - 1]
  claim every other, _ in old @statuses { @statuses.has(other) }
  claim safety.is_sound(@schema, @file, (old @stack)[@stack.size].ref, @limits.max_depth)
  claim @statuses.size == old @statuses.size
  claim if @stack.size > 0 { @is_in_order() and @can_explain() }
  claim if @stack.size == 0 { @examined == order.standard(@schema, @file) }
  claim result == (old @stack)[@stack.size].so_far
  claim is_measure_of(@schema, @file, @limits, (old @stack)[@stack.size].ref, result)

  visit = @stack.pop() else never
  proof finishing(@schema, @file, @limits, visit, @stack.size)
  spec slots = safety.slots_in(@schema, @file, visit.ref)
  proof missing_slots_list_nothing(@schema, @file, visit, slots, @stack.size)
  @statuses[visit.ref] = :finished(visit.so_far)
  @on_stack.remove(visit.ref.at)
  @examined.push(visit.ref)
  visit.so_far
}

// Fails if an object that measures this much can't be placed where the walk is.
fn Walk.check_limits(self, ref: Ref, measure: Measure, room: Int) fails Rejection {
  proved require @has_come_to(ref) and @would_add(ref, measure) and room == @room_at(@stack.size)
  proved require @has_just_arrived() or @has_room_for(measure)

  if measure.size > room { fail @rejection(ref, :past_max_size(@limits.max_size)) }
  if measure.depth > @limits.max_depth - @stack.size {
    fail @rejection(ref, :past_max_depth(@limits.max_depth))
  }
}

fn Walk.rejection(self, target: Ref, problem: Problem) -> Rejection {
  proved require @has_come_to(target) and @has_just_arrived() and @has_found(target, problem)
  claim rejections.is_right(@schema, @file, @limits, result)

  path = @stack.map(visit => Step { shape: visit.ref.shape, slot: visit.slot })
  proof the_problem_is_there(self, path, target, problem)
  proof nothing_earlier_is_wrong(self, path, target)
  :bad_object(path, target, problem)
}
