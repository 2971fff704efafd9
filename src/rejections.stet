// What it means for a rejection to be right. The checker is proved against these definitions, so
// they call none of its code. They never run.
import ./checker { Limits, Problem, Rejection, Step }
import ./objects { BadHeader, Defect, Ref }
import ./order
import ./safety { byte_at, size_of, u16_at }
import ./schema { Schema, Shape }

pub spec fn has_bad_header(file: [u8], problem: BadHeader) -> Bool {
  match problem {
    :too_short => file.size < 8
    :wrong_magic => file.size >= 8 and file[..4] != ['O', 'B', 'U', 'F']
    :past_format_limit => file.size > 1 << 32
  }
}

spec fn is_tag_of(shape: Shape, kind: Int, detail: Int) -> Bool {
  match shape {
    :string => kind == 'S' and detail == 0
    :list(:link(_)) => kind == 'L' and detail == 0
    :list(:scalar(scalar)) => kind == 'L' and detail == scalar.code
    :table(table) => kind == 'T' and detail == table.number
  }
}

// The object has this defect, with the numbers that it gives, and none that comes before it.
pub spec fn has_defect(schema: Schema, file: [u8], ref: Ref, defect: Defect) -> Bool {
  shape = schema.shapes.get(ref.shape) else return false
  at = Int(ref.at)
  if at == 0 { return defect is :zero_offset }
  if at < 8 { return defect is :inside_file_header }
  if at + 8 > file.size { return defect is :starts_outside }

  (kind, detail) = (u16_at(file, at), u16_at(file, at + 2))
  if not is_tag_of(shape, kind, detail) {
    return defect is :wrong_tag(found) and found.kind == kind and found.detail == detail
  }

  end = at + size_of(file, at)
  if end > file.size { return defect is :ends_outside(found) and found == end }
  has_bad_body(shape, file[at + 8..end], defect)
}

pub spec fn has_bad_body(shape: Shape, body: [u8], defect: Defect) -> Bool {
  match defect {
    :not_utf8 => shape is :string and not is_utf8(body)
    :wrong_table_size(found, expected) => shape is :table(table)
      and found == body.size
      and expected == table.body_size
      and (found > expected or (found < expected and table.original_count == table.fields.size))
    :short_table(found, least) => shape is :table(table)
      and found == body.size
      and table.fields.get(table.original_count)?.position == least
      and found < least
    :partial_field(body_size, slot) => shape is :table(table)
      and body_size == body.size
      and slot >= table.original_count
      and table.fields.get(slot) is some(field)
      and field.position < body_size < field.position + field.slot.width()
    :partial_item(body_size, item_size) => shape is :list(item)
      and body_size == body.size
      and item_size == item.width()
      and body_size % item.width() != 0
    :not_bool(slot, found) => (if shape is :table(table) { safety.can_end_at(table, body.size) })
      and found > 1
      and bool_in(shape, body, slot) == found
      and every earlier in 0..slot { bool_in(shape, body, earlier) <= 1 }
    else => false
  }
}

// The byte in this field or item if it's a bool, and otherwise 0.
spec fn bool_in(shape: Shape, body: [u8], slot: Int) -> Int {
  match shape {
    :list(:scalar(:bool)) => byte_at(body, slot)
    :table(table) if table.fields.get(slot) is some(field) and field.slot is :scalar(:bool) =>
      byte_at(body, field.position)
    else => 0
  }
}

// The object that a path's first few steps lead to, if each is a slot of the object before it.
pub spec fn object_at(schema: Schema, file: [u8], path: [Step], steps: Int) -> Ref? {
  decreases steps

  step = path.get(steps - 1) else return safety.root_of(schema, file)
  parent = try object_at(schema, file, path, steps - 1)
  if parent.shape == step.shape { safety.child_of(schema, file, parent, step.slot) } else { none }
}

// One of the path's first few steps starts from the object at this offset, as whatever type.
pub spec fn goes_through(schema: Schema, file: [u8], path: [Step], steps: Int, at: u32) -> Bool {
  any level in 0..steps { object_at(schema, file, path, level)?.at == at }
}

// Going depth first, these are the objects that are finished by the end of those steps.
pub spec fn finished_before(schema: Schema, file: [u8], path: [Step], steps: Int) -> [Ref] {
  decreases steps

  step = path.get(steps - 1) else return []
  parent = object_at(schema, file, path, steps - 1) else return []
  earlier = finished_before(schema, file, path, steps - 1)
  order.after_slots(schema, file, earlier, parent, step.slot, safety.all_levels - (steps - 1))
}

// And this is how many bytes have been unpacked by then.
pub spec fn size_before(
  schema: Schema,
  file: [u8],
  limits: Limits,
  path: [Step],
  steps: Int,
) -> Int {
  decreases steps

  step = path.get(steps - 1) else return 8
  parent = object_at(schema, file, path, steps - 1) else return 8
  size_before(schema, file, limits, path, steps - 1)
    + safety.size_up_to(schema, file, parent, step.slot, limits.max_depth)
}

pub spec fn is_met_before(schema: Schema, file: [u8], path: [Step], ref: Ref) -> Bool {
  finished_before(schema, file, path, path.size).has(ref)
    or any steps in 0..path.size { object_at(schema, file, path, steps) == ref }
}

pub spec fn share_a_byte(file: [u8], a: Int, b: Int) -> Bool {
  a != b and a < b + size_of(file, b) and b < a + size_of(file, a)
}

// The object at the end of the path really has this problem. A limit is passed by that object
// alone if it's new, and by it and all that it leads to if it has been measured before. An object
// that closes a cycle isn't new, so no limit is blamed for that.
pub spec fn is_there(
  schema: Schema,
  file: [u8],
  limits: Limits,
  path: [Step],
  target: Ref,
  problem: Problem,
) -> Bool {
  is_measured = finished_before(schema, file, path, path.size).has(target)
  is_new = not goes_through(schema, file, path, path.size, target.at)
  is_well_formed = safety.is_well_formed(schema, file, target)
  match problem {
    :defect(defect) => has_defect(schema, file, target, defect)
    :cycle(steps) => steps < path.size and object_at(schema, file, path, steps)?.at == target.at
    :overlap(other_at) => is_well_formed
      and share_a_byte(file, target.at, other_at)
      and any other: Ref {
        other.at == other_at and is_met_before(schema, file, path, other)
      }
    :past_max_size(limit) => {
      size = if is_measured {
        safety.expanded_size(schema, file, target, limits.max_depth)
      } else {
        safety.full_size_of(schema, file, target)
      }

      is_well_formed
        and (is_measured or is_new)
        and limit == limits.max_size
        and size_before(schema, file, limits, path, path.size) + size > limit
    }
    :past_max_depth(limit) => is_well_formed
      and limit == limits.max_depth
      and if is_measured {
        not safety.is_sound(schema, file, target, limit - path.size)
      } else {
        is_new and path.size >= limit
      }
  }
}

// Nothing that's met before the end of the path has a problem. The objects on it are well formed
// and all in different places, their earlier slots are sound, the limits are met so far, and
// nothing overlaps.
pub spec fn is_clear(schema: Schema, file: [u8], limits: Limits, path: [Step]) -> Bool {
  safety.has_header(file)
    and (every level, step in path {
      object_at(schema, file, path, level) is some(ref)
        and safety.is_well_formed(schema, file, ref)
        and not goes_through(schema, file, path, level, ref.at)
        and safety.are_slots_sound(schema, file, ref, step.slot, limits.max_depth - level - 1)
    })
    and path.size <= limits.max_depth
    and (path.size == 0 or size_before(schema, file, limits, path, path.size) <= limits.max_size)
    and every a: Ref {
      every b: Ref {
        if is_met_before(schema, file, path, a) and is_met_before(schema, file, path, b) {
          not share_a_byte(file, a.at, b.at)
        }
      }
    }
}

pub spec fn is_right(schema: Schema, file: [u8], limits: Limits, rejection: Rejection) -> Bool {
  match rejection {
    :past_max_file_size(_) => false  // This one is never about a file that was read whole.
    :bad_header(problem) => has_bad_header(file, problem)
    :bad_object(path, target, problem) => object_at(schema, file, path, path.size) == target
      and is_there(schema, file, limits, path, target, problem)
      and is_clear(schema, file, limits, path)
  }
}

pub spec fn has_slot(schema: Schema, shape: Int, slot: Int) -> Bool {
  match schema.shapes.get(shape) {
    some(:table(table)) => slot < table.fields.size
    some(:list(_)) => true
    else => false
  }
}

// The schema has a name for each type, field and item that the rejection mentions.
pub spec fn can_be_worded(schema: Schema, rejection: Rejection) -> Bool {
  :bad_object(path, target, problem) = rejection else return true
  (every step in path { has_slot(schema, step.shape, step.slot) })
    and target.shape < schema.shapes.size
    and match problem {
      :defect(:not_bool(slot, _)) => has_slot(schema, target.shape, slot)
      :defect(:partial_field(_, slot)) =>
        schema.shapes[target.shape] is :table(table) and slot < table.fields.size
      :cycle(steps) => steps <= path.size
      else => true
    }
}

proof fn each_step_is_a_slot(schema: Schema, file: [u8], path: [Step], steps: Int) {
  require 0 <= steps <= path.size, object_at(schema, file, path, steps) is not none
  decreases steps
  claim every i in 0..steps { has_slot(schema, path[i].shape, path[i].slot) }
  claim object_at(schema, file, path, steps) is some(ref) and ref.shape < schema.shapes.size

  if steps > 0 { each_step_is_a_slot(schema, file, path, steps - 1) }
}

pub proof fn a_right_rejection_can_be_worded(
  schema: Schema,
  file: [u8],
  limits: Limits,
  rejection: Rejection,
) {
  require is_right(schema, file, limits, rejection)

  about is_right(schema, file, limits, rejection)
  claim can_be_worded(schema, rejection)

  if rejection is :bad_object(path, _, _) { each_step_is_a_slot(schema, file, path, path.size) }
}
