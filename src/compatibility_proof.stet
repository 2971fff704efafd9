// Why a compatible schema keeps every file: each object has a twin in the same place.
part of compatibility

proof fn within_is_in_use(schema: Schema, id: ShapeId, count: Int) {
  require count >= 0, is_within(schema, id, count)
  claim is_in_use(schema, id)
}

pub proof fn a_link_is_in_use(schema: Schema, from: ShapeId, to: ShapeId) {
  require is_in_use(schema, from), links_to(schema, from, to)
  claim is_in_use(schema, to)

  prove every steps: Steps {
    if steps.count >= 0 and is_within(schema, from, steps.count) { is_in_use(schema, to) }
  } by {
    within_is_in_use(schema, to, steps.count + 1)
  }
}

// These types include the root, and all that they link to.
pub spec fn is_closed(schema: Schema, ids: [ShapeId]) -> Bool {
  ids.has(schema.root) and every from in ids {
    every to: ShapeId {
      if links_to(schema, from, to) { ids.has(to) }
    }
  }
}

proof fn none_is_left_out(schema: Schema, ids: [ShapeId], steps: Int) {
  require is_closed(schema, ids)
  decreases steps
  claim every id: ShapeId {
    if is_within(schema, id, steps) { ids.has(id) }
  }

  if steps > 0 { none_is_left_out(schema, ids, steps - 1) }
}

// Each of these types is the root, or is linked to by an earlier one.
pub spec fn is_a_search(schema: Schema, ids: [ShapeId]) -> Bool {
  every at, id in ids {
    id == schema.root or any earlier in 0..at { links_to(schema, ids[earlier], id) }
  }
}

proof fn none_is_extra(schema: Schema, ids: [ShapeId], count: Int) {
  require is_a_search(schema, ids), 0 <= count <= ids.size
  decreases count
  claim every at in 0..count { is_in_use(schema, ids[at]) }

  if count > 0 {
    spec last = ids[count - 1]
    none_is_extra(schema, ids, count - 1)
    prove every earlier in 0..count - 1 {
      if links_to(schema, ids[earlier], last) { is_in_use(schema, last) }
    } by {
      a_link_is_in_use(schema, ids[earlier], last)
    }
  }
}

pub proof fn a_search_finds_what_is_in_use(schema: Schema, ids: [ShapeId]) {
  require is_closed(schema, ids), is_a_search(schema, ids)
  claim every id: ShapeId { ids.has(id) == is_in_use(schema, id) }

  none_is_extra(schema, ids, ids.size)
  prove every steps: Steps {
    every id: ShapeId {
      if is_within(schema, id, steps.count) { ids.has(id) }
    }
  } by {
    none_is_left_out(schema, ids, steps.count)
  }
}

proof fn fields_keep_their_places(
  older: Schema,
  newer: Schema,
  before: Table,
  after: Table,
  count: Int,
) {
  require keeps_table(older, newer, before, after), 0 <= count <= before.fields.size
  decreases count
  claim every slot in 0..count {
    after.fields[slot].position == before.fields[slot].position
      and are_stored_alike(before.fields[slot].slot, after.fields[slot].slot)
  }

  if count > 0 {
    fields_keep_their_places(older, newer, before, after, count - 1)
  }
}

proof fn a_length_is_kept(
  older: Schema,
  newer: Schema,
  before: Table,
  after: Table,
  body_size: Int,
) {
  require keeps_table(older, newer, before, after), safety.can_end_at(before, body_size)
  claim safety.can_end_at(after, body_size)
  claim every slot in before.fields.size..after.fields.size {
    after.fields[slot].position >= body_size
  }

  fields_keep_their_places(older, newer, before, after, before.fields.size)
}

// A file that the older schema accepts.
spec data Upgrade { older: Schema, newer: Schema, file: List<u8> }

spec fn Upgrade.is_valid(self) -> Bool {
  is_compatible(@older, @newer) and safety.is_readable(@older, @file)
}

spec fn link_to(ref: Ref) -> Slot { :link(Link { shape: ref.shape, is_optional: false }) }

spec fn Upgrade.are_twins(self, ref: Ref, twin: Ref) -> Bool {
  ref.at == twin.at
    and safety.is_reachable(@older, @file, ref)
    and is_in_use(@older, ref.shape)
    and keeps_type(@older, @newer, link_to(ref), link_to(twin))
}

proof fn a_twin_is_well_formed(upgrade: Upgrade, ref: Ref, twin: Ref) {
  require upgrade.is_valid(), upgrade.are_twins(ref, twin)
  claim safety.is_well_formed(upgrade.older, upgrade.file, ref)
  claim if (upgrade.older.shapes.get(ref.shape), upgrade.newer.shapes.get(twin.shape))
      is (some(:table(before)), some(:table(after))) {
    keeps_table(upgrade.older, upgrade.newer, before, after)
  }

  claim is_read_alike(upgrade.older, upgrade.newer, upgrade.file, ref, twin)
  claim safety.is_well_formed(upgrade.newer, upgrade.file, twin)

  order.lists_what_is_reachable(upgrade.older, upgrade.file)
  prove safety.is_well_formed(upgrade.older, upgrade.file, ref)
  if (upgrade.older.shapes.get(ref.shape), upgrade.newer.shapes.get(twin.shape))
      is (some(:table(before)), some(:table(after))) {
    prove keeps_table(upgrade.older, upgrade.newer, before, after)
    fields_keep_their_places(upgrade.older, upgrade.newer, before, after, before.fields.size)
    a_length_is_kept(
      upgrade.older,
      upgrade.newer,
      before,
      after,
      safety.size_of(upgrade.file, ref.at) - 8,
    )
  }
}

spec fn Upgrade.are_children_twins(self, ref: Ref, twin: Ref, slot: Int) -> Bool {
  match (child_of(@older, @file, ref, slot), child_of(@newer, @file, twin, slot)) {
    (some(child), some(other)) => @are_twins(child, other)
    (none, none) => true
    else => false
  }
}

proof fn children_are_twins(upgrade: Upgrade, ref: Ref, twin: Ref, slot: Int) {
  require upgrade.is_valid(), upgrade.are_twins(ref, twin)
  claim upgrade.are_children_twins(ref, twin, slot)

  a_twin_is_well_formed(upgrade, ref, twin)
  if child_of(upgrade.older, upgrade.file, ref, slot) is some(child) {
    safety.a_child_is_reachable(upgrade.older, upgrade.file, ref, slot, child)
    a_link_is_in_use(upgrade.older, ref.shape, child.shape)
    order.lists_what_is_reachable(upgrade.older, upgrade.file)
    prove safety.is_well_formed(upgrade.older, upgrade.file, child)
  }
}

spec fn Upgrade.agree_on(self, ref: Ref, twin: Ref, levels: Int) -> Bool {
  safety.is_sound(@newer, @file, twin, levels) == safety.is_sound(@older, @file, ref, levels)
    and has_same_values(@older, @newer, @file, ref, twin, levels)
}

proof fn twins_agree(upgrade: Upgrade, ref: Ref, twin: Ref, levels: Int) {
  require upgrade.is_valid(), upgrade.are_twins(ref, twin)
  decreases levels
  claim upgrade.agree_on(ref, twin, levels)

  if levels > 0 {
    a_twin_is_well_formed(upgrade, ref, twin)
    prove every slot in 0..slots_in(upgrade.newer, upgrade.file, twin) {
      match (
        child_of(upgrade.older, upgrade.file, ref, slot),
        child_of(upgrade.newer, upgrade.file, twin, slot),
      ) {
        (some(child), some(other)) => upgrade.agree_on(child, other, levels - 1)
        (none, none) => true
        else => false
      }
    } by {
      children_are_twins(upgrade, ref, twin, slot)
      if child_of(upgrade.older, upgrade.file, ref, slot) is some(child) {
        if child_of(upgrade.newer, upgrade.file, twin, slot) is some(other) {
          twins_agree(upgrade, child, other, levels - 1)
        }
      }
    }
  }
}

spec fn Upgrade.is_a_twin(self, twin: Ref) -> Bool {
  any ref: Ref { @are_twins(ref, twin) }
}

proof fn only_twins_are_reached(upgrade: Upgrade, steps: Int) {
  require upgrade.is_valid()
  decreases steps
  claim every twin: Ref {
    if safety.is_within(upgrade.newer, upgrade.file, twin, steps) { upgrade.is_a_twin(twin) }
  }

  if steps > 0 {
    only_twins_are_reached(upgrade, steps - 1)
    prove every ref: Ref {
      every twin: Ref {
        every slot in 0..slots_in(upgrade.newer, upgrade.file, twin) {
          if upgrade.are_twins(ref, twin)
              and child_of(upgrade.newer, upgrade.file, twin, slot) is some(other) {
            upgrade.is_a_twin(other)
          }
        }
      }
    } by {
      children_are_twins(upgrade, ref, twin, slot)
    }
  }
}

proof fn twins_do_not_overlap(upgrade: Upgrade) {
  require upgrade.is_valid()
  claim safety.has_no_overlap(upgrade.newer, upgrade.file)

  prove every steps: Steps {
    every twin: Ref {
      if safety.is_within(upgrade.newer, upgrade.file, twin, steps.count) {
        upgrade.is_a_twin(twin)
      }
    }
  } by {
    only_twins_are_reached(upgrade, steps.count)
  }
}

proof fn a_file_is_kept(upgrade: Upgrade) {
  require upgrade.is_valid()
  claim keeps_file(upgrade.older, upgrade.newer, upgrade.file)

  spec root = root_of(upgrade.older, upgrade.file)
  spec twin = root_of(upgrade.newer, upgrade.file)
  twins_do_not_overlap(upgrade)
  prove every levels: Int { upgrade.agree_on(root, twin, levels) } by {
    twins_agree(upgrade, root, twin, levels)
  }
}

pub proof fn compatible_keeps_every_file(older: Schema, newer: Schema) {
  require is_compatible(older, newer)
  claim keeps_every_file(older, newer)

  prove every file: List<u8> {
    if safety.is_readable(older, file) { keeps_file(older, newer, file) }
  } by {
    a_file_is_kept(Upgrade { older, newer, file })
  }
}
