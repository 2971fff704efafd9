// Writes an accepted file in the standard order: depth first from the root, through fields and
// items in order, with each object just after the last new one that it leads to. So every offset
// points backward, and the root comes last.
import ./checker { Accepted }
import ./objects

must only panic explicitly

pub fn in_standard_order(accepted: Accepted) -> List<u8> {
  (schema, file) = (accepted.schema, accepted.file)
  var output = copy file[..objects.file_header_size]
  var moved_to = Map<u32, u32>()
  for ref in accepted.examined {
    // An object's tag fixes where its offsets are, so any type that it passed as will do.
    if moved_to.has(ref.at) { continue }
    start = output.size
    output.extend(file[ref.at..ref.at + objects.size_at(file, ref.at)])
    for slot in 0..objects.slot_count(schema, file, ref) {
      child = objects.child(schema, file, ref, slot) else continue
      output.store_le32(start + child.position, new_offset(moved_to, child.ref.at))
    }

    moved_to[ref.at] = u32.of(start) else panic("objects that don't overlap fit in the file's size")
  }

  output.store_le32(
    objects.root_position,
    new_offset(moved_to, file.load_le32(objects.root_position)),
  )
  output
}

fn new_offset(moved_to: Map<u32, u32>, at: u32) -> u32 {
  moved_to.get(at) else panic("an object is written before any offset that leads to it")
}
