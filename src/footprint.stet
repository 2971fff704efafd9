// The bytes that belong to the objects seen so far, at one bit for each byte of the file.
import bitset { BitSet }

pub type Footprint { starts: BitSet = BitSet.new(), bytes: BitSet = BitSet.new() }

pub fn Footprint.new() -> Footprint { Footprint {} }

pub fn Footprint.object_count(self) -> Size { @starts.count() }

// Adds an object, unless it would overlap another, in which case this returns where that starts.
// An object's size is in its own header, so one that starts at the same byte is the same object.
pub fn Footprint.add(edit self, start: Size, end: Size) -> Size? {
  if @starts.has(start) { return none }
  for byte in start..end {
    if @bytes.has(byte) { return @owner_of(byte) }
  }

  @starts.add(start)
  for byte in start..end { @bytes.add(byte) }
  none
}

fn Footprint.owner_of(self, byte: Size) -> Size {
  for start in reverse 0..=byte {
    if @starts.has(start) { return start }
  }

  panic("every byte that's taken comes after the start of its object")
}

test "objects may touch, but not share a byte" (start: u8, size: u8) {
  var footprint = Footprint.new()
  expect footprint.add(60, 70) is none and footprint.add(60, 70) is none
  end = Int(start) + size + 1
  is_clash = start != 60 and start < 70 and end > 60
  expect footprint.add(start, end) == if is_clash { some(60) } else { none }
}
