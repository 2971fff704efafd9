// The bytes that belong to the objects seen so far, at one bit for each byte of the file.
import bitset { BitSet }
import ./objects
import ./safety

pub type Footprint { starts: BitSet, bytes: BitSet }

pub spec fn Footprint.has_object(self, at: u32) -> Bool { @starts.has(at) }

spec fn covers(file: [u8], at: u32, byte: Int) -> Bool {
  at <= byte < at + safety.size_of(file, at)
}

// The objects don't overlap, and the bytes that are marked are just theirs.
pub spec fn Footprint.is_true_of(self, file: [u8]) -> Bool {
  (every a: u32 {
    every b: u32 {
      if @has_object(a) and @has_object(b) and a != b { not covers(file, a, b) }
    }
  })
    and (every at: u32 {
      every byte: Size {
        if @has_object(at) and covers(file, at, byte) { @bytes.has(byte) }
      }
    })
    and every byte: Size {
      if @bytes.has(byte) {
        any at: u32 { @has_object(at) and covers(file, at, byte) }
      }
    }
}

pub fn Footprint.new() -> Footprint {
  claim every at: u32 { not result.has_object(at) }
  claim every byte: Size { not result.bytes.has(byte) }

  Footprint { starts: BitSet.new(), bytes: BitSet.new() }
}

pub fn Footprint.object_count(self) -> Size { @starts.count() }

// Adds an object, unless it would overlap another, in which case this returns where that starts.
// An object's size is in its own header, so one that starts at the same byte is the same object.
pub fn Footprint.add(edit self, file: [u8], at: u32) -> u32? {
  proved require @is_true_of(file)
  proved require at + safety.size_of(file, at) <= file.size <= objects.format_limit
  claim @is_true_of(file)
  claim every other: u32 {
    @has_object(other) == ((old self).has_object(other) or (other == at and result is none))
  }

  claim if result is some(other) {
    @has_object(other) and other != at and (covers(file, other, at) or covers(file, at, other))
  }

  if @starts.has(at) { return none }
  end = at + objects.size_at(file, at)
  for byte in Int(at)..end {
    if @bytes.has(byte) { return @owner_of(proof_only(file), byte) }
  }

  @starts.add(at)
  for byte in Int(at)..end {
    invariant every other: Size {
      @bytes.has(other) == ((old @bytes).has(other) or at <= other < byte)
    }

    @bytes.add(byte)
  }

  none
}

fn Footprint.owner_of(self, file: ProofOnly<[u8]>, byte: Size) -> u32 {
  proved require @is_true_of(file) and @bytes.has(byte) and byte < objects.format_limit
  claim @has_object(result) and covers(file, result, byte)

  for at in reverse 0..=byte {
    if @starts.has(at) { return u32(at) }
  }

  never
}

test "objects may touch, but not share a byte" (at: u8, body_size: u8) {
  var file = List.filled(600, u8(0)), footprint = Footprint.new()
  file[64] = 2
  expect footprint.add(file, 60) is none and footprint.add(file, 60) is none

  file.store_le32(Int(at) + 4, body_size)
  is_clash = at != 60 and at < 70 and Int(at) + 8 + body_size > 60
  expect footprint.add(file, at) == if is_clash { some(u32(60)) } else { none }
}
