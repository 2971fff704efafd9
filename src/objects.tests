import ./builder { Builder, schema_of, words }

// Examines an object that's alone in a file, as the type that's written.
fn examine_as(type_text: Str, kind: u8, detail: u16, body: [u8]) -> Size {
  schema = schema_of("""
    table Root = 1 \{ it: {type_text} }
    table Flagged = 2 \{ id: u16, is_set: bool }
    root Root
    """)
  var built = Builder {}
  at = built.object(kind, detail, body)
  file = built.with_root(built.table(1, [at]))
  target = child(schema, file, root(schema, file), 0) else panic("the field is an offset")
  examine(schema, file, target.ref)
}

const pair = `table Pair = 1 { id: u32, left: Pair?, right: Pair } root Pair`

test "the file's header" {
  schema = schema_of(pair)
  expect root(schema, concat(["OBUF", words([300])])).at == 300
  expect root(schema, "OBUF123") fails :too_short
  expect root(schema, "OBUG1234") fails :wrong_magic
}

test "an object's size includes its header" {
  expect examine_as("string", 'S', 0, "") == 8
  expect examine_as("string", 'S', 0, "né") == 11
  expect examine_as("[i16]", 'L', 5, [255, 255, 2, 0]) == 12
  expect examine_as("[bool]", 'L', 1, [0, 1]) == 10
  expect examine_as("Flagged", 'T', 2, [9, 9, 1]) == 11
}

// The proofs take these from the same table as the code does.
test "each scalar has the code and the width that README.md gives it" {
  names = ["bool", "u8", "i8", "u16", "i16", "u32", "i32", "u64", "i64", "f32", "f64"]
  for i, width in [1, 1, 1, 2, 2, 4, 4, 8, 8, 4, 8] {
    for size in 1..=width {
      body = List.filled(size, u8(0))
      if size == width {
        expect examine_as("[{names[i]}]", 'L', u16(i + 1), body) == 8 + width
      } else {
        expect examine_as("[{names[i]}]", 'L', u16(i + 1), body) fails :partial_item(_, _)
      }
    }
  }
}

test "one type can't pass for another" {
  expect examine_as("string", 'L', 2, "abc") fails :wrong_tag(Tag { kind: 'L', detail: 2 })
  expect examine_as("string", 'S', 1, "abc") fails :wrong_tag(_)
  expect examine_as("[u32]", 'L', 0, words([8])) fails :wrong_tag(_)
  expect examine_as("[string]", 'L', 6, words([8])) fails :wrong_tag(_)
  expect examine_as("[f32]", 'L', 6, words([8])) fails :wrong_tag(_)
  expect examine_as("Flagged", 'T', 1, [9, 9, 1]) fails :wrong_tag(_)
}

test "a body has to suit its type" {
  expect examine_as("string", 'S', 0, [0xc3]) fails :not_utf8
  expect examine_as("[u64]", 'L', 8, words([1, 2, 3])) fails :partial_item(12, 8)
  expect examine_as("[string]", 'L', 0, [0]) fails :partial_item(1, 4)
  expect examine_as("[bool]", 'L', 1, [1, 0, 2]) fails :not_bool(2, 2)
  expect examine_as("Flagged", 'T', 2, [0, 0, 7]) fails :not_bool(1, 7)
  expect examine_as("Flagged", 'T', 2, [0, 0]) fails :wrong_table_size(2, 3)
  expect examine_as("Flagged", 'T', 2, [0, 0, 0, 0]) fails :wrong_table_size(4, 3)
}

test "an object has to lie between the file's header and its end" {
  schema = schema_of(pair)
  var built = Builder {}
  var file = built.with_root(built.table(1, [0, 0, 0]))
  shape = schema.root
  expect examine(schema, file, Ref { at: 8, shape }) == 20
  expect examine(schema, file, Ref { at: 0, shape }) fails :zero_offset
  expect examine(schema, file, Ref { at: 7, shape }) fails :inside_file_header
  expect examine(schema, file, Ref { at: 21, shape }) fails :starts_outside
  expect examine(schema, file, Ref { at: 0xffff_fffc, shape }) fails :starts_outside
  expect examine(schema, file[..27], Ref { at: 8, shape }) fails :ends_outside(28)

  // In 32 bits, this object would end at byte 0.
  file.store_le32(12, 0xffff_fff0)
  expect examine(schema, file, Ref { at: 8, shape }) fails :ends_outside(0x1_0000_0000)
}

test "only an optional offset is absent when it's 0" {
  schema = schema_of(pair)
  var built = Builder {}
  file = built.with_root(built.table(1, [8, 0, 0]))
  ref = root(schema, file)
  expect slot_count(schema, file, ref) == 3
  expect child(schema, file, ref, 0) is none
  expect child(schema, file, ref, 1) is none
  expect child(schema, file, ref, 2) == Child { position: 16, ref: Ref { ..ref, at: 0 } }
}
