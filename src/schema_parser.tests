fn table_named(schema: Schema, name: Str) -> Table {
  for shape in schema.shapes {
    if shape is :table(table) and table.name == name { return table }
  }

  panic("there is no such table")
}

fn link_in(slot: Slot) -> Link {
  :link(link) = slot else panic("the slot holds a scalar")
  link
}

fn error_in(text: Str) -> Text {
  _ = parse(text) catch e { return "{e.line}:{e.column}: {e.message}" }
  "no error"
}

test "fields are packed in order, and a table can be used before it's declared" {
  schema = parse("""
    root Folder  # a comment
    table Folder = 7 \{ hidden: bool, first: File?, size: u64
      name: string }
    table File = 65535 \{}
    """)
  folder = table_named(schema, "Folder")
  expect schema.shapes[schema.root] == :table(folder)
  expect folder.number == 7 and folder.body_size == 17
  expect folder.fields.map(field => field.position) == [0, 1, 5, 13]
  expect folder.fields[2].slot == :scalar(:u64)

  first = link_in(folder.fields[1].slot)
  name = link_in(folder.fields[3].slot)
  expect first.is_optional and schema.shapes[first.shape] == :table(table_named(schema, "File"))
  expect not name.is_optional and schema.shapes[name.shape] == :string
}

test "lists that are written alike are one type" {
  schema = parse(`table A = 1 { a: [[A]], b: [[A]]?, c: [[A?]], d: [[A]?], e: [A] } root A`)
  shapes = table_named(schema, "A").fields.map(field => link_in(field.slot).shape)
  expect shapes[0] == shapes[1]
  expect Set.of(shapes).size == 4
  expect schema.shapes[shapes[0]] == :list(:link(Link { shape: shapes[4], is_optional: false }))
}

test "lists nest to any depth" {
  nested = "[".repeat(100_000) + "u8" + "]".repeat(100_000)
  expect parse("table A = 1 \{ a: {nested} } root A").shapes.size == 100_002
}

test "a mistake is reported with its line and column" {
  expect error_in("") == "1:1: expected a line such as `root Folder`"
  expect error_in("struct A") == "1:1: expected `table` or `root`"
  expect error_in("root A") == "1:6: there is no type called A"
  expect error_in("root string") == "1:6: the root has to be a table"
  expect error_in("root A\nroot A") == "2:1: there is already a root"
  expect error_in(`table u8 = 1 {}`) == "1:7: u8 is a built-in type"
  expect error_in(`table 1A = 1 {}`) == "1:7: expected a name"
  expect error_in(`table A = 65536 {}`) == "1:11: expected a table number from 0 to 65535"
  expect error_in(`table A = 1 {} table A = 2 {}`) == "1:22: A is declared twice"
  expect error_in(`table A = 1 {} table B = 1 {}`) == "1:26: another table has the number 1"
  expect error_in(`table A = 1 { x: u8, x: u8 }`) == "1:22: A already has a field called x"
  expect error_in(`table A = 1 { x: u9 } root A`) == "1:18: there is no type called u9"
  expect error_in(`table A = 1 { x: [u8 }`) == "1:22: expected `]`"
  expect error_in(`table A = 1 { x: u8`) == "1:20: expected a name"
  expect error_in(`table A = 1 { x: u8? }`)
    == "1:18: only a string, a list or a table can be optional"
}

test "a + marks a field as added, and doesn't move it" {
  schema = parse(`table A = 1 { a: B, +b: u16 +c: [u8]?, + d: A? } table B = 2 { +a: bool } root A`)
  (first, second) = (table_named(schema, "A"), table_named(schema, "B"))
  expect first.original_count == 1 and first.body_size == 14
  expect first.fields.map(field => field.name) == ["a", "b", "c", "d"]
  expect first.fields.map(field => field.position) == [0, 4, 6, 10]
  expect second.original_count == 0 and second.body_size == 1
  expect table_named(parse(`table A = 1 { a: u8, b: u8 } root A`), "A").original_count == 2
}

test "added fields come last, and an added offset is optional" {
  expect error_in(`table A = 1 { +x: u8, y: u8 }`)
    == "1:23: y follows an added field, so it needs a + too"
  expect error_in("table A = 1 \{ +x: {each("string", "A", "[u8]", "[string?]")} }")
    == "1:16: x has a +, so it has to be optional"
  expect error_in(`table A = 1 { ++x: u8 }`) == "1:16: expected a name"
  expect error_in(`table A = 1 { x: u8 + }`) == "1:23: expected a name"
}

fn defaults_in(fields: Str) -> List<i128> {
  schema = parse("table A = 1 \{ {fields}} root A") catch e { panic("the schema is wrong: {e}") }
  schema.root_table().fields.map(field => field.default)
}

fn error_in_fields(fields: Str) -> Text { error_in("table A = 1 \{ {fields} } root A") }

test "an added bool or whole number may have a default" {
  expect defaults_in("name: string, +retries: u8 = 3, +is_on: bool = true, +nice: i16 = -5")
    == [0, 3, 1, -5]
  expect defaults_in("+a:u8=1+b:bool=false+c:i8=# a comment\n-2# another\n+d:u8=007\r\n+e:A?")
    == [1, 0, -2, 7, 0]
  expect defaults_in("+a: u8 = -0\t+b: i8 = -0") == [0, 0]
}

test "a default may be any value that its type holds, and no other" {
  for bits in [8, 16, 32, 64] {
    half = i128(u64(1) << (bits - 1))
    for (type, least, most) in [("u{bits}", i128(0), 2 * half - 1), ("i{bits}", -half, half - 1)] {
      expect defaults_in("+a: {type} = {least}, +b: {type} = {most}") == [least, most]
      for value in ["{least - 1}", "{most + 1}", "9".repeat(50), "-" + "9".repeat(50)] {
        expect error_in_fields("+a: {type} =\n{value}")
          == "2:1: expected a default from {least} to {most}"
      }
    }
  }
}

test "a default can't be left out, or be of the wrong kind" {
  for value in ["", ",", "+b: u8", "b: u8", "-", "- 1", "--1", "+1", "1.0", "1?", `"1"`, "1é"] {
    expect error_in_fields("+a: i8 =\n{value}").ends_with("expected a default from -128 to 127")
    expect error_in_fields("+a: bool =\n{value}").ends_with("expected a default of true or false")
  }

  expect error_in_fields("+a: i8 = {each("true", "0x1", "1_0", "1e1", "1-1")}")
    == "1:24: expected a default from -128 to 127"
  expect error_in_fields("+a: bool = {each("0", "1", "True", "-true", "true.", "falsely")}")
    == "1:26: expected a default of true or false"
  expect error_in(`table A = 1 { +a: u8 =`) == "1:23: expected a default from 0 to 255"
}

test "no other field can have a default" {
  for type in ["f32", "f64", "string", "string?", "[u8]", "[u8]?", "A", "A?"] {
    expect error_in_fields("+a: {type} =\n0")
      == "2:1: only a bool or a whole number can have a default"
  }

  expect error_in_fields("a: {each("u8 = 3", "u8 = 0", "u8 =", "string = 0")}")
    == "1:15: a has no +, so it can't have a default"

  misplaced = "1:23: b follows an added field, so it needs a + too"
  expect error_in_fields("+a: u8, b: u8 = 3") == "{misplaced}, and can't have a default without one"
  expect error_in_fields("+a: u8, b{each("", ": [u8", ": u8?")}") == misplaced
}

const broken_comment = "a comment can't hold a line break other than LF or CR LF"

test "a lone carriage return in a comment doesn't hide a field" {
  expect error_in_fields("+a: u8 # c\r+b: u8 = 7\n") == "1:25: {broken_comment}"
  expect parse("table A = 1 \{ # jobs\r\n+a: u8 = 1,\r+b: u8 = 7, # last\r\n}\r\nroot A # end")
      .root_table().fields
      .map(field => field.default)
    == [1, 7]
}

table Piece | spelling: Str | ends_a_line: Bool {
  field     | ""            | false
  hash      | "#"           | false
  lf        | "\n"          | true
  cr        | "\r"          | true
  vt        | "\u{b}"       | true
  ff        | "\u{c}"       | true
  next_line | "\u{85}"      | true
  line      | "\u{2028}"    | true
  paragraph | "\u{2029}"    | true
}

test "a schema has the fields that an editor shows, or is refused" (pieces: List<Piece>) {
  var text = "root A table A = 1 \{", shown = List<Text>()
  var is_in_comment = false, has_bad_comment = false, has_stray_break = false
  for at, piece in pieces {
    text.add(if piece is :field { " f{at}: u8 " } else { piece.spelling })
    if piece is :field and not is_in_comment { shown.push("f{at}") }
    if piece is :hash { is_in_comment = true }
    if piece.ends_a_line {
      is_usual = piece is :lf or (piece is :cr and pieces.get(at + 1) is some(:lf))
      if is_in_comment and not is_usual { has_bad_comment = true }
      if piece is not :lf | :cr { has_stray_break = true }
      is_in_comment = false
    }
  }

  schema = parse("{text} \n}") catch e {
    expect if has_bad_comment { e.message == broken_comment } else { has_stray_break }
    expect has_bad_comment or not e.message.contains("comment")
    return
  }

  expect not has_bad_comment and schema.root_table().fields.map(field => field.name) == shown
}

test "a schema's last comment may hold any character but an unusual line break" {
  for code in 0..=0x10ffff {
    character = Char.of(u32(code)) else continue
    is_refused = code is 0xb | 0xc | 0xd | 0x85 | 0x2028 | 0x2029
    expect error_in("table A = 1 \{} root A #{character}")
      == if is_refused { "1:24: {broken_comment}" } else { "no error" }
  }
}

const long_default = "a default is a single value, so expected a field or `}` here"

test "a default that goes on after its value is reported as a bad default" {
  for (value, column) in [
    ("1,000", 30),
    ("1 000", 30),
    ("60 * 60", 31),
    ("1+2", 29),
    ("10 s", 31),
  ] {
    expect error_in_fields("+wait: u32 = {value}") == "1:{column}: {long_default}"
  }
}

table Token | spelling: Str {
  comma     | ","
  plus      | "+"
  word      | "u8"
  colon     | ":"
  number    | "2"
  close     | "}"
  star      | "*"
}

test "whatever follows a default is blamed on it, unless it can follow a field" (
  rest: List<Token>,
) {
  gap = each(" ", " # a comment\n")
  (type, default) = each(("u8", "= 1"), ("bool", "= true"))
  (start, ending) = ("root A table A = 1 \{ +a: {type} ", rest.map(token => gap + token.spelling))
  error = error_in(start + default + ending.join(""))
  next = if rest.first() is some(:comma) { rest[1..] } else { rest[..] }
  if next is [] | [:close, ..] | [:plus, :word, ..] | [:word, :colon, ..] {
    expect error == error_in(start + " ".repeat(default.size) + ending.join(""))
  } else {
    expect error.ends_with(long_default)
  }
}
