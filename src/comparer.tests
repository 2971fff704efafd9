import ./builder { schema_of }
import ./explain

fn compared(older: Str, newer: Str) -> Text {
  explain.comparison(breakages(schema_of(older), schema_of(newer)))
}

// Compares two versions of the root's fields. In the second, B is renamed and another has its name.
fn with_fields(before: Str, after: Str) -> Text {
  compared(
    "table A = 1 \{ {before} } table B = 2 \{} root A",
    "table B = 3 \{} table Renamed = 2 \{} table A = 1 \{ {after} } root A",
  )
}

test "only the root's number matters, and a new one is the only problem given" {
  expect compared(`table A = 1 {} root A`, `table B = 1 {} root B`) == "compatible"
  expect compared(`table A = 1 { n: u8 } root A`, `table A = 1 {} table B = 2 {} root B`)
    == "incompatible: root changed"
}

test "fields may be added, and gain a + or a ?" {
  for (before, after) in [
    ("", ""),
    ("", "+a: u8"),
    ("a: u8", "a: u8, +b: [B]?, +c: f64"),
    ("a: u8, b: string", "+a: u8, +b: string?"),
    ("+a: u8", "+a: u8, +b: u8"),
    ("a: [[B]]", "a: [[Renamed?]?]?"),
    ("a: [[u8]?]", "a: [[u8]?]?"),
  ] {
    expect with_fields(before, after) == "compatible"
  }
}

test "a field that no older file leaves out may have any default, and the rest keep theirs" {
  for (before, after) in [
    ("name: string", "name: string, +retries: u8 = 3, +is_on: bool = true"),
    ("a: u8", "+a: u8 = 3"),
    ("+a: i8 = -3", "+a: i8 = -03, +b: u8 = 1"),
    ("+a: u8, +b: bool = false", "+a: u8 = 0, +b: bool"),
  ] {
    expect with_fields(before, after) == "compatible"
  }

  for (before, after) in [
    ("u8 = 3", "u8 = 5"),
    ("u8", "u8 = 3"),
    ("u8 = 3", "u8"),
    ("bool = true", "bool = false"),
    ("i64", "i64 = -9223372036854775808"),
  ] {
    expect with_fields("+a: {before}", "+a: {after}") == "incompatible: A.a: default changed"
  }
}

test "a type can't change, or lose a ? at any level" {
  for (before, after) in [
    ("u8", "i8"),
    ("bool", "u8"),
    ("u32", "string"),
    ("string?", "u32"),
    ("string", "[u8]"),
    ("[u8]", "[i8]"),
    ("[u32]", "[string]"),
    ("[string]", "[[string]]"),
    ("[A]", "A?"),
    ("B", "B"),
    ("string?", "string"),
    ("[[A]]?", "[[A?]?]"),
    ("[[A]?]", "[[A?]]?"),
    ("[[A?]]", "[[A]?]?"),
  ] {
    expect with_fields("a: {before}", "a: {after}") == "incompatible: A.a: type changed"
  }
}

test "a table's first problem is given, with the first reason that applies" {
  for (before, after, problem) in [
    ("a: u8", "", "a: removed"),
    ("a: u8", "b: u8", "a: removed"),
    ("a: u8, +b: u8", "a: u8", "b: removed"),
    ("a: u8, b: u8", "b: u8", "a: removed"),
    ("+a: u8", "b: u8, a: u16", "a: moved"),
    ("a: u8, b: u8", "a: u8, +c: u8, +b: u8", "b: moved"),
    ("+a: u8", "a: u16", "a: type changed"),
    ("+a: u8, +b: u8", "a: u8, +b: u16", "a: needs +"),
    ("a: u8", "a: u8, b: u8, c: u8", "b: needs +"),
    ("a: u8", "a: u16, b: u8", "a: type changed"),
    ("+a: u8 = 3", "+a: u16 = 4", "a: type changed"),
    ("+a: u8 = 3", "a: u8", "a: needs +"),
    ("+a: u8 = 3, +b: u8", "+a: u8", "a: default changed"),
  ] {
    expect with_fields(before, after) == "incompatible: A.{problem}"
  }
}

test "the tables that the older root can lead to are compared, by number and under their old names" {
  older = `
    table A = 300 { b: [[B]?] }
    table B = 20 { a: A?, c: C }
    table C = 1 { n: u8 }
    table Unused = 2 { n: u8 }
    root A
    `
  newer = `table C = 300 { b: string } table A = 20 { c: C } root C`
  expect compared(older, newer) == """
    incompatible: C: removed
    incompatible: B.a: removed
    incompatible: A.b: type changed
    """
}

test "lists are compared to any depth" {
  (opening, closing) = ("[".repeat(100_000), "]".repeat(100_000))
  expect with_fields("a: {opening}A{closing}", "a: {opening}A?{closing}") == "compatible"
  expect with_fields("a: {opening}A?{closing}", "a: {opening}A{closing}")
    == "incompatible: A.a: type changed"
}
