import ./builder {
  Builder, doubling_pairs, file_with_body, grown_schema, pair_schema, schema_of, words,
}
import ./checker
import ./checking { no_limits }

fn reordered(schema_text: Str, file: [u8]) -> List<u8>? {
  in_standard_order(checker.check(schema_of(schema_text), file, no_limits))
}

test "children come first, in field order, and what can't be reached is dropped" {
  var input = Builder {}
  root = input.table(1, [50, 41, 0, 50])  // The last field is a number that looks like an offset.
  _ = input.string("?")
  expect input.string("b") == 41 and input.string("a") == 50
  input.bytes.extend("trailing")

  var expected = Builder {}
  fields = [expected.string("a"), expected.string("b"), 0, 50]
  schema = `table A = 1 { a: string, b: string, c: string?, n: u32 } root A`
  expect reordered(schema, input.with_root(root)) == expected.with_root(expected.table(1, fields))
}

test "sharing is kept, so the output is no larger than the input" {
  expect reordered(pair_schema, doubling_pairs(50)) == doubling_pairs(50)
}

test "equal objects that were separate stay separate" {
  var built = Builder {}
  file = built.with_root(built.table(1, [built.table(1, [0, 0]), built.table(1, [0, 0])]))
  expect reordered(pair_schema, file) == file
}

test "an object that's claimed as two types is written once" {
  var built = Builder {}
  list = built.list([built.string("a")])
  file = built.with_root(built.table(1, [list, list]))
  expect reordered(`table A = 1 { a: [string], b: [string?] } root A`, file) == file
}

test "a missing field with no default is written as zeros, whatever follows its table" {
  var input = Builder {}
  body = concat([words([input.string("a")]), List.filled(each(0, 1, 5), u8(0))])
  root = input.object('T', 2, body)
  input.bytes.extend("trailing")

  var expected = Builder {}
  whole = concat([words([expected.string("a")]), [0, 0, 0, 0, 0]])
  expect reordered(grown_schema, input.with_root(root))
    == expected.with_root(expected.object('T', 2, whole))
}

test "a short table that's shared grows once, and moves what comes after it" {
  var input = Builder {}
  empty = input.table(1, [])
  root = input.table(1, [empty, input.table(1, [empty])])

  var expected = Builder {}
  leaf = expected.table(1, [0, 0])
  expect reordered(`table A = 1 { +a: A?, +b: A? } root A`, input.with_root(root))
    == expected.with_root(expected.table(1, [leaf, expected.table(1, [leaf, 0])]))
}

fn expect_body(fields: Str, stored: [u8], written: [u8]) {
  schema = "table A = 1 \{ {fields} } root A"
  expect reordered(schema, concat([file_with_body(stored), "trailing"])) == file_with_body(written)
}

test "a missing field is written as its default" {
  expect_body("+is_on: bool = true, +tries: u8, +retries: u8 = 3", [], [1, 0, 3])
  expect_body("+a: i8 = -1, +b: A?, +c: u16 = 258", [], [0xff, 0, 0, 0, 0, 2, 1])
  expect_body("+a: u32 = 4278387201, +b: i32 = -2", [], [1, 2, 3, 0xff, 0xfe, 0xff, 0xff, 0xff])
  expect_body(
    "+most: u64 = 18446744073709551615, +least: i64 = -9223372036854775808, +is_on: bool = false",
    [],
    concat([[0xff; 8], [0; 7], [0x80, 0]]),
  )
}

test "a stored field is written as it is, even if it's zero" {
  fields = "+retries: u8 = 3, +nice: i16 = -512"
  expect_body(fields, [0], [0, 0, 0xfe])
  expect_body(fields, [0, 0, 0], [0, 0, 0])

  defaults: List<u8> = [3, 0, 0xfe]
  expect_body(fields, defaults[..each(0, 1, 3)], defaults)
}
