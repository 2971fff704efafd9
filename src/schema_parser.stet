// Reads a schema's text, such as:
//
//     table Folder = 1 {
//       name: string
//       files: [File]    # a comment
//       next: Folder?
//     }
//     table File = 2 { size: u64, contents: [u8], +owner: string?, +copies: u8 = 1 }
//     root Folder
import scan
import ./schema { Declaration, Link, Scalar, Schema, Shape, ShapeId, Slot, Table, range_of }

const name_bytes = ascii_set_where(c => c is 'a'..='z' | 'A'..='Z' | '0'..='9' | '_')
const string_shape: ShapeId = 0

// A table may be used before it's declared, so it gets its id where it's first mentioned.
type Mention { shape: ShapeId, offset: Size }

type Parser {
  input: scan.Scanner,
  shapes: List<Shape?> = [some(:string)],  // A table's is none until its declaration has been read.
  tables: Map<Text, Mention> = Map(),
  lists: Map<Slot, ShapeId> = Map(),
  table_numbers: Set<u16> = Set(),
}

// Each table's number is its own, and a table's name only ever stands for a table.
spec fn Parser.is_consistent(self) -> Bool {
  @has_no_loose_ids()
    and (every _, mention in @tables { @is_for_a_table(mention.shape) })
    and every a in 0..@shapes.size {
      if @number_at(a) is some(number) {
        @table_numbers.has(number)
          and every b in 0..@shapes.size { a == b or @number_at(b) != number }
      }
    }
}

// Every link leads to a shape, and a shape that's still missing is a table that was mentioned.
spec fn Parser.has_no_loose_ids(self) -> Bool {
  @shapes.size > 0
    and (every _, id in @lists { id < @shapes.size })
    and every id, shape in @shapes {
      if shape is some(known) {
        known.links_below(@shapes.size) and if known is :list(item) { item.height() <= id }
      } else {
        any _, mention in @tables { mention.shape == id }
      }
    }
}

spec fn Parser.number_at(self, id: Int) -> u16? {
  if @shapes.get(id) is some(some(:table(table))) { table.number } else { none }
}

spec fn Parser.is_for_a_table(self, id: Int) -> Bool {
  @shapes.get(id) is some(none) or @shapes.get(id) is some(some(:table(_)))
}

// All that has been added since is lists, and mentions of tables.
spec fn Parser.has_only_mentioned_since(self, earlier: Parser) -> Bool {
  earlier.shapes.is_prefix_of(@shapes)
    and identical(@table_numbers, earlier.table_numbers)
    and every id in earlier.shapes.size..@shapes.size { @number_at(id) is none }
}

// The fields of one table that have been read so far. Those with no + come first.
data Fields { declared: List<Declaration> = [], names: Set<Text> = Set(), original_count: Size = 0 }

fn Fields.has_an_added_one(self) -> Bool { @original_count < @declared.size }

spec fn Fields.are_valid(self, shape_count: Size) -> Bool {
  @original_count <= @declared.size and every index, field in @declared {
    field.slot.links_below(shape_count)
      and field.slot.can_default_to(field.default)
      and (index < @original_count or field.slot.can_be_zero())
  }
}

pub fn parse(text: Str) -> Schema fails scan.ParseError {
  check_comments(text)
  var parser = Parser { input: scan.new(text, scan.Comments { line: "#" }) }
  var root: ShapeId? = none
  while parser.input.skip_to_token() is not none {
    invariant parser.is_consistent()
    invariant if root is some(id) { parser.is_for_a_table(id) }

    start = parser.input.offset()
    match parser.input.eat_word(name_bytes) {
      "table" => parser.read_table()
      "root" if root is none => root = parser.read_root()
      "root" => fail parser.input.error_at(start, "there is already a root")
      else => fail parser.input.error_at(start, "expected `table` or `root`")
    }
  }

  for name, mention in parser.tables {
    if parser.shapes[mention.shape] is none {
      fail parser.input.error_at(mention.offset, "there is no type called {name}")
    }
  }

  Schema(
    parser.shapes.map(shape => shape else never),
    root else fail parser.input.error("expected a line such as `root Folder`"),
  )
}

// The scanner only ends a comment at LF, so any other line break would hide the line after it.
fn check_comments(text: Str) {
  var input = scan.new(text)
  _ = input.eat_until('#')
  while input.eat("#") {
    _ = input.eat_chars_while(c => not is_line_break(c))
    if not (input.is_at_end() or input.eat("\n") or input.eat("\r\n")) {
      fail input.error("a comment can't hold a line break other than LF or CR LF")
    }

    _ = input.eat_until('#')
  }
}

fn Parser.read_root(edit self) -> ShapeId {
  (name, start) = @read_name()
  if is_built_in(name) { fail @input.error_at(start, "the root has to be a table") }
  @table_shape(name, start)
}

fn Parser.read_table(edit self) {
  proved require @is_consistent()
  claim if succeeds { @is_consistent() }
  claim every id in 0..old @shapes.size {
    if (old self).is_for_a_table(id) { @is_for_a_table(id) }
  }

  (name, shape, number) = @read_heading()
  var fields = Fields {}
  spec at_start = self
  while not @input.eat_token("}") {
    invariant @is_consistent() and @has_only_mentioned_since(at_start)
    invariant fields.are_valid(@shapes.size)

    @read_field(name, edit fields)
  }

  @shapes[shape] = :table(Table(name, number, fields.declared, fields.original_count))
}

// Reads as far as the opening brace, and returns the table's name, shape and number.
fn Parser.read_heading(edit self) -> (Text, ShapeId, u16) {
  proved require @is_consistent()

  (name, start) = @read_name()
  if is_built_in(name) { fail @input.error_at(start, "{name} is a built-in type") }
  shape = @table_shape(name, start)
  if @shapes[shape] is not none { fail @input.error_at(start, "{name} is declared twice") }

  @input.expect_token("=")
  number = @read_table_number()
  @input.expect_token("\{")
  (name, shape, number)
}

// Two tables with one number could pass for each other.
fn Parser.read_table_number(edit self) -> u16 {
  (word, start) = @read_word()
  number =
    parse_u16(word) else fail @input.error_at(start, "expected a table number from 0 to 65535")

  if not @table_numbers.add(number) {
    fail @input.error_at(start, "another table has the number {number}")
  }

  number
}

// Reads `+name: type = default,` in which the +, the default and the comma are optional. The first
// line that fails wins. This and `read_type` are inline, for the speed of a huge schema.
inline fn Parser.read_field(edit self, table_name: Str, edit fields: Fields) {
  proved require @is_consistent() and fields.are_valid(@shapes.size)
  claim if succeeds { @is_consistent() and @has_only_mentioned_since(old self) }
  claim if succeeds { fields.are_valid(@shapes.size) }

  is_added = @input.eat_token("+")
  (name, start) = @read_name()
  if not fields.names.add(name) {
    fail @input.error_at(start, "{table_name} already has a field called {name}")
  }

  // The words for a missing + depend on what follows the type, so a bad type has to wait.
  type = @read_type()
  has_default = type is :valid(_) and @input.eat_token("=")
  if plus_mistake(is_added, fields.has_an_added_one(), has_default) is some(mistake) {
    fail @input.error_at(start, "{name} {mistake}")
  }

  slot = match type {
    :valid(slot) => slot
    :invalid(mistake) => fail mistake
  }

  default: i128 = if has_default { @read_default(slot) } else { 0 }
  if not has_default { _ = @input.eat_token(",") }  // `read_default` has read any comma.
  if is_added and not slot.can_be_zero() {
    fail @input.error_at(start, "{name} has a +, so it has to be optional")
  }

  fields.declared.push(Declaration { name, slot, default })
  if not is_added { fields.original_count += 1 }
}

// A field needs a + if it follows an added one, or has a default.
table plus_mistake(is_added: Bool, follows_added: Bool, has_default: Bool) -> Str? {
  true  | _     | _     => none
  false | false | false => none
  false | false | true  => "has no +, so it can't have a default"
  false | true  | false => "follows an added field, so it needs a + too"
  false | true  | true  =>
    "follows an added field, so it needs a + too, and can't have a default without one"
}

type FieldType = valid(Slot) | invalid(scan.ParseError)

// Reads the colon, and the type after it.
inline fn Parser.read_type(edit self) -> FieldType {
  proved require @is_consistent()

  {
    @input.expect_token(":")
    FieldType.valid(@read_slot())
  } catch e {
    :invalid(e)
  }
}

const default_ends = ascii_set_where(c => c.is_space() or c is ',' | '+' | '}' | '#')

// A default runs to a space or a separator, and its field has to end there. So 1.5 and 1,000 are
// both bad defaults, and not 1 followed by a bad field.
fn Parser.read_default(edit self, slot: Slot) -> i128 {
  _ = @input.skip_to_token()
  start = @input.offset()
  text = @input.eat_until_one_of(default_ends)
  value = @default_value(slot, text, start)

  _ = @input.eat_token(",")
  if @input.skip_to_token() is not none and not is_at_field_or_brace(@input) {
    fail @input.error("a default is a single value, so expected a field or `}` here")
  }

  value
}

// The input is at the start of a token.
fn is_at_field_or_brace(input: scan.Scanner) -> Bool {
  var ahead = copy input
  if ahead.eat("}") { return true }
  is_added = ahead.eat("+")
  is_name(ahead.eat_word(name_bytes)) and (is_added or ahead.eat_token(":"))
}

fn Parser.default_value(self, slot: Slot, text: Str, start: Size) -> i128 {
  range = if slot is :scalar(scalar) { range_of(scalar) } else { none }
  (least, most) =
    range else fail @input.error_at(start, "only a bool or a whole number can have a default")

  if slot is :scalar(:bool) {
    return parse_bool(text) else fail @input.error_at(start, "expected a default of true or false")
  }

  if parse_whole_number(text) is some(value) and least <= value <= most { return value }
  fail @input.error_at(start, "expected a default from {least} to {most}")
}

// Reads a type from the inside out, so that deep nesting needs no recursion.
fn Parser.read_slot(edit self) -> Slot {
  proved require @is_consistent()
  claim @is_consistent() and @has_only_mentioned_since(old self)
  claim if succeeds { result.links_below(@shapes.size) }

  var open_lists = 0
  while @input.eat_token("[") { open_lists += 1 }

  var slot = @read_named_slot()
  for _ in 0..open_lists {
    invariant @is_consistent() and @has_only_mentioned_since(old self)
    invariant slot.links_below(@shapes.size)

    @input.expect_token("]")
    shape = @list_shape(slot)
    slot = @read_link_to(shape)
  }

  slot
}

fn Parser.read_named_slot(edit self) -> Slot {
  (name, start) = @read_name()
  if Scalar.from_name(name) is some(scalar) {
    if @input.eat_token("?") {
      fail @input.error_at(start, "only a string, a list or a table can be optional")
    }

    return :scalar(scalar)
  }

  shape = if name == "string" { string_shape } else { @table_shape(name, start) }
  @read_link_to(shape)
}

fn Parser.read_link_to(edit self, shape: ShapeId) -> Slot {
  :link(Link { shape, is_optional: @input.eat_token("?") })
}

// Returns the name, and where it starts.
fn Parser.read_name(edit self) -> (Text, Size) {
  (word, start) = @read_word()
  if not is_name(word) { fail @input.error_at(start, "expected a name") }
  (word, start)
}

fn Parser.read_word(edit self) -> (Text, Size) {
  _ = @input.skip_to_token()
  start = @input.offset()
  (@input.eat_word(name_bytes), start)
}

fn Parser.table_shape(edit self, name: Str, offset: Size) -> ShapeId {
  if @tables.get(name) is some(mention) { return mention.shape }
  shape = @add_shape(none)
  @tables[name] = Mention { shape, offset }
  shape
}

fn Parser.list_shape(edit self, item: Slot) -> ShapeId {
  if @lists.get(item) is some(shape) { return shape }
  shape = @add_shape(:list(item))
  @lists[item] = shape
  shape
}

fn Parser.add_shape(edit self, take shape: Shape?) -> ShapeId {
  id = u32.of(@shapes.size) else fail @input.error("the schema has too many types")
  @shapes.push(shape)
  id
}

fn is_name(word: Str) -> Bool { not word.is_empty() and not word[0].is_digit() }

fn is_line_break(c: Char) -> Bool {
  c is '\n' | '\r' | '\u{b}' | '\u{c}' | '\u{85}' | '\u{2028}' | '\u{2029}'
}

fn is_built_in(name: Str) -> Bool { name == "string" or Scalar.from_name(name) is not none }

fn parse_u16(digits: Str) -> u16? { u16.of(try digits.parse_digits(10)) }

table parse_bool(text: Str) -> i128? {
  "false" => 0
  "true"  => 1
  else    => none
}

fn parse_whole_number(text: Str) -> i128? {
  digits = text.strip_prefix("-") else return i128(try text.to_u64())
  -i128(try digits.to_u64())
}
