// The types that a file's objects may have. schema_parser reads them from a schema's text.
import ./safety

// A value that's stored in place. A list's tag has the code of its items.
pub table Scalar | width: Width | code: u16 {
  bool           | 1            | 1
  u8             | 1            | 2
  i8             | 1            | 3
  u16            | 2            | 4
  i16            | 2            | 5
  u32            | 4            | 6
  i32            | 4            | 7
  u64            | 8            | 8
  i64            | 8            | 9
  f32            | 4            | 10
  f64            | 8            | 11
}

pub type Width = Int where 1 <= it <= 8

// The least and the greatest value of a bool or a whole number. False is 0, and true is 1.
pub table range_of(scalar: Scalar) -> (i128, i128)? {
  :bool        => (0, 1)
  :u8          => (0, (1 << 8) - 1)
  :i8          => (-(1 << 7), (1 << 7) - 1)
  :u16         => (0, (1 << 16) - 1)
  :i16         => (-(1 << 15), (1 << 15) - 1)
  :u32         => (0, (1 << 32) - 1)
  :i32         => (-(1 << 31), (1 << 31) - 1)
  :u64         => (0, (1 << 64) - 1)
  :i64         => (-(1 << 63), (1 << 63) - 1)
  :f32 or :f64 => none
}

// A position in a Schema's shapes. Types that are written alike have the same one.
pub type ShapeId = u32

// An offset to another object. An optional one may be 0, for no object.
pub data Link { shape: ShapeId, is_optional: Bool }

// What a field of a table, or an item of a list, holds.
pub type Slot = scalar(Scalar) | link(Link)

pub fn Slot.width(self) -> Width {
  match self {
    :scalar(scalar) => scalar.width
    :link(_) => 4
  }
}

// Zero bytes are a value of this type: 0, false or absent.
pub fn Slot.can_be_zero(self) -> Bool {
  match self {
    :scalar(_) => true
    :link(link) => link.is_optional
  }
}

// Only a bool or a whole number can have a default other than 0.
pub spec fn Slot.can_default_to(self, value: Int) -> Bool {
  value == 0
    or (self is :scalar(scalar)
      and range_of(scalar) is some((least, most))
      and least <= value <= most)
}

// A field as the schema's text gives it. Its default is what it stands for when it's missing, and
// is 0 if the text gives none.
pub data Declaration { name: Text, slot: Slot, default: i128 }

// The position is counted in bytes from the start of the table's body.
pub data Field { name: Text, position: Size, slot: Slot, default: i128 }

spec fn Field.end(self) -> Int { @position + @slot.width() }

// Where the first few fields end.
spec fn end_of(fields: [Field], count: Int) -> Int {
  field = fields.get(count - 1) else return 0
  field.end()
}

// The fields follow one another from the start of the body, with no gaps, and share no byte.
spec fn are_packed(fields: [Field]) -> Bool {
  every later, field in fields {
    field.position == end_of(fields, later)
      and every earlier in 0..later { fields[earlier].end() <= field.position }
  }
}

// Each field's default is one that it can have, and is what this body stores for it.
spec fn stores_defaults(body: [u8], fields: [Field]) -> Bool {
  every field in fields {
    field.slot.can_default_to(field.default)
      and safety.value_at(body, field.position, field.slot) == field.default
  }
}

pub type Table {
  pub readonly name: Text,
  pub readonly number: u16,
  pub readonly fields: List<Field>,
  pub readonly original_count: Size,    // The fields after these are added, and may be missing.
  pub readonly body_size: Size,         // with every field
  pub readonly default_body: List<u8>,  // the body that stores each field as its default
}
  where default_body.size == body_size
    and every field in fields { field.position + field.slot.width() <= body_size }
  claim are_packed(@fields) and @body_size == end_of(@fields, @fields.size)
  claim @original_count <= @fields.size and @body_size <= 8 * @fields.size
  claim every slot in @original_count..@fields.size { @fields[slot].slot.can_be_zero() }
  claim stores_defaults(@default_body, @fields)

pub fn Table.new(name: Str, number: u16, declared: [Declaration], original_count: Size) -> Table {
  proved require original_count <= declared.size
  proved require every slot in original_count..declared.size { declared[slot].slot.can_be_zero() }
  proved require every field in declared { field.slot.can_default_to(field.default) }

  claim result.name == name and result.number == number and result.original_count == original_count
  claim result.fields.map(field => (field.name, field.slot, field.default))
    == declared.map(field => (field.name, field.slot, field.default))

  var fields = List<Field>(), default_body = List<u8>()
  for Declaration { name: field_name, slot, default } in declared {
    fields.push(Field { name: field_name, position: default_body.size, slot, default })
    add_default(edit default_body, slot, default)
  }

  Table { name, number, fields, original_count, body_size: default_body.size, default_body }
}

// A negative number is stored in two's complement.
fn add_default(edit body: List<u8>, slot: Slot, default: i128) {
  proved require slot.can_default_to(default)
  claim (old body).is_prefix_of(body) and body.size == old body.size + slot.width()
  claim safety.value_at(body, old body.size, slot) == default

  body.extend(u64.wrap(default).le_bytes()[..slot.width()])
}

// The type of an object.
pub type Shape = string | list(Slot) | table(Table)

pub spec fn Shape.table_number(self) -> u16? {
  if self is :table(table) { table.number } else { none }
}

// No two tables have the same number, so none can pass for another.
pub spec fn have_distinct_numbers(shapes: [Shape]) -> Bool {
  every a, first in shapes {
    every b, second in shapes {
      if first is :table(_) and first.table_number() == second.table_number() { a == b }
    }
  }
}

// A list comes after the type of its items, so it can only hold itself by way of a table.
pub spec fn have_items_first(shapes: [Shape]) -> Bool {
  every id, shape in shapes {
    if shape is :list(item) { item.height() <= id }
  }
}

// This gets smaller from a list to its items.
pub spec fn Slot.height(self) -> Int {
  if self is :link(link) { link.shape + 1 } else { 0 }
}

pub type Schema { pub readonly shapes: List<Shape>, pub readonly root: ShapeId }
  where root < shapes.size and every shape in shapes { shape.links_below(shapes.size) }
  claim have_distinct_numbers(@shapes) and @shapes[@root] is :table(_)
  claim have_items_first(@shapes)

pub fn Schema.new(take shapes: List<Shape>, root: ShapeId) -> Schema {
  proved require have_distinct_numbers(shapes) and shapes.get(root) is some(:table(_))
  proved require every shape in shapes { shape.links_below(shapes.size) }
  proved require have_items_first(shapes)

  Schema { shapes, root }
}

pub fn Schema.root_table(self) -> read Table {
  :table(table) = @shapes[@root] else never
  table
}

pub fn Shape.links_below(self, shape_count: Size) -> Bool {
  match self {
    :string => true
    :list(item) => item.links_below(shape_count)
    :table(table) => table.fields.all(field => field.slot.links_below(shape_count))
  }
}

pub fn Slot.links_below(self, shape_count: Size) -> Bool {
  match self {
    :scalar(_) => true
    :link(link) => link.shape < shape_count
  }
}
