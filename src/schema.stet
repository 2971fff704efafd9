// The types that a file's objects may have. schema_parser reads them from a schema's text.

// A value that's stored in place. A list's tag has the code of its items.
pub table Scalar | width: Width | code: u16 {
  bool           | 1            | 1
  u8             | 1            | 2
  i8             | 1            | 3
  u16            | 2            | 4
  i16            | 2            | 5
  u32            | 4            | 6
  i32            | 4            | 7
  u64            | 8            | 8
  i64            | 8            | 9
  f32            | 4            | 10
  f64            | 8            | 11
}

pub type Width = Int where 1 <= it <= 8

// A position in a Schema's shapes. Types that are written alike have the same one.
pub type ShapeId = u32

// An offset to another object. An optional one may be 0, for no object.
pub data Link { shape: ShapeId, is_optional: Bool }

// What a field of a table, or an item of a list, holds.
pub type Slot = scalar(Scalar) | link(Link)

pub fn Slot.width(self) -> Width {
  match self {
    :scalar(scalar) => scalar.width
    :link(_) => 4
  }
}

// The position is counted in bytes from the start of the table's body.
pub data Field { name: Text, position: Size, slot: Slot }

pub data Table { name: Text, number: u16, fields: List<Field>, body_size: Size }
  where every field in fields { field.position + field.slot.width() <= body_size }

// The type of an object.
pub type Shape = string | list(Slot) | table(Table)

pub data Schema { shapes: List<Shape>, root: ShapeId }
  where root < shapes.size and every shape in shapes { shape.links_below(shapes.size) }

fn Shape.links_below(self, shape_count: Size) -> Bool {
  match self {
    :string => true
    :list(item) => item.links_below(shape_count)
    :table(table) => table.fields.all(field => field.slot.links_below(shape_count))
  }
}

fn Slot.links_below(self, shape_count: Size) -> Bool {
  match self {
    :scalar(_) => true
    :link(link) => link.shape < shape_count
  }
}
