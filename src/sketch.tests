// The tests' own picture of a schema, and random ones. It follows README.md, and calls none of the
// program's code, so a sketch only reaches the program as text.
import random { Rng }

pub table Number | code: u16 | width: Int {
  bool           | 1         | 1
  u8             | 2         | 1
  i8             | 3         | 1
  u16            | 4         | 2
  i16            | 5         | 2
  u32            | 6         | 4
  i32            | 7         | 4
  u64            | 8         | 8
  i64            | 9         | 8
  f32            | 10        | 4
  f64            | 11        | 8
}

// An offset's type is a position in the sketch's types.
pub type Slot = number(Number) | offset(type: Int, is_optional: Bool)

// A table's defaults go by the field's index.
pub type Type =
  | string
  | list(Slot)
  | table(number: u16, fields: List<Slot>, first_added: Int, defaults: Map<Int, Default>)

// A default is drawn as the bytes that a stored field would have, and its text is made from those.
pub type Default = List<u8>

fn Number.spelling(self, bytes: [u8]) -> Text {
  if self is :bool { return "{bytes[0] == 1}" }
  var value: i128 = if @name.starts_with("i") and bytes[bytes.size - 1] >= 128 { -1 } else { 0 }
  for byte in bytes.reversed() { value = 256 * value + byte }
  "{value}"
}

// Zeros and the ends of a number's range come up often.
pub fn Number.draw(self, edit rng: Rng) -> List<u8> {
  if self is :bool { return [u8(rng.below(2))] }
  if rng.chance(0.5) { return rng.bytes(@width) }
  edges: List<u8> = [0, 0xff, 0x7f, 0x80]
  List.filled(@width - 1, edges[rng.below(2)]) + [edges[rng.below(4)]]
}

pub fn Slot.width(self) -> Int {
  if self is :number(number) { number.width } else { 4 }
}

pub fn Type.tag(self) -> (u8, u16) {
  match self {
    :string => ('S', 0)
    :list(:number(number)) => ('L', number.code)
    :list(:offset(_, _)) => ('L', 0)
    :table(number, _, _, _) => ('T', number)
  }
}

// The fields of a table, or as many items as fit in a body of this size, with their positions.
pub fn Type.slots(self, body_size: Int) -> List<(Int, Slot)> {
  slots: List<Slot> = match self {
    :string => []
    :list(item) => List.filled(body_size / item.width(), item)
    :table(_, fields, _, _) => fields
  }

  List.filled_by(slots.size, i => (slots[..i].sum(slot => slot.width()), slots[i]))
}

// The sizes that a table's body may have, from the least to the full one. Other types have none.
pub fn Type.lengths(self) -> List<Int> {
  :table(_, fields, first_added, _) = self else return []
  var lengths = List<Int>()
  for count in first_added..=fields.size { lengths.push(fields[..count].sum(slot => slot.width())) }
  lengths
}

// What a table's fields stand for, if they're missing.
pub fn Type.default_body(self) -> List<u8> {
  :table(_, fields, _, defaults) = self else return []
  var body = List<u8>()
  for i, field in fields {
    if defaults.get(i) is some(bytes) { body.extend(bytes) } else { body.grow_by(field.width(), 0) }
  }

  body
}

// The first type is the root. A table is called T and its position, and a field f and its own.
pub data Sketch { types: List<Type> }

pub fn Sketch.source(self, has_defaults: Bool = true) -> Text {
  var text = "root T0\n"
  for id, type in reverse @types {
    :table(number, fields, first_added, defaults) = type else continue
    text.add("table T{id} = {number} \{\n")
    for i, field in fields {
      text.add("  {if i >= first_added { "+" } else { "" }}f{i}: {@spelling(field)}")
      if has_defaults and field is :number(scalar) and defaults.get(i) is some(bytes) {
        text.add(" = {scalar.spelling(bytes)}")
      }

      text.add("\n")
    }

    text.add("}\n")
  }

  text
}

fn Sketch.spelling(self, slot: Slot) -> Text {
  match slot {
    :number(number) => number.name
    :offset(id, true) => @spelling(:offset(id, false)) + "?"
    :offset(id, false) => match @types[id] {
      :string => "string"
      :list(item) => "[{@spelling(item)}]"
      :table(_, _, _, _) => "T{id}"
    }
  }
}

// One table that leads to itself in three ways, so that its files have many cycles and many lists
// that are shared as two types.
pub fn one_table() -> Sketch {
  optionals = [0, 2, 3, 4, 5].map(id => Slot.offset(id, true))
  Sketch {
    types: [
      :table(1, [Slot.offset(1, false)] + optionals + [Slot.number(:bool)], 7, Map()),
      :string,
      :list(:offset(0, false)),
      :list(:offset(0, true)),
      :list(:offset(1, false)),
      :list(:number(:u16)),
    ],
  }
}

pub fn draw_sketch(edit rng: Rng, can_add: Bool) -> Sketch {
  // Some of these are also the details of other tags, and 256 has the same low byte as 0.
  var numbers: List<u16> = [0, 1, 4, 256, 65535]
  rng.shuffle(edit numbers)
  table_count = rng.between(1, 4)
  var types = List.filled(table_count, Type.table(0, [], 0, Map())) + [Type.string]
  for id in 0..table_count {
    var fields = List<Slot>()
    count = rng.between(if id == 0 { 2 } else { 0 }, 5)
    first_added = if can_add { rng.between(0, count) } else { count }
    for i in 0..count {
      // A table that always had to hold itself would have no safe file.
      fields.push(match draw_slot(edit rng, edit types, table_count) {
        :offset(target, _) if target <= id or i >= first_added => Slot.offset(target, true)
        slot => slot
      })
    }

    var defaults = Map<Int, Default>()
    for i in first_added..count {
      if fields[i] is :number(number) and number is not :f32 | :f64 and rng.chance(0.8) {
        defaults[i] = number.draw(edit rng)
      }
    }

    types[id] = :table(numbers[id], fields, first_added, defaults)
  }

  Sketch { types }
}

// The types begin with the tables, and then the string.
fn draw_slot(edit rng: Rng, edit types: List<Type>, table_count: Int) -> Slot {
  match rng.below(7) {
    0 | 1 => :number(if rng.chance(0.3) { :bool } else { Number.all[rng.below(Number.all.size)] })
    2 | 3 | 4 => :offset(rng.below(table_count + 1), rng.chance(0.5))
    else => {
      item = draw_slot(edit rng, edit types, table_count)
      types.push(:list(item))
      :offset(types.size - 1, rng.chance(0.5))
    }
  }
}
