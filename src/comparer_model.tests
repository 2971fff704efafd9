// Compares the comparer with a plain model, on random schemas and edits of them. The model follows
// README.md, and calls none of the program's code.
import random { Rng }
import ./builder { schema_of }
import ./comparer
import ./explain

type Base = number(Text) | string | table(Int)

// A type is its base inside some lists. `optional` has a mark for the base, and one for each list.
data Field { name: Text, base: Base, optional: List<Bool>, is_added: Bool, default: Int? }

// A table is called by the prefix and its number.
data Version { prefix: Text, root: Int, tables: Map<Int, List<Field>> }

// These aren't in order, either as numbers or as text.
const numbers: List<Int> = [10, 9, 256, 0]

fn Version.source(self) -> Text {
  var text = "root {@prefix}{@root}\n"
  for number, fields in @tables {
    lines =
      fields.map(field => "{if field.is_added { "+" } else { "" }}{field.name}: {@spelling(field)}")
    text.add("table {@prefix}{number} = {number} \{ {lines.join(", ")} }\n")
  }

  text
}

fn Version.spelling(self, field: Field) -> Text {
  base: Text = match field.base {
    :number(name) => name
    :string => "string"
    :table(number) => "{@prefix}{number}"
  }

  marks = field.optional.map(is_optional => if is_optional { "?" } else { "" })
  default = field.default.map(value => " = {value}") else ""
  "[".repeat(marks.size - 1) + base + marks.join("]") + default
}

// Makes the schema valid, by adding each + and ? that's needed and dropping what isn't allowed.
fn Version.mend(edit self) {
  declared = @tables.keys()
  if not declared.has(@root) { @root = declared[0] }
  for number in declared {
    var fields = List<Field>()
    for drawn in @tables[number] {
      if fields.any(other => other.name == drawn.name) { continue }
      var field = copy drawn
      if field.base is :table(target) and not declared.has(target) { field.base = :string }
      if fields.any(other => other.is_added) { field.is_added = true }
      if field.is_added { field.optional[field.optional.size - 1] = true }
      if field.base is :number(_) { field.optional[0] = false }
      is_number = field.base is :number(_) and field.optional.size == 1
      if not (is_number and field.is_added) { field.default = none }
      fields.push(field)
    }

    @tables[number] = fields
  }
}

fn draw_field(edit rng: Rng) -> Field {
  base: Base = match rng.below(6) {
    0 => :number("u32")
    1 => :number("i32")
    2 => :string
    else => :table(numbers[rng.below(numbers.size)])
  }

  optional = List.filled_by(rng.between(1, 3), _ => rng.chance(0.5))
  Field {
    name: "f{rng.below(8)}",
    base,
    optional,
    is_added: rng.chance(0.3),
    default: draw_default(edit rng),
  }
}

fn draw_default(edit rng: Rng) -> Int? {
  if rng.chance(0.7) { rng.below(3) } else { none }
}

fn Version.edit_at_random(edit self, edit rng: Rng) {
  number = @tables.keys()[rng.below(@tables.size)]
  count = @tables[number].size
  if count == 0 or rng.chance(0.3) { return @tables[number].push(draw_field(edit rng)) }
  index = rng.below(count)
  match rng.below(9) {
    0 => @root = number
    1 => _ = @tables.swap_remove(number)
    2 => _ = @tables[number].remove(index)
    3 => @tables[number].swap(index, 0)
    4 => @tables[number][index] = Field {
      ..draw_field(edit rng),
      name: @tables[number][index].name,
    }
    5 => @tables[number][index].is_added = rng.chance(0.5)
    6 => for edit field in @tables[number] { field.default = draw_default(edit rng) }
    else => for edit mark in @tables[number][index].optional { mark = rng.chance(0.7) }
  }
}

fn first_problem(before: [Field], after: [Field]) -> Text? {
  for index, field in before {
    place = after.find_where(other => other.name == field.name) else return "{field.name}: removed"
    if place != index { return "{field.name}: moved" }

    other = after[place]
    if other.base != field.base or other.optional.size != field.optional.size {
      return "{field.name}: type changed"
    }

    for level, was_optional in field.optional {
      if was_optional and not other.optional[level] { return "{field.name}: type changed" }
    }

    if field.is_added and not other.is_added { return "{field.name}: needs +" }
    if field.is_added and (field.default else 0) != (other.default else 0) {
      return "{field.name}: default changed"
    }
  }

  after[before.size..]
    .first_where(field => not field.is_added)
    .map(field => "{field.name}: needs +")
}

fn expected_lines(older: Version, newer: Version) -> List<Text> {
  if older.root != newer.root { return ["incompatible: root changed"] }
  var in_use = Set.of([older.root])
  for _ in numbers {
    for field in in_use.keys().flat_map(number => copy older.tables[number]) {
      if field.base is :table(target) { in_use.add(target) }
    }
  }

  lines = in_use.keys().sorted().filter_map(number => {
    after = newer.tables.get(number) else return "incompatible: Old{number}: removed"
    "incompatible: Old{number}.{try first_problem(older.tables[number], after)}"
  })

  if lines.is_empty() { ["compatible"] } else { lines }
}

// Returns the lines.
fn try_edited_schema(seed: u64) -> List<Text> {
  var rng = random.new(seed), older = Version { prefix: "Old", root: numbers[0], tables: Map() }
  for number in numbers {
    older.tables[number] = List.filled_by(rng.below(5), _ => draw_field(edit rng))
  }

  older.mend()
  var newer = Version { ..older, prefix: "New" }
  for _ in 0..rng.between(1, 3) { newer.edit_at_random(edit rng) }
  newer.mend()

  lines = expected_lines(older, newer)
  breakages = comparer.breakages(schema_of(older.source()), schema_of(newer.source()))
  expect explain.comparison(breakages) == lines.join("\n")
  lines
}

test "the comparer agrees with the model" (seed: u64) { _ = try_edited_schema(seed) }

test "the edited schemas meet every kind of line" {
  lines = List
    .filled_by(1000, seed => try_edited_schema(u64(seed)))
    .flat_map(some_lines => copy some_lines)
  for ending in [
    "root changed", "Old9: removed", "f0: removed", ": moved", "type changed", "needs +",
    "default changed",
  ] {
    expect lines.any(line => line.ends_with(ending))
  }

  expect lines.has("compatible") and lines.size > 1000
}
