// Finds what would break if files of an older schema were read with a newer one.
import graph
import ./compatibility
import ./schema { Schema, Shape, ShapeId, Slot, Table }

pub table Reason  | text: Str {
  removed         | "removed"
  moved           | "moved"
  type_changed    | "type changed"
  needs_plus      | "needs +"
  default_changed | "default changed"
}

// A table goes by its older name.
pub type Breakage =
  | root_changed
  | table_removed(table: Text)
  | bad_field(table: Text, field: Text, reason: Reason)

// Returns the first problem of each table that's in use, by ascending number.
pub fn breakages(older: Schema, newer: Schema) -> List<Breakage> {
  claim result.is_empty() == compatibility.is_compatible(older, newer)

  // If nothing breaks, the newer schema accepts every older file, with the same depth and values.
  claim if result.is_empty() { compatibility.keeps_every_file(older, newer) }

  proof if compatibility.is_compatible(older, newer) {
    compatibility.compatible_keeps_every_file(older, newer)
  }

  if older.root_table().number != newer.root_table().number { return [:root_changed] }

  newer_tables = tables_by_number(newer)
  tables = tables_in_use(older)
  var found = List<Breakage>()
  for done, before in tables {
    invariant found.is_empty()
      == every i in 0..done { compatibility.has_successor(older, newer, tables[i]) }

    match newer_tables.get(before.number) {
      none => found.push(:table_removed(before.name))
      some(after) => if first_bad_field(older, newer, before, after) is some(breakage) {
        found.push(breakage)
      }
    }
  }

  found
}

fn tables_by_number(schema: Schema) -> Map<u16, Table> {
  claim every number, table in result {
    table.number == number and schema.shapes.has(:table(table))
  }

  claim every shape in schema.shapes {
    if shape is :table(table) { result.get(table.number) == table }
  }

  var tables = Map<u16, Table>()
  for shape in schema.shapes {
    if shape is :table(table) { tables[table.number] = table }
  }

  tables
}

// The tables that the root can lead to, by ascending number.
fn tables_in_use(schema: Schema) -> List<Table> {
  claim every table in result {
    any id: ShapeId {
      compatibility.is_in_use(schema, id) and schema.shapes.get(id) == Shape.table(table)
    }
  }

  claim every id: ShapeId {
    if compatibility.is_in_use(schema, id) and schema.shapes.get(id) is some(:table(table)) {
      result.has(table)
    }
  }

  var tables = List<Table>()
  ids = shapes_in_use(schema)
  for done, id in ids {
    // Without this, the second claim is only found by the prover's longer search.
    invariant every i in 0..done {
      if schema.shapes.get(ids[i]) is some(:table(table)) { tables.has(table) }
    }

    if schema.shapes.get(id) is some(:table(table)) { tables.push(table) }
  }

  tables.sorted_by(table => table.number)
}

fn shapes_in_use(schema: Schema) -> List<ShapeId> {
  claim every id: ShapeId { result.has(id) == compatibility.is_in_use(schema, id) }

  ids = graph.reachable([schema.root], id => linked_shapes(schema, id)).keys()
  proof compatibility.a_search_finds_what_is_in_use(schema, ids)
  ids
}

fn linked_shapes(schema: Schema, id: ShapeId) -> List<ShapeId> {
  claim every to: ShapeId { result.has(to) == compatibility.links_to(schema, id, to) }

  match schema.shapes.get(id) {
    some(:list(:link(link))) => [link.shape]
    some(:table(table)) => table.fields.filter_map(field => {
      if field.slot is :link(link) { link.shape } else { none }
    })
    else => []
  }
}

spec fn has_known_links(schema: Schema, table: Table) -> Bool {
  every field in table.fields { field.slot.links_below(schema.shapes.size) }
}

fn first_bad_field(older: Schema, newer: Schema, before: Table, after: Table) -> Breakage? {
  proved require has_known_links(older, before) and has_known_links(newer, after)
  claim (result is none) == compatibility.keeps_table(older, newer, before, after)

  for index, field in before.fields {
    if problem_with(older, newer, before, after, index) is some(reason) {
      return :bad_field(before.name, field.name, reason)
    }
  }

  // If the first new field is added, then so are the rest.
  if after.original_count <= before.fields.size { return none }
  :bad_field(before.name, after.fields[before.fields.size].name, :needs_plus)
}

fn problem_with(older: Schema, newer: Schema, before: Table, after: Table, index: Size) -> Reason? {
  proved require index < before.fields.size
  proved require has_known_links(older, before) and has_known_links(newer, after)

  field = before.fields[index]
  if index >= after.fields.size or after.fields[index].name != field.name {
    return if after.fields.any(other => other.name == field.name) { :moved } else { :removed }
  }

  if not keeps_type(older, newer, field.slot, after.fields[index].slot) { return :type_changed }

  // Every older file stores a field that had no +, so that one may gain any default.
  if index < before.original_count { return none }
  if index < after.original_count { return :needs_plus }
  if after.fields[index].default != field.default { :default_changed } else { none }
}

// Goes from the outermost list inward, so that deep nesting needs no recursion.
fn keeps_type(older: Schema, newer: Schema, before: Slot, after: Slot) -> Bool {
  proved require before.links_below(older.shapes.size) and after.links_below(newer.shapes.size)
  claim result == compatibility.keeps_type(older, newer, before, after)
  claim terminates

  var from = before, to = after
  loop {
    invariant from.links_below(older.shapes.size) and to.links_below(newer.shapes.size)

    // The inner types that are left have the same answer as the whole ones.
    invariant compatibility.keeps_type(older, newer, from, to)
      == compatibility.keeps_type(older, newer, before, after)
    decreases from.height()

    (:link(old_link), :link(new_link)) = (from, to) else return from == to
    if old_link.is_optional and not new_link.is_optional { return false }
    match (older.shapes[old_link.shape], newer.shapes[new_link.shape]) {
      (:string, :string) => return true
      (:table(old_table), :table(new_table)) => return old_table.number == new_table.number
      (:list(old_item), :list(new_item)) => (from, to) = (old_item, new_item)
      else => return false
    }
  }
}
