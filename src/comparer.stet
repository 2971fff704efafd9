// Finds what would break if files of an older schema were read with a newer one.
import graph
import ./schema { Schema, ShapeId, Slot, Table }

pub table Reason | text: Str {
  removed        | "removed"
  moved          | "moved"
  type_changed   | "type changed"
  needs_plus     | "needs +"
}

// A table goes by its older name.
pub type Breakage =
  | root_changed
  | table_removed(table: Text)
  | bad_field(table: Text, field: Text, reason: Reason)

// Returns the first problem of each table that's in use, by ascending number.
pub fn breakages(older: Schema, newer: Schema) -> List<Breakage> {
  if older.root_table().number != newer.root_table().number { return [:root_changed] }

  newer_tables = tables_by_number(newer)
  tables_in_use(older).filter_map(before => {
    after = newer_tables.get(before.number) else return Breakage.table_removed(before.name)
    first_bad_field(older, newer, before, after)
  })
}

fn tables_by_number(schema: Schema) -> Map<u16, Table> {
  var tables = Map<u16, Table>()
  for shape in schema.shapes {
    if shape is :table(table) { tables[table.number] = table }
  }

  tables
}

// The tables that the root can lead to, by ascending number.
fn tables_in_use(schema: Schema) -> List<Table> {
  var tables = List<Table>()
  for id in graph.reachable([schema.root], id => linked_shapes(schema, id)) {
    if schema.shapes.get(id) is some(:table(table)) { tables.push(table) }
  }

  tables.sorted_by(table => table.number)
}

fn linked_shapes(schema: Schema, id: ShapeId) -> List<ShapeId> {
  match schema.shapes.get(id) {
    some(:list(:link(link))) => [link.shape]
    some(:table(table)) => table.fields.filter_map(field => {
      if field.slot is :link(link) { link.shape } else { none }
    })
    else => []
  }
}

fn first_bad_field(older: Schema, newer: Schema, before: Table, after: Table) -> Breakage? {
  for index, field in before.fields {
    if problem_with(older, newer, before, after, index) is some(reason) {
      return :bad_field(before.name, field.name, reason)
    }
  }

  // If the first new field is added, then so are the rest.
  if after.original_count <= before.fields.size { return none }
  :bad_field(before.name, after.fields[before.fields.size].name, :needs_plus)
}

fn problem_with(older: Schema, newer: Schema, before: Table, after: Table, index: Size) -> Reason? {
  proved require index < before.fields.size

  field = before.fields[index]
  if index >= after.fields.size or after.fields[index].name != field.name {
    return if after.fields.any(other => other.name == field.name) { :moved } else { :removed }
  }

  if not keeps_type(older, newer, field.slot, after.fields[index].slot) { return :type_changed }
  if before.original_count <= index < after.original_count { :needs_plus } else { none }
}

// Goes from the outermost list inward, so that deep nesting needs no recursion.
fn keeps_type(older: Schema, newer: Schema, before: Slot, after: Slot) -> Bool {
  proved require before.links_below(older.shapes.size) and after.links_below(newer.shapes.size)

  var from = before, to = after
  loop {
    (:link(old_link), :link(new_link)) = (from, to) else return from == to
    if old_link.is_optional and not new_link.is_optional { return false }
    match (older.shapes[old_link.shape], newer.shapes[new_link.shape]) {
      (:string, :string) => return true
      (:table(old_table), :table(new_table)) => return old_table.number == new_table.number
      (:list(old_item), :list(new_item)) => (from, to) = (old_item, new_item)
      else => return false
    }
  }
}
