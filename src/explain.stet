// Puts a verdict into words. Nothing from the file is shown but numbers, so a hostile file can't
// put text of its own in a log.
import ./checker { Accepted, Problem, Rejection, Step }
import ./comparer { Breakage }
import ./objects { BadHeader, Defect, Ref, Tag }
import ./rejections
import ./schema { Scalar, Schema, Shape }

// The file sets a path's length, so only a shortened one is safe to log.
pub type PathStyle = shortened | full

const steps_at_each_end = 20

// The sizes below are in bytes, and a number in a verdict is an Int, so it has at most 19 digits.
const most_digits = 19
const longest_gap = "( steps omitted)".size + most_digits

// This is ample for what a verdict has besides its paths. A cycle's has two paths and 75 other
// bytes.
const room_for_words = 100

// No verdict with shortened paths has more bytes than this, whatever the file holds.
pub spec fn longest_verdict(schema: Schema) -> Int {
  claim result == 82 * longest_name(schema) + 250  // as README.md gives it

  2 * longest_path(schema) + room_for_words
}

// A shortened path has the root's name, a gap, and 40 steps that are each a dot and a name.
spec fn longest_path(schema: Schema) -> Int {
  longest_name(schema) + longest_gap + 40 * (longest_name(schema) + 1)
}

// An index and its brackets take no more room than a dot and a name of 20 bytes.
spec fn longest_name(schema: Schema) -> Int {
  max(schema.shapes.map(shape => longest_name_in(shape)).max() else 0, 20)
}

spec fn longest_name_in(shape: Shape) -> Int {
  :table(table) = shape else return 0
  max(table.fields.map(field => field.name.size).max() else 0, table.name.size)
}

pub fn acceptance(accepted: Accepted) -> Text {
  claim result.size <= longest_verdict(accepted.schema)

  "accepted: depth {accepted.depth}, expanded size {counted(accepted.expanded_size, "byte")}, "
    + counted(accepted.object_count, "object")
}

pub fn rejection(schema: Schema, rejected: Rejection, style: PathStyle) -> Text {
  proved require rejections.can_be_worded(schema, rejected)
  claim if style is :shortened { result.size <= longest_verdict(schema) }

  match rejected {
    :past_max_file_size(limit) =>
      "rejected: {root_name(schema)}: the file is larger than the limit of {counted(limit, "byte")}"
    :bad_header(problem) => "rejected: {root_name(schema)}: {header_text(problem)}"
    :bad_object(path, target, problem) => {
      place = if problem is :defect(:not_bool(slot, _)) {
        path_text(schema, path + [Step { shape: target.shape, slot }], style)
      } else {
        path_text(schema, path, style)
      }

      "rejected: {place}: {problem_text(schema, path, target, problem, style)}"
    }
  }
}

// Returns a line for each breakage, with no newline after the last.
pub fn comparison(breakages: [Breakage]) -> Text {
  claim (result == "compatible") == breakages.is_empty()

  if breakages.is_empty() { return "compatible" }
  breakages.map(breakage => "incompatible: {breakage_text(breakage)}").join("\n")
}

fn breakage_text(breakage: Breakage) -> Text {
  match breakage {
    :root_changed => "root changed"
    :table_removed(table) => "{table}: removed"
    :bad_field(table, field, reason) => "{table}.{field}: {reason.text}"
  }
}

fn root_name(schema: Schema) -> Text {
  claim result.size <= longest_name(schema)

  schema.root_table().name
}

// Returns a path such as Folder.files[2].name.
fn path_text(schema: Schema, path: [Step], style: PathStyle) -> Text {
  proved require every step in path { rejections.has_slot(schema, step.shape, step.slot) }
  claim if style is :shortened { result.size <= longest_path(schema) }

  shown = excerpt(path, style)
  gap = if shown.omitted > 0 { "({counted(shown.omitted, "step")} omitted)" } else { "" }

  // Without these, the bound is only found by the prover's longer search.
  spec longest_step = longest_name(schema) + 1
  prove gap.size <= longest_gap
  prove if style is :shortened {
    shown.first.size * longest_step + shown.last.size * longest_step <= 40 * longest_step
  }

  root_name(schema) + steps_text(schema, shown.first) + gap + steps_text(schema, shown.last)
}

// The steps that are shown of a path, and how many lie between them.
data Excerpt { first: [Step], omitted: Size, last: [Step] }

fn excerpt(path: [Step], style: PathStyle) -> Excerpt {
  // Every step that's shown is true, and so is the count of those omitted.
  claim result.first.size + result.omitted + result.last.size == path.size
  claim result.first == path[..result.first.size]
  claim result.last == path[path.size - result.last.size..]

  claim (result.omitted > 0) == (style is :shortened and path.size > 40)
  claim if result.omitted > 0 { result.first.size == 20 and result.last.size == 20 }

  omitted = path.size - 2 * steps_at_each_end
  if style is :full or omitted <= 0 { return Excerpt { first: path, omitted: 0, last: [] } }
  Excerpt {
    first: path.first_items(steps_at_each_end),
    omitted,
    last: path.last_items(steps_at_each_end),
  }
}

fn steps_text(schema: Schema, steps: [Step]) -> Text {
  proved require every step in steps { rejections.has_slot(schema, step.shape, step.slot) }
  claim result.size <= steps.size * (longest_name(schema) + 1)

  var text = ""
  for step in steps { text.add(step_text(schema, step)) }

  text
}

fn step_text(schema: Schema, step: Step) -> Text {
  proved require rejections.has_slot(schema, step.shape, step.slot)
  claim result.size <= longest_name(schema) + 1

  match schema.shapes[step.shape] {
    :table(table) => ".{table.fields[step.slot].name}"
    :list(_) => "[{step.slot}]"
    :string => never
  }
}

table header_text(problem: BadHeader) -> Str {
  :too_short         => "the file is too short to have a header"
  :wrong_magic       => "the file doesn't begin with OBUF"
  :past_format_limit => "the file is larger than the 4 GiB that the format allows"
}

fn problem_text(
  schema: Schema,
  path: [Step],
  target: Ref,
  problem: Problem,
  style: PathStyle,
) -> Text {
  proved require rejections.can_be_worded(schema, :bad_object(path, target, problem))

  object = "the object at byte {target.at}"
  match problem {
    :defect(defect) => defect_text(schema, target, defect)
    :cycle(steps) =>
      "{object} contains itself, since it's also {path_text(schema, path[..steps], style)}"
    :overlap(other_at) => "{object} overlaps the one at byte {other_at}"
    :past_max_size(limit) =>
      "{object} takes the expanded size past the limit of {counted(limit, "byte")}"
    :past_max_depth(limit) => "{object} takes the depth past the limit of {limit}"
  }
}

fn defect_text(schema: Schema, target: Ref, defect: Defect) -> Text {
  proved require rejections.can_be_worded(schema, :bad_object([], target, :defect(defect)))

  at = target.at
  expected = tag_text(schema, objects.tag_for(schema.shapes[target.shape]))
  match defect {
    :zero_offset => "expected {expected}, but the offset is 0"
    :inside_file_header => "the offset {at} points into the file's header"
    :starts_outside => "the offset {at} leaves no room for an object before the end of the file"
    :wrong_tag(found) => "expected {expected} at byte {at}, but found {tag_text(schema, found)}"
    :ends_outside(end) => "the object at byte {at} runs to byte {end}, past the end of the file"
    :wrong_table_size(found, needed) =>
      "{body_text("table", at, found)}, but its fields take {needed}"
    :short_table(found, least) =>
      "{body_text("table", at, found)}, but its fields take at least {least}"
    :partial_field(found, slot) => {
      :table(table) = schema.shapes[target.shape] else never
      "{body_text("table", at, found)}, which ends inside {table.fields[slot].name}"
    }
    :partial_item(found, item_size) =>
      "{body_text("list", at, found)}, but each item takes {item_size}"
    :not_utf8 => "the string at byte {at} isn't UTF-8"
    :not_bool(_, found) => "expected 0 or 1 in the object at byte {at}, but found {found}"
  }
}

fn body_text(noun: Str, at: u32, body_size: Size) -> Text {
  "the {noun} at byte {at} has a body of {counted(body_size, "byte")}"
}

fn tag_text(schema: Schema, tag: Tag) -> Text {
  // The longest is a table's. The rest fit in the 20 bytes that any name is allowed.
  claim result.size <= "table ".size + longest_name(schema)

  if tag == objects.tag_for(:string) { return "a string" }
  if tag.kind == objects.list_kind {
    if tag.detail == objects.offsets_code { return "a list of offsets" }
    if Scalar.all.first_where(scalar => scalar.code == tag.detail) is some(scalar) {
      return "a list of {scalar.name}"
    }
  }

  if tag.kind == objects.table_kind {
    for shape in schema.shapes {
      if shape is :table(table) and table.number == tag.detail { return "table {table.name}" }
    }

    return "table number {tag.detail}"
  }

  "no known tag"
}

// The number has no commas, since a service may read it.
fn counted(count: Int, noun: Str) -> Text {
  if count == 1 { "1 {noun}" } else { "{count} {noun}s" }
}
