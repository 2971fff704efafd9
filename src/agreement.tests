// Compares the checker and the writer with the model, on random files of random schemas.
import random { Rng }
import ./builder { schema_of }
import ./checker { Accepted, Limits, Rejection }
import ./checking { no_limits, verdict_on }
import ./explain
import ./model { Unpacked, follow, unpack }
import ./random_files { damage, draw_file, place }
import ./schema { Schema }
import ./sketch { Sketch, draw_sketch, one_table }
import ./writer

// Returns the name of the verdict.
fn expect_agreement(sketch: Sketch, file: [u8], limits: Limits) -> Text {
  schema = schema_of(sketch.source())
  without_defaults = schema_of(sketch.source(has_defaults: false))
  expect verdict_on(schema, file, limits, :full)
    == verdict_on(without_defaults, file, limits, :full)

  unpacked = unpack(sketch, file)
  is_safe = unpacked is some(it) and it.size <= limits.max_size and it.depth <= limits.max_depth
  accepted = checker.check(schema, file, limits) catch rejection {
    expect not is_safe
    expect_true_paths(sketch, schema, file, rejection)
    return if rejection is :bad_object(_, _, problem) {
      "{problem}".cut('(').0
    } else {
      "bad_header"
    }
  }

  expect is_safe
  expected = unpacked else never
  expect_true_measures(accepted, expected)
  expect_standard_output(sketch, accepted, expected, limits)
  if accepted.examined.size > accepted.object_count { "accepted_as_two_types" } else { "accepted" }
}

// Each path leads to the object that's blamed, and the verdict spells it as the model does.
fn expect_true_paths(sketch: Sketch, schema: Schema, file: [u8], rejection: Rejection) {
  :bad_object(path, target, problem) = rejection else return
  slots: List<Int> = path.map(step => step.slot)
  (path_text, at) = follow(sketch, file, slots)
  expect at == target.at

  // A bad bool's path goes on to its field or item.
  ending = if problem is :defect(:not_bool(slot, _)) {
    if file[at] == 'L' { "[{slot}]" } else { ".f{slot}" }
  } else {
    ""
  }

  verdict = explain.rejection(schema, rejection, :full)
  expect verdict.starts_with("rejected: {path_text}{ending}: ")
  if problem is :cycle(steps) {
    (other_text, other_at) = follow(sketch, file, slots[..steps])
    expect other_at == at and verdict.ends_with("it's also {other_text}")
  }
}

fn expect_true_measures(accepted: Accepted, expected: Unpacked) {
  count = expected.extents.size
  expect accepted.expanded_size == expected.size and accepted.depth == expected.depth
  expect accepted.object_count == count
  noun = if count == 1 { "object" } else { "objects" }
  expect explain.acceptance(accepted)
    == "accepted: depth {expected.depth}, expanded size {expected.size} bytes, {count} {noun}"
}

// The output has the input's contents and sharing, in the standard order, with no gap and no field
// missing. So it gets the same verdict without the schema's + marks and defaults.
fn expect_standard_output(sketch: Sketch, accepted: Accepted, input: Unpacked, limits: Limits) {
  output = writer.in_standard_order(accepted) else panic("the file is small")
  written = unpack(sketch, output) else panic("the output isn't safe")
  expect written.contents == input.contents and written.extents.size == input.extents.size
  expect written.extents.keys().is_sorted()
  expect output.size
    == 8 + input.extents.keys().sum(((start, end)) => end - start) + input.missing.values().sum()
  expect output.size <= input.size

  strict = schema_of(sketch.source(has_defaults: false).replace("+", ""))
  expect verdict_on(strict, output, limits) == explain.acceptance(accepted)
}

type Schemas = fixed | drawn | grown

fn Schemas.sketch(self, edit rng: Rng) -> Sketch {
  if self is :fixed { one_table() } else { draw_sketch(edit rng, can_add: self is :grown) }
}

fn try_damaged_file(schemas: Schemas, seed: u64) -> Text {
  var rng = random.new(seed)
  sketch = schemas.sketch(edit rng)
  placed = place(edit rng, draw_file(edit rng, sketch))
  whole = unpack(sketch, placed.file) else panic("a file is safe until it's damaged")
  limits = if rng.chance(0.7) {
    no_limits
  } else {
    Limits {
      max_size: whole.size + rng.between(-1, 1),
      max_depth: whole.depth + rng.between(-1, 1),
    }
  }

  expect_agreement(sketch, damage(edit rng, placed), limits)
}

test "the checker and the writer agree with the model" (seed: u64) {
  for schemas in Schemas.all { _ = try_damaged_file(schemas, seed) }
}

test "the damaged files meet every kind of verdict" {
  schemas = each(Schemas.all)
  verdicts = Set.of(List.filled_by(1000, seed => try_damaged_file(schemas, u64(seed))))
  expect verdicts.keys().sorted() == [
    "accepted", "accepted_as_two_types", "bad_header", "cycle", "defect", "overlap",
    "past_max_depth", "past_max_size",
  ]
}

test "the output doesn't depend on where the input kept its objects, or on what it left out" (
  seed: u64,
) {
  var rng = random.new(seed)
  for schemas in Schemas.all {
    sketch = schemas.sketch(edit rng)
    schema = schema_of(sketch.source())
    drafts = draw_file(edit rng, sketch)
    (first, second) = (place(edit rng, drafts).file, place(edit rng, drafts).file)
    output = writer.in_standard_order(checker.check(schema, first, no_limits))
      else panic("the file is small")
    expect writer.in_standard_order(checker.check(schema, second, no_limits)) == output
    expect writer.in_standard_order(checker.check(schema, output, no_limits)) == output
  }
}
