// Runs the checker for tests that start from a schema and a file's bytes.
import ./checker { Limits }
import ./explain { PathStyle }
import ./schema { Schema }

pub const no_limits = Limits { max_size: Int.max_value(), max_depth: Int.max_value() }

// Checks a file, and returns the line that the command would print.
pub fn verdict_on(
  schema: Schema,
  file: [u8],
  limits: Limits,
  style: PathStyle = :shortened,
) -> Text {
  accepted = checker.check(schema, file, limits) catch rejection {
    return explain.rejection(schema, rejection, style)
  }

  explain.acceptance(accepted)
}
