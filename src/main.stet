// obuf SCHEMA FILE [-o OUT]
// obuf --compare OLD NEW
//
// Checks an untrusted file against a schema, or one schema against another, and prints the verdict.
part main_terms

import cli
import file_details
import io
import system
import tasks
import ./checker { Amount, Limits }
import ./comparer
import ./compatibility
import ./copies
import ./destination
import ./explain
import ./inputs { Inputs }
import ./objects
import ./rejections
import ./safety
import ./schema { Schema }
import ./schema_parser
import ./trouble { Trouble }
import ./writer

must not panic

const accepted_code: u8 = 0
const rejected_code: u8 = 1
const compatible_code: u8 = 0
const incompatible_code: u8 = 1
const no_verdict_code: u8 = 2

// Checks that FILE is safe to read in place, and calculates its depth and its expanded size.
// Exits with 0 if it's accepted, 1 if it's rejected, and 2 if something else went wrong.
// `obuf --compare OLD NEW` compares two schemas instead, and exits with 1 if they're incompatible.
data Options {
  schema: cli.File,            // the types that the file should have
  file: cli.FileOrDash,        // the untrusted file, or - for standard input
  out: cli.File?,              // where to write FILE in the standard order, if it's accepted
  max_size: Amount = 1 << 30,  // the largest expanded size to accept, in bytes
  max_depth: Amount?,          // the most objects to accept on one path from the root
  max_file_size: Amount?,      // the largest FILE to accept, in bytes
  full_path: Bool,             // print a rejection's paths whole, however long they are
  compare: Bool,               // say whether the schema NEW accepts every file that OLD does
}

Options is cli.Cli { schema as "SCHEMA", file as "FILE", out as "-o --out OUT" }

// OUT is the only file that's written, and only if FILE is safe under the user's schema and limits.
// It gets FILE's data in the standard order, and is safe under them too, though it may be larger
// than --max-file-size.
claim before destination.save(path, contents, _) {
  last cli.read<Options>(_, _, _, _, _) returned options
    and last read_schema returned schema
    and last read_untrusted returned file
    and are_inputs(options, schema, file)
    and is_safe_for(options, schema, file)
    and options.out is some(out)
    and path == out.path()
    and copies.is_standard_form(schema, file, contents)
    and is_within_limits(options, schema, contents)
}

// Each of these two claims lets off all that its exceptions call, so neither is enough alone. The
// first says how a file can change: by a save in an open folder, which follows no link and never
// writes in place. The second says where: in `destination.save`, so the claim above misses no
// write.
claim never uses files except [files.read, file_details.with_parent, io.Folder.save]
claim never uses files except [files.read, destination.save]

fn read_schema(source: cli.File) -> Schema {
  text = io.read_text(source.path())
  schema_parser.parse(text) catch e { fail Trouble.bad_schema(source.text(), e) }
}

fn read_untrusted(source: cli.FileOrDash, max_file_size: Amount?) -> List<u8> {
  limit = min(max_file_size else objects.format_limit, objects.format_limit)
  io.reader_or_stdin(source.path()).read_all(limit) catch io.Error { reason: :too_large, .. } {
    if limit < objects.format_limit { fail checker.Rejection.past_max_file_size(limit) }
    fail checker.Rejection.bad_header(:past_format_limit)
  }
}

// Returns the verdict on a file that's accepted.
fn check_file(options: Options, schema: Schema) -> Text {
  file = read_untrusted(options.file, options.max_file_size)
  limits = Limits { max_size: options.max_size, max_depth: options.max_depth else Int.max_value() }
  accepted = checker.check(schema, file, limits)
  if options.out is some(out) {
    contents = writer.in_standard_order(accepted) else fail Trouble.out_past_format_limit
    destination.save(out.path(), contents, inputs_in(options))
  }

  explain.acceptance(accepted)
}

fn inputs_in(options: Options) -> Inputs {
  // `io.open_stdin` would miss a file that's open for writing too, or that has been partly read.
  Inputs { schema: options.schema.path(), file: options.file.path() else "/dev/stdin" }
}

// Refuses a run for its paths, before anything is read. The first line that fails wins.
fn check_paths(options: Options) {
  claim if fails { was_in_trouble() }

  given = inputs_in(options)
  sameness = given.sameness()
  if sameness is :same { fail Trouble.same_inputs }
  if options.out is some(out) { destination.check(out.path(), given) }

  // This comes last, since a link from OUT to / makes Stet deny access to /dev/stdin.
  if sameness is :unknown(failure) { fail failure }
}

fn run(options: Options) -> u8 {
  check_paths(options)
  schema = read_schema(options.schema)
  verdict = check_file(options, schema) catch checker.Rejection(rejection) {
    style: explain.PathStyle = if options.full_path { :full } else { :shortened }
    io.write_stdout("{explain.rejection(schema, rejection, style)}\n")
    prove was_rightly_rejected(options)
    return rejected_code
  }

  io.write_stdout("{verdict}\n")
  prove was_rightly_accepted(options)
  accepted_code
}

// The operands are OLD and NEW. Both are needed, so three arguments leave no room for an option.
fn compare(options: Options) -> u8 {
  claim if succeeds {
    result <= 1 and was_rightly_compared(options, is_compatible: result == 0)
  }

  claim if fails { was_compare_misused(options) or was_in_trouble() }

  arguments = Env.args()
  if arguments.size != 3 or arguments[0] != "--compare" { fail Trouble.misplaced_compare }

  newer_source = options.file.file() else fail Trouble.new_is_a_dash
  older = read_schema(options.schema)
  newer = read_schema(newer_source)
  breakages = comparer.breakages(older, newer)
  io.write_stdout("{explain.comparison(breakages)}\n")
  if breakages.is_empty() { compatible_code } else { incompatible_code }
}

// Help exits with 0, as an accepted file does, and an upload can be called -h.
fn report_usage(stop: cli.Error) -> u8 {
  if stop.reason is :help and Env.args().size != 1 {
    return cli.report(cli.invalid("obuf", "-h or --help has to be the only argument"))
  }

  cli.report(stop)
}

fn main() -> u8 {
  // Exit code 0 means that FILE was checked and accepted, unless the only argument asked for help,
  // or the first was --compare and NEW accepts every file that OLD does.
  claim if result == 0 {
    was_only_asked_for_help() or any cli.read<Options>(_, _, _, _, _) returned options {
      was_rightly_accepted(options) or was_rightly_compared(options, is_compatible: true)
    }
  }

  // Nothing else ends the program, so these claims cover every exit code.
  claim tasks.Exit.quit never called

  // The exit code and the line that's printed are about the user's file, schema and limits.
  claim cli.read<Options> failed _ or any cli.read<Options>(_, _, _, _, _) returned options {
    if options.compare {
      (result <= 1 and was_rightly_compared(options, is_compatible: result == 0))
        or (result == 2 and (was_compare_misused(options) or was_in_trouble()))
    } else {
      (result == 0 and was_rightly_accepted(options))
        or (result == 1 and was_rightly_rejected(options))
        or (result == 2 and was_in_trouble())
    }
  }

  // If OUT would be too large, nothing is written and there's no verdict.
  claim if writer.in_standard_order returned none {
    result == 2 and io.Folder.save never called and io.write_stdout never called
  }

  options = cli.read<Options>("obuf", prints_help: false) catch e { return report_usage(e) }
  (if options.compare { compare(options) } else { run(options) }) catch e {
    match e {
      Trouble(trouble) =>
        io.report(no_verdict_code, "obuf: {system.unquoted_line(trouble.message())}")
      io.Error(failure) => io.report(no_verdict_code, "obuf: {failure}")
    }
  }
}
