// The terms that main's claims use. Each looks back at the calls that the program has made.
part of main

spec fn is_schema_in(source: cli.File, schema: Schema) -> Bool {
  any io.read_text(path, _) returned text {
    path == source.path() and any schema_parser.parse(given) returned parsed {
      given == text and identical(parsed, schema)
    }
  }
}

spec fn is_contents_of(source: cli.FileOrDash, file: [u8]) -> Bool {
  (every io.reader_or_stdin(path) returned _ { path == source.path() })
    and any io.reader_or_stdin(_) returned opened {
      any io.Reader.read_all(reader, _) returned contents {
        reader.name == opened.name and contents == file
      }
    }
}

// These are the schema and the file that the options name.
spec fn are_inputs(options: Options, schema: Schema, file: [u8]) -> Bool {
  is_schema_in(options.schema, schema) and is_contents_of(options.file, file)
}

spec fn limits_in(options: Options) -> Limits {
  Limits { max_size: options.max_size, max_depth: options.max_depth else safety.all_levels }
}

spec fn is_within_limits(options: Options, schema: Schema, file: [u8]) -> Bool {
  safety.is_safe(schema, file, limits_in(options).max_size, limits_in(options).max_depth)
}

spec fn is_safe_for(options: Options, schema: Schema, file: [u8]) -> Bool {
  is_within_limits(options, schema, file)
    and if options.max_file_size is some(limit) { file.size <= limit }
}

spec fn was_only_asked_for_help() -> Bool {
  (any cli.read<Options>(_, _, _, _, _) failed stop { stop.reason is :help })
    and any Env.args() returned arguments { arguments.size == 1 }
}

// The file is safe, OUT was saved if it was asked for, and the line has this file's measures.
spec fn was_rightly_accepted(options: Options) -> Bool {
  last read_schema returned schema
    and last read_untrusted returned file
    and are_inputs(options, schema, file)
    and is_safe_for(options, schema, file)
    and (options.out is none or destination.save returned _)
    and any explain.acceptance(accepted) returned verdict {
      identical(accepted.schema, schema)
        and accepted.file == file
        and is_all_that_was_printed(verdict)
        and verdict.size <= explain.longest_verdict(schema)
    }
}

// The file isn't safe, nothing was saved, and the line is about this file's first problem.
spec fn was_rightly_rejected(options: Options) -> Bool {
  last read_schema returned schema
    and is_schema_in(options.schema, schema)
    and io.Folder.save never called
    and any explain.rejection(given, rejection, style) returned verdict {
      identical(given, schema)
        and (style is :full) == options.full_path
        and is_all_that_was_printed(verdict)
        and (options.full_path or verdict.size <= explain.longest_verdict(schema))
        and (is_right_for(options, schema, rejection) or was_past_a_file_limit(options, rejection))
    }
}

spec fn is_right_for(options: Options, schema: Schema, rejection: checker.Rejection) -> Bool {
  last read_untrusted returned file
    and is_contents_of(options.file, file)
    and not is_safe_for(options, schema, file)
    and rejections.is_right(schema, file, limits_in(options), rejection)
}

// The user's limit is named if it's below 4 GiB, and otherwise the format's is.
spec fn was_past_a_file_limit(options: Options, rejection: checker.Rejection) -> Bool {
  if options.max_file_size is some(limit) and limit < 1 << 32 {
    rejection == :past_max_file_size(limit) and was_read_past(limit)
  } else {
    rejection is :bad_header(:past_format_limit) and was_read_past(1 << 32)
  }
}

spec fn was_read_past(limit: Int) -> Bool {
  (any io.Reader.read_all(_, max_bytes) failed error {
    max_bytes == limit and error.reason is :too_large
  }) or any io.reader_or_stdin(_) failed error { error.reason is :too_large }
}

spec fn was_asked_to_compare() -> Bool {
  any Env.args() returned arguments { arguments.size == 3 and arguments[0] == "--compare" }
}

spec fn was_compare_misused(options: Options) -> Bool {
  options.file.file() is none
    or any Env.args() returned arguments { arguments.size != 3 or arguments[0] != "--compare" }
}

// The lines are about the user's two schemas, in that order, and nothing was saved.
spec fn was_rightly_compared(options: Options, is_compatible: Bool) -> Bool {
  was_asked_to_compare()
    and io.Folder.save never called
    and options.file.file() is some(newer_source)
    and any comparer.breakages(older, newer) returned breakages {
      is_schema_in(options.schema, older)
        and is_schema_in(newer_source, newer)
        and is_compatible == compatibility.is_compatible(older, newer)
        and (if is_compatible { compatibility.keeps_every_file(older, newer) })
        and any explain.comparison(given) returned verdict {
          given == breakages
            and is_all_that_was_printed(verdict)
            and is_compatible == (verdict == "compatible")
        }
    }
}

spec fn is_all_that_was_printed(line: Str) -> Bool { io.printed() == line.bytes + ['\n'] }

// Two paths lead to one place, OUT is refused, the schema is bad, OUT would be too large, or
// something couldn't be read or written.
spec fn was_in_trouble() -> Bool {
  io.is_same_file returned true
    or Inputs.include returned true
    or destination.is_unfit returned true
    or inputs.has_temporary_name returned true
    or schema_parser.parse failed _
    or writer.in_standard_order returned none
    or io.is_same_file failed _
    or io.stat failed _
    or destination.is_unfit failed _
    or destination.is_null_device failed _
    or io.real_path failed _
    or io.read_text failed _
    or io.reader_or_stdin failed _
    or io.Reader.read_all failed _
    or destination.save failed _
    or io.write_stdout failed _
}
