// The paths that SCHEMA and FILE are read from, and what has to be known of them before a run.
import file_trees
import io

pub data Inputs { schema: Path, file: Path }

// Whether SCHEMA and FILE are one file or stream. It's unknown if a path can't be examined.
pub type Sameness = same | different | unknown(io.Error)

pub fn Inputs.sameness(self) -> Sameness {
  {
    if io.is_same_file(@schema, @file) { return :same }
    if is_terminal_on_stdin(@schema) and is_terminal_on_stdin(@file) { :same } else { :different }
  } catch e {
    :unknown(e)
  }
}

// /dev/tty is a file of its own, which stands for the user's terminal.
fn is_terminal_on_stdin(path: Path) -> Bool {
  Terminal.is_terminal(:input)
    and (io.is_same_file(path, "/dev/stdin") or io.is_same_file(path, "/dev/tty"))
}

// Whether either path leads to the file that was found.
pub fn Inputs.include(self, found: io.Stat) -> Bool {
  claim if succeeds and result {
    any io.stat(path) returned some(input) {
      (path == @schema or path == @file) and input.is_same_file(found)
    }
  }

  (io.stat(@schema) is some(schema) and schema.is_same_file(found))
    or (io.stat(@file) is some(file) and file.is_same_file(found))
}

// A save removes a file that has the name of its temporary one, as a killed run's leftovers do.
pub fn Inputs.could_be_removed(self) -> Bool {
  has_temporary_name(@schema) or has_temporary_name(@file)
}

pub fn has_temporary_name(input: Path) -> Bool {
  // A pipe has no real path, and a file may be readable though a folder above it is out of reach.
  path = io.real_path(input) catch io.Error { reason: :missing | :not_folder | :denied, .. } {
    input.display()
  }

  // Either test alone would refuse a name that saving a file never removes. The first also holds
  // for an unfinished tree, such as .partial-tree-of-out, and the second for a name like a.saving~.
  name = last_name(path)
  file_trees.is_unfinished(name) and name.ends_with(".saving~")
}

pub fn last_name(path: Str) -> Str { path.cut_last('/').1 else path }
