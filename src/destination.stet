// Decides whether OUT may be written, and writes it so that no other file is harmed.
import file_details
import io
import system
import unix { FileInfo }
import ./inputs { Inputs, last_name }
import ./trouble { Trouble }

// Refuses what's at OUT now, so that FILE needn't be read in vain. The first line that fails wins.
pub fn check(out: Path, inputs: Inputs) {
  target = target_of(out, inputs)
  if target is :an_input { fail Trouble.out_is_an_input }
  if target is :standard_output { fail Trouble.out_is_standard_output }
  if is_unfit(out) { fail Trouble.out_is_not_ordinary }

  // This comes after `is_unfit`, so that a link is refused as one even if it can't be followed.
  if target is :unknown(failure) { fail failure }
  if not is_null_device(out) and inputs.could_be_removed() { fail Trouble.removable_input }
}

// Whatever `check` saw may have changed. So this looks again, in the very folder that it then saves
// in. A link that comes later still makes the save fail, or is replaced.
pub fn save(out: Path, contents: [u8], inputs: Inputs) {
  claim before file_details.with_parent(path, _) { path == out }
  claim if succeeds {
    is_null_device(out) returned true or io.Folder.save returned _
  }

  if is_null_device(out) { return }
  if inputs.could_be_removed() { fail Trouble.removable_input }
  file_details.with_parent(out, (folder, name) => {
    claim before io.Folder.save(place, saved_name, saved, _, _) {
      place.name == folder.name and saved_name == name and saved == contents
    }

    if folder.stat(name) is some(found) {
      if found.kind is not :file { fail Trouble.out_is_not_ordinary }
      if inputs.include(found) { fail Trouble.out_is_an_input }
    }

    folder.save(name, contents)
  }) catch io.Error(e) {
    // If OUT became unfit too late for that look, it gets the same words as it would have there.
    if e.reason is :link or is_unfit(out) { fail Trouble.out_is_not_ordinary }
    fail e
  }
}

// What OUT leads to, if links are followed. It's unknown if they can't be, as in a loop.
type Target = an_input | standard_output | unused | unknown(io.Error)

fn target_of(out: Path, inputs: Inputs) -> Target {
  {
    if io.stat(out) is some(found) and inputs.include(found) { return :an_input }
    if is_standard_output(out) { :standard_output } else { :unused }
  } catch e {
    :unknown(e)
  }
}

// The file and the verdict can't go to one place, unless both are thrown away.
fn is_standard_output(out: Path) -> Bool {
  io.is_same_file(out, "/dev/stdout") and not io.is_same_file(out, "/dev/null")
}

// It's neither /dev/null itself, nor a place for an ordinary file.
fn is_unfit(out: Path) -> Bool {
  if is_null_device(out) { return false }
  (file_details.metadata(out, follow: false) is some(found) and found.kind is not :file)
    or last_name(out.display()) is "" | "." | ".."
    or is_in_system_folder(out)
}

fn is_null_device(out: Path) -> Bool {
  file_details.metadata(out, follow: false) is some(found)
    and found.kind is :char_device
    and io.is_same_file(out, "/dev/null")
}

// What's in these folders may look like a file, or be missing as a closed descriptor is.
fn is_in_system_folder(out: Path) -> Bool {
  // Stet can't replace a file in a folder that's reached through a descriptor.
  if out.display().starts_with("/dev/fd/") { return true }

  match FileInfo.open_parent(out, :read) {
    :ok(folder) => FileInfo.real_path_of(folder) is :ok(path) and is_system_path("{path}/")
    :failed(reason) => reason is :denied  // Stet opens no folder in /proc, where descriptors are.
  }
}

fn is_system_path(path: Str) -> Bool {
  path.starts_with("/sys/") or (path.starts_with("/dev/") and not path.starts_with("/dev/shm/"))
}
