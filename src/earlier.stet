// Tells an earlier run's result from the designer's own files.
must only panic explicitly

import file_details
import io

const file_names: List<Text> = ["groups.plist", "kerning.plist"]

pub type Refusal =
  | not_a_folder
  | holds_other(name: Text)
  | lacks(name: Text)
  | holds_input(name: Text)

fn inside(folder: Path, name: Str) -> Path { "{folder}/{name}" }

// Passes if `name` in `folder` is just what a run leaves, and this run hasn't read from it.
// `inputs` are the paths inside `folder` that it has read.
pub fn confirm(folder: Path, name: Str, inputs: [Text]) {
  target = inside(folder, name)
  if io.stat_no_follow(target)?.kind != :folder { fail Refusal.not_a_folder }

  for found in io.list_names(target) {
    if not file_names.has(found) { fail Refusal.holds_other(found) }
  }

  for file_name in file_names {
    file = inside(target, file_name)
    if io.stat_no_follow(file)?.kind != :file { fail Refusal.lacks(file_name) }

    // Files are compared, and not names, since a link or another spelling can lead to the same one.
    for input in inputs {
      if io.is_same_file(file_details.resolve_inside(folder, input, :follow), file) {
        fail Refusal.holds_input(input)
      }
    }
  }
}
