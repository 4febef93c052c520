// Replaces an earlier run's result, and tells it from the designer's own files.
must only panic explicitly

import file_details
import io
import unix { FileInfo }
import ./mark

const file_names: List<Text> = ["groups.plist", "kerning.plist"]

// The Mac's Finder leaves this in a folder that it shows. It goes with the result.
const finder_file = ".DS_Store"

pub type Refusal =
  | not_a_folder
  | holds_other(name: Text)
  | lacks(name: Text)
  | changed(name: Text)
  | unreadable(name: Text)
  | mismatched
  | holds_input(name: Text)
  | cannot_follow(name: Text)
  | cannot_swap

// The disk failed while the draft's name may have held the earlier result, or part of it.
pub type Leftover =
  | not_put_back(draft: Text, cause: io.Error)
  | not_removed(draft: Text, cause: io.Error)

pub fn inside(folder: Path, name: Str) -> Path { "{folder}/{name}" }

// Passes if `name` in `folder` is just what a run leaves, and this run hasn't read from it.
// `inputs` are the paths inside `folder` that it has read.
fn confirm(folder: Path, name: Str, inputs: [Text]) {
  target = inside(folder, name)
  confirm_untouched(target)

  // Files are compared, and not names, since a link or another spelling can lead to the same one.
  for file_name in file_names {
    for input in inputs {
      if io.is_same_file(locate(folder, input), inside(target, file_name)) {
        fail Refusal.holds_input(input)
      }
    }
  }
}

// Passes if the folder holds the two files of one result, as they were written, and nothing of the
// designer's.
fn confirm_untouched(path: Path) {
  if io.stat_no_follow(path)?.kind != :folder { fail Refusal.not_a_folder }

  names = io.list_names(path)
  for name in names {
    is_expected = file_names.has(name) or (name == finder_file and is_plain_file(path, name))
    if not is_expected { fail Refusal.holds_other(name) }
  }

  // A file that's in the way is named before one that's missing.
  ids = Set.of(names.filter(name => file_names.has(name)).map(name => result_id_of(path, name)))
  for name in file_names {
    if not names.has(name) { fail Refusal.lacks(name) }
  }

  if ids.size > 1 { fail Refusal.mismatched }
}

fn result_id_of(folder: Path, name: Str) -> Text {
  if not is_plain_file(folder, name) { fail Refusal.lacks(name) }
  contents = io.read(inside(folder, name)) catch io.Error { reason: :denied, .. } {
    fail Refusal.unreadable(name)
  }

  mark.id_if_unchanged(name, contents) else fail Refusal.changed(name)
}

fn is_plain_file(folder: Path, name: Str) -> Bool {
  io.stat_no_follow(inside(folder, name))?.kind == :file
}

// Python can follow a link that leaves the folder and comes back, but Stet can't.
fn locate(folder: Path, input: Str) -> Path {
  file_details.resolve_inside(folder, input, :follow) catch io.Error { reason: :denied, .. } {
    fail Refusal.cannot_follow(input)
  }
}

// This is only for advice, so a folder that can't be looked at doesn't count.
pub fn is_in_the_way(folder: Path, name: Str, inputs: [Text]) -> Bool {
  claim never uses files except [files.read]

  confirm(folder, name, inputs) catch _ { return false }
  true
}

// Puts the folder `draft` in place of the earlier result `name`, and removes that once `announce`
// has succeeded. After any failure but a Leftover, both are as they were.
pub fn replace<E>(folder: Path, name: Str, draft: Str, inputs: [Text], announce: fn() fails E) {
  // The folder `name` only ever changes as a whole, and only if it was found to be an earlier
  // result.
  claim never uses files except [files.read, io.lock, io.swap, remove_result]
  claim before io.swap(from, to, _) {
    from == inside(folder, draft)
      and to == inside(folder, name)
      and confirm(folder, name, inputs) returned _
  }

  // The earlier result is only removed once the new one is in place for good, and then it always
  // is.
  claim before remove_result(path) {
    path == inside(folder, draft) and io.swap returned true and put_back never called
  }

  claim if succeeds { remove_result returned _ }

  // Otherwise putting the earlier result back could undo another run's work.
  _lock = io.lock("{folder}/")
  confirm(folder, name, inputs)

  // A read-only folder could be swapped out, but then not emptied.
  target = inside(folder, name)
  if FileInfo.check_access(target, :write) is :failed(reason) { fail io.error(target, reason) }

  draft_path = inside(folder, draft)
  before = stat(target)

  {
    if not io.swap(draft_path, target) { fail Refusal.cannot_swap }
    announce()
  } catch failure {
    put_back(before, draft_path, target) catch e { fail Leftover.not_put_back(draft, e) }
    fail failure
  }

  remove_result(draft_path) catch e { fail Leftover.not_removed(draft, e) }
}

fn stat(path: Path) -> io.Stat { io.stat_no_follow(path) else fail io.error(path, :missing) }

// A swap that fails may still have happened, so this looks at which folder is where.
fn put_back(before: io.Stat, draft: Path, target: Path) {
  if stat(target).is_same_file(before) { return }
  if not io.swap(draft, target) { fail io.error(target, :unsupported) }
}

// This goes by name, so as not to take a file that was put in the folder after it was confirmed.
fn remove_result(path: Path) {
  for name in file_names { io.remove(inside(path, name)) }
  io.remove(inside(path, finder_file))
  io.remove(path)
}
