// Replaces an earlier run's result, and tells it from the designer's own files.
must only panic explicitly

import file_details
import io
import unix { FileInfo }
import ./layout { Staging, file_names, inside }
import ./leftover { Leftover, Warning }
import ./mark

// The Mac's Finder leaves this in a folder that it shows. It goes with the result.
const finder_file = ".DS_Store"

pub type Refusal =
  | not_a_folder
  | holds_other(name: Text)
  | lacks(name: Text)
  | changed(name: Text)
  | unreadable(name: Text)
  | being_written(name: Text)
  | mismatched
  | holds_input(name: Text)
  | cannot_follow(name: Text)
  | cannot_swap

// Passes if `name` in `folder` is just what a run leaves, and this run hasn't read from it.
// `inputs` are the paths inside `folder` that it has read.
fn confirm_replaceable(folder: Path, name: Str, inputs: [Text]) {
  target = inside(folder, name)
  confirm_untouched(target)

  // Files are compared, and not names, since a link or another spelling can lead to the same one.
  for file_name in file_names {
    for input in inputs {
      if io.is_same_file(locate(folder, input), inside(target, file_name)) {
        fail Refusal.holds_input(input)
      }
    }
  }
}

// Passes if the folder holds the two files of one result, as they were written, and nothing of the
// designer's.
fn confirm_untouched(path: Path) {
  if io.stat_no_follow(path)?.kind != :folder { fail Refusal.not_a_folder }

  names = io.list_names(path)
  for name in names {
    is_expected =
      file_names.has(name) or (name == finder_file and is_plain_file(inside(path, name)))
    if not is_expected { fail Refusal.holds_other(name) }
  }

  // A file that's in the way is named before one that's missing.
  ids = Set.of(
    names.filter(name => file_names.has(name)).map(name => result_id_of(inside(path, name), name))
  )
  for name in file_names {
    if not names.has(name) { fail Refusal.lacks(name) }
  }

  if ids.size > 1 { fail Refusal.mismatched }
}

// Fails unless the file is still what a run wrote under that name.
fn result_id_of(file: Path, name: Str) -> Text {
  claim if succeeds {
    any io.read(path, _) returned contents {
      path == file and mark.id_if_unchanged(name, contents) is not none
    }
  }

  if not is_plain_file(file) { fail Refusal.lacks(name) }

  // This comes before the read, or a writer could finish in between.
  if io.is_open_for_writing(file) == true { fail Refusal.being_written(name) }
  contents = io.read(file) catch io.Error { reason: :denied, .. } { fail Refusal.unreadable(name) }
  mark.id_if_unchanged(name, contents) else fail Refusal.changed(name)
}

fn is_plain_file(path: Path) -> Bool { io.stat_no_follow(path)?.kind == :file }

// Python can follow a link that leaves the folder and comes back, but Stet can't.
fn locate(folder: Path, input: Str) -> Path {
  file_details.resolve_inside(folder, input, :follow) catch io.Error { reason: :denied, .. } {
    fail Refusal.cannot_follow(input)
  }
}

// This is only for advice, so a folder that can't be looked at doesn't count.
pub fn is_replaceable(folder: Path, name: Str, inputs: [Text]) -> Bool {
  claim never uses files except [files.read]

  confirm_replaceable(folder, name, inputs) catch _ { return false }
  true
}

// Swaps the new result in `staging` with the earlier result `name`, and discards the earlier one
// once `announce` has succeeded. After any failure but a Leftover, it's the new one that's
// discarded.
pub fn replace<E>(
  folder: Path,
  name: Str,
  staging: Staging,
  inputs: [Text],
  warn: fn(Warning),
  announce: fn() fails E,
) {
  // The folder `name` only ever changes as a whole, and only if it was found to be an earlier
  // result.
  claim never uses files except [files.read, io.lock, io.swap, discard]
  claim before io.swap(from, to, _) {
    from == staging.path_in(folder)
      and to == inside(folder, name)
      and confirm_replaceable(folder, name, inputs) returned _
  }

  // The earlier result is only discarded once the new one is in place for good, and then it always
  // is.
  claim before discard(parent, discarded) {
    (parent == folder and discarded == staging)
      and (io.swap never called
        or put_back returned _
        or (io.swap returned true and put_back never called))
  }

  claim if succeeds {
    io.swap returned true and put_back never called and discard returned none
  }

  swap_in(folder, name, staging, inputs, announce) catch failure {
    if failure is not Leftover(_) { discard_new_result(folder, name, staging, warn) }
    fail failure
  }

  kept = discard(folder, staging) catch e { fail Leftover.not_removed(staging, e) }
  if kept is some(place) { fail Leftover.kept(place) }
}

fn swap_in<E>(folder: Path, name: Str, staging: Staging, inputs: [Text], announce: fn() fails E) {
  // Otherwise putting the earlier result back could undo another run's work.
  _lock = io.lock("{folder}/")
  confirm_replaceable(folder, name, inputs)

  // A read-only folder could be swapped out, but then not emptied.
  target = inside(folder, name)
  if FileInfo.check_access(target, :write) is :failed(reason) { fail io.error(target, reason) }

  staging_path = staging.path_in(folder)
  earlier_folder = stat(target)

  {
    if not io.swap(staging_path, target) { fail Refusal.cannot_swap }

    // The earlier result is in the staging folder now. The designer may have saved something in it
    // since the first look.
    confirm_untouched(staging_path)
    announce()
  } catch failure {
    put_back(earlier_folder, staging_path, target) catch e {
      fail Leftover.not_put_back(staging, e)
    }

    fail failure
  }
}

fn stat(path: Path) -> io.Stat { io.stat_no_follow(path) else fail io.error(path, :missing) }

// A swap that fails may still have happened, so this looks at which folder is where.
fn put_back(earlier_folder: io.Stat, staging_path: Path, target: Path) {
  if stat(target).is_same_file(earlier_folder) { return }
  if not io.swap(staging_path, target) { fail io.error(target, :unsupported) }
}

// The run is already failing for another reason, so this only warns of what it leaves.
fn discard_new_result(folder: Path, name: Str, staging: Staging, warn: fn(Warning)) {
  out = inside(folder, name).display()
  kept = discard(folder, staging) catch e {
    warn(:not_discarded(out, staging.path_in(folder).display(), e))
    return
  }

  if kept is some(place) { warn(:saved_work_kept(out, place)) }
}

// Removes whichever result is in the staging folder. If the designer has saved anything there, the
// folder is kept instead, and this returns its new path.
fn discard(folder: Path, staging: Staging) -> Text? {
  // Apart from the Finder's, no file is lost unless its mark shows that it's as a run wrote it.
  claim never uses files except [files.read, io.rename_new, io.remove, io.remove_folder_if_empty]
  claim before io.remove(removed, _) {
    removed == inside(staging.path_in(folder), finder_file)
      or result_id_of(file: removed) returned _
  }

  claim before io.rename_new(from, to, _) { is_step_in_discarding(folder, staging, from, to) }

  path = staging.path_in(folder)
  if remove_if_untouched(path) { return none }

  kept = inside(folder, staging.kept_name())

  // If a sync failed, there'd be no telling which name to report.
  io.rename_new(path, kept, durable: false)
  kept.display()
}

// These are all the renames that discarding a result needs: the folder is kept, or one of its two
// files is moved aside or back.
pub spec fn is_step_in_discarding(folder: Path, staging: Staging, from: Path, to: Path) -> Bool {
  hidden = inside(folder, ".draft-{staging.id}")

  (from == hidden and to == inside(folder, "kept-{staging.id}"))
    or is_aside_or_back(hidden, "groups.plist", from, to)
    or is_aside_or_back(hidden, "kerning.plist", from, to)
}

spec fn is_aside_or_back(folder: Path, name: Str, from: Path, to: Path) -> Bool {
  (file, aside) = (inside(folder, name), inside(folder, "previous-{name}"))

  (from == file and to == aside) or (from == aside and to == file)
}

fn remove_if_untouched(path: Path) -> Bool {
  {
    confirm_untouched(path)
    for name in file_names { remove_unchanged(path, name) }
  } catch Refusal(_) {
    return false
  }

  io.remove(inside(path, finder_file), durable: false)
  io.remove_folder_if_empty(path)
}

// A program that's working inside the folder can still save over the file. So it's moved aside
// before the last look, and then what's removed is what was looked at.
fn remove_unchanged(folder: Path, name: Str) {
  file = inside(folder, name)
  aside = inside(folder, "previous-{name}")
  io.rename_new(file, aside, durable: false)
  _ = result_id_of(aside, name) catch failure {
    io.rename_new(aside, file, durable: false)
    fail failure
  }

  io.remove(aside, durable: false)
}
