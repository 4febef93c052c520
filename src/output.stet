// Saves a class table as the groups.plist and kerning.plist of a UFO 3 font.
must only panic explicitly

import file_details
import grants
import io
import ./class_table { ClassTable }
import ./earlier
import ./export { equal_files, equal_groups, files_of, has_every_group, are_files_for }
import ./groups { Group }
import ./layout { Staging, groups_plist, inside, kerning_plist }
import ./leftover { Warning }
import ./mark
import ./plists { Plists, Value }

// What plistlib wrote isn't what it was given.
pub data Garbled { name: Text }

// `inputs` are the files that the run has read, which mustn't be replaced.
pub type IfTaken = refuse | replace(inputs: List<Text>)

pub type Outcome = created | replaced

// Makes the folder `name` inside `folder`. One file is no use without the other, so both are
// written in a draft folder, which is renamed when they're ready. If `announce` then fails, an
// earlier result is put back.
pub fn save<E>(
  folder: Path,
  name: Str,
  condensed: ClassTable,
  old_groups: [Group],
  if_taken: IfTaken,
  warn: fn(Warning),
  announce: fn(Outcome) fails E,
) {
  // Only `earlier.replace` changes what was there before. The first three of these calls fail if
  // their name is taken.
  claim never uses files except [
    file_details.make_folder,
    io.save_new,
    io.rename_new,
    io.remove_tree,
    files.read,
    earlier.replace,
  ]

  claim if if_taken is :refuse { earlier.replace never called }

  // Nothing is renamed until the draft's files have been found to have the table's spacing and
  // classes, and the other groups. Then the draft, which this call created, may get its name. After
  // a replacement has been tried, the only renames are those that discard a result from its folder.
  claim before io.rename_new(from, to, _) {
    any fill_draft(_, filled, written, copied) returned _ {
      file_details.make_folder(path: filled.path_in(folder)) returned _
        and identical(written, condensed)
        and copied == old_groups
        and if earlier.swap_in called {
          if_taken is :replace(_) and earlier.is_step_in_discarding(folder, filled, from, to)
        } else {
          from == filled.path_in(folder) and to == inside(folder, name)
        }
    }
  }

  claim before io.remove_tree(removed, _) { file_details.make_folder(path: removed) returned _ }

  claim if succeeds {
    io.rename_new(to: inside(folder, name)) returned _ or earlier.replace(folder, name) returned _
  }

  // A draft that replaces an earlier result has passed the same check as one that's renamed.
  claim before earlier.replace(parent, replaced, from, inputs) {
    (parent == folder and replaced == name)
      and (if_taken is :replace(protected) and inputs == protected)
      and any fill_draft(_, filled, written, copied) returned _ {
        from == filled and identical(written, condensed) and copied == old_groups
      }
  }

  // A draft that has been swapped may hold the designer's files, so it's never removed unseen.
  claim before io.remove_tree(_, _) { io.swap never called }

  staging = Staging.random()
  draft_path = staging.path_in(folder)
  file_details.make_folder(draft_path, mode: 0o777)

  fill_draft(folder, staging, condensed, old_groups) catch failure {
    remove_draft(draft_path, warn)
    fail failure
  }

  io.rename_new(draft_path, inside(folder, name)) catch e {
    if e.reason is :exists and if_taken is :replace(inputs) {
      earlier.replace(folder, name, staging, inputs, warn, () => announce(:replaced))
      return
    }

    remove_draft(draft_path, warn)
    fail e
  }

  announce(:created)
}

// The run is already failing for another reason, so this only warns of what it leaves.
fn remove_draft(path: Path, warn: fn(Warning)) {
  io.remove_tree(path) catch e { warn(:draft_not_removed(e)) }
}

fn fill_draft(folder: Path, staging: Staging, condensed: ClassTable, old_groups: [Group]) {
  // This is about what plistlib finds in the files, and not about what it was sent.
  claim if succeeds {
    any Plists.read(_, groups_name) returned :ok((groups, _)) {
      any Plists.read(_, kerning_name) returned :ok((kerning, _)) {
        groups_name == "{staging.name()}/groups.plist"
          and kerning_name == "{staging.name()}/kerning.plist"
          and are_files_for(groups, kerning, condensed)
          and has_every_group(groups, condensed, old_groups)
      }
    }
  }

  files = files_of(condensed, old_groups)
  groups_xml = plists.to_xml(groups_plist, files.groups)
  kerning_xml = plists.to_xml(kerning_plist, files.kerning)
  id = mark.result_id(kerning_xml)
  write_marked(folder, staging, groups_plist, groups_xml, id)
  write_marked(folder, staging, kerning_plist, kerning_xml, id)

  groups = read_back(folder, staging, groups_plist, files.groups)
  kerning = read_back(folder, staging, kerning_plist, files.kerning)
  proof equal_files(files, groups, kerning, condensed)
  proof equal_groups(groups, files.groups, condensed, old_groups)
}

fn write_marked(folder: Path, staging: Staging, name: Str, xml: [u8], id: Str) {
  io.save_new(inside(staging.path_in(folder), name), mark.marked(name, xml, id))
}

fn read_back(folder: Path, staging: Staging, name: Str, value: Value) -> Value {
  found = plists.read(grants.readable(folder), "{staging.name()}/{name}")
  if found != value { fail Garbled { name } }
  found
}
