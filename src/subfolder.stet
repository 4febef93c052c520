// Notices kerning that may not go with the groups at the top of the font's folder.
must only panic explicitly

import file_details
import io
import ./layout { groups_plist, inside }

// If the file `kerning` is in a subfolder that has a groups.plist of its own, returns that file's
// path. A link counts both where it is and where it leads.
pub fn own_groups(folder: Path, kerning: Str) -> Text? {
  claim never uses files except [files.read]

  if groups_beside(folder, kerning) is some(groups) { return groups }
  groups_beside(folder, try without_links(folder, kerning))
}

fn groups_beside(folder: Path, file: Str) -> Text? {
  (parent, some(_)) = file.cut_last('/') else return none
  name = "{parent}/{groups_plist}"
  subfolder = file_details.resolve_inside(folder, parent, :follow) catch e {
    match e.reason {
      // `is_folder` means that it's the font's folder itself.
      :is_folder | :missing | :not_folder => return none
      // Python may be able to follow this link, so there may be groups behind it.
      :denied => return name
      else => fail e
    }
  }

  if not io.exists(inside(subfolder, groups_plist)) { return none }
  is_shared =
    without_links(folder, name) is some(real) and without_links(folder, groups_plist) == real
  if is_shared { none } else { name }
}

// Returns none if the name leads to nothing, or goes by a link that leaves the folder.
fn without_links(folder: Path, name: Str) -> Text? {
  real = io.real_path(file_details.resolve_inside(folder, name, :follow)) catch e {
    if e.reason is :missing | :not_folder | :denied { return none }
    fail e
  }

  real.trim_prefix(io.real_path(folder)).trim_prefix("/")
}
