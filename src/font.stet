// Reads the designer's three files, and checks that they're valid and belong together. The claims
// about that are in main.stet.
import grants
import ./classes { GivenClasses }
import ./flatten { flatten }
import ./groups { Group, classes_in }
import ./input
import ./kerning { Kerning, Pair }
import ./messages
import ./missing
import ./options { Options }
import ./plists
import ./subfolder
import ./ufo

pub data Font {
  groups: List<Group>,
  classes: GivenClasses,
  kerning: Kerning,
  entry_count: Int,  // in the kerning file, where a class's entry counts as one
}

pub fn read(options: Options) -> Font {
  confirm_choice_of_groups(options)
  sandbox = grants.readable(options.folder.path())

  (glyph_list, _) = read_plist(sandbox, options.glyphs)
  glyphs = input.glyph_list(glyph_list) catch e {
    fail messages.faults_in(options.glyphs, e.problems)
  }

  (group_list, groups_version) = read_groups(sandbox, options)
  groups_name = options.groups_name()
  groups = input.group_list(group_list) catch e { fail messages.faults_in(groups_name, e.problems) }
  classes = classes_in(groups) catch e { fail messages.overlapping_classes(groups_name, e) }
  missing.confirm_members(groups, glyphs) catch e { fail messages.missing_members(groups_name, e) }

  (kerning_list, kerning_version) = read_plist(sandbox, options.kerning)

  // Another run may have replaced the folder between the two files. Then one of them is gone by
  // now: the earlier one, or the new one if the replacement was undone.
  if groups_version is some(version) { confirm_version(sandbox, groups_name, version) }
  confirm_version(sandbox, options.kerning, kerning_version)

  file = input.kerning_file(kerning_list) catch input.Invalid(e) {
    fail messages.faults_in(options.kerning, e.problems)
  }

  missing.confirm_names(file, glyphs, groups) catch e {
    fail messages.missing_names(options.kerning, e)
  }

  proof missing.nothing_is_missing(glyph_list, glyphs, group_list, groups, file)
  kerning = flatten(file, classes)

  // main.stet's claim on spacing needs this step.
  prove every pair: Pair {
    kerning.spacing(pair) == ufo.spacing(group_list, kerning_list, pair)
  }

  Font { groups, classes, kerning, entry_count: file.entries.size }
}

fn read_plist(sandbox: grants.Readable, name: Str) -> (plists.Value, plists.Version) {
  plists.read_with_version(sandbox, name) catch e { fail messages.unreadable(e) }
}

fn confirm_version(sandbox: grants.Readable, name: Str, version: plists.Version) {
  plists.confirm_version(sandbox, name, version) catch e { fail messages.unreadable(e) }
}

fn confirm_choice_of_groups(options: Options) {
  if options.groups is not none { return }

  found = subfolder.own_groups(options.folder.path(), options.kerning) catch e {
    fail messages.cannot_look_for_groups("{e}")
  }

  if found is some(groups) { fail messages.unchosen_groups(options.kerning, groups) }
}

// A font needn't have a groups.plist, but a file that --groups names has to be there.
fn read_groups(sandbox: grants.Readable, options: Options) -> (plists.Value, plists.Version?) {
  name = options.groups_name()
  is_expected = options.groups is not none
    or (sandbox.exists(name) catch e { fail messages.cannot_look_for_groups("{e}") })
  if not is_expected { return (:dict([]), none) }

  (groups, version) = read_plist(sandbox, name)
  (groups, version)
}
