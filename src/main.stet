// kernclass --folder FOLDER [--kerning FILE] [--glyphs FILE] [--groups FILE] [--out NAME]
//    [--replace] [--regroup] [--dry-run]
//
// Condenses a font's kerning pairs into classes and exceptions, and points out likely slips.
import cli
import grants
import io
import ./class_table { ClassTable }
import ./classes { GivenClasses }
import ./condense { condense }
import ./earlier
import ./flatten { flatten }
import ./font
import ./groups { Group, account_for_all, are_all_among, are_listed_as, classes_in }
import ./input
import ./kerning { Kerning, Pair }
import ./layout { groups_plist, kerning_plist }
import ./leftover { Leftover }
import ./messages
import ./output
import ./plists
import ./report
import ./savings { every_new_class_shortens }
import ./slips
import ./subfolder
import ./ufo

// The groups are those in the file that --groups names, or else in groups.plist. They're only taken
// to be empty if there's no such option and no such file.
claim before input.group_list(groups) {
  any cli.read<Options>(_, _, _, _, _) returned options {
    (any plists.Plists.read(_, name) returned :ok((found, _)) {
      name == (options.groups else "groups.plist") and identical(groups, found)
    })
      or (options.groups is none
        and grants.Readable.exists(name: "groups.plist") returned false
        and ufo.entries(groups).is_empty())
  }
}

// Without --groups, they're only used once a look beside the kerning has found no others.
claim before input.group_list(_) {
  any cli.read<Options>(_, _, _, _, _) returned options {
    options.groups is not none
      or subfolder.own_groups(options.folder.path(), options.kerning) returned none
  }
}

// The kerning is only used once its file, and any groups file, have been found a second time in the
// version that was read.
claim before input.kerning_file(_) {
  any cli.read<Options>(_, _, _, _, _) returned options {
    every plists.Plists.read(_, name) returned answer {
      if name != options.glyphs and answer is :ok((_, version)) {
        any plists.Plists.version(_, again) returned :ok(found) {
          again == name and found == version
        }
      }
    }
  }
}

// Nothing is saved unless every name in the file that --kerning names is a glyph in the one that
// --glyphs names, or a class in the groups.
claim before output.save(_, _, _, _) {
  any cli.read<Options>(_, _, _, _, _) returned options {
    any plists.Plists.read(_, kerning_name) returned :ok((kerning, _)) {
      kerning_name == options.kerning
        and any plists.Plists.read(_, glyphs_name) returned :ok((glyphs, _)) {
          glyphs_name == options.glyphs and any input.group_list(groups) returned _ {
            ufo.has_every_name(glyphs, groups, kerning)
          }
        }
    }
  }
}

// Nor unless every glyph that a group lists is in that file too.
claim before output.save(_, _, _, _) {
  any cli.read<Options>(_, _, _, _, _) returned options {
    any plists.Plists.read(_, name) returned :ok((glyphs, _)) {
      name == options.glyphs
        and any input.group_list(groups) returned _ { ufo.has_every_member(glyphs, groups) }
    }
  }
}

// The table that's saved spaces every pair as the groups and the file that --kerning names do.
claim before output.save(_, _, condensed, _) {
  any cli.read<Options>(_, _, _, _, _) returned options {
    any plists.Plists.read(_, name) returned :ok((kerning, _)) {
      name == options.kerning
        and ufo.is_kerning(kerning)
        and any input.group_list(groups) returned _ {
          every pair: Pair {
            condensed.spacing(pair) == ufo.spacing(groups, kerning, pair)
          }
        }
    }
  }
}

// It's saved with the groups that were read, and has all their classes unless there's --regroup.
claim before output.save(_, _, condensed, old_groups) {
  any cli.read<Options>(_, _, _, _, _) returned options {
    any input.group_list(groups) returned _ {
      are_listed_as(old_groups, ufo.entries(groups))
        and (options.regroup or are_all_among(old_groups, condensed.left, condensed.right))
    }
  }
}

// Each of its other classes has passed the check that it shortens the table, against that same
// spacing. With --regroup, they all have.
claim before output.save(_, _, condensed, old_groups) {
  any cli.read<Options>(_, _, _, _, _) returned options {
    any condense(kerning, given) returned _ {
      every_new_class_shortens(kerning, condensed, given)
        and account_for_all(if options.regroup { [] } else { old_groups }, given)
        and every pair: Pair { kerning.spacing(pair) == condensed.spacing(pair) }
    }
  }
}

// It's saved where the options say, and never in a dry run.
claim before output.save(folder, name, _, _) {
  any cli.read<Options>(_, _, _, _, _) returned options {
    folder == options.folder.path() and name == options.out and not options.dry_run
  }
}

// Nothing is replaced without --replace. With it, the files that were read are all protected.
claim before output.save(_, _, _, _, if_taken) {
  any cli.read<Options>(_, _, _, _, _) returned options {
    match if_taken {
      :refuse => not options.replace
      :replace(inputs) => options.replace
        and inputs.has(options.kerning)
        and inputs.has(options.glyphs)
        and inputs.has(options.groups else "groups.plist")
    }
  }
}

// Nothing is written in any other way.
claim never uses files except [
  plists.Plists.read,
  plists.Plists.version,
  grants.Readable.exists,
  subfolder.own_groups,
  earlier.is_replaceable,
  output.save,
]

// Condenses the kerning in FOLDER into classes and exceptions, keeping every pair's spacing.
data Options {
  folder: cli.File,  // the only folder that is read or written
  kerning: InnerPath = kerning_plist,  // the kerning pairs, inside FOLDER
  glyphs: InnerPath = "glyphs.plist",  // the glyph list, inside FOLDER
  groups: InnerPath?,  // the groups, inside FOLDER (default: groups.plist, if there is one)
  out: FolderName = "classes",  // the folder for the result, inside FOLDER
  replace: Bool,  // replace the earlier result in --out, if there is one
  regroup: Bool,  // use the font's classes only to learn the spacing
  dry_run: Bool,  // report, but write nothing
}

Options is cli.Cli {
  folder as "--folder FOLDER",
  kerning as "--kerning FILE",
  glyphs as "--glyphs FILE",
  groups as "--groups FILE",
  out as "--out NAME"
}

fn Options.groups_name(self) -> Str { @groups else groups_plist }

fn Options.inputs(self) -> List<Text> { [@kerning, @glyphs, @groups_name()] }

type InnerPath = Text
  where not it.is_empty() and not it.starts_with("/") and not it.split('/').has(".."),
    "must be a path inside FOLDER"

type FolderName = Text
  where not it.is_empty() and not it.has('/') and it != "." and it != "..",
    "must be a name, and not a path"

fn read_plist(sandbox: grants.Readable, name: Str) -> (plists.Value, plists.Version) {
  plists.read_with_version(sandbox, name) catch e { fail messages.unreadable(e) }
}

fn confirm_version(sandbox: grants.Readable, name: Str, version: plists.Version) {
  plists.confirm_version(sandbox, name, version) catch e { fail messages.unreadable(e) }
}

fn confirm_choice_of_groups(options: Options) {
  if options.groups is not none { return }

  found = subfolder.own_groups(options.folder.path(), options.kerning) catch e {
    fail messages.cannot_look_for_groups("{e}")
  }

  if found is some(groups) { fail messages.unchosen_groups(options.kerning, groups) }
}

// A font needn't have a groups.plist, but a file that --groups names has to be there.
fn read_groups(sandbox: grants.Readable, options: Options) -> (plists.Value, plists.Version?) {
  name = options.groups_name()
  is_expected = options.groups is not none
    or (sandbox.exists(name) catch e { fail messages.cannot_look_for_groups("{e}") })
  if not is_expected { return (:dict([]), none) }

  (groups, version) = read_plist(sandbox, name)
  (groups, version)
}

data Font {
  groups: List<Group>,
  classes: GivenClasses,
  kerning: Kerning,
  entry_count: Int,  // in the kerning file, where a class's entry counts as one
}

fn read_font(sandbox: grants.Readable, options: Options) -> Font {
  (glyph_list, _) = read_plist(sandbox, options.glyphs)
  glyphs = input.glyph_list(glyph_list) catch e {
    fail messages.faults_in(options.glyphs, e.problems)
  }

  (group_list, groups_version) = read_groups(sandbox, options)
  groups_name = options.groups_name()
  groups = input.group_list(group_list) catch e { fail messages.faults_in(groups_name, e.problems) }
  classes = classes_in(groups) catch e { fail messages.overlapping_classes(groups_name, e) }
  font.confirm_members(groups, glyphs) catch missing {
    fail messages.missing_members(groups_name, missing)
  }

  (kerning_list, kerning_version) = read_plist(sandbox, options.kerning)

  // Another run may have replaced the folder between the two files. Then one of them is gone by
  // now: the earlier one, or the new one if the replacement was undone.
  if groups_version is some(version) { confirm_version(sandbox, groups_name, version) }
  confirm_version(sandbox, options.kerning, kerning_version)

  file = input.kerning_file(kerning_list) catch input.Invalid(e) {
    fail messages.faults_in(options.kerning, e.problems)
  }

  font.confirm_names(file, glyphs, groups) catch missing {
    fail messages.missing_names(options.kerning, missing)
  }

  proof font.nothing_is_missing(glyph_list, glyphs, group_list, groups, file)
  kerning = flatten(file, classes)

  // The claim on spacing, above, needs this step.
  prove every pair: Pair {
    kerning.spacing(pair) == ufo.spacing(group_list, kerning_list, pair)
  }

  Font { groups, classes, kerning, entry_count: file.entries.size }
}

fn run(options: Options) {
  claim if options.dry_run { output.save never called }
  claim if succeeds and not options.dry_run { output.save returned _ }

  confirm_choice_of_groups(options)
  folder = options.folder.path()
  Font { groups, classes, kerning, entry_count } = read_font(grants.readable(folder), options)
  given = if options.regroup { GivenClasses {} } else { classes }
  condensed = condense(kerning, given)
  findings = report.summary(entry_count, condensed, given)
    + report.slip_lines(slips.find(kerning, condensed, given))

  if options.dry_run {
    print_report(findings)
  } else {
    save_and_report(options, condensed, groups, findings)
  }
}

fn save_and_report(options: Options, condensed: ClassTable, groups: [Group], findings: [Text]) {
  folder = options.folder.path()
  destination = "{options.folder.text().trim_suffix("/")}/{options.out}"
  if_taken: output.IfTaken = if options.replace { :replace(options.inputs()) } else { :refuse }
  output.save(folder, options.out, condensed, groups, if_taken, messages.warn, outcome => {
    last_line = report.last_line(outcome, destination)
    print_report(findings + [last_line], is_replacing: outcome is :replaced)
  }) catch e {
    fail match e {
      io.Error { reason: :exists, .. } => {
        is_replaceable = earlier.is_replaceable(folder, options.out, options.inputs())
        messages.name_taken(destination, is_replaceable)
      }
      io.Error(error) => messages.cannot_write(destination, "{error}")
      plists.FileError(error) => messages.cannot_write(destination, error.message)
      output.Garbled(_) => messages.garbled(destination)
      earlier.Refusal(reason) => messages.will_not_replace(destination, reason)
      Leftover(leftover) => messages.folder_left(destination, leftover)
      messages.Failure(lost_report) => lost_report
    }
  }
}

// A closed pipe ends the program on the spot under `with_stdout`, which would leave no chance to
// put the earlier result back.
fn print_report(lines: [Text], is_replacing: Bool = false) {
  text = lines.join("\n") + "\n"

  {
    if is_replacing { io.write_stdout(text) } else { io.with_stdout(add => add(text)) }
  } catch e {
    fail messages.lost_report(e)
  }
}

fn main() -> u8 {
  options = cli.read<Options>("kernclass") catch e { return cli.report(e) }
  run(options) catch failure { return failure.print() }
  0
}
