// kernclass --folder FOLDER [--kerning FILE] [--glyphs FILE] [--groups FILE] [--out NAME]
//    [--replace] [--regroup] [--dry-run]
//
// Condenses a font's kerning pairs into classes and exceptions, and points out likely slips.
// This file has the claims about a whole run, which have to be beside main, and then its steps.
import cli
import grants
import io
import ./class_table { ClassTable }
import ./classes { GivenClasses }
import ./condense { condense }
import ./earlier
import ./font { Font }
import ./groups { Group, account_for_all, are_all_among, are_listed_as }
import ./input
import ./kerning { Pair }
import ./leftover { Leftover }
import ./messages
import ./options { Options }
import ./output
import ./plists
import ./report
import ./savings { every_new_class_shortens }
import ./slips
import ./subfolder
import ./ufo

// The groups are those in the file that --groups names, or else in groups.plist. They're only taken
// to be empty if there's no such option and no such file.
claim before input.group_list(groups) {
  any cli.read<Options>(_, _, _, _, _) returned options {
    (any plists.Plists.read(_, name) returned :ok((found, _)) {
      name == (options.groups else "groups.plist") and identical(groups, found)
    })
      or (options.groups is none
        and grants.Readable.exists(name: "groups.plist") returned false
        and ufo.entries(groups).is_empty())
  }
}

// Without --groups, they're only used once a look beside the kerning has found no others.
claim before input.group_list(_) {
  any cli.read<Options>(_, _, _, _, _) returned options {
    options.groups is not none
      or subfolder.own_groups(options.folder.path(), options.kerning) returned none
  }
}

// The kerning is only used once its file, and any groups file, have been found a second time in the
// version that was read.
claim before input.kerning_file(_) {
  any cli.read<Options>(_, _, _, _, _) returned options {
    every plists.Plists.read(_, name) returned answer {
      if name != options.glyphs and answer is :ok((_, version)) {
        any plists.Plists.version(_, again) returned :ok(found) {
          again == name and found == version
        }
      }
    }
  }
}

// Nothing is saved unless every name in the file that --kerning names is a glyph in the one that
// --glyphs names, or a class in the groups.
claim before output.save(_, _, _, _) {
  any cli.read<Options>(_, _, _, _, _) returned options {
    any plists.Plists.read(_, kerning_name) returned :ok((kerning, _)) {
      kerning_name == options.kerning
        and any plists.Plists.read(_, glyphs_name) returned :ok((glyphs, _)) {
          glyphs_name == options.glyphs and any input.group_list(groups) returned _ {
            ufo.has_every_name(glyphs, groups, kerning)
          }
        }
    }
  }
}

// Nor unless every glyph that a group lists is in that file too.
claim before output.save(_, _, _, _) {
  any cli.read<Options>(_, _, _, _, _) returned options {
    any plists.Plists.read(_, name) returned :ok((glyphs, _)) {
      name == options.glyphs
        and any input.group_list(groups) returned _ { ufo.has_every_member(glyphs, groups) }
    }
  }
}

// The table that's saved spaces every pair as the groups and the file that --kerning names do.
claim before output.save(_, _, condensed, _) {
  any cli.read<Options>(_, _, _, _, _) returned options {
    any plists.Plists.read(_, name) returned :ok((kerning, _)) {
      name == options.kerning
        and ufo.is_kerning(kerning)
        and any input.group_list(groups) returned _ {
          every pair: Pair {
            condensed.spacing(pair) == ufo.spacing(groups, kerning, pair)
          }
        }
    }
  }
}

// It's saved with the groups that were read, and has all their classes unless there's --regroup.
claim before output.save(_, _, condensed, old_groups) {
  any cli.read<Options>(_, _, _, _, _) returned options {
    any input.group_list(groups) returned _ {
      are_listed_as(old_groups, ufo.entries(groups))
        and (options.regroup or are_all_among(old_groups, condensed.left, condensed.right))
    }
  }
}

// Each of its other classes has passed the check that it shortens the table, against that same
// spacing. With --regroup, they all have.
claim before output.save(_, _, condensed, old_groups) {
  any cli.read<Options>(_, _, _, _, _) returned options {
    any condense(kerning, given) returned _ {
      every_new_class_shortens(kerning, condensed, given)
        and account_for_all(if options.regroup { [] } else { old_groups }, given)
        and every pair: Pair { kerning.spacing(pair) == condensed.spacing(pair) }
    }
  }
}

// It's saved where the options say, and never in a dry run.
claim before output.save(folder, name, _, _) {
  any cli.read<Options>(_, _, _, _, _) returned options {
    folder == options.folder.path() and name == options.out and not options.dry_run
  }
}

// Nothing is replaced without --replace. With it, the files that were read are all protected.
claim before output.save(_, _, _, _, if_taken) {
  any cli.read<Options>(_, _, _, _, _) returned options {
    match if_taken {
      :refuse => not options.replace
      :replace(inputs) => options.replace
        and inputs.has(options.kerning)
        and inputs.has(options.glyphs)
        and inputs.has(options.groups else "groups.plist")
    }
  }
}

// Nothing is written in any other way.
claim never uses files except [
  plists.Plists.read,
  plists.Plists.version,
  grants.Readable.exists,
  subfolder.own_groups,
  earlier.is_replaceable,
  output.save,
]

fn run(options: Options) {
  claim if options.dry_run { output.save never called }
  claim if succeeds and not options.dry_run { output.save returned _ }

  Font { groups, classes, kerning, entry_count } = font.read(options)
  given = if options.regroup { GivenClasses {} } else { classes }
  condensed = condense(kerning, given)

  // The claim on keeping the designer's classes, above, needs this step.
  prove options.regroup or are_all_among(groups, condensed.left, condensed.right)

  findings = report.summary(entry_count, condensed, given)
    + report.slip_lines(slips.find(kerning, condensed, given))

  if options.dry_run {
    print_report(findings)
  } else {
    save_and_report(options, condensed, groups, findings)
  }
}

fn save_and_report(options: Options, condensed: ClassTable, groups: [Group], findings: [Text]) {
  folder = options.folder.path()
  destination = "{options.folder.text().trim_suffix("/")}/{options.out}"
  if_taken: output.IfTaken = if options.replace { :replace(options.inputs()) } else { :refuse }
  output.save(folder, options.out, condensed, groups, if_taken, messages.warn, outcome => {
    last_line = report.last_line(outcome, destination)
    print_report(findings + [last_line], is_replacing: outcome is :replaced)
  }) catch e {
    fail match e {
      io.Error { reason: :exists, .. } => {
        is_replaceable = earlier.is_replaceable(folder, options.out, options.inputs())
        messages.name_taken(destination, is_replaceable)
      }
      io.Error(error) => messages.cannot_write(destination, "{error}")
      plists.FileError(error) => messages.cannot_write(destination, error.message)
      output.Garbled(_) => messages.garbled(destination)
      earlier.Refusal(reason) => messages.will_not_replace(destination, reason)
      Leftover(leftover) => messages.folder_left(destination, leftover)
      messages.Failure(lost_report) => lost_report
    }
  }
}

// A closed pipe ends the program on the spot under `with_stdout`, which would leave no chance to
// put the earlier result back.
fn print_report(lines: [Text], is_replacing: Bool = false) {
  text = lines.join("\n") + "\n"

  {
    if is_replacing { io.write_stdout(text) } else { io.with_stdout(add => add(text)) }
  } catch e {
    fail messages.lost_report(e)
  }
}

fn main() -> u8 {
  options = cli.read<Options>("kernclass") catch e { return cli.report(e) }
  run(options) catch failure { return failure.print() }
  0
}
