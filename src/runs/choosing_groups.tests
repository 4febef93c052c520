// Which groups file is read with the kerning.
import server/scenarios { CommandResult, run_command }
import ../helpers { dict }
import ./scene {
  all_files, classless_font, findings, font_with_newcomers, has_output, with_font, write_plist,
}

test "a file that --groups names must exist, and is read in place of groups.plist" with scenarios {
  with_font(classless_font, () => {
    expect run_command("--folder font --groups groups.plist").exit_code == 2
    scenarios.write_file("font/groups.plist", "?")
    expect run_command("--folder font")
      == CommandResult { exit_code: 2, stderr: "kernclass: groups.plist: Invalid file\n" }
    expect not has_output()

    write_plist("shared.plist", dict([]))
    expect run_command("--folder font --groups shared.plist --dry-run")
      == CommandResult { stdout: findings }
  })
}

test "a result's kerning isn't read with the groups at the top unless I ask" with scenarios {
  with_font(font_with_newcomers, () => {
    expect run_command("--folder font").exit_code == 0
    before = all_files()
    expect run_command("--folder font --kerning classes/kerning.plist --out again")
      == CommandResult {
        exit_code: 2,
        stderr: "kernclass: classes/kerning.plist may go with classes/groups.plist: "
          + "choose its groups with --groups\n",
      }

    expect all_files() == before
  })
}
