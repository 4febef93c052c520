// --replace puts a new result in place of the earlier one, whole or not at all.
import server/scenarios { CommandResult, check_all_or_nothing, check_concurrent, run_command }
import ../helpers { kerning_value }
import ./scene {
  all_files, change_both, expect_report, font_with_class, mend, mended_findings, read_result,
  replaced, run_with_slip, slipped_findings, with_font, write_plist,
}

test "a mended font's result replaces the earlier one, unless the run is dry or stops"
    with scenarios {
  with_font(font_with_class, () => {
    run_with_slip()
    faulty = kerning_value(["public.kern1.A / V / -80", "public.kern1.A / Ghost / -20"])
    write_plist("faulty.plist", faulty)
    before = all_files()
    expect_report("{mend} --dry-run", mended_findings)
    expect run_command("--folder font --kerning faulty.plist --replace") == CommandResult {
      exit_code: 1,
      stderr: "kernclass: faulty.plist: Ghost isn't in the glyph list (1 pair)\n",
    }

    expect all_files() == before
    expect_report("{read_result} --dry-run", slipped_findings)

    expect_report(mend, mended_findings + [replaced])
    expect_report("{read_result} --dry-run", mended_findings)
    expect_report("{mend} --regroup", [
      "Pairs read:     1",
      "Entries:        1, including 0 exceptions",
      "Left classes:   1",
      "Right classes:  0",
      "Possible slips: 0",
      replaced,
    ])

    expect all_files().keys().sorted() == before.keys().sorted()
  })
}

test "a .DS_Store goes with the result" with scenarios {
  with_font(font_with_class, () => {
    run_with_slip()
    before = all_files()
    scenarios.write_file("font/classes/.DS_Store", "Bud1\n")
    expect run_command("--folder font").stderr.contains("--replace")
    expect_report(mend, mended_findings + [replaced])
    expect all_files().keys().sorted() == before.keys().sorted()
  })
}

test "--replace is only suggested for a result that it would replace" with scenarios {
  with_font(font_with_class, () => {
    run_with_slip()
    before = all_files()
    refused = run_command("--folder font --kerning mended.plist")
    expect refused.exit_code == 2 and refused.stdout == "" and refused.stderr.contains("--replace")
    expect all_files() == before

    plain = CommandResult {
      exit_code: 2,
      stderr: "kernclass: font/classes already exists: remove it, or choose another --out\n",
    }

    expect run_command(read_result) == plain
    scenarios.write_file("font/classes/notes.txt", "mine")
    expect run_command("--folder font") == plain
  })
}

test "a disk that can't swap folders keeps the earlier result" with scenarios {
  with_font(font_with_class, () => {
    run_with_slip()
    scenarios.main_host().edit_disk(disk => { disk.supports_swaps = false })
    before = all_files()
    expect run_command(mend) == CommandResult {
      exit_code: 2,
      stderr: "kernclass: won't replace font/classes: this disk can't swap two folders in one step\n",
    }

    expect all_files() == before
  })
}

test "whatever fails, both files are replaced or neither is" with scenarios {
  set_time_limit(120s)
  with_font(font_with_class, () => {
    run_with_slip()
    check_all_or_nothing(change_both)
  })
}

test "two runs that replace at once act as if one ran after the other" with scenarios {
  out = each("classes", "fresh")
  with_font(font_with_class, () => {
    run_with_slip()
    check_concurrent("{change_both} --out {out}", "{mend} --out {out}")
  })
}
