// --replace refuses the designer's own files, and a result that she has edited.
import server/scenarios { CommandResult, run_command }
import ../helpers { groups_value, kerning_value }
import ./scene {
  all_files, change_both, expect_report, font_with_class, font_with_newcomers, mended_findings,
  read_result, replaced, run_with_slip, slipped_findings, with_font, write_plist, wrote,
}

test "what isn't an earlier result, or is being read, isn't replaced" with scenarios {
  (options, message) = each(
    ("--out mended.plist", "mended.plist: it's a file or a link, and not an earlier result"),
    ("--out glyphs", "glyphs: it holds A.glif, which isn't part of an earlier result"),
    (
      "--out old",
      "old: kerning.plist has been changed, or wasn't written by this version of kernclass",
    ),
    (
      "--kerning classes/kerning.plist --groups groups.plist",
      "classes: it holds classes/kerning.plist, which this run reads",
    ),
    (
      "--groups classes/groups.plist",
      "classes: it holds classes/groups.plist, which this run reads",
    ),
  )

  with_font(font_with_class, () => {
    run_with_slip()
    scenarios.write_file("font/glyphs/A.glif", "mine")
    scenarios.write_file("font/old/kerning.plist", "mine")
    before = all_files()
    expect run_command("--folder font --replace {options}")
      == CommandResult { exit_code: 2, stderr: "kernclass: won't replace font/{message}\n" }
    expect all_files() == before
  })
}

// Neither replaces `out` nor suggests it, and names `file` as being in the way.
fn expect_protected(out: Str, file: Str) {
  before = all_files()
  unasked = run_command("--folder font --out {out}")
  expect unasked.exit_code == 2 and not unasked.stderr.contains("--replace")

  refused = run_command("--folder font --out {out} --replace")
  expect refused.exit_code == 2 and refused.stdout == ""
  expect refused.stderr.contains("font/{out}") and refused.stderr.contains(file)
  expect all_files() == before
}

test "a folder of my own two files isn't replaced, and can still be read" with scenarios {
  with_font(font_with_class, () => {
    run_with_slip()
    for name in ["groups.plist", "kerning.plist"] {
      scenarios.write_file("font/bold/{name}", all_files()["font/{name}"])
    }

    expect_protected("bold", "groups.plist")
    expect_report("{read_result.replace("classes", "bold")} --dry-run", slipped_findings)
  })
}

test "a result in which I've changed a number isn't replaced, and can still be read"
    with scenarios {
  with_font(font_with_class, () => {
    run_with_slip()
    edited = kerning_value(["public.kern1.A / V / -75"])
    write_plist("classes/kerning.plist", edited)
    expect_protected("classes", "kerning.plist")
    expect_report("{read_result} --dry-run", mended_findings)
  })
}

type Edit =
  | flip_bit(at: u16)
  | insert(at: u16, byte: u8)
  | delete(at: u16)
  | cut_off(at: u16)
  | append(byte: u8)
  | copy_from_other_result
  | copy_its_partner
  | remove_file

test "a result isn't replaced once either file has changed in any way" (
  is_groups: Bool,
  change: Edit,
) with scenarios {
  with_font(font_with_class, () => {
    run_with_slip()
    expect run_command("{change_both} --out other").exit_code == 0
    name = if is_groups { "groups.plist" } else { "kerning.plist" }
    partner = if is_groups { "kerning.plist" } else { "groups.plist" }
    var contents = copy all_files()["font/classes/{name}"]
    size = contents.size
    match change {
      :flip_bit(at) => contents[Int(at) % size] ^= 1
      :insert(at, byte) => contents.insert(Int(at) % size, byte)
      :delete(at) => _ = contents.remove(Int(at) % size)
      :cut_off(at) => contents.truncate(Int(at) % size)
      :append(byte) => contents.push(byte)
      :copy_from_other_result => contents = copy all_files()["font/other/{name}"]
      :copy_its_partner => contents = copy all_files()["font/classes/{partner}"]
      :remove_file => {}
    }

    scenarios.write_file("font/classes/{name}", contents)
    if change is :remove_file {
      scenarios.main_host().edit_disk(disk => { _ = disk.files.swap_remove("font/classes/{name}") })
    }

    expect_protected("classes", name)
  })
}

test "my bold folder and my edit outlast a session of trials" with scenarios {
  with_font(font_with_newcomers, () => {
    bold_groups = groups_value(["public.kern1.A: A Aacute Agrave"])
    write_plist("bold/groups.plist", bold_groups)
    write_plist("bold/kerning.plist", kerning_value([
      "public.kern1.A / V / -60",
      "Aacute / V / 60",
    ]))
    expect_protected("bold", "groups.plist")
    expect_one_slip("bold", "Aacute V is 60, but 2 of 2 similar pairs are -60 (wrong sign?)")
    expect_gains("--folder font", 4, "Agrave, Aring, Atilde", wrote)

    refused = run_command("--folder font --kerning bold/kerning.plist --regroup --dry-run")
    expect refused.exit_code == 2 and refused.stdout == "" and refused.stderr.contains("--groups")

    scenarios.write_file("font/classes/.DS_Store", "Bud1\n")
    write_plist("trials/kerning.plist", kerning_value(["public.kern1.A Aring / V / -70"]))
    expect_gains("--folder font --kerning trials/kerning.plist --replace", 2, "Aring", replaced)

    write_plist("classes/kerning.plist", kerning_value([
      "public.kern1.A / V / -70",
      "Aring / V / -65",
    ]))
    expect_protected("classes", "kerning.plist")
    expect_one_slip(
      "classes",
      "Aring V is -65, but 2 of 2 similar pairs are -70 (nudged by accident?)",
    )
  })
}

fn expect_one_slip(folder: Str, slip: Str) {
  expect run_command("{read_result.replace("classes", folder)} --dry-run")
    == CommandResult { stdout: "{slipped_findings[..5].join("\n")}\n  {slip}\n" }
}

fn expect_gains(command: Str, pairs_read: Int, newcomers: Str, last_line: Str) {
  expect_report(command, [
    "Pairs read:     {pairs_read}",
    "Entries:        1, including 0 exceptions",
    "Left classes:   1, including 1 of yours",
    "  public.kern1.A gains {newcomers}",
    "Right classes:  0, including 0 of yours",
    "Possible slips: 0",
    last_line,
  ])
}
