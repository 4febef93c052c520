// Faulty files and options are refused, and nothing is written.
import server/scenarios { CommandResult, run_command }
import ../helpers { dict, names }
import ../plists { Value }
import ./scene { classless_font, findings, has_output, with_font, write_plist }

test "missing glyphs and faulty values are all reported, and nothing is written" with scenarios {
  with_font(classless_font, () => {
    write_plist("few.plist", names("A Aacute V"))
    write_plist("faulty.plist", dict([("A", dict([("V", :text("-80"))])), ("T", :integer(1))]))
    scenarios.write_file("font/garbage.plist", "?")
    expect run_command("--folder font --glyphs few.plist") == CommandResult {
      exit_code: 1,
      stderr: "kernclass: kerning.plist: Agrave isn't in the glyph list (2 pairs)\n"
        + "kernclass: kerning.plist: W isn't in the glyph list (3 pairs)\n",
    }

    expect run_command("--folder font --kerning faulty.plist") == CommandResult {
      exit_code: 1,
      stderr: "kernclass: faulty.plist: A V: expected a number, but found a string\n"
        + "kernclass: faulty.plist: T: expected a dictionary, but found a number\n",
    }

    expect run_command("--folder font --glyphs faulty.plist").exit_code == 1
    expect run_command("--folder font --kerning garbage.plist")
      == CommandResult { exit_code: 2, stderr: "kernclass: garbage.plist: Invalid file\n" }
    expect not has_output()
  })
}

test "faulty groups are reported, and nothing is written" with scenarios {
  (groups, message) = each(
    (names("A"), "top level: expected a dictionary, but found an array"),
    (dict([("round", names("")), ("round", names(""))]), "key 2: round is listed more than once"),
    (
      dict([
        ("public.kern1.A", names("A Aacute")),
        ("public.kern1.accents", names("Aacute Agrave")),
      ]),
      "Aacute is in both public.kern1.A and public.kern1.accents",
    ),
    (
      dict([("public.kern1.A", names("A Aacute")), ("capitals", names("A Thorn V"))]),
      "Thorn isn't in the glyph list (listed in capitals)",
    ),
  )

  with_font(classless_font, () => {
    write_plist("groups.plist", groups)
    expect run_command("--folder font")
      == CommandResult { exit_code: 1, stderr: "kernclass: groups.plist: {message}\n" }
    expect not has_output()
  })
}

test "kerning that names a class is spaced by it, if it's defined and on that side" with scenarios {
  with_font(classless_font, () => {
    row = dict([("V", :integer(-80)), ("W", :integer(-80))])
    kerning = dict([("public.kern1.A", row), ("Agrave", dict([("W", :integer(80))]))])
    write_plist("kerning.plist", kerning)
    expect run_command("--folder font") == CommandResult {
      exit_code: 1,
      stderr: "kernclass: kerning.plist: public.kern1.A isn't in the groups (2 pairs)\n",
    }

    groups = dict([("public.kern1.A", names("A Aacute Agrave"))])
    write_plist("groups.plist", groups)
    expect run_command("--folder font --regroup --dry-run")
      == CommandResult { stdout: findings.replace("read:     6", "read:     3") }

    write_plist("kerning.plist", dict([("V", dict([("public.kern1.A", :integer(1))]))]))
    refused = run_command("--folder font")
    expect refused.exit_code == 1
      and refused.stderr.contains("public.kern1.A is a class for the other")
    expect not has_output()
  })
}

test "a file that holds a single value is refused" with scenarios {
  value = each(Value.text("A"), Value.integer(1), Value.real(0.5), Value.other("a date"))
  with_font(classless_font, () => {
    write_plist("kerning.plist", value)
    refused = run_command("--folder font")
    expect refused.exit_code == 1 and refused.stderr.contains("top level: expected a dictionary")
  })
}

test "a name that leaves the folder is refused" with scenarios {
  with_font(classless_font, () => {
    refused = run_command(
      each(
        "--folder font --kerning ../k",
        "--folder font --glyphs /g",
        "--folder font --groups ../g",
        "--folder font --out a/b",
        "--folder font --out ..",
      )
    )
    expect refused.exit_code == 2 and refused.stderr.contains("must be a")
  })
}
