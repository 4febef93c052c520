// A first result is written whole or not at all, and never in a dry run.
import server/scenarios { CommandResult, check_all_or_nothing, check_concurrent, run_command }
import ./scene { classless_font, findings, has_output, with_font }

test "a font is condensed once, and its output isn't replaced unasked" with scenarios {
  with_font(classless_font, () => {
    expect run_command("--folder font") == CommandResult {
      stdout: "{findings}Wrote groups.plist and kerning.plist in font/classes\n",
    }

    expect has_output()
    expect run_command("--folder font/") == CommandResult {
      exit_code: 2,
      stderr: "kernclass: font/classes already exists: "
        + "pass --replace, remove it, or choose another --out\n",
    }

    expect run_command("--folder font --out kerning.plist").exit_code == 2
    expect run_command("--folder font --out again").exit_code == 0
  })
}

test "a dry run reports the same, and writes nothing" with scenarios {
  with_font(classless_font, () => {
    expect run_command("--folder font --dry-run") == CommandResult { stdout: findings }
    expect not has_output()
  })
}

test "whatever fails, both files are written or neither is" with scenarios {
  with_font(classless_font, () => check_all_or_nothing("--folder font"))
}

test "two runs at once act as if one ran after the other" with scenarios {
  with_font(
    classless_font,
    () => check_concurrent("--folder font", each("--folder font", "--folder font --out b")),
  )
}
