// The designer's classes are kept and built on, unless she regroups.
import server/scenarios { run_command }
import ../fake_plists { decoded }
import ../helpers { dict, groups_value, names }
import ../plists { Value }
import ./scene { TestFont, classless_font, expect_report, with_font, write_plist, wrote }

fn written_groups() -> Value? {
  decoded(try scenarios.read_file_bytes("font/classes/groups.plist"))
}

test "my classes are kept unless I regroup, and my other groups always are" with scenarios {
  mine = ("public.kern1.mine", names("Agrave Aacute A"))
  other = ("capitals", names("W A W"))
  formed = ("public.kern2.V", names("V W"))
  (option, written) = each(
    ("", dict([other, mine, formed])),
    (" --regroup", dict([other, ("public.kern1.A", names("A Aacute Agrave")), formed])),
  )

  with_font(classless_font, () => {
    write_plist("groups.plist", dict([mine, other]))
    expect run_command("--folder font{option}").exit_code == 0
    expect written_groups() == written
  })
}

test "my classes are built on, and the output can be read again" with scenarios {
  sample = TestFont {
    glyphs: "A Aacute Agrave Acircumflex T Tcaron V W o",
    groups: ["public.kern1.A_left: Aacute A", "public.kern2.V: V W", "capitals: T A V"],
    kerning: [
      "public.kern1.A_left / public.kern2.V / -80",
      "Agrave Acircumflex / V W / -80",
      "T Tcaron / o / -60",
    ],
  }

  with_font(sample, () => {
    expect_report("--folder font", [
      "Pairs read:     7",
      "Entries:        2, including 0 exceptions",
      "Left classes:   2, including 1 of yours",
      "  public.kern1.A_left gains Acircumflex, Agrave",
      "  public.kern1.T is new: T, Tcaron",
      "Right classes:  1, including 1 of yours",
      "Possible slips: 0",
      wrote,
    ])

    expect written_groups() == groups_value([
      "capitals: T A V",
      "public.kern1.A_left: Aacute A Acircumflex Agrave",
      "public.kern1.T: T Tcaron",
      "public.kern2.V: V W",
    ])

    expect_report(
      "--folder font --kerning classes/kerning.plist --groups classes/groups.plist --out again",
      [
        "Pairs read:     2",
        "Entries:        2, including 0 exceptions",
        "Left classes:   2, including 2 of yours",
        "Right classes:  1, including 1 of yours",
        "Possible slips: 0",
        "Wrote groups.plist and kerning.plist in font/again",
      ],
    )
  })
}

test "my exceptions that crossed are written afresh, in more entries" with scenarios {
  sample = TestFont {
    glyphs: "A Aacute Agrave V W Wacute Y",
    groups: ["public.kern1.A: A Aacute Agrave", "public.kern2.V: V W Wacute Y"],
    kerning: [
      "public.kern1.A / public.kern2.V / -80",
      "public.kern1.A / Y / -100",
      "Aacute / public.kern2.V / -40",
    ],
  }

  with_font(sample, () => {
    expect_report("--folder font", [
      "Pairs read:     3",
      "Entries:        4, including 3 exceptions",
      "Left classes:   1, including 1 of yours",
      "Right classes:  1, including 1 of yours",
      "Possible slips: 0",
      wrote,
    ])
  })
}

test "a new class is listed, under a name that I haven't taken" with scenarios {
  sample = TestFont {
    glyphs: "A F P T Tcaron o",
    groups: [],
    kerning: ["public.kern1.T public.kern1.P / A / -30", "T Tcaron / o / -60"],
  }

  with_font(sample, () => {
    groups = groups_value(["public.kern1.T: F F", "public.kern1.P: P"])
    write_plist("family/shared.plist", groups)
    expect_report("--folder font --groups family/shared.plist --dry-run", [
      "Pairs read:     4",
      "Entries:        3, including 0 exceptions",
      "Left classes:   3, including 2 of yours",
      "  public.kern1.T_2 is new: T, Tcaron",
      "Right classes:  0, including 0 of yours",
      "Possible slips: 0",
    ])
  })
}

test "regrouping reports as if I had no classes" with scenarios {
  sample = TestFont {
    glyphs: "A Aacute Agrave V W",
    groups: ["public.kern1.one: A Aacute", "public.kern1.two: Agrave", "public.kern2.V: V W"],
    kerning: ["public.kern1.one public.kern1.two / public.kern2.V / -80"],
  }

  with_font(sample, () => {
    expect_report("--folder font --regroup", [
      "Pairs read:     2",
      "Entries:        1, including 0 exceptions",
      "Left classes:   1",
      "Right classes:  1",
      "Possible slips: 0",
      wrote,
    ])
  })
}

test "an empty class is counted as mine, and another group isn't" with scenarios {
  sample = TestFont { glyphs: "A V W", groups: ["public.kern1.spare:"], kerning: ["A / V W / -80"] }
  with_font(sample, () => {
    expect run_command("--folder font --dry-run").stdout.lines()[2..5] == [
      "Left classes:   1, including 1 of yours",
      "Right classes:  1, including 0 of yours",
      "  public.kern2.V is new: V, W",
    ]

    write_plist("groups.plist", groups_value(["capitals: A V"]))
    expect run_command("--folder font --dry-run").stdout.lines()[2..4]
      == ["Left classes:   0", "Right classes:  1"]
  })
}
