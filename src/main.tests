// These tests run main on a simulated machine, with a fake in place of Python.
import sim
import server/scenarios { CommandResult, check_all_or_nothing, check_concurrent, run_command }
import ./fake_plists { FakePlists, decoded, encoded }
import ./helpers { dict, groups_value, kerning_value, names, result_in }
import ./plists { Plists, Value }

fn main_without_python() -> u8 {
  with Plists = FakePlists {} { main() }
}

// The groups and kerning are lines such as helpers.tests reads.
data TestFont {
  glyphs: Text,
  groups: List<Str>? = none,  // With none, there's no groups.plist.
  kerning: List<Str>,
  other_kernings: List<(Str, List<Str>)> = [],  // each with the name of its file
}

// Runs the scene on a machine that has the font in the folder "font".
fn with_font(sample: TestFont, program: concurrent fn() -> u8 = main_without_python, scene: fn()) {
  var values: List<(Str, Value)> = [
    ("glyphs.plist", names(sample.glyphs)),
    ("kerning.plist", kerning_value(sample.kerning)),
  ]

  if sample.groups is some(lines) { values.push(("groups.plist", groups_value(lines))) }
  for (name, lines) in sample.other_kernings { values.push((name, kerning_value(lines))) }

  contents = values.map(((name, value)) => ("font/{name}", encoded(value)))
  files: List<(Str, [u8])> = contents.map(file => (file.0[..], file.1[..]))
  scenarios.run(program, autostart: false, files: files, scene)
}

fn write_plist(name: Str, value: Value) { scenarios.write_file("font/{name}", encoded(value)) }

const classless_font = TestFont {
  glyphs: "A Aacute Agrave V W",
  kerning: ["A Aacute Agrave / V W / -80", "Agrave / W / 80"],
}

const findings = """
  Pairs read:     6
  Entries:        2, including 1 exception
  Left classes:   1
  Right classes:  1
  Possible slips: 1
    Agrave W is 80, but 3 of 3 similar pairs are -80 (wrong sign?)

  """

fn has_output() -> Bool {
  scenarios.read_file_bytes("font/classes/kerning.plist") is not none
}

fn written_groups() -> Value? {
  decoded(try scenarios.read_file_bytes("font/classes/groups.plist"))
}

test "a font is condensed once, and its output isn't replaced unasked" with scenarios {
  with_font(classless_font, () => {
    expect run_command("--folder font") == CommandResult {
      stdout: "{findings}Wrote groups.plist and kerning.plist in font/classes\n",
    }

    expect has_output()
    expect run_command("--folder font/") == CommandResult {
      exit_code: 2,
      stderr: "kernclass: font/classes already exists: "
        + "pass --replace, remove it, or choose another --out\n",
    }

    expect run_command("--folder font --out kerning.plist").exit_code == 2
    expect run_command("--folder font --out again").exit_code == 0
  })
}

test "a dry run reports the same, and writes nothing" with scenarios {
  with_font(classless_font, () => {
    expect run_command("--folder font --dry-run") == CommandResult { stdout: findings }
    expect not has_output()
  })
}

test "missing glyphs and faulty values are all reported, and nothing is written" with scenarios {
  with_font(classless_font, () => {
    write_plist("few.plist", names("A Aacute V"))
    write_plist("faulty.plist", dict([("A", dict([("V", :text("-80"))])), ("T", :integer(1))]))
    scenarios.write_file("font/garbage.plist", "?")
    expect run_command("--folder font --glyphs few.plist") == CommandResult {
      exit_code: 1,
      stderr: "kernclass: kerning.plist: Agrave isn't in the glyph list (2 pairs)\n"
        + "kernclass: kerning.plist: W isn't in the glyph list (3 pairs)\n",
    }

    expect run_command("--folder font --kerning faulty.plist") == CommandResult {
      exit_code: 1,
      stderr: "kernclass: faulty.plist: A V: expected a number, but found a string\n"
        + "kernclass: faulty.plist: T: expected a dictionary, but found a number\n",
    }

    expect run_command("--folder font --glyphs faulty.plist").exit_code == 1
    expect run_command("--folder font --kerning garbage.plist")
      == CommandResult { exit_code: 2, stderr: "kernclass: garbage.plist: Invalid file\n" }
    expect not has_output()
  })
}

test "faulty groups are reported, and nothing is written" with scenarios {
  (groups, message) = each(
    (names("A"), "top level: expected a dictionary, but found an array"),
    (dict([("round", names("")), ("round", names(""))]), "key 2: round is listed more than once"),
    (
      dict([
        ("public.kern1.A", names("A Aacute")),
        ("public.kern1.accents", names("Aacute Agrave")),
      ]),
      "Aacute is in both public.kern1.A and public.kern1.accents",
    ),
    (
      dict([("public.kern1.A", names("A Aacute")), ("capitals", names("A Thorn V"))]),
      "Thorn isn't in the glyph list (listed in capitals)",
    ),
  )

  with_font(classless_font, () => {
    write_plist("groups.plist", groups)
    expect run_command("--folder font")
      == CommandResult { exit_code: 1, stderr: "kernclass: groups.plist: {message}\n" }
    expect not has_output()
  })
}

test "kerning that names a class is spaced by it, if it's defined and on that side" with scenarios {
  with_font(classless_font, () => {
    row = dict([("V", :integer(-80)), ("W", :integer(-80))])
    kerning = dict([("public.kern1.A", row), ("Agrave", dict([("W", :integer(80))]))])
    write_plist("kerning.plist", kerning)
    expect run_command("--folder font") == CommandResult {
      exit_code: 1,
      stderr: "kernclass: kerning.plist: public.kern1.A isn't in the groups (2 pairs)\n",
    }

    groups = dict([("public.kern1.A", names("A Aacute Agrave"))])
    write_plist("groups.plist", groups)
    expect run_command("--folder font --regroup --dry-run")
      == CommandResult { stdout: findings.replace("read:     6", "read:     3") }

    write_plist("kerning.plist", dict([("V", dict([("public.kern1.A", :integer(1))]))]))
    refused = run_command("--folder font")
    expect refused.exit_code == 1
      and refused.stderr.contains("public.kern1.A is a class for the other")
    expect not has_output()
  })
}

test "my classes are kept unless I regroup, and my other groups always are" with scenarios {
  mine = ("public.kern1.mine", names("Agrave Aacute A"))
  other = ("capitals", names("W A W"))
  formed = ("public.kern2.V", names("V W"))
  (option, written) = each(
    ("", dict([other, mine, formed])),
    (" --regroup", dict([other, ("public.kern1.A", names("A Aacute Agrave")), formed])),
  )

  with_font(classless_font, () => {
    write_plist("groups.plist", dict([mine, other]))
    expect run_command("--folder font{option}").exit_code == 0
    expect written_groups() == written
  })
}

test "a file that --groups names must exist, and is read in place of groups.plist" with scenarios {
  with_font(classless_font, () => {
    expect run_command("--folder font --groups groups.plist").exit_code == 2
    scenarios.write_file("font/groups.plist", "?")
    expect run_command("--folder font")
      == CommandResult { exit_code: 2, stderr: "kernclass: groups.plist: Invalid file\n" }
    expect not has_output()

    write_plist("shared.plist", dict([]))
    expect run_command("--folder font --groups shared.plist --dry-run")
      == CommandResult { stdout: findings }
  })
}

test "a file that holds a single value is refused" with scenarios {
  value = each(Value.text("A"), Value.integer(1), Value.real(0.5), Value.other("a date"))
  with_font(classless_font, () => {
    write_plist("kerning.plist", value)
    refused = run_command("--folder font")
    expect refused.exit_code == 1 and refused.stderr.contains("top level: expected a dictionary")
  })
}

test "a name that leaves the folder is refused" with scenarios {
  with_font(classless_font, () => {
    refused = run_command(
      each(
        "--folder font --kerning ../k",
        "--folder font --glyphs /g",
        "--folder font --groups ../g",
        "--folder font --out a/b",
        "--folder font --out ..",
      )
    )
    expect refused.exit_code == 2 and refused.stderr.contains("must be a")
  })
}

test "whatever fails, both files are written or neither is" with scenarios {
  with_font(classless_font, () => check_all_or_nothing("--folder font"))
}

test "two runs at once act as if one ran after the other" with scenarios {
  with_font(
    classless_font,
    () => check_concurrent("--folder font", each("--folder font", "--folder font --out b")),
  )
}

fn expect_report(command: Str, lines: [Str]) {
  expect run_command(command) == CommandResult { stdout: lines.join("\n") + "\n" }
}

const wrote = "Wrote groups.plist and kerning.plist in font/classes"

test "my classes are built on, and the output can be read again" with scenarios {
  sample = TestFont {
    glyphs: "A Aacute Agrave Acircumflex T Tcaron V W o",
    groups: ["public.kern1.A_left: Aacute A", "public.kern2.V: V W", "capitals: T A V"],
    kerning: [
      "public.kern1.A_left / public.kern2.V / -80",
      "Agrave Acircumflex / V W / -80",
      "T Tcaron / o / -60",
    ],
  }

  with_font(sample, () => {
    expect_report("--folder font", [
      "Pairs read:     7",
      "Entries:        2, including 0 exceptions",
      "Left classes:   2, including 1 of yours",
      "  public.kern1.A_left gains Acircumflex, Agrave",
      "  public.kern1.T is new: T, Tcaron",
      "Right classes:  1, including 1 of yours",
      "Possible slips: 0",
      wrote,
    ])

    expect written_groups() == groups_value([
      "capitals: T A V",
      "public.kern1.A_left: Aacute A Acircumflex Agrave",
      "public.kern1.T: T Tcaron",
      "public.kern2.V: V W",
    ])

    expect_report(
      "--folder font --kerning classes/kerning.plist --groups classes/groups.plist --out again",
      [
        "Pairs read:     2",
        "Entries:        2, including 0 exceptions",
        "Left classes:   2, including 2 of yours",
        "Right classes:  1, including 1 of yours",
        "Possible slips: 0",
        "Wrote groups.plist and kerning.plist in font/again",
      ],
    )
  })
}

test "my exceptions that crossed are written afresh, in more entries" with scenarios {
  sample = TestFont {
    glyphs: "A Aacute Agrave V W Wacute Y",
    groups: ["public.kern1.A: A Aacute Agrave", "public.kern2.V: V W Wacute Y"],
    kerning: [
      "public.kern1.A / public.kern2.V / -80",
      "public.kern1.A / Y / -100",
      "Aacute / public.kern2.V / -40",
    ],
  }

  with_font(sample, () => {
    expect_report("--folder font", [
      "Pairs read:     3",
      "Entries:        4, including 3 exceptions",
      "Left classes:   1, including 1 of yours",
      "Right classes:  1, including 1 of yours",
      "Possible slips: 0",
      wrote,
    ])
  })
}

test "a new class is listed, under a name that I haven't taken" with scenarios {
  sample = TestFont {
    glyphs: "A F P T Tcaron o",
    groups: [],
    kerning: ["public.kern1.T public.kern1.P / A / -30", "T Tcaron / o / -60"],
  }

  with_font(sample, () => {
    groups = groups_value(["public.kern1.T: F F", "public.kern1.P: P"])
    write_plist("family/shared.plist", groups)
    expect_report("--folder font --groups family/shared.plist --dry-run", [
      "Pairs read:     4",
      "Entries:        3, including 0 exceptions",
      "Left classes:   3, including 2 of yours",
      "  public.kern1.T_2 is new: T, Tcaron",
      "Right classes:  0, including 0 of yours",
      "Possible slips: 0",
    ])
  })
}

test "regrouping reports as if I had no classes" with scenarios {
  sample = TestFont {
    glyphs: "A Aacute Agrave V W",
    groups: ["public.kern1.one: A Aacute", "public.kern1.two: Agrave", "public.kern2.V: V W"],
    kerning: ["public.kern1.one public.kern1.two / public.kern2.V / -80"],
  }

  with_font(sample, () => {
    expect_report("--folder font --regroup", [
      "Pairs read:     2",
      "Entries:        1, including 0 exceptions",
      "Left classes:   1",
      "Right classes:  1",
      "Possible slips: 0",
      wrote,
    ])
  })
}

test "an empty class is counted as mine, and another group isn't" with scenarios {
  sample = TestFont { glyphs: "A V W", groups: ["public.kern1.spare:"], kerning: ["A / V W / -80"] }
  with_font(sample, () => {
    expect run_command("--folder font --dry-run").stdout.lines()[2..5] == [
      "Left classes:   1, including 1 of yours",
      "Right classes:  1, including 0 of yours",
      "  public.kern2.V is new: V, W",
    ]

    write_plist("groups.plist", groups_value(["capitals: A V"]))
    expect run_command("--folder font --dry-run").stdout.lines()[2..4]
      == ["Left classes:   0", "Right classes:  1"]
  })
}

test "a glyph that I forgot to kern is one slip, and comes first" with scenarios {
  sample = TestFont {
    glyphs: "A Aacute Acircumflex Agrave Aring T V o",
    groups: [
      "public.kern1.A: A Aacute Acircumflex Agrave Aring",
      "public.kern1.T: T",
      "public.kern2.spare:",
    ],
    kerning: [
      "A Aacute Acircumflex Agrave / T / -60",
      "A Aacute Acircumflex Agrave / V / -80",
      "Aacute / T / 60",
      "T / o / -70",
    ],
  }

  with_font(sample, () => {
    expect_report("--folder font", [
      "Pairs read:     9",
      "Entries:        6, including 3 exceptions",
      "Left classes:   2, including 2 of yours",
      "Right classes:  1, including 1 of yours",
      "Possible slips: 2",
      "  Aring isn't kerned on the left, unlike 4 of the 5 in public.kern1.A (forgotten?)",
      "  Aacute T is 60, but 3 of 4 similar pairs are -60 (wrong sign?)",
      wrote,
    ])
  })
}

test "unkerned glyphs are listed left before right, and only hide slips on their side"
    with scenarios {
  sample = TestFont {
    glyphs: "A Aacute Agrave Aring V W Y Z",
    groups: ["public.kern2.A: A Aacute Agrave Aring", "public.kern1.V: V W Y Z"],
    kerning: ["V W Y Aring / A Aacute Agrave / -80", "Aring / Agrave / 80"],
  }

  with_font(sample, () => {
    expect run_command("--folder font --dry-run").stdout.lines().last_items(4) == [
      "Possible slips: 3",
      "  Z isn't kerned on the left, unlike 4 of the 5 in public.kern1.V (forgotten?)",
      "  Aring isn't kerned on the right, unlike 3 of the 4 in public.kern2.A (forgotten?)",
      "  Aring Agrave is 80, but 5 of 7 similar pairs are -80 (wrong sign?)",
    ]
  })
}

const font_with_class = TestFont {
  glyphs: "A Aacute Agrave V",
  groups: ["public.kern1.A: A Aacute Agrave"],
  kerning: ["public.kern1.A / V / -80", "Aacute / V / 80"],
  other_kernings: [
    ("mended.plist", ["public.kern1.A / V / -80"]),
    ("other.plist", ["A V / A V / -10"]),
  ],
}

// Leaves an earlier result, which has the slip, in font/classes.
fn run_with_slip() {
  expect_report("--folder font --replace", slipped_findings + [wrote])
}

// Three glyphs join its class, so its result's groups aren't those at the top.
const font_with_newcomers = TestFont {
  glyphs: "A Aacute Agrave Aring Atilde V",
  groups: ["public.kern1.A: A Aacute"],
  kerning: ["public.kern1.A Agrave Aring Atilde / V / -80"],
}

const slipped_findings: List<Str> = [
  "Pairs read:     2",
  "Entries:        2, including 1 exception",
  "Left classes:   1, including 1 of yours",
  "Right classes:  0, including 0 of yours",
  "Possible slips: 1",
  "  Aacute V is 80, but 2 of 2 similar pairs are -80 (wrong sign?)",
]

const mended_findings: List<Str> = [
  "Pairs read:     1",
  "Entries:        1, including 0 exceptions",
  "Left classes:   1, including 1 of yours",
  "Right classes:  0, including 0 of yours",
  "Possible slips: 0",
]

const replaced = "Replaced groups.plist and kerning.plist in font/classes"
const mend = "--folder font --kerning mended.plist --replace"
const read_result = "--folder font --kerning classes/kerning.plist --groups classes/groups.plist"

fn all_files() -> Map<Text, List<u8>> { scenarios.main_host().edit_disk(disk => disk.files) }

test "a mended font's result replaces the earlier one, unless the run is dry or stops"
    with scenarios {
  with_font(font_with_class, () => {
    run_with_slip()
    faulty = kerning_value(["public.kern1.A / V / -80", "public.kern1.A / Ghost / -20"])
    write_plist("faulty.plist", faulty)
    before = all_files()
    expect_report("{mend} --dry-run", mended_findings)
    expect run_command("--folder font --kerning faulty.plist --replace") == CommandResult {
      exit_code: 1,
      stderr: "kernclass: faulty.plist: Ghost isn't in the glyph list (1 pair)\n",
    }

    expect all_files() == before
    expect_report("{read_result} --dry-run", slipped_findings)

    expect_report(mend, mended_findings + [replaced])
    expect_report("{read_result} --dry-run", mended_findings)
    expect_report("{mend} --regroup", [
      "Pairs read:     1",
      "Entries:        1, including 0 exceptions",
      "Left classes:   1",
      "Right classes:  0",
      "Possible slips: 0",
      replaced,
    ])

    expect all_files().keys().sorted() == before.keys().sorted()
  })
}

test "what isn't an earlier result, or is being read, isn't replaced" with scenarios {
  (options, message) = each(
    ("--out mended.plist", "mended.plist: it's a file or a link, and not an earlier result"),
    ("--out glyphs", "glyphs: it holds A.glif, which isn't part of an earlier result"),
    (
      "--out old",
      "old: kerning.plist has been changed, or wasn't written by this version of kernclass",
    ),
    (
      "--kerning classes/kerning.plist --groups groups.plist",
      "classes: it holds classes/kerning.plist, which this run reads",
    ),
    (
      "--groups classes/groups.plist",
      "classes: it holds classes/groups.plist, which this run reads",
    ),
  )

  with_font(font_with_class, () => {
    run_with_slip()
    scenarios.write_file("font/glyphs/A.glif", "mine")
    scenarios.write_file("font/old/kerning.plist", "mine")
    before = all_files()
    expect run_command("--folder font --replace {options}")
      == CommandResult { exit_code: 2, stderr: "kernclass: won't replace font/{message}\n" }
    expect all_files() == before
  })
}

test "--replace is only suggested for a result that it would replace" with scenarios {
  with_font(font_with_class, () => {
    run_with_slip()
    before = all_files()
    refused = run_command("--folder font --kerning mended.plist")
    expect refused.exit_code == 2 and refused.stdout == "" and refused.stderr.contains("--replace")
    expect all_files() == before

    plain = CommandResult {
      exit_code: 2,
      stderr: "kernclass: font/classes already exists: remove it, or choose another --out\n",
    }

    expect run_command(read_result) == plain
    scenarios.write_file("font/classes/notes.txt", "mine")
    expect run_command("--folder font") == plain
  })
}

test "a disk that can't swap folders keeps the earlier result" with scenarios {
  with_font(font_with_class, () => {
    run_with_slip()
    scenarios.main_host().edit_disk(disk => { disk.supports_swaps = false })
    before = all_files()
    expect run_command(mend) == CommandResult {
      exit_code: 2,
      stderr: "kernclass: won't replace font/classes: this disk can't swap two folders in one step\n",
    }

    expect all_files() == before
  })
}

// Both of the new files differ from the earlier ones, so that a mixture would show.
const change_both = "--folder font --kerning other.plist --regroup --replace"

test "whatever fails, both files are replaced or neither is" with scenarios {
  set_time_limit(120s)
  with_font(font_with_class, () => {
    run_with_slip()
    check_all_or_nothing(change_both)
  })
}

test "two runs that replace at once act as if one ran after the other" with scenarios {
  out = each("classes", "fresh")
  with_font(font_with_class, () => {
    run_with_slip()
    check_concurrent("{change_both} --out {out}", "{mend} --out {out}")
  })
}

// Neither replaces `out` nor suggests it, and names `file` as being in the way.
fn expect_protected(out: Str, file: Str) {
  before = all_files()
  unasked = run_command("--folder font --out {out}")
  expect unasked.exit_code == 2 and not unasked.stderr.contains("--replace")

  refused = run_command("--folder font --out {out} --replace")
  expect refused.exit_code == 2 and refused.stdout == ""
  expect refused.stderr.contains("font/{out}") and refused.stderr.contains(file)
  expect all_files() == before
}

test "a folder of my own two files isn't replaced, and can still be read" with scenarios {
  with_font(font_with_class, () => {
    run_with_slip()
    for name in ["groups.plist", "kerning.plist"] {
      scenarios.write_file("font/bold/{name}", all_files()["font/{name}"])
    }

    expect_protected("bold", "groups.plist")
    expect_report("{read_result.replace("classes", "bold")} --dry-run", slipped_findings)
  })
}

test "a result in which I've changed a number isn't replaced, and can still be read"
    with scenarios {
  with_font(font_with_class, () => {
    run_with_slip()
    edited = kerning_value(["public.kern1.A / V / -75"])
    write_plist("classes/kerning.plist", edited)
    expect_protected("classes", "kerning.plist")
    expect_report("{read_result} --dry-run", mended_findings)
  })
}

test "a .DS_Store goes with the result" with scenarios {
  with_font(font_with_class, () => {
    run_with_slip()
    before = all_files()
    scenarios.write_file("font/classes/.DS_Store", "Bud1\n")
    expect run_command("--folder font").stderr.contains("--replace")
    expect_report(mend, mended_findings + [replaced])
    expect all_files().keys().sorted() == before.keys().sorted()
  })
}

test "my bold folder and my edit outlast a session of trials" with scenarios {
  with_font(font_with_newcomers, () => {
    bold_groups = groups_value(["public.kern1.A: A Aacute Agrave"])
    write_plist("bold/groups.plist", bold_groups)
    write_plist("bold/kerning.plist", kerning_value([
      "public.kern1.A / V / -60",
      "Aacute / V / 60",
    ]))
    expect_protected("bold", "groups.plist")
    expect_one_slip("bold", "Aacute V is 60, but 2 of 2 similar pairs are -60 (wrong sign?)")
    expect_gains("--folder font", 4, "Agrave, Aring, Atilde", wrote)

    refused = run_command("--folder font --kerning bold/kerning.plist --regroup --dry-run")
    expect refused.exit_code == 2 and refused.stdout == "" and refused.stderr.contains("--groups")

    scenarios.write_file("font/classes/.DS_Store", "Bud1\n")
    write_plist("trials/kerning.plist", kerning_value(["public.kern1.A Aring / V / -70"]))
    expect_gains("--folder font --kerning trials/kerning.plist --replace", 2, "Aring", replaced)

    write_plist("classes/kerning.plist", kerning_value([
      "public.kern1.A / V / -70",
      "Aring / V / -65",
    ]))
    expect_protected("classes", "kerning.plist")
    expect_one_slip(
      "classes",
      "Aring V is -65, but 2 of 2 similar pairs are -70 (nudged by accident?)",
    )
  })
}

fn expect_one_slip(folder: Str, slip: Str) {
  expect run_command("{read_result.replace("classes", folder)} --dry-run")
    == CommandResult { stdout: "{slipped_findings[..5].join("\n")}\n  {slip}\n" }
}

fn expect_gains(command: Str, pairs_read: Int, newcomers: Str, last_line: Str) {
  expect_report(command, [
    "Pairs read:     {pairs_read}",
    "Entries:        1, including 0 exceptions",
    "Left classes:   1, including 1 of yours",
    "  public.kern1.A gains {newcomers}",
    "Right classes:  0, including 0 of yours",
    "Possible slips: 0",
    last_line,
  ])
}

type Edit =
  | flip_bit(at: u16)
  | insert(at: u16, byte: u8)
  | delete(at: u16)
  | cut_off(at: u16)
  | append(byte: u8)
  | copy_from_other_result
  | copy_its_partner
  | remove_file

test "a result isn't replaced once either file has changed in any way" (
  is_groups: Bool,
  change: Edit,
) with scenarios {
  with_font(font_with_class, () => {
    run_with_slip()
    expect run_command("{change_both} --out other").exit_code == 0
    name = if is_groups { "groups.plist" } else { "kerning.plist" }
    partner = if is_groups { "kerning.plist" } else { "groups.plist" }
    var contents = copy all_files()["font/classes/{name}"]
    size = contents.size
    match change {
      :flip_bit(at) => contents[Int(at) % size] ^= 1
      :insert(at, byte) => contents.insert(Int(at) % size, byte)
      :delete(at) => _ = contents.remove(Int(at) % size)
      :cut_off(at) => contents.truncate(Int(at) % size)
      :append(byte) => contents.push(byte)
      :copy_from_other_result => contents = copy all_files()["font/other/{name}"]
      :copy_its_partner => contents = copy all_files()["font/classes/{partner}"]
      :remove_file => {}
    }

    scenarios.write_file("font/classes/{name}", contents)
    if change is :remove_file {
      scenarios.main_host().edit_disk(disk => { _ = disk.files.swap_remove("font/classes/{name}") })
    }

    expect_protected("classes", name)
  })
}

test "a result's kerning isn't read with the groups at the top unless I ask" with scenarios {
  with_font(font_with_newcomers, () => {
    expect run_command("--folder font").exit_code == 0
    before = all_files()
    expect run_command("--folder font --kerning classes/kerning.plist --out again")
      == CommandResult {
        exit_code: 2,
        stderr: "kernclass: classes/kerning.plist may go with classes/groups.plist: "
          + "choose its groups with --groups\n",
      }

    expect all_files() == before
  })
}

// Each call that Python makes for a file in `classes` finds the next of these folders there.
data WhileReplaced { folders: List<Text> }

fn WhileReplaced.redirect(edit self, name: Str) -> Text {
  file = name.strip_prefix("classes/") else return name
  "{@folders.remove(0)}/{file}"
}

WhileReplaced is Plists {
  fn read(edit self, folder: grants.Readable, name: Str) -> Plists.read {
    with Plists = FakePlists {} { Plists.read(folder, @redirect(name)) }
  }

  fn version(edit self, folder: grants.Readable, name: Str) -> Plists.version {
    with Plists = FakePlists {} { Plists.version(folder, @redirect(name)) }
  }

  fn to_xml(self, value: Value) -> Plists.to_xml { :ok(encoded(value)) }
}

// A scene has one program for all of its runs, and those that set it up need the ordinary fake. So
// the run that's being tested asks for this one, by a variable that lists its folders.
fn main_while_replaced() -> u8 {
  timeline = Env.get("TIMELINE") else return main_without_python()
  with Plists = WhileReplaced { folders: timeline.words().map(name => "{name}") } { main() }
}

// The results of its two kernings differ in both files, so that a mixture would show.
const font_with_two_kernings = TestFont {
  glyphs: "A Aacute Agrave V W",
  kerning: ["A Aacute Agrave / V W / -80"],
  other_kernings: [("looser.plist", ["A Aacute / V W / -80", "Agrave / V W / -40"])],
}

fn run_into(out: Str, kerning: Str) {
  expect run_command("--folder font --kerning {kerning} --out {out}").exit_code == 0
}

// The run has to come to one of those results again, or else stop because there were several.
fn check_reading(timeline: [Text]) {
  before = all_files()
  done = run_command("TIMELINE='{timeline.join(" ")}' {read_result} --out again")
  if done.exit_code == 0 {
    expect timeline.any(out => result_in(all_files(), out) == result_in(all_files(), "again"))
  } else {
    expect done.exit_code == 2 and done.stderr.contains("changed while it was being read")
    expect Set.of(timeline).size > 1 and all_files() == before
  }
}

test "a result that's replaced between its two files loses no kerning" with scenarios {
  with_font(font_with_two_kernings, main_while_replaced, () => {
    run_into("earlier", "looser.plist")
    run_into("new", "kerning.plist")
    check_reading(["earlier", "new", "new", "new"])
  })
}

test "a result that's replaced or put back at any moments while it's read loses no kerning"
    with scenarios {
  set_time_limit(120s)
  with_font(font_with_two_kernings, main_while_replaced, () => {
    run_into("first", each("kerning.plist", "looser.plist"))
    var timeline: List<Text> = ["first"], current: Text = "first", swapped_out: Text? = none
    for step in 1..=3 {
      if swapped_out is some(out) and each(false, true) {
        current = out
        swapped_out = none
      }

      if each(false, true) {
        swapped_out = current
        current = "result{step}"
        run_into(current, each("kerning.plist", "looser.plist"))
      }

      timeline.push(current)
    }

    check_reading(timeline)
  })
}

data ClosedPipe {}

ClosedPipe is Stdout {
  fn write(self, _data: [u8]) {}
  fn flush(self) -> Stdout.flush { :failed(:closed) }

  fn write_unbuffered(self, _data: [u8], _more_ms: Int) -> Stdout.write_unbuffered {
    :failed(:closed)
  }
}

// A scene has one program for all of its runs, and the one that sets it up has to print its report.
// So the run that's being tested asks for a closed pipe, by a variable.
fn main_with_pager() -> u8 {
  if Env.get("PAGER") != "quit" { return main_without_python() }
  with Stdout = ClosedPipe {} { main_without_python() }
}

// A shell that's inside the earlier result goes wherever that's moved, and has nowhere to save once
// it's removed.
fn folder_of_shell(earlier_files: [List<u8>?]) -> Text? {
  if result_in(all_files(), "classes") == earlier_files { return "font/classes" }
  folders = scenarios.main_host().edit_disk(disk => disk.folders.keys())
  folders.first_where(folder => folder.starts_with("font/.draft-"))
}

// This is more than a run makes, as the test checks.
const many_operations = 160

test "whatever I save in --out, at any moment, is there or in a place that's named" with scenarios {
  set_time_limit(120s)
  (is_first, is_report_lost, is_from_shell) = each(
    (true, false, false),
    (true, true, false),
    (false, false, false),
    (false, true, false),
    (false, false, true),
  )

  name = each("notes.txt", "groups.plist", "kerning.plist")
  operation = each(1..=many_operations)
  pager = if is_report_lost { "quit" } else { "reading" }
  with_font(font_with_two_kernings, main_with_pager, () => {
    if not is_first { run_into("classes", "kerning.plist") }
    earlier_files = result_in(all_files(), "classes")
    (done, was_saved) = sim.pause_at_file_operation(
      operation,
      1m,
      () => run_command("PAGER={pager} --folder font --kerning looser.plist --replace"),
      _ => {
        folder = if is_from_shell {
          folder_of_shell(earlier_files) else return false
        } else {
          "font/classes"
        }

        scenarios.write_file("{folder}/{name}", "mine")
        true
      },
    )

    if operation == many_operations {
      expect was_saved is none and (done.exit_code == 0) != is_report_lost
    }

    if was_saved != true { return }
    expect all_files().any((path, contents) => {
      place = path.cut_last('/').0
      contents == "mine".bytes and (place == "font/classes" or done.stderr.contains(place))
    })
  })
}
