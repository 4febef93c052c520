// What the tests in this folder share: the fonts, and ways to run main and look at its files.
import server/scenarios { CommandResult, run_command }
import ../fake_plists { FakePlists, encoded }
import ../helpers { groups_value, kerning_value, names }
import ../main { run_main }
import ../plists { Plists, Value }

pub fn main_without_python() -> u8 {
  with Plists = FakePlists {} { run_main() }
}

// The groups and kerning are lines such as helpers.tests reads.
pub data TestFont {
  glyphs: Text,
  groups: List<Str>? = none,  // With none, there's no groups.plist.
  kerning: List<Str>,
  other_kernings: List<(Str, List<Str>)> = [],  // each with the name of its file
}

// Runs the scene on a machine that has the font in the folder "font".
pub fn with_font(
  sample: TestFont,
  program: concurrent fn() -> u8 = main_without_python,
  scene: fn(),
) {
  var values: List<(Str, Value)> = [
    ("glyphs.plist", names(sample.glyphs)),
    ("kerning.plist", kerning_value(sample.kerning)),
  ]

  if sample.groups is some(lines) { values.push(("groups.plist", groups_value(lines))) }
  for (name, lines) in sample.other_kernings { values.push((name, kerning_value(lines))) }

  contents = values.map(((name, value)) => ("font/{name}", encoded(value)))
  files: List<(Str, [u8])> = contents.map(file => (file.0[..], file.1[..]))
  scenarios.run(program, autostart: false, files: files, scene)
}

pub fn write_plist(name: Str, value: Value) { scenarios.write_file("font/{name}", encoded(value)) }

pub const classless_font = TestFont {
  glyphs: "A Aacute Agrave V W",
  kerning: ["A Aacute Agrave / V W / -80", "Agrave / W / 80"],
}

// What it reports for that font.
pub const findings = """
  Pairs read:     6
  Entries:        2, including 1 exception
  Left classes:   1
  Right classes:  1
  Possible slips: 1
    Agrave W is 80, but 3 of 3 similar pairs are -80 (wrong sign?)

  """

pub const font_with_class = TestFont {
  glyphs: "A Aacute Agrave V",
  groups: ["public.kern1.A: A Aacute Agrave"],
  kerning: ["public.kern1.A / V / -80", "Aacute / V / 80"],
  other_kernings: [
    ("mended.plist", ["public.kern1.A / V / -80"]),
    ("other.plist", ["A V / A V / -10"]),
  ],
}

// What it reports for that font's kerning.plist, and then for its mended.plist.
pub const slipped_findings: List<Str> = [
  "Pairs read:     2",
  "Entries:        2, including 1 exception",
  "Left classes:   1, including 1 of yours",
  "Right classes:  0, including 0 of yours",
  "Possible slips: 1",
  "  Aacute V is 80, but 2 of 2 similar pairs are -80 (wrong sign?)",
]

pub const mended_findings: List<Str> = [
  "Pairs read:     1",
  "Entries:        1, including 0 exceptions",
  "Left classes:   1, including 1 of yours",
  "Right classes:  0, including 0 of yours",
  "Possible slips: 0",
]

// Leaves an earlier result, which has the slip, in font/classes.
pub fn run_with_slip() {
  expect_report("--folder font --replace", slipped_findings + [wrote])
}

// Three glyphs join its class, so its result's groups aren't those at the top.
pub const font_with_newcomers = TestFont {
  glyphs: "A Aacute Agrave Aring Atilde V",
  groups: ["public.kern1.A: A Aacute"],
  kerning: ["public.kern1.A Agrave Aring Atilde / V / -80"],
}

// The results of its two kernings differ in both files, so that a mixture would show.
pub const font_with_two_kernings = TestFont {
  glyphs: "A Aacute Agrave V W",
  kerning: ["A Aacute Agrave / V W / -80"],
  other_kernings: [("looser.plist", ["A Aacute / V W / -80", "Agrave / V W / -40"])],
}

pub const wrote = "Wrote groups.plist and kerning.plist in font/classes"
pub const replaced = "Replaced groups.plist and kerning.plist in font/classes"

pub const mend = "--folder font --kerning mended.plist --replace"

pub const read_result =
  "--folder font --kerning classes/kerning.plist --groups classes/groups.plist"

// Both of the new files differ from the earlier ones, so that a mixture would show.
pub const change_both = "--folder font --kerning other.plist --regroup --replace"

pub fn expect_report(command: Str, lines: [Str]) {
  expect run_command(command) == CommandResult { stdout: lines.join("\n") + "\n" }
}

// Leaves the result for that kerning file in font/`out`.
pub fn run_into(out: Str, kerning: Str) {
  expect run_command("--folder font --kerning {kerning} --out {out}").exit_code == 0
}

pub fn all_files() -> Map<Text, List<u8>> { scenarios.main_host().edit_disk(disk => disk.files) }

pub fn has_output() -> Bool {
  scenarios.read_file_bytes("font/classes/kerning.plist") is not none
}
