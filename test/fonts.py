#!/usr/bin/env python3
"""Condenses the sample font and some awkward ones, and checks what's written."""
import os
import plistlib
import random
from pathlib import Path

from checks import check_output
from harness import SLIPS, make_font, run, run_tests, save, save_classes, snapshot

glyphs, pairs = make_font()


def test_sample_font():
    save("sample", glyphs, pairs)
    before = Path("sample/kerning.plist").read_bytes()
    report = run("sample").stdout
    assert check_output("sample", glyphs, pairs) == 352
    assert {tuple(line.split()[:2]) for line in report.splitlines() if line.startswith("  ")} == set(SLIPS)
    assert "already exists" in run("sample", exit_code=2).stderr
    assert Path("sample/kerning.plist").read_bytes() == before
    assert sorted(os.listdir("sample")) == ["classes", "glyphs.plist", "kerning.plist"]


def test_awkward_names_and_numbers():
    names = ["é", "𝔸", " a ", "<&>", "@A", "A", "public.kern1"]
    numbers = [0.1, -80.0, 5e-324, 1e300, 2**53 + 1, -(2**63), 2.0**63]
    awkward = {(left, right): number for left in names[:4] for right, number in zip(names, numbers)}
    for fmt in plistlib.FMT_XML, plistlib.FMT_BINARY:
        save(fmt.name, names, awkward, fmt)
        run(fmt.name)
        assert check_output(fmt.name, names, awkward) == len(numbers)


def test_noisy_fonts():
    """Their classes are close to breaking even, and their exceptions run along both rows and columns."""
    for seed in range(20):
        chance = random.Random(seed)
        families = {f"g{number}": chance.randrange(12) for number in range(60)}
        usual = {(left, right): chance.choice([0, 0, -10, -20.5]) for left in range(12) for right in range(12)}
        odd_rows = {(glyph, chance.randrange(12)): -30 for glyph in families}
        odd_columns = {(chance.randrange(12), glyph): -40 for glyph in families}
        noisy = {}
        for left, row in families.items():
            for right, column in families.items():
                units = odd_rows.get((left, column)) or odd_columns.get((row, right)) or usual[row, column]
                if chance.random() < seed / 80:
                    units = chance.choice([0, -10, 10])
                if units != 0:
                    noisy[left, right] = units

        save(f"noisy{seed}", list(families), noisy)
        run(f"noisy{seed}")
        assert check_output(f"noisy{seed}", families, noisy) <= len(noisy)


def test_no_kerning():
    save("empty", ["A"], {})
    run("empty")
    assert check_output("empty", ["A"], {}) == 0


def test_glyph_list_of_a_ufo():
    save("font.ufo", [], pairs)
    os.mkdir("font.ufo/glyphs")
    Path("font.ufo/glyphs/contents.plist").write_bytes(plistlib.dumps({name: f"{name}.glif" for name in glyphs}))
    run("font.ufo", "--glyphs", "glyphs/contents.plist")
    check_output("font.ufo", glyphs, pairs)


def test_missing_glyph():
    save("missing", glyphs, {**pairs, ("A", "Vee"): -80})
    assert run("missing", exit_code=1).stderr == "kernclass: kerning.plist: Vee isn't in the glyph list (1 pair)\n"
    assert sorted(os.listdir("missing")) == ["glyphs.plist", "kerning.plist"]


def test_mistyped_folder():
    assert "No such file" in run("mistyped", exit_code=2).stderr
    assert not os.path.lexists("mistyped")


def test_file_that_contains_itself():
    save("cycle", ["A"], {})
    cycle = {}
    cycle["A"] = cycle
    Path("cycle/kerning.plist").write_bytes(plistlib.dumps(cycle, fmt=plistlib.FMT_BINARY))
    assert "A A: expected a number, but found a dictionary" in run("cycle", exit_code=1).stderr


def test_name_that_xml_cannot_hold():
    save("unwritable", ["A\uffff"], {("A\uffff", "A\uffff"): -80}, plistlib.FMT_BINARY)
    assert "couldn't write" in run("unwritable", exit_code=3).stderr
    assert sorted(os.listdir("unwritable")) == ["glyphs.plist", "kerning.plist"]


def test_python_cannot_leave_the_folder():
    save("outside", ["A"], {})
    save("inside", ["A"], {})
    os.symlink("../outside/kerning.plist", "inside/link.plist")
    assert "Permission denied" in run("inside", "--kerning", "link.plist", exit_code=2).stderr


def test_groups_that_cannot_be_read_are_not_taken_to_be_absent():
    save("elsewhere", ["A"], {})
    for folder, target in ("escaping", "../elsewhere/kerning.plist"), ("dangling", "nowhere"):
        save(folder, ["A"], {})
        assert "absent.plist" in run(folder, "--groups", "absent.plist", exit_code=2).stderr
        os.symlink(target, f"{folder}/groups.plist")
        assert "groups.plist" in run(folder, exit_code=2).stderr
        assert not os.path.exists(f"{folder}/classes")


def test_awkward_group_names():
    groups = {"": ["A", "A"], " <é&> ": [], "A": ["V"], "public.kern1.": ["A"], "public.kern2.two\nlines": ["V"]}
    awkward = {("A", "V"): -80, ("A", "W"): -80}
    save_classes("names", ["A", "V", "W"], groups, awkward)
    assert "  public.kern2.two\ufffdlines gains W\n" in run("names").stdout
    assert check_output("names", ["A", "V", "W"], awkward, groups) == 1


def test_written_files_have_the_usual_modes():
    save("modes", glyphs, pairs)
    run("modes")
    assert os.stat("modes/classes").st_mode == os.stat("modes").st_mode
    assert os.stat("modes/classes/kerning.plist").st_mode == os.stat("modes/kerning.plist").st_mode


def test_own_files_are_never_changed():
    save("own", glyphs, pairs)
    os.mkdir("own/empty")
    os.symlink("empty", "own/link")
    os.symlink("nowhere", "own/dangling")

    before = snapshot("own", with_stamps=True)
    run("own", "--dry-run")
    for taken in "kerning.plist", "glyphs.plist", "empty", "link", "dangling":
        assert "already exists" in run("own", "--out", taken, exit_code=2).stderr
        assert snapshot("own", with_stamps=True) == before

    run("own")
    assert {path: state for path, state in snapshot("own", with_stamps=True).items() if "classes" not in path.parts} == before


run_tests(globals())
