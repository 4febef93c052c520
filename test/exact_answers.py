#!/usr/bin/env python3
"""Pins the whole answer for some small fonts: the report, the messages, and each byte written, marks included."""
import plistlib
import shutil
from pathlib import Path

from harness import LEFT, PROJECT, RIGHT, load_entries, run, run_tests, save, save_classes, snapshot

RESULTS = PROJECT / "testdata" / "results"
CAPITAL_AS = ["A", "Aacute", "Agrave"]


def check_run(folder, *options, report, result=None):
    """`result` names the files in testdata/results that it must write. Nothing else may change."""
    expected = snapshot(folder)
    if result:
        expected[Path("classes")] = False
        expected |= {"classes" / path: contents for path, contents in snapshot(RESULTS / result).items()}

    done = run(folder, *options)
    assert (done.stdout, done.stderr) == ("".join(f"{line}\n" for line in report), ""), done
    assert snapshot(folder) == expected


def check_refusal(folder, *options, exit_code, message):
    before = snapshot(folder)
    done = run(folder, *options, exit_code=exit_code)
    assert (done.stdout, done.stderr) == ("", f"kernclass: {message}\n"), done
    assert snapshot(folder) == before


def save_with_row(folder, cells):
    """Saves a font whose kerning for A is this XML, which plistlib may not be able to write."""
    save(folder, ["A", "V"], {})
    Path(folder, "kerning.plist").write_text(
        f'<?xml version="1.0" encoding="UTF-8"?>\n<plist version="1.0"><dict><key>A</key><dict>{cells}</dict></dict></plist>\n'
    )


def test_ufo_with_a_slip():
    save("My.ufo", [], {(left, right): -80 for left in CAPITAL_AS for right in "VWY"} | {("Aacute", "W"): -8})
    Path("My.ufo/glyphs.plist").unlink()
    Path("My.ufo/glyphs").mkdir()
    contents = {name: f"{name[0]}_{name[1:]}.glif" for name in [*CAPITAL_AS, *"VWY"]}
    Path("My.ufo/glyphs/contents.plist").write_bytes(plistlib.dumps(contents))
    check_run("My.ufo", "--glyphs", "glyphs/contents.plist", result="ufo", report=[
        "Pairs read:     9",
        "Entries:        2, including 1 exception",
        "Left classes:   1",
        "Right classes:  1",
        "Possible slips: 1",
        "  Aacute W is -8, but 4 of 4 similar pairs are -80 (a digit too many or too few?)",
        "Wrote groups.plist and kerning.plist in My.ufo/classes",
    ])


def test_dry_run_with_three_kinds_of_slip():
    lefts, rights = ["T", "Tbar", "Tcaron"], ["o", "oacute", "ograve"]
    pairs = {(left, right): -60 for left in lefts for right in rights if (left, right) != ("Tbar", "oacute")}
    pairs |= {("T", "period"): -30, ("Tbar", "period"): -100, ("Tcaron", "period"): -100, ("Tcaron", "H"): -25}
    save_classes("dry", ["H", *lefts, *rights, "period"], {f"{LEFT}T": lefts, f"{RIGHT}o": rights}, pairs)
    check_run("dry", "--dry-run", report=[
        "Pairs read:     12",
        "Entries:        5, including 3 exceptions",
        "Left classes:   1, including 1 of yours",
        "Right classes:  1, including 1 of yours",
        "Possible slips: 3",
        "  Tbar oacute is 0, but 4 of 4 similar pairs are -60 (forgotten?)",
        "  Tcaron H is -25, but 2 of 2 similar pairs are 0 (wrong glyph?)",
        "  T period is -30, but 2 of 2 similar pairs are -100 (on purpose?)",
    ])


def test_fractions_and_a_zero():
    pairs = {("A", "V"): -80, ("Aacute", "V"): -80.0, ("Agrave", "V"): -80, ("H", "H"): 0}
    pairs |= {("A", "W"): -20.5, ("Aacute", "W"): -20.5, ("Agrave", "W"): -20.25}
    save("fractions", [*CAPITAL_AS, *"HVW"], pairs)
    check_run("fractions", result="fractions", report=[
        "Pairs read:     7",
        "Entries:        3, including 1 exception",
        "Left classes:   1",
        "Right classes:  0",
        "Possible slips: 1",
        "  Agrave W is -20.25, but 2 of 2 similar pairs are -20.5 (nudged by accident?)",
        "Wrote groups.plist and kerning.plist in fractions/classes",
    ])
    written = load_entries("fractions", "classes/kerning.plist")
    assert written == {(f"{LEFT}A", "V"): -80, (f"{LEFT}A", "W"): -20.5, ("Agrave", "W"): -20.25}


def test_result_of_an_earlier_version_is_replaced():
    save("again", [*CAPITAL_AS, "V"], {(left, "V"): -70 for left in CAPITAL_AS})
    Path("again/classes").mkdir()
    for file in (RESULTS / "before_replacing").iterdir():
        shutil.copyfile(file, Path("again/classes", file.name))
    check_run("again", "--replace", result="replaced", report=[
        "Pairs read:     3",
        "Entries:        1, including 0 exceptions",
        "Left classes:   1",
        "Right classes:  0",
        "Possible slips: 0",
        "Replaced groups.plist and kerning.plist in again/classes",
    ])


def test_repeated_pair():
    save_with_row("repeated", "<key>V</key><integer>-80</integer><key>V</key><integer>-8</integer>")
    check_refusal("repeated", exit_code=1, message="kerning.plist: A, key 2: V is listed more than once")


def test_minus_outside_its_number():
    save_with_row("minus", "<key>V</key>-<integer>80</integer>")
    check_refusal("minus", exit_code=2, message="kerning.plist: ValueError: unexpected text '-' at line 2")


def test_class_on_the_wrong_side():
    save_classes("side", ["A", "Aacute", "V"], {f"{LEFT}A": ["A", "Aacute"]}, {("V", f"{LEFT}A"): -80})
    check_refusal("side", exit_code=1, message=f"kerning.plist: V, key 1: {LEFT}A is a class for the other side of a pair")


def test_kerning_outside_the_folder():
    save("inside", ["A", "V"], {("A", "V"): -80})
    Path("other.plist").write_bytes(plistlib.dumps({"A": {"V": -70}}))
    check_refusal("inside", "--kerning", "../other.plist", exit_code=2, message="--kerning: must be a path inside FOLDER (see --help)")


run_tests(globals())
