"""Helpers for the scripts, which run the built program with the real plistlib."""
import os
import plistlib
import subprocess
import sys
from collections import Counter
from pathlib import Path

sys.dont_write_bytecode = True
sys.path.insert(0, str(Path(__file__).resolve().parent.parent / "sample"))
from make_font import SLIPS, make_font, save


def run(folder, *options, exit_code=0):
    done = subprocess.run([os.environ["PROGRAM"], "--folder", folder, *options], capture_output=True, text=True)
    assert done.returncode == exit_code, done
    return done


def check_output(folder, glyphs, pairs):
    """Looks up every pair as the UFO 3 specification says to, checks the classes, and returns the number of entries."""
    groups = plistlib.loads(Path(folder, "classes/groups.plist").read_bytes())
    kerning = plistlib.loads(Path(folder, "classes/kerning.plist").read_bytes())

    def keys_by_glyph(prefix):
        keys = {glyph: [glyph] for glyph in glyphs}
        for name, members in groups.items():
            if name.startswith(prefix):
                for glyph in members:
                    keys[glyph].append(name)
                    assert len(keys[glyph]) == 2, f"{glyph} is in two classes"
        return keys

    firsts, seconds = keys_by_glyph("public.kern1."), keys_by_glyph("public.kern2.")
    for left in glyphs:
        rows = [kerning[key] for key in firsts[left] if key in kerning]
        for right in glyphs:
            found = next((row[key] for row in rows for key in seconds[right] if key in row), 0)
            assert found == pairs.get((left, right), 0), (left, right, found)

    entries = {(first, second) for first, row in kerning.items() for second in row}
    check_no_crossing(entries, firsts, seconds)
    check_classes_shorten(groups, "public.kern1.", entries, pairs, seconds)
    flipped = {(right, left): units for (left, right), units in pairs.items()}
    check_classes_shorten(groups, "public.kern2.", {entry[::-1] for entry in entries}, flipped, firsts)
    return len(entries)


def check_no_crossing(entries, firsts, seconds):
    """No two classes have both a left glyph's exception and a right glyph's."""
    by_rows = {(firsts[left][-1], right) for left, right in entries if len(firsts.get(left, [])) == 2 and right not in seconds}
    by_columns = {(left, seconds[right][-1]) for left, right in entries if len(seconds.get(right, [])) == 2 and left not in firsts}
    assert not by_rows & by_columns, by_rows & by_columns


def check_classes_shorten(groups, prefix, entries, pairs, other_keys):
    """Each class on the first side takes fewer entries than its glyphs could by themselves."""
    others = {}
    for glyph, keys in other_keys.items():
        others.setdefault(keys[-1], []).append(glyph)

    def fewest_entries(glyph, other_glyphs):
        counts = Counter(pairs.get((glyph, other), 0) for other in other_glyphs)
        return min(len(other_glyphs) - count + (usual != 0) for usual, count in [*counts.items(), (0, counts[0])])

    entry_counts = Counter(first for first, _ in entries)
    for name, members in groups.items():
        if name.startswith(prefix):
            alone = sum(fewest_entries(glyph, other_glyphs) for glyph in members for other_glyphs in others.values())
            assert sum(entry_counts[key] for key in [name, *members]) < alone, f"{name} doesn't shorten the table"
