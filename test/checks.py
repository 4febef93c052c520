"""Helpers for the scripts, which run the built program with the real plistlib."""
import os
import plistlib
import subprocess
import sys
from pathlib import Path

sys.dont_write_bytecode = True
sys.path.insert(0, str(Path(__file__).resolve().parent.parent / "sample"))
from make_font import SLIPS, make_font, save


def run(folder, *options, exit_code=0):
    done = subprocess.run([os.environ["PROGRAM"], "--folder", folder, *options], capture_output=True, text=True)
    assert done.returncode == exit_code, done
    return done


def check_output(folder, glyphs, pairs):
    """Looks up every pair as the UFO 3 specification says to, and returns the number of entries."""
    groups = plistlib.loads(Path(folder, "classes/groups.plist").read_bytes())
    kerning = plistlib.loads(Path(folder, "classes/kerning.plist").read_bytes())

    def keys_by_glyph(prefix):
        keys = {glyph: [glyph] for glyph in glyphs}
        for name, members in groups.items():
            if name.startswith(prefix):
                for glyph in members:
                    keys[glyph].append(name)
                    assert len(keys[glyph]) == 2, f"{glyph} is in two classes"
        return keys

    firsts, seconds = keys_by_glyph("public.kern1."), keys_by_glyph("public.kern2.")
    for left in glyphs:
        rows = [kerning[key] for key in firsts[left] if key in kerning]
        for right in glyphs:
            found = next((row[key] for row in rows for key in seconds[right] if key in row), 0)
            assert found == pairs.get((left, right), 0), (left, right, found)
    return sum(len(row) for row in kerning.values())
