#!/usr/bin/env python3
"""Makes each small edit to a kerning file. It must then be read as all that it says, or else be refused."""
import re
from concurrent.futures import ThreadPoolExecutor
from pathlib import Path

from checks import check_output
from harness import run, save

# With a DOCTYPE, an XML parser takes an unknown entity for one that's defined elsewhere.
HEAD = """<?xml version="1.0" encoding="UTF-8"?>
<!DOCTYPE plist PUBLIC "-//Apple//DTD PLIST 1.0//EN" "http://www.apple.com/DTDs/PropertyList-1.0.dtd">
"""
GLYPHS = ["A", "T", "V", "W"]
PIECES = """
    <plist> <dict>
      <key> A </key> <dict> <key> V </key> <integer> -8 0 </integer> <key> W </key> <real> 7 .5 </real> </dict>
    </dict> </plist>
""".split()
INSERTIONS = [
    "\n", "<!-- a comment -->", "&#45;", "-", "T", "&minus;", "<b/>", "<key/>", "<key>T</key>", "<dict/>", "<array/>",
    "<plist/>", "<true/>", "<string>T</string>", "<integer>5</integer>", "<key>T</key><integer>5</integer>",
    "<key>T</key><dict/>", "<Key>T</Key><Integer>5</Integer>",
]
WRAPPERS = ["b", "plist", "array", "string"]


def edited_files():
    for start in range(len(PIECES) + 1):
        for insertion in INSERTIONS:
            yield [*PIECES[:start], insertion, *PIECES[start:]]
        for end in element_ends(start):
            yield PIECES[:start] + PIECES[end:]
            yield PIECES[:end] + PIECES[start:]
            yield PIECES[:start] + PIECES[start + 1 : end - 1] + PIECES[end:]
            for tag in WRAPPERS:
                yield [*PIECES[:start], f"<{tag}>", *PIECES[start:end], f"</{tag}>", *PIECES[end:]]


def element_ends(start):
    """The places where a run of whole elements and text that begins at `start` can end."""
    depth = 0
    for end, piece in enumerate(PIECES[start:], start + 1):
        depth += -1 if piece.startswith("</") else piece.startswith("<")
        if depth < 0:
            return
        if depth == 0:
            yield end


# What a kerning file says, by patterns that have to match every character. They share nothing with plistlib.
KEY = rf"<key>({'|'.join(GLYPHS)})</key>\s*"
CELL = rf"{KEY}(?:<integer>\s*(-?\d+)\s*</integer>|<real>\s*(-?(?:\d+|\d*\.\d+))\s*</real>)\s*"
ROW = rf"{KEY}<dict>\s*((?:{CELL})*)</dict>\s*"
ROWS = rf"\s*<dict>\s*(?:{ROW})*</dict>\s*"


def pairs_in(xml):
    """Returns None unless it's a valid kerning file."""
    xml = re.sub("<!--.*?-->", "", xml).replace("<dict/>", "<dict></dict>")
    xml = re.sub("(<integer>|<real>)&#45;", r"\1-", xml)
    if not re.fullmatch(rf"\s*<plist>{ROWS}</plist>\s*|{ROWS}", xml):
        return None

    rows = [(left, re.findall(CELL, cells)) for left, cells, *_ in re.findall(ROW, xml)]
    if any(len({entry[0] for entry in entries}) < len(entries) for entries in [rows, *(cells for _, cells in rows)]):
        return None
    return {(left, right): float(whole or real) for left, cells in rows for right, whole, real in cells}


def try_file(number, xml):
    """Returns what went wrong, if anything."""
    folder = f"font{number}"
    save(folder, GLYPHS, {})
    Path(folder, "kerning.plist").write_text(HEAD + xml)
    done = run(folder, exit_code=None)
    pairs = pairs_in(xml)
    if pairs is None:
        is_refused = done.returncode in (1, 2) and done.stderr.startswith("kernclass: kerning.plist: ")
        return None if is_refused and not Path(folder, "classes").exists() else f"not refused: {xml!r}"
    if done.returncode != 0:
        return f"refused: {xml!r}: {done.stderr}"
    check_output(folder, GLYPHS, pairs)


files = sorted({"".join(pieces) for pieces in edited_files()})
assert sum(pairs_in(xml) is not None for xml in files) > 50
with ThreadPoolExecutor(4) as pool:
    faults = [fault for fault in pool.map(try_file, range(len(files)), files) if fault]
assert not faults, f"{len(faults)} of {len(files)} files went wrong, such as:\n" + "\n".join(faults[:5])
