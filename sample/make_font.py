"""Makes up a hand-kerned font: python3 sample/make_font.py FOLDER

Its letters are kerned by the shapes of their sides, with a few deliberate exceptions and a few slips.
"""
import plistlib
import random
import sys
from pathlib import Path

ACCENTS = {
    "A": "acute breve circumflex dieresis grave macron ogonek ring tilde",
    "C": "acute caron cedilla circumflex dotaccent",
    "D": "caron croat",
    "E": "acute caron circumflex dieresis dotaccent grave macron ogonek",
    "G": "breve circumflex dotaccent",
    "I": "acute circumflex dieresis grave macron",
    "L": "acute caron slash",
    "N": "acute caron tilde",
    "O": "acute circumflex dieresis grave macron slash tilde",
    "R": "acute caron",
    "S": "acute caron cedilla",
    "T": "bar caron cedilla",
    "U": "acute circumflex dieresis grave macron ring",
    "W": "acute circumflex dieresis grave",
    "Y": "acute circumflex dieresis grave",
    "Z": "acute caron dotaccent",
}

# The glyphs in each word look the same on the side that faces the other glyph of the pair.
LEFT_SHAPES = "A B C DOQ E F G HIMN JU K L P R S T V W X Y Z a beop c dl f g hmn ij k qu r s t vy w x z .,"
RIGHT_SHAPES = "A BDEFHIKLMNPR CGOQ J S T U V W X Y Z a bhkl cdeoq f g ij mnpr s t u vy w x z .,"
PUNCTUATION = {".": "period", ",": "comma"}

# Each replaces the pair's usual spacing. None leaves the pair out.
SLIPS = {
    ("Aacute", "V"): 80,
    ("Tcaron", "oacute"): -9,
    ("Lslash", "Ygrave"): None,
    ("Wgrave", "aring"): -51,
    ("Ntilde", "Ecaron"): -25,
}
FIXED = [("A", "V", -80), ("T", "cdeoq", -90), ("T", "a", -85), ("L", "Y", -110), ("W", "a", -50)]


def cousins(shape):
    """Returns the glyphs for these characters, with all their accented forms."""
    glyphs = []
    for character in shape:
        accents = ACCENTS.get(character.upper(), "").split()
        glyphs += [PUNCTUATION.get(character, character)] + [character + accent for accent in accents]
    return glyphs


def make_font():
    """Returns the glyph names, and the spacing of each kerned pair."""
    chance = random.Random(1)
    by_shape = {}
    for left in LEFT_SHAPES.split():
        for right in RIGHT_SHAPES.split():
            is_straight = left == "HIMN" and right == "BDEFHIKLMNPR"
            if chance.random() < 0.35 and not is_straight:
                by_shape[left, right] = -5 * (1 + int(chance.random() * 14))
    by_shape.update({(left, right): units for left, right, units in FIXED})

    pairs = {}
    for (left, right), units in by_shape.items():
        pairs.update({(first, second): units for first in cousins(left) for second in cousins(right)})

    # These are deliberate: a wide accent can't tuck under the arm of a T.
    for first in cousins("T"):
        pairs.update({(first, second): -40 for second in ["adieresis", "atilde", "odieresis", "otilde"]})

    pairs.update(SLIPS)
    glyphs = [".notdef", "space"] + cousins(LEFT_SHAPES.replace(" ", ""))
    return glyphs, {pair: units for pair, units in pairs.items() if units is not None}


def save(folder, glyphs, pairs, fmt=plistlib.FMT_XML):
    kerning = {}
    for (left, right), units in pairs.items():
        kerning.setdefault(left, {})[right] = units

    folder = Path(folder)
    folder.mkdir(parents=True)
    (folder / "glyphs.plist").write_bytes(plistlib.dumps(glyphs, fmt=fmt))
    (folder / "kerning.plist").write_bytes(plistlib.dumps(kerning, fmt=fmt))


if __name__ == "__main__":
    if len(sys.argv) != 2:
        sys.exit(__doc__)
    save(sys.argv[1], *make_font())
