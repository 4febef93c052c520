"""Checks a written result by the rules alone. This shares no code with the program, so that they can't share a mistake."""
from collections import Counter

from harness import LEFT, RIGHT, load


def flatten(groups, entries):
    """Returns the spacing of each pair that an entry reaches. The more specific entries overwrite the others."""

    def glyphs_of(key):
        return groups[key] if key.startswith((LEFT, RIGHT)) else [key]

    pairs = {}
    for first, second in sorted(entries, key=lambda keys: (not keys[0].startswith(LEFT), not keys[1].startswith(RIGHT))):
        pairs.update({(left, right): entries[first, second] for left in glyphs_of(first) for right in glyphs_of(second)})
    return pairs


def check_output(folder, glyphs, pairs, given={}, out="classes"):
    """Looks up every pair as the UFO 3 specification says to, checks the classes, and returns the number of entries."""
    groups = load(folder, f"{out}/groups.plist")
    kerning = load(folder, f"{out}/kerning.plist")

    def keys_by_glyph(prefix):
        keys = {glyph: [glyph] for glyph in glyphs}
        for name, members in groups.items():
            if name.startswith(prefix):
                for glyph in members:
                    keys[glyph].append(name)
                    assert len(keys[glyph]) == 2, f"{glyph} is in two classes"
        return keys

    firsts, seconds = keys_by_glyph(LEFT), keys_by_glyph(RIGHT)
    for left in glyphs:
        rows = [kerning[key] for key in firsts[left] if key in kerning]
        for right in glyphs:
            found = next((row[key] for row in rows for key in seconds[right] if key in row), 0)
            assert found == pairs.get((left, right), 0), (left, right, found)

    entries = {(first, second) for first, row in kerning.items() for second in row}
    check_no_crossing(entries, firsts, seconds)
    check_groups_are_kept(given, groups)
    flipped = {(right, left): units for (left, right), units in pairs.items()}
    formed = {name: members for name, members in groups.items() if name not in given}
    for side in (LEFT, entries, pairs, seconds), (RIGHT, {entry[::-1] for entry in entries}, flipped, firsts):
        check_classes_shorten(formed, *side)
        check_given_classes(given, groups, *side)
    return len(entries)


def check_groups_are_kept(given, groups):
    assert all(name in given or name.startswith((LEFT, RIGHT)) for name in groups)
    for name, members in given.items():
        if name.startswith((LEFT, RIGHT)):
            members = list(dict.fromkeys(members)) + sorted(set(groups[name]) - set(members))
        assert groups[name] == members, name


def check_no_crossing(entries, firsts, seconds):
    """No two classes have both a left glyph's exception and a right glyph's."""
    by_rows = {(firsts[left][-1], right) for left, right in entries if len(firsts.get(left, [])) == 2 and right not in seconds}
    by_columns = {(left, seconds[right][-1]) for left, right in entries if len(seconds.get(right, [])) == 2 and left not in firsts}
    assert not by_rows & by_columns, by_rows & by_columns


def check_classes_shorten(groups, prefix, entries, pairs, other_keys):
    """Each class on the first side takes fewer entries than its glyphs could by themselves."""
    others = {}
    for glyph, keys in other_keys.items():
        others.setdefault(keys[-1], []).append(glyph)

    def fewest_entries(glyph, other_glyphs):
        counts = Counter(pairs.get((glyph, other), 0) for other in other_glyphs)
        return min(len(other_glyphs) - count + (usual != 0) for usual, count in [*counts.items(), (0, counts[0])])

    entry_counts = Counter(first for first, _ in entries)
    for name, members in groups.items():
        if name.startswith(prefix):
            alone = sum(fewest_entries(glyph, other_glyphs) for glyph in members for other_glyphs in others.values())
            assert sum(entry_counts[key] for key in [name, *members]) < alone, f"{name} doesn't shorten the table"


def check_given_classes(given, groups, prefix, entries, pairs, other_keys):
    """Checks who has joined the given classes on the first side, and the entries of those with one glyph or none."""
    classes = {name: set(members) for name, members in given.items() if name.startswith(prefix)}
    if not classes:
        return

    others, rows = {}, {glyph: {} for glyph in other_keys}
    for glyph, keys in other_keys.items():
        others.setdefault(keys[-1], []).append(glyph)
    for (glyph, other), units in pairs.items():
        if units != 0:
            rows[glyph][other] = units

    def length(glyphs):
        return sum(fewest_in_block([[rows[glyph].get(other, 0) for other in group] for glyph in glyphs]) for group in others.values())

    entry_counts = Counter(first for first, _ in entries)
    outside = set(rows).difference(*(groups[name] for name in classes))
    for name, members in classes.items():
        written = groups[name]
        if not members:
            assert not written and entry_counts[name] == 0, f"{name} isn't empty"
        if len(written) == 1:
            assert entry_counts[written[0]] == 0, f"{name} has exceptions"
        for glyph in set(written) - members:
            without = length([other for other in written if other != glyph]) + length([glyph])
            assert sum(entry_counts[key] for key in [name, *written]) < without, f"{glyph} saves nothing in {name}"
        for glyph in outside:
            is_twin = members and rows[glyph] and all(rows[glyph] == rows[member] for member in members)
            assert not is_twin, f"{glyph} is spaced like {name}"


def fewest_in_block(rows):
    """Tries each spacing for the whole block, with exceptions for whole rows or else for whole columns."""

    def fewest_in_line(line, base):
        return min(len(line) - line.count(own) + (own != base) for own in {base, *line})

    bases = {0}.union(*rows)
    return min((base != 0) + sum(fewest_in_line(line, base) for line in lines) for lines in [rows, list(zip(*rows))] for base in bases)
