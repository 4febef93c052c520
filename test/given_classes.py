#!/usr/bin/env python3
"""Builds on the classes of made-up fonts, and checks the files and the report by the rules alone."""
import random
from collections import Counter
from concurrent.futures import ThreadPoolExecutor
from pathlib import Path

from checks import check_output, flatten
from harness import LEFT, RIGHT, load, run, save, save_classes


def random_font_with_groups(chance):
    """Its glyphs follow a few patterns, which its classes follow more or less. Some names clash."""
    glyphs = [f"g{number}" for number in range(chance.randint(2, 24))] + ["g0_2"]
    noise = chance.choice([0, 0.03, 0.1, 0.4])
    groups = {"others": chance.choices(glyphs, k=4), "g1": []}
    patterns, keys = {}, {}
    for prefix in LEFT, RIGHT:
        pattern = patterns[prefix] = {glyph: chance.randrange(5) for glyph in glyphs}
        for number in chance.sample(range(6), chance.randrange(6)):
            groups[f"{prefix}g{number}"] = []
        for glyph in chance.sample(glyphs, len(glyphs) // 2):
            name = f"{prefix}g{chance.randrange(5) if chance.random() < noise else pattern[glyph]}"
            if name in groups:
                groups[name] += [glyph] * chance.choice([1, 1, 2])
        keys[prefix] = glyphs + [name for name in groups if name.startswith(prefix)]

    usual = {(left, right): chance.choice([0, 0, -10, -20.5, 30]) for left in range(5) for right in range(5)}
    forgotten = chance.choice(glyphs)
    entries = {}
    for left in keys[LEFT]:
        for right in keys[RIGHT]:
            if chance.random() < noise:
                entries[left, right] = chance.choice([0, -10, 10])
            elif left in glyphs and right in glyphs and forgotten not in (left, right):
                if units := usual[patterns[LEFT][left], patterns[RIGHT][right]]:
                    entries[left, right] = units
    return glyphs, groups, entries


def expected_lines(given, written, pairs):
    """Returns the report's lines about classes, and those about unkerned glyphs."""
    class_lines, slip_lines = [], []
    for at, (prefix, heading, side) in enumerate([(LEFT, "Left classes:  ", "left"), (RIGHT, "Right classes: ", "right")]):
        names = sorted(name for name in written if name.startswith(prefix))
        class_lines.append(f"{heading} {len(names)}")
        if any(name.startswith((LEFT, RIGHT)) for name in given):
            class_lines[-1] += f", including {sum(name in given for name in names)} of yours"
            for name in names:
                if added := sorted(set(written[name]) - set(given.get(name, []))):
                    class_lines.append(f"  {name} {'gains' if name in given else 'is new:'} {', '.join(added)}")

        kerned = {pair[at] for pair, units in pairs.items() if units != 0}
        for glyph, name in sorted({(glyph, name) for name in names for glyph in given.get(name, [])}):
            count, size = len(kerned.intersection(written[name])), len(written[name])
            if glyph not in kerned and count >= size / 2:
                slip_lines.append(f"  {glyph} isn't kerned on the {side}, unlike {count} of the {size} in {name} (forgotten?)")
    return class_lines, slip_lines


def odd_pairs(written, kerning, pairs):
    """Yields each pair that has an entry to itself, and a spacing that makes it a slip."""

    def classmates(prefix, glyph):
        return [other for name, members in written.items() if name.startswith(prefix) and glyph in members for other in members if other != glyph]

    for first, row in kerning.items():
        for second in row:
            match [written[key] if key.startswith((LEFT, RIGHT)) else [key] for key in (first, second)]:
                case [[left], [right]]:
                    similar = [(other, right) for other in classmates(LEFT, left)] + [(left, other) for other in classmates(RIGHT, right)]
                    counts = Counter(pairs.get(pair, 0) for pair in similar)
                    if row[second] not in counts and any(count >= 2 and count > len(similar) / 2 for count in counts.values()):
                        yield left, right


def try_font(seed):
    """Returns the report."""
    glyphs, groups, entries = random_font_with_groups(random.Random(seed))
    pairs = flatten(groups, entries)
    folder = f"font{seed}"
    save_classes(folder, glyphs, groups, entries)
    report = run(folder).stdout
    length = check_output(folder, glyphs, pairs, groups)

    written = load(folder, "classes/groups.plist")
    class_lines, slip_lines = expected_lines(groups, written, pairs)
    assert report.startswith(f"Pairs read:     {len(entries)}\nEntries:        {length}, "), folder
    assert "\n".join(["", *class_lines, "Possible slips: "]) in report, folder
    assert [line for line in report.splitlines() if "isn't kerned" in line] == slip_lines, folder
    assert sorted(tuple(line.split()[:2]) for line in report.splitlines() if "similar pairs" in line) == sorted(
        (left, right)
        for left, right in odd_pairs(written, load(folder, "classes/kerning.plist"), pairs)
        if f"  {left} isn't kerned on the left" not in report and f"  {right} isn't kerned on the right" not in report
    ), folder

    run(folder, "--kerning", "classes/kerning.plist", "--groups", "classes/groups.plist", "--out", "again")
    assert check_output(folder, glyphs, pairs, written, out="again") <= length, folder

    flat = f"flat{seed}"
    save(flat, glyphs, pairs)
    reports = run(folder, "--regroup", "--out", "regrouped").stdout, run(flat).stdout
    assert reports[0].splitlines()[1:-1] == reports[1].splitlines()[1:-1], folder
    assert Path(folder, "regrouped/kerning.plist").read_bytes() == Path(flat, "classes/kerning.plist").read_bytes(), folder
    others = {name: groups[name] for name in ["others", "g1"]}
    assert load(folder, "regrouped/groups.plist") == load(flat, "classes/groups.plist") | others, folder
    return report


with ThreadPoolExecutor(4) as pool:
    reports = list(pool.map(try_font, range(100)))

for sign in " gains ", " is new: ", "_2 is new: ", "kerned on the left", "kerned on the right", "similar pairs":
    assert any(sign in report for report in reports), f"no font has {sign!r} in its report"
