#!/usr/bin/env python3
"""Builds on fonts that have a class of thousands of glyphs, each of which should take seconds."""
from concurrent.futures import ThreadPoolExecutor

from checks import flatten
from harness import LEFT, RIGHT, load, load_entries, run, save_classes


def named(letter, count):
    return [f"{letter}{i}" for i in range(count)]


def many_join_with_an_exception_each():
    groups = {f"{LEFT}a": named("l", 2), f"{RIGHT}b": named("r", 200)}
    entries = {(left, f"{RIGHT}b"): -50 for left in named("l", 3_000)}
    entries |= {(f"l{i}", f"r{i % 200}"): -51 - i // 200 for i in range(2, 3_000)}
    return groups, entries, 2_999


def no_entry_names_the_class():
    return {f"{LEFT}a": named("l", 20_000)}, {(f"l{i}", f"r{i}"): -10 - i % 50 for i in range(10_000)}, 10_000


def font_of_shape(given, usual, odd, side):
    """20,000 glyphs have the usual kerning, and all but two have an odd pair. The given class has all, or those two."""
    own, other = (LEFT, RIGHT) if side == "left" else (RIGHT, LEFT)
    glyphs = named("l", 20_000)
    groups = {f"{own}a": glyphs if given == "all" else glyphs[:2], f"{other}b": named("v", 4)}
    entries = {(glyph, f"{other}b"): -50 for glyph in glyphs if usual == "kerned"}
    for i, glyph in enumerate(glyphs[2:]):
        entries[glyph, "v0" if odd == "one_glyph" else f"r{i}"] = -51 - i
    if odd == "large_class":
        groups[f"{other}c"] = named("r", len(glyphs))
    if side == "right":
        entries = {keys[::-1]: units for keys, units in entries.items()}
    return groups, entries, len(glyphs) - 2 + (usual == "kerned")


def check(folder, groups, entries, length):
    pairs = flatten(groups, entries)
    save_classes(folder, sorted(set().union(*groups.values(), *pairs)), groups, entries)
    run(folder, timeout=30)

    written = load_entries(folder, "classes/kerning.plist")
    assert len(written) == length, (folder, len(written))
    assert {pair: units for pair, units in flatten(load(folder, "classes/groups.plist"), written).items() if units} == pairs, folder


for font in many_join_with_an_exception_each, no_entry_names_the_class:
    check(font.__name__, *font())

with ThreadPoolExecutor(2) as pool:
    shapes = [
        (given, usual, odd, side)
        for given, usual in [("all", "unkerned"), ("all", "kerned"), ("two", "kerned")]
        for odd in ["own_glyph", "one_glyph", "large_class"]
        for side in ["left", "right"]
    ]
    list(pool.map(lambda shape: check("-".join(shape), *font_of_shape(*shape)), shapes))
