#!/usr/bin/env python3
"""Condenses over 250,000 pairs of a font that has no classes, with a mistake in one pair of each 500."""
import random

from checks import check_output
from harness import run, save

chance = random.Random(2)
families = [[f"g{family}.{cousin}" for cousin in range(1 + family % 19)] for family in range(120)]
glyphs = [glyph for family in families for glyph in family]

pairs, planted_entries = {}, 0
for lefts in families:
    for rights in families:
        if chance.random() < 0.2:
            units = -5 * (1 + int(chance.random() * 20))
            pairs.update({(left, right): units for left in lefts for right in rights})
            planted_entries += 1

for pair in pairs:
    if chance.random() < 0.002:
        pairs[pair] = -pairs[pair]
        planted_entries += 1

assert len(pairs) > 250_000
save("large", glyphs, pairs)
run("large")
assert check_output("large", glyphs, pairs) <= planted_entries
