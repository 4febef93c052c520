#!/usr/bin/env python3
"""Builds on a font with 150 classes of ten glyphs on each side and 5,000 entries, which should take seconds."""
import random

from checks import check_output, flatten
from harness import LEFT, RIGHT, run, save_classes

chance = random.Random(3)
families = {f"g{family}": [f"g{family}.{cousin}" for cousin in range(10)] for family in range(150)}
groups = {prefix + name: members for prefix in (LEFT, RIGHT) for name, members in families.items()}
glyphs = [glyph for members in families.values() for glyph in members]


def random_key(prefix):
    """One in ten is a glyph, which makes its entry an exception."""
    return chance.choice(glyphs) if chance.random() < 0.1 else prefix + chance.choice(list(families))


entries = {}
while len(entries) < 5_000:
    entries[random_key(LEFT), random_key(RIGHT)] = -5 * chance.randint(1, 20)

save_classes("large", glyphs, groups, entries)
run("large", timeout=30)
check_output("large", glyphs, flatten(groups, entries), groups)
