#!/usr/bin/env python3
"""Names kerning in many ways without --groups. A run may only go on if no other groups are beside that kerning."""
import itertools
import os
import shutil
from pathlib import Path

from checks import check_output, flatten
from harness import run, save, save_classes

glyphs = ["A", "Aacute", "Agrave", "V"]
top_groups, own_groups = {"public.kern1.A": ["A", "Aacute"]}, {"public.kern1.A": ["A", "Aacute", "Agrave"]}
entries = {("public.kern1.A", "V"): -80}

save_classes("font", glyphs, top_groups, entries)
save("font/trials", glyphs, entries)
for folder in "font/bold", "font/trials/deep":
    save_classes(folder, glyphs, own_groups, entries)
for folder in "font/bold/below", "font/sharing", "font/broken":
    save(folder, glyphs, entries)
for link, target in {
    "here": ".",
    "alias": "bold",
    "roundabout": "../font/bold",
    "bold.plist": "bold/kerning.plist",
    "absolute.plist": os.path.abspath("font/bold/kerning.plist"),
    "trial.plist": "trials/kerning.plist",
    "bold/other.plist": "../kerning.plist",
    "sharing/groups.plist": "../groups.plist",
    "broken/groups.plist": "nowhere",
}.items():
    os.symlink(target, f"font/{link}")


def kerning_in(*folders):
    return [f"{folder}/kerning.plist" for folder in folders]


for kerning in ["trial.plist", *kerning_in(".", "./", "here", "trials", "bold/below", "sharing")]:
    run("font", "--kerning", kerning)
    check_output("font", glyphs, flatten(top_groups, entries), top_groups)
    shutil.rmtree("font/classes")

for name, groups in ("groups.plist", top_groups), ("bold/groups.plist", own_groups):
    run("font", "--kerning", "bold/kerning.plist", "--groups", name)
    check_output("font", glyphs, flatten(groups, entries), groups)
    shutil.rmtree("font/classes")

with_own_groups = ["bold.plist", "absolute.plist", "bold/other.plist"]
with_own_groups += kerning_in("bold", "./bold/.", "bold/", "alias", "here/bold", "roundabout", "trials/deep", "broken")
for has_top_groups in True, False:
    if not has_top_groups:
        os.remove("font/groups.plist")
    before = sorted(Path("font").iterdir())
    for kerning, options in itertools.product(with_own_groups, [[], ["--dry-run"], ["--regroup"], ["--replace"]]):
        done = run("font", "--kerning", kerning, *options, exit_code=2)
        assert "--groups" in done.stderr and done.stdout == "", done
    assert sorted(Path("font").iterdir()) == before
