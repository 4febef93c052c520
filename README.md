# Kerning Class Finder

Condenses a font's kerning pairs into left classes, right classes and a few exceptions, without
changing the spacing of any pair. It also points out lone exceptions that look like slips.

## Try it

    stet build                               # writes tmp/main, which needs tmp/main.foreign beside it
    python3 sample/make_font.py tmp/demo     # makes up a font
    tmp/main --folder tmp/demo

It prints:

    Pairs read:     12,326
    Entries:        352, including 9 exceptions
    Left classes:   29
    Right classes:  22
    Possible slips: 5
      Aacute V is 80, but 9 of 9 similar pairs are -80 (wrong sign?)
      Tcaron oacute is -9, but 27 of 29 similar pairs are -90 (a digit too many or too few?)
      Lslash Ygrave is 0, but 7 of 7 similar pairs are -110 (forgotten?)
      Ntilde Ecaron is -25, but 45 of 45 similar pairs are 0 (wrong glyph?)
      Wgrave aring is -51, but 13 of 13 similar pairs are -50 (nudged by accident?)
    Wrote groups.plist and kerning.plist in tmp/demo/classes

Slips are kept as they are. To mend one, change your own kerning and run it again.

## Files and options

Python's plistlib reads the files, as XML or binary property lists, and writes the contents of the
new ones for Stet to save. It runs in a sandbox that can read `--folder`, and can't change any file.

| Option | Default | What it names, inside the folder |
|-|-|-|
| `--kerning FILE` | kerning.plist | A dictionary from left glyphs to dictionaries from right glyphs to numbers, as in a UFO font. |
| `--glyphs FILE` | glyphs.plist | An array of glyph names. For a UFO, pass `glyphs/contents.plist`. |
| `--out NAME` | classes | A new folder for groups.plist and kerning.plist, in UFO 3's format. It mustn't exist yet. |

`--dry-run` prints the report and writes no files. The new groups.plist has only kerning classes, so
if your font has other groups, merge the two files.

It exits with 1 for a faulty value or a missing glyph, with 2 for a wrong option, an unreadable file
or an `--out` that exists, and with 3 if the output couldn't be written.

## How it groups

It starts from the glyphs with identical pairs. Then it regroups each side in turn, by each glyph's
usual spacing against the other side's classes, for as long as the table gets shorter. A glyph may
join a class if it agrees with the class's first glyphs in at least half of the places where either
is kerned. A class that saves no entry is broken up. The table is short, but may not be the shortest
possible. Where to look: src/likeness.stet groups, src/block.stet chooses entries, and
src/class_table.stet keeps the spacing.

## How sure it is

**Proved**
- The table that's passed on for saving gives every pair the spacing that it has in the kerning that
  was read, including pairs that were never kerned. That holds whatever classes the search chooses.
- In that table, a glyph is in at most one class on each side.
- No file is written until the check for missing glyphs has passed. It passes exactly when every
  glyph that was read from the kerning is in the glyph list. A dry run writes no file.

**Checked on every run**
- The shape and values of what Python read.
- Each written file reads back as what was sent, before the new folder gets its name.

**Only tested**
- Turning property lists into pairs, and the table into property lists, and that the table's lookup
  is UFO 3's. A separate lookup in Python checks every pair of the sample font's written files, and
  those of a font with over 250,000 pairs.
- Each class shortens the table. That's compared with a search of every way to do without the class,
  on small generated fonts.
- Which glyphs are grouped, and which exceptions are called slips.
- An existing folder is never replaced, and a crash or a second run leaves both files or neither.
- Python can't follow a link out of the folder.
