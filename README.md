# Kerning Class Finder

This program is for a font designer who has kerned thousands of separate pairs by hand, many of
which repeat one adjustment for a letter and its accented cousins. It condenses those pairs into
left classes, right classes and a few exceptions, without changing the spacing of any pair. It builds
on any classes that the font already has, and points out lone exceptions that look like slips. It
writes two new files, and leaves your own as they are.

It's proved that every pair keeps its spacing, that no glyph is in two classes on one side, and that
nothing is written if a glyph is missing. Reading and writing the files' bytes, choosing the classes
and finding slips are only tested. [How sure it is](#how-sure-it-is) has the details.

## Try it

You need Stet and Python 3. From this folder, build the program, make up a font in a new folder, and
condense it:

    stet build
    python3 sample/make_font.py tmp/demo
    tmp/main --folder tmp/demo

The last command prints:

    Pairs read:     12,326
    Entries:        352, including 9 exceptions
    Left classes:   29
    Right classes:  22
    Possible slips: 5
      Aacute V is 80, but 9 of 9 similar pairs are -80 (wrong sign?)
      Tcaron oacute is -9, but 27 of 29 similar pairs are -90 (a digit too many or too few?)
      Lslash Ygrave is 0, but 7 of 7 similar pairs are -110 (forgotten?)
      Ntilde Ecaron is -25, but 45 of 45 similar pairs are 0 (wrong glyph?)
      Wgrave aring is -51, but 13 of 13 similar pairs are -50 (nudged by accident?)
    Wrote groups.plist and kerning.plist in tmp/demo/classes

The program is tmp/main. If you move it, keep tmp/main.foreign beside it.

## Use it on your font

For a UFO 3 font named My.ufo, run this, or add `--dry-run` to see the report and write nothing:

    tmp/main --folder My.ufo --glyphs glyphs/contents.plist

It writes groups.plist and kerning.plist in My.ufo/classes, where your font doesn't use them yet. To
put them to use:

1. Look through the possible slips. They're kept as they are, so to mend one, change your own
   kerning and run the command again with `--replace`.
2. Close the font in your editor, and make a backup of it.
3. Copy both files to the top of My.ufo, in place of any that are there. They only work as a pair,
   since the new kerning names the classes in the new groups.

       cp My.ufo/classes/groups.plist My.ufo/classes/kerning.plist My.ufo/

4. Delete My.ufo/classes, and open the font again. No font editor has been tried with these files,
   so keep the backup until you've seen that yours reads them.

## Which slips it finds

A possible slip is an exception for one pair, when most of the similar pairs in its classes agree on
another spacing. Two kinds of slip aren't pointed out:

- A slip against a whole class isn't found. If five As are -80 against a class of V, W and Y, except
  that Aacute is 80 against all three, nothing is reported.
- Nor is a slip that keeps its glyph out of the class. If five As are kerned only against V, four by
  -80 and Aacute by 80, then Aacute joins no class, and has no similar pairs.

## If your font has classes

Groups whose names begin with `public.kern1.` are left classes, and `public.kern2.` right classes.
Your kerning may name them. A pair's spacing is the first of these with an entry, even of 0: glyph
with glyph, left glyph with right class, left class with right glyph, class with class.

Each of your classes keeps its name and its glyphs, even if it saves nothing. Glyphs that have no
class may join yours or form new ones, and the entries are worked out afresh. Your other groups are
copied unchanged. The report lists what's been added, and any glyph that you seem to have left out
of the kerning:

    Left classes:   3, including 2 of yours
      public.kern1.A gains Acircumflex, Agrave
      public.kern1.T is new: T, Tcaron
    Right classes:  0, including 0 of yours
    Possible slips: 1
      Aring isn't kerned on the left, unlike 4 of the 5 in public.kern1.A (forgotten?)

`--regroup` uses your classes only to learn the spacing, and then groups as if you had none.

Time and memory go by the number of pairs that your entries reach. 150 classes of ten on each side,
with 5,000 entries, take about a second, and a class of 20,000 with an exception for each glyph takes
about three. One entry between two classes of 3,000 takes 16 s and 2.5 GB.

## Files and options

Python's plistlib reads the files, as XML or binary property lists, and writes the contents of the
new ones for Stet to save. It runs in a sandbox that can read `--folder`, and can't change any file.

| Option | Default | What it names, inside the folder |
|-|-|-|
| `--kerning FILE` | kerning.plist | A dictionary from left glyphs or classes to dictionaries from right ones to numbers, as in a UFO font. |
| `--glyphs FILE` | glyphs.plist | An array of glyph names. For a UFO, pass `glyphs/contents.plist`. |
| `--groups FILE` | groups.plist, if there is one | A dictionary from names to arrays of glyph names. A file that you name must exist. |
| `--out NAME` | classes | The folder for groups.plist and kerning.plist, in UFO 3's format. Without `--replace`, it mustn't exist yet. |

If `--kerning` names a file in a subfolder that has its own groups.plist, as a result does, you have
to choose with `--groups`. Otherwise it exits with 2, even in a dry run or with `--regroup`.

`--dry-run` prints the report and writes no files.

It exits with 1 for a faulty value, a missing glyph or class, or a glyph in two classes on one side,
with 2 for a wrong or missing option, a file that's unreadable or changes as it's read, or an `--out`
that exists and isn't to be replaced or can't be, and with 3 if the output couldn't be written or a
folder had to be kept.

## Replacing an earlier result

`--replace` puts this run's result in place of the earlier one in `--out`, both files in one step,
and keeps no copy. The report then ends:

    Replaced groups.plist and kerning.plist in tmp/demo/classes

If there's no such folder yet, `--replace` makes no difference. The new folder and its files get
fresh permissions, so any that you set on the earlier result are lost. A run that stops leaves the
earlier result as it was, unless the disk fails just as that's being put back or removed. Then it
exits with 3 and tells you where that result is.

So that your own files are safe, it only replaces a result that this program wrote, with both files
unchanged since, and only if the run doesn't read either of them. The folder may hold nothing else
but a `.DS_Store`, which goes with it. Otherwise it exits with 2, names what's in the way, and
changes nothing. It needs a disk that can swap two folders, which some network disks can't.

It knows a result by a mark: each file ends with an XML comment that holds checksums. That has two
limits. A result from before there were marks can still be read, but isn't replaced. And an exact
copy of a result passes for one.

What you save in `--out` during a run isn't lost. Before the swap, it stops the replacement. Later,
it may be in the folder that has to go: the new result if the run fails, or else the earlier one.
That folder is then kept as `kept-…` beside `--out`, and the run names it and exits with 3. A file
that a program still has open for writing counts too, but that can only be seen on Linux, on a local
disk.

A run that reads a result just as it's replaced gets both earlier files or both new ones, or else
exits with 2 and tells you to run it again.

## How it groups

It starts from the glyphs with identical pairs. Then it regroups each side in turn, by each glyph's
usual spacing against the other side's classes, for as long as the table gets shorter. A glyph may
join a class if it agrees with the class's first glyphs in at least half of the places where either
is kerned. A new class that saves no entry is broken up, and a newcomer that saves none is taken out
of your class. The table is short, but may not be the shortest possible.

## How sure it is

The proofs run from the values that plistlib reads in your files to the values that it reads back
from the new ones. What those values mean is defined in src/ufo.stet, and paths are made in
src/layout.stet, so read those as part of the claims. The main claims are in src/main.stet,
src/input.stet, src/missing.stet, src/groups.stet, src/export.stet, src/output.stet and
src/earlier.stet.

**Proved**
- The table gives every pair the spacing that your kerning and classes give it, including pairs that
  were never kerned. So no slip is ever corrected. That holds whatever classes the search chooses.
- Unless you regroup, the table has each of your classes, under its own name and with all its
  glyphs.
- The new files give every pair that same spacing, by UFO 3's lookup. They list a glyph in at most
  one class on each side, and no class can be mistaken for a glyph. They have each of the table's
  classes, and their other groups are just yours, unchanged.
- Each of your files passes its own check exactly when it has the right shape, valid names, finite
  numbers and each kerned class on its own side. Only the glyph list may repeat a key.
- You're only taken to have no groups file if there's no `--groups`, and groups.plist wasn't found.
- Nothing is saved unless every glyph in your kerning and groups is in the `--glyphs` file, and
  every class in your kerning is in your groups. The check on each file finds all that's missing,
  and nothing else.
- A dry run saves nothing. Any other run that succeeds has written the table in a draft folder, and
  then given that folder the name `--out`.
- Without `--replace`, nothing is overwritten, and only the run's own draft is renamed or removed.
- With `--replace`, the finished draft is only swapped with `--out` after a check that `--out` is an
  earlier result and holds none of the run's inputs. A replacement that succeeds has made the swap,
  and hasn't undone it.
- Apart from swaps, all that's ever renamed is the run's hidden `.draft-…` folder and the
  groups.plist and kerning.plist in it. The folder can only become `--out` or `kept-…`, and the
  files can only be moved aside within it, and back.
- After a swap, a file other than `.DS_Store` is only deleted once it's been read and has passed the
  check on its mark.

**It isn't proved that those checks tell your files from a result.** The mark, the check on `--out`,
the timing against what you save, and putting the earlier result back after a failure are only
tested. The rules about files also rely on Stet's library and the system to refuse a name that's
taken, and to swap two folders in one step.

**Checked on every run**

If either check fails, the run stops and leaves no output.
- Each new class shortens the table: if it alone were broken up, and its glyphs' pairs were written
  in the shortest way, there would be more entries. A table with new classes also has fewer entries
  than there are kerned pairs. The check is in src/savings.stet, and shares no code with the search.
  It's proved that no table is saved without passing it. Only a bug can make it fail, which is a
  panic with exit code 101.
- Both new files read back as what was sent, before their folder gets its name. It's proved that
  what was read back then has the table's spacing and classes, your other groups, and no glyph in
  two classes on one side.

**Enforced by the sandbox**
- Python can read only `--folder` and the system's programs and libraries, such as all of /usr, and
  can't change any file. A build that grants it a folder to write is refused. A test shows that it
  can't follow a link to another of your folders.

**Only tested**
- plistlib and src/plists.py turn bytes into values and back correctly, and src/ufo.stet's lookup
  is UFO 3's. A separate lookup in Python checks every pair in the written files of the sample font,
  of twenty noisy ones, of a hundred with groups, and of two large ones. No font editor has been
  tried.
- No part of an XML file is passed over. Some 600 small edits of a kerning file are each read in
  full or refused.
- A valid font does get its files, and its classes list only its own glyphs, once each.
- The search always passes the check on classes, and the check counts correctly. It's compared with
  every table that lacks the class, on fonts of three glyphs, and Python counts again from the
  written files of the fonts above.
- Python checks the other rules about your classes in the hundred fonts with groups: the order of
  their glyphs, who joins them, those with one glyph or none, and that the program's own output
  never gives a longer table. It also checks that `--regroup` gives the answer for a font with no
  classes.
- A left glyph's exception never crosses a right glyph's.
- Tests cover which glyphs are grouped, what their classes are named, and what is called a slip.
- They also cover the wording of the report and the messages, and the exit codes.
- A crash or a second run leaves both files or neither, and with `--replace` both earlier files or
  both new ones.
- A result with any change to either file isn't replaced, and what you save in `--out` survives. A
  file is saved before each of a run's file operations in turn.
- The right groups are read with your kerning. Many spellings and links are tried without
  `--groups`, and so is each order of replacing a result and putting it back while it's read.
- If the new result or its report can't be written, you still have the earlier one. Each of the
  replacement's file calls is made to fail in turn.

## Finding your way in the code

Start at `run` in src/main.stet. NOTES.md has the rules that aren't given here.

| Job | Modules in src/ |
|-|-|
| Reading and checking the font | options, font, subfolder, plists, input, groups, missing, flatten |
| Choosing the classes | condense, likeness, grid, row_worth |
| Choosing the entries, and keeping the spacing | block, cost, class_table |
| Saving and replacing | export, output, earlier, layout, mark, leftover |
| Telling you what it found | slips, report, messages |

A module's tests are beside it, and src/runs/ has the tests of whole runs, with a file for each
rule. The scripts in test/ run the built program with the real plistlib. To check everything, run
`stet prove --thorough`, and then `stet test --thorough --scripts`.

src/ufo.stet, src/savings.stet, the slow models in the tests and test/checks.py may look like copies
of the code that they check. Keep them separate from it, or one slip would change both.
