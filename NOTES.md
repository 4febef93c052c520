# Notes

## Open questions
- **Is a link to a file in a subfolder "in" that subfolder?** Taken to be so, since the same kerning
  could be lost: if there's a groups.plist beside the link or beside its file, I must pass `--groups`.

## Rules that must always hold
1. Every pair keeps the spacing that my kerning and classes gave it, unkerned pairs included.
2. A glyph is in at most one class on each side.
3. The program forms a class only when it shortens the table.
4. If my kerning or a group names a glyph that I don't have, I'm told, and nothing is written.
5. A likely slip is pointed out, and never corrected for me.
6. My own files, and my edits to a result, are never changed or lost. Python reaches nothing outside
   the folder I gave.
7. Unless I ask to regroup, each of my classes comes out under its own name with all its glyphs. My
   other groups always come out unchanged.
8. I never find one file from the earlier result beside one from the new result. Nor does a run that
   reads a result while it's replaced ever use one of each.
9. If the new result can't be written, I still have the earlier one.
10. Whatever I save in `--out` during a run survives, there or in a place that the message names.

## Other rules
- A table's length is its number of entries. A class shortens it if breaking up that class alone
  would lengthen it.
- A new class is named after its glyph with the shortest name in characters, and then the first in
  sorted order. If I have a class of that name on that side, it gets `_2`, or else `_3`, and so on,
  passing over any name that another new class has from its own glyph.
- My classes keep their glyphs in my order, with a repeated one listed once. Newcomers go last,
  sorted. A repeat in any other group is copied.
- An empty class stays empty, with no entries. No entry names the glyph of a one-glyph class: the
  class stands for it, even against a single glyph of another class.
- A classless glyph joins a class of mine only if taking it out again would lengthen the table. A
  kerned one that's spaced exactly like all the glyphs that I put in a class always joins. If
  several classes fit, it joins the first by name.
- Given its own output, the program never writes more entries, unless I ask to regroup.
- The groups are refused if they have the wrong shape or a repeated name, or put a glyph in two
  classes on one side. So is kerning that names a class that's undefined or on the wrong side. That
  holds with `--regroup` too. Any string can be a group's name.
- The order of the input files' entries makes no difference to the output.
- A pair that's kerned by 0 is the same as one that isn't kerned, and -80.0 is written as -80. Other
  fractions are kept exactly. NaN, infinities and integers beyond signed 64 bits are refused.
- A key that's repeated in the kerning is refused, since one of its values would be lost. A name
  that's repeated in the glyph list is harmless, and allowed.
- An XML file is refused as unreadable, with a line number, if it has anything that plistlib would
  pass over: an unknown tag or entity, stray text, a key with no value, or two values at the top.
- A glyph name is compared exactly. It can't be empty, hold a control character, or begin with
  `public.kern1.` or `public.kern2.`.
- XML can't hold U+FFFE, U+FFFF or most control characters. If a name that's to be written has one,
  the run exits with 3 and leaves no output. A dry run doesn't notice.
- A subfolder's groups.plist isn't its own if it and the top folder's lead to one file. A subfolder
  that's a link out of the font's folder and back can't be looked in, so it needs `--groups`. A
  kerning file that's such a link counts only where the link is.
- If the groups or the kerning are replaced or changed just as they're read, the run exits with 2 and
  tells me to run it again. It doesn't wait for the other run, or try again by itself.
- A missing glyph is reported even if its pairs are all 0, or it's listed with none.
- An exception for a glyph against a class never crosses one for a class against a glyph, so the
  spacing doesn't depend on which of those a font tool prefers. That can take more entries than I
  had.
- A pair's similar pairs are those made by swapping one of its glyphs for another of the same class.
  A possible slip is an exception for one pair whose spacing none of them shares, while more than
  half of them, and at least two, agree on another. Slips don't change the exit code, and aren't
  guessed from names. A pair is called forgotten only if no entry of mine reaches it, even one of 0.
- A glyph that I put in a class, and that's spaced 0 throughout that side, is one slip if at least
  half of the class as written, newcomers included, is kerned there. It replaces any for that
  glyph's pairs on that side. These come first, left before right, sorted by glyph.
- A folder whose two files come from different results isn't an earlier result. Nor is one with a
  file that can't be read or is open for writing, or with a `.DS_Store` that's a folder or a link.
- `--replace` is only suggested where `--out` holds an earlier result that the run doesn't read. A
  dry run doesn't look at `--out`.
- `--replace` exits with 2 on a disk that can't swap two folders in one step, such as NFS, or if an
  input is a link that leaves the font's folder and comes back, since it can't tell where that ends.
  It exits with 3 if the earlier result's folder is read-only.
- If the report can't be printed, the earlier result is put back. A first result stays.
- If a disk fails so that the earlier result can't be put back, or can't be removed at the very end,
  the run exits with 3 and says where it is.
- A run that's killed, or stopped by Ctrl-C, can leave a hidden `.draft-…` folder, which is safe to
  delete unless I saved in `--out` during that run. `--out` then has all of the earlier result or
  all of the new one.
