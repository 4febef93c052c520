# Notes

## Open questions
There are none.

## Rules that must always hold
1. Every pair keeps the spacing that my kerning and classes gave it, unkerned pairs included.
2. A glyph is in at most one class on each side.
3. The program forms a class only when it shortens the table: breaking up that class alone would
   take more entries.
4. If my kerning or a group names a glyph that I don't have, I'm told, and nothing is written. That
   holds even if the glyph's pairs are all 0, or it's listed with none.
5. A likely slip is pointed out, and never corrected for me.
6. My own files, and my edits to a result, are never changed or lost. Whatever I save in `--out`
   during a run survives, there or in a place that the message names. Python can read only the
   folder I gave and the system's programs and libraries, and can't change any file.
7. Unless I ask to regroup, each of my classes comes out under its own name with all its glyphs. My
   other groups always come out unchanged.
8. I never find one file from the earlier result beside one from the new result, even after a run
   is killed. Nor does a run that reads a result while it's replaced ever use one of each.
9. If the new result or its report can't be written, I still have the earlier one.

## Other rules

### Reading the font
- The order of the input files' entries makes no difference to the output.
- A pair that's kerned by 0 is the same as one that isn't kerned, and -80.0 is written as -80. Other
  fractions are kept exactly. An integer beyond signed 64 bits is refused.
- A glyph name is compared exactly. It can't be empty, hold a control character, or begin with
  `public.kern1.` or `public.kern2.`. Any string can be a group's name.
- Faults in the groups, and in the classes that the kerning names, are refused even with `--regroup`.
- An XML file is refused as unreadable, with a line number, if it has anything that plistlib would
  pass over: an unknown tag or entity, stray text, a key with no value, or two values at the top.
- A link to a kerning file counts both where it is and where it leads, so I must pass `--groups` if
  either is a subfolder with its own groups.plist. One that leaves the font's folder and comes back
  counts only where it is. A subfolder that's such a link can't be looked in, so it needs `--groups`.
  A subfolder's groups.plist isn't its own if it and the top folder's lead to one file.
- A run whose groups or kerning change as they're read doesn't wait, or try again by itself.

### Classes and entries
- A new class is named after its glyph with the shortest name in characters, and then the first in
  sorted order. If I have a class of that name on that side, it gets `_2`, or else `_3`, and so on,
  passing over any name that another new class has from its own glyph.
- My classes keep their glyphs in my order, with a repeated one listed once. Newcomers go last,
  sorted.
- An empty class stays empty, with no entries. No entry names the glyph of a one-glyph class: the
  class stands for it, even against a single glyph of another class.
- A kerned glyph with no class always joins a class of mine if it's spaced exactly like all the
  glyphs that I put there. If several classes fit, it joins the first by name.
- An exception for a glyph against a class never crosses one for a class against a glyph, so the
  spacing doesn't depend on which of those a font tool prefers. That can take more entries than I
  had. But given its own output, the program never writes more, unless I ask to regroup.

### Slips
- A pair's similar pairs are those made by swapping one of its glyphs for another of the same class.
  A possible slip is an exception for one pair whose spacing none of them shares, while more than
  half of them, and at least two, agree on another. Slips don't change the exit code, and aren't
  guessed from names. A pair is called forgotten only if no entry of mine reaches it, even one of 0.
- A glyph that I put in a class, and that's spaced 0 throughout that side, is one slip if at least
  half of the class as written, newcomers included, is kerned there. It replaces any for that
  glyph's pairs on that side. These come first, left before right, sorted by glyph.

### Writing and replacing
- A dry run doesn't look at `--out`, or at whether the result could be written.
- XML can't hold U+FFFE, U+FFFF or most control characters. If a name that's to be written has one,
  the run exits with 3 and leaves no output.
- A folder whose two files come from different results isn't an earlier result. Nor is one with a
  file that can't be read or is open for writing, or with a `.DS_Store` that's a folder or a link.
- `--replace` is only suggested where `--out` holds an earlier result that the run doesn't read.
- `--replace` exits with 2 if an input is a link that leaves the font's folder and comes back, since
  it can't tell where that ends. It exits with 3 if the earlier result's folder is read-only.
- A first result stays even if its report can't be printed.
- A run that's killed, or stopped by Ctrl-C, can leave a hidden `.draft-…` folder, which is safe to
  delete unless I saved in `--out` during that run.
