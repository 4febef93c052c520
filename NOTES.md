# Notes

## Open questions
- **What is the length of the table?** It's taken to be the number of kerning entries. The lists of
  class members aren't counted, so two glyphs that share a single pair can form a class. A class
  shortens the table if breaking up that class alone would lengthen it.
- **Should a pair that names a missing glyph stop the run?** It does, since dropping the pair would
  lose the designer's work, and keeping it would write a broken table.
- **Which property lists?** Those of the UFO 3 font format, which font editors read and write.
  Kerning that already uses classes is refused, since the spec speaks only of separate pairs.
- **Must Python itself put the files on disk?** It doesn't. plistlib writes each file's contents, and
  Stet saves them. The sandbox can't let Python write in only a part of the folder, so otherwise it
  could overwrite the designer's own files.
- **Should slips be looked for outside the classes?** They aren't, since the spec speaks of lone
  exceptions. So if A and its cousins are kerned only against V, by -80, and Aacute by 80, Aacute is
  left out of their class and nothing is pointed out. Finding that would mean guessing from names.

## Rules that must always hold
1. Every pair has exactly the spacing it had before, including the pairs I never kerned.
2. A glyph is in at most one class on each side.
3. A class is formed only when it shortens the table.
4. If my kerning names a glyph that I don't have, I'm told, and nothing is written.
5. A likely slip is pointed out, and never corrected for me.
6. My own files are never changed, and Python reaches nothing outside the folder I gave.

## Other rules
- A class is named after its glyph with the shortest name in characters, and then the first in
  sorted order.
- The order of the input files' entries makes no difference to the output.
- A pair that's kerned by 0 is the same as one that isn't kerned, and -80.0 is written as -80. Other
  fractions are kept exactly. NaN, infinities and integers beyond signed 64 bits are refused.
- A key that's repeated in the kerning is refused, since one of its values would be lost. A name
  that's repeated in the glyph list is harmless, and allowed.
- An XML file is refused as unreadable, with a line number, if it has anything that plistlib would
  pass over: an unknown tag or entity, stray text, a key with no value, or two values at the top.
- A glyph name is compared exactly. It can't be empty, hold a control character, or begin with
  `public.kern1.` or `public.kern2.`.
- XML can't hold U+FFFE or U+FFFF. If a kerned glyph's name has one, the run exits with 3 and leaves
  no output. A dry run doesn't notice.
- A missing glyph is reported even if its pairs are all 0, or it's listed with none.
- An exception for a glyph against a class never crosses one for a class against a glyph, so the
  spacing doesn't depend on which of those a font tool prefers.
- A pair's similar pairs are those made by swapping one of its glyphs for another of the same class.
  A possible slip is an exception for one pair whose spacing none of them shares, while more than
  half of them, and at least two, agree on another. Slips don't change the exit code.
- A run that's killed, or stopped by Ctrl-C, can leave a hidden `.draft-…` folder, which is safe to
  delete.
