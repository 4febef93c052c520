# Notes

## Open questions
- **What is the length of the table?** It's taken to be the number of kerning entries. The lists of
  class members aren't counted, so two glyphs that share a single pair can form a class.
- **Should a pair that names a missing glyph stop the run?** It does, since dropping the pair would
  lose the designer's work, and keeping it would write a broken table.
- **Which property lists?** Those of the UFO 3 font format, which font editors read and write.
  Kerning that already uses classes is refused, since the spec speaks only of separate pairs.

## Rules that must always hold
1. Every pair has exactly the spacing it had before, including the pairs I never kerned.
2. A glyph is in at most one class on each side.
3. A class is formed only when it shortens the table.
4. If my kerning names a glyph that I don't have, I'm told, and nothing is written.
5. A likely slip is pointed out, and never corrected for me.
6. My own files are never changed, and Python reaches nothing outside the folder I gave.
