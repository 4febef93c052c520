# Reviews

## 2027-01-06, at aa57645

Two bugs, both of which take an unusually large font. No pair's spacing ever came out wrong.

### Bugs, worst first

**1. When `--replace` puts the earlier result back, it deletes a file of mine in `--out`.**
- Input: glyphs g0 to g389. For i and j from 0 to 129, `public.kern1.c{i}` and `public.kern2.c{i}`
  each hold g{3i} to g{3i+2}, each left class against each right class is -50, and g{3i} g{3j} is
  -20. Run it once, and then as below. That's like saving a note while reading the report in a
  pager, and then quitting the pager.

      tmp/main --folder F --replace | { read line; echo mine > F/classes/notes.txt; }

- Right answer: notes.txt survives, in `--out` or in a place that I'm told of. NOTES.md's rule 6 is
  that my own files are never changed. It does survive if the run succeeds.
- What it did: it exited with 3 and put the earlier result back, saying only "the report is
  incomplete". notes.txt was gone, and no draft folder was left.
- The run has to be waiting for its reader. Here that took a report of over 1 MiB (16,900 slips).
  With one of 320 KB the run had already finished, and the note was safe.

**2. It takes minutes when many glyphs, each with an exception, join a class of mine.**
- Input: glyphs l0 to l2999 and r0 to r199. `public.kern1.a` holds l0 and l1, and `public.kern2.b`
  holds every r. Each l against `public.kern2.b` is -50, and for i from 2, l{i} r{i % 200} is
  -51 - i // 200. That's 5,998 entries, which reach 600,000 pairs. A font with thousands of
  syllables or ideographs kerned against one class could have this shape.
- Right answer: the table in seconds. README.md says that time goes by the pairs that the entries
  reach, and gives 16 s for nine million. Without `public.kern1.a`, the same kerning takes 2.4 s and
  gives as many entries, 2,999.
- What it did: it took 218 s. With 1,500 l glyphs it took 48 s, and with 750 it took 12 s.

### Known gaps, for the owner to decide
README.md or NOTES.md names each of these, and each was seen.
- **`--replace` can delete a folder of your own for good.** With only your groups.plist and
  kerning.plist in `bold`, `--out bold` is refused with the advice to "pass --replace". Doing so
  deletes both, with exit 0, even if they aren't property lists.
- **Your edits to a result are lost without a warning** at the next `--replace`.
- **Exceptions that cross can make the table far longer.** Two classes of 30, with one entry between
  them and ten glyphs' exceptions on each side, went from 21 entries to 211. The report gives both
  numbers, but no warning.
- **Python can read /usr**, though rule 6 says that it reaches nothing outside the folder. A link to
  a file there was opened and parsed. One to a file beside the font's folder was denied.

### What else was tried, with no bug found
- 3,214 small random fonts with many ties, from a new generator, judged by the checks in
  test/given_classes.py. Each was also regrouped, flattened, and run on its own output.
- Binary, UTF-16, empty, doubled and cut-short files, odd glyph and group names, the extremes of
  integers and reals, and a font with no glyphs.
- `--replace` with other options, odd `--out` names, other spellings of `--folder`, hard and
  symbolic links, a closed output, one run piped into another, and Ctrl-C or a kill after the swap.
- 65,535 glyphs with 131,000 scattered pairs (21 s), and 250,000 random pairs (10 s).

### What's called proved
The rules on spacing, classes and missing glyphs match their claims. The words on `--replace` said
too much, and README.md now says less:
- They said that an existing `--out` changes only by the swap. But the claims allow a new file to be
  made anywhere in the font's folder, and allow whatever the step that removes the earlier result
  does.
- They read as if the earlier result could only be deleted after a swap that stood. But a failed run
  deletes whatever has the draft's name, and it's only tested that this isn't the earlier result.
