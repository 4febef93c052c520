# Reviews

## 2027-01-06, at aa57645

Two bugs, both of which take an unusually large font. No pair's spacing ever came out wrong.

### Bugs, worst first

**1. When `--replace` puts the earlier result back, it deletes a file of mine in `--out`.**
- Input: glyphs g0 to g389. For i and j from 0 to 129, `public.kern1.c{i}` and `public.kern2.c{i}`
  each hold g{3i} to g{3i+2}, each left class against each right class is -50, and g{3i} g{3j} is
  -20. Run it once, and then as below. That's like saving a note while reading the report in a
  pager, and then quitting the pager.

      tmp/main --folder F --replace | { read line; echo mine > F/classes/notes.txt; }

- Right answer: notes.txt survives, in `--out` or in a place that I'm told of. NOTES.md's rule 6 is
  that my own files are never changed. It does survive if the run succeeds.
- What it did: it exited with 3 and put the earlier result back, saying only "the report is
  incomplete". notes.txt was gone, and no draft folder was left.
- The run has to be waiting for its reader. Here that took a report of over 1 MiB (16,900 slips).
  With one of 320 KB the run had already finished, and the note was safe.

**2. It takes minutes when many glyphs, each with an exception, join a class of mine.**
- Input: glyphs l0 to l2999 and r0 to r199. `public.kern1.a` holds l0 and l1, and `public.kern2.b`
  holds every r. Each l against `public.kern2.b` is -50, and for i from 2, l{i} r{i % 200} is
  -51 - i // 200. That's 5,998 entries, which reach 600,000 pairs. A font with thousands of
  syllables or ideographs kerned against one class could have this shape.
- Right answer: the table in seconds. README.md says that time goes by the pairs that the entries
  reach, and gives 16 s for nine million. Without `public.kern1.a`, the same kerning takes 2.4 s and
  gives as many entries, 2,999.
- What it did: it took 218 s. With 1,500 l glyphs it took 48 s, and with 750 it took 12 s.

### Known gaps, for the owner to decide
README.md or NOTES.md names each of these, and each was seen.
- **`--replace` can delete a folder of your own for good.** With only your groups.plist and
  kerning.plist in `bold`, `--out bold` is refused with the advice to "pass --replace". Doing so
  deletes both, with exit 0, even if they aren't property lists.
- **Your edits to a result are lost without a warning** at the next `--replace`.
- **Exceptions that cross can make the table far longer.** Two classes of 30, with one entry between
  them and ten glyphs' exceptions on each side, went from 21 entries to 211. The report gives both
  numbers, but no warning.
- **Python can read /usr**, though rule 6 says that it reaches nothing outside the folder. A link to
  a file there was opened and parsed. One to a file beside the font's folder was denied.

### What else was tried, with no bug found
- 3,214 small random fonts with many ties, from a new generator, judged by the checks in
  test/given_classes.py. Each was also regrouped, flattened, and run on its own output.
- Binary, UTF-16, empty, doubled and cut-short files, odd glyph and group names, the extremes of
  integers and reals, and a font with no glyphs.
- `--replace` with other options, odd `--out` names, other spellings of `--folder`, hard and
  symbolic links, a closed output, one run piped into another, and Ctrl-C or a kill after the swap.
- 65,535 glyphs with 131,000 scattered pairs (21 s), and 250,000 random pairs (10 s).

### What's called proved
The rules on spacing, classes and missing glyphs match their claims. The words on `--replace` said
too much, and README.md now says less:
- They said that an existing `--out` changes only by the swap. But the claims allow a new file to be
  made anywhere in the font's folder, and allow whatever the step that removes the earlier result
  does.
- They read as if the earlier result could only be deleted after a swap that stood. But a failed run
  deletes whatever has the draft's name, and it's only tested that this isn't the earlier result.

## 2027-01-06, second review, at 9f09abe

Two more bugs. The code hasn't changed since the review above, so its two are still open.

### Bugs, worst first

**1. A run that reads a result while another replaces it can lose kerning, without a warning.**
- Input: glyphs A, Aacute, Agrave, V and W. In kerning.plist, each of the three As against V and W
  is -80. mended.plist is the same, but with -40 for Agrave's two pairs. Run it once. Then repeat
  the first two lines in one shell, and the last in another, removing `again` each time.

      tmp/main --folder F --replace --kerning mended.plist
      tmp/main --folder F --replace
      tmp/main --folder F --kerning classes/kerning.plist --groups classes/groups.plist --out again

- Right answer: in `again`, Agrave V and Agrave W are both -80 or both -40, or else the run stops.
  By NOTES.md's rule 8, I never find one file from each result, and by rule 1 no spacing changes.
- What it did: it exited with 0, and both pairs were unkerned. That's the spacing of one result's
  groups with the other's kerning. `classes` itself was never seen to be mixed.
- The runs have to overlap closely: this was 1 run in 696. With the sample font, where the mend took
  7 from each pair with Aring on the left, it was 4 in 294, each with 104 pairs wrong.

**2. A large class of mine makes it take minutes, even if no entry names the class.**
- Input: glyphs l0 to l19999 and r0 to r9999. `public.kern1.a` holds every l. For i from 0 to 9,999,
  l{i} r{i} is -10 - i % 50. So 10,000 entries reach just 10,000 pairs. Unlike the slow case above,
  no glyph joins a class. It takes a font with thousands of ideographs or syllables in one class.
- Right answer: the table in seconds. README.md says that time goes by the pairs that the entries
  reach. Without groups.plist, it takes 2.2 s and gives as many entries.
- What it did: it took 96 s. With n glyphs on each side and n such pairs, it took 2.1 s for 2,000,
  7.6 s for 4,000 and 60 s for 11,172. Other runs shared the machine during all of these.

### Known gaps, for the owner to decide
Each follows from README.md or NOTES.md, and each was seen.
- **`--kerning` in another folder is still read with the top folder's groups.plist.** With
  `public.kern1.A` holding A and Aacute, three more As kerned alike against V join it in the result.
  Running on `--kerning classes/kerning.plist` without `--groups` then exits with 0, and writes a
  table in which those three are unkerned. Nothing says which groups were used.
- **A slip against a whole class isn't pointed out.** With five As against a class of V, W and Y at
  -80, the lone exception Aacute `public.kern2.V` 80 gives "Possible slips: 0".
- **Nor is one that keeps its glyph out of the class.** Five As are kerned only against V, four by
  -80 and Aacute by 80: no slips. Once they're all kerned against W too, it's found.
- **`--replace` drops the permissions that I set.** A result that I'd made private (0700), with a
  read-only kerning.plist, was replaced by one that anyone can read.

### Small faults, on input that's unlikely
None of these lost any data.
- A `--folder` with a newline in its name is refused with "Permission denied".
- A group with `&#13;` in its name gives exit 3, "it didn't read back the same".
- Under `ulimit -f 8`, it panics with "too many open files". Under `ulimit -f 1000` it works.

### What else was tried, with no bug found
- 1,380 random fonts whose kerning mixes classes, exceptions and zeros, judged by test/checks.py.
  Each gave the same bytes when shuffled and saved as binary, and no longer a table from its output.
- 150 slips planted one at a time in the sample font. Each was found, with no false alarm.
- Sixteen runs of `--replace` at once on two folders, a full disk for the report, and a file in
  `--out` whose name isn't UTF-8.
- A groups.plist that's a broken or circular link, a `--folder` of `link/../font`, odd characters
  in its name, and my own plistlib.py or stet.py in it.
- 60,000 missing glyphs, which were all reported, even to a slow reader.
- Banded, triangular and dense noisy kerning of up to 490,000 pairs, and 3,000 glyphs in classes of
  mixed sizes with 59,000 entries. The slowest took 27 s.

What README.md calls proved wasn't checked again, as the issue asked.
