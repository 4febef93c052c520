// Confirms that the kerning and the groups name only glyphs that the font has.
must only panic explicitly

import ./groups { Group }
import ./input { KerningFile }
import ./kerning { Glyph, Kerning }

// Fails unless every glyph that the kerning file names is in the glyph list.
pub fn confirm_glyphs(file: KerningFile, glyphs: Set<Glyph>) {
  claim succeeds == every name: Glyph { glyphs.has(name) or not file.names(name) }
  claim if fails MissingGlyphs(reported) {
    every name: Glyph {
      reported.pair_counts.has(name) == (file.names(name) and not glyphs.has(name))
    }
  }

  missing = missing_glyphs(file, glyphs)
  if not missing.is_empty() { fail MissingGlyphs { pair_counts: missing } }
}

// Each missing glyph, with the number of pairs that name it.
pub data MissingGlyphs { pair_counts: Map<Glyph, Int> }

fn missing_glyphs(file: KerningFile, glyphs: Set<Glyph>) -> Map<Glyph, Int> {
  claim every name: Glyph {
    result.has(name) == (file.names(name) and not glyphs.has(name))
  }

  var pair_counts = Map<Glyph, Int>()
  for left in file.lefts {
    if not glyphs.has(left) { pair_counts[left] = 0 }
  }

  for pair, _ in file.kerning.pairs {
    if not glyphs.has(pair.left) { pair_counts.increment(pair.left) }
    if not glyphs.has(pair.right) and pair.right != pair.left { pair_counts.increment(pair.right) }
  }

  pair_counts
}

// Fails unless every glyph that a group lists is in the glyph list.
pub fn confirm_members(groups: [Group], glyphs: Set<Glyph>) {
  var listed_in = Map<Glyph, Set<Text>>()
  for group in groups {
    for glyph in group.glyphs {
      if not glyphs.has(glyph) { listed_in.get_or_insert(glyph, Set()).add(group.name) }
    }
  }

  if not listed_in.is_empty() { fail MissingMembers { listed_in } }
}

// Each missing glyph, with the names of the groups that list it.
pub data MissingMembers { listed_in: Map<Glyph, Set<Text>> }
