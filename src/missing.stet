// Confirms that the kerning and the groups name only what the font has.
must only panic explicitly

import ./groups { Group, are_listed_as }
import ./input { KerningFile }
import ./kerning { Glyph, is_class_key }
import ./plists { Value }
import ./ufo

// Fails unless every name in the kerning file is a glyph in the list or a class in the groups.
pub fn confirm_names(file: KerningFile, glyphs: Set<Glyph>, groups: [Group]) {
  claim succeeds == every name: Text { is_defined(name, glyphs, groups) or not file.names(name) }
  claim if fails MissingNames(reported) {
    every name: Text {
      reported.entry_counts.has(name) == (file.names(name) and not is_defined(name, glyphs, groups))
    }
  }

  missing = missing_names(file, defined_names(glyphs, groups))
  if not missing.is_empty() { fail MissingNames { entry_counts: missing } }
}

// Each missing glyph or class, with the number of entries that name it.
pub data MissingNames { entry_counts: Map<Text, Int> }

spec fn is_defined(name: Str, glyphs: Set<Glyph>, groups: [Group]) -> Bool {
  if is_class_key(name) {
    any group in groups { group.name == name }
  } else {
    glyphs.has(name)
  }
}

fn defined_names(glyphs: Set<Glyph>, groups: [Group]) -> Set<Text> {
  claim every name: Text { result.has(name) == is_defined(name, glyphs, groups) }

  var defined = Set<Text>()
  for glyph in glyphs { defined.add(glyph) }
  for group in groups {
    if is_class_key(group.name) { defined.add(group.name) }
  }

  defined
}

fn missing_names(file: KerningFile, defined: Set<Text>) -> Map<Text, Int> {
  claim every name: Text {
    result.has(name) == (file.names(name) and not defined.has(name))
  }

  var entry_counts = Map<Text, Int>()
  for left in file.lefts {
    if not defined.has(left) { entry_counts[left] = 0 }
  }

  for keys, _ in file.entries {
    if not defined.has(keys.left) { entry_counts.increment(keys.left) }
    if not defined.has(keys.right) and keys.right != keys.left {
      entry_counts.increment(keys.right)
    }
  }

  entry_counts
}

// Fails unless every glyph that a group lists is in the glyph list.
pub fn confirm_members(groups: [Group], glyphs: Set<Glyph>) {
  claim succeeds == every group in groups {
    every glyph in group.glyphs { glyphs.has(glyph) }
  }

  claim if fails MissingMembers(reported) {
    every glyph: Glyph {
      reported.listed_in.has(glyph)
        == (not glyphs.has(glyph) and any group in groups { group.glyphs.has(glyph) })
    }
  }

  var listed_in = Map<Glyph, Set<Text>>()
  for group in groups {
    spec before = listed_in
    for item, glyph in group.glyphs {
      invariant every name: Glyph {
        listed_in.has(name)
          == (before.has(name) or (not glyphs.has(name) and group.glyphs[..item].has(name)))
      }

      if not glyphs.has(glyph) { listed_in.get_or_insert(glyph, Set()).add(group.name) }
    }
  }

  if not listed_in.is_empty() { fail MissingMembers { listed_in } }
}

// Each missing glyph, with the names of the groups that list it.
pub data MissingMembers { listed_in: Map<Glyph, Set<Text>> }

// What passing both checks says about the files that the glyphs, groups and kerning came from.
pub proof fn nothing_is_missing(
  glyph_list: Value,
  glyphs: Set<Glyph>,
  group_list: Value,
  groups: [Group],
  file: KerningFile,
) {
  require every name: Glyph { glyphs.has(name) == ufo.has_glyph(glyph_list, name) }
  require are_listed_as(groups, ufo.entries(group_list))
  require every group in groups {
    every glyph in group.glyphs { glyphs.has(glyph) }
  }

  require every name: Text { is_defined(name, glyphs, groups) or not file.names(name) }
  claim ufo.has_every_member(glyph_list, group_list)
  claim every kerning: Value {
    if every name: Text { file.names(name) == ufo.names(ufo.entries(kerning), name) } {
      ufo.has_every_name(glyph_list, group_list, kerning)
    }
  }
}
