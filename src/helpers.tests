// Short ways for tests to write property lists, kerning and classes, and to look at a result.
import ./classes { Classes, GivenClasses }
import ./groups { Group, classes_in }
import ./input { Keys }
import ./kerning { Glyph, Kerning, Pair, Spacing }
import ./plists { Entry, Value }

pub fn dict(entries: [(Str, Value)]) -> Value {
  :dict(entries.map(((key, value)) => Entry { key: :text(key), value }))
}

pub fn names(text: Str) -> Value { :array(text.words().map(name => Value.text(name))) }

// Reads lines such as "A Aacute / V W / -80", which has four entries. A later line wins.
pub fn entries_of(lines: [Str]) -> Map<Keys, Spacing> {
  var entries = Map<Keys, Spacing>()
  for line in lines {
    [lefts, rights, amount] = line.split('/').list() else panic("a line has three parts")
    units = amount.trim().to_int() else panic("a line ends with a number")
    for left in lefts.words() {
      for right in rights.words() { entries[Keys { left, right }] = :whole(units) }
    }
  }

  entries
}

pub fn kerning_of(lines: [Str]) -> Kerning {
  pairs =
    entries_of(lines).map((keys, spacing) => (Pair { left: keys.left, right: keys.right }, spacing))
  Kerning { pairs: Map.of_pairs(pairs) }
}

// Reads lines such as "public.kern1.A: A Aacute".
pub fn groups_of(lines: [Str]) -> List<Group> {
  lines.map(line => {
    (name, some(glyphs)) = line.cut(':') else panic("a group's name ends with a colon")
    Group { name, glyphs: glyphs.words().map(glyph => Glyph(glyph)) }
  })
}

// Each class is a list of words, and is named after the first.
pub fn classes_of(lists: [Str]) -> Classes {
  var classes = Classes.new()
  for list in lists {
    glyphs = list.words().list()
    for glyph in glyphs { _ = classes.add(glyph, glyphs[0]) }
  }

  classes
}

pub fn given_of(lines: [Str]) -> GivenClasses {
  classes_in(groups_of(lines)) catch _ { panic("a test's classes don't overlap") }
}

pub fn groups_value(lines: [Str]) -> Value {
  :dict(groups_of(lines)
    .map(group => Entry { key: :text(group.name), value: names(group.glyphs.join(" ")) }))
}

pub fn kerning_value(lines: [Str]) -> Value {
  var rows = Map<Text, List<Entry>>()
  for keys, spacing in entries_of(lines) {
    :whole(units) = spacing else panic("a line has a whole number")
    rows.get_or_insert(keys.left, []).push(Entry { key: :text(keys.right), value: :integer(units) })
  }

  :dict(rows.map((left, cells) => Entry { key: :text(left), value: :dict(cells) }))
}

// The contents of the two files in font/`out`, among all of a disk's files.
pub fn result_in(files: Map<Text, List<u8>>, out: Str) -> List<List<u8>?> {
  ["groups.plist", "kerning.plist"].map(name => files.get("font/{out}/{name}"))
}

// A made-up font, whose glyphs each follow one of three patterns, apart from some stray pairs.
pub const glyph_count = 7

pub type Number = Int where 0 <= it < glyph_count
pub type Pattern = Int where 0 <= it < 3
pub type Units = Int where -1 <= it <= 2

pub data Sample {
  left_patterns: [Pattern; glyph_count],
  right_patterns: [Pattern; glyph_count],
  amounts: [Units; 9],
  strays: List<(Number, Number, Units)>,
}

pub fn pair_at(left: Int, right: Int) -> Pair { Pair { left: "g{left}", right: "g{right}" } }

pub fn Sample.kerning(self) -> Kerning {
  var pairs = Map<Pair, Spacing>()
  for left, row in @left_patterns {
    for right, column in @right_patterns {
      units = @amounts[row * 3 + column]
      if units != 0 { pairs[pair_at(left, right)] = :whole(units) }
    }
  }

  for (left, right, units) in @strays { pairs[pair_at(left, right)] = :whole(units) }
  Kerning { pairs }
}
