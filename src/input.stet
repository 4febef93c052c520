// Checks the shape and values of what plistlib read, and turns it into glyphs and kerning.
import ./kerning { Glyph, Kerning, Pair, Spacing, left_prefix, right_prefix }
import ./plists { Entry, Value }

// Everything that's wrong with one file.
pub data Invalid { problems: List<Text> }

pub data KerningFile {
  kerning: Kerning,
  lefts: Set<Glyph>,  // This includes a left glyph that's listed with no pairs.
}

// Reads an array of names, or a dictionary from names to file names, like a UFO's contents.plist.
pub fn glyph_list(value: Value) -> Set<Glyph> {
  var checker = Checker {}, glyphs = Set<Glyph>()
  match value {
    :array(names) => for at, name in names {
      if checker.glyph(name, "item {at + 1}") is some(glyph) { glyphs.add(glyph) }
    }
    :dict(entries) => for at, entry in entries {
      glyph = checker.glyph(entry.key, "key {at + 1}") else continue
      if entry.value is not :text(_) { checker.mismatch(glyph, "a file name", entry.value) }
      glyphs.add(glyph)
    }
    else => checker.mismatch("top level", "an array of glyph names", value)
  }

  checker.finish()
  glyphs
}

// Reads a dictionary from left glyphs to dictionaries from right glyphs to numbers.
pub fn kerning_file(value: Value) -> KerningFile {
  var checker = Checker {}, lefts = Set<Glyph>(), pairs = Map<Pair, Spacing>()
  for row_at, row in checker.entries(value, "top level") {
    left = checker.new_glyph(row.key, edit lefts, "key {row_at + 1}") else continue
    var rights = Set<Glyph>()
    for at, cell in checker.entries(row.value, left) {
      right = checker.new_glyph(cell.key, edit rights, "{left}, key {at + 1}") else continue
      spacing = checker.spacing(cell.value, "{left} {right}") else continue
      pairs[Pair { left, right }] = spacing
    }
  }

  checker.finish()
  KerningFile { kerning: Kerning { pairs }, lefts }
}

// Collects problems, so that the designer sees them all in one run. A method that finds one returns
// nothing to work with, and `finish` then fails.
type Checker { problems: List<Text> = [] }

fn Checker.finish(self) {
  if not @problems.is_empty() { fail Invalid { problems: @problems } }
}

fn Checker.refuse(edit self, place: Str, problem: Str) { @problems.push("{place}: {problem}") }

fn Checker.mismatch(edit self, place: Str, expected: Str, found: Value) {
  @refuse(place, "expected {expected}, but found {kind_of(found)}")
}

fn Checker.entries(edit self, value: Value, place: Str) -> List<Entry> {
  if value is :dict(entries) { return entries }
  @mismatch(place, "a dictionary", value)
  []
}

fn Checker.glyph(edit self, value: Value, place: Str) -> Glyph? {
  :text(name) = value else {
    @mismatch(place, "a glyph name", value)
    return none
  }

  problem = name_problem(name) else return name
  @refuse(place, problem)
  none
}

// Reads a key that mustn't be among those already seen, and adds it to them.
fn Checker.new_glyph(edit self, key: Value, edit seen: Set<Glyph>, place: Str) -> Glyph? {
  glyph = try @glyph(key, place)
  if seen.has(glyph) {
    @refuse(place, "{glyph} is listed more than once")
    return none
  }

  seen.add(glyph)
  glyph
}

fn Checker.spacing(edit self, value: Value, place: Str) -> Spacing? {
  match value {
    :integer(units) => return :whole(units)
    :real(number) if Spacing.of_float(number) is some(spacing) => return spacing
    :real(number) => @refuse(place, "{number} isn't a finite number")
    else => @mismatch(place, "a number", value)
  }

  none
}

fn name_problem(name: Str) -> Text? {
  if name.is_empty() { return "a glyph name can't be empty" }
  if name.char_list().any(c => Int(c) is 0..=0x1f | 0x7f..=0x9f) {
    return "a glyph name can't hold a control character"
  }

  if name.starts_with(left_prefix) or name.starts_with(right_prefix) {
    return "{name} names a class, and only separate glyphs are read"
  }

  none
}

fn kind_of(value: Value) -> Str {
  match value {
    :text(_) => "a string"
    :integer(_) | :real(_) => "a number"
    :array(_) => "an array"
    :dict(_) => "a dictionary"
    :other(description) => description
  }
}
