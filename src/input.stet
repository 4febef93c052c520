// Checks the shape and values of what plistlib read, and turns it into glyphs, groups and kerning.
must only panic explicitly

import ./groups { Group }
import ./kerning { Glyph, Kerning, Pair, Spacing, is_class_key }
import ./plists { Entry, Value }
import ./ufo

// Everything that's wrong with one file.
pub data Invalid { problems: List<Text> }

pub data KerningFile {
  kerning: Kerning,
  lefts: Set<Text>,  // This includes a left glyph that's listed with no pairs.
}

pub spec fn KerningFile.names(self, name: Glyph) -> Bool {
  @lefts.has(name) or any pair, _ in @kerning.pairs { pair.left == name or pair.right == name }
}

// Reads an array of names, or a dictionary from names to file names, like a UFO's contents.plist.
pub fn glyph_list(value: Value) -> Set<Glyph> {
  claim succeeds == ufo.is_glyph_list(value)

  // The result has the names that the file has, and no others.
  claim if succeeds {
    every name: Glyph { result.has(name) == ufo.has_glyph(value, name) }
  }

  var checker = Checker {}, glyphs = Set<Glyph>()
  match value {
    :array(names) => for at, name in names {
      invariant checker.problems.is_empty() == every item in names[..at] { ufo.is_name(item) }
      invariant if checker.problems.is_empty() {
        every glyph: Glyph {
          glyphs.has(glyph) == any item in names[..at] { ufo.is_text(item, glyph) }
        }
      }

      if checker.glyph(name, "item {at + 1}") is some(glyph) { glyphs.add(glyph) }
    }
    :dict(entries) => for at, entry in entries {
      invariant checker.problems.is_empty()
        == every done in entries[..at] { ufo.is_name(done.key) and done.value is :text(_) }
      invariant if checker.problems.is_empty() {
        every glyph: Glyph {
          glyphs.has(glyph) == any done in entries[..at] { ufo.is_text(done.key, glyph) }
        }
      }

      glyph = checker.glyph(entry.key, "key {at + 1}") else continue
      if entry.value is not :text(_) { checker.mismatch(glyph, "a file name", entry.value) }
      glyphs.add(glyph)
    }
    else => checker.mismatch("top level", "an array of glyph names", value)
  }

  checker.finish()
  glyphs
}

// Reads a dictionary from names to arrays of glyph names.
pub fn group_list(value: Value) -> List<Group> {
  var checker = Checker {}, names = Set<Text>(), groups = List<Group>()
  listed = checker.entries(value, "top level")
  for at, entry in listed {
    :text(name) = entry.key else {
      checker.mismatch("key {at + 1}", "a group's name", entry.key)
      continue
    }

    if not checker.is_new(name, edit names, "key {at + 1}") { continue }
    groups.push(Group { name, glyphs: checker.members(entry.value, name) })
  }

  checker.finish()
  groups
}

fn Checker.members(edit self, value: Value, group: Str) -> List<Glyph> {
  :array(items) = value else {
    @mismatch(group, "an array of glyph names", value)
    return []
  }

  var glyphs = List<Glyph>()
  for at, item in items {
    if @glyph(item, "{group}, item {at + 1}") is some(glyph) { glyphs.push(glyph) }
  }

  glyphs
}

// Reads a dictionary from left glyphs to dictionaries from right glyphs to numbers.
pub fn kerning_file(value: Value) -> KerningFile {
  claim succeeds == ufo.is_kerning(value)

  // No pair is lost, changed or made up.
  claim if succeeds {
    every pair: Pair {
      result.kerning.pairs.get(pair) == ufo.number_at(ufo.entries(value), pair.left, pair.right)
    }
  }

  claim if succeeds {
    every name: Glyph { result.names(name) == ufo.names(ufo.entries(value), name) }
  }

  var checker = Checker {}, lefts = Set<Text>(), pairs = Map<Pair, Spacing>()
  rows = checker.entries(value, "top level")
  for at, row in rows {
    invariant checker.problems.is_empty() == (value is :dict(_) and ufo.are_rows(rows[..at]))
    invariant if checker.problems.is_empty() {
      every left: Glyph {
        lefts.has(left) == (ufo.lookup(rows[..at], left) is not none)
      }
    }

    invariant if checker.problems.is_empty() {
      every pair: Pair {
        pairs.get(pair) == ufo.number_at(rows[..at], pair.left, pair.right)
      }
    }

    left = checker.new_glyph(row.key, edit lefts, "key {at + 1}") else continue
    cells = checker.entries(row.value, left)
    checker.add_row(left, cells, edit pairs)
  }

  checker.finish()
  file = KerningFile { kerning: Kerning { pairs }, lefts }
  prove every name: Glyph { file.names(name) == ufo.names(rows, name) } by {
    same_names(file, rows, name)
  }

  file
}

proof fn same_names(file: KerningFile, rows: [Entry], name: Glyph) {
  require ufo.are_rows(rows)
  require every left: Glyph { file.lefts.has(left) == (ufo.lookup(rows, left) is not none) }
  require every pair: Pair {
    file.kerning.pairs.get(pair) == ufo.number_at(rows, pair.left, pair.right)
  }

  claim file.names(name) == ufo.names(rows, name)

  prove every at, row in rows {
    if row.key is :text(left) and ufo.lookup(ufo.entries(row.value), name) is not none {
      file.kerning.pairs.has(Pair { left, right: name })
    }
  } by {
    if row.key is :text(left) {
      prove every later in at + 1..rows.size { not ufo.is_text(rows[later].key, left) }
    }
  }
}

fn Checker.add_row(edit self, left: Glyph, cells: [Entry], edit pairs: Map<Pair, Spacing>) {
  claim @problems.is_empty() == ((old @problems).is_empty() and ufo.are_cells(cells))
  claim if @problems.is_empty() {
    every pair: Pair {
      pairs.get(pair)
        == if pair.left == left {
          ufo.number_in(cells, pair.right) else (old pairs).get(pair)
        } else {
          (old pairs).get(pair)
        }
    }
  }

  var rights = Set<Text>()
  for at, cell in cells {
    invariant @problems.is_empty() == ((old @problems).is_empty() and ufo.are_cells(cells[..at]))
    invariant if @problems.is_empty() {
      every right: Glyph {
        rights.has(right) == (ufo.lookup(cells[..at], right) is not none)
      }
    }

    invariant if @problems.is_empty() {
      every pair: Pair {
        pairs.get(pair)
          == if pair.left == left {
            ufo.number_in(cells[..at], pair.right) else (old pairs).get(pair)
          } else {
            (old pairs).get(pair)
          }
      }
    }

    right = @new_glyph(cell.key, edit rights, "{left}, key {at + 1}") else continue
    spacing = @spacing(cell.value, "{left} {right}") else continue
    pairs[Pair { left, right }] = spacing
  }
}

// Collects problems, so that the designer sees them all in one run. A method that finds one returns
// nothing to work with, and `finish` then fails.
type Checker { problems: List<Text> = [] }

fn Checker.finish(self) {
  if not @problems.is_empty() { fail Invalid { problems: @problems } }
}

fn Checker.refuse(edit self, place: Str, problem: Str) { @problems.push("{place}: {problem}") }

fn Checker.mismatch(edit self, place: Str, expected: Str, found: Value) {
  @refuse(place, "expected {expected}, but found {kind_of(found)}")
}

fn Checker.entries(edit self, value: Value, place: Str) -> List<Entry> {
  if value is :dict(entries) { return entries }
  @mismatch(place, "a dictionary", value)
  []
}

fn Checker.glyph(edit self, value: Value, place: Str) -> Glyph? {
  :text(name) = value else {
    @mismatch(place, "a glyph name", value)
    return none
  }

  problem = name_problem(name) else return name
  @refuse(place, problem)
  none
}

// Reads a key that mustn't be among those already seen, and adds it to them.
fn Checker.new_glyph(edit self, key: Value, edit seen: Set<Text>, place: Str) -> Glyph? {
  glyph = try @glyph(key, place)
  if @is_new(glyph, edit seen, place) { glyph } else { none }
}

fn Checker.is_new(edit self, name: Str, edit seen: Set<Text>, place: Str) -> Bool {
  if seen.has(name) {
    @refuse(place, "{name} is listed more than once")
    return false
  }

  seen.add(name)
  true
}

fn Checker.spacing(edit self, value: Value, place: Str) -> Spacing? {
  match value {
    :integer(units) => return :whole(units)
    :real(number) if Spacing.of_float(number) is some(spacing) => return spacing
    :real(number) => @refuse(place, "{number} isn't a finite number")
    else => @mismatch(place, "a number", value)
  }

  none
}

fn name_problem(name: Str) -> Text? {
  claim (result is none) == ufo.is_glyph_name(name)

  if name.is_empty() { return "a glyph name can't be empty" }
  if name.char_list().any(c => Int(c) is 0..=0x1f | 0x7f..=0x9f) {
    return "a glyph name can't hold a control character"
  }

  if is_class_key(name) {
    return "{name} names a class, and only separate glyphs are read"
  }

  none
}

fn kind_of(value: Value) -> Str {
  match value {
    :text(_) => "a string"
    :integer(_) | :real(_) => "a number"
    :array(_) => "an array"
    :dict(_) => "a dictionary"
    :other(description) => description
  }
}
